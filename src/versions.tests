import ../share/sentences

table Tip | words: Str {
  soak    | "Soak it."
  shout   | "Soak it!"
  wait    | "Wait."
  push    | "Push it."
}

type Tips = List<Tip> where 1 <= it.size <= 6
type Texts = List<Tips> where 1 <= it.size <= 4

fn written_as(typed: [Text]) -> Reply {
  var reply = Reply {
    author_id: "bo",
    posted_at: Moment.epoch(),
    sentences: sentences.split(typed[0]),
  }

  for count, text in typed[1..] { add(edit reply, sentences.split(text), (1, count + 1)) }
  reply
}

fn copies_of(reply: Reply, version: Int, words: Str) -> List<Int> {
  pieces_of(reply, version).filter(piece => piece.words == words).map(piece => piece.index)
}

// Follows the copies of one sentence through each edit.
fn check_copies(reply: Reply, words: Str) {
  history = List.filled_by(latest(reply) + 1, version => copies_of(reply, version, words))
  for version in 1..history.size {
    (earlier, was, now) = (history[..version], history[version - 1], history[version])
    new_ones = now.filter(index => not earlier.any(copies => copies.has(index)))
    expect Set.of(now).size == now.size
    if now.size < was.size { expect new_ones == now }
    if now.size == was.size { expect now == was }

    // An edit that adds copies only loses one to make room for those that it puts back.
    if now.size > was.size and not new_ones.is_empty() { expect was.all(index => now.has(index)) }
    for at, copies in earlier {
      since = earlier[at + 1..]
      if copies.size == now.size and since.all(it => it.size < now.size) { expect now == copies }

      // A warning stays while any of the copies that went together may still be missing.
      gone = copies.filter(index => not since.any(it => it.has(index)))
      if now.size < copies.size { expect not gone.any(index => now.has(index)) }
    }
  }
}

test "a copy that an edit may have changed never passes for one that it left alone" {
  counts = [each(0..4), each(0..4), each(0..4), each(0..4)]
  check_copies(written_as(counts.map(count => "Go. " + "Wait. ".repeat(count))), "Wait.")
}

test "a sentence keeps its index while it's left alone, and no other ever gets it" (texts: Texts) {
  typed = texts.map(tips => tips.map(tip => tip.words).join(each(" ", "\n- ")))
  reply = written_as(typed)
  expect latest_text(reply) == typed[typed.size - 1]
  for tip in Tip.all { check_copies(reply, tip.words) }

  for version, tips in texts {
    pieces = pieces_of(reply, version)
    expect pieces.map(piece => piece.words[..]) == tips.map(tip => tip.words)
    for at, piece in pieces {
      first = texts.find_where(text => text.has(tips[at])) else never
      expect first_written(reply, 1, piece.index) == (1, first)
      expect reply.sentences[piece.index].words == piece.words
      expect last_with(reply, piece.index) >= version
    }

    for index in -1..=reply.sentences.size {
      expect has(reply, version, index) == pieces.any(piece => piece.index == index)
    }
  }
}

test "an edit that an earlier release matched in order keeps its matching" {
  var reply = written_as(["Wait. Go. Wait.", "Go. Wait."])
  reply.edits[0].indexes = [1, 0]
  add(edit reply, sentences.split("Wait. Stop."), (1, 2))
  expect reply.edits.map(it => it.indexes) == [[1, 0], [0, 6]]
}
