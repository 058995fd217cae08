import ../share/sentences

table Tip | words: Str {
  soak    | "Soak it."
  shout   | "Soak it!"
  wait    | "Wait."
  push    | "Push it."
}

type Tips = List<Tip> where 1 <= it.size <= 6
type Texts = List<Tips> where 1 <= it.size <= 4

test "a sentence keeps its index through any edits, and no other ever gets it" (texts: Texts) {
  typed = texts.map(tips => tips.map(tip => tip.words).join(each(" ", "\n- ")))
  var reply = Reply {
    author_id: "bo",
    posted_at: Moment.epoch(),
    sentences: sentences.split(typed[0]),
  }

  for count, text in typed[1..] { add(edit reply, sentences.split(text), (1, count + 1)) }
  expect latest_text(reply) == typed[typed.size - 1]

  var known = List<Piece>()
  for version, tips in texts {
    pieces = pieces_of(reply, version)
    expect pieces.map(piece => piece.words[..]) == tips.map(tip => tip.words)
    for at, piece in pieces {
      copies_before = pieces[..at].count(other => other.words == piece.words)
      if known.filter(other => other.words == piece.words).get(copies_before) is some(same) {
        expect piece.index == same.index
      } else {
        expect not known.any(other => other.index == piece.index)
        expect first_written(reply, 1, piece.index) == (1, version)
        known.push(piece)
      }

      expect reply.sentences[piece.index].words == piece.words
      expect last_with(reply, piece.index) >= version
    }

    for index in -1..=reply.sentences.size {
      expect has(reply, version, index) == pieces.any(piece => piece.index == index)
    }
  }
}
