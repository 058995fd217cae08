// The versions of a reply, which are the texts that it has had. Version 0 is the one that was
// posted, and each edit adds the next. Only an answer is said to be revised.
import ../share/sentences { Sentence }
import ./forum { Reply, ReplyEdit, Turn }

// One sentence of a version. `index` is what a Source calls it, which needn't be its position.
pub data Piece { key index: Int, lead: Text, words: Text }

pub fn latest(reply: Reply) -> Int { reply.edits.size }

fn start_of(reply: Reply, version: Int) -> Int {
  if version == 0 { 0 } else { reply.edits[version - 1].start }
}

pub fn sentences_of(reply: Reply, version: Int) -> [Sentence] {
  end = reply.edits.get(version)?.start else reply.sentences.size
  reply.sentences[start_of(reply, version)..end]
}

pub fn pieces_of(reply: Reply, version: Int) -> List<Piece> {
  written = sentences_of(reply, version)
  List.filled_by(written.size, at => Piece {
    index: if version == 0 { at } else { reply.edits[version - 1].indexes[at] },
    lead: written[at].lead,
    words: written[at].words,
  })
}

fn has(reply: Reply, version: Int, index: Int) -> Bool {
  if version > 0 { return reply.edits[version - 1].indexes.has(index) }
  0 <= index < sentences_of(reply, 0).size
}

pub fn is_edited_out(reply: Reply, index: Int) -> Bool { not has(reply, latest(reply), index) }

pub fn last_with(reply: Reply, index: Int) -> Int {
  for version in reverse 0..=latest(reply) {
    if has(reply, version, index) { return version }
  }

  panic("a sentence stays in the version that it was picked from")
}

// The turn of each version. `number` is the reply's.
pub fn turns(reply: Reply, number: Int) -> List<Turn> {
  [(number, 0)] + reply.edits.map(it => it.turn)
}

// The turn of the version that first had this sentence's words.
pub fn first_written(reply: Reply, number: Int, index: Int) -> Turn {
  words = reply.sentences[index].words
  first = reply.sentences.find_where(it => it.words == words) else panic("it has its own words")
  reply.edits.last_where(it => it.start <= first)?.turn else (number, 0)
}

pub fn latest_text(reply: Reply) -> Text {
  sentences_of(reply, latest(reply)).map(sentence => sentence.lead + sentence.words).join("")
}

// ## Adding a version

// A sentence that's left alone or put back keeps its index. So an edit can't get it into an answer
// twice, or shake off its ruling.
pub fn add(edit reply: Reply, written: [Sentence], turn: Turn) {
  // Picking a sentence of the new text gets its very words.
  claim reply.edits.last() is some(added) and has_words(reply, added.indexes, written)

  // The earlier versions stay as they were.
  claim reply.edits.last() is some(added)
    and added.start == (old reply).sentences.size
    and reply == Reply {
      ..old reply,
      sentences: (old reply).sentences + written,
      edits: (old reply).edits + [added],
    }

  start = reply.sentences.size
  indexes = place(written, carried_over(reply, count_copies(written)), start)
  reply.sentences.extend(written)
  reply.edits.push(ReplyEdit { start, indexes, turn })
}

// How many times each sentence is there, by its words.
fn count_copies(written: [Sentence]) -> Map<Text, Size> {
  var counts = Map<Text, Size>()
  for sentence in written { counts.get_or_insert(sentence.words, 0) += 1 }
  counts
}

// The indexes of each sentence's copies, in order, by its words.
type Copies = Map<Text, List<Int>>

fn copies_in(reply: Reply, version: Int) -> Copies {
  claim point_at_their_words(result, reply)

  var copies = Copies()
  for piece in pieces_of(reply, version) {
    invariant point_at_their_words(copies, reply)

    copies.get_or_insert(reply.sentences[piece.index].words, []).push(piece.index)
  }

  copies
}

// The reply's sentences that live on in a new version, which has this many copies of each.
fn carried_over(reply: Reply, counts: Map<Text, Size>) -> Copies {
  claim point_at_their_words(result, reply)

  history = List.filled_by(latest(reply) + 1, version => copies_in(reply, version))
  var kept = Copies()
  for words, count in counts {
    invariant point_at_their_words(kept, reply)

    kept[words] = match_copies(history.map(copies => copies.get(words) else []), count)
  }

  kept
}

// Which of one sentence's earlier copies are among the `count` that it has now, in order.
// `history` has its copies in each version so far.
fn match_copies(history: [List<Int>], count: Size) -> List<Int> {
  claim result.size <= count
  claim every index in result {
    any copies in history { copies.has(index) }
  }

  // If a version had more, nobody can tell which of them these are. So it counts for nothing, and
  // nor does any before it.
  from = history.find_last_where(copies => copies.size > count).map(at => at + 1) else 0
  since = history[from..]
  current = since.last() else return []

  // Copies that were edited out together only come back together, so the fullest version goes
  // first. Of several that are as full, it's the latest.
  most = since.map(copies => copies.size).max()
  fullest = since.last_where(copies => copies.size == most) else panic("one of them has the most")

  // The current copies get any room that's left, and the rest of them are edited out.
  taken = Set.of(fullest)
  candidates = fullest + current.filter(index => not taken.has(index))
  candidates[..min(count, candidates.size)]
}

// Gives each sentence the next index that's kept for its words. Once those run out it's a new
// sentence, and goes by where it will be saved, counting from `start`.
fn place(written: [Sentence], kept: Copies, start: Int) -> List<Int> {
  claim are_kept_or_new(result, written, kept, start)

  var placed = Map<Text, Int>(), indexes = List<Int>()
  for at, sentence in written {
    invariant are_kept_or_new(indexes, written[..at], kept, start)

    earlier = placed.get(sentence.words) else 0
    placed[sentence.words] = earlier + 1
    indexes.push(kept.get(sentence.words)?.get(earlier) else start + at)
  }

  indexes
}

spec fn are_kept_or_new(indexes: [Int], written: [Sentence], kept: Copies, start: Int) -> Bool {
  indexes.size == written.size and every at, index in indexes {
    index == start + at or (kept.get(written[at].words) is some(copies) and copies.has(index))
  }
}

spec fn point_at_their_words(copies: Copies, reply: Reply) -> Bool {
  every words, indexes in copies {
    every index in indexes { reply.sentences.get(index)?.words == some(words) }
  }
}

spec fn has_words(reply: Reply, indexes: [Int], written: [Sentence]) -> Bool {
  indexes.size == written.size
    and every at, index in indexes { reply.sentences.get(index)?.words == some(written[at].words) }
}
