// The texts that a reply has had. Version 0 is the one that was posted, and each edit adds the
// next.
import ../share/sentences { Sentence }
import ./forum { Reply, Revision, Turn }

// One sentence of a version. `index` is what a Source calls it, which needn't be its position.
pub data Piece { key index: Int, lead: Text, words: Text }

pub fn latest(reply: Reply) -> Int { reply.revisions.size }

fn start_of(reply: Reply, version: Int) -> Int {
  if version == 0 { 0 } else { reply.revisions[version - 1].start }
}

pub fn sentences_of(reply: Reply, version: Int) -> [Sentence] {
  end = reply.revisions.get(version)?.start else reply.sentences.size
  reply.sentences[start_of(reply, version)..end]
}

pub fn pieces_of(reply: Reply, version: Int) -> List<Piece> {
  written = sentences_of(reply, version)
  List.filled_by(written.size, at => Piece {
    index: if version == 0 { at } else { reply.revisions[version - 1].indexes[at] },
    lead: written[at].lead,
    words: written[at].words,
  })
}

fn has(reply: Reply, version: Int, index: Int) -> Bool {
  if version > 0 { return reply.revisions[version - 1].indexes.has(index) }
  0 <= index < sentences_of(reply, 0).size
}

pub fn is_edited_out(reply: Reply, index: Int) -> Bool { not has(reply, latest(reply), index) }

pub fn last_with(reply: Reply, index: Int) -> Int {
  for version in reverse 0..=latest(reply) {
    if has(reply, version, index) { return version }
  }

  panic("a sentence stays in the version that it was picked from")
}

// The turn of each version. `number` is the reply's.
pub fn turns(reply: Reply, number: Int) -> List<Turn> {
  [(number, 0)] + reply.revisions.map(revision => revision.turn)
}

// The turn of the version that first had this sentence.
pub fn first_written(reply: Reply, number: Int, index: Int) -> Turn {
  reply.revisions.last_where(revision => revision.start <= index)?.turn else (number, 0)
}

pub fn latest_text(reply: Reply) -> Text {
  sentences_of(reply, latest(reply)).map(sentence => sentence.lead + sentence.words).join("")
}

// A sentence that any earlier version had keeps its index. So an edit can't get it into an answer
// twice, or shake off its ruling.
pub fn add(edit reply: Reply, written: [Sentence], turn: Turn) {
  // Picking a sentence of the new text gets its very words.
  claim reply.revisions.last() is some(added) and has_words(reply, added.indexes, written)

  reply.revisions.push(Revision { start: reply.sentences.size, indexes: [], turn })
  reply.sentences.extend(written)

  var firsts = Firsts(), indexes = List<Int>()
  for version in 0..=latest(reply) {
    invariant point_at_their_words(firsts, reply)
    invariant version == 0 or has_words(reply, indexes, sentences_of(reply, version - 1))

    indexes = indexes_in(reply, version, edit firsts)
  }

  reply.revisions[latest(reply) - 1].indexes = indexes
}

// Where each sentence first came, by its words and by which of its version's copies of them it is.
type Firsts = Map<(Text, Int), Int>

// Adds the sentences that are new in this version to `firsts`.
fn indexes_in(reply: Reply, version: Int, edit firsts: Firsts) -> List<Int> {
  proved require point_at_their_words(firsts, reply)
  claim point_at_their_words(firsts, reply)
  claim has_words(reply, result, sentences_of(reply, version))

  written = sentences_of(reply, version)
  var copies = Map<Text, Int>(), indexes = List<Int>()
  for at, sentence in written {
    invariant point_at_their_words(firsts, reply) and has_words(reply, indexes, written[..at])

    earlier = copies.get(sentence.words) else 0
    copies[sentence.words] = earlier + 1
    indexes.push(firsts.get_or_insert((sentence.words, earlier), start_of(reply, version) + at))
  }

  indexes
}

spec fn point_at_their_words(firsts: Firsts, reply: Reply) -> Bool {
  every key, index in firsts { reply.sentences.get(index)?.words == some(key.0) }
}

spec fn has_words(reply: Reply, indexes: [Int], written: [Sentence]) -> Bool {
  indexes.size == written.size
    and every at, index in indexes { reply.sentences.get(index)?.words == some(written[at].words) }
}
