// Recognizes text that has been typed out or pasted from a reply.
import bitset { BitSet }
import unicode
import ../share/sentences { Sentence }

// Whether `text` is one of these sentences, or several in a row, and nothing more. It may keep any
// of their list's marks, and have quotation marks at its ends. Those needn't be a pair, since the
// asker's own reply may have been cut between them.
pub fn is_passage(text: Str, sentences: [Sentence]) -> Bool {
  claim if any sentence in sentences { comparable(sentence.words) == comparable(text) } { result }

  typed = comparable(text)
  words = typed.words().list()
  latest_start = words.find_where(word => not is_quoting(word)) else words.size
  earliest_end = words.find_last_where(word => not is_quoting(word)).map(at => at + 1) else 0
  var places = Map<Text, BitSet>()
  for at, word in words { places.get_or_insert(word, BitSet()).add(at) }

  // How far into `words` each run of sentences has got. A reply may be one word 3,000 times over,
  // and following its runs one by one would hold up everyone's saves.
  var reached = BitSet()
  for sentence in sentences {
    written = comparable(sentence.words)
    if written == typed { return true }
    _ = reached.add_range(0, latest_start + 1)
    if not sentence.lead.is_blank() {
      var past_mark = copy reached
      follow(edit past_mark, places, comparable(sentence.lead))
      reached.add_all(past_mark)
    }

    follow(edit reached, places, written)
    if reached.first_from(earliest_end) is not none { return true }
  }

  false
}

// Moves each run past these words, and drops those that don't go on with them.
fn follow(edit reached: BitSet, places: Map<Text, BitSet>, written: Str) {
  for word in written.words() {
    fitting = places.get(word) else return reached.clear()
    reached.retain_all(fitting)
    reached = plus_one(reached)
  }
}

fn plus_one(numbers: BitSet) -> BitSet {
  bits = numbers.key()
  BitSet.of_words(List.filled_by(bits.size + 1, at => {
    ((bits.get(at) else 0) <<% 1) | ((bits.get(Int(at) - 1) else 0) >> 63)
  }))
}

// Gives each word with a space after it, and without the full stop or exclamation mark that may end
// it. A quotation mark is a word by itself. Lower case alone wouldn't do, since "schließen" is
// "SCHLIESSEN" in capitals.
fn comparable(text: Str) -> Text {
  var spaced = "", found = ""
  for c in unicode.name_key(text).chars {
    if is_quotation_mark(c) { spaced.add(" {c} ") } else { spaced.push_char(c) }
  }

  for word in unicode.words(spaced) {
    bare = unicode.split_suffix_where(word, c => c is '.' | '!').0
    if not bare.is_empty() { found.add("{bare} ") }
  }

  found
}

fn is_quoting(word: Str) -> Bool { unicode.trim_where(word, is_quotation_mark).is_empty() }

fn is_quotation_mark(c: Char) -> Bool {
  c is '"' | '\'' | '“' | '”' | '„' | '‘' | '’' | '‚' | '«' | '»' | '‹' | '›'
}
