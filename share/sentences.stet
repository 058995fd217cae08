// Cuts a reply into the sentences that an asker can borrow. The server does that once, when the
// reply is posted, and the page does the same to show its author where the cuts will fall.
import unicode

// `lead` is what comes before the words, such as a space, a line break or a list's "2. ". It's
// shown in the reply, but isn't part of a step.
pub data Sentence { lead: Text, words: Text }

spec fn joined(sentences: [Sentence]) -> [u8] {
  sentences.flat_map(sentence => sentence.lead.bytes + sentence.words.bytes)
}

pub fn split(reply: Str) -> List<Sentence> {
  // Nothing is lost, added or moved, but for the spaces at either end.
  claim joined(result) == unicode.trim(reply).bytes

  text = unicode.trim(reply)
  var sentences = List<Sentence>(), at = 0
  while at < text.size {
    invariant 0 <= at <= text.size and joined(sentences) == text.bytes[..at]

    start = at + lead_size(text[at..])
    end = start + words_size(text[start..])
    sentences.push(Sentence { lead: text[at..start], words: text[start..end] })
    at = end
  }

  sentences
}

// `rest` has no spaces at its end, so all that `trim` takes is from its start.
fn lead_size(rest: Str) -> Int {
  words = unicode.trim(rest)
  (first_word, after) = words.cut('\n').0.cut(' ')
  if is_list_mark(first_word) and not unicode.trim(after else "").is_empty() {
    return rest.size - unicode.trim(words[first_word.size..]).size
  }

  rest.size - words.size
}

fn is_list_mark(word: Str) -> Bool {
  if word is "-" | "*" | "•" | "–" { return true }
  number = word.strip_suffix(".") else word.strip_suffix(")") else return false
  number.size <= 2 and number.parse_digits(10) is not none
}

// A sentence runs to the first word that ends one, or else to the end of its line.
fn words_size(rest: Str) -> Int {
  line = rest.cut('\n').0
  var size = 0
  for word in line.split(' ') {
    size += word.size
    if ends_sentence(word, following: line[size..].trim()) { break }
    size = min(size + 1, line.size)
  }

  unicode.trim(line[..size]).size
}

fn ends_sentence(word: Str, following: Str) -> Bool {
  bare = without_brackets(word)
  if bare.ends_with("!") or bare.ends_with("?") { return true }
  stem = (bare.strip_suffix(".") else return false).lower_ascii()
  if abbreviations.has(stem) { return false }

  // "No. 3" and "max. 20" go on, but "Turn it to max. Then wait." doesn't.
  is_before_number = following.bytes.first()?.is_digit() == true
  not (is_before_number and before_numbers.has(stem))
}

const abbreviations: List<Text> = [
  "approx", "bzw", "ca", "cf", "d.h", "dr", "e.g", "esp", "ggf", "i.e", "incl", "mr", "mrs", "nr",
  "vs", "z", "z.b",
]

const before_numbers: List<Text> = ["bj", "fig", "max", "min", "no", "p", "pos", "pt"]

const brackets: List<Text> = ["(", ")", "[", "]", "\"", "'", "“", "”", "„", "’", "«", "»"]

fn without_brackets(word: Str) -> Text {
  var bare = Text(word)
  for bracket in brackets { bare = bare.replace(bracket, "") }
  bare
}
