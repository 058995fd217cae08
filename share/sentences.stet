// Cuts a reply into the sentences that an asker can borrow. The server does that whenever a reply
// is posted or edited, and saves the pieces. The page does the same to show its author beforehand
// where the cuts will fall.
import unicode

// `lead` is what comes before the words, such as a space, a line break or a list's "2. ". It's
// shown in the reply, but isn't part of a step.
pub data Sentence { lead: Text, words: Text }

spec fn joined(sentences: [Sentence]) -> [u8] {
  sentences.flat_map(sentence => sentence.lead.bytes + sentence.words.bytes)
}

pub fn split(reply: Str) -> List<Sentence> {
  // Nothing is lost, added or moved, but for the spaces at either end.
  claim joined(result) == unicode.trim(reply).bytes

  text = unicode.trim(reply)
  spaced = text.replace("\t", " ")  // A word processor puts a tab after a list's mark.
  var sentences = List<Sentence>(), at = 0
  while at < text.size {
    invariant 0 <= at <= text.size and joined(sentences) == text.bytes[..at]

    start = at + lead_size(spaced[at..])
    end = start + words_size(spaced[start..])
    sentences.push(Sentence { lead: text[at..start], words: text[start..end] })
    at = end
  }

  sentences
}

// `rest` has no spaces at its end, so all that `trim` takes is from its start.
fn lead_size(rest: Str) -> Int {
  words = unicode.trim(rest)
  (first_word, after) = words.cut('\n').0.cut(' ')
  if is_list_mark(unicode.trim(first_word)) and not unicode.trim(after else "").is_empty() {
    return rest.size - unicode.trim(words[first_word.size..]).size
  }

  rest.size - words.size
}

fn is_list_mark(word: Str) -> Bool {
  if word is "-" | "*" | "•" | "–" { return true }
  number = word.strip_suffix(".") else word.strip_suffix(")") else return false
  number.size <= 2 and number.parse_digits(10) is not none
}

// A sentence runs to the first word that ends one, or else to the end of its line.
fn words_size(rest: Str) -> Int {
  line = rest.cut('\n').0
  var size = 0
  for word in line.split(' ') {
    size += word.size
    (so_far, following) = (unicode.trim(line[..size]), unicode.trim(line[size..]))
    if ends_sentence(unicode.trim(word), so_far, following) { break }
    size = min(size + 1, line.size)
  }

  unicode.trim(line[..size]).size
}

// `so_far` is the sentence up to the end of `word`, and `following` is the rest of its line.
fn ends_sentence(word: Str, so_far: Str, following: Str) -> Bool {
  bare = without_brackets(word)
  if bare.ends_with("!") or bare.ends_with("?") { return true }
  stem = unicode.trim(bare.strip_suffix(".") else return false).lower_ascii()
  if abbreviations.has(stem) or begins_with_small_letter(following) { return false }
  if is_in_spaced_abbreviation(so_far, following) { return false }

  // "No. 3" and "max. 20" go on, but "Turn it to max. Then wait." doesn't.
  is_before_number = following.bytes.first()?.is_digit() == true
  not (is_before_number and before_numbers.has(stem))
}

fn begins_with_small_letter(text: Str) -> Bool {
  var words = unicode.split_prefix_where(text, c => c.is_space() or can_open(c)).1
  words.next_char() is some(first) and unicode.category(first) is :lowercase_letter
}

// Any quotation mark can open, since German writes »so« where French writes «so».
fn can_open(c: Char) -> Bool {
  c is '"' | '\'' | '<'
    or unicode.category(c) is :open_punctuation | :initial_punctuation | :final_punctuation
}

// Whether `so_far` ends at either full stop of "z. B." or "d. h.".
fn is_in_spaced_abbreviation(so_far: Str, following: Str) -> Bool {
  (earlier, word) = unicode.split_suffix_where(so_far, c => not c.is_space())
  previous = unicode.split_suffix_where(unicode.trim(earlier), c => not c.is_space()).1
  next = unicode.split_prefix_where(following, c => not c.is_space()).0
  are_abbreviation(previous, word) or are_abbreviation(word, next)
}

fn are_abbreviation(first: Str, second: Str) -> Bool {
  (letter_and_stop(first), letter_and_stop(second)) is ("z.", "b.") | ("d.", "h.")
}

// This drops what's round it, as in "(z." or "h.,".
fn letter_and_stop(word: Str) -> Text {
  unicode.trim_where(word, c => c != '.' and unicode.is_punctuation_or_symbol(c)).lower_ascii()
}

const abbreviations: List<Text> = [
  "approx", "bzw", "ca", "cf", "d.h", "dr", "e.g", "esp", "ggf", "i.e", "incl", "mr", "mrs", "nr",
  "vs", "z", "z.b",
]

const before_numbers: List<Text> = ["bj", "fig", "max", "min", "no", "p", "pos", "pt"]

fn without_brackets(word: Str) -> Text {
  var bare = ""
  for c in word.chars {
    if not (can_open(c) or c == '>' or unicode.category(c) is :close_punctuation) {
      bare.push_char(c)
    }
  }

  bare
}
