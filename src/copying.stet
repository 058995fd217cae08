// Recognizes text that has been typed out or pasted from a reply.
import unicode
import ../share/sentences { Sentence }

// Whether `text` is one of these sentences, or several in a row, and nothing more. It may have a
// list's marks, as it does when it's pasted.
pub fn is_passage(text: Str, sentences: [Sentence]) -> Bool {
  claim if any sentence in sentences { comparable(sentence.words) == comparable(text) } { result }

  typed = comparable(text)
  var so_far = "", starts = Set<Int>()
  for sentence in sentences {
    starts.add(so_far.size)
    so_far.add(comparable(sentence.lead))
    starts.add(so_far.size)
    so_far.add(comparable(sentence.words))
    if so_far.ends_with(typed) and starts.has(Int(so_far.size) - typed.size) { return true }
  }

  false
}

// Gives each word with a space after it, and without the full stop or exclamation mark that may end
// it. Lower case alone wouldn't do, since "schließen" is "SCHLIESSEN" in capitals.
fn comparable(text: Str) -> Text {
  var found = ""
  for word in unicode.words(unicode.name_key(text)) {
    bare = unicode.split_suffix_where(word, c => c is '.' | '!').0
    if not bare.is_empty() { found.add("{bare} ") }
  }

  found
}
