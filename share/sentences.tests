fn words_of(reply: Str) -> List<Text> { split(reply).map(sentence => sentence.words) }

test "a sentence ends at a full stop, a question mark, an exclamation mark or a line break" {
  expect words_of("Is it stuck? Soak it.  Don't force it!\r\nWait a day\n\nGood luck")
    == ["Is it stuck?", "Soak it.", "Don't force it!", "Wait a day", "Good luck"]
}

test "measures, part numbers and abbreviations stay in one piece" {
  sentence = each(
    "Set the gap to 0.4 mm.",
    "Order part 108.782.00.98 first.",
    "Use a creeping oil, e.g. Caramba, approx. twice a day.",
    "Warm it (ca. 60 °C) and pull lead No. 3.",
    "Nimm z.B. Kriechöl für die Führung.",
  )
  expect words_of("{sentence} Then rest.") == [sentence, "Then rest."]
}

test "a word that's only short before a number can end a sentence" {
  expect words_of("No. Turn it to max. Then wait.") == ["No.", "Turn it to max.", "Then wait."]
}

test "z. B. and d. h. go on, however they're spaced or punctuated" {
  sentence = each(
    "Nimm Kriechöl (z. B. Caramba).",
    "Nimm z.\u{202f}B. Caramba.",
    "D.\u{a0}h. Caramba hilft.",
    "D. H., Caramba hilft.",
  )
  expect words_of("{sentence} Then rest.") == [sentence, "Then rest."]
}

test "a tab or a no-break space doesn't hide the abbreviation that follows it" {
  sentence = "Use oil etc. {each("\t", "\u{a0}")}e.g. Caramba."
  expect words_of(sentence) == [sentence]
}

test "a full stop before a capital or a number is a cut, even if the sentence goes on" {
  expect words_of("Am 3. Zylinder") == ["Am 3.", "Zylinder"]
  expect words_of("Add 2 oz. ATF.") == ["Add 2 oz.", "ATF."]
  expect words_of("Use 18 ft. lbs. (24 Nm).") == ["Use 18 ft. lbs.", "(24 Nm)."]
}

test "closing quotes and brackets stay with their sentence" {
  expect words_of(`It says "never oil." (He means it.) Use wax.`)
    == [`It says "never oil."`, "(He means it.)", "Use wax."]
}

test "a list's marks aren't part of its sentences, even if it's all on one line" {
  expect split("1. Drain it. 2. Flush it.\n3) Refill it.\n- Test it") == [
    Sentence { lead: "1. ", words: "Drain it." },
    Sentence { lead: " 2. ", words: "Flush it." },
    Sentence { lead: "\n3) ", words: "Refill it." },
    Sentence { lead: "\n- ", words: "Test it" },
  ]
  expect words_of("1972. That's the year.\n-") == ["1972.", "That's the year.", "-"]
}

test "text from a word processor is cut like any other" {
  reply = each(
    "1.\tDrain it.\n2.\tFlush it.",
    "•\tDrain it.\n•\tFlush it.",
    "1.\u{a0}\u{a0} Drain it.\n2.\u{a0}\u{a0} Flush it.",
    "Drain it.\u{a0} Flush it.",
    "Drain it.\tFlush it.",
  )
  expect words_of(reply) == ["Drain it.", "Flush it."]
}

expect words_of("Es heißt ‚nie ölen.‘ Nimm Wachs.") == ["Es heißt ‚nie ölen.‘", "Nimm Wachs."]

// A no-break space by itself keeps two words together, which is what it's for.
expect words_of("Am 3.\u{a0}Zylinder") == ["Am 3.\u{a0}Zylinder"]

expect split(" \n\u{a0}").is_empty()

const pieces: List<Text> = [
  " ",
  " ",
  "\n",
  "\r",
  "\t",
  "\u{a0}",
  ".",
  "?",
  "1",
  "-",
  "•",
  ")",
  "”",
  "ö",
  "no",
  "e.g",
  "z.",
  "B.",
  "Oil",
]

test "no sentence is empty, has spaces round it, or runs over two lines" (picks: List<u8>) {
  reply = picks.map(pick => pieces[Int(pick) % pieces.size]).join("")
  for sentence in split(reply) {
    expect not sentence.words.is_empty() and not sentence.words.has('\n')
    expect unicode.trim(sentence.words) == sentence.words
  }
}

// ## Replies that are built from whole sentences, so that the right cuts are known

type Letter = Char where it is 'a'..='z' | 'ä' | 'ö' | 'ü' | 'ß' | 'é' | 'µ'

table Space | text: Str {
  single    | " "
  double    | "  "
  tabbed    | " \t"
  no_break  | " \u{a0}"
  tab       | "\t"
  doubled   | "\u{a0} "
}

table Marks     | open: Str | close: Str {
  bare          | ""        | ""
  round         | "("       | ")"
  padded        | "( "      | " )"
  square        | "["       | "]"
  curly         | "\{"      | "}"
  angled        | "<"       | ">"
  straight      | "\""      | "\""
  apostrophes   | "'"       | "'"
  english       | "“"       | "”"
  english_inner | "‘"       | "’"
  german        | "„"       | "“"
  german_inner  | "‚"       | "‘"
  guillemets    | "»"       | "«"
  nested        | "(‹"      | "›)"
  single_angles | "›"       | "‹"
}

table TwoLetters  | first: Str | second: Str {
  for_example     | "z."       | "B."
  for_example_cap | "Z."       | "B."
  that_is         | "d."       | "h."
  that_is_cap     | "D."       | "H."
}

// Words that have a full stop among them, and yet go on with the sentence.
type Phrase =
  | shortened(word: List<Letter>, space: Space, marks: Marks, initial: Letter)
  | two_letters(letters: TwoLetters, space: Space)
  | numbered(space: Space)

fn Phrase.text(self) -> Text {
  match self {
    :shortened(word, space, marks, initial) => {
      short = word.map(letter => "{letter}").join("")
      " {short}.{space.text}{marks.open}{initial}l{marks.close}"
    }
    :two_letters(letters, space) =>
      " {letters.first}{space.text}{letters.second}{space.text}Caramba"
    :numbered(space) => " No.{space.text}3"
  }
}

// How one sentence ends, what comes before the next, and the word that begins that one.
table Boundary   | last: Str | between: Str | first: Str {
  capital        | "it."     | " "          | "Oil"
  umlaut         | "min."    | " "          | "Öl"
  number         | "it."     | " "          | "20"
  bracket        | "(it.)"   | " "          | "(Oil)"
  quotation      | "it."     | " "          | "„Öl“"
  symbol         | "it."     | " "          | "ⓑ"
  plan_b         | "B."      | " "          | "Oil"
  gear           | "D."      | " "          | "Heat"
  question       | "it?"     | " "          | "oil"
  exclamation    | "(it!)"   | " "          | "oil"
  line           | "it."     | "\n"         | "oil"
  windows_line   | "it."     | " \r\n"      | "oil"
  broken_letters | "z."      | "\n"         | "B"
  numbered       | "it."     | " 2. "       | "oil"
  bullet         | "it."     | " - "        | "oil"
}

test "a reply is cut between its sentences, and nowhere else" (
  parts: List<(List<Phrase>, Boundary, Marks, Space)>,
) {
  var reply = "", written = List<Text>(), first = "Soak"
  for (phrases, boundary, marks, space) in parts {
    middle = phrases.map(phrase => phrase.text()).join("")
    sentence = "{first}{middle} {marks.open.trim()}{boundary.last}{marks.close.trim()}"
    reply += sentence + boundary.between.replace(" ", space.text)
    written.push(sentence)
    first = boundary.first
  }

  expect words_of(reply + first) == written + [first]
}
