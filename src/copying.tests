// There are few words, and most could be a list's mark too, so that near misses are common.
table Word | text: Str {
  go       | "go"
  one      | "1."
  two      | "2."
  dash     | "-"
}

data Item { mark: Word?, first: Word, second: Word? }
type Items = List<Item> where it.size <= 5

fn Item.words(self) -> List<Word> {
  if @second is some(word) { [@first, word] } else { [@first] }
}

fn Item.marked(self) -> List<Word> {
  if @mark is some(word) { [word] + @words() } else { @words() }
}

fn spelled(words: [Word]) -> Text { words.map(word => word.text).join(" ") }

// Every way to type out one or more items in a row, each with its mark or without.
fn all_passages(items: [Item]) -> List<List<Word>> {
  var found = List<List<Word>>()
  for start in 0..items.size {
    var runs: List<List<Word>> = [[]]
    for item in items[start..] {
      runs = runs.map(run => run + item.words()) + runs.map(run => run + item.marked())
      found += runs
    }
  }

  found
}

test "a step is a passage just when it's a run of sentences, with any of their marks" (
  items: Items,
  left_out: u16,
  extra: Word?,
) {
  sentences = items.map(item => Sentence {
    lead: "\n{item.mark?.text else ""} ",
    words: spelled(item.words()),
  })

  passages = all_passages(items)
  for passage in passages { expect is_passage(spelled(passage), sentences) }

  var typed = List<Word>()
  for index, word in items.flat_map(item => item.marked()) {
    if (left_out >> index) & 1 == 0 { typed.push(word) }
  }

  if extra is some(word) { typed.push(word) }
  expect is_passage(spelled(typed), sentences) == passages.has(typed)
}
