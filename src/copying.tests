// There are few words, and most could be a list's mark too, so that near misses are common.
table Word | text: Str {
  go       | "go"
  one      | "1."
  two      | "2."
  dash     | "-"
}

data Item { mark: Word?, first: Word, second: Word? }
type Items = List<Item> where it.size <= 5

fn Item.words(self) -> List<Word> {
  if @second is some(word) { [@first, word] } else { [@first] }
}

fn Item.marked(self) -> List<Word> {
  if @mark is some(word) { [word] + @words() } else { @words() }
}

fn spelled(words: [Word]) -> Text { words.map(word => word.text).join(" ") }

// Every way to type out one or more items in a row, each with its mark or without.
fn all_passages(items: [Item]) -> List<List<Word>> {
  var found = List<List<Word>>()
  for start in 0..items.size {
    var runs: List<List<Word>> = [[]]
    for item in items[start..] {
      runs = runs.map(run => run + item.words()) + runs.map(run => run + item.marked())
      found += runs
    }
  }

  found
}

test "a step is a passage just when it's a run of sentences, with any of their marks" (
  items: Items,
  left_out: u16,
  extra: Word?,
) {
  sentences = items.map(item => Sentence {
    lead: "\n{item.mark?.text else ""} ",
    words: spelled(item.words()),
  })

  passages = all_passages(items)
  for passage in passages { expect is_passage(spelled(passage), sentences) }

  var typed = List<Word>()
  for index, word in items.flat_map(item => item.marked()) {
    if (left_out >> index) & 1 == 0 { typed.push(word) }
  }

  if extra is some(word) { typed.push(word) }
  expect is_passage(spelled(typed), sentences) == passages.has(typed)
}

// The places in a step are kept 64 to a number.
test "a long list is recognized without its marks, but not with one word changed" {
  size = each(63, 64, 65, 128, 300)
  items = List.filled_by(size, i => Sentence { lead: "\n- ", words: "w{i % 7}" })
  var typed = items.map(item => item.words)
  expect is_passage(typed.join(" "), items) and is_passage("„{typed.join(" ")}“", items)
  typed[each(0, 62, size - 1)] = "other"
  expect not is_passage(typed.join(" "), items)
}

test "a number that isn't the item's own, or a mark for inches, makes a step different" {
  reply = [
    Sentence { lead: "2. ", words: "Gang einlegen." },
    Sentence { lead: " ", words: "Cut 6'." },
  ]
  expect not is_passage(each("3. Gang einlegen.", `Cut 6".`), reply)
}
