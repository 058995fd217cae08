// Which steps are warned when a reply that has the same sentence twice is edited.
import test_tabs { css }
import server/scenarios { TestClient }
import ./acts { editing, pick_and_publish, read_all }
import ./main { play }
import ./readings { edited_out, listed_warnings, news_of, shares_in }
import ./samples { Cast, thread_answered_from, thread_with }
import ./threads

with scenarios

fn torques(first: Int) -> Text {
  "Fit the rail screws. Tighten to {first} Nm. Refit the wheel. Tighten to 90 Nm."
}

fn warned_in(reader: TestClient, id: Str) -> List<Bool> {
  (reader.send(Server.threads.get(id)).answer?.steps else []).map(step => step.is_edited_out)
}

test "changing one copy of a sentence warns of every copy, until it's changed back" with test_tabs {
  play(() => {
    Cast { id, ann, bo, .. } = thread_answered_from(torques(90), [0, 1, 2, 3])
    bo.send(editing(bo, id, 1, "Go slowly. {torques(90)}"))
    expect warned_in(ann, id) == [false, false, false, false] and news_of(ann).is_empty()

    bo.send(editing(bo, id, 1, "Go slowly. {torques(9)}"))
    expect warned_in(ann, id) == [false, true, false, true] and listed_warnings(ann) == 2
    expect news_of(ann) == ["bo edited: Tighten to 90 Nm. + Tighten to 90 Nm."]

    // Nothing says that those words have gone, since they haven't.
    tab = ann.open_tab("/questions/{id}")
    expect tab.texts(css(".step .notice")) == List.filled(2, Text(edited_out))
    tab.click(css("#reply-1 .member"))
    expect tab.texts(css(".quote .badge")) == ["Reply edited", "Reply edited"]

    read_all([ann])
    bo.send(editing(bo, id, 1, "Go slowly. {torques(90)}"))
    expect warned_in(ann, id) == [false, false, false, false] and listed_warnings(ann) == 0
    expect news_of(ann).is_empty()
  })
}

test "the copy that's changed is warned of, though the other isn't published" {
  play(() => {
    Cast { id, ann, bo, .. } = thread_answered_from(torques(90), [0, 1])
    bo.send(editing(bo, id, 1, torques(9)))
    expect warned_in(ann, id) == [false, true] and news_of(ann) == ["bo edited: Tighten to 90 Nm."]
  })
}

test "the copy that remains is warned when the others come back, and keeps its credit" {
  play(() => {
    twice = "Tighten to 90 Nm. Refit the wheel. Tighten to 90 Nm."
    Cast { id, ann, bo, .. } = thread_with(twice)
    bo.send(editing(bo, id, 1, "Tighten to 9 Nm. Refit the wheel. Tighten to 90 Nm."))
    remaining = ann.send(Server.threads.get(id)).posts[0].sentences[2].index
    pick_and_publish(ann, id, [(1, remaining)])
    read_all([ann])
    expect warned_in(ann, id) == [false]

    bo.send(editing(bo, id, 1, twice))
    expect warned_in(ann, id) == [true] and listed_warnings(ann) == 1
    expect news_of(ann) == ["bo edited: Tighten to 90 Nm."]
    expect shares_in(ann, id) == ["bo 100%"]
  })
}
