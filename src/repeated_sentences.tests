// Which steps are warned when a reply that has the same sentence twice is edited.
import test_tabs { css }
import server/scenarios { TestClient }
import ./acts { editing, read_all }
import ./main { play }
import ./readings { edited_out, listed_warnings, news_of }
import ./samples { Cast, thread_answered_from }
import ./threads

with scenarios

fn torques(first: Int) -> Text {
  "Fit the rail screws. Tighten to {first} Nm. Refit the wheel. Tighten to 90 Nm."
}

fn warned_in(reader: TestClient, id: Str) -> List<Bool> {
  (reader.send(Server.threads.get(id)).answer?.steps else []).map(step => step.is_edited_out)
}

test "changing one copy of a sentence warns of every copy, until it's changed back" with test_tabs {
  play(() => {
    Cast { id, ann, bo, .. } = thread_answered_from(torques(90), [0, 1, 2, 3])
    bo.send(editing(bo, id, 1, "Go slowly. {torques(90)}"))
    expect warned_in(ann, id) == [false, false, false, false] and news_of(ann).is_empty()

    bo.send(editing(bo, id, 1, "Go slowly. {torques(9)}"))
    expect warned_in(ann, id) == [false, true, false, true] and listed_warnings(ann) == 2
    expect news_of(ann) == ["bo edited: Tighten to 90 Nm. + Tighten to 90 Nm."]

    // Nothing says that those words have gone, since they haven't.
    tab = ann.open_tab("/questions/{id}")
    expect tab.texts(css(".step .notice")) == List.filled(2, Text(edited_out))
    tab.click(css("#reply-1 .member"))
    expect tab.texts(css(".quote .badge")) == ["Reply edited", "Reply edited"]

    read_all([ann])
    bo.send(editing(bo, id, 1, "Go slowly. {torques(90)}"))
    expect warned_in(ann, id) == [false, false, false, false] and listed_warnings(ann) == 0
    expect news_of(ann).is_empty()
  })
}

test "the copy that's changed is warned of, though the other isn't published" {
  play(() => {
    Cast { id, ann, bo, .. } = thread_answered_from(torques(90), [0, 1])
    bo.send(editing(bo, id, 1, torques(9)))
    expect warned_in(ann, id) == [false, true] and news_of(ann) == ["bo edited: Tighten to 90 Nm."]
  })
}
