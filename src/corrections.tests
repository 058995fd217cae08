// What readers are told when an author corrects a sentence that's in the answer.
import test_tabs { css }
import server/scenarios { TestClient, checkpoint }
import ./acts {
  complaining, deciding, editing, lifting, pick, publishing, read_all, removing, restart,
}
import ./following
import ./main { play }
import ./readings { edited_out, listed_warnings, mail_counts, news_of }
import ./samples { Cast, solved_thread, thread_answered_from, torque_thread }
import ./threads

with scenarios

test "an edit that takes out a published sentence is an alert, and any other is no news"
    with test_tabs {
  play(() => {
    Cast { id, ann, bo, cy, di, .. } = torque_thread()
    (everyone, since) = ([ann, bo, cy, di], checkpoint())
    bo.send(editing(bo, id, 1, "Soak the rails. Tighten to 90 Nm."))
    expect everyone.flat_map(news_of).is_empty() and mail_counts(since) == [0, 0, 0, 0, 0]

    bo.send(editing(bo, id, 1, "Soak the rails. Tighten to 9 Nm."))
    alert = "bo edited: Tighten to 90 Nm."
    for _ in 0..2 {
      expect everyone.map(news_of) == [[alert], [], [alert], [alert]]
      expect mail_counts(since) == [1, 0, 1, 1, 0]
      restart()
    }

    tab = di.open_tab("/news")
    expect tab.texts(css(".has-alert :is(.headline, blockquote)"))
      == ["A step may have been corrected.", "Tighten to 90 Nm."]
    tab.click("Tighten to 90 Nm.")
    expect tab.address() == "/questions/{id}?reply=1#reply-1"
    expect tab.texts(css(".step-words")) == ["Tighten to 90 Nm.", "Pull the fuse."]
    expect tab.texts(css(".percent")) == ["50%", "50%"]
  })
}

test "the list counts each step that's edited out or retracted, once" with test_tabs {
  play(() => {
    Cast { id, bo, cy, .. } = torque_thread()
    bo.send(editing(bo, id, 1, "Soak the rials. Tighten to 9 Nm."))
    expect cy.open_tab("/").texts(css(".outcome .warning")) == ["1 warning"]
    for (author, number) in [(cy, 2), (bo, 1)] {
      author.send(Server.threads.retract(id, number, "No."))
      expect listed_warnings(cy) == 2
    }
  })
}

test "each edit's alert is kept, quotes just what it took out, and reaches an asker who doesn't follow"
    with test_tabs {
  play(() => {
    Cast { id, ann, bo, cy, .. } = solved_thread()
    for member in [ann, cy] { member.send(Server.following.set(id, false)) }
    read_all([ann, bo, cy])
    for text in ["Wait two days.", "Wait a week.", "Wait a month."] {
      bo.send(editing(bo, id, 1, text))
    }

    expect news_of(cy).is_empty()
    expect ann.open_tab("/news").texts(css(".news-item :is(p, blockquote)")) == [
      "2 steps may have been corrected.",
      "Soak the rails.",
      "Only then use heat.",
      "bo edited the reply. Check it before you go on with the job.",
      "A step may have been corrected.",
      "Wait two days.",
      "bo edited the reply. Check it before you go on with the job.",
    ]
  })
}

// ## A reply that has the same sentence twice

fn torques(first: Int) -> Text {
  "Fit the rail screws. Tighten to {first} Nm. Refit the wheel. Tighten to 90 Nm."
}

fn warned_in(reader: TestClient, id: Str) -> List<Bool> {
  (reader.send(Server.threads.get(id)).answer?.steps else []).map(step => step.is_edited_out)
}

test "changing one copy of a sentence warns of every copy, until it's changed back" with test_tabs {
  play(() => {
    Cast { id, ann, bo, .. } = thread_answered_from(torques(90), [0, 1, 2, 3])
    bo.send(editing(bo, id, 1, "Go slowly. {torques(90)}"))
    expect warned_in(ann, id) == [false, false, false, false] and news_of(ann).is_empty()

    bo.send(editing(bo, id, 1, "Go slowly. {torques(9)}"))
    expect warned_in(ann, id) == [false, true, false, true] and listed_warnings(ann) == 2
    expect news_of(ann) == ["bo edited: Tighten to 90 Nm. + Tighten to 90 Nm."]

    // Nothing says that those words have gone, since they haven't.
    tab = ann.open_tab("/questions/{id}")
    expect tab.texts(css(".step .notice")) == List.filled(2, Text(edited_out))
    tab.click(css("#reply-1 .member"))
    expect tab.texts(css(".quote .badge")) == ["Reply edited", "Reply edited"]

    read_all([ann])
    bo.send(editing(bo, id, 1, "Go slowly. {torques(90)}"))
    expect warned_in(ann, id) == [false, false, false, false] and listed_warnings(ann) == 0
    expect news_of(ann).is_empty()
  })
}

test "the copy that's changed is warned of, though the other isn't published" {
  play(() => {
    Cast { id, ann, bo, .. } = thread_answered_from(torques(90), [0, 1])
    bo.send(editing(bo, id, 1, torques(9)))
    expect warned_in(ann, id) == [false, true] and news_of(ann) == ["bo edited: Tighten to 90 Nm."]
  })
}

const heat_twice = "Use heat. On the panel, strip the paint. Use heat."

// Cy complains of the last sentence of `heat_twice`, and Mo strikes it.
fn strike_last(id: Str, cy: TestClient, mo: TestClient) {
  cy.send(complaining(id, 1, 2))
  mo.send(deciding(mo, :struck, "Not alone."))
}

test "while a sentence is struck, no copy of it in that reply can be picked" with test_tabs {
  play(() => {
    Cast { id, ann, bo, cy, mo, .. } = thread_answered_from(heat_twice, [2])
    strike_last(id, cy, mo)
    tab = ann.open_tab("/questions/{id}/workbench")
    refusal = "A moderator has struck those words in that reply."
    expect ann.send(pick(id, 1, 0)) fails e and e.message == refusal
    expect tab.texts(css(".pickable")) == ["On the panel, strip the paint."]
    expect tab.texts(css(".post .badge"))
      == ["Same words as a struck step", "Struck by a moderator"]

    bo.send(editing(bo, id, 1, "On the panel, strip the paint. Use heat."))
    thread = ann.send(Server.threads.get(id))
    expect thread.answer is some(answer)
      and answer.steps[0].is_struck()
      and answer.shares.is_empty()
    expect ann.send(pick(id, 1, thread.posts[0].sentences[1].index)) fails e
      and e.message == refusal
    tab.reload()
    expect tab.texts(css(".pickable")) == ["On the panel, strip the paint."]
    tab.click("On the panel, strip the paint.")

    mo.send(lifting(mo))
    tab.reload()
    tab.click(css(".pickable", text: "Use heat."))
    expect tab.texts(css(".step-words"))
      == ["Use heat.", "On the panel, strip the paint.", "Use heat."]
  })
}

test "a copy that's in the draft can't be newly published, but one that's published may stay" {
  play(() => {
    is_published = each(false, true)
    Cast { id, ann, cy, mo, .. } = thread_answered_from(heat_twice, [2])
    ann.send(pick(id, 1, 0))
    if is_published { ann.send(publishing(ann, id)) }
    strike_last(id, cy, mo)
    ann.send(removing(ann, id, 0))
    if is_published { return ann.send(publishing(ann, id)) }
    expect ann.send(publishing(ann, id)) fails e
      and e.message == "Step 1 can't be borrowed any more. Remove it, and then publish."
  })
}
