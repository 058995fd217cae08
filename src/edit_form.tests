// Editing a reply, through the page.
import test_tabs { BrowserTab, css }
import server/scenarios { becomes_true, checkpoint, wait }
import ./acts { editing, replied, restart }
import ./main { play }
import ./samples { Cast, slip_thread }
import ./threads

with scenarios

const field = "Your new text"

fn save_as(tab: BrowserTab, text: Str) {
  tab.type(field, text)
  tab.click("Save")
}

fn replies_in(tab: BrowserTab) -> List<Text> { tab.texts(css(".post .prose")) }
fn refusals_in(tab: BrowserTab) -> List<Text> { tab.texts(css(".form-error, .field-error")) }

test "an author fixes a slip, and the asker publishes the new sentence" with test_tabs {
  play(() => {
    Cast { id, ann, bo, .. } = slip_thread()
    wait(2h)
    (tab, bench) = (bo.open_tab("/questions/{id}"), ann.open_tab("/questions/{id}/workbench"))
    tab.click("Edit reply 1")
    expect tab.value(field) == "Soak the rials. Tighten to 90 Nm."
    expect tab.texts(css(".pieces li")) == ["Soak the rials.", "Tighten to 90 Nm."]

    pieces: List<Text> = ["Soak the rails.", "Wait a day.", "Tighten to 9 Nm."]
    tab.type(field, pieces.join(" "))
    expect tab.texts(css(".pieces li")) == pieces
    tab.click("Save")
    expect tab.count(css(".edit-form")) == 0 and tab.is_visible("2 replies")
    expect becomes_true(2s, () => replies_in(bench)[0] == pieces.join(" "))

    restart()
    for reader in [tab, bench] {
      reader.reload()
      expect replies_in(reader) == [pieces.join(" "), "Pull the fuse."]
      expect reader.texts(css(".post > header .muted"))
        == ["2 hours ago", "(edited)", "#1", "2 hours ago", "#2"]
    }

    bench.click("Tighten to 9 Nm.")
    bench.click("Publish answer")
    expect bench.texts(css(".step-words")) == ["Tighten to 9 Nm."]
    expect bench.texts(css(".share :is(.member, .percent)")) == ["bo", "100%"]
  })
}

test "nobody else sees Edit, and Cancel saves nothing" with test_tabs {
  play(() => {
    Cast { id, ann, bo, cy, mo, .. } = slip_thread()
    for other in [ann, cy, mo] {
      expect not other.open_tab("/questions/{id}").is_visible("Edit reply 1")
    }

    text = "Do this:\n\n1. Drain it.\n2.\tFlush it."
    replied(bo, id, text: text)
    tab = bo.open_tab("/questions/{id}")
    for _ in 0..2 {
      tab.click("Edit reply 3")
      expect tab.value(field) == text
      tab.type(field, "Never mind.")
      tab.click("Cancel")
    }

    expect tab.count(css(".edit-form")) == 0 and not tab.is_visible("(edited)")
  })
}

test "there are three real edits, of the same length as a new reply" with test_tabs {
  set_time_limit(2m)  // It types 12,000 characters, a key at a time.
  play(() => {
    Cast { id, bo, .. } = slip_thread()
    tab = bo.open_tab("/questions/{id}")
    tab.click("Edit reply 1")
    tab.click("Save")
    expect tab.count(css(".edit-form")) == 0 and not tab.is_visible("(edited)")

    tab.click("Edit reply 1")
    for text in [" ", "ü".repeat(6_001)] {
      save_as(tab, text)
      expect refusals_in(tab) == ["Write a reply of up to 6,000 characters."]
      expect tab.value(field) == text and not tab.is_visible("(edited)")
      body = "\{\"id\": \"{id}\", \"number\": 1, \"version\": 0, \"text\": \"{text}\"}"
      expect bo.post("/_calls/edits/save", body).body.contains("Write a reply of up to 6,000")
    }

    tab.click("Cancel")
    for text in ["One.", "Two.", "ü".repeat(6_000)] {
      tab.click("Edit reply 1")
      save_as(tab, text)
      expect replies_in(tab)[0] == text
    }

    for _ in 0..2 {
      expect not tab.is_visible("Edit reply 1")
      expect bo.send(editing(bo, id, 1, "Four.")) fails e
        and e.message == "A reply can only be edited three times."
      restart()
      tab.reload()
    }

    tab.click("Retract reply 1")
    tab.type("What was wrong with it?", "All of it.")
    tab.click("Retract it")
    expect tab.texts(css(".post .notice")) == ["bo retracted this reply. All of it."]
  })
}

test "at 24 hours Edit goes, and an open form is refused and keeps its text" with test_tabs {
  play(() => {
    Cast { id, bo, .. } = slip_thread()
    posted_at = bo.send(Server.threads.get(id)).posts[0].posted_at
    wait(posted_at + 23h + 59m - Moment.from_ms(checkpoint().at))
    tab = bo.open_tab("/questions/{id}")
    tab.click("Edit reply 1")
    save_as(tab, "Soak the rails.")
    tab.click("Edit reply 1")
    tab.type(field, "Oil the rails.")

    wait(posted_at + 24h - Moment.from_ms(checkpoint().at))
    tab.click("Save")
    expect refusals_in(tab) == ["A reply can only be edited in its first 24 hours."]
    expect tab.value(field) == "Oil the rails." and replies_in(tab)[0] == "Soak the rails."
    expect not tab.is_visible("Edit reply 1") and tab.is_visible("Retract reply 1")
    expect not bo.open_tab("/questions/{id}").is_visible("Edit reply 1")
  })
}

test "a form is refused, and keeps its text, once another tab has edited" with test_tabs {
  play(() => {
    Cast { id, bo, .. } = slip_thread()
    (first, second) = (bo.open_tab("/questions/{id}"), bo.open_tab("/questions/{id}"))
    for tab in [first, second] { tab.click("Edit reply 1") }
    save_as(first, "Soak the rails.")
    wait(2s)
    for _ in 0..2 {
      save_as(second, "Oil the rails.")
      expect refusals_in(second) == [
        "This reply has been edited since you opened the form. To edit it as it is now, press Cancel and then Edit.",
      ]
      expect second.value(field) == "Oil the rails." and replies_in(second)[0] == "Soak the rails."
    }

    second.click("Cancel")
    second.click("Edit reply 1")
    expect second.value(field) == "Soak the rails."
    save_as(second, "Oil the rails.")
    expect replies_in(second)[0] == "Oil the rails."
  })
}

test "a form is refused, and keeps its text, once another tab has retracted" with test_tabs {
  play(() => {
    Cast { id, cy, .. } = slip_thread()
    tab = cy.open_tab("/questions/{id}")
    tab.click("Edit reply 2")
    cy.send(Server.threads.retract(id, 2, "There's no fuse."))
    wait(2s)
    save_as(tab, "Pull the relay.")
    expect refusals_in(tab) == ["You've retracted this reply, so it can't be edited."]
    expect tab.value(field) == "Pull the relay." and replies_in(tab)[1] == "Pull the fuse."
    expect not tab.is_visible("Edit reply 2")
  })
}

test "an edit is saved once and its form closes, whatever the network does" with test_tabs {
  play(() => {
    Cast { id, bo, .. } = slip_thread()
    tab = bo.open_tab("/questions/{id}")
    tab.click("Edit reply 1")
    tab.set_network(each(:lost_request(1), :lost_reply(1), :repeat(5s)))
    save_as(tab, "Soak the rails.")
    wait(45s)
    expect bo.send(Server.threads.get(id)).posts[0].version == 1
    expect tab.count(css(".edit-form")) == 0
  })
}
