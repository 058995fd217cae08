import tasks
import test_tabs { css }
import server/scenarios { TestClient, becomes_true }
import ./account { joined }
import ./acts { asked, pick, publishing, replied, to_the_top }
import ./main { play }
import ./readings { draft_of }
import ./samples { Cast, solved_thread, sunroof_thread }
import ./threads

with scenarios

fn draft_words(asker: TestClient, id: Str) -> List<Text> {
  draft_of(asker, id).map(step => "{step.author.name}: {step.words}")
}

test "the asker borrows, adds, rewords, moves and removes steps" {
  play(() => {
    Cast { id, ann, .. } = sunroof_thread()
    for call in [pick(id, 1, 1), pick(id, 2, 0), pick(id, 1, 0)] { ann.send(call) }
    ann.send(Server.workbench.add(id, "Open it."))
    draft = draft_of(ann, id)
    _ = ann.send(Server.workbench.reword(id, draft[3].id, Edit.of("Open it.", "Open it wide.")))
    ann.send(Server.workbench.move(id, to_the_top(draft[1])))
    ann.send(Server.workbench.remove(id, Seen.of(draft[2])))
    expect draft_words(ann, id)
      == ["cy: Pull the fuse.", "bo: Wait two days.", "ann: Open it wide."]
  })
}

test "the asker can't rewrite a borrowed sentence, or type one out as their own" {
  play(() => {
    Cast { id, ann, .. } = sunroof_thread()
    ann.send(pick(id, 1, 1))
    ann.send(Server.workbench.add(id, "Open it."))
    [borrowed, added] = draft_of(ann, id) else never
    rewriting = Server.workbench.reword(id, borrowed.id, Edit.of("Wait two days.", "Wait."))
    expect ann.send(rewriting) fails e and e.message.contains("keeps its exact wording")

    expect ann.send(Server.workbench.add(id, " pull the FUSE")) fails e
      and e.message.starts_with("cy wrote that.")
    copying = Server.workbench.reword(id, added.id, Edit.of("Open it.", "Soak the rails."))
    expect ann.send(copying) fails e and e.message.starts_with("bo wrote that.")
    expect draft_words(ann, id) == ["bo: Wait two days.", "ann: Open it."]
  })
}

test "a typed-out sentence is recognized in any capitals and spacing" {
  play(() => {
    Cast { id, ann, bo, .. } = sunroof_thread()
    _ = bo.send(Server.threads.reply(id, "Das Dach schließen. Nimm z.\u{a0}B. Öl."))
    for typed in [
      "DAS DACH SCHLIESSEN.",
      "Das  Dach\nschließen",
      "Nimm z. B. Öl.",
      "nimm z.\u{a0}b. o\u{308}l.",
    ] {
      expect ann.send(Server.workbench.add(id, typed)) fails e
        and e.message.starts_with("bo wrote that.")
    }

    ann.send(Server.workbench.add(id, "Das Dach ganz schließen."))
  })
}

test "a helper's sentences can't be pasted in as one step, or with their list's marks" {
  play(() => {
    Cast { id, ann, bo, .. } = sunroof_thread()
    _ = bo.send(Server.threads.reply(id, "1. Drain it\n2. Flush it!"))
    bo.send(Server.threads.retract(id, 1, "It scorches."))
    for pasted in [
      "Wait two days. Only then use heat.",
      "1. Drain it",
      "1. Drain it 2. Flush it!",
      "Flush it",
    ] {
      expect ann.send(Server.workbench.add(id, pasted)) fails e
        and e.message.starts_with("bo wrote that.")
    }

    for own in ["Only then use heat. Keep it low.", "Wait two", "Drain it 2"] {
      ann.send(Server.workbench.add(id, own))
    }
  })
}

const numbered = "1. Drain it.\n2. Flush it.\n3. Refill it."

test "a helper's list can't be typed out without its marks, or in quotation marks" {
  play(() => {
    Cast { id, ann, bo, .. } = sunroof_thread()
    (reply, typed) = each(
      (numbered, "Drain it. Flush it."),
      (numbered, "1. Drain it. Flush it. 3. Refill it."),
      (numbered, `"Flush it."`),
      (numbered, "„Flush it. Refill it.“"),
      ("- Drain it.\n- Flush it.\n- Refill it.", "Drain it. Flush it."),
    )
    _ = bo.send(Server.threads.reply(id, reply))
    expect ann.send(Server.workbench.add(id, typed)) fails e
      and e.message.starts_with("bo wrote that.")

    ann.send(Server.workbench.add(id, "Open it."))
    rewording = Server.workbench.reword(id, draft_of(ann, id)[0].id, Edit.of("Open it.", typed))
    expect ann.send(rewording) fails e and e.message.starts_with("bo wrote that.")
  })
}

test "nor can it be picked from the asker's own reply, even if a cut parts the quotation marks" {
  play(() => {
    Cast { id, ann, bo, .. } = sunroof_thread()
    _ = bo.send(Server.threads.reply(id, numbered))
    _ = ann.send(Server.threads.reply(id, `drain it. flush it. "Flush it." „Flush it. Refill it.“`))
    for sentence in 0..4 {
      expect ann.send(pick(id, 4, sentence)) fails e and e.message.starts_with("bo wrote that.")
    }
  })
}

test "a step that has other words, or leaves out an item, is the asker's own" {
  play(() => {
    Cast { id, ann, bo, .. } = sunroof_thread()
    _ = bo.send(Server.threads.reply(id, numbered))
    own = ["Flush it twice.", "Drain it. Then flush it.", "Drain it. Refill it."]
    for text in own { ann.send(Server.workbench.add(id, text)) }
    expect draft_words(ann, id) == own.map(text => "ann: {text}")
  })
}

test "the asker can't take a helper's sentence by repeating it in a reply of their own" {
  play(() => {
    Cast { id, ann, bo, .. } = sunroof_thread()
    _ = ann.send(Server.threads.reply(id, "This worked. Only then use heat. Wipe it."))
    _ = bo.send(Server.threads.reply(id, "Wipe it."))
    expect ann.send(pick(id, 3, 1)) fails e and e.message.starts_with("bo wrote that.")
    ann.send(pick(id, 3, 2))
    expect draft_words(ann, id) == ["ann: Wipe it."]
  })
}

test "a helper can't block the answer by posting the asker's own step afterward" {
  play(() => {
    Cast { id, ann, bo, .. } = sunroof_thread()
    ann.send(Server.workbench.add(id, "Open it."))
    _ = bo.send(Server.threads.reply(id, "Open it."))
    ann.send(pick(id, 1, 0))
    ann.send(publishing(ann, id))
    expect draft_words(ann, id) == ["ann: Open it.", "bo: Soak the rails."]
    expect ann.send(Server.workbench.get(id)).progress is :published
  })
}

test "only a sentence that's in this thread, and isn't retracted, can be borrowed" {
  play(() => {
    Cast { id, ann, bo, .. } = sunroof_thread()
    for call in [pick(id, 3, 0), pick(id, 1, 3), pick(id, 1, -1), pick(asked(ann), 1, 0)] {
      expect ann.send(call) fails e and e.message.starts_with("There's no such")
    }

    bo.send(Server.threads.retract(id, 1, "It was wrong."))
    expect ann.send(pick(id, 1, 0)) fails e and e.message == "Its author has retracted that reply."
  })
}

test "picks from several tabs at once are all kept, and none twice" {
  play(() => {
    simulate(only: [], () => {
      ann = joined("ann")
      id = asked(ann)
      replied(joined("bo"), id, text: "Soak the rails. Wait two days.")
      _ = tasks.map_index(4, i => ann.send(pick(id, 1, i % 2)))
      expect draft_words(ann, id).sorted() == ["bo: Soak the rails.", "bo: Wait two days."]
    })
  })
}

test "an old screen can't reword, remove or discard what another tab has written" {
  play(() => {
    Cast { id, ann, .. } = solved_thread()
    seen = draft_of(ann, id)
    own = copy seen[2]
    _ = ann.send(Server.workbench.reword(id, own.id, Edit.of("Cover the seats.", "Cover it all.")))

    rewording = Server.workbench.reword(id, own.id, Edit.of("Cover the seats.", "Skip this."))
    expect ann.send(rewording) fails e and e.code == "changed_elsewhere"
    for call in [
      Server.workbench.remove(id, Seen.of(own)),
      Server.workbench.discard(id, Seen.of(seen)),
    ] {
      expect ann.send(call) fails e and e.code == "changed_elsewhere"
    }

    expect draft_words(ann, id)[2] == "ann: Cover it all."
  })
}

test "a draft holds sixty steps and no more" {
  play(() => {
    Cast { id, ann, .. } = sunroof_thread()
    for number in 1..=60 { ann.send(Server.workbench.add(id, "Step {number}.")) }
    expect ann.send(pick(id, 1, 0)) fails e and e.message == "An answer can have up to 60 steps."
  })
}

test "nobody else can see or change the draft" {
  play(() => {
    Cast { id, ann, bo, mo, .. } = sunroof_thread()
    ann.send(Server.workbench.add(id, "Open it."))
    [step] = draft_of(ann, id) else never
    for other in [bo, mo] {
      expect other.send(Server.workbench.get(id)) fails e and e.kind is :forbidden
      expect other.send(Server.workbench.reword(id, step.id, Edit.of("Open it.", "No."))) fails e
        and e.kind is :forbidden
      for call in [
        pick(id, 1, 0),
        Server.workbench.add(id, "Buy my oil."),
        Server.workbench.move(id, to_the_top(step)),
        Server.workbench.remove(id, Seen.of(step)),
      ] {
        expect other.send(call) fails e and e.kind is :forbidden
      }
    }
  })
}

// ## Through the page

test "the asker picks sentences, orders them and fills the gaps" with test_tabs {
  play(() => {
    Cast { id, ann, .. } = sunroof_thread()
    tab = ann.open_tab("/questions/{id}")
    tab.click("Piece the answer together")
    expect tab.is_visible("No steps yet")
    tab.click("Soak the rails.")
    tab.click("Only then use heat.")
    tab.press_in("Pull the fuse.", "enter")
    tab.type("A missing step", "Open it.")
    tab.click("Add step")
    expect not tab.is_visible("Edit step 3")
    tab.click("Edit step 4")
    tab.type("Your step", "Open it wide.")
    tab.click("Save step")

    // A second click puts a sentence back.
    tab.click("Only then use heat.")
    tab.focus("Move Pull the fuse.")
    for key in ["space", "arrowup", "space"] { tab.press(key) }
    tab.reload()
    expect tab.texts(css(".step-words")) == ["Pull the fuse.", "Soak the rails.", "Open it wide."]
    expect tab.texts(css(".source")) == ["cy, reply #2", "bo, reply #1", "Added by ann"]
    expect tab.texts(css(".marker")) == ["2", "1"]

    tab.click("Remove step 1")
    expect tab.texts(css(".step-words")) == ["Soak the rails.", "Open it wide."]
  })
}

test "a retraction reaches an open workbench, and its sentences can't be picked" with test_tabs {
  play(() => {
    Cast { id, ann, bo, .. } = sunroof_thread()
    tab = ann.open_tab("/questions/{id}/workbench")
    tab.click("Only then use heat.")
    bo.send(Server.threads.retract(id, 1, "Heat blisters paint."))
    expect becomes_true(5s, () => tab.count(css(".pickable")) == 2)
    expect tab.texts(css(".step .notice")) == ["bo retracted this reply. Heat blisters paint."]
  })
}
