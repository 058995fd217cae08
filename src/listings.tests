import test_tabs { css }
import server/scenarios { TestClient, becomes_true }
import ./acts { editing }
import ./main { play }
import ./people { invited }
import ./questions
import ./readings { listed_warnings }
import ./samples { Cast, solved_thread, torque_thread }
import ./threads

with scenarios

fn ask(asker: TestClient, title: Str, make: Make) -> Text {
  asker.send(Server.questions.ask(Problem { ..samples.sunroof(), title, make, story: "Help." }))
}

test "the list shows each question's replies, answer, warnings and shares" with test_tabs {
  play(() => {
    Cast { id, ann, bo, cy, .. } = solved_thread()
    _ = bo.send(Server.threads.reply(ask(ann, "Dim lamps", :opel), "Clean the earth."))
    _ = ask(cy, "Rattle", :nsu)
    tab = bo.open_tab("/")
    expect tab.texts(css(".byline"))
      == ["cy asked now · 0 replies", "ann asked now · 1 reply", "ann asked now · 2 replies"]
    expect tab.texts(css(".outcome .badge"))
      == ["Needs a first reply", "Open", "Answered in 5 steps"]
    expect tab.texts(css(".share-line small")) == ["bo 75%, cy 25%"]

    bo.send(Server.threads.retract(id, 1, "It scorches."))
    expect becomes_true(5s, () => tab.is_visible("3 warnings"))
    expect tab.texts(css(".share-line small")) == ["cy 100%"]
  })
}

test "the list counts each step that's edited out or retracted, once" with test_tabs {
  play(() => {
    Cast { id, bo, cy, .. } = torque_thread()
    bo.send(editing(bo, id, 1, "Soak the rials. Tighten to 9 Nm."))
    expect cy.open_tab("/").texts(css(".outcome .warning")) == ["1 warning"]
    for (author, number) in [(cy, 2), (bo, 1)] {
      author.send(Server.threads.retract(id, number, "No."))
      expect listed_warnings(cy) == 2
    }
  })
}

test "the list is narrowed by status, make and words, which a reload keeps" with test_tabs {
  play(() => {
    Cast { ann, .. } = solved_thread()
    _ = (ask(ann, "Tür klemmt", :opel), ask(ann, "Dim lamps", :mercedes))
    (tab, titles) = (ann.open_tab("/"), css(".listing h2"))
    tab.click("Answered")
    expect tab.texts(titles) == ["How do I free a seized sunroof?"]
    tab.click("Still open")
    expect tab.texts(titles) == ["Dim lamps", "Tür klemmt"]
    tab.type("Make", "mercedes")
    tab.reload()
    expect tab.texts(titles) == ["Dim lamps"]

    // The words may be in the question, the car or the answer, but not in a sentence that's unused.
    tab.visit("/")
    for (words, count) in [
      ("OPEL tur", 1), ("1970", 3), ("barn fuse", 1), ("opel fuse", 0), ("crank", 0),
    ] {
      tab.type("Search", words)
      expect becomes_true(2s, () => tab.count(titles) == count)
    }

    expect tab.is_visible("No questions match")
  })
}

test "the second page starts where the first one ends, and a search starts over" with test_tabs {
  play(() => {
    ann = invited("ann", :moderator).0  // A member would run out of questions.
    for number in 1..=27 { _ = ask(ann, "Job {number}", :bmw) }
    tab = ann.open_tab("/")
    expect tab.texts(css(".listing h2")) == List.filled_by(25, i => "Job {27 - i}")
    tab.click("Older questions")
    expect tab.texts(css(".listing h2")) == ["Job 2", "Job 1"]
    tab.type("Search", "26")
    expect becomes_true(2s, () => tab.texts(css(".listing h2")) == ["Job 26"])
  })
}
