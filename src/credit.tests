import test_tabs { css }
import server/scenarios { becomes_true }
import ./account { joined }
import ./acts { asked, pick, publishing }
import ./forum { Retraction }
import ./main { play }
import ./samples { Cast, solved_thread }
import ./threads

// Each letter is a step's author, and a capital is a step that's retracted. The asker is "a".
fn shares_of(authors: Str) -> List<Text> {
  retraction = Retraction { reason: "Wrong.", retracted_at: Moment.epoch() }
  steps = authors.words().list().map(letter => ShownStep {
    id: "",
    words: "",
    author: Member { id: letter.lower_ascii(), name: "Same name" },
    retraction: if letter != letter.lower_ascii() { retraction } else { none },
  })

  shares(steps, "a").map(share => "{share.helper.id} {share.steps} {share.percent}%")
}

expect shares_of("").is_empty()
expect shares_of("a a B").is_empty()
expect shares_of("a b") == ["b 1 100%"]
expect shares_of("b c a c B") == ["c 2 67%", "b 1 33%"]
expect shares_of("d b c") == ["d 1 33%", "b 1 33%", "c 1 33%"]
expect shares_of("b c c c c c c c") == ["c 7 88%", "b 1 13%"]

test "the shares follow the answer, its retractions and its revisions" with scenarios, test_tabs {
  play(() => {
    Cast { id, ann, bo, cy, .. } = solved_thread()
    tab = cy.open_tab("/questions/{id}")
    expect tab.texts(css(".share strong")) == ["bo", "cy"]
    expect tab.texts(css(".share small")) == ["3 of 4 steps", "1 of 4 steps"]
    expect tab.texts(css(".share .percent")) == ["75%", "25%"]
    expect tab.attribute(css(".share-bar .color-1"), "style")?.contains("flex-grow: 3") == true
    expect tab.attribute(css(".share-bar .color-2"), "style")?.contains("flex-grow: 1") == true
    expect tab.texts(css(".uncounted li")) == ["1 step by ann, who asked"]

    // Borrowing from her own reply earns the asker nothing.
    _ = ann.send(Server.threads.reply(id, "Thank everyone."))
    ann.send(pick(id, 3, 0))
    ann.send(publishing(ann, id))
    bo.send(Server.threads.retract(id, 1, "It scorches."))
    expect becomes_true(5s, () => tab.texts(css(".share .percent")) == ["100%"])
    expect tab.texts(css(".share strong")) == ["cy"]
    expect tab.texts(css(".uncounted li")) == ["2 steps by ann, who asked", "3 retracted steps"]

    cy.send(Server.threads.retract(id, 2, "There's no fuse."))
    expect becomes_true(5s, () => tab.is_visible("No step here earns credit."))
  })
}

test "a sentence counts once, however many abbreviations it has" with scenarios, test_tabs {
  play(() => {
    ann = joined("ann")
    id = asked(ann)
    _ = joined("bo").send(Server.threads.reply(id, "Tighten to 18 ft. lbs. and no more."))
    _ = joined("cy").send(Server.threads.reply(id, "Pull the fuse."))
    tab = ann.open_tab("/questions/{id}/workbench")
    for piece in tab.texts(css(".pickable")) { tab.click(piece) }
    tab.click("Publish answer")
    expect tab.texts(css(".share .percent")) == ["50%", "50%"]
    expect tab.texts(css(".step-words"))
      == ["Tighten to 18 ft. lbs. and no more.", "Pull the fuse."]
  })
}

test "the workbench shows the shares that the draft would give" with scenarios, test_tabs {
  play(() => {
    Cast { id, ann, bo, .. } = solved_thread()
    tab = ann.open_tab("/questions/{id}/workbench")
    tab.click("Turn the crank by hand.")
    expect tab.texts(css(".share-line small")) == ["bo 60%, cy 40%"]
    expect bo.open_tab("/questions/{id}").texts(css(".share .percent")) == ["75%", "25%"]
  })
}
