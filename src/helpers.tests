import test_tabs { css }
import server/scenarios { TestClient, becomes_true }
import ./acts { asked, pick_and_publish, replied }
import ./main { play }
import ./samples { Cast, solved_thread }
import ./threads

with scenarios

// Bo, who has three steps in `solved_thread` beside one of Cy's, asks a question too. He borrows
// one of his own sentences and all three of Cy's.
fn answer_another(bo: TestClient, cy: TestClient) {
  id = asked(bo)
  replied(cy, id, text: "Grease it. Shut it.")
  replied(cy, id, text: "Good luck.")
  replied(bo, id, text: "Wipe it.")
  pick_and_publish(bo, id, [(1, 0), (3, 0), (1, 1), (2, 0)])
}

test "the helpers' table adds up each one's credit, and follows a retraction" with test_tabs {
  play(() => {
    Cast { id, bo, cy, .. } = solved_thread()
    answer_another(bo, cy)
    tab = bo.open_tab("/helpers")
    expect tab.texts(css("td .person > span:last-child")) == ["cy", "bo"]
    expect tab.texts(css("tbody td:not(:first-child)")) == ["4", "2", "3", "1"]

    bo.send(Server.threads.retract(id, 1, "It scorches."))
    expect becomes_true(5s, () => tab.texts(css("td .person > span:last-child")) == ["cy"])
  })
}

test "a member's page has their credit, their borrowed sentences and their questions"
    with test_tabs {
  play(() => {
    Cast { id, bo, cy, .. } = solved_thread()
    answer_another(bo, cy)
    tab = cy.open_tab("/")
    tab.click("Your threads")
    expect tab.texts(css(".stats dd")) == ["4", "2", "0"]
    expect tab.texts(css(".contribution .percent")) == ["100%", "25%"]
    expect tab.texts(css(".quote"))
      == ["“Grease it.”", "“Shut it.”", "“Good luck.”", "“Pull the fuse.”"]
    tab.visit("{tab.address()}?limit=1")
    expect tab.count(css(".contribution")) == 1 and tab.texts(css(".stats dd")) == ["4", "2", "0"]
    tab.click("Show older threads")
    expect tab.count(css(".contribution")) == 2

    bo.send(Server.threads.retract(id, 1, "It scorches."))
    tab.visit("/questions/{id}")
    tab.click(css("#reply-1 header strong a"))
    expect tab.texts(css(".stats dd")) == ["0", "0", "1"]
    expect tab.count(css(".contribution")) == 1 and tab.count(css(".quote .warning")) == 3
    expect tab.is_visible("Answered in 4 steps")
  })
}

test "a new forum has no helpers, and a made-up id has no page" with test_tabs {
  play(() => {
    tab = account.joined("ann").open_tab("/helpers")
    expect tab.is_visible("Nobody has credit yet.")
    tab.visit("/members/nobody")
    expect tab.is_visible("There's no such member.")
  })
}
