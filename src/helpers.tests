import test_tabs { css }
import server/scenarios { TestClient, becomes_true }
import ./acts { asked, pick, publishing }
import ./main { play }
import ./samples { solved_thread }
import ./threads

with scenarios

// Bo has three steps in Ann's answer, and Cy has one. Then Bo asks, and borrows one of his own
// sentences and all three of Cy's.
fn two_answers() -> (Text, TestClient, TestClient) {
  (anns, _, bo, cy) = solved_thread()
  id = asked(bo)
  _ = cy.send(Server.threads.reply(id, "Grease it. Shut it."))
  _ = cy.send(Server.threads.reply(id, "Good luck."))
  _ = bo.send(Server.threads.reply(id, "Wipe it."))
  for call in [pick(id, 1, 0), pick(id, 3, 0), pick(id, 1, 1), pick(id, 2, 0)] { bo.send(call) }
  bo.send(publishing(bo, id))
  (anns, bo, cy)
}

test "the helpers' table adds up each one's credit, and follows a retraction" with test_tabs {
  play(() => {
    (anns, bo, _) = two_answers()
    tab = bo.open_tab("/helpers")
    expect tab.texts(css("td .person > span:last-child")) == ["cy", "bo"]
    expect tab.texts(css("tbody td:not(:first-child)")) == ["4", "2", "3", "1"]

    bo.send(Server.threads.retract(anns, 1, "It scorches."))
    expect becomes_true(5s, () => tab.texts(css("td .person > span:last-child")) == ["cy"])
  })
}

test "a member's page has their credit, their borrowed sentences and their questions"
    with test_tabs {
  play(() => {
    (anns, bo, cy) = two_answers()
    tab = cy.open_tab("/")
    tab.click("Your threads")
    expect tab.texts(css(".stats dd")) == ["4", "2", "0"]
    expect tab.texts(css(".contribution .percent")) == ["100%", "25%"]
    expect tab.texts(css(".quote"))
      == ["“Grease it.”", "“Shut it.”", "“Good luck.”", "“Pull the fuse.”"]
    tab.visit("{tab.address()}?limit=1")
    expect tab.count(css(".contribution")) == 1 and tab.texts(css(".stats dd")) == ["4", "2", "0"]
    tab.click("Show older threads")
    expect tab.count(css(".contribution")) == 2

    bo.send(Server.threads.retract(anns, 1, "It scorches."))
    tab.visit("/questions/{anns}")
    tab.click(css("#reply-1 header strong a"))
    expect tab.texts(css(".stats dd")) == ["0", "0", "1"]
    expect tab.count(css(".contribution")) == 1 and tab.count(css(".quote .warning")) == 3
    expect tab.is_visible("Answered in 4 steps")
  })
}

test "a new forum has no helpers, and a made-up id has no page" with test_tabs {
  play(() => {
    tab = account.joined("ann").open_tab("/helpers")
    expect tab.is_visible("Nobody has credit yet.")
    tab.visit("/members/nobody")
    expect tab.is_visible("There's no such member.")
  })
}
