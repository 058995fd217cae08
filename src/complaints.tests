import test_tabs { css }
import server/scenarios { anonymous }
import ./acts { asked, complaining, pick, publishing }
import ./main { play }
import ./samples { Cast, solved_thread }
import ./threads

with scenarios

test "a helper complains about a step, and follows the complaint" with test_tabs {
  play(() => {
    Cast { id, bo, cy, .. } = solved_thread()
    tab = bo.open_tab("/questions/{id}")
    expect not tab.is_visible("Step 3 is out of context")  // That's the asker's own.
    tab.click("Step 5 is out of context")
    tab.type("What does the step get wrong?", "I meant a hair dryer.")
    tab.click("Send complaint")
    expect not tab.is_visible("Step 5 is out of context")
    expect tab.is_visible("Step 4 is out of context")

    tab.click("Your complaint is waiting")
    expect tab.texts(css(".complaint p")) == ["Only then use heat.", "I meant a hair dryer."]
    expect tab.is_visible("Waiting for a moderator")
    expect cy.open_tab("/complaints").is_visible("You haven't complained about anything")
  })
}

test "the asker can't complain, and nobody can twice or about what isn't published" with test_tabs {
  play(() => {
    Cast { id, ann, bo, .. } = solved_thread()
    expect ann.open_tab("/questions/{id}").count(css(".complain")) == 0
    expect ann.send(complaining(id, 1, 2)) fails e and e.kind is :forbidden
    expect anonymous().send(complaining(id, 1, 2)) fails e and e.kind is :signed_out

    bo.send(complaining(id, 1, 2))
    expect bo.send(complaining(id, 1, 2)) fails e and e.message.starts_with("You've already")
    ann.send(pick(id, 2, 1))
    expect bo.send(complaining(id, 2, 1)) fails e
      and e.message == "That sentence isn't in the answer now."
  })
}

test "a complaint in one thread doesn't stand in the way of one in another" {
  play(() => {
    Cast { id: first, ann, bo, .. } = solved_thread()
    second = asked(ann)
    _ = bo.send(Server.threads.reply(second, "Kick it."))
    ann.send(pick(second, 1, 0))
    ann.send(publishing(ann, second))
    for id in [first, second] { bo.send(complaining(id, 1, 0)) }
    expect bo.send(Server.complaints.mine()).map(complaint => complaint.about.words)
      == ["Kick it.", "Soak the rails."]
  })
}
