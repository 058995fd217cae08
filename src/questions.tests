import test_tabs { css }
import server/scenarios { anonymous }
import ./account { joined }
import ./acts { asked, publishing, restart }
import ./listings { Filter }
import ./main { play }
import ./people { invited }
import ./samples { sunroof }
import ./threads
import ./workbench
import ./helpers

test "a member asks a question, and is told what's missing first" with scenarios, test_tabs {
  play(() => {
    tab = joined("ann").open_tab("/")
    expect tab.is_visible("No questions yet")
    tab.click("Ask a question")
    tab.type("Make", "bmw")
    tab.type("Model", "2002 tii")
    tab.type("Year", "73")
    tab.type("Part of the car", "engine")
    tab.type("The job", "Why does it stall when warm?")
    tab.type("What you've found and tried", "It idles well until the fan comes on.")
    tab.click("Post question")
    expect tab.is_visible("Enter a year with four digits, such as 1972.")
    tab.type("Year", "1973")
    tab.click("Post question")
    expect tab.texts(css("h1")) == ["Why does it stall when warm?"] and tab.is_visible("0 replies")

    tab.visit("/")
    expect tab.texts(css(".listing h2")) == ["Why does it stall when warm?"]
    expect tab.texts(css(".listing .plate")) == ["1973 BMW 2002 tii"]
  })
}

test "a question is asked once, even if it's sent again after a restart" with scenarios {
  play(() => {
    ann = joined("ann")
    same_call = ann.with_header("idempotency-key", "k1")
    _ = same_call.send(Server.questions.ask(sunroof()))
    restart()
    _ = same_call.send(Server.questions.ask(sunroof()))
    expect ann.send(Server.listings.find(Filter {}, none)).listings.size == 1
    expect anonymous().send(Server.listings.find(Filter {}, none)) fails e and e.kind is :signed_out
  })
}

test "the asker edits their question, and then deletes it" with scenarios, test_tabs {
  play(() => {
    ann = joined("ann")
    tab = ann.open_tab("/questions/{asked(ann)}")
    expect not tab.has_text(css(".question"), "(edited)")
    tab.click("Edit question")
    tab.type("Model", "280 SEL")
    tab.click("Save")
    expect tab.texts(css(".plate")) == ["1970 Mercedes-Benz 280 SEL"]
    expect tab.has_text(css(".question"), "(edited)")

    tab.click("Delete question")
    tab.click("Delete")
    expect tab.is_visible("No questions yet")
  })
}

test "a question stays if a reply arrives before it's deleted" with scenarios {
  play(() => {
    ann = joined("ann")
    id = asked(ann)
    _ = joined("bo").send(Server.threads.reply(id, "Soak the rails."))
    expect ann.send(Server.questions.delete(id, Seen.of(sunroof()))) fails e
      and e.message == "Someone has replied, so the question has to stay."
  })
}

test "nobody else can edit or delete a question" with scenarios, test_tabs {
  play(() => {
    (id, problem) = (asked(joined("ann")), sunroof())
    change = Edit.of(problem, Problem { ..problem, title: "Mine now" })
    for other in [joined("bo"), invited("mo", :moderator).0] {
      expect not other.open_tab("/questions/{id}").is_visible("Edit question")
      expect other.send(Server.questions.update(id, change)) fails e and e.kind is :forbidden
      expect other.send(Server.questions.delete(id, Seen.of(problem))) fails e
        and e.kind is :forbidden
    }
  })
}

test "deleting a question that its asker answered alone takes the answer too" with scenarios {
  play(() => {
    ann = joined("ann")
    id = asked(ann)
    ann.send(Server.workbench.add(id, "It was the fuse."))
    ann.send(publishing(ann, id))
    ann.send(Server.questions.delete(id, Seen.of(sunroof())))
    expect ann.send(Server.helpers.ranking()).is_empty()
    expect ann.send(Server.workbench.get(id)) fails e and e.kind is :not_found
  })
}
