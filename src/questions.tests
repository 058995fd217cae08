import test_tabs { css }
import server/scenarios { anonymous, kill, start }
import ./account { joined }
import ./main { play }
import ./samples

test "a member asks a question, and is told what's missing first" with scenarios, test_tabs {
  play(() => {
    tab = joined("ann").open_tab("/")
    expect tab.is_visible("No questions yet")
    tab.click("Ask a question")
    tab.type("Make", "bmw")
    tab.type("Model", "2002 tii")
    tab.type("Year", "73")
    tab.type("Part of the car", "engine")
    tab.type("The job", "Why does it stall when warm?")
    tab.type("What you've found and tried", "It idles well until the fan comes on.")
    tab.click("Post question")
    expect tab.is_visible("Enter a year with four digits, such as 1972.")
    tab.type("Year", "1973")
    tab.click("Post question")
    expect tab.texts(css("h1")) == ["Why does it stall when warm?"] and tab.is_visible("0 replies")

    tab.visit("/")
    expect tab.texts(css(".listing h2")) == ["Why does it stall when warm?"]
    expect tab.texts(css(".listing .plate")) == ["1973 BMW 2002 tii"]
  })
}

test "a question is asked once, even if it's sent again after a restart" with scenarios {
  play(() => {
    ann = joined("ann")
    same_call = ann.with_header("idempotency-key", "k1")
    _ = same_call.send(Server.questions.ask(samples.sunroof()))
    kill()
    start([])
    _ = same_call.send(Server.questions.ask(samples.sunroof()))
    expect ann.send(Server.questions.list(none)).listings.size == 1
    expect anonymous().send(Server.questions.list(none)) fails e and e.kind is :signed_out
  })
}

test "the second page starts where the first one ends" with scenarios, test_tabs {
  play(() => {
    ann = joined("ann")
    for number in 1..=27 {
      _ = ann.send(Server.questions.ask(Problem { ..samples.sunroof(), title: "Job {number}" }))
    }

    tab = ann.open_tab("/")
    expect tab.texts(css(".listing h2")) == List.filled_by(25, i => "Job {27 - i}")
    tab.click("Older questions")
    expect tab.texts(css(".listing h2")) == ["Job 2", "Job 1"]
  })
}
