// The example in README.md, step for step.
import test_tabs { BrowserTab, css, open_tab }
import server/scenarios
import ./account { join_by_form, sign_in_by_form }
import ./main { play }

const job = "How do I free a seized sunroof?"

fn join_and_reply(tab: BrowserTab, name: Str, text: Str) {
  join_by_form(tab, name)
  tab.click(job)
  tab.type("Your reply", text)
  tab.click("Post reply")
  tab.click("Sign out")
}

test "three newcomers get from joining to an answer with two shares" with scenarios, test_tabs {
  play(() => {
    tab = open_tab("/")
    join_by_form(tab, "Ann")
    tab.click("Ask a question")
    tab.type("Make", "mercedes")
    tab.type("Model", "280 SE")
    tab.type("Part of the car", "body")
    tab.type("The job", job)
    tab.type("What you've found and tried", "The motor only clicks.")
    tab.click("Post question")
    tab.click("Sign out")

    join_and_reply(tab, "Bo", "Soak the rails. Wait two days. Good luck!")
    join_and_reply(tab, "Cy", "Pull the fuse. Mine did that too.")

    sign_in_by_form(tab, "ann", "a-password")
    tab.click(job)
    tab.click("Piece the answer together")
    for sentence in ["Pull the fuse.", "Soak the rails.", "Wait two days."] { tab.click(sentence) }
    tab.type("A missing step", "Turn the crank by hand.")
    tab.click("Add step")
    tab.click("Publish answer")
    expect tab.texts(css(".step-words"))
      == ["Pull the fuse.", "Soak the rails.", "Wait two days.", "Turn the crank by hand."]
    expect tab.texts(css(".source"))
      == ["Cy, reply #2", "Bo, reply #1", "Bo, reply #1", "Added by Ann"]
    expect tab.texts(css(".share :is(.member, .percent)")) == ["Bo", "67%", "Cy", "33%"]
  })
}
