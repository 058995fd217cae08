// Publishing from the workbench, while something that's typed there may not be saved.
import test_tabs { css }
import server/scenarios { TestClient }
import ./account { joined }
import ./main { play }
import ./samples { asked, pick, publishing, replied }
import ./threads
import ./workbench

with scenarios, test_tabs

const missing = "A missing step"
const warning = css(".publish [role=alert]")

// Ann's draft has a sentence of Bo's, and then a step of her own.
fn drafted() -> (Text, TestClient) {
  ann = joined("ann")
  id = asked(ann)
  replied(joined("bo"), id, text: "Soak the rails.")
  ann.send(pick(id, 1, 0))
  ann.send(Server.workbench.add(id, "Tighten to 90 Nm."))
  (id, ann)
}

fn answer_in(reader: TestClient, id: Str) -> List<Text> {
  (reader.send(Server.threads.get(id)).answer?.steps else []).map(step => step.words)
}

test "Publish waits for a corrected step to be saved, and for a missing one to be added" {
  play(() => {
    (id, ann) = drafted()
    button = each("Publish answer", "Publish changes")
    if button == "Publish changes" { ann.send(publishing(ann, id)) }
    (was, tab) = (answer_in(ann, id), ann.open_tab("/questions/{id}/workbench"))
    tab.click("Edit step 2")
    tab.type("Your step", "Tighten to 9 Nm.")
    tab.click(button)
    expect answer_in(ann, id) == was and tab.value("Your step") == "Tighten to 9 Nm."
    expect tab.texts(warning) == ["Nothing was published. Step 2 isn't saved."]
    expect not tab.is_visible("This is what readers see now.")

    tab.click("Save step")
    expect tab.count(warning) == 0
    tab.type(missing, "Disconnect the battery first.")
    expect tab.count(warning) == 0
    tab.click(button)
    expect answer_in(ann, id) == was and tab.value(missing) == "Disconnect the battery first."
    expect tab.texts(warning) == ["Nothing was published. The missing step isn't added."]

    tab.click("Add step")
    tab.click(button)
    expect answer_in(ann, id)
      == ["Soak the rails.", "Tighten to 9 Nm.", "Disconnect the battery first."]
    tab.click("Revise")
    expect tab.is_visible("This is what readers see now.") and tab.is_disabled("Publish changes")
  })
}

test "neither an open step that's unchanged nor mere spaces stop Publish" {
  play(() => {
    (id, ann) = drafted()
    tab = ann.open_tab("/questions/{id}/workbench")
    tab.click("Edit step 2")
    if each(false, true) {
      for text in ["Tighten to 9 Nm.", "Tighten to 90 Nm."] { tab.type("Your step", text) }
    }

    tab.type(missing, each("   ", "\u{a0}"))
    tab.click("Publish answer")
    expect answer_in(ann, id) == ["Soak the rails.", "Tighten to 90 Nm."]
  })
}

test "a missing step that a reload has put back still stops Publish" {
  play(() => {
    (id, ann) = drafted()
    tab = ann.open_tab("/questions/{id}/workbench")
    tab.type(missing, "Disconnect the battery first.")
    tab.reload()
    tab.click("Publish answer")
    expect answer_in(ann, id).is_empty() and tab.value(missing) == "Disconnect the battery first."
  })
}
