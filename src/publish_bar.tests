// Publishing from the workbench, while something that's typed there may not be saved.
import calls { Edit }
import random
import test_tabs { BrowserTab, css }
import server/scenarios { TestClient, wait }
import ./acts { publishing, removing, to_the_top }
import ./main { play }
import ./readings { draft_of }
import ./samples { Cast, drafted_thread }
import ./threads
import ./workbench

with scenarios, test_tabs

const missing = "A missing step"
const warning = css(".publish [role=alert]")

fn answer_in(reader: TestClient, id: Str) -> List<Text> {
  (reader.send(Server.threads.get(id)).answer?.steps else []).map(step => step.words)
}

test "Publish waits for a corrected step to be saved, and for a missing one to be added" {
  play(() => {
    Cast { id, ann, .. } = drafted_thread()
    button = each("Publish answer", "Publish changes")
    if button == "Publish changes" { ann.send(publishing(ann, id)) }
    (was, tab) = (answer_in(ann, id), ann.open_tab("/questions/{id}/workbench"))
    tab.click("Edit step 2")
    tab.type("Your step", "Tighten to 9 Nm.")
    tab.click(button)
    expect answer_in(ann, id) == was and tab.value("Your step") == "Tighten to 9 Nm."
    expect tab.texts(warning) == ["Nothing was published. Step 2 isn't saved."]
    expect not tab.is_visible("This is what readers see now.")

    tab.click("Save step")
    expect tab.count(warning) == 0
    tab.type(missing, "Disconnect the battery first.")
    expect tab.count(warning) == 0
    tab.click(button)
    expect answer_in(ann, id) == was and tab.value(missing) == "Disconnect the battery first."
    expect tab.texts(warning) == ["Nothing was published. The missing step isn't added."]

    tab.click("Add step")
    tab.click(button)
    expect answer_in(ann, id)
      == ["Soak the rails.", "Tighten to 9 Nm.", "Disconnect the battery first."]
    tab.click("Revise")
    expect tab.is_visible("This is what readers see now.") and tab.is_disabled("Publish changes")
  })
}

test "neither an open step that's unchanged nor mere spaces stop Publish" {
  play(() => {
    Cast { id, ann, .. } = drafted_thread()
    tab = ann.open_tab("/questions/{id}/workbench")
    tab.click("Edit step 2")
    if each(false, true) {
      for text in ["Tighten to 9 Nm.", "Tighten to 90 Nm."] { tab.type("Your step", text) }
    }

    tab.type(missing, each("   ", "\u{a0}"))
    tab.click("Publish answer")
    expect answer_in(ann, id) == ["Soak the rails.", "Tighten to 90 Nm."]
  })
}

test "a missing step that a reload has put back still stops Publish" {
  play(() => {
    Cast { id, ann, .. } = drafted_thread()
    tab = ann.open_tab("/questions/{id}/workbench")
    tab.type(missing, "Disconnect the battery first.")
    tab.reload()
    tab.click("Publish answer")
    expect answer_in(ann, id).is_empty() and tab.value(missing) == "Disconnect the battery first."
  })
}

test "an open step is unsaved just while it differs from what another tab has saved since" {
  play(() => {
    Cast { id, ann, .. } = drafted_thread()
    (tab, step) = (ann.open_tab("/questions/{id}/workbench"), copy draft_of(ann, id)[1])
    tab.click("Edit step 2")
    tab.type("Your step", "Tighten to 9 Nm.")
    saved = each("Tighten to 8 Nm.", "Tighten to 9 Nm.")
    _ = ann.send(Server.workbench.reword(id, step.id, Edit.of(step.words, saved)))
    wait(2s)
    typed = each("Tighten to 8 Nm.", "Tighten to 9 Nm.", "Tighten to 90 Nm.")
    if typed != tab.value("Your step") { tab.type("Your step", typed) }

    // The first press may only tell her of the other tab's change.
    for _ in 0..2 {
      tab.click("Publish answer")
      wait(1s)
    }

    expect answer_in(ann, id).get(1) == if typed == saved { some(saved) } else { none }
  })
}

// ## Any work at the bench

fn in_step(number: Int, selector: Str) -> Text {
  css(".draft > ul > li:nth-child({number}) {selector}")
}

// The steps as the asker reads them, whether they're saved or in a field.
fn on_screen(tab: BrowserTab) -> List<Text> {
  steps = List.filled_by(tab.count(css(".draft > ul > li")), at => {
    tab.texts(in_step(at + 1, ".step-words")).first() else tab.value(in_step(at + 1, "textarea"))
  })

  if tab.value(missing).is_blank() { steps } else { steps + [tab.value(missing)] }
}

// Does one thing to one of her own steps, in this tab or as another would.
fn tinker(tab: BrowserTab, ann: TestClient, id: Str, edit rng: random.Rng) {
  (draft, text) = (draft_of(ann, id), "Try {rng.below(3)}.")
  number = 1 + rng.below(draft.size)
  (step, field) = (draft[number - 1], in_step(number, "textarea"))
  if step.source is not none {
    tab.type(missing, [text, text, " ", ""][rng.below(4)])
    if not tab.value(missing).is_blank() and rng.below(3) > 0 { tab.click("Add step") }
    return
  }

  if tab.count(field) == 0 { tab.click("Edit step {number}") }
  match rng.below(9) {
    0..=2 => tab.type(field, [text, text, step.words, ""][rng.below(4)])
    3 => tab.click(in_step(number, "footer > :first-child"))
    4 => if tab.value(field) != "" { tab.click(in_step(number, "footer > :last-child")) }
    5 | 6 => _ = ann.send(Server.workbench.reword(id, step.id, Edit.of(step.words, text)))
    7 => ann.send(Server.workbench.move(id, to_the_top(step)))
    else => ann.send(removing(ann, id, number - 1))
  }
}

test "Publish gives readers just what's on the asker's screen, or else nothing" {
  set_time_limit(3m)
  var rng = random.new(each(0..4))
  play(() => {
    Cast { id, ann, .. } = drafted_thread()
    tab = ann.open_tab("/questions/{id}/workbench")
    for _ in 0..20 {
      tinker(tab, ann, id, edit rng)
      wait(1s)
      (shown, was, button) = (on_screen(tab), answer_in(ann, id), css(".publish .primary"))
      if tab.is_disabled(button) {
        expect was == shown
      } else if shown != draft_of(ann, id).map(step => step.words) {
        tab.click(button)
        expect answer_in(ann, id) == was and on_screen(tab) == shown and tab.count(warning) == 1
      } else {
        // The first press may only tell her of the other tab's change.
        for _ in 0..2 {
          if tab.count(button) > 0 { tab.click(button) }
          wait(1s)
        }

        expect answer_in(ann, id) == shown
        tab.click("Revise")
      }
    }
  })
}
