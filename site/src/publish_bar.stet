// Publishing the draft, which waits while the screen has text that the draft doesn't.
import calls
import form_state
import icons
import router
import unicode
import widgets/dialog
import widgets/toasts
import ../../src/answers
import ../../src/steps { ShownStep }
import ../../src/workbench { Workbench }
import ./parts { Notice }

// The id of the form that rewords this step.
pub fn editor_id(step: ShownStep) -> HtmlName { "editor-{step.id}" }

// `reminders` has a sentence about each field whose text isn't in the draft. There are two kinds.
// A step's editor knows whether it differs from the saved step, even once another tab has changed
// that. The field for a missing step would call mere spaces a change, so it reports its text here.
pub helper unsaved_text(steps: List<ShownStep>) {
  var missing_step = ""

  pub live reminders = {
    var found = List<Text>()
    for at, step in steps {
      if form_state.is_dirty(editor_id(step)) { found.push("Step {at + 1} isn't saved.") }
    }

    if not unicode.trim(@missing_step).is_empty() { found.push("The missing step isn't added.") }
    found
  }

  pub fn set_missing_step(typed: Str) { @missing_step = typed }
}

pub view PublishBar(id: Str, bench: Workbench, unsaved: List<Text>) {
  live decision = calls.deciding_on(bench.steps)
  live is_saved = unsaved.is_empty()
  var is_stopped = false

  task forget_stop {
    run while @is_saved

    @is_stopped = false
  }

  <div class="row publish">
    if @is_stopped and not @is_saved {
      <Notice
        class="warning"
        role="alert"
        icon={icons.triangle_alert}
        title="Nothing was published."
      >
        {unsaved.join(" ")}
      </Notice>
    }
    if bench.progress is :published and @is_saved {
      <small class="muted">"This is what readers see now."</small>
    }
    if bench.progress is :revised {
      <button
        class="ghost"
        on.click={
          if await dialog.confirm(
            "Discard your changes?",
            accept: "Discard them",
            is_destructive: true,
          ) {
            await Server.workbench.discard(id, @decision.seen)
          }
        }
      >
        "Discard changes"
      </button>
    }
    <button
      class="primary end"
      disabled={@is_saved and (bench.steps.is_empty() or bench.progress is :published)}
      on.click={
        @is_stopped = not @is_saved
        if @is_stopped { return }
        await Server.answers.publish(id, @decision.seen)
        toasts.show("Your answer is published.", kind: :success)
        router.push("/questions/{id}")
      }
    >
      if bench.progress is :unpublished { "Publish answer" } else { "Publish changes" }
    </button>
  </div>
}
