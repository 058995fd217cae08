// Complaining about a step.
import icons { Icon }
import widgets/dialog
import widgets/toasts
import ../../src/complaints
import ../../src/forum { Source }
import ../../src/steps { ShownStep }
import ../../src/threads { Thread }

pub view ComplaintButton(thread: Thread, step: ShownStep, source: Source, label: Str) {
  var is_open = false

  if thread.complained_of.has(source) {
    <a class="end complain" href="/complaints">"Your complaint is waiting"</a>
  } else {
    <button class="ghost small end complain" aria-label={label} on.click={@is_open = true}>
      <Icon name={icons.flag}/>
      "Out of context?"
    </button>
  }
  if @is_open {
    <ComplaintDialog id={thread.id} step={step} source={source} on.close={@is_open = false}/>
  }
}

view ComplaintDialog(id: Str, step: ShownStep, source: Source, on.close) {
  <dialog.Dialog aria-label="Complain about this step" on.close={on.close()}>
    <form
      on.submit={
        await Server.complaints.make(id, source, form)
        toasts.show("A moderator will look at it.", kind: :success)
        on.close()
      }
    >
      <h2>"Was this taken out of context?"</h2>
      <blockquote>{step.words}</blockquote>
      <div>
        <label>
          "What does the step get wrong?"
          <textarea name="reason" required autofocus></textarea>
        </label>
      </div>
      <small class="muted">"Only a moderator who has no part in this will read it."</small>
      <footer>
        <button type="button" on.click={on.close()}>"Cancel"</button>
        <button class="primary">"Send complaint"</button>
      </footer>
    </form>
  </dialog.Dialog>
}
