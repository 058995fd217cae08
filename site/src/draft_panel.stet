// The draft's side of the workbench, where steps are ordered, added, reworded and removed.
import calls
import editing { Draft }
import icons { Icon }
import extra/sortable { Sortable }
import ../../src/forum { StepText }
import ../../src/steps { ShownStep }
import ../../src/threads { Thread }
import ../../src/workbench { Workbench }
import ./credit_panel { ShareLine, colors_of }
import ./parts { Empty }
import ./publish_bar { PublishBar, editor_id, unsaved_text }
import ./step_card { StepCard }

pub view DraftPanel(thread: Thread, bench: Workbench) {
  // A dropped step stays where it was put while the move is being saved.
  live ordered = {
    var steps = copy bench.steps
    for call in Server.workbench.move.pending { call.args.moved.apply(edit steps, step => step.id) }
    steps
  }

  live unsaved = unsaved_text(@ordered)
  live additions = times_grown(bench.steps.size)

  <section class="draft stack" aria-label="Your draft">
    <hgroup>
      <h2>"Put them in working order"</h2>
      <p>"Drag a step by its handle. Only you can see this draft."</p>
    </hgroup>
    if @ordered.is_empty() {
      <Empty icon={icons.puzzle} title="No steps yet">
        "Click a sentence in any reply, and it lands here."
      </Empty>
    } else {
      <Sortable
        items={@ordered}
        id={step => step.id}
        name={step => step.words}
        label="Steps"
        by_handle_only
        follow={@additions.count}
        on.move={Server.workbench.move(thread.id, value)}
      >
        view row(step) {
          number = (@ordered.find_where(other => other.id == step.id) else 0) + 1
          <DraftStep thread={thread} step={step} number={number}/>
        }
      </Sortable>
    }
    <AddStepForm id={thread.id} on.type={@unsaved.set_missing_step(value)}/>
    <ShareLine shares={bench.shares} colors={colors_of(thread, bench.shares)}/>
    <PublishBar id={thread.id} bench={bench} unsaved={@unsaved.reminders}/>
  </section>
}

// The list scrolls to its end whenever what it follows changes. Following this, and not its size,
// brings a new step into view but leaves the list where it is when one is removed.
helper times_grown(size: Size) {
  pub var count = 0
  var last_size = size

  task watch {
    restart on size

    if size > @last_size { @count += 1 }
    @last_size = size
  }
}

view DraftStep(thread: Thread, step: ShownStep, number: Int) {
  live decision = calls.deciding_on(step)
  var is_editing = false

  if @is_editing {
    <StepEditor id={thread.id} step={step} on.close={@is_editing = false}/>
  } else {
    <StepCard thread={thread} step={step} number={number}>
      <div class="end">
        if step.source is none {
          <button class="ghost small" aria-label="Edit step {number}" on.click={@is_editing = true}>
            "Edit"
          </button>
        }
        <button
          class="ghost small"
          aria-label="Remove step {number}"
          on.click={await Server.workbench.remove(thread.id, @decision.seen)}
        >
          "Remove"
        </button>
      </div>
    </StepCard>
  }
}

view StepEditor(id: Str, step: ShownStep, on.close) {
  var draft = Draft.of(StepText.of(step.words) else panic("an added step is a StepText"))

  <form
    id={editor_id(step)}
    class="step-editor"
    edits={edit @draft}
    key={step.id}
    on.submit={
      await Server.workbench.reword(id, step.id, form)
      on.close()
    }
  >
    <div><textarea aria-label="Your step" value={edit @draft} required autofocus></textarea></div>
    <footer>
      <button type="button" class="small" on.click={on.close()}>"Cancel"</button>
      <button class="small">"Save step"</button>
    </footer>
  </form>
}

view AddStepForm(id: Str, on.type: Text) {
  <form
    class="row add-step"
    on.submit={
      await Server.workbench.add(id, form)
      form.reset()
      on.type("")
    }
  >
    <div>
      <input
        name="text"
        aria-label="A missing step"
        placeholder="A missing step, in your own words"
        autocomplete="off"
        required
        on.input={on.type(value)}
      />
    </div>
    <button><Icon name={icons.plus}/>"Add step"</button>
  </form>
}
