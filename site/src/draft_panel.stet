// The draft's side of the workbench, where steps are ordered, added, reworded and removed.
import calls
import editing { Draft }
import form_state
import icons { Icon }
import router
import unicode
import extra/sortable { Sortable }
import widgets/dialog
import widgets/toasts
import ../../src/answers
import ../../src/forum { StepText }
import ../../src/steps { ShownStep }
import ../../src/threads { Thread }
import ../../src/workbench { Workbench }
import ./credit_panel { ShareLine, colors_of }
import ./parts { Empty, Notice }
import ./step_card { StepCard }

pub view DraftPanel(thread: Thread, bench: Workbench) {
  // A dropped step stays where it was put while the move is being saved.
  live ordered = {
    var steps = copy bench.steps
    for call in Server.workbench.move.pending { call.args.moved.apply(edit steps, step => step.id) }
    steps
  }

  // A sentence about each field whose text is on the screen but not in the draft.
  var missing_step = ""
  live unsaved = {
    var found = List<Text>()
    for at, step in @ordered {
      if form_state.is_dirty(editor_id(step)) { found.push("Step {at + 1} isn't saved.") }
    }

    if not unicode.trim(@missing_step).is_empty() { found.push("The missing step isn't added.") }
    found
  }

  // The list scrolls to a new step, but stays put when one is removed.
  live size = bench.steps.size
  var last_size = bench.steps.size
  var additions = 0

  task count_additions {
    restart on @size

    if @size > @last_size { @additions += 1 }
    @last_size = @size
  }

  <section class="draft stack" aria-label="Your draft">
    <hgroup>
      <h2>"Put them in working order"</h2>
      <p>"Drag a step by its handle. Only you can see this draft."</p>
    </hgroup>
    if @ordered.is_empty() {
      <Empty icon={icons.puzzle} title="No steps yet">
        "Click a sentence in any reply, and it lands here."
      </Empty>
    } else {
      <Sortable
        items={@ordered}
        id={step => step.id}
        name={step => step.words}
        label="Steps"
        by_handle_only
        follow={@additions}
        on.move={Server.workbench.move(thread.id, value)}
      >
        view row(step) {
          number = (@ordered.find_where(other => other.id == step.id) else 0) + 1
          <DraftStep thread={thread} step={step} number={number}/>
        }
      </Sortable>
    }
    <AddStepForm id={thread.id} on.type={@missing_step = value}/>
    <ShareLine shares={bench.shares} colors={colors_of(thread, bench.shares)}/>
    <PublishBar id={thread.id} bench={bench} unsaved={@unsaved}/>
  </section>
}

view DraftStep(thread: Thread, step: ShownStep, number: Int) {
  live decision = calls.deciding_on(step)
  var is_editing = false

  if @is_editing {
    <StepEditor id={thread.id} step={step} on.close={@is_editing = false}/>
  } else {
    <StepCard thread={thread} step={step} number={number}>
      <div class="end">
        if step.source is none {
          <button class="ghost small" aria-label="Edit step {number}" on.click={@is_editing = true}>
            "Edit"
          </button>
        }
        <button
          class="ghost small"
          aria-label="Remove step {number}"
          on.click={await Server.workbench.remove(thread.id, @decision.seen)}
        >
          "Remove"
        </button>
      </div>
    </StepCard>
  }
}

fn editor_id(step: ShownStep) -> HtmlName { "editor-{step.id}" }

view StepEditor(id: Str, step: ShownStep, on.close) {
  var draft = Draft.of(StepText.of(step.words) else panic("an added step is a StepText"))

  <form
    id={editor_id(step)}
    class="step-editor"
    edits={edit @draft}
    key={step.id}
    on.submit={
      await Server.workbench.reword(id, step.id, form)
      on.close()
    }
  >
    <div><textarea aria-label="Your step" value={edit @draft} required autofocus></textarea></div>
    <footer>
      <button type="button" class="small" on.click={on.close()}>"Cancel"</button>
      <button class="small">"Save step"</button>
    </footer>
  </form>
}

view AddStepForm(id: Str, on.type: Text) {
  <form
    class="row add-step"
    on.submit={
      await Server.workbench.add(id, form)
      form.reset()
      on.type("")
    }
  >
    <div>
      <input
        name="text"
        aria-label="A missing step"
        placeholder="A missing step, in your own words"
        autocomplete="off"
        required
        on.input={on.type(value)}
      />
    </div>
    <button><Icon name={icons.plus}/>"Add step"</button>
  </form>
}

view PublishBar(id: Str, bench: Workbench, unsaved: List<Text>) {
  live decision = calls.deciding_on(bench.steps)
  live is_saved = unsaved.is_empty()
  var is_stopped = false

  task forget_stop {
    run while @is_saved

    @is_stopped = false
  }

  <div class="row publish">
    if @is_stopped and not @is_saved {
      <Notice
        class="warning"
        role="alert"
        icon={icons.triangle_alert}
        title="Nothing was published."
      >
        {unsaved.join(" ")}
      </Notice>
    }
    if bench.progress is :published and @is_saved {
      <small class="muted">"This is what readers see now."</small>
    }
    if bench.progress is :revised {
      <button
        class="ghost"
        on.click={
          if await dialog.confirm(
            "Discard your changes?",
            accept: "Discard them",
            is_destructive: true,
          ) {
            await Server.workbench.discard(id, @decision.seen)
          }
        }
      >
        "Discard changes"
      </button>
    }
    <button
      class="primary end"
      disabled={@is_saved and (bench.steps.is_empty() or bench.progress is :published)}
      on.click={
        @is_stopped = not @is_saved
        if @is_stopped { return }
        await Server.answers.publish(id, @decision.seen)
        toasts.show("Your answer is published.", kind: :success)
        router.push("/questions/{id}")
      }
    >
      if bench.progress is :unpublished { "Publish answer" } else { "Publish changes" }
    </button>
  </div>
}
