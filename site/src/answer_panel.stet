// The accepted answer, which goes above the thread.
import calls
import icons { Icon }
import widgets/dialog
import widgets/relative_time { RelativeTime }
import ../../src/answers { Procedure }
import ../../src/threads { Thread }
import ./complaint_button { ComplaintButton }
import ./credit_panel { CreditPanel }
import ./step_card { StepCard }

pub view AnswerPanel(thread: Thread, answer: Procedure) {
  <section class="answer" aria-label="Accepted answer">
    <header class="row">
      <Icon name={icons.circle_check}/>
      <hgroup>
        <h2>"Accepted answer"</h2>
        <p>
          "{answer.steps.size.with_noun("step", "steps")}, pieced together by {thread.asker.name} "
          <RelativeTime at={answer.published_at} is_past={true}/>
        </p>
      </hgroup>
      <div class="row end">
        if thread.is_mine { <AskerButtons id={thread.id} answer={answer}/> }
        <button class="small" on.click={Window.print()}><Icon name={icons.printer}/>"Print"</button>
      </div>
    </header>
    <ol class="steps">
      for index, step in answer.steps {
        <li>
          <StepCard thread={thread} step={step} number={index + 1}>
            if step.source is some(source)
                and not thread.is_mine
                and step.ruling?.is_struck != true {
              <ComplaintButton
                thread={thread}
                step={step}
                source={source}
                label="Step {index + 1} is out of context"
              />
            }
          </StepCard>
        </li>
      }
    </ol>
    <CreditPanel thread={thread} answer={answer}/>
  </section>
}

view AskerButtons(id: Str, answer: Procedure) {
  live decision = calls.deciding_on(answer.published_at)

  <a class="button small" href="/questions/{id}/workbench">"Revise"</a>
  <button
    class="small"
    on.click={
      detail = "The question will be open again, and its helpers lose their credit for it. You keep your draft."
      if await dialog.confirm(
        "Withdraw this answer?",
        detail,
        accept: "Withdraw it",
        is_destructive: true,
      ) {
        await Server.answers.withdraw(id, @decision.seen)
      }
    }
  >
    "Withdraw"
  </button>
}

// Takes the answer's place until there is one.
pub view NoAnswerYet(thread: Thread) {
  <div class="row no-answer">
    <Icon name={icons.puzzle}/>
    if thread.is_mine {
      <p>"Once the job is done, pick the sentences that helped and put them in order."</p>
      <a class="button primary end" href="/questions/{thread.id}/workbench">
        "Piece the answer together"
      </a>
    } else {
      <p>"There's no answer yet. {thread.asker.name} will piece one together from the replies."</p>
    }
  </div>
}
