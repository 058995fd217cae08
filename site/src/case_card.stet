// One case, which shows a sentence where it was written beside where it was put.
import calls
import widgets/relative_time { RelativeTime }
import widgets/toasts
import ../../src/forum { Verdict }
import ../../src/moderation { Case }
import ./notices { AuthorBadges, EditedOutNotice, RulingNotice }

pub view CaseCard(case: Case) {
  live about = case.about

  <article class="card stack case">
    <h2><a href="/questions/{@about.question_id}">{@about.title}</a></h2>
    <div class="contexts color-2">
      <div>
        <h3>
          "As {@about.author.name} wrote it" if case.is_edited { " (edited)" }
        </h3>
        <p class="prose">
          for piece in case.reply {
            {piece.lead}
            <span class="sentence" class.used={piece.index == @about.source.sentence}>
              {piece.words}
            </span>
          }
        </p>
      </div>
      <div>
        <h3>"As {case.asker.name} used it"</h3>
        <AnswerContext case={case}/>
      </div>
    </div>
    if @about.is_edited_out { <EditedOutNotice author={@about.author.name}/> }
    if case.ruling is some(ruling) { <RulingNotice ruling={ruling}/> }
    for objection in case.objections {
      <div class="objection">
        <div class="row">
          <strong>"{objection.by.name} complained"</strong>
          if objection.by.id == @about.author.id { <span class="badge">"Wrote the sentence"</span> }
          <RelativeTime class="muted" at={objection.made_at} is_past={true}/>
        </div>
        <p class="prose">{objection.reason}</p>
      </div>
    }
    <DecisionForm case={case}/>
  </article>
}

view AnswerContext(case: Case) {
  if case.steps.is_empty() {
    <p class="muted">"It's no longer in the answer. A ruling would still apply if it came back."</p>
  } else {
    <ol>
      for neighbor in case.steps {
        step = neighbor.step
        <li value={neighbor.number}>
          <span
            class="sentence"
            class.used={neighbor.is_disputed}
            class.struck={step.ruling?.is_struck == true}
          >
            {step.words}
          </span>
          <AuthorBadges step={step} lead=" "/>

          // The case shows its own sentence's ruling further down.
          if step.ruling is some(ruling) and not neighbor.is_disputed {
            <RulingNotice ruling={ruling}/>
          }
        </li>
      }
    </ol>
  }
}

table choice(verdict: Verdict) -> (Str, Str) {
  :dismissed => ("Leave it", "Only those who complained read your reason.")
  :noted     => ("Add context", "Your note goes on the step, which still earns credit.")
  :struck    => ("Strike it", "The step is crossed out with your reason, and earns nothing.")
}

view DecisionForm(case: Case) {
  live decision = calls.deciding_on(case)

  <form
    on.submit={
      await Server.moderation.decide(@decision.seen, form)
      toasts.show("Your decision is saved.", kind: :success)
    }
  >
    <fieldset name="verdict" class="verdicts" aria-label="Your decision">
      for verdict in Verdict.all {
        (title, effect) = choice(verdict)
        <label>
          <input type="radio" name="verdict" value={verdict.name} aria-label={title} required/>
          <span><strong>{title}</strong> <small class="muted">{effect}</small></span>
        </label>
      }
    </fieldset>
    <div><label>"Your note or reason" <textarea name="note" required></textarea></label></div>
    <footer><button class="primary">"Decide"</button></footer>
  </form>
}
