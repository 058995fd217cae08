// A member's own complaints, and what became of each.
import icons
import widgets/relative_time { RelativeTime }
import ../../src/complaints { Outcome, OwnComplaint, Quotation }
import ../../src/forum { Verdict }
import ./layout { Shell }
import ./parts { Empty, Notice, anchor_of }

view ComplaintsScreen() at "/complaints" in Shell {
  live mine = await Server.complaints.mine()

  <title>"Your complaints"</title>
  <main class="flow narrow">
    <h1>"Your complaints"</h1>
    if @mine.is_empty() {
      <Empty icon={icons.flag} title="You haven't complained about anything">
        "If a step gives the wrong idea of the reply that it came from, press “Out of context?” beside it."
      </Empty>
    }
    for complaint in @mine { <ComplaintCard complaint={complaint}/> }
  </main>
}

view ComplaintCard(complaint: OwnComplaint) {
  <article class="card stack complaint">
    <Quoted about={complaint.about}/>
    <p class="prose">{complaint.reason}</p>
    <div class="row">
      <VerdictBadge verdict={complaint.outcome?.verdict}/>
      <RelativeTime class="muted end" at={complaint.made_at} is_past={true}/>
    </div>
    if complaint.outcome is some(outcome) { <OutcomeNotice outcome={outcome}/> }
  </article>
}

pub view VerdictBadge(verdict: Verdict?) {
  match verdict {
    none => <span class="badge warning">"Waiting for a moderator"</span>
    some(:dismissed) => <span class="badge">"The step was left as it is"</span>
    some(:noted) => <span class="badge success">"Context was added"</span>
    some(:struck) => <span class="badge success">"The step was struck"</span>
  }
}

pub view OutcomeNotice(outcome: Outcome) {
  <Notice icon={icons.scale} title="Moderator {outcome.moderator.name}:">{outcome.note}</Notice>
}

pub view Quoted(about: Quotation) {
  live source = about.source

  <blockquote>
    <p>{about.words}</p>
    <small class="muted">
      "{about.author.name}, in "
      <a href="/questions/{about.question_id}?reply={@source.reply}#{anchor_of(@source, about.is_edited_out)}">
        {about.title}
      </a>
    </small>
  </blockquote>
}
