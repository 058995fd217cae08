// A member's own complaints, and what became of each.
import icons
import widgets/relative_time { RelativeTime }
import ../../src/complaints { OwnComplaint }
import ./layout { Shell }
import ./notices { OutcomeNotice, VerdictBadge }
import ./parts { Empty }
import ./quote_blocks { CitationBlock }

view ComplaintsScreen() at "/complaints" in Shell {
  live mine = await Server.complaints.mine()

  <title>"Your complaints"</title>
  <main class="flow narrow">
    <h1>"Your complaints"</h1>
    if @mine.is_empty() {
      <Empty icon={icons.flag} title="You haven't complained about anything">
        "If a step gives the wrong idea of the reply that it came from, press “Out of context?” beside it."
      </Empty>
    }
    for complaint in @mine { <ComplaintCard complaint={complaint}/> }
  </main>
}

view ComplaintCard(complaint: OwnComplaint) {
  <article class="card stack complaint">
    <CitationBlock about={complaint.about}/>
    <p class="prose">{complaint.reason}</p>
    <div class="row">
      <VerdictBadge verdict={complaint.outcome?.verdict}/>
      <RelativeTime class="muted end" at={complaint.made_at} is_past={true}/>
    </div>
    if complaint.outcome is some(outcome) { <OutcomeNotice outcome={outcome}/> }
  </article>
}
