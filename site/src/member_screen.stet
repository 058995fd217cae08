// A member's page: what they've asked, and where their sentences have gone.
import avatar { Avatar }
import icons
import ../../src/helpers { Contribution }
import ./layout { Shell }
import ./listing_row { ListingRow }
import ./notices { AuthorBadges }
import ./parts { Empty }

view MemberScreen(id: Text, edit limit: Size = 20) at "/members/{id}" in Shell {
  live profile = await Server.helpers.profile(id, @limit)
  live name = @profile.member.name

  <title>{@name}</title>
  <main class="flow">
    <div class="person profile"><Avatar name={@name}/><h1>{@name}</h1></div>
    <dl class="stats">
      <div><dt>"Credited steps"</dt><dd>{@profile.credited_steps}</dd></div>
      <div><dt>"Answers with a share"</dt><dd>{@profile.credited_answers}</dd></div>
      <div><dt>"Questions asked"</dt><dd>{@profile.question_count}</dd></div>
    </dl>
    <section class="stack">
      <h2>"Help given"</h2>
      if @profile.contributions.is_empty() {
        <Empty icon={icons.wrench} title="No replies to others yet">
          "One good sentence is enough to earn a share."
        </Empty>
      }
      <ul class="listings">
        for contribution in @profile.contributions {
          <ContributionRow contribution={contribution}/>
        }
      </ul>
    </section>
    if not @profile.questions.is_empty() {
      <section class="stack">
        <h2>"Questions asked"</h2>
        <ul class="listings">
          for listing in @profile.questions { <ListingRow listing={listing}/> }
        </ul>
      </section>
    }
    if @profile.has_more {
      <div><button on.click={@limit += 50}>"Show older threads"</button></div>
    }
  </main>
}

view ContributionRow(contribution: Contribution) {
  <li class="listing contribution">
    <div class="stack">
      <h2><a href="/questions/{contribution.id}">{contribution.title}</a></h2>
      for step in contribution.steps {
        <p class="quote">
          "“{step.words}” "
          <AuthorBadges step={step}/>
          if step.ruling?.is_struck == true { <span class="badge danger">"Struck"</span> }
        </p>
      }
      if contribution.steps.is_empty() { <p class="muted">"Nothing has been borrowed so far."</p> }
    </div>
    if contribution.share is some(share) { <span class="percent">"{share.percent}%"</span> }
  </li>
}
