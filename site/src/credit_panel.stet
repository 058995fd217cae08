// Shows who is credited for an answer.
import avatar { Avatar }
import ../../src/answers { Procedure }
import ../../src/credit { Share }
import ../../src/threads { Thread }
import ./parts { MemberLink, color_of }

pub view CreditPanel(thread: Thread, answer: Procedure) {
  live counted = answer.shares.sum(share => share.steps)

  <aside class="credit stack" aria-label="Credit">
    <h3>"Who helped"</h3>
    if answer.shares.is_empty() {
      <p class="muted">"No step here earns credit."</p>
    } else {
      <ShareBar shares={answer.shares} colors={colors_of(thread, answer.shares)}/>
    }
    <ul>
      for share in answer.shares key share.helper.id {
        <li class="share color-{color_of(thread, share.helper)}">
          <Avatar name={share.helper.name}/>
          <div>
            <strong><MemberLink member={share.helper}/></strong>
            <small class="muted">"{share.steps} of {@counted.with_noun("step", "steps")}"</small>
          </div>
          <span class="percent">"{share.percent}%"</span>
        </li>
      }
    </ul>
    if @counted < answer.steps.size { <Uncounted thread={thread} answer={answer}/> }
  </aside>
}

// Accounts for the steps that aren't in anyone's share.
view Uncounted(thread: Thread, answer: Procedure) {
  live by_helpers = answer.steps.filter(step => step.author.id != thread.asker.id)
  live by_asker = answer.steps.size - @by_helpers.size
  live retracted = @by_helpers.count(step => step.retraction is not none)
  live struck =
    @by_helpers.count(step => step.retraction is none and step.ruling?.is_struck == true)

  <div class="uncounted muted">
    "Not counted:"
    <ul>
      if @by_asker > 0 {
        <li>"{@by_asker.with_noun("step", "steps")} by {thread.asker.name}, who asked"</li>
      }
      if @retracted > 0 {
        <li>{@retracted.with_noun("retracted step", "retracted steps")}</li>
      }
      if @struck > 0 {
        <li>{@struck.with_noun("struck step", "struck steps")}</li>
      }
    </ul>
  </div>
}

pub fn colors_of(thread: Thread, shares: [Share]) -> List<Int> {
  shares.map(share => color_of(thread, share.helper))
}

// The shares in little room, as a bar with a line of text under it.
pub view ShareLine(shares: List<Share>, colors: List<Int>) {
  if not shares.is_empty() {
    <div class="share-line">
      <ShareBar shares={shares} colors={colors}/>
      <small class="muted">
        {shares.map(share => "{share.helper.name} {share.percent}%").join(", ")}
      </small>
    </div>
  }
}

// The same figures are always beside this in words, so screen readers skip it.
view ShareBar(shares: List<Share>, colors: List<Int>) {
  <div class="share-bar" aria-hidden="true">
    for index, share in shares key share.helper.id {
      <span class="color-{colors.get(index) else 0}" style.flex-grow={share.steps}></span>
    }
  </div>
}
