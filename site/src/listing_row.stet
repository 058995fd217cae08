// One question in a list.
import icons { Icon }
import widgets/relative_time { RelativeTime }
import ../../src/listings { Listing, Summary }
import ./credit_panel { ShareLine }
import ./parts { CarTags }

pub view ListingRow(listing: Listing) {
  <li class="listing">
    <div class="stack">
      <h2><a href="/questions/{listing.id}">{listing.problem.title}</a></h2>
      <CarTags problem={listing.problem}/>
      <small class="muted byline">
        "{listing.asker.name} asked "
        <RelativeTime at={listing.asked_at} is_past={true}/>
        " · {listing.replies.with_noun("reply", "replies")}"
      </small>
    </div>
    <div class="outcome">
      if listing.answer is some(answer) {
        <AnswerSummary answer={answer}/>
      } else if listing.replies == 0 {
        <div><span class="badge">"Needs a first reply"</span></div>
      } else {
        <div><span class="badge">"Open"</span></div>
      }
    </div>
  </li>
}

view AnswerSummary(answer: Summary) {
  <div class="row">
    <span class="badge success">
      <Icon name={icons.check}/>
      "Answered in {answer.steps.with_noun("step", "steps")}"
    </span>
    if answer.doubtful > 0 {
      <span class="badge warning">{answer.doubtful.with_noun("warning", "warnings")}</span>
    }
  </div>
  <ShareLine shares={answer.shares} colors={List.filled_by(answer.shares.size, i => i % 6 + 1)}/>
}
