// The first screen, which lists the questions.
import icons { Icon }
import widgets/relative_time { RelativeTime }
import ../../src/questions { Listing }
import ./layout { Shell }
import ./parts { CarTags, Empty }

view QuestionsScreen(before: Text? = none) at "/" in Shell {
  live page = await Server.questions.list(before)

  <main class="flow">
    <header>
      <hgroup>
        <h1>"Questions"</h1>
        <p>"Old German cars, and answers pieced together from everyone who knew a bit."</p>
      </hgroup>
      <a class="button primary" href="/ask"><Icon name={icons.plus}/>"Ask a question"</a>
    </header>
    if @page.listings.is_empty() {
      <Empty icon={icons.car_front} title="No questions yet">
        "Is something seized, leaking or rattling? Be the first to ask."
      </Empty>
    }
    <ul class="listings">
      for listing in @page.listings { <ListingRow listing={listing}/> }
    </ul>
    <nav class="row">
      if before is not none { <a href="/">"Newest questions"</a> }
      if @page.next is some(next) {
        <a href="/?before={next}" class="end">"Older questions"</a>
      }
    </nav>
  </main>
}

view ListingRow(listing: Listing) {
  <li class="listing">
    <div class="stack">
      <h2><a href="/questions/{listing.id}">{listing.problem.title}</a></h2>
      <CarTags problem={listing.problem}/>
      <small class="muted">
        "{listing.asker.name} asked "
        <RelativeTime at={listing.asked_at} is_past={true}/>
      </small>
    </div>
  </li>
}
