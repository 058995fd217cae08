// The first screen, where members browse and search the questions.
import icons { Icon }
import widgets/tabs
import ../../share/cars { Make }
import ../../src/listings { Filter, Status }
import ./layout { Shell }
import ./listing_row { ListingRow }
import ./parts { Empty }

table status_label(status: Status) -> Str {
  :any_status => "All"
  :open       => "Still open"
  :answered   => "Answered"
}

// The filters are kept in the address, so Back and a shared link show the same list.
view QuestionsScreen(
  edit search: Text = "",
  edit make: Make? = none,
  edit status: Status = :any_status,
  edit before: Text? = none,
) at "/" in Shell {
  live page =
    await Server.listings.find(Filter { search: @search, make: @make, status: @status }, @before)
  live is_filtered = not @search.is_blank() or @make is not none or @status is not :any_status

  fn turn_to(cursor: Text?) {
    @before = cursor
    Window.scroll_to("top")
  }

  <main id="top" class="flow">
    <header>
      <hgroup>
        <h1>"Questions"</h1>
        <p>"Old German cars, and answers pieced together from everyone who knew a bit."</p>
      </hgroup>
      <a class="button primary" href="/ask"><Icon name={icons.plus}/>"Ask a question"</a>
    </header>
    <div class="row filters">
      <tabs.Tabs
        id="status"
        aria-label="Status"
        items={Status.all}
        selected={@status}
        on.select={(@status, @before) = (value, none)}
      >
        view label(choice) { {status_label(choice)} }
      </tabs.Tabs>
      <input
        type="search"
        class="end"
        aria-label="Search"
        placeholder="Search cars, jobs and answers"
        value={edit @search}
        on.input={@before = none}
      />
      <select aria-label="Make" value={edit @make} on.change={@before = none}>
        <option value="">"Every make"</option>
        for choice in Make.all { <option value={choice.name}>{choice.label}</option> }
      </select>
    </div>
    <tabs.Panel id="status">
      if @page.listings.is_empty() { <NoListings is_filtered={@is_filtered}/> }
      <ul class="listings">
        for listing in @page.listings { <ListingRow listing={listing}/> }
      </ul>
    </tabs.Panel>
    <div class="row">
      if @before is not none {
        <button on.click={turn_to(none)}>"Newest questions"</button>
      }
      if @page.next is some(next) {
        <button class="end" on.click={turn_to(next)}>"Older questions"</button>
      }
    </div>
  </main>
}

view NoListings(is_filtered: Bool) {
  if is_filtered {
    <Empty icon={icons.search} title="No questions match">
      "Try fewer words, or another make."
    </Empty>
  } else {
    <Empty icon={icons.car_front} title="No questions yet">
      "Is something seized, leaking or rattling? Be the first to ask."
    </Empty>
  }
}
