// A member's unread news, with an entry for each thread.
import icons
import ../../share/pages
import ../../src/news { ThreadNews }
import ./layout { Shell }
import ./news_card { NewsCard }
import ./parts { Empty }
import ./seen_news { WatchedEntry }

view NewsScreen(edit skip: Size = 0) at "/news" in Shell {
  live page = await Server.news.list(skip: @skip)

  fn turn_to(start: Size) {
    @skip = start
    Window.scroll_to("top")
  }

  <title>"News"</title>
  <main id="top" class="flow narrow">
    <h1>"News"</h1>
    if @page.entries.is_empty() {
      <Empty icon={icons.bell} title="Nothing new">
        "Ask, reply or press Follow in a thread, and you'll hear here what happens in it."
      </Empty>
    }
    for entry in @page.entries { <Entry entry={entry}/> }
    if @page.earlier + @page.later > 0 {
      <div class="row">
        if @page.earlier > 0 {
          <button on.click={turn_to(max(0, Int(@page.earlier) - pages.max_entries))}>
            "Previous entries"
          </button>
        }
        if @page.later > 0 {
          <button class="end" on.click={turn_to(@page.earlier + @page.entries.size)}>
            {@page.later.with_noun("more entry", "more entries")}
          </button>
        }
      </div>
    }
  </main>
}

view Entry(entry: ThreadNews) {
  <WatchedEntry entry={entry}>
    <NewsCard news={entry}>
      <h2><a href="/questions/{entry.id}">{entry.title}</a></h2>
      <button
        class="small end"
        aria-label="Mark read: {entry.title}"
        on.click={await Server.news.mark_read(entry.id, entry.receipt)}
      >
        "Mark read"
      </button>
    </NewsCard>
  </WatchedEntry>
}
