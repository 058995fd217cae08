// A member's unread news, with an entry for each thread.
import icons
import ../../share/pages
import ../../src/news { ThreadNews }
import ./layout { Shell }
import ./news_card { NewsCard }
import ./parts { Empty, PageButtons }
import ./seen_news { WatchedEntry }

view NewsScreen(edit skip: Size = 0) at "/news" in Shell {
  live page = await Server.news.list(skip: @skip)

  <title>"News"</title>
  <main id="top" class="flow narrow">
    <h1>"News"</h1>
    if @page.entries.is_empty() {
      <Empty icon={icons.bell} title="Nothing new">
        "Ask, reply or press Follow in a thread, and you'll hear here what happens in it."
      </Empty>
    }
    for entry in @page.entries { <Entry entry={entry}/> }
    <PageButtons
      skip={edit @skip}
      per_page={pages.max_entries}
      earlier={@page.earlier}
      later={@page.later}
      earlier_label="Previous entries"
      later_label={@page.later.with_noun("more entry", "more entries")}
    />
  </main>
}

view Entry(entry: ThreadNews) {
  <WatchedEntry entry={entry}>
    <NewsCard news={entry}>
      <h2><a href="/questions/{entry.id}">{entry.title}</a></h2>
      <button
        class="small end"
        aria-label="Mark read: {entry.title}"
        on.click={await Server.news.mark_read(entry.id, entry.receipt)}
      >
        "Mark read"
      </button>
    </NewsCard>
  </WatchedEntry>
}
