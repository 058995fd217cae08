// What counts as seen news. A part of an entry is seen once it has been in the window, in its
// thread or on the News screen whose link led there, and the thread then marks it read.
import browser
import page
import tab
import ../../src/news { ThreadNews }
import ../../src/unread { Receipt }

// The ids that a NewsCard gives its parts, by which they're found here.
pub fn card_id(news: ThreadNews) -> HtmlName { "news-{news.id}" }
pub fn item_id(serial: Int) -> HtmlName { "news-item-{serial}" }

pub fn replies_id(news: ThreadNews) -> HtmlName {
  "new-replies-{news.id}-{news.receipt.last_reply}"
}

const nothing_seen = Receipt { last_reply: 0, serials: [] }

// ## On the News screen

// The thread that a link on News last led to, and what of its entry had been seen by then.
var seen_on_news: (Text, Receipt)? = none

// Goes around an entry's card. It marks nothing read, but leaves that for the thread to do.
pub view WatchedEntry(entry: ThreadNews, children: view()) {
  live seen = parts_seen(entry, nothing_seen)

  // This hears of a press on any of the card's links, by key too.
  <div
    role="presentation"
    on.click={
      if browser.event_of(event.handle)?.target?.as<Element>()?.closest("a") is not none {
        @seen.look()
        @seen_on_news = (entry.id, @seen.receipt)
      }
    }
  >
    children()
  </div>
}

fn seen_before_opening(id: Str) -> Receipt {
  if @seen_on_news is some((led_to, seen)) and led_to == id { seen } else { nothing_seen }
}

// ## In a thread

// `shown` is what was unread when the thread was opened, for its card to draw for the whole visit.
// Each part of that is marked read once it has been seen.
pub helper reading_on_arrival(id: Str, unread: ThreadNews?) {
  pub var shown = unread  // so that the page doesn't jump once it's drawn
  var is_settled = false
  var marked = nothing_seen
  live seen = parts_seen(if @is_settled { @shown } else { none }, seen_before_opening(id))

  // A tab that's opened in the background hasn't shown anything yet.
  task mark_read {
    run while tab.visible

    // This asks again, since Back starts the screen with the last visit's results.
    if not @is_settled {
      @shown = await Server.news.in_thread(id)
      @is_settled = true
    }

    while @shown is not none {
      await until @seen.receipt != @marked
      receipt = copy @seen.receipt
      await Server.news.mark_read(id, receipt) catch error { fail error }
      @marked = receipt
    }
  }
}

// ## Measuring

// Watches the card that's drawn for this entry. `receipt` begins as `earlier`, and gains each part
// once both its head and its foot have been in the window, since it may be too tall to fit.
helper parts_seen(news: ThreadNews?, earlier: Receipt) {
  pub var receipt = earlier
  var heads = Set<Text>()
  var feet = Set<Text>()

  task watch {
    run while tab.visible
    restart on news

    entry = news else return

    // A new screen is drawn before it's scrolled to its place.
    _ = await Window.next_frame()
    await page.watch_rect(page.id_selector(card_id(entry)), _ => look())
  }

  // A window can grow without moving the card.
  task watch_size {
    run while tab.visible

    loop {
      await Window.wait_for(["resize"])
      look()
    }
  }

  pub fn look() {
    entry = news else return
    card = page.rect(page.id_selector(card_id(entry))) else return
    room = between_bars()

    // A printout leaves the card out, and its parts then seem to be at the top of the window.
    if card.height == 0.0 or card.y > room.1 or card.y + card.height < room.0 { return }
    for serial in entry.receipt.serials {
      if not @receipt.serials.has(serial) and has_been_in(room, item_id(serial)) {
        @receipt.serials.push(serial)
      }
    }

    if entry.receipt.last_reply > @receipt.last_reply and has_been_in(room, replies_id(entry)) {
      @receipt.last_reply = entry.receipt.last_reply
    }
  }

  fn has_been_in(room: (F64, F64), id: Str) -> Bool {
    box = page.rect(page.id_selector(id)) else return false
    if room.0 <= box.y <= room.1 { @heads.add(id) }
    if room.0 <= box.y + box.height <= room.1 { @feet.add(id) }
    @heads.has(id) and @feet.has(id)
  }
}

// From the foot of the top bar to that of the window, or to the bar of links that a phone has
// there.
fn between_bars() -> (F64, F64) {
  bar = page.rect(".shell > header") else panic("news is only drawn in the shell")
  links = page.rect(".shell > header nav") else panic("the top bar has links")
  top = bar.y + bar.height
  (top, if links.y > top { links.y } else { F64(Window.size().1) })
}
