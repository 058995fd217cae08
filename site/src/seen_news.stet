// Which parts of an entry of news have been in the window.
import page
import tab
import ../../src/news { ThreadNews }
import ../../src/unread { Receipt }

// The ids that a NewsCard gives its parts, by which they're found here.
pub fn card_id(news: ThreadNews) -> HtmlName { "news-{news.id}" }
pub fn item_id(serial: Int) -> HtmlName { "news-item-{serial}" }

pub fn replies_id(news: ThreadNews) -> HtmlName {
  "new-replies-{news.id}-{news.receipt.last_reply}"
}

pub const nothing_seen = Receipt { last_reply: 0, serials: [] }

// Watches the card that's drawn for this entry. `receipt` begins as `earlier`, and gains each part
// once both its head and its foot have been in the window, since it may be too tall to fit.
pub helper seen_news(news: ThreadNews?, earlier: Receipt) {
  pub var receipt = earlier
  var heads = Set<Text>()
  var feet = Set<Text>()

  task watch {
    run while tab.visible
    restart on news

    entry = news else return

    // A new screen is drawn before it's scrolled to its place.
    _ = await Window.next_frame()
    await page.watch_rect(page.id_selector(card_id(entry)), _ => look())
  }

  // A window can grow without moving the card.
  task watch_size {
    run while tab.visible

    loop {
      await Window.wait_for(["resize"])
      look()
    }
  }

  pub fn look() {
    entry = news else return
    card = page.rect(page.id_selector(card_id(entry))) else return
    room = between_bars()

    // A printout leaves the card out, and its parts then seem to be at the top of the window.
    if card.height == 0.0 or card.y > room.1 or card.y + card.height < room.0 { return }
    for serial in entry.receipt.serials {
      if not @receipt.serials.has(serial) and has_been_in(room, item_id(serial)) {
        @receipt.serials.push(serial)
      }
    }

    if entry.receipt.last_reply > @receipt.last_reply and has_been_in(room, replies_id(entry)) {
      @receipt.last_reply = entry.receipt.last_reply
    }
  }

  fn has_been_in(room: (F64, F64), id: Str) -> Bool {
    box = page.rect(page.id_selector(id)) else return false
    if room.0 <= box.y <= room.1 { @heads.add(id) }
    if room.0 <= box.y + box.height <= room.1 { @feet.add(id) }
    @heads.has(id) and @feet.has(id)
  }
}

// From the foot of the top bar to that of the window, or to the bar of links that a phone has
// there.
fn between_bars() -> (F64, F64) {
  bar = page.rect(".shell > header") else panic("news is only drawn in the shell")
  links = page.rect(".shell > header nav") else panic("the top bar has links")
  top = bar.y + bar.height
  (top, if links.y > top { links.y } else { F64(Window.size().1) })
}
