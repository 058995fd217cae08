// A member's own news, and marking it read. Each `id` is a question's.
import server/backend { Tx, User }
import ../share/pages
import ./access
import ./account { Member }
import ./complaints { Outcome }
import ./forum { Source }
import ./look_up
import ./news_mail
import ./quotes { Quote, quote }
import ./state { Replies, State }
import ./steps { ShownRuling }
import ./unread { AnswerChange, Item, Receipt }

pub data NewReplies { count: Int, first: Int }

pub type ShownEvent =
  | answer(AnswerChange)
  | came_in(Quote)
  | left(Quote)
  | retracted(author: Member, reason: Text, steps: List<Quote>)
  | edited(author: Member, steps: List<Quote>)
  | ruled(Quote, ShownRuling?)  // none if the ruling was lifted
  | decided(Quote, Outcome)

pub data ShownItem { key serial: Int, at: Moment, event: ShownEvent }

// All that's new in one thread.
pub data ThreadNews {
  key id: Text,
  title: Text,
  has_alert: Bool,
  replies: NewReplies?,
  items: List<ShownItem>,
  more: Int,         // how many items didn't fit, after a flood
  receipt: Receipt,  // what to send back to mark it read
}

pub type Entries = List<ThreadNews> where it.size <= pages.max_entries

// `earlier` and `later` count the entries on the other pages.
pub data NewsPage { entries: Entries, earlier: Size, later: Size }

export query count(user: User, db: State) -> Int {
  db.unread.entries.count_by(it => it.member, user.id)
}

// Gives those with alerts first, and otherwise the latest.
export query list(user: User, db: State, skip: Size = 0) -> NewsPage {
  own = db.unread.threads_of(user.id)
  page = pages.page_of(own, skip, pages.max_entries)
  NewsPage {
    entries: page.items.map(id => show(db, user, id)),
    earlier: page.earlier,
    later: page.later,
  }
}

export query in_thread(user: User, db: State, id: Text) -> ThreadNews? {
  if db.unread.entries.has((id, user.id)) { show(db, user, id) } else { none }
}

pub fn show(db: State, user: User, id: Str) -> ThreadNews {
  entry = db.unread.entries.get((id, user.id)) else panic("it was just found")
  title = db.questions.read(id, asked => asked.problem.title)
  all_items = db.unread.items_of(id, user.id)
  items = first_page(db.replies, id, all_items)
  ThreadNews {
    id,
    title: title else panic("news goes when its question does"),
    has_alert: db.unread.has_alert(id, user.id),
    replies: entry.replies.first().map(oldest => NewReplies {
      count: entry.replies.sum(run => run.last - run.first + 1),
      first: oldest.first,
    }),
    items: items.map(item => show_item(db, user, id, item)),
    more: all_items.size - items.size,
    receipt: Receipt {
      last_reply: entry.replies.last()?.last else 0,
      serials: items.map(item => item.serial),
    },
  }
}

// A receipt has just the items that came with it. As a claim on `show` itself, this would stop
// privacy.stet's proofs from looking inside that.
pub proof fn receipt_is_for_what_is_shown(db: State, user: User, id: Text) {
  claim if show(db, user, id) returns shown {
    shown.receipt.serials == shown.items.map(item => item.serial)
  }
}

// Takes items until the page is full, so there's always room for one. Each quotation is counted
// with some room for its reason.
fn first_page(replies: Replies, id: Str, items: [Item]) -> List<Item> {
  var page = List<Item>(), bytes = 0
  for item in items {
    if bytes >= pages.max_entry_bytes { break }
    bytes += item.event.sources().sum(source => quote(replies, id, source).words.size + 600)
    page.push(item)
  }

  page
}

fn show_item(db: State, user: User, id: Str, item: Item) -> ShownItem {
  event: ShownEvent = match item.event {
    :answer(change) => :answer(change)
    :came_in(source) => :came_in(quote(db.replies, id, source))
    :left(source) => :left(quote(db.replies, id, source))
    :retracted(number, sources) => :retracted(
      account.member(db, look_up.author_id(db.replies, id, number)),
      look_up.retraction(db.replies, id, number).reason,
      sources.map(it => quote(db.replies, id, it)),
    )
    :edited(number, _, sources) => :edited(
      account.member(db, look_up.author_id(db.replies, id, number)),
      sources.map(it => quote(db.replies, id, it)),
    )
    :ruled(source, ruling) =>
      :ruled(quote(db.replies, id, source), ruling.map(made => steps.show_ruling(db, made)))
    :decided(key) => :decided(
      quote(db.replies, id, Source.at(key.about())),
      complaints.outcome(db, access.own_decision(db, user, key)),
    )
  }

  ShownItem { serial: item.serial, at: item.at, event }
}

// Whatever has come since the receipt was made stays unread, so an old one does no harm.
export mutation mark_read(user: User, edit db: State, edit tx: Tx, id: Text, shown: Receipt) {
  db.unread.clear(id, user.id, shown)
  if not db.unread.entries.has((id, user.id)) { news_mail.cancel(edit tx, id, user.id) }
}
