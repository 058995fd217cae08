// The news that members have been told and haven't read, as it's saved. telling.stet says who is
// told what, and news.stet shows it.
import server/store
import ./forum { ComplaintKey, Ruling, Source }

pub type AnswerChange = published | revised | withdrawn

// Something that happened in a thread, other than a reply. A sentence's words stay in its reply.
pub type Event =
  | answer(AnswerChange)
  | came_in(Source)
  | left(Source)
  | retracted(reply: Int, steps: List<Source>)  // the reply's steps that were published then
  | ruled(Source, Ruling?)  // none if the ruling was lifted
  | decided(ComplaintKey)  // The verdict stays in the complaint's private row.
  | edited(reply: Int, version: Int, steps: List<Source>)  // the published ones that it took out

pub fn Event.is_alert(self) -> Bool { self is :retracted(..) | :edited(..) | :ruled(..) }

// The question's id, the member's, the kind of event, and its reply and sentence or version. Events
// that have the same key replace each other, so only the latest is kept.
pub type ItemKey = (Text, Text, Int, Int, Int)

// The kinds are numbered in the order that they're shown. They're saved, so they can't change.
pub fn Event.key(self, id: Str, member_id: Str) -> ItemKey {
  match self {
    :retracted(reply, _) => (id, member_id, 10, reply, 0)
    :edited(reply, version, _) => (id, member_id, 15, reply, version)
    :ruled(source, _) => (id, member_id, 20, source.reply, source.sentence)
    :answer(_) => (id, member_id, 30, 0, 0)
    :decided(complaint) => (id, member_id, 40, complaint.reply, complaint.sentence)
    :came_in(source) | :left(source) => (id, member_id, 50, source.reply, source.sentence)
  }
}

pub fn Event.sources(self) -> List<Source> {
  match self {
    :answer(_) => []
    :came_in(source) | :left(source) | :ruled(source, _) => [source]
    :retracted(_, steps) | :edited(_, _, steps) => steps
    :decided(complaint) => [Source.at(complaint.about())]
  }
}

pub data Item { serial: Int, at: Moment, event: Event }

pub type News = reply(Int) | event(Event)

// Replies whose numbers are next to each other. A member's own reply leaves a gap between two runs,
// and so does a spell of not following.
pub data Run { first: Int, last: Int } where first <= last

pub type Mails = Int where 0 <= it <= 2

// A member has one of these for each thread that has unread news.
pub data Entry {
  latest: Int = 0,  // the serial number of its latest news
  replies: List<Run> = [],
  mails: Mails = 0,  // how many have been due, whether or not the member takes them
}

pub type EntryKey = (Text, Text)  // the question's id, and the member's

pub data EntryIndexes { member: store.Index<Text> }

pub EntryIndexes is store.Indexes<EntryKey, Entry> {
  fn add_keys(edit self, key: EntryKey, _entry: Entry) { @member.add(key.1) }
}

pub data ItemIndexes { alerts: store.Index<EntryKey> }

pub ItemIndexes is store.Indexes<ItemKey, Item> {
  fn add_keys(edit self, key: ItemKey, item: Item) {
    if item.event.is_alert() { @alerts.add((key.0, key.1)) }
  }
}

pub type Unread {
  pub entries: store.Table<EntryKey, Entry, store.InMemory, EntryIndexes> = store.Table(),

  // These aren't in the entry's row, which every reply rewrites, since they can pile up.
  pub items: store.Table<ItemKey, Item, store.InMemory, ItemIndexes> = store.Table(),

  // The serial number of each member's latest news. One count for everyone would show them, by its
  // gaps, what others had been told.
  pub serials: store.Table<Text, Int> = store.Table(),
}

pub Unread is store.Tables

// What a screen has shown of an entry. An item that has been replaced since has another serial.
pub data Receipt { last_reply: Int, serials: List<Int> }

pub fn Unread.has_alert(self, id: Str, member_id: Str) -> Bool {
  claim result == any key: ItemKey {
    key.0 == id and key.1 == member_id and @items.row(key) is some(item) and item.event.is_alert()
  }

  @items.count_by(it => it.alerts, (id, member_id)) > 0
}

// The tables have these two in order already, but privacy.stet's proofs can't tell that.
pub fn Unread.entry_keys(self, member_id: Str) -> List<EntryKey> {
  claim result.strictly_sorted((a, b) => a < b)
  claim every key: EntryKey {
    result.has(key) == (key.1 == member_id and @entries.row(key) is not none)
  }

  @entries.all_with_key(it => it.member, member_id).keys().sorted()
}

pub fn Unread.item_keys(self, id: Str, member_id: Str) -> List<ItemKey> {
  claim result.strictly_sorted((a, b) => a < b)
  claim every key: ItemKey {
    result.has(key) == (key.0 == id and key.1 == member_id and @items.row(key) is not none)
  }

  @items.keys_in(:under((id, member_id))).sorted()
}

// The ids of the questions that they have an entry for, in the order that those are shown.
pub fn Unread.threads_of(self, member_id: Str) -> List<Text> {
  @places_of(member_id).sorted().map(place => place.2)
}

pub fn Unread.places_of(self, member_id: Str) -> List<(Bool, Int, Text)> {
  @entry_keys(member_id).map(key => {
    latest = @entries.read(key, entry => entry.latest) else panic("it was just found")
    (not @has_alert(key.0, member_id), -latest, key.0)
  })
}

pub fn Unread.items_of(self, id: Str, member_id: Str) -> List<Item> {
  @item_keys(id, member_id).map(key => @items.get(key) else panic("it was just found"))
}

pub spec fn Unread.serial(self, member_id: Str) -> Int { @serials.row(member_id) else 0 }

pub spec fn Unread.has_reply(self, id: Str, member_id: Str, number: Int) -> Bool {
  @entries.row((id, member_id)) is some(entry) and covers(entry.replies, number)
}

spec fn covers(runs: [Run], number: Int) -> Bool {
  any run in runs { run.first <= number <= run.last }
}

// Whether this is that member's latest news.
pub spec fn Unread.ends_with(self, id: Str, member_id: Str, news: News) -> Bool {
  @entries.row((id, member_id))?.latest == some(@serial(member_id)) and match news {
    :reply(number) => @has_reply(id, member_id, number)
    :event(event) => @items.row(event.key(id, member_id))?.event == some(event)
  }
}

pub spec fn is_same_for(before: Unread, after: Unread, member_id: Str) -> Bool {
  after.serial(member_id) == before.serial(member_id)
    and (every key: EntryKey {
      key.1 != member_id or identical(after.entries.row(key), before.entries.row(key))
    })
    and every key: ItemKey {
      key.1 != member_id or identical(after.items.row(key), before.items.row(key))
    }
}

// Whether all that has changed is news added to this thread, for anyone but the actor.
pub spec fn has_only_gained(before: Unread, after: Unread, id: Str, actor_id: Str) -> Bool {
  (every member_id: Text { after.serial(member_id) >= before.serial(member_id) })
    and (every key: EntryKey {
      identical(after.entries.row(key), before.entries.row(key))
        or (key.0 == id
          and key.1 != actor_id
          and after.entries.row(key) is some(entry)
          and entry.mails >= (before.entries.row(key)?.mails else 0))
    })
    and every key: ItemKey {
      identical(after.items.row(key), before.items.row(key))
        or (key.0 == id and key.1 != actor_id and after.items.row(key) is not none)
    }
}

// Returns whether a mail is due.
pub fn Unread.add(edit self, id: Str, member_id: Str, news: News, now: Moment) -> Bool {
  claim @ends_with(id, member_id, news) and @serial(member_id) == (old self).serial(member_id) + 1
  claim @entries.differs_only_at(old @entries, (id, member_id))
    and @serials.differs_only_at(old @serials, member_id)
  claim if news is :event(event) {
    @items.differs_only_at(old @items, event.key(id, member_id))
  } else {
    identical(@items, old @items)
  }

  claim every number: Int {
    @has_reply(id, member_id, number)
      == ((old self).has_reply(id, member_id, number) or news == :reply(number))
  }

  // Each mail is counted, and the count's type stops at two.
  spec mails = (old @entries).row((id, member_id))?.mails
  spec is_first_alert = news is :event(:retracted(..) | :edited(..) | :ruled(..))
    and not (old self).has_alert(id, member_id)
  claim result == (mails is none or (is_first_alert and mails != some(2)))
  claim @entries.row((id, member_id))?.mails == some((mails else 0) + Int(result))

  is_new = not @entries.has((id, member_id))
  var entry = @entries.get((id, member_id)) else Entry {}
  entry.latest = (@serials.get(member_id) else 0) + 1
  @serials.put(member_id, entry.latest)
  gains_alert = news is :event(event) and event.is_alert() and not @has_alert(id, member_id)
  is_mail_due = is_new or (gains_alert and entry.mails < 2)
  if is_mail_due { entry.mails += 1 }
  match news {
    :reply(number) => entry.replies = with_reply(entry.replies, number)
    :event(event) =>
      @items.put(event.key(id, member_id), Item { serial: entry.latest, at: now, event })
  }

  @entries.put((id, member_id), entry)
  is_mail_due
}

fn with_reply(runs: [Run], number: Int) -> List<Run> {
  claim every other: Int {
    covers(result, other) == (covers(runs, other) or other == number)
  }

  if runs.last() is some(run) and run.last == number - 1 {
    return runs[..runs.size - 1] + [Run { first: run.first, last: number }]
  }

  runs + [Run { first: number, last: number }]
}

// Removes what's on the receipt, and the entry too if that leaves it empty.
pub fn Unread.clear(edit self, id: Str, member_id: Str, shown: Receipt) {
  claim every key: ItemKey {
    identical(@items.row(key), (old @items).row(key))
      or (@items.row(key) is none and is_on(shown, old self, id, member_id, key))
  }

  claim @entries.differs_only_at(old @entries, (id, member_id))
  claim every number: Int {
    @has_reply(id, member_id, number)
      == ((old self).has_reply(id, member_id, number) and number > shown.last_reply)
  }

  // The entry stays while it has an item, and so does its count of mails.
  spec was = (old @entries).row((id, member_id))
  claim if @entries.row((id, member_id)) is some(entry) {
    was?.mails == some(entry.mails) and was?.latest == some(entry.latest)
  } else {
    was is none
      or every key: ItemKey { (key.0, key.1) != (id, member_id) or @items.row(key) is none }
  }

  var entry = @entries.get((id, member_id)) else return
  entry.replies = replies_after(entry.replies, shown.last_reply)
  serials = Set.of(shown.serials)
  for key in @items.keys_in(:under((id, member_id))) {
    if @items.read(key, item => serials.has(item.serial)) == true { @items.remove(key) }
  }

  if entry.replies.is_empty() and @items.count_under((id, member_id)) == 0 {
    @entries.remove((id, member_id))
  } else {
    @entries.put((id, member_id), entry)
  }
}

spec fn is_on(shown: Receipt, unread: Unread, id: Str, member_id: Str, key: ItemKey) -> Bool {
  key.0 == id
    and key.1 == member_id
    and unread.items.row(key) is some(item)
    and shown.serials.has(item.serial)
}

fn replies_after(runs: [Run], number: Int) -> List<Run> {
  claim every other: Int {
    covers(result, other) == (covers(runs, other) and other > number)
  }

  runs.filter_map(run => {
    if run.last > number { Run { ..run, first: max(run.first, number + 1) } } else { none }
  })
}

pub fn Unread.forget_thread(edit self, id: Str) {
  _ = @entries.remove_range(:under(id))
  _ = @items.remove_range(:under(id))
}
