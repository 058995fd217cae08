// The news that members have been told and haven't read, as it's saved. telling.stet says who is
// told what, and news.stet shows it.
import server/store

// Replies whose numbers are next to each other. A member's own reply leaves a gap between two runs,
// and so does a spell of not following.
pub data Run { first: Int, last: Int }

// A member has one of these for each thread that has unread news.
pub data Entry {
  latest: Int = 0,  // the serial number of its latest news
  replies: List<Run> = [],
}

pub type EntryKey = (Text, Text)  // the question's id, and the member's

pub data EntryIndexes { member: store.Index<Text> }

pub EntryIndexes is store.Indexes<EntryKey, Entry> {
  fn add_keys(edit self, key: EntryKey, _entry: Entry) { @member.add(key.1) }
}

pub type Unread {
  pub entries: store.Table<EntryKey, Entry, store.InMemory, EntryIndexes> = store.Table(),

  // The serial number of each member's latest news. One count for everyone would show them, by its
  // gaps, what others had been told.
  pub serials: store.Table<Text, Int> = store.Table(),
}

pub Unread is store.Tables

// What a screen has shown of an entry.
pub data Receipt { last_reply: Int }

pub fn Unread.add(edit self, id: Str, member_id: Str, reply: Int) {
  var entry = @entries.get((id, member_id)) else Entry {}
  entry.latest = (@serials.get(member_id) else 0) + 1
  @serials.put(member_id, entry.latest)
  entry.replies = with_reply(entry.replies, reply)
  @entries.put((id, member_id), entry)
}

fn with_reply(runs: [Run], number: Int) -> List<Run> {
  if runs.last() is some(run) and run.last == number - 1 {
    return runs[..runs.size - 1] + [Run { first: run.first, last: number }]
  }

  runs + [Run { first: number, last: number }]
}

// Removes what's on the receipt, and the entry too if that leaves it empty.
pub fn Unread.clear(edit self, id: Str, member_id: Str, shown: Receipt) {
  var entry = @entries.get((id, member_id)) else return
  entry.replies = replies_after(entry.replies, shown.last_reply)
  if entry.replies.is_empty() {
    @entries.remove((id, member_id))
  } else {
    @entries.put((id, member_id), entry)
  }
}

fn replies_after(runs: [Run], number: Int) -> List<Run> {
  runs.filter(run => run.last > number).map(run => Run { ..run, first: max(run.first, number + 1) })
}

pub fn Unread.forget_thread(edit self, id: Str) { _ = @entries.remove_range(:under(id)) }
