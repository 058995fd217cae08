// A member's own news, and marking it read. Each `id` is a question's.
import server/backend { User }
import ../share/pages
import ./access
import ./state { State }
import ./unread { Entry, Receipt }

pub data NewReplies { count: Int, first: Int }

// All that's new in one thread. `receipt` is what to send back to mark it read.
pub data ThreadNews { key id: Text, title: Text, replies: NewReplies?, receipt: Receipt }

pub type Entries = List<ThreadNews> where it.size <= pages.max_entries

// `earlier` and `later` count the entries on the other pages.
pub data NewsPage { entries: Entries, earlier: Size, later: Size }

export query count(user: User, db: State) -> Int {
  db.unread.entries.count_by(it => it.member, user.id)
}

// Gives the latest first. It leaves out the first `skip` entries, or starts over if there are none
// after those.
export query list(user: User, db: State, skip: Size = 0) -> NewsPage {
  keys = db.unread.entries.all_with_key(it => it.member, user.id).keys()
  var own = keys.map(key => (key.0, db.unread.entries.get(key) else panic("it was just found")))
  own.sort_by(((_, entry)) => -entry.latest)
  start = if skip < own.size { skip } else { 0 }
  end = min(start + pages.max_entries, own.size)
  NewsPage {
    entries: own[start..end].map(((id, entry)) => show(db, id, entry)),
    earlier: start,
    later: own.size - end,
  }
}

fn show(db: State, id: Str, entry: Entry) -> ThreadNews {
  ThreadNews {
    id,
    title: access.question(db, id).problem.title,
    replies: entry.replies.first().map(oldest => NewReplies {
      count: entry.replies.sum(run => run.last - run.first + 1),
      first: oldest.first,
    }),
    receipt: Receipt { last_reply: entry.replies.last()?.last else 0 },
  }
}

// Whatever has come since the receipt was made stays unread, so an old one does no harm.
export mutation mark_read(user: User, edit db: State, id: Text, shown: Receipt) {
  db.unread.clear(id, user.id, shown)
}
