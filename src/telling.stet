// Who is told what. A mutation calls one of these once it has made its own edits, so the news is
// saved along with them. Each `id` is the question's.
import server/backend { Tx }
import ./following
import ./state { State }
import ./unread { Unread }

pub fn of_reply(edit db: State, edit tx: Tx, id: Str, number: Int) {
  followers = following.followers(db, id)
  tell(edit db.unread, edit tx, id, followers, number)
}

// Nobody is told of their own act.
fn tell(edit unread: Unread, edit tx: Tx, id: Str, members: [Text], number: Int) {
  for member_id in members {
    if member_id != tx.user_id { unread.add(id, member_id, number) }
  }
}
