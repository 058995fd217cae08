// Who follows a thread. Only a press of Follow or Unfollow is saved. Anyone else follows it if they
// have asked or replied, which also covers the threads from before there was news.
import server/backend { User }
import ./access
import ./state { State }

pub spec fn follows(db: State, member_id: Str, id: Str) -> Bool {
  db.following.row((id, member_id))
    else (db.questions.row(id)?.asker_id == some(member_id) or has_replied(db, member_id, id))
}

spec fn has_replied(db: State, member_id: Str, id: Str) -> Bool {
  any key: (Text, Int) {
    key.0 == id and db.replies.row(key)?.author_id == some(member_id)
  }
}

pub fn is_followed(db: State, user: User, id: Str) -> Bool {
  claim result == follows(db, user.id, id)

  if db.following.get((id, user.id)) is some(choice) { return choice }
  db.questions.read(id, asked => access.is_asker(user, asked)) == true
    or db.replies.all_with_key(it => it.author, user.id).keys().any(key => key.0 == id)
}

// Gives each of them once.
pub fn followers(db: State, id: Str) -> List<Text> {
  claim every member_id: Text { result.has(member_id) == follows(db, member_id, id) }

  var found = Set.of(repliers(db, id) + choosers(db, id))
  if db.questions.read(id, asked => asked.asker_id) is some(asker_id) { found.add(asker_id) }
  found.keys().filter(member_id => db.following.get((id, member_id)) != false)
}

// A thread may be too long to copy, so this reads just the authors.
fn repliers(db: State, id: Str) -> List<Text> {
  claim every member_id: Text { result.has(member_id) == has_replied(db, member_id, id) }

  keys = db.replies.all().under(id).keys()
  keys.map(key => db.replies.read(key, reply => reply.author_id) else panic("it was just found"))
}

fn choosers(db: State, id: Str) -> List<Text> {
  claim every member_id: Text {
    result.has(member_id) == (db.following.row((id, member_id)) is not none)
  }

  db.following.all().under(id).keys().map(key => key.1)
}

export mutation set(user: User, edit db: State, id: Text, is_followed: Bool) {
  claim succeeds == (db.questions.row(id) is not none)
  claim if succeeds { follows(db, user.id, id) == is_followed }

  _ = access.question(db, id)
  db.following.put((id, user.id), is_followed)
}
