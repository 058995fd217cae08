// Who follows a thread. Only a press of Follow or Unfollow is saved. Anyone else follows it if they
// have asked or replied, which also covers the threads from before there was news.
import server/backend { User }
import ./access
import ./state { State }

pub spec fn follows(db: State, member_id: Str, id: Str) -> Bool {
  db.following.row((id, member_id)) else has_taken_part(db, member_id, id)
}

spec fn has_taken_part(db: State, member_id: Str, id: Str) -> Bool {
  db.questions.row(id)?.asker_id == some(member_id) or any key: (Text, Int) {
    key.0 == id and db.replies.row(key)?.author_id == some(member_id)
  }
}

pub fn is_followed(db: State, user: User, id: Str) -> Bool {
  claim result == follows(db, user.id, id)

  db.following.get((id, user.id))
    else (db.questions.read(id, asked => access.is_asker(user, asked)) == true
      or db.replies.all_with_key(it => it.author, user.id).under(id).count() > 0)
}

// Gives each of them once.
pub fn followers(db: State, id: Str) -> List<Text> {
  claim every member_id: Text { result.has(member_id) == follows(db, member_id, id) }

  // A thread may be too long to copy, so this reads just the authors.
  repliers = db.replies.all()
    .under(id)
    .keys()
    .filter_map(key => { db.replies.read(key, reply => reply.author_id) })

  var found = Set.of(repliers + db.following.all().under(id).keys().map(key => key.1))
  if db.questions.read(id, asked => asked.asker_id) is some(asker_id) { found.add(asker_id) }
  found.keys().filter(member_id => db.following.get((id, member_id)) != false)
}

export mutation set(user: User, edit db: State, id: Text, is_followed: Bool) {
  claim succeeds == (db.questions.row(id) is not none)
  claim if succeeds { follows(db, user.id, id) == is_followed }

  _ = access.question(db, id)
  db.following.put((id, user.id), is_followed)
}
