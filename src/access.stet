// Who may see and do what. Queries and mutations get their rows from these functions, and don't
// test the user themselves.
import calls
import server/backend { User }
import server/private_rows
import ./forum { Complaint, ComplaintKey, Question, Reply, Step }
import ./roles { Role }
import ./state { State }

pub fn is_moderator(user: User) -> Bool { user.role >= Role.moderator.rank() }
pub fn is_asker(user: User, asked: Question) -> Bool { asked.asker_id == user.id }
pub fn is_author(user: User, written: Reply) -> Bool { written.author_id == user.id }

// ## Threads
// Every member may read every thread.

pub fn question(db: State, id: Str) -> Question {
  db.questions.get(id) else fail calls.not_found("That question isn't here any more.")
}

pub fn own_question(db: State, user: User, id: Str) -> Question {
  found = question(db, id)
  if not is_asker(user, found) {
    fail calls.forbidden("Only the person who asked can do that.")
  }

  found
}

pub fn reply(db: State, id: Str, number: Int) -> Reply {
  db.replies.get((id, number)) else fail calls.not_found("There's no such reply.")
}

pub fn own_reply(db: State, user: User, id: Str, number: Int) -> Reply {
  found = reply(db, id, number)
  if not is_author(user, found) { fail calls.forbidden("Only its author can retract a reply.") }
  found
}

// ## Drafts

// The steps of the user's draft for this question. No other function can look inside a draft.
pub fn draft(db: State, user: User, id: Str) -> List<Step> {
  claim if succeeds { db.questions.row(id)?.asker_id == some(user.id) }

  _ = own_question(db, user, id)
  stored = db.drafts.get(id) else return []
  (stored.read(private_rows.read_as(user.id)) else panic("a draft is its asker's")).steps
}

// ## Complaints

pub fn check_may_complain(db: State, user: User, id: Str) {
  if is_asker(user, question(db, id)) {
    fail calls.forbidden("It's your answer, so you can change it yourself.")
  }
}

// Gives the oldest first.
pub fn own_complaints(db: State, user: User) -> List<(ComplaintKey, Complaint)> {
  keys = db.complaints.all_with_key(it => it.owner, user.id).keys()
  keys.filter_map(key => (key, try complaint(db, user, key)))
}

// Gives none if the user may not read it. No other function can look inside a complaint.
pub fn complaint(db: State, user: User, key: ComplaintKey) -> Complaint? {
  claim if result is not none { db.complaints.row(key)?.owner == some(user.id) }

  stored = try db.complaints.get(key)
  stored.read(private_rows.read_as(user.id))
}
