// Who may see and do what. Queries and mutations get their rows from these functions, and don't
// test the user themselves.
import calls
import server/backend { User }
import server/private_rows
import ./facts
import ./forum { Complaint, ComplaintKey, Decision, Question, Reply, SentenceKey, Step }
import ./roles { Role }
import ./rules
import ./saved_rows
import ./state { State }

pub fn is_moderator(user: User) -> Bool { user.role >= Role.moderator.rank() }
pub fn is_asker(user: User, asked: Question) -> Bool { asked.asker_id == user.id }
pub fn is_author(user: User, written: Reply) -> Bool { written.author_id == user.id }

// ## Threads
// Every member may read every thread.

pub fn question(db: State, id: Str) -> Question {
  db.questions.get(id) else fail calls.not_found("That question isn't here any more.")
}

pub fn own_question(db: State, user: User, id: Str) -> Question {
  found = question(db, id)
  if not is_asker(user, found) {
    fail calls.forbidden("Only the person who asked can do that.")
  }

  found
}

pub fn reply(db: State, id: Str, number: Int) -> Reply {
  db.replies.get((id, number)) else fail calls.not_found("There's no such reply.")
}

pub fn own_reply(db: State, user: User, id: Str, number: Int, to: Str) -> Reply {
  found = reply(db, id, number)
  if not is_author(user, found) { fail calls.forbidden("Only its author can {to} a reply.") }
  found
}

// ## Drafts

// The steps of the user's draft for this question. No other function can look inside a draft.
pub fn draft(db: State, user: User, id: Str) -> List<Step> {
  claim succeeds == (db.questions.row(id)?.asker_id == some(user.id))
  claim if succeeds { result == saved_rows.draft(db, id) }

  _ = own_question(db, user, id)
  stored = db.drafts.get(id) else return []
  (stored.read(private_rows.read_as(user.id)) else panic("a draft is its asker's")).steps
}

// ## Complaints

pub fn check_moderator(user: User) {
  if not is_moderator(user) { fail calls.forbidden("Only a moderator can see that.") }
}

pub fn check_may_complain(db: State, user: User, id: Str) {
  if is_asker(user, question(db, id)) {
    fail calls.forbidden("It's your answer, so you can change it yourself.")
  }
}

// Gives the oldest first.
pub fn own_complaints(db: State, user: User) -> List<(ComplaintKey, Complaint)> {
  keys = own_complaint_keys(db, user)
  keys.map(key => (key, (complaint(db, user, key) else panic("it's their own")).1))
}

// The index has them in this order already, but privacy.stet's proof can't tell that.
pub fn own_complaint_keys(db: State, user: User) -> List<ComplaintKey> {
  claim every key: ComplaintKey {
    result.has(key) == (db.complaints.row(key)?.owner == some(user.id))
  }

  claim result.strictly_sorted((a, b) => a < b)

  db.complaints.all_with_key(it => it.owner, user.id).keys().sorted()
}

// Gives the id of whoever complained, and the complaint, or none if the user may not read it.
pub fn complaint(db: State, user: User, key: ComplaintKey) -> (Text, Complaint)? {
  claim if result is not none {
    db.complaints.row(key)?.owner == some(user.id)
      or rules.is_impartial(db, user.id, user.role, rules.sentence_of(key))
  }

  stored = try db.complaints.get(key)
  if stored.owner != user.id and not may_rule(db, user, key.about()) { return none }
  (stored.owner, try stored.read(private_rows.read_as(stored.owner)))
}

// The decision that the user has been told of.
pub fn own_decision(db: State, user: User, key: ComplaintKey) -> Decision {
  (owner, made) = complaint(db, user, key) else panic("they may read their own complaint")
  if owner != user.id { panic("only whoever complained is told the verdict") }
  made.decision else panic("a decision is final")
}

pub fn may_rule(db: State, user: User, sentence: SentenceKey) -> Bool {
  claim result == rules.is_impartial(db, user.id, user.role, sentence)

  ruling_refusal(db, user, sentence) is none
}

pub fn check_may_rule(db: State, user: User, sentence: SentenceKey) {
  if ruling_refusal(db, user, sentence) is some(reason) { fail calls.forbidden(reason) }
}

fn ruling_refusal(db: State, user: User, sentence: SentenceKey) -> Str? {
  (id, number, _) = sentence
  if not is_moderator(user) { return "Only a moderator can do that." }
  if db.questions.get(id) is some(asked) and is_asker(user, asked) {
    return "It's your answer, so it's for another moderator."
  }

  if db.replies.get((id, number)) is some(written) and is_author(user, written) {
    return "It's your sentence, so it's for another moderator."
  }

  if facts.is_quoted(db, user.id, id) {
    return "The answer has a sentence of yours, so it's for another moderator."
  }

  if facts.has_complained(db, user.id, sentence) {
    return "You've complained about it, so it's for another moderator."
  }

  none
}
