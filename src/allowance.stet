// How much one member may write, so that a single account can't fill the server. It's all counted
// from the saved rows, in the transaction that would add one.
import calls
import server/backend { User }
import ./access
import ./facts
import ./state { State }

const max_questions = 10
const max_replies = 50
const max_waiting_complaints = 10

pub fn check_question(db: State, user: User, now: Moment) {
  if access.is_moderator(user) { return }
  recent = facts.recent_questions(db, user.id, now)
  if recent.size < max_questions { return }
  times = recent.map(id => db.questions.read(id, it => it.asked_at) else panic("just found"))
  fail used_up("ask up to {max_questions} questions", times, max_questions)
}

pub fn check_reply(db: State, user: User, now: Moment) {
  if access.is_moderator(user) { return }
  recent = facts.recent_replies(db, user.id, now)
  if recent.size < max_replies { return }
  times = recent.map(key => db.replies.read(key, it => it.posted_at) else panic("just found"))
  fail used_up("post up to {max_replies} replies", times, max_replies)
}

// Someone who is over the limit, as a former moderator may be, waits for more than their oldest to
// stop counting. The time has to come last, where site/src/refusals.stet looks for it.
fn used_up(allowed: Str, times: [Moment], limit: Int) -> calls.CallError {
  free_at = times.sorted()[times.size - limit] + 24h
  calls.invalid("You can {allowed} in any 24 hours. You can write again at {free_at}.")
}

pub fn check_complaint(db: State, user: User) {
  waiting = facts.complaints_waiting(db, user.id)
  if access.is_moderator(user) or waiting < max_waiting_complaints { return }
  needed = waiting - max_waiting_complaints + 1
  decided = if needed == 1 { "one has" } else { "{needed} have" }
  fail calls.invalid(
    "You can have up to {max_waiting_complaints} complaints waiting. "
      + "You can complain again once {decided} been decided."
  )
}
