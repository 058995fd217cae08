// The published answer, which everyone sees above the thread. Each `id` is the question's.
import calls { Seen }
import server/backend { Tx, User }
import ./access
import ./credit { Share }
import ./facts
import ./forum { Answer, Source, Step, Steps }
import ./saved_rows
import ./state { State }
import ./steps { ShownStep }
import ./telling

pub data Procedure { steps: List<ShownStep>, shares: List<Share>, published_at: Moment }

// Every screen that shows an answer gets it from here.
pub fn procedure(db: State, id: Str) -> Procedure? {
  claim is_the_answer(db, id, result)

  answer = try db.answers.get(id)
  asker_id = (db.questions.get(id) else panic("an answer goes when its question does")).asker_id
  shown = steps.show_all(db, id, asker_id, answer.steps)
  Procedure {
    steps: shown,
    shares: credit.shares(shown, asker_id),
    published_at: answer.published_at,
  }
}

pub spec fn is_the_answer(db: State, id: Str, found: Procedure?) -> Bool {
  if found is some(shown) { is_true_to_thread(db, id, shown) } else { db.answers.row(id) is none }
}

// It has each saved step, in order, and the shares are right for those steps and this asker.
spec fn is_true_to_thread(db: State, id: Str, shown: Procedure) -> Bool {
  saved = db.answers.row(id) else return false
  question = db.questions.row(id) else return false
  steps.are_faithful(db, id, question.asker_id, saved.steps, shown.steps)
    and credit.is_fair(shown.steps, question.asker_id, shown.shares)
}

// `seen` is the draft as the asker saw it, so they can't publish what another tab has changed, or
// miss a warning that has just appeared.
export mutation publish(
  user: User,
  edit db: State,
  edit tx: Tx,
  id: Text,
  seen: Seen<List<ShownStep>>,
) {
  // Readers get just the steps that were on the asker's screen, in that order.
  claim if succeeds { is_published_as(db, id, user.id, seen.value) }
  claim db.answers.differs_only_at(old db.answers, id)

  // It's accepted if the asker has seen their draft as it is, no step is retracted, struck or
  // edited out, and no new one has the words of a sentence that's struck in its reply.
  claim if db.questions.row(id)?.asker_id == some(user.id)
      and is_ready(old db, id, user.id, seen.value) {
    succeeds
  }

  draft = access.draft(db, user, id)
  seen.check_unchanged(steps.show_all(db, id, user.id, draft))
  if draft.is_empty() { fail calls.invalid("Add at least one step first.") }
  if draft.find_where(step => not is_publishable(db, id, step)) is some(at) {
    fail calls.invalid("Step {at + 1} can't be borrowed any more. Remove it, and then publish.")
  }

  checked = Steps.of(draft) else panic("a draft has no sentence twice")
  was = db.answers.get(id)?.steps else []
  db.answers.put(id, Answer { steps: checked, published_at: tx.now })
  telling.of_answer(edit db, edit tx, id, was)
}

spec fn is_published_as(db: State, id: Str, asker_id: Str, seen: [ShownStep]) -> Bool {
  db.answers.row(id) is some(saved) and steps.are_faithful(db, id, asker_id, saved.steps, seen)
}

spec fn is_ready(db: State, id: Str, asker_id: Str, seen: [ShownStep]) -> Bool {
  draft = saved_rows.draft(db, id)
  seen == steps.show_all(db, id, asker_id, draft)
    and seen.size > 0
    and seen.all(step => step.retraction is none and step.ruling?.is_struck != some(true))
    and seen.all(step => not step.is_edited_out)
    and every step in draft {
      if step.content is :borrowed(source) {
        is_published(db, id, source) or not facts.has_struck_words(db, id, source)
      }
    }
}

// A step that's already published may stay, with its warning, until the asker has a better one.
fn is_publishable(db: State, id: Str, step: Step) -> Bool {
  source = step.source() else return true
  is_published(db, id, source) or steps.borrowing_refusal(db, id, source) is none
}

pub fn is_published(db: State, id: Str, source: Source) -> Bool {
  db.answers.get(id) is some(answer) and answer.steps.any(step => step.source() == source)
}

// The question is open again, and the draft stays as it is.
export mutation withdraw(user: User, edit db: State, edit tx: Tx, id: Text, seen: Seen<Moment>) {
  claim if succeeds { db.answers.row(id) is none }
  claim db.answers.differs_only_at(old db.answers, id) and identical(db.drafts, old db.drafts)

  _ = access.own_question(db, user, id)
  answer = db.answers.get(id) else return
  seen.check_unchanged(answer.published_at)
  db.answers.remove(id)
  telling.of_answer(edit db, edit tx, id, answer.steps)
}
