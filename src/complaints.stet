// Complaining that a sentence was taken out of context, and following one's own complaints.
import calls
import server/backend { Tx, User }
import server/private_rows { Private }
import ./access
import ./account { Member }
import ./allowance
import ./answers
import ./facts
import ./forum { Complaint, ComplaintKey, Decision, Reason, SentenceKey, Source, Verdict }
import ./quotes { Citation }
import ./roles { Role }
import ./saved_rows
import ./state { State }
import ./steps

pub data Outcome { verdict: Verdict, note: Text, moderator: Member }

pub fn outcome(db: State, decision: Decision) -> Outcome {
  Decision { verdict, note, moderator_id, .. } = decision
  Outcome { verdict, note, moderator: account.member(db, moderator_id) }
}

pub data OwnComplaint {
  key id: Text,
  about: Citation,
  reason: Text,
  made_at: Moment,
  outcome: Outcome?,
}

// Gives the newest first.
export query mine(user: User, db: State) -> List<OwnComplaint> {
  access.own_complaints(db, user).reversed().map(((key, complaint)) => OwnComplaint {
    id: key.id,
    about: quotes.citation(db, key.about()),
    reason: complaint.reason,
    made_at: complaint.made_at,
    outcome: complaint.decision.map(decision => outcome(db, decision)),
  })
}

// The sentences in a thread that the user is waiting for a decision on.
pub fn waiting_in(db: State, user: User, id: Str) -> List<Source> {
  claim every source: Source {
    result.has(source) == has_one_waiting(db, user.id, id, source)
  }

  access.own_complaints(db, user).filter_map(((key, complaint)) => {
    if key.question_id == id and complaint.decision is none { Source.at(key.about()) } else { none }
  })
}

export mutation make(
  user: User,
  edit db: State,
  edit tx: Tx,
  id: Text,
  source: Source,
  reason: Reason,
) {
  // Other people's complaints have no say in this, so a refusal can't give one away.
  spec has_room =
    user.role >= Role.moderator.rank() or facts.complaints_waiting(old db, user.id) < 10
  claim succeeds == (may_complain(old db, user.id, id, source) and has_room)

  access.check_may_complain(db, user, id)
  if not answers.is_published(db, id, source) {
    fail calls.invalid("That sentence isn't in the answer now.")
  }

  if steps.is_struck(db, id, source) { fail calls.invalid("A moderator has already struck it.") }
  if waiting_in(db, user, id).has(source) {
    fail calls.invalid("You've already complained about this step. A moderator will look at it.")
  }

  allowance.check_complaint(db, user)
  db.complaints.insert(
    ComplaintKey {
      id: tx.new_id(),
      question_id: id,
      reply: source.reply,
      sentence: source.sentence,
    },
    Private(user.id, Complaint { reason, made_at: tx.now }),
  )
}

spec fn may_complain(db: State, user_id: Str, id: Str, source: Source) -> Bool {
  db.questions.row(id) is some(question)
    and question.asker_id != user_id
    and db.answers.row(id) is some(answer)
    and (any step in answer.steps { step.content == :borrowed(source) })
    and db.rulings.row((id, source.reply, source.sentence))?.is_struck != some(true)
    and not has_one_waiting(db, user_id, id, source)
}

spec fn has_one_waiting(db: State, user_id: Str, id: Str, source: Source) -> Bool {
  any key: ComplaintKey {
    db.complaints.row(key)?.owner == some(user_id)
      and saved_rows.is_waiting(db, key, (id, source.reply, source.sentence))
  }
}
