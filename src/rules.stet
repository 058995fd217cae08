// The rules that every change to the saved data has to follow. state.stet enforces each one, and
// state.tests breaks each one on purpose.
import server/private_rows { Private }
import ./copying
import ./facts
import ./forum { Complaint, ComplaintKey, Decision, Reply, Ruling, SentenceKey, Source, Step, Turn }
import ./roles { Role }
import ./saved_rows
import ./state { State }
import ./versions

pub fn only_staff_invite(before: State, after: State, user_id: Str, role: Int) -> Bool {
  after.inviters.all_changes(before.inviters, (_, _, inviter_id) => {
    role >= Role.moderator.rank() and (inviter_id is none or inviter_id == user_id)
  })
}

pub fn only_asker_changes_question(before: State, after: State, user_id: Str) -> Bool {
  after.questions.all_old_rows(before.questions, question => question.asker_id == user_id)
    and after.questions.all_new_values(before.questions, it => it.asker_id, id => id == user_id)
}

pub fn only_author_changes_reply(before: State, after: State, user_id: Str) -> Bool {
  after.replies.all_old_rows(before.replies, reply => reply.author_id == user_id)
    and after.replies.all_new_values(before.replies, reply => reply.author_id, id => id == user_id)
}

// Steps, complaints, rulings and news all point into a reply's sentences.
pub fn replies_stay_as_written(before: State, after: State) -> Bool {
  after.replies.all_changes(before.replies, (_, old_reply, new_reply) => {
    reply = new_reply else return false
    written = old_reply else return reply.edits.is_empty()
    reply == Reply { ..written, retraction: written.retraction else reply.retraction }
      or has_one_more_version(written, reply)
  })
}

fn has_one_more_version(written: Reply, reply: Reply) -> Bool {
  (size, count) = (written.sentences.size, written.edits.size)
  reply.sentences.size >= size
    and reply.edits.size == count + 1
    and reply.edits[count].start == size
    and written
      == Reply { ..reply, sentences: reply.sentences[..size], edits: reply.edits[..count] }
}

pub fn edits_are_within_limits(before: State, after: State, now: Moment) -> Bool {
  after.replies.all_changes(before.replies, (_, old_reply, new_reply) => {
    (some(written), some(reply)) = (old_reply, new_reply) else return true
    reply.edits.size == written.edits.size
      or (now - written.posted_at < 24h and written.retraction is none and reply.edits.size <= 3)
  })
}

pub fn only_asker_changes_draft(before: State, after: State, user_id: Str) -> Bool {
  after.drafts.all_changes(before.drafts, (id, _, draft) => {
    before.questions.get(id)?.asker_id == user_id and (draft is none or draft?.owner == user_id)
  })
}

// A step is only judged when it comes in. Otherwise a helper could block the asker's next save, by
// retracting a reply or by posting the asker's own words.
pub fn new_draft_steps_are_fair(before: State, after: State, user_id: Str) -> Bool {
  after.drafts.all_changes(before.drafts, (id, _, new_row) => {
    row = new_row else return true
    draft = contents(row) else return false
    draft.steps.all(step => may_be_in_draft(before, id, user_id, step))
  })
}

fn may_be_in_draft(db: State, id: Str, asker_id: Str, step: Step) -> Bool {
  if db.drafts.get(id) is some(row)
      and contents(row) is some(draft)
      and has_like(draft.steps, step) {
    return true
  }

  if db.answers.get(id) is some(answer) and has_like(answer.steps, step) { return true }
  match step.content {
    :borrowed(source) => stands(db, id, source) and not is_repeated(db, id, asker_id, source)
    :added(text) => not is_typed_out(db, id, asker_id, text, none)
  }
}

// Whether this is the asker's own sentence, and a helper had posted it first.
fn is_repeated(db: State, id: Str, asker_id: Str, source: Source) -> Bool {
  db.replies.get((id, source.reply)) is some(reply)
    and reply.author_id == asker_id
    and reply.sentences.get(source.sentence) is some(sentence)
    and is_typed_out(
      db,
      id,
      asker_id,
      sentence.words,
      versions.first_written(reply, source.reply, source.sentence),
    )
}

fn has_like(steps: [Step], step: Step) -> Bool { steps.any(other => other.content == step.content) }

// Every version of a reply counts. With `before`, only those that were written earlier do.
pub spec fn is_helpers_text(db: State, id: Str, asker_id: Str, text: Str, before: Turn?) -> Bool {
  any key: (Text, Int) {
    key.0 == id
      and is_earlier((key.1, 0), before)
      and db.replies.row(key) is some(reply)
      and reply.author_id != asker_id
      and any version, turn in versions.turns(reply, key.1) {
        is_earlier(turn, before) and copying.is_passage(text, versions.sentences_of(reply, version))
      }
  }
}

fn is_typed_out(db: State, id: Str, asker_id: Str, text: Str, before: Turn?) -> Bool {
  claim result == is_helpers_text(db, id, asker_id, text, before)

  db.replies.all().under(id).keys().any(key => {
    is_earlier((key.1, 0), before)
      and db.replies.get(key) is some(reply)
      and reply.author_id != asker_id
      and has_had(reply, key.1, text, before)
  })
}

fn has_had(reply: Reply, number: Int, text: Str, before: Turn?) -> Bool {
  for version, turn in versions.turns(reply, number) {
    if is_earlier(turn, before)
        and copying.is_passage(text, versions.sentences_of(reply, version)) {
      return true
    }
  }

  false
}

fn is_earlier(turn: Turn, before: Turn?) -> Bool { before.map(limit => turn < limit) else true }

pub fn only_asker_changes_answer(before: State, after: State, user_id: Str) -> Bool {
  after.answers.all_changes(before.answers, (id, _, _) => {
    before.questions.get(id)?.asker_id == user_id
  })
}

pub fn only_draft_is_published(before: State, after: State) -> Bool {
  after.answers.all_changes(before.answers, (id, _, new_answer) => {
    answer = new_answer else return true
    before.drafts.get(id) is some(draft) and contents(draft)?.steps == some(answer.steps)
  })
}

pub fn new_steps_stand(before: State, after: State) -> Bool {
  after.answers.all_changes(before.answers, (id, old_answer, new_answer) => {
    answer = new_answer else return true
    answer.steps.all(step => {
      :borrowed(source) = step.content else return true
      stands(after, id, source)
        or (old_answer is some(earlier) and earlier.steps.any(kept => kept.content == step.content))
    })
  })
}

fn stands(db: State, id: Str, source: Source) -> Bool {
  db.replies.get((id, source.reply)) is some(reply)
    and 0 <= source.sentence < reply.sentences.size
    and is_in_latest_text(reply, source.sentence)
    and reply.retraction is none
    and not facts.has_struck_words(db, id, source)
}

pub fn is_in_latest_text(reply: Reply, index: Int) -> Bool {
  reply.edits.last().map(it => it.indexes.has(index)) else true
}

pub fn complaints_stay_as_made(before: State, after: State, user_id: Str) -> Bool {
  after.complaints.all_changes(before.complaints, (_, old_row, new_row) => {
    row = new_row else return false
    complaint = contents(row) else return false
    earlier = old_row else return row.owner == user_id and complaint.decision is none
    made = contents(earlier) else return false
    row.owner == earlier.owner
      and complaint == Complaint { ..made, decision: made.decision else complaint.decision }
  })
}

fn contents<T: Copy>(row: Private<T>) -> T? { row.read(private_rows.read_as(row.owner)) }

pub fn only_impartial_rule(before: State, after: State, user_id: Str, role: Int) -> Bool {
  after.complaints.all_changes(before.complaints, (key, old_row, _) => {
    old_row is none or is_impartial(before, user_id, role, sentence_of(key))
  })
    and after.rulings.all_changes(before.rulings, (sentence, _, _) => {
      is_impartial(before, user_id, role, sentence)
    })
}

// A decision is in its maker's name, and goes on the step. A dismissal leaves the step as it was.
pub fn decisions_take_effect(before: State, after: State, user_id: Str) -> Bool {
  after.complaints.all_changes(before.complaints, (key, old_row, new_row) => {
    (some(_), some(row)) = (old_row, new_row) else return true
    decision = contents(row)?.decision else return true
    ruling = after.rulings.get(sentence_of(key))
    decision.moderator_id == user_id
      and if decision.verdict is :dismissed {
        ruling == before.rulings.get(sentence_of(key))
      } else {
        ruling == some(ruling_for(decision))
      }
  })
}

// A ruling can be lifted, but is only ever made by deciding a complaint that was waiting.
pub fn rulings_are_decided(before: State, after: State) -> Bool {
  after.rulings.all_changes(before.rulings, (sentence, _, ruling) => {
    ruling is none or has_new_decision(before, after, sentence)
  })
}

fn has_new_decision(before: State, after: State, sentence: SentenceKey) -> Bool {
  claim result == any key: ComplaintKey {
    saved_rows.is_waiting(before, key, sentence)
      and saved_rows.complaint(after, key)?.decision is not none
  }

  before.complaints.all_with_key(it => it.waiting, sentence).keys().any(key => {
    after.complaints.get(key) is some(row) and contents(row)?.decision is not none
  })
}

pub fn ruling_for(decision: Decision) -> Ruling {
  Decision { verdict, note, moderator_id, decided_at } = decision
  Ruling { is_struck: verdict is :struck, note, moderator_id, ruled_at: decided_at }
}

pub fn sentence_of(key: ComplaintKey) -> SentenceKey { (key.question_id, key.reply, key.sentence) }

pub fn is_impartial(db: State, user_id: Str, role: Int, sentence: SentenceKey) -> Bool {
  role >= Role.moderator.rank()
    and db.questions.get(sentence.0)?.asker_id != user_id
    and db.replies.get((sentence.0, sentence.1))?.author_id != user_id
    and not facts.has_complained(db, user_id, sentence)
    and not facts.is_quoted(db, user_id, sentence.0)
}

// A false date would get round the allowance.
pub fn writing_is_dated(before: State, after: State, now: Moment) -> Bool {
  after.questions.all_new_values(before.questions, it => it.asked_at, at => at == now)
    and after.replies.all_new_values(before.replies, it => it.posted_at, at => at == now)
}

// Only what a change adds is judged, since a member may be over a limit already, as after being a
// moderator. Other rules see to it that all of that is in the user's own name.
pub fn allowance_is_kept(
  before: State,
  after: State,
  user_id: Str,
  role: Int,
  now: Moment,
) -> Bool {
  if role >= Role.moderator.rank() { return true }
  questions = after.questions.total_change(before.questions, it => Int(now - it.asked_at < 24h))
  replies = after.replies.total_change(before.replies, it => Int(now - it.posted_at < 24h))
  (questions <= 0 or facts.recent_questions(before, user_id, now).size <= 10 - questions)
    and (replies <= 0 or facts.recent_replies(before, user_id, now).size <= 50 - replies)
    and facts.complaints_waiting(after, user_id)
      <= max(10, facts.complaints_waiting(before, user_id))
}

// This takes two tests, since it can be broken by saving a reply or by removing a question.
pub fn replies_have_a_question(before: State, after: State) -> Bool {
  after.replies.all_changes(before.replies, (key, old_reply, _) => {
    old_reply is not none or after.questions.has(key.0)
  })
    and after.questions.all_changes(before.questions, (id, _, _) => {
      after.questions.has(id) or after.replies.count_under(id) == 0
    })
}

// An answer with no question would stop the table of helpers from loading, and nobody could ever
// remove a draft that was left behind.
pub fn answers_have_a_question(before: State, after: State) -> Bool {
  after.answers.all_changes(
    before.answers,
    (id, _, answer) => answer is none or after.questions.has(id),
  )
    and after.drafts.all_changes(
      before.drafts,
      (id, _, draft) => draft is none or after.questions.has(id),
    )
    and after.questions.all_changes(before.questions, (id, _, _) => {
      after.questions.has(id) or not (after.answers.has(id) or after.drafts.has(id))
    })
}

// Deleting a question is the one way to end someone else's following.
pub fn only_member_changes_choices(before: State, after: State, user_id: Str) -> Bool {
  after.following.all_changes(before.following, (key, _, choice) => {
    if after.questions.has(key.0) { key.1 == user_id } else { choice is none }
  }) and after.mail_on.all_changes(before.mail_on, (member_id, _, _) => member_id == user_id)
}

// Someone else's change can only add to a member's news or replace an item, unless it deletes the
// question. Their own can only take from it.
pub fn only_member_clears_news(before: State, after: State, user_id: Str) -> Bool {
  after.unread.entries.all_changes(before.unread.entries, (key, old_entry, new_entry) => {
    entry = new_entry else return key.1 == user_id or not after.questions.has(key.0)
    key.1 != user_id or old_entry?.latest == some(entry.latest)
  })
    and after.unread.items.all_changes(before.unread.items, (key, _, item) => {
      if item is none {
        key.1 == user_id or not after.questions.has(key.0)
      } else {
        key.1 != user_id
      }
    })
}

pub fn mails_stay_counted(before: State, after: State) -> Bool {
  after.unread.entries.all_changes(before.unread.entries, (_, old_entry, new_entry) => {
    (some(earlier), some(entry)) = (old_entry, new_entry) else return true
    entry.mails >= earlier.mails
  })
}

// An entry with no question would stop its member's news from loading.
pub fn news_goes_with_question(before: State, after: State) -> Bool {
  after.questions.all_changes(before.questions, (id, _, _) => {
    after.questions.has(id)
      or (after.unread.entries.count_under(id) == 0
        and after.unread.items.count_under(id) == 0
        and after.following.count_under(id) == 0)
  })
}
