// Who is told what. A mutation calls one of these once it has made its own edits, so the news is
// saved along with them. Each `id` is the question's.
import server/backend { Tx }
import ./answers
import ./following
import ./forum { ComplaintKey, Reply, SentenceKey, Source, Step }
import ./look_up
import ./news_mail
import ./state { State }
import ./unread { AnswerChange, Event, News }
import ./versions

pub fn of_reply(edit db: State, edit tx: Tx, id: Str, number: Int) {
  claim only_tells(old db, db, old tx, tx, id)
  claim every member_id: Text {
    is_told_if(
      old db,
      db,
      tx,
      id,
      member_id,
      :reply(number),
      following.follows(old db, member_id, id),
    )
  }

  followers = following.followers(db, id)
  tell(edit db, edit tx, id, followers, :reply(number))
}

// `was` is the steps that were published before, which is none of them if there was no answer.
pub fn of_answer(edit db: State, edit tx: Tx, id: Str, was: [Step]) {
  claim only_tells(old db, db, old tx, tx, id)
  spec is_now = (old db).answers.row(id)?.steps else []
  spec is_news = is_now.map(step => step.content) != was.map(step => step.content)
  claim every member_id: Text {
    hears_if(
      old db,
      db,
      tx,
      member_id,
      is_news
        and (following.follows(old db, member_id, id)
          or wrote_one_of(old db, id, member_id, only_in(is_now, was))
          or wrote_one_of(old db, id, member_id, only_in(was, is_now))),
    )
  }

  steps = db.answers.get(id)?.steps else []
  if steps.map(step => step.content) == was.map(step => step.content) { return }
  change: AnswerChange = if was.is_empty() {
    :published
  } else if steps.is_empty() {
    :withdrawn
  } else {
    :revised
  }

  followers = following.followers(db, id)
  tell(edit db, edit tx, id, followers, :event(:answer(change)))

  tell_authors(edit db, edit tx, id, only_in(steps, was), has_come: true)
  tell_authors(edit db, edit tx, id, only_in(was, steps), has_come: false)
}

fn only_in(these: [Step], those: [Step]) -> List<Source> {
  claim every source: Source {
    result.has(source) == (is_among(source, these) and not is_among(source, those))
  }

  sources = these.filter_map(step => step.source())
  sources.filter(source => not those.any(step => step.source() == source))
}

spec fn is_among(source: Source, steps: [Step]) -> Bool {
  any step in steps { step.content == :borrowed(source) }
}

fn tell_authors(edit db: State, edit tx: Tx, id: Str, sources: [Source], has_come: Bool) {
  claim only_tells(old db, db, old tx, tx, id)
  claim every member_id: Text {
    hears_if(old db, db, tx, member_id, wrote_one_of(old db, id, member_id, sources))
  }

  for done, source in sources {
    invariant only_tells(old db, db, old tx, tx, id)
    invariant every member_id: Text {
      hears_if(old db, db, tx, member_id, wrote_one_of(old db, id, member_id, sources[..done]))
    }

    event: Event = if has_come { :came_in(source) } else { :left(source) }
    author_id = look_up.author_id(db.replies, id, source.reply)
    tell(edit db, edit tx, id, [author_id], :event(event))
  }
}

spec fn wrote_one_of(db: State, id: Str, member_id: Str, sources: [Source]) -> Bool {
  any source in sources {
    db.replies.row((id, source.reply))?.author_id == some(member_id)
  }
}

pub fn of_retraction(edit db: State, edit tx: Tx, id: Str, number: Int) {
  claim only_tells(old db, db, old tx, tx, id)
  spec is_alert = (old db).answers.row(id) is some(answer)
    and any step in answer.steps { step.content is :borrowed(source) and source.reply == number }
  claim every member_id: Text {
    hears_if(old db, db, tx, member_id, is_alert and is_concerned(old db, id, number, member_id))
  }

  published = (db.answers.get(id)?.steps else []).filter_map(step => step.source())
  steps = published.filter(source => source.reply == number)
  if not steps.is_empty() {
    alert(edit db, edit tx, id, number, :retracted(number, steps))
  }
}

// `was` is the reply as it was before the edit.
pub fn of_edit(edit db: State, edit tx: Tx, id: Str, number: Int, was: Reply) {
  claim only_tells(old db, db, old tx, tx, id)
  spec is_alert = warns_a_step(old db, id, number, was)
  claim every member_id: Text {
    hears_if(old db, db, tx, member_id, is_alert and is_concerned(old db, id, number, member_id))
  }

  claim is_alert or (identical(db, old db) and identical(tx, old tx))

  reply = db.replies.get((id, number)) else panic("a reply is never removed")
  published = (db.answers.get(id)?.steps else []).filter_map(step => step.source())
  steps = published.filter(source => {
    source.reply == number
      and versions.is_edited_out(reply, source.sentence)
      and not versions.is_edited_out(was, source.sentence)
  })

  if not steps.is_empty() {
    alert(edit db, edit tx, id, number, :edited(number, versions.latest(reply), steps))
  }
}

// Whether a published step has a warning that it didn't have while the reply was as it `was`.
pub spec fn warns_a_step(db: State, id: Str, number: Int, was: Reply) -> Bool {
  db.answers.row(id) is some(answer)
    and db.replies.row((id, number)) is some(reply)
    and any step in answer.steps {
      step.content is :borrowed(source)
        and source.reply == number
        and not versions.is_edited_out(was, source.sentence)
        and versions.is_edited_out(reply, source.sentence)
    }
}

// For a ruling that has just been made, replaced or lifted.
pub fn of_ruling(edit db: State, edit tx: Tx, sentence: SentenceKey) {
  claim only_tells(old db, db, old tx, tx, sentence.0)
  spec place = Source { reply: sentence.1, sentence: sentence.2 }
  spec is_alert = (old db).answers.row(sentence.0) is some(answer)
    and any step in answer.steps { step.content == :borrowed(place) }
  claim every member_id: Text {
    is_told_if(
      old db,
      db,
      tx,
      sentence.0,
      member_id,
      :event(:ruled(place, (old db).rulings.row(sentence))),
      is_alert and is_concerned(old db, sentence.0, sentence.1, member_id),
    )
  }

  (id, source) = (sentence.0, Source.at(sentence))
  if not answers.is_published(db, id, source) { return }
  alert(edit db, edit tx, id, source.reply, :ruled(source, db.rulings.get(sentence)))
}

// `number` is the reply that the step comes from.
pub spec fn is_concerned(db: State, id: Str, number: Int, member_id: Str) -> Bool {
  following.follows(db, member_id, id)
    or db.questions.row(id)?.asker_id == some(member_id)
    or db.replies.row((id, number))?.author_id == some(member_id)
}

pub spec fn hears_if(before: State, after: State, tx: Tx, member_id: Str, is_due: Bool) -> Bool {
  if is_due and member_id != tx.user_id {
    after.unread.serial(member_id) > before.unread.serial(member_id)
  } else {
    unread.is_same_for(before.unread, after.unread, member_id)
  }
}

fn alert(edit db: State, edit tx: Tx, id: Str, number: Int, event: Event) {
  claim only_tells(old db, db, old tx, tx, id)
  claim every member_id: Text {
    is_told_if(
      old db,
      db,
      tx,
      id,
      member_id,
      :event(event),
      is_concerned(old db, id, number, member_id),
    )
  }

  asker_id =
    db.questions.read(id, it => it.asker_id) else panic("a question that has replies stays")
  concerned = [asker_id, look_up.author_id(db.replies, id, number)]
  members = Set.of(following.followers(db, id) + concerned).keys()
  tell(edit db, edit tx, id, members, :event(event))
}

pub fn of_verdicts(edit db: State, edit tx: Tx, id: Str, complaints: [ComplaintKey]) {
  claim only_tells(old db, db, old tx, tx, id)
  claim every member_id: Text {
    hears_if(old db, db, tx, member_id, has_one_of(old db, member_id, complaints))
  }

  for done, key in complaints {
    invariant only_tells(old db, db, old tx, tx, id)
    invariant every member_id: Text {
      hears_if(old db, db, tx, member_id, has_one_of(old db, member_id, complaints[..done]))
    }

    owner = db.complaints.read(key, row => row.owner) else panic("a complaint is never removed")
    tell(edit db, edit tx, id, [owner], :event(:decided(key)))
  }
}

spec fn has_one_of(db: State, member_id: Str, complaints: [ComplaintKey]) -> Bool {
  any key in complaints { db.complaints.row(key)?.owner == some(member_id) }
}

// Whether they got this news if it concerns them and isn't their own act, and otherwise nothing.
spec fn is_told_if(
  before: State,
  after: State,
  tx: Tx,
  id: Str,
  member_id: Str,
  news: News,
  is_concerned: Bool,
) -> Bool {
  if is_concerned and member_id != tx.user_id {
    after.unread.serial(member_id) > before.unread.serial(member_id)
      and after.unread.ends_with(id, member_id, news)
  } else {
    unread.is_same_for(before.unread, after.unread, member_id)
  }
}

// What the mutations' own proofs need to know.
spec fn only_tells(before: State, after: State, old_tx: Tx, tx: Tx, id: Str) -> Bool {
  identical(after, State { ..before, unread: after.unread })
    and unread.has_only_gained(before.unread, after.unread, id, tx.user_id)
    and (tx.user_id, tx.role, tx.now) == (old_tx.user_id, old_tx.role, old_tx.now)
}

// Nobody is told of their own act.
fn tell(edit db: State, edit tx: Tx, id: Str, members: [Text], news: News) {
  claim only_tells(old db, db, old tx, tx, id)
  claim every member_id: Text {
    is_told_if(old db, db, tx, id, member_id, news, members.has(member_id))
  }

  for done, member_id in members {
    invariant only_tells(old db, db, old tx, tx, id)
    invariant every other: Text {
      is_told_if(old db, db, tx, id, other, news, members[..done].has(other))
    }

    if member_id == tx.user_id { continue }
    is_mail_due = db.unread.add(id, member_id, news, tx.now)
    if is_mail_due { news_mail.queue(db.mail_on, edit tx, id, member_id) }
  }
}
