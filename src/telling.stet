// Who is told what. A mutation calls one of these once it has made its own edits, so the news is
// saved along with them. Each `id` is the question's.
import server/backend { Tx }
import ./access
import ./answers
import ./following
import ./forum { ComplaintKey, SentenceKey, Source, Step }
import ./news_mail
import ./state { State }
import ./unread { AnswerChange, Event, News }

pub fn of_reply(edit db: State, edit tx: Tx, id: Str, number: Int) {
  followers = following.followers(db, id)
  tell(edit db, edit tx, id, followers, :reply(number))
}

// `was` is the steps that were published before, which is none of them if there was no answer.
pub fn of_answer(edit db: State, edit tx: Tx, id: Str, was: [Step]) {
  steps = db.answers.get(id)?.steps else []
  if steps.map(step => step.content) == was.map(step => step.content) { return }
  change: AnswerChange = if was.is_empty() {
    :published
  } else if steps.is_empty() {
    :withdrawn
  } else {
    :revised
  }

  followers = following.followers(db, id)
  tell(edit db, edit tx, id, followers, :event(:answer(change)))

  for source in only_in(steps, was) { tell_author(edit db, edit tx, id, source, :came_in(source)) }
  for source in only_in(was, steps) { tell_author(edit db, edit tx, id, source, :left(source)) }
}

fn only_in(these: [Step], those: [Step]) -> List<Source> {
  these
    .filter_map(step => step.source())
    .filter(source => { not those.any(step => step.source() == source) })
}

fn tell_author(edit db: State, edit tx: Tx, id: Str, source: Source, event: Event) {
  author_id = author_of(db, id, source.reply)
  tell(edit db, edit tx, id, [author_id], :event(event))
}

pub fn of_retraction(edit db: State, edit tx: Tx, id: Str, number: Int) {
  published = (db.answers.get(id)?.steps else []).filter_map(step => step.source())
  steps = published.filter(source => source.reply == number)
  if not steps.is_empty() {
    alert(edit db, edit tx, id, number, :retracted(number, steps))
  }
}

// For a ruling that has just been made, replaced or lifted.
pub fn of_ruling(edit db: State, edit tx: Tx, sentence: SentenceKey) {
  (id, source) = (sentence.0, Source.at(sentence))
  if not answers.is_published(db, id, source) { return }
  alert(edit db, edit tx, id, source.reply, :ruled(source, db.rulings.get(sentence)))
}

// `number` is the reply that the step comes from.
fn alert(edit db: State, edit tx: Tx, id: Str, number: Int, event: Event) {
  concerned = [access.question(db, id).asker_id, author_of(db, id, number)]
  members = Set.of(following.followers(db, id) + concerned).keys()
  tell(edit db, edit tx, id, members, :event(event))
}

pub fn of_verdicts(edit db: State, edit tx: Tx, complaints: [ComplaintKey]) {
  for key in complaints {
    owner = db.complaints.read(key, row => row.owner) else panic("a complaint is never removed")
    tell(edit db, edit tx, key.question_id, [owner], :event(:decided(key)))
  }
}

fn author_of(db: State, id: Str, number: Int) -> Text {
  db.replies.read((id, number), reply => reply.author_id) else panic("a reply is never removed")
}

// Nobody is told of their own act.
fn tell(edit db: State, edit tx: Tx, id: Str, members: [Text], news: News) {
  for member_id in members {
    if member_id == tx.user_id { continue }
    is_mail_due = db.unread.add(id, member_id, news, tx.now)
    if is_mail_due { news_mail.queue(db.mail_on, edit tx, id, member_id) }
  }
}
