// Editing a reply.
import calls
import unicode
import server/backend { Tx, User }
import ../share/sentences
import ./access
import ./forum { Reply, ReplyText, Turn }
import ./state { State }
import ./telling
import ./versions

const max_edits = 3
const time_to_edit = 24h

// When it will be too late for this user to edit the reply, or none if they never may.
pub fn deadline(user: User, reply: Reply) -> Moment? {
  if not access.is_author(user, reply) or lasting_refusal(reply) is not none { return none }
  reply.posted_at + time_to_edit
}

fn lasting_refusal(reply: Reply) -> Str? {
  if reply.retraction is not none { return "You've retracted this reply, so it can't be edited." }
  if reply.edits.size >= max_edits { return "A reply can only be edited three times." }
  none
}

// `version` is the one that the form was opened with. A `calls.Edit` compares texts, so it would
// miss an edit that has been undone.
export mutation save(
  user: User,
  edit db: State,
  edit tx: Tx,
  id: Text,
  number: Int,
  version: Int,
  text: ReplyText,
) {
  // Nothing else has a say, so a refusal can't give away a draft or a complaint.
  spec was = (old db).replies.row((id, number))
  claim succeeds == (was is some(reply) and may_edit(reply, user.id, version, (old tx).now))
  claim if succeeds {
    was is some(reply)
      and db.replies.row((id, number)) is some(saved)
      and is_edit(reply, saved, text)
  }

  // No published step gains a warning unless its readers hear. Any other edit is no news, and
  // queues no mail.
  claim every member_id: Text {
    telling.hears_if(
      old db,
      db,
      old tx,
      member_id,
      gains_warning(old db, db, id, number) and telling.is_concerned(db, id, number, member_id),
    )
  }

  claim gains_warning(old db, db, id, number)
    or (identical(db.unread, old db.unread) and identical(tx, old tx))
  claim db.replies.differs_only_at(old db.replies, (id, number))
  claim identical(db, State { ..old db, replies: db.replies, unread: db.unread })

  own = access.own_reply(db, user, id, number, "edit")
  if lasting_refusal(own) is some(reason) { fail calls.invalid(reason) }
  if tx.now - own.posted_at >= time_to_edit {
    fail calls.invalid("A reply can only be edited in its first 24 hours.")
  }

  if version != versions.latest(own) {
    fail calls.invalid(
      "This reply has been edited since you opened the form. "
        + "To edit it as it is now, press Cancel and then Edit."
    )
  }

  // This compares texts and not pieces, since the reply may have been cut by an older rule.
  if unicode.trim(text) == versions.latest_text(own) { return }
  var edited = copy own
  versions.add(edit edited, sentences.split(text), next_turn(db, id))
  db.replies.put((id, number), edited)
  telling.of_edit(edit db, edit tx, id, number, own)
}

spec fn may_edit(reply: Reply, user_id: Str, version: Int, now: Moment) -> Bool {
  reply.author_id == user_id
    and now - reply.posted_at < 24h
    and reply.retraction is none
    and reply.edits.size < 3
    and reply.edits.size == version
}

spec fn gains_warning(before: State, after: State, id: Str, number: Int) -> Bool {
  before.replies.row((id, number)) is some(was) and telling.warns_a_step(after, id, number, was)
}

// The same text changes nothing. Any other is saved in the pieces that the preview showed.
spec fn is_edit(was: Reply, saved: Reply, text: Str) -> Bool {
  if unicode.trim(text) == versions.latest_text(was) { return saved == was }
  saved.edits.size == was.edits.size + 1
    and versions.sentences_of(saved, saved.edits.size) == sentences.split(text)
}

// A thread may be too long to copy, so this reads just the turns.
fn next_turn(db: State, id: Str) -> Turn {
  claim every key: (Text, Int) {
    if key.0 == id and db.replies.row(key) is some(reply) {
      every turn in versions.turns(reply, key.1) { turn < result }
    }
  }

  turns = db.replies.all().under(id).keys().flat_map(key => {
    db.replies.read(key, reply => versions.turns(reply, key.1)) else panic("it was just found")
  })

  (number, edits) = turns.max() else panic("the thread has the reply that's being edited")
  (number, edits + 1)
}
