// Turns saved steps into what a reader sees. A borrowed step is saved as just the place of its
// sentence, so its wording, its author and its warning all come from the reply.
import ./account { Member }
import ./facts
import ./forum { Retraction, Ruling, Source, Step }
import ./look_up
import ./rules
import ./state { State }
import ./versions

// `source` is none for a step that the asker added.
pub data ShownStep {
  key id: Text,
  words: Text,
  author: Member,
  source: Source? = none,
  retraction: Retraction? = none,
  ruling: ShownRuling? = none,
  is_edited_out: Bool = false,  // whether an edit has taken it, or a copy of it, out of its reply
}

pub fn ShownStep.is_struck(self) -> Bool { @ruling?.is_struck == true }

pub data ShownRuling { is_struck: Bool, note: Text, moderator: Member, ruled_at: Moment }

pub fn show_ruling(db: State, ruling: Ruling) -> ShownRuling {
  Ruling { is_struck, note, moderator_id, ruled_at } = ruling
  ShownRuling { is_struck, note, moderator: account.member(db, moderator_id), ruled_at }
}

// A borrowed step has its sentence's exact words and author, and carries a retraction or a ruling
// just when there is one. It says whether it has been edited out. An added step is under the
// asker's name, and can't pass for borrowed.
spec fn is_faithful(db: State, id: Str, asker_id: Str, step: Step, shown: ShownStep) -> Bool {
  match step.content {
    :added(text) => shown.words == text
      and shown.author.id == asker_id
      and shown.source is none
      and shown.retraction is none
      and shown.ruling is none
      and not shown.is_edited_out
    :borrowed(source) => db.replies.row((id, source.reply)) is some(reply)
      and reply.sentences.get(source.sentence)?.words == some(shown.words)
      and shown.author.id == reply.author_id
      and shown.author.name == (db.names.row(reply.author_id) else "")
      and shown.source == some(source)
      and shown.retraction == reply.retraction
      and shown.is_edited_out != rules.is_in_latest_text(reply, source.sentence)
      and shown.ruling?.is_struck == db.rulings.row((id, source.reply, source.sentence))?.is_struck
      and shown.ruling?.note == db.rulings.row((id, source.reply, source.sentence))?.note
  }
}

pub spec fn are_faithful(
  db: State,
  id: Str,
  asker_id: Str,
  saved: [Step],
  shown: [ShownStep],
) -> Bool {
  shown.size == saved.size
    and every i in 0..saved.size { is_faithful(db, id, asker_id, saved[i], shown[i]) }
}

// `id` is the question's.
pub fn show_all(db: State, id: Str, asker_id: Str, saved: [Step]) -> List<ShownStep> {
  claim are_faithful(db, id, asker_id, saved, result)

  saved.map(step => show(db, id, asker_id, step))
}

pub fn show(db: State, id: Str, asker_id: Str, step: Step) -> ShownStep {
  claim is_faithful(db, id, asker_id, step, result)

  match step.content {
    :added(text) => ShownStep { id: step.id, words: text, author: account.member(db, asker_id) }
    :borrowed(source) => {
      found = look_up.sentence(db.replies, id, source)
      ShownStep {
        id: step.id,
        words: found.words,
        author: account.member(db, found.author_id),
        source,
        retraction: found.retraction,
        ruling: db.rulings.get(source.key(id)).map(ruling => show_ruling(db, ruling)),
        is_edited_out: found.is_edited_out,
      }
    }
  }
}

// Says why a sentence can't be put in an answer, or gives none if it can.
pub fn borrowing_refusal(db: State, id: Str, source: Source) -> Str? {
  reply = db.replies.get((id, source.reply)) else return "There's no such reply."
  if reply.sentences.get(source.sentence) is none { return "There's no such sentence." }
  if reply.retraction is not none { return "Its author has retracted that reply." }
  if versions.is_edited_out(reply, source.sentence) {
    return "Its author has since edited the reply, and may have changed that sentence."
  }

  if is_struck(db, id, source) { return "A moderator has struck that sentence." }
  if facts.has_struck_words(db, id, source) {
    return "A moderator has struck those words in that reply."
  }

  none
}

pub fn is_struck(db: State, id: Str, source: Source) -> Bool {
  db.rulings.get(source.key(id))?.is_struck == true
}
