// What's inside the private rows, for claims to speak of. None of this is built, so it can't show
// anyone anything.
import server/private_rows { Private }
import ./forum { Complaint, ComplaintKey, SentenceKey, Step }
import ./state { State }

pub spec fn opened<T: Copy>(stored: Private<T>) -> T? {
  stored.read(private_rows.read_as(stored.owner))
}

pub spec fn draft(db: State, id: Str) -> [Step] {
  stored = db.drafts.row(id) else return []
  opened(stored)?.steps else []
}

pub spec fn complaint(db: State, key: ComplaintKey) -> Complaint? {
  opened(try db.complaints.row(key))
}

// Whether this is an undecided complaint about that sentence.
pub spec fn is_waiting(db: State, key: ComplaintKey, sentence: SentenceKey) -> Bool {
  (key.question_id, key.reply, key.sentence) == sentence
    and complaint(db, key) is some(made)
    and made.decision is none
}
