// Reads the part of a reply that a step, a ruling or news points to. That place was checked when it
// was saved, so nothing here is refused. Unlike `access.reply`, these don't copy the whole reply.
// Each `id` is the question's.
import ./forum { Retraction, Source }
import ./state { Replies }
import ./versions

// A sentence, and what has become of it.
pub data Found { words: Text, author_id: Text, retraction: Retraction?, is_edited_out: Bool }

pub fn sentence(replies: Replies, id: Str, source: Source) -> Found {
  replies.read((id, source.reply), reply => Found {
    words: (reply.sentences.get(source.sentence) else panic("an edit removes no sentence")).words,
    author_id: reply.author_id,
    retraction: reply.retraction,
    is_edited_out: versions.is_edited_out(reply, source.sentence),
  }) else panic("a reply is never removed")
}

pub fn author_id(replies: Replies, id: Str, number: Int) -> Text {
  replies.read((id, number), reply => reply.author_id) else panic("a reply is never removed")
}

pub fn retraction(replies: Replies, id: Str, number: Int) -> Retraction {
  replies.read((id, number), reply => reply.retraction else panic("a retraction is final"))
    else panic("a reply is never removed")
}
