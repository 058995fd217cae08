// A sentence as it's shown away from its reply, in news, a complaint or a case.
import ./access
import ./account { Member }
import ./forum { SentenceKey, Source }
import ./state { Replies, State }
import ./versions

pub data Quote { key source: Source, words: Text, is_edited_out: Bool }

// `id` is the question's.
pub fn quote(replies: Replies, id: Str, source: Source) -> Quote {
  replies.read((id, source.reply), reply => Quote {
    source,
    words: reply.sentences[source.sentence].words,
    is_edited_out: versions.is_edited_out(reply, source.sentence),
  }) else panic("a reply is never removed")
}

// A quote with who wrote it and where, for a screen that isn't about one thread. It has a Quote's
// fields and not a Quote, since open tabs are refused once the names that they're sent change.
pub data Citation {
  question_id: Text,
  title: Text,
  source: Source,
  words: Text,
  author: Member,
  is_edited_out: Bool = false,
}

pub fn Citation.key(self) -> SentenceKey { @source.key(@question_id) }

pub fn citation(db: State, sentence: SentenceKey) -> Citation {
  id = sentence.0
  Quote { source, words, is_edited_out } = quote(db.replies, id, Source.at(sentence))
  title = access.question(db, id).problem.title
  author = account.member(db, access.reply(db, id, source.reply).author_id)
  Citation { question_id: id, title, source, words, author, is_edited_out }
}
