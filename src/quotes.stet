// A sentence as it's shown away from its reply, in news, a complaint or a case.
import ./access
import ./account { Member }
import ./forum { SentenceKey, Source }
import ./look_up
import ./state { Replies, State }

pub data Quote { key source: Source, words: Text, is_edited_out: Bool }

// `id` is the question's.
pub fn quote(replies: Replies, id: Str, source: Source) -> Quote {
  found = look_up.sentence(replies, id, source)
  Quote { source, words: found.words, is_edited_out: found.is_edited_out }
}

// A quote with who wrote it and where, for a screen that isn't about one thread. It has a Quote's
// fields and not a Quote, since open tabs are refused once the names that they're sent change.
pub data Citation {
  question_id: Text,
  title: Text,
  source: Source,
  words: Text,
  author: Member,
  is_edited_out: Bool = false,
}

pub fn Citation.key(self) -> SentenceKey { @source.key(@question_id) }

pub fn citation(db: State, sentence: SentenceKey) -> Citation {
  id = sentence.0
  Quote { source, words, is_edited_out } = quote(db.replies, id, Source.at(sentence))
  title = access.question(db, id).problem.title
  author = account.member(db, look_up.author_id(db.replies, id, source.reply))
  Citation { question_id: id, title, source, words, author, is_edited_out }
}
