// The ids of a thread's replies and sentences, and the links that lead to them.
import ../../src/forum { Source }
import ../../src/threads { Thread }

pub fn reply_id(number: Int) -> HtmlName { "reply-{number}" }
pub fn sentence_id(source: Source) -> HtmlName { "sentence-{source.reply}-{source.sentence}" }

// A sentence that's edited out isn't drawn any more, so its link leads to its reply.
fn target_of(source: Source, is_edited_out: Bool) -> HtmlName {
  if is_edited_out { reply_id(source.reply) } else { sentence_id(source) }
}

pub fn to_reply(question_id: Str, number: Int) -> Href {
  into_thread(question_id, number, reply_id(number))
}

pub fn to_sentence(question_id: Str, source: Source, is_edited_out: Bool) -> Href {
  into_thread(question_id, source.reply, target_of(source, is_edited_out))
}

// `reply` chooses the page of replies.
fn into_thread(question_id: Str, reply: Int, target: Str) -> Href {
  "/questions/{question_id}?reply={reply}#{target}"
}

// This stays on the screen that it's on, which may be the thread or its workbench.
pub fn to_sentence_here(thread: Thread, source: Source, is_edited_out: Bool) -> Href {
  target = target_of(source, is_edited_out)
  if is_on_page(thread, source.reply) { "#{target}" } else { "?reply={source.reply}#{target}" }
}

pub fn is_on_page(thread: Thread, reply: Int) -> Bool {
  thread.posts.any(post => post.number == reply)
}
