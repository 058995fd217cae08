// A question with its replies, and posting and retracting those.
import calls
import server/backend { Tx, User }
import ../share/pages
import ../share/sentences
import ./access
import ./account { Member }
import ./allowance
import ./answers { Procedure }
import ./complaints
import ./edits
import ./facts
import ./following
import ./forum { Problem, Reason, Reply, ReplyText, Retraction, Source }
import ./roles { Role }
import ./state { State }
import ./telling
import ./versions { Piece }

pub data Post {
  key number: Int,
  author: Member,
  posted_at: Moment,
  version: Int,  // how many times it has been edited
  sentences: List<Piece>,
  retraction: Retraction?,
  may_retract: Bool,

  // The page compares this with the time. If `get` took that, every open thread would poll.
  may_edit_until: Moment?,
}

pub type Posts = List<Post>
  where it.size <= pages.max_replies and it.sum(post => post.sentences.size) <= pages.max_sentences

pub data Thread {
  id: Text,
  problem: Problem,
  asker: Member,
  asked_at: Moment,
  is_edited: Bool,
  is_mine: Bool,
  is_followed: Bool,
  answer: Procedure?,
  complained_of: List<Source>,  // Only the reader's own complaints, and only those that wait.
  reply_count: Int,
  posts: Posts,  // one page of the replies
}

// Gives the page of replies that has the one whose number is `showing`.
export query get(user: User, db: State, id: Text, showing: Int = 1) -> Thread {
  question = access.question(db, id)
  Thread {
    id,
    problem: question.problem,
    asker: account.member(db, question.asker_id),
    asked_at: question.asked_at,
    is_edited: question.is_edited,
    is_mine: access.is_asker(user, question),
    is_followed: following.is_followed(db, user, id),
    answer: answers.procedure(db, id),
    complained_of: complaints.waiting_in(db, user, id),
    reply_count: db.replies.count_under(id),
    posts: page_with(db, id, showing).map(((number, reply)) => Post {
      number,
      author: account.member(db, reply.author_id),
      posted_at: reply.posted_at,
      version: versions.latest(reply),
      sentences: versions.pieces_of(reply, versions.latest(reply)),
      retraction: reply.retraction,
      may_retract: access.is_author(user, reply) and reply.retraction is none,
      may_edit_until: edits.deadline(user, reply),
    }),
  }
}

// Each page takes as many replies as fit. A number that's past the end gets the last page.
fn page_with(db: State, id: Str, wanted: Int) -> List<(Int, Reply)> {
  var page = List<(Int, Reply)>(), sentence_count = 0
  for row in db.replies.all().under(id) {
    (number, reply) = (row.key().1, row.value())
    size = versions.sentences_of(reply, versions.latest(reply)).size
    sentence_count += size
    if page.size == pages.max_replies or sentence_count > pages.max_sentences {
      if number > wanted { break }
      page.clear()
      sentence_count = size
    }

    page.push((number, reply))
  }

  page
}

// As a claim on `get` itself, this would stop privacy.stet's proof from looking inside that.
pub proof fn thread_has_the_answer(user: User, db: State, id: Text, showing: Int) {
  claim if get(user, db, id, showing: showing) returns thread {
    answers.is_the_answer(db, id, thread.answer)
  }
}

// Returns the reply's number in its thread.
export mutation reply(user: User, edit db: State, edit tx: Tx, id: Text, text: ReplyText) -> Int {
  spec has_room = user.role >= Role.moderator.rank()
    or facts.recent_replies(old db, user.id, (old tx).now).size < 50
  claim succeeds == (db.questions.row(id) is not none and has_room)

  // It's saved in the pieces that the preview showed, since that calls `split` too.
  claim if succeeds {
    db.replies.row((id, result))
      == some(Reply { author_id: user.id, posted_at: tx.now, sentences: sentences.split(text) })
  }

  _ = access.question(db, id)
  allowance.check_reply(db, user, tx.now)
  number = db.replies.count_under(id) + 1
  db.replies.insert((id, number), Reply {
    author_id: user.id,
    posted_at: tx.now,
    sentences: sentences.split(text),
  })

  telling.of_reply(edit db, edit tx, id, number)
  number
}

// This takes back every version of the reply, and only its author can add one, so it needs no
// `Seen`.
export mutation retract(
  user: User,
  edit db: State,
  edit tx: Tx,
  id: Text,
  number: Int,
  reason: Reason,
) {
  // Nothing can stop its author, even once the reply is in an answer.
  spec was = (old db).replies.row((id, number))
  claim succeeds == (was?.author_id == some(user.id) and was?.retraction is none)
  claim if succeeds {
    db.replies.row((id, number))?.retraction?.reason == some(reason)
  }

  claim db.replies.differs_only_at(old db.replies, (id, number))

  var own = access.own_reply(db, user, id, number, "retract")
  if own.retraction is not none { fail calls.invalid("You've already retracted this reply.") }
  own.retraction = Retraction { reason, retracted_at: tx.now }
  db.replies.put((id, number), own)
  telling.of_retraction(edit db, edit tx, id, number)
}
