// Asking a question, and editing or deleting it.
import calls { Edit, Seen }
import server/backend { Tx, User }
import ./access
import ./allowance
import ./facts
import ./forum { Problem, Question }
import ./news_mail
import ./roles { Role }
import ./state { State }

// Returns the new question's id.
export mutation ask(user: User, edit db: State, edit tx: Tx, problem: Problem) -> Text {
  claim succeeds
    == (user.role >= Role.moderator.rank()
      or facts.recent_questions(old db, user.id, tx.now).size < 10)

  allowance.check_question(db, user, tx.now)
  id = tx.new_id()
  db.questions.insert(id, Question { asker_id: user.id, asked_at: tx.now, problem })
  id
}

export query to_edit(user: User, db: State, id: Text) -> Problem {
  access.own_question(db, user, id).problem
}

export mutation update(user: User, edit db: State, id: Text, change: Edit<Problem>) -> Problem {
  saved = access.own_question(db, user, id)
  problem = change.over(saved.problem)
  if problem != saved.problem {
    db.questions.put(id, Question { ..saved, problem, is_edited: true })
  }

  problem
}

export mutation delete(user: User, edit db: State, edit tx: Tx, id: Text, seen: Seen<Problem>) {
  seen.check_unchanged(access.own_question(db, user, id).problem)
  if db.replies.count_under(id) > 0 {
    fail calls.invalid("Someone has replied, so the question has to stay.")
  }

  db.answers.remove(id)
  db.drafts.remove(id)
  db.questions.remove(id)
  _ = db.following.remove_range(:under(id))
  for key in db.unread.entries.keys_in(:under(id)) { news_mail.cancel(edit tx, id, key.1) }
  db.unread.forget_thread(id)
}
