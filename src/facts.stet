// What both the mutations and the rules that judge them ask of the tables. A slip here would get
// past both, so each function claims its answer from the rows themselves, and not from an index.
import ./forum { ComplaintKey, SentenceKey, Source }
import ./saved_rows
import ./state { State }

// Whether they have ever complained about this sentence.
pub fn has_complained(db: State, user_id: Str, sentence: SentenceKey) -> Bool {
  claim result == any key: ComplaintKey {
    (key.question_id, key.reply, key.sentence) == sentence
      and db.complaints.row(key)?.owner == some(user_id)
  }

  (id, reply, index) = sentence
  db.complaints.count_by(it => it.sentence_and_owner, (id, reply, index, user_id)) > 0
}

// Whether this thread's published answer has a sentence of theirs, even a retracted or struck one.
// It's asked for every case on the docket.
pub fn is_quoted(db: State, user_id: Str, id: Str) -> Bool {
  claim result
    == (db.answers.row(id) is some(answer) and any step in answer.steps {
      step.content is :borrowed(source)
        and db.replies.row((id, source.reply))?.author_id == some(user_id)
    })

  db.answers.get(id) is some(answer) and answer.steps.any(step => {
    step.source() is some(source)
      and db.replies.read((id, source.reply), reply => reply.author_id == user_id) == true
  })
}

// Whether this sentence is struck, or another of its reply that has exactly its words.
pub fn has_struck_words(db: State, id: Str, source: Source) -> Bool {
  claim result
    == (db.replies.row((id, source.reply)) is some(reply) and any key: SentenceKey {
      (key.0, key.1) == (id, source.reply)
        and db.rulings.row(key)?.is_struck == some(true)
        and reply.sentences.get(key.2)?.words == reply.sentences.get(source.sentence)?.words
    })

  db.rulings.keys_in(:under((id, source.reply))).any(key => {
    db.rulings.read(key, ruling => ruling.is_struck) == true
      and db.replies.read((id, source.reply), reply => {
        reply.sentences.get(key.2)?.words == reply.sentences.get(source.sentence)?.words
      }) == true
  })
}

// These three give what counts against a member's allowance.
pub fn recent_questions(db: State, user_id: Str, now: Moment) -> List<Text> {
  claim has_each_once(result) and every id: Text {
    result.has(id)
      == (db.questions.row(id) is some(asked)
        and asked.asker_id == user_id
        and now - asked.asked_at < 24h)
  }

  db.questions.all_with_key(it => it.asker, user_id).keys().filter(id => {
    db.questions.read(id, asked => now - asked.asked_at < 24h) == true
  })
}

pub fn recent_replies(db: State, user_id: Str, now: Moment) -> List<(Text, Int)> {
  claim has_each_once(result) and every key: (Text, Int) {
    result.has(key)
      == (db.replies.row(key) is some(reply)
        and reply.author_id == user_id
        and now - reply.posted_at < 24h)
  }

  db.replies.all_with_key(it => it.author, user_id).keys().filter(key => {
    db.replies.read(key, reply => now - reply.posted_at < 24h) == true
  })
}

pub fn complaints_waiting(db: State, user_id: Str) -> Int {
  spec counted = db.complaints.rows_with(it => it.waiting_owner, user_id)
  claim result == min(counted.size(), 1 << 50) and every key: ComplaintKey {
    counted.has(key)
      == (db.complaints.row(key)?.owner == some(user_id)
        and saved_rows.is_waiting(db, key, key.about()))
  }

  db.complaints.count_by(it => it.waiting_owner, user_id)
}

spec fn has_each_once<K: Equal>(keys: [K]) -> Bool {
  every i, a in keys {
    every j, b in keys { i == j or a != b }
  }
}
