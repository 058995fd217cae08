// Each member's credit across the whole forum, and their own page.
import calls
import server/backend { User }
import ../share/tally { Tally }
import ./access
import ./account { Member }
import ./answers
import ./credit { Share }
import ./listings { Listing }
import ./state { State }
import ./steps { ShownStep }
import ./totals

// Gives everyone who has credit, with the most steps first.
export query ranking(_user: User, db: State) -> List<Tally> {
  spec ids = totals.answered(db)
  claim succeeds and every tally in result { tally.steps > 0 and totals.is_total(db, ids, tally) }
  claim succeeds and every member_id: Text {
    (every id in ids { totals.earned(db, id, member_id) == 0 })
      or any tally in result { tally.id == member_id }
  }

  claim succeeds and every i, a in result {
    every j, b in result { j <= i or (a.id != b.id and a.steps >= b.steps) }
  }

  answered = db.answers.all().keys()
  prove answered == ids
  totals.tallies(db, answered).values().sorted_by(tally => (-tally.steps, -tally.answers))
}

// A thread that someone has replied in. `steps` is what its answer has borrowed from them, whether
// or not that still counts.
pub data Contribution { key id: Text, title: Text, steps: List<ShownStep>, share: Share? }

pub data Profile {
  member: Member,
  credited_steps: Int,
  credited_answers: Int,
  question_count: Int,
  questions: List<Listing>,
  contributions: List<Contribution>,
  has_more: Bool,
}

// Each list has the newest `limit` threads, but the counts cover them all.
export query profile(_user: User, db: State, member_id: Text, limit: Size) -> Profile {
  // It only looks in the threads that they've replied in, but the figures are the whole forum's.
  claim if succeeds {
    totals.is_total(db, totals.answered(db), Tally {
      id: member_id,
      name: "",
      steps: result.credited_steps,
      answers: result.credited_answers,
    })
  }

  if not db.names.has(member_id) { fail calls.not_found("There's no such member.") }
  asked = db.questions.all_with_key(it => it.asker, member_id).reversed().to_list()
  ids = threads_helped_in(db, member_id)
  helped = ids.map(id => contribution(db, member_id, id))
  proof totals.other_threads_add_nothing(db, member_id, ids)
  Profile {
    member: account.member(db, member_id),
    credited_steps: helped.sum(it => it.share?.steps else 0),
    credited_answers: helped.count(it => it.share is not none),
    question_count: asked.size,
    questions: first(asked, limit).map(((id, question)) => listings.listing(db, id, question)),
    contributions: first(helped, limit),
    has_more: max(asked.size, helped.size) > limit,
  }
}

fn first<T>(items: [T], limit: Size) -> [T] { items[..min(limit, items.size)] }

// The other people's threads that the member has replied in, with the newest first.
fn threads_helped_in(db: State, member_id: Str) -> List<Text> {
  claim if succeeds { totals.has_no_id_twice(result) }
  claim if succeeds {
    every id: Text { totals.earned(db, id, member_id) == 0 or result.has(id) }
  }

  replied = db.replies.all_with_key(it => it.author, member_id).reversed().keys()
  prove every id: Text {
    totals.earned(db, id, member_id) == 0 or any key: (Text, Int) {
      key.0 == id and db.replies.row(key)?.author_id == some(member_id)
    }
  }

  prove every key: (Text, Int) {
    if db.replies.row(key)?.author_id == some(member_id) { replied.has(key) }
  }

  ids = Set.of(replied.map(key => key.0)).keys()
  prove every key in replied { ids.has(key.0) }
  ids.filter(id => db.questions.get(id)?.asker_id != member_id)
}

fn contribution(db: State, member_id: Str, id: Str) -> Contribution {
  claim if succeeds {
    (result.share?.steps else 0) == totals.earned(db, id, member_id)
  }

  claim if succeeds {
    (result.share is not none) == (totals.earned(db, id, member_id) > 0)
  }

  answer = answers.procedure(db, id)
  Contribution {
    id,
    title: access.question(db, id).problem.title,
    steps: (answer?.steps else []).filter(step => step.author.id == member_id),
    share: (answer?.shares else []).first_where(share => share.helper.id == member_id),
  }
}
