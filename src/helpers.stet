// Each member's credit across the whole forum, and their own page.
import calls
import server/backend { User }
import ../share/tally { Tally }
import ./access
import ./account { Member }
import ./answers
import ./credit { Share }
import ./listings { Listing }
import ./state { State }
import ./steps { ShownStep }
import ./totals

// Gives everyone who has credit, with the most steps first.
export query ranking(_user: User, db: State) -> List<Tally> {
  claim succeeds and is_ranking(db, db.answers.entries().map(entry => entry.0), result)

  totals.tallies(db, db.answers.all().keys())
    .values()
    .sorted_by(tally => (-tally.steps, -tally.answers))
}

spec fn is_ranking(db: State, ids: [Text], ranked: [Tally]) -> Bool {
  (every tally in ranked { tally.steps > 0 and totals.is_total(db, ids, tally) })
    and (every member_id: Text {
      (every id in ids { totals.earned(db, id, member_id) == 0 })
        or any tally in ranked { tally.id == member_id }
    })
    and every i, a in ranked {
      every j, b in ranked { j <= i or (a.id != b.id and a.steps >= b.steps) }
    }
}

// A thread that someone has replied in. `steps` is what its answer has borrowed from them, whether
// or not that still counts.
pub data Contribution { key id: Text, title: Text, steps: List<ShownStep>, share: Share? }

pub data Profile {
  member: Member,
  credited_steps: Int,
  credited_answers: Int,
  question_count: Int,
  questions: List<Listing>,
  contributions: List<Contribution>,
  has_more: Bool,
}

// Each list has the newest `limit` threads, but the counts cover them all.
export query profile(_user: User, db: State, member_id: Text, limit: Size) -> Profile {
  if not db.names.has(member_id) { fail calls.not_found("There's no such member.") }
  asked = db.questions.all_with_key(it => it.asker, member_id).reversed().to_list()
  replied = db.replies.all_with_key(it => it.author, member_id).reversed().keys()
  helped =
    Set.of(replied.map(key => key.0)).keys().filter_map(id => contribution(db, member_id, id))
  Profile {
    member: account.member(db, member_id),
    credited_steps: helped.sum(it => it.share?.steps else 0),
    credited_answers: helped.count(it => it.share is not none),
    question_count: asked.size,
    questions: first(asked, limit).map(((id, question)) => listings.listing(db, id, question)),
    contributions: first(helped, limit),
    has_more: max(asked.size, helped.size) > limit,
  }
}

fn first<T>(items: [T], limit: Size) -> [T] { items[..min(limit, items.size)] }

// Gives none for the member's own question.
fn contribution(db: State, member_id: Str, id: Str) -> Contribution? {
  question = access.question(db, id)
  if question.asker_id == member_id { return none }
  answer = answers.procedure(db, id)
  Contribution {
    id,
    title: question.problem.title,
    steps: (answer?.steps else []).filter(step => step.author.id == member_id),
    share: (answer?.shares else []).first_where(share => share.helper.id == member_id),
  }
}
