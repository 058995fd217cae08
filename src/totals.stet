// Adds up each member's credit across the threads. The claims count it afresh from the saved rows.
import ../share/tally { Tally }
import ./account { Member }
import ./answers
import ./credit { Share }
import ./forum { Step }
import ./state { State }

// How many steps of this thread's answer the member has credit for.
pub spec fn earned(db: State, id: Str, member_id: Str) -> Int {
  answer = db.answers.row(id) else return 0
  answer.steps.count(step => earns(db, id, member_id, step))
}

spec fn earns(db: State, id: Str, member_id: Str, step: Step) -> Bool {
  step.content is :borrowed(source)
    and db.replies.row((id, source.reply)) is some(reply)
    and reply.author_id == member_id
    and reply.retraction is none
    and db.rulings.row((id, source.reply, source.sentence))?.is_struck != some(true)
    and db.questions.row(id)?.asker_id != some(member_id)
}

pub fn shares_in(db: State, id: Str) -> List<Share> {
  claim credit.has_nobody_twice(result)
  claim every share in result {
    share.steps == earned(db, id, share.helper.id) and share.steps > 0
  }

  claim every member_id: Text {
    earned(db, id, member_id) == 0 or any share in result { share.helper.id == member_id }
  }

  answers.procedure(db, id)?.shares else []
}

pub spec fn answered(db: State) -> [Text] { db.answers.entries().map(entry => entry.0) }

pub spec fn is_total(db: State, ids: [Text], tally: Tally) -> Bool {
  tally.steps == ids.sum(id => earned(db, id, tally.id))
    and tally.answers == ids.count(id => earned(db, id, tally.id) > 0)
}

// The credit of everyone who has any in these threads, under their ids.
pub fn tallies(db: State, ids: [Text]) -> Map<Text, Tally> {
  claim are_totals(db, ids, result)

  var found = Map<Text, Tally>()
  for done, id in ids {
    invariant are_totals(db, ids[..done], found)

    add_shares(edit found, shares_in(db, id))
  }

  found
}

spec fn are_totals(db: State, ids: [Text], found: Map<Text, Tally>) -> Bool {
  every member_id: Text {
    match found.get(member_id) {
      some(tally) => tally.id == member_id and tally.steps > 0 and is_total(db, ids, tally)
      none => every id in ids { earned(db, id, member_id) == 0 }
    }
  }
}

fn add_shares(edit found: Map<Text, Tally>, shares: [Share]) {
  proved require credit.has_nobody_twice(shares)
  claim are_added(shares, old found, found)

  for done, share in shares {
    invariant are_added(shares[..done], old found, found)

    Member { id, name } = share.helper
    edit tally = found.get_or_insert(id, Tally { id, name })
    tally.steps += share.steps
    tally.answers += 1
  }
}

spec fn are_added(shares: [Share], before: Map<Text, Tally>, after: Map<Text, Tally>) -> Bool {
  (every share in shares {
    was = before.get(share.helper.id) else Tally { id: share.helper.id, name: share.helper.name }
    after.get(share.helper.id) is some(tally)
      and tally.id == was.id
      and tally.steps == was.steps + share.steps
      and tally.answers == was.answers + 1
  })
    and every member_id: Text {
      (any share in shares { share.helper.id == member_id })
        or after.get(member_id) == before.get(member_id)
    }
}

pub spec fn has_no_id_twice(ids: [Text]) -> Bool {
  every i, a in ids {
    every j, b in ids { i == j or a != b }
  }
}

pub proof fn other_threads_add_nothing(db: State, member_id: Str, ids: [Text]) {
  require has_no_id_twice(ids)
  require every id: Text { earned(db, id, member_id) == 0 or ids.has(id) }
  claim ids.sum(id => earned(db, id, member_id))
    == answered(db).sum(id => earned(db, id, member_id))
  claim ids.count(id => earned(db, id, member_id) > 0)
    == answered(db).count(id => earned(db, id, member_id) > 0)

  same_totals(ids, answered(db), id => earned(db, id, member_id))
}

proof fn same_totals(a: [Text], b: [Text], amount: fn(Text) -> Int) {
  require has_no_id_twice(a) and has_no_id_twice(b)
  require every id: Text { amount(id) == 0 or a.has(id) == b.has(id) }
  claim a.sum(amount) == b.sum(amount)
  claim a.count(id => amount(id) > 0) == b.count(id => amount(id) > 0)

  if a.is_empty() { return }
  if b.find(a[0]) is some(at) {
    same_totals(a[1..], b.without(at), amount)
  } else {
    same_totals(a[1..], b, amount)
  }
}
