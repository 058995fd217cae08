// What moderators do about complaints. All the complaints about one sentence make one case.
import calls { Seen }
import server/backend { Tx, User }
import server/private_rows { Private }
import ../share/pages
import ./access
import ./account { Member }
import ./answers
import ./forum { Complaint, ComplaintKey, Decision, Reason, Ruling, SentenceKey, Source, Verdict }
import ./quotes { Citation }
import ./rules
import ./saved_rows
import ./state { Complaints, State }
import ./steps { ShownRuling, ShownStep }
import ./telling
import ./totals
import ./versions { Piece }

pub data Objection { key id: Text, by: Member, reason: Text, made_at: Moment }

pub data Neighbor { key number: Int, step: ShownStep, is_disputed: Bool }

// All that a decision rests on. `reply` is the context that the sentence came from, and `steps` is
// the one that it's in now, which is empty if the asker has taken it out.
pub data Case {
  about: Citation,
  asker: Member,
  objections: List<Objection>,
  reply: List<Piece>,       // the last version that had the sentence
  is_edited: Bool = false,  // whether that isn't the one that was posted
  steps: List<Neighbor>,
  ruling: ShownRuling?,
}

pub type Cases = List<Case> where it.size <= pages.max_cases

pub data Standing { about: Citation, ruling: ShownRuling }

pub data Docket {
  cases: Cases,
  earlier: Size = 0,  // how many cases come before those
  later: Size = 0,

  // Whether this moderator has a part in a waiting case. A count would show them which, by whether
  // it rose when they complained about a sentence themselves.
  needs_another: Bool,
  rulings: List<Standing>,
}

// Gives the case that has waited longest first, and the newest ruling first.
export query docket(user: User, db: State, skip: Size = 0) -> Docket {
  access.check_moderator(user)
  waiting = waiting_sentences(db)
  mine = waiting.filter(sentence => access.may_rule(db, user, sentence))
  var rulings = db.rulings.all().to_list()
  rulings.retain(((sentence, _)) => access.may_rule(db, user, sentence))
  rulings.sort_by(((_, ruling)) => -ruling.ruled_at.ms())
  page = pages.page_of(mine, skip, pages.max_cases)
  Docket {
    cases: page.items.map(sentence => case_about(db, user, sentence)),
    earlier: page.earlier,
    later: page.later,
    needs_another: mine.size < waiting.size,
    rulings: rulings.map(((sentence, ruling)) => standing(db, sentence, ruling)),
  }
}

// How many cases the user could decide, which is 0 unless they're a moderator.
export query waiting_count(user: User, db: State) -> Int {
  waiting_sentences(db).count(sentence => access.may_rule(db, user, sentence))
}

fn waiting_sentences(db: State) -> List<SentenceKey> {
  var found = Set<SentenceKey>()
  for key in db.complaints.all_by(it => it.waiting).keys().sorted() { found.add(key.about()) }
  found.keys()
}

fn waiting_keys(db: State, sentence: SentenceKey) -> List<ComplaintKey> {
  claim every key: ComplaintKey { result.has(key) == saved_rows.is_waiting(db, key, sentence) }

  db.complaints.all_with_key(it => it.waiting, sentence).keys()
}

fn case_about(db: State, user: User, sentence: SentenceKey) -> Case {
  (id, number, index) = sentence
  reply = access.reply(db, id, number)
  version = versions.last_with(reply, index)
  asker_id = access.question(db, id).asker_id
  answer = answers.procedure(db, id)?.steps else []
  Case {
    about: quotes.citation(db, sentence),
    asker: account.member(db, asker_id),
    objections: waiting_keys(db, sentence).filter_map(key => {
      (owner, complaint) = try access.complaint(db, user, key)
      by = account.member(db, owner)
      Objection { id: key.id, by, reason: complaint.reason, made_at: complaint.made_at }
    }),
    reply: versions.pieces_of(reply, version),
    is_edited: version > 0,
    steps: neighbors(answer, Source.at(sentence)),
    ruling: db.rulings.get(sentence).map(ruling => steps.show_ruling(db, ruling)),
  }
}

// The disputed step, with the two before it and the two after.
fn neighbors(answer: [ShownStep], source: Source) -> List<Neighbor> {
  at = answer.find_where(step => step.source == source) else return []
  var found = List<Neighbor>()
  for index in max(0, Int(at) - 2)..min(answer.size, at + 3) {
    found.push(Neighbor { number: index + 1, step: answer[index], is_disputed: index == at })
  }

  found
}

fn standing(db: State, sentence: SentenceKey, ruling: Ruling) -> Standing {
  Standing { about: quotes.citation(db, sentence), ruling: steps.show_ruling(db, ruling) }
}

// Answers every complaint in the case. Unless they're dismissed, `note` is also shown on the step,
// in place of any earlier one.
export mutation decide(
  user: User,
  edit db: State,
  edit tx: Tx,
  seen: Seen<Case>,
  verdict: Verdict,
  note: Reason,
) {
  spec about = seen.value.about
  spec disputed = (about.question_id, about.source.reply, about.source.sentence)
  spec given = Decision { verdict, note, moderator_id: user.id, decided_at: (old tx).now }

  // The step shows the verdict and the note that were given, and no other step is touched.
  claim if succeeds {
    db.rulings.row(disputed)
      == if verdict is :dismissed {
        (old db).rulings.row(disputed)
      } else {
        some(rules.ruling_for(given))
      }
  }

  claim db.rulings.differs_only_at(old db.rulings, disputed)

  claim if succeeds { is_case_closed(old db, db, disputed, given) }
  claim if succeeds { has_nothing_to_gain(old db, db, about.question_id, user.id) }

  sentence = seen.value.about.key()
  access.check_may_rule(db, user, sentence)
  keys = waiting_keys(db, sentence)
  if keys.is_empty() { fail calls.invalid("That has already been decided.") }
  seen.check_unchanged(case_about(db, user, sentence))

  decision = Decision { verdict, note, moderator_id: user.id, decided_at: tx.now }
  rows = keys.map(key => decided(db, user, sentence, key, decision))
  prove every i, key in keys { rows[i].0 == key }
  prove every row in rows {
    saved_rows.is_waiting(db, row.0, sentence)
      and some(row.1.owner) == db.complaints.row(row.0)?.owner
      and saved_rows.opened(row.1) == with_decision(db, row.0, decision)
  }

  put_all(edit db.complaints, rows)
  if verdict is not :dismissed {
    is_struck = verdict is :struck
    db.rulings.put(sentence, Ruling { is_struck, note, moderator_id: user.id, ruled_at: tx.now })
    telling.of_ruling(edit db, edit tx, sentence)
  }

  // After the alert, so that someone who gets both has one mail.
  telling.of_verdicts(edit db, edit tx, sentence.0, keys)
}

// They had no credit in this answer, and still have none.
spec fn has_nothing_to_gain(before: State, after: State, id: Str, user_id: Str) -> Bool {
  totals.earned(before, id, user_id) == 0 and totals.earned(after, id, user_id) == 0
}

// A complaint was waiting, each one that was has this decision, and no other is touched.
spec fn is_case_closed(
  before: State,
  after: State,
  sentence: SentenceKey,
  given: Decision,
) -> Bool {
  (any key: ComplaintKey { saved_rows.is_waiting(before, key, sentence) })
    and every key: ComplaintKey {
      if saved_rows.is_waiting(before, key, sentence) {
        saved_rows.complaint(after, key) == with_decision(before, key, given)
          and after.complaints.row(key)?.owner == before.complaints.row(key)?.owner
      } else {
        identical(after.complaints.row(key), before.complaints.row(key))
      }
    }
}

spec fn with_decision(db: State, key: ComplaintKey, decision: Decision) -> Complaint? {
  Complaint { ..try saved_rows.complaint(db, key), decision }
}

type Row = (ComplaintKey, Private<Complaint>)

fn decided(
  db: State,
  user: User,
  sentence: SentenceKey,
  key: ComplaintKey,
  decision: Decision,
) -> Row {
  (owner, complaint) = access.complaint(db, user, key) else panic("they may rule on it")
  if key.about() != sentence or complaint.decision is not none { panic("the index is wrong") }
  (key, Private(owner, Complaint { ..complaint, decision }))
}

// The proofs can't follow this loop without its claim.
fn put_all(edit table: Complaints, rows: [Row]) {
  claim has_taken_in(rows, old table, table)

  for done, (key, row) in rows {
    invariant has_taken_in(rows[..done], old table, table)

    table.put(key, row)
  }
}

spec fn has_taken_in(rows: [Row], before: Complaints, after: Complaints) -> Bool {
  every key: ComplaintKey {
    if any row in rows { row.0 == key } {
      any row in rows { row.0 == key and identical(after.row(key), some(row.1)) }
    } else {
      identical(after.row(key), before.row(key))
    }
  }
}

// Takes a note off a step, or restores one that was struck, along with its credit.
export mutation lift(user: User, edit db: State, edit tx: Tx, seen: Seen<Standing>) {
  spec about = seen.value.about
  spec disputed = (about.question_id, about.source.reply, about.source.sentence)
  claim if succeeds { db.rulings.row(disputed) is none }
  claim db.rulings.differs_only_at(old db.rulings, disputed)
  claim if succeeds { has_nothing_to_gain(old db, db, about.question_id, user.id) }

  sentence = seen.value.about.key()
  access.check_may_rule(db, user, sentence)
  ruling = db.rulings.get(sentence) else return
  seen.check_unchanged(standing(db, sentence, ruling))
  db.rulings.remove(sentence)
  telling.of_ruling(edit db, edit tx, sentence)
}
