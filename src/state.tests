// These tests break each rule on purpose. The mutations never do, so nothing else would notice if a
// rule were weakened or removed. Each names the rule that has to refuse, so that another rule can't
// cover for it.
import unicode
import ../share/sentences
import ./forum { Decision, Retraction, Source, Step, StepText, Steps, Turn }
import ./samples { sunroof }
import ./unread { Event, News }
import ./versions

// Ann has asked two questions. Bo and Cy have replied to one, and Cy has retracted his reply. Ann's
// answer has a sentence from each, and Di has complained about Bo's.
fn sample_state() -> State {
  var sample = State {}
  sample.questions.insert("quiet", question_by("ann"))
  sample.questions.insert("roof", question_by("ann"))
  sample.replies.insert(("roof", 1), reply_by("bo"))
  sample.replies.insert(("roof", 2), retracted(reply_by("cy")))
  sample.answers.insert("roof", answer_of([borrowed(1, 0), borrowed(2, 0)]))
  sample.complaints.insert(complaint_key("1"), complaint_by("di"))
  sample
}

fn question_by(asker_id: Str) -> Question {
  Question { asker_id, asked_at: Moment.epoch(), problem: sunroof() }
}

fn reply_by(author_id: Str, text: Str = "Soak it. Wait. Push it.") -> Reply {
  Reply { author_id, posted_at: Moment.epoch(), sentences: sentences.split(text) }
}

fn retracted(reply: Reply, reason: Str = "It was wrong.") -> Reply {
  Reply { ..reply, retraction: Retraction { reason, retracted_at: Moment.epoch() } }
}

fn edited(take reply: Reply, text: Str = "Oil it. Wait.", turn: Turn = (2, 1)) -> Reply {
  versions.add(edit reply, sentences.split(text), turn)
  reply
}

// Gives the name of the first rule that `user_id` would break by this edit, or none if it's
// allowed. Anyone whose id starts with "mod" is a moderator.
fn broken_by(user_id: Str, make_edit: fn(edit State)) -> Text? {
  role = if user_id.starts_with("mod") { Role.moderator } else { Role.member }
  broken_from(sample_state(), user_id, role, make_edit)
}

fn broken_from(before: State, user_id: Str, role: Role, make_edit: fn(edit State)) -> Text? {
  var after = copy before, tx = saved_state.fake_tx(user_id, Moment.epoch(), role.rank())
  make_edit(edit after)
  saved_state.run_rules(before, after, edit tx)
  tx.broken_rule.map(broken => "{broken.text()}")
}

test "only a moderator can set someone else's name" {
  rule = "only a moderator can set someone else's name"
  expect broken_by(each("ann", "mod"), db => db.names.put("ann", "Ann")) is none
  expect broken_by("bo", db => db.names.put("ann", "Ann")) == rule
}

test "only staff can send or end an invitation, and it's sent in their own name" {
  rule = "only staff can send or end an invitation, and it's sent in their own name"
  expect broken_by("mod", db => db.inviters.put("flo", "mod")) is none
  expect broken_by(each("mod2", "bo"), db => db.inviters.put("flo", "bo")) == rule

  var before = sample_state()
  before.inviters.put("flo", "mod")
  expect broken_from(before, "eve", :admin, db => db.inviters.remove("flo")) is none
  expect broken_from(before, "flo", :member, db => db.inviters.remove("flo")) == rule
}

test "only its asker can write, edit or delete a question" {
  rule = "only its asker can write, edit or delete a question"
  other = each("bo", "mod")
  expect broken_by("ann", db => db.questions.put("new", question_by("ann"))) is none
  expect broken_by(other, db => db.questions.put("new", question_by("ann"))) == rule
  expect broken_by(other, db => db.questions.put("roof", question_by(other))) == rule
  expect broken_by("ann", db => db.questions.put("roof", question_by("bo"))) == rule
  expect broken_by(other, db => db.questions.remove("quiet")) == rule
}

test "only its author can write, edit or retract a reply" {
  rule = "only its author can write, edit or retract a reply"
  other = each("ann", "mod")
  expect broken_by("bo", db => db.replies.put(("roof", each(1, 3)), retracted(reply_by("bo"))))
    is none
  expect broken_by(other, db => db.replies.put(("roof", 3), reply_by("bo"))) == rule
  expect broken_by("bo", db => db.replies.put(("roof", 1), reply_by("cy"))) == rule
  expect broken_by(other, db => db.replies.put(("roof", 1), retracted(reply_by("bo")))) == rule
  expect broken_by(other, db => db.replies.put(("roof", 1), edited(reply_by("bo")))) == rule
}

test "a reply keeps its author and every text that it has had, and a retraction is final" {
  rule = "a reply keeps its author and every text that it has had, and a retraction is final"
  expect broken_by("bo", db => db.replies.put(("roof", 1), reply_by("bo", "Burn it."))) == rule
  expect broken_by("bo", db => db.replies.remove(("roof", 1))) == rule
  expect broken_by("cy", db => db.replies.put(("roof", 2), reply_by("cy"))) == rule
  expect broken_by("cy", db => db.replies.put(("roof", 2), retracted(reply_by("cy"), "Oh.")))
    == rule

  // The rule above is the first to refuse a new author, so this one is asked directly.
  var handed_over = sample_state()
  handed_over.replies.put(("roof", 1), reply_by("cy"))
  expect not rules.replies_stay_as_written(sample_state(), handed_over)
}

test "an edit adds one version, and leaves the earlier ones as they were" {
  rule = "a reply keeps its author and every text that it has had, and a retraction is final"
  var before = sample_state()
  once = edited(reply_by("bo"))
  before.replies.put(("roof", 1), once)
  twice = edited(once, text: "Go.")
  expect broken_from(before, "bo", :member, db => db.replies.put(("roof", 1), twice)) is none
  for unfit in [
    reply_by("bo"),
    edited(twice),
    edited(edited(reply_by("bo", "Burn it. Wait. Push it."))),
    edited(edited(reply_by("bo"), text: "Burn it. Wait.")),
    Reply { ..twice, edits: once.edits },
    Reply { ..twice, edits: once.edits + once.edits },
  ] {
    expect broken_from(before, "bo", :member, db => db.replies.put(("roof", 1), unfit)) == rule
  }

  expect broken_by("bo", db => db.replies.put(("roof", 3), once)) == rule
}

test "a reply is only edited in its first 24 hours, up to three times, and until it's retracted" {
  rule = "a reply is only edited in its first 24 hours, up to three times, and until it's retracted"
  (age, edits, is_retracted) = (each(24h - 1ms, 24h), each(0, 2, 3), each(false, true))
  var reply = Reply { ..reply_by("bo"), posted_at: Moment.epoch() - age }, before = sample_state()
  for _ in 0..edits { reply = edited(reply) }
  if is_retracted { reply = retracted(reply) }
  before.replies.put(("roof", 1), reply)
  refusal: Text? = if age < 24h and edits < 3 and not is_retracted { none } else { rule }
  expect broken_from(before, "bo", each(Role.all), db => db.replies.put(("roof", 1), edited(reply)))
    == refusal
}

test "a question that has replies stays" {
  rule = "a question that has replies stays"
  expect broken_by("ann", db => db.questions.remove("quiet")) is none
  expect broken_by("ann", db => db.questions.remove("roof")) == rule
  expect broken_by("bo", db => db.replies.put(("missing", 1), reply_by("bo"))) == rule
}

fn borrowed(reply: Int, sentence: Int) -> Step {
  Step { id: "{reply}-{sentence}", content: :borrowed(Source { reply, sentence }) }
}

fn draft_by(owner: Str) -> Private<DraftAnswer> {
  Private(owner, DraftAnswer { steps: [borrowed(1, 0)] })
}

test "only the asker has a draft, and only they can change it" {
  rule = "only the asker has a draft, and only they can change it"
  expect broken_by("ann", db => db.drafts.put("roof", draft_by("ann"))) is none
  expect broken_by("ann", db => db.drafts.put("roof", draft_by("bo"))) == rule
  expect broken_by("bo", db => db.drafts.put("roof", draft_by(each("ann", "bo")))) == rule
}

// Gives the rule that's broken if Ann saves a draft of these steps.
fn broken_by_drafting(before: State, steps: Steps) -> Text? {
  broken_from(before, "ann", :member, db => db.drafts.put("roof", Private("ann", DraftAnswer {
    steps,
  })))
}

test "a draft only takes in sentences that still stand, and none that's typed out" {
  rule = "a draft only takes in sentences that still stand, and none that's typed out"
  var before = sample_state()
  before.rulings.put(("roof", 1, 1), strike())
  before.replies.put(("roof", 3), reply_by("ann", "Thank everyone. Push it. Dry it."))
  before.replies.put(("roof", 4), reply_by("cy", "Dry it. Push it."))
  before.replies.put(("quiet", 1), reply_by("bo", "Kick it."))
  for unfit in [
    borrowed(2, 1), borrowed(1, 1), borrowed(1, 3), borrowed(3, 1), added("Wait."),
    added(" PUSH  it"),
  ] {
    expect broken_by_drafting(before, [borrowed(1, 0), unfit]) == rule
  }

  for fit in [
    borrowed(1, 2), borrowed(3, 2), borrowed(4, 1), added("Wait a day."), added("Thank everyone."),
    added("Kick it."),
  ] {
    expect broken_by_drafting(before, [borrowed(1, 0), fit]) is none
  }

  // What's already in the draft or the answer may stay.
  expect broken_by_drafting(drafted([added("Wait.")]), [borrowed(2, 0), added("Wait.")]) is none
}

test "a helper's words count in every version of their reply, from when they were written" {
  rule = "a draft only takes in sentences that still stand, and none that's typed out"
  var before = sample_state()
  before.replies.put(("roof", 1), edited(reply_by("bo"), text: "Oil it. Dry it.", turn: (3, 2)))
  for text in ["Push it.", "Oil it. Dry it."] {
    expect broken_by_drafting(before, [added(text)]) == rule
  }

  // No version had these two in a row.
  expect broken_by_drafting(before, [added("Push it. Oil it.")]) is none

  (turn, refusal) = each<(Turn, Text?)>(((3, 1), none), ((3, 3), rule))
  own = edited(reply_by("ann", "Oil it."), text: "Oil it. Dry it.", turn: turn)
  before.replies.put(("roof", 3), own)
  expect broken_by_drafting(before, [borrowed(3, 0)]) is none
  expect broken_by_drafting(before, [borrowed(3, 2)]) == refusal
}

table Lead | text: Str {
  space    | " "
  line     | "\n"
  bullet   | "\n- "
  number   | "\n2. "
}

table Tip   | text: Str {
  plain     | "Soak it."
  longer    | "Soak it twice."
  shouted   | "Straße frei!"
  asked     | "Is it 0.4 mm?"
  open      | "Then wait"
  shortened | "Nimm z. B. Öl."
  quoting   | `Set it to "off".`
  quoted    | "„Nie“ heißt „nie.“"
}

table Quotes | open: Str | close: Str {
  without    | ""        | ""
  straight   | `"`       | `"`
  stop_after | `"`       | `".`
  single     | "'"       | "'"
  english    | "“"       | "”"
  british    | "‘"       | "’"
  german     | "„"       | "“"
  half       | "‚"       | "‘"
  printed    | "»"       | "«"
  spaced     | "› "      | " ‹"
}

test "no run of a helper's sentences is the asker's step, unless they add words of their own" (
  first: Tip,
  others: List<(Lead, Tip)>,
  start: u8,
  length: u8,
  marks_kept: u8,
  quotes: Quotes,
  is_shouted: Bool,
) {
  reply = reply_by("bo", first.text + others.map(((lead, tip)) => lead.text + tip.text).join(""))
  var before = sample_state()
  before.replies.put(("roof", 3), reply)

  from = Int(start) % reply.sentences.size
  run = reply.sentences[from..min(from + 1 + Int(length) % 8, reply.sentences.size)]
  pieces = List.filled_by(run.size, i => {
    (if (marks_kept >> i) & 1 == 1 { run[i].lead[..] } else { " " }) + run[i].words
  })

  copied = quotes.open + pieces.join("").trim() + quotes.close
  pasted = (if is_shouted { unicode.upper(copied) } else { copied }).replace("\n", " ")
  step = StepText.of(pasted) else return  // It's too long to be a step at all.
  expect broken_by_drafting(before, [added(step)])
    == "a draft only takes in sentences that still stand, and none that's typed out"
  for text in ["Never {pasted}", "{pasted} Gently."] {
    own = StepText.of(text) else continue
    expect broken_by_drafting(before, [added(own)]) is none
  }
}

test "no sentence is in a list of steps twice" {
  own = added("Repeat on the other side.")
  expect Steps.of([borrowed(1, 0), own, borrowed(1, 1), own, borrowed(2, 0)]) is not none
  expect Steps.of([borrowed(1, 0), own, Step { ..borrowed(1, 0), id: "other" }]) is none
}

fn answer_of(steps: Steps) -> Answer { Answer { steps, published_at: Moment.epoch() } }

fn drafted(steps: Steps, id: Str = "roof") -> State {
  var sample = sample_state()
  sample.drafts.put(id, Private("ann", DraftAnswer { steps }))
  sample
}

// Gives the rule that's broken if this user publishes Ann's draft of these steps.
fn broken_by_publishing(user_id: Str, steps: Steps, id: Str = "roof") -> Text? {
  role = if user_id == "mod" { Role.moderator } else { Role.member }
  broken_from(drafted(steps, id: id), user_id, role, db => db.answers.put(id, answer_of(steps)))
}

test "only the asker can publish or withdraw the answer" {
  rule = "only the asker can publish or withdraw the answer"
  user = each("ann", "bo", "mod")
  refusal: Text? = if user == "ann" { none } else { rule }
  expect broken_by_publishing(user, [borrowed(1, 1)]) == refusal
  expect broken_by(user, db => db.answers.remove("roof")) == refusal
}

test "an answer only takes in sentences that are in its thread, and still stand" {
  rule = "an answer only takes in sentences that are in its thread, and still stand"
  expect broken_by_publishing("ann", [borrowed(2, 0), borrowed(1, 2)]) is none
  unfit = each(borrowed(2, 1), borrowed(1, 3), borrowed(1, -1), borrowed(3, 0))
  expect broken_by_publishing("ann", [borrowed(1, 0), unfit]) == rule
  expect broken_by_publishing("ann", [borrowed(1, 0)], id: "quiet") == rule
}

fn added(text: StepText) -> Step { Step { id: "a", content: :added(text) } }

test "what's published is the asker's draft, step for step" {
  rule = "what's published is the asker's draft, step for step"
  (first, second) = (borrowed(1, 1), added("Open it."))
  others: List<Steps> = [
    [first],
    [second, first],
    [first, added("Shut it.")],
    [borrowed(1, 2), second],
    [first, second, borrowed(1, 2)],
  ]
  for steps in others {
    publish = answer_of(steps)
    expect broken_from(
      drafted([first, second]),
      "ann",
      :member,
      db => db.answers.put("roof", publish),
    ) == rule
  }

  expect broken_by_publishing("ann", [first, second]) is none
  expect broken_by("ann", db => db.answers.put("roof", answer_of([first]))) == rule
}

test "a draft or an answer goes when its question does" {
  var before = drafted([added("Open it.")], id: "quiet")
  before.answers.put("quiet", answer_of([added("Open it.")]))
  (is_draft_left, is_answer_left) = (each(true, false), each(true, false))
  refusal: Text? = if is_draft_left or is_answer_left {
    "a draft or an answer goes when its question does"
  } else {
    none
  }

  expect refusal == broken_from(before, "ann", :member, db => {
    db.questions.remove("quiet")
    if not is_draft_left { db.drafts.remove("quiet") }
    if not is_answer_left { db.answers.remove("quiet") }
  })
}

fn complaint_key(id: Str) -> ComplaintKey {
  ComplaintKey { id, question_id: "roof", reply: 1, sentence: 0 }
}

fn complaint_by(owner: Str, reason: Str = "It misleads.") -> Private<Complaint> {
  Private(owner, Complaint { reason, made_at: Moment.epoch() })
}

test "a complaint is made in one's own name, and stays as it was made" {
  rule = "a complaint is made in one's own name, stays as it was made, and is decided once"
  expect broken_by("cy", db => db.complaints.put(complaint_key("2"), complaint_by("cy"))) is none
  expect broken_by("cy", db => db.complaints.put(complaint_key("2"), complaint_by("bo"))) == rule
  user = each("di", "ann", "mod")
  expect broken_by(user, db => db.complaints.put(complaint_key("1"), complaint_by("di", "Eh.")))
    == rule
  expect broken_by(user, db => db.complaints.remove(complaint_key("1"))) == rule
}

fn decided(owner: Str, verdict: forum.Verdict, by: Str = "mod") -> Private<Complaint> {
  decision = Decision { verdict, note: "So.", moderator_id: by, decided_at: Moment.epoch() }
  Private(owner, Complaint { reason: "It misleads.", made_at: Moment.epoch(), decision })
}

fn strike() -> Ruling {
  Ruling { is_struck: true, note: "So.", moderator_id: "mod", ruled_at: Moment.epoch() }
}

test "a complaint starts undecided, keeps its owner, and is decided once" {
  rule = "a complaint is made in one's own name, stays as it was made, and is decided once"
  expect broken_by("cy", db => db.complaints.put(complaint_key("2"), decided("cy", :struck)))
    == rule
  expect broken_by("mod", db => db.complaints.put(complaint_key("1"), decided("cy", :struck)))
    == rule

  var before = sample_state()
  before.complaints.put(complaint_key("1"), decided("di", :struck))
  changed = each(decided("di", :dismissed), complaint_by("di"))
  expect broken_from(before, "mod", :moderator, db => {
    db.complaints.put(complaint_key("1"), changed)
  }) == rule
}

test "only a moderator who has no part in it can decide a complaint or change a ruling" {
  rule = "only a moderator who has no part in it can decide a complaint or change a ruling"
  (user, role) = (each("ann", "bo", "cy", "di", "ed"), each(Role.all))
  refusal: Text? = if user == "ed" and role is not :member { none } else { rule }
  var before = sample_state()
  expect refusal == broken_from(before, user, role, db => {
    db.complaints.put(complaint_key("1"), decided("di", :dismissed, by: user))
  })

  expect refusal == broken_from(before, user, role, db => {
    db.complaints.put(complaint_key("1"), decided("di", :struck, by: user))
    db.rulings.put(("roof", 1, 0), Ruling { ..strike(), moderator_id: user })
  })

  before.rulings.put(("roof", 1, 0), strike())
  expect refusal == broken_from(before, user, role, db => db.rulings.remove(("roof", 1, 0)))
}

// Gives the rule that's broken if a moderator decides Di's complaint, and saves this ruling with
// it.
fn broken_by_deciding(complaint: Private<Complaint>, ruling: Ruling?) -> Text? {
  broken_by("mod", db => {
    db.complaints.put(complaint_key("1"), complaint)
    if ruling is some(made) { db.rulings.put(("roof", 1, 0), made) }
  })
}

test "a decision is in its moderator's name, and its step shows that verdict" {
  rule = "a decision is in its moderator's name, and its step shows that verdict"
  note = Ruling { ..strike(), is_struck: false }
  fitting: List<(forum.Verdict, Ruling?)> = [
    (:dismissed, none),
    (:noted, note),
    (:struck, strike()),
  ]
  for (verdict, right) in fitting {
    for (_, ruling) in fitting {
      refusal: Text? = if ruling == right { none } else { rule }
      expect broken_by_deciding(decided("di", verdict), ruling) == refusal
    }
  }

  expect broken_by_deciding(decided("di", :dismissed, by: "mod2"), none) == rule
  altered = each(Ruling { ..strike(), note: "No." }, Ruling { ..strike(), moderator_id: "mod2" })
  expect broken_by_deciding(decided("di", :struck), altered) == rule

  // A dismissal doesn't lift an earlier ruling.
  var before = sample_state()
  before.rulings.put(("roof", 1, 0), note)
  expect rule == broken_from(before, "mod", :moderator, db => {
    db.complaints.put(complaint_key("1"), decided("di", :dismissed))
    db.rulings.remove(("roof", 1, 0))
  })
}

test "a ruling is only made by deciding a complaint" {
  rule = "a ruling is only made by deciding a complaint"
  expect broken_by("mod", db => db.rulings.put(("roof", 1, each(0, 1)), strike())) == rule
  expect rule == broken_by("mod", db => {
    db.complaints.put(complaint_key("1"), decided("di", :struck))
    for sentence in [0, 1] { db.rulings.put(("roof", 1, sentence), strike()) }
  })

  var before = sample_state()
  before.complaints.put(complaint_key("1"), decided("di", :noted))
  before.rulings.put(("roof", 1, 0), Ruling { ..strike(), is_struck: false })
  expect broken_from(before, "mod", :moderator, db => db.rulings.put(("roof", 1, 0), strike()))
    == rule
}

test "a complaint bars its maker from that very sentence, even once it's decided" {
  rule = "only a moderator who has no part in it can decide a complaint or change a ruling"
  (question_id, reply, sentence) = (each("roof", "quiet"), each(1, 2), each(0, 1))
  var before = sample_state()
  before.rulings.put(("roof", 1, 0), strike())
  key = ComplaintKey { id: "2", question_id, reply, sentence }
  before.complaints.put(key, each(complaint_by("mod"), decided("mod", :dismissed)))

  refusal: Text? = if (question_id, reply, sentence) == ("roof", 1, 0) { rule } else { none }
  expect broken_from(before, "mod", :moderator, db => db.rulings.remove(("roof", 1, 0))) == refusal
}

type Place = unused | in_draft | published | published_and_struck | published_elsewhere

test "a moderator's sentence gives them a part in its whole thread, just while it's published" {
  rule = "only a moderator who has no part in it can decide a complaint or change a ruling"
  (place, own) = (each(Place.all), borrowed(3, 1))
  var before = if place is :in_draft { drafted([own]) } else { sample_state() }
  before.rulings.put(("roof", 1, 0), strike())
  for id in ["roof", "quiet"] {
    before.replies.put((id, 3), each(reply_by("mod"), retracted(reply_by("mod"))))
  }

  // The disputed sentence needn't be in the answer any more.
  has_part = place is :published | :published_and_struck
  if has_part {
    before.answers.put("roof", answer_of([borrowed(1, each(0, 1)), own]))
  }

  if place is :published_and_struck { before.rulings.put(("roof", 3, 1), strike()) }
  if place is :published_elsewhere { before.answers.put("quiet", answer_of([own])) }

  refusal: Text? = if has_part { rule } else { none }
  expect broken_from(before, "mod", :moderator, db => db.rulings.remove(("roof", 1, 0))) == refusal
}

test "an answer doesn't take in a sentence that's struck" {
  rule = "an answer only takes in sentences that are in its thread, and still stand"
  var before = drafted([borrowed(1, 1)])
  before.rulings.put(("roof", 1, 1), strike())
  expect broken_from(before, "ann", :member, db => {
    db.answers.put("roof", answer_of([borrowed(1, 1)]))
  }) == rule
}

test "neither a draft nor an answer takes in a struck sentence's words from the same reply" {
  (step, is_fit) = each([
    (borrowed(3, 0), false),
    (borrowed(3, 1), true),
    (borrowed(3, 3), true),  // Its words aren't exactly the same.
    (borrowed(1, 1), true),  // It's in another reply.
  ])

  var before = sample_state()
  before.replies.put(("roof", 3), reply_by("bo", "Wait. Go. Wait. Wait!"))
  before.rulings.put(("roof", 3, 2), strike())
  before.rulings.put(("roof", 3, 1), Ruling { ..strike(), is_struck: false })
  rule = "a draft only takes in sentences that still stand, and none that's typed out"
  expect broken_by_drafting(before, [step]) == if is_fit { none } else { some(rule) }

  before.drafts.put("roof", Private("ann", DraftAnswer { steps: [step] }))
  answer_rule = "an answer only takes in sentences that are in its thread, and still stand"
  expect broken_from(before, "ann", :member, db => db.answers.put("roof", answer_of([step])))
    == if is_fit { none } else { some(answer_rule) }
}

test "neither a draft nor an answer takes in a sentence that has been edited out" {
  (step, is_fit) = each([
    (borrowed(1, 0), true),  // It's published already.
    (borrowed(1, 1), true),
    (borrowed(1, 2), false),
    (borrowed(1, 3), true),
    (borrowed(1, 4), false),  // "Wait." is saved there again, but goes by its first index.
  ])

  var before = sample_state()
  before.replies.put(("roof", 1), edited(reply_by("bo")))
  rule = "a draft only takes in sentences that still stand, and none that's typed out"
  expect broken_by_drafting(before, [step]) == if is_fit { none } else { some(rule) }

  before.drafts.put("roof", Private("ann", DraftAnswer { steps: [step] }))
  answer_rule = "an answer only takes in sentences that are in its thread, and still stand"
  expect broken_from(before, "ann", :member, db => db.answers.put("roof", answer_of([step])))
    == if is_fit { none } else { some(answer_rule) }
}

test "a question or a reply has the time that it was written" {
  rule = "a question or a reply has the time that it was written"
  at = Moment.epoch() + each(-24h, 1s)
  asked = Question { ..question_by("ann"), asked_at: at }
  expect broken_by("ann", db => db.questions.put(each("new", "quiet"), asked)) == rule
  expect broken_by("bo", db => db.replies.put(("roof", 3), Reply {
    ..reply_by("bo"),
    posted_at: at,
  })) == rule
}

table Writing | limit: Int {
  question    | 10
  reply       | 50
  complaint   | 10
}

// Saves one of these for each number, as the user would have at that time.
fn write(edit db: State, kind: Writing, user_id: Str, from: Int, count: Int, at: Moment) {
  for number in from..from + count {
    match kind {
      :question => db.questions.put("{number}", Question { ..question_by(user_id), asked_at: at })
      :reply => db.replies.put(("quiet", number), Reply { ..reply_by(user_id), posted_at: at })
      :complaint => db.complaints.put(complaint_key("{number}"), complaint_by(user_id))
    }
  }
}

test "a member writes no more than their allowance" {
  (kind, role) = (each(Writing.all), each(Role.all))
  (left, count, age) = (each(-5, 0, 1, 2), each(0, 1, 2), each(-1h, 24h - 1ms, 24h))
  var before = sample_state()
  write(edit before, kind, "ed", 100, kind.limit - left, Moment.epoch() - age)
  write(edit before, kind, "flo", 200, kind.limit, Moment.epoch())

  is_over = role is :member and count > max(left, 0) and (age < 24h or kind is :complaint)
  refusal: Text? = if is_over { "a member writes no more than their allowance" } else { none }
  expect broken_from(
    before,
    "ed",
    role,
    db => write(edit db, kind, "ed", 300, count, Moment.epoch()),
  ) == refusal
}

test "only a member can change what they follow, or turn their mail on or off" {
  rule = "only a member can change what they follow, or turn their mail on or off"
  user = each("di", "ann", "mod")
  refusal: Text? = if user == "di" { none } else { rule }
  expect broken_by(user, db => db.following.put(("roof", "di"), each(true, false))) == refusal
  expect broken_by(user, db => db.mail_on.put("di", false)) == refusal
  expect broken_by("di", db => db.following.put(("missing", "di"), true)) == rule

  var before = sample_state()
  before.following.put(("quiet", "di"), true)
  expect broken_from(before, user, :member, db => db.following.remove(("quiet", "di"))) == refusal
}

// Di has unread news of the quiet thread, which she follows.
fn with_news() -> State {
  var sample = sample_state()
  sample.following.put(("quiet", "di"), true)
  _ = sample.unread.add("quiet", "di", :event(:answer(:published)), Moment.epoch())
  sample
}

test "only a member can clear their news, and nobody is told of their own act" {
  rule = "only a member can clear their news, and nobody is told of their own act"
  (user, item) = (each("di", "ann"), Event.answer(:published).key("quiet", "di"))
  (if_other, if_own): (Text?, Text?) = if user == "di" { (none, rule) } else { (rule, none) }
  expect broken_from(with_news(), user, :admin, db => db.unread.items.remove(item)) == if_other
  expect broken_from(with_news(), user, :admin, db => db.unread.entries.remove(("quiet", "di")))
    == if_other

  news: News = each(:reply(3), :event(:answer(:revised)))
  id = each("quiet", "roof")
  expect broken_from(with_news(), user, :admin, db => {
    _ = db.unread.add(id, "di", news, Moment.epoch())
  }) == if_own
}

test "an entry's count of mails lasts until it's cleared" {
  expect broken_from(with_news(), each("di", "ann"), :member, db => {
    _ = db.unread.entries.update(("quiet", "di"), entry => { entry.mails = 0 })
  }) == "an entry's count of mails lasts until it's cleared"
}

test "a deleted question takes its news and its followers with it" {
  rule = "a deleted question takes its news and its followers with it"
  left = each("nothing", "entry", "item", "follower")
  refusal: Text? = if left == "nothing" { none } else { rule }
  expect refusal == broken_from(with_news(), "ann", :member, db => {
    db.questions.remove("quiet")
    if left != "entry" { db.unread.entries.clear() }
    if left != "item" { db.unread.items.clear() }
    if left != "follower" { db.following.clear() }
  })
}
