// These tests break each rule on purpose. The mutations never do, so nothing else would notice if a
// rule were weakened or removed.
import ./samples

// Ann has asked a question.
fn sample_state() -> State {
  var sample = State {}
  sample.questions.insert("roof", question_by("ann"))
  sample
}

fn question_by(asker_id: Str) -> Question {
  Question { asker_id, asked_at: Moment.epoch(), problem: samples.sunroof() }
}

// Returns whether the rules let `user_id` make this edit. Anyone whose id starts with "mod" is a
// moderator.
fn is_allowed(user_id: Str, make_edit: fn(edit State)) -> Bool {
  before = sample_state()
  role = if user_id.starts_with("mod") { Role.moderator } else { Role.member }
  var after = copy before, tx = saved_state.fake_tx(user_id, Moment.epoch(), role.rank())
  make_edit(edit after)
  saved_state.run_rules(before, after, edit tx)
  tx.broken_rule is none
}

test "only a moderator can set someone else's name" {
  expect is_allowed(each("ann", "mod"), db => db.names.put("ann", "Ann"))
  expect not is_allowed("bo", db => db.names.put("ann", "Ann"))
}

test "only its asker can write, edit or delete a question" {
  other = each("bo", "mod")
  expect is_allowed("ann", db => db.questions.put("new", question_by("ann")))
  expect not is_allowed(other, db => db.questions.put("new", question_by("ann")))
  expect not is_allowed(other, db => db.questions.put("roof", question_by(other)))
  expect not is_allowed("ann", db => db.questions.put("roof", question_by("bo")))
  expect not is_allowed(other, db => db.questions.remove("roof"))
}
