// The rules that every change to the saved data has to follow. state.stet enforces each one, and
// state.tests breaks each one on purpose.
import ./state { State }

pub fn only_asker_changes_question(before: State, after: State, user_id: Str) -> Bool {
  after.questions.all_old_rows(before.questions, question => question.asker_id == user_id)
    and after.questions.all_new_values(before.questions, it => it.asker_id, id => id == user_id)
}
