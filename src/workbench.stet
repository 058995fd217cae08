// The asker's private draft of the answer. Each export's `id` is the question's.
import calls { Edit, Seen }
import extra/sortable/moves { Move }
import server/backend { Tx, User }
import server/private_rows { Private }
import ./access
import ./account
import ./copying
import ./credit { Share }
import ./forum { Content, DraftAnswer, Reply, Source, Step, StepText, Steps, Turn, max_steps }
import ./look_up
import ./rules
import ./saved_rows
import ./state { State }
import ./steps { ShownStep }
import ./versions

// How the draft compares with the published answer.
pub type Progress = unpublished | revised | published

pub data Struck { source: Source, words: Text }

pub data Workbench {
  steps: List<ShownStep>,
  shares: List<Share>,  // the credit that the draft would give if it were published
  progress: Progress,
  struck: List<Struck>,  // the thread's sentences that a moderator has ruled out
}

export query get(user: User, db: State, id: Text) -> Workbench {
  draft = access.draft(db, user, id)
  shown = steps.show_all(db, id, user.id, draft)
  Workbench {
    steps: shown,
    shares: credit.shares(shown, user.id),
    progress: match db.answers.get(id) {
      none => :unpublished
      some(answer) if contents(answer.steps) == contents(draft) => :published
      some(_) => :revised
    },
    struck: db.rulings.all().under(id).to_list().filter_map(((key, ruling)) => {
      if not ruling.is_struck { return none }
      source = Source.at(key)
      Struck { source, words: look_up.sentence(db.replies, id, source).words }
    }),
  }
}

fn contents(list: [Step]) -> List<Content> { list.map(step => step.content) }

// Picking a sentence that's already there changes nothing, as when it's picked in two tabs.
export mutation borrow(user: User, edit db: State, edit tx: Tx, id: Text, source: Source) {
  draft = access.draft(db, user, id)
  if draft.any(step => step.source() == source) { return }
  if steps.borrowing_refusal(db, id, source) is some(reason) { fail calls.invalid(reason) }
  reply = access.reply(db, id, source.reply)
  if access.is_author(user, reply) {
    words = look_up.sentence(db.replies, id, source).words
    written = versions.first_written(reply, source.reply, source.sentence)
    check_not_copied(db, user, id, words, before: written)
  }

  save(edit db, user, id, draft + [Step { id: tx.new_id(), content: :borrowed(source) }])
}

export mutation add(user: User, edit db: State, edit tx: Tx, id: Text, text: StepText) {
  draft = access.draft(db, user, id)
  check_not_copied(db, user, id, text)
  save(edit db, user, id, draft + [Step { id: tx.new_id(), content: :added(text) }])
}

export mutation reword(
  user: User,
  edit db: State,
  id: Text,
  step_id: Text,
  change: Edit<StepText>,
) -> StepText {
  // Only an added step gets new words, and never a helper's.
  claim if succeeds {
    every step in saved_rows.draft(db, id) {
      was_there(old db, id, step)
        or (step.content == :added(result)
          and not rules.is_helpers_text(old db, id, user.id, result, none))
    }
  }

  var draft = access.draft(db, user, id)
  at = draft.find_where(step => step.id == step_id)
    else fail calls.not_found("That step has been removed.")
  :added(saved) =
    draft[at].content else fail calls.forbidden("A borrowed sentence keeps its exact wording.")

  text = change.over(saved)
  if text != saved { check_not_copied(db, user, id, text) }
  draft[at].content = :added(text)
  prove every i, step in draft { i == at or was_there(db, id, step) }
  save(edit db, user, id, draft)
  text
}

export mutation move(user: User, edit db: State, id: Text, moved: Move<Text>) {
  var draft = access.draft(db, user, id)
  moved.apply(edit draft, step => step.id)
  save(edit db, user, id, draft)
}

export mutation remove(user: User, edit db: State, id: Text, seen: Seen<ShownStep>) {
  claim every step in saved_rows.draft(db, id) { was_there(old db, id, step) }

  var draft = access.draft(db, user, id)
  at = draft.find_where(step => step.id == seen.value.id) else return
  seen.check_unchanged(steps.show(db, id, user.id, draft[at]))
  _ = draft.remove(at)
  save(edit db, user, id, draft)
}

spec fn was_there(before: State, id: Str, step: Step) -> Bool {
  any kept in saved_rows.draft(before, id) { kept.content == step.content }
}

// Puts the draft back to what's published.
export mutation discard(user: User, edit db: State, id: Text, seen: Seen<List<ShownStep>>) {
  seen.check_unchanged(steps.show_all(db, id, user.id, access.draft(db, user, id)))
  answer = db.answers.get(id) else fail calls.invalid("There's no published answer to go back to.")
  save(edit db, user, id, answer.steps)
}

fn save(edit db: State, user: User, id: Str, draft: List<Step>) {
  claim if succeeds { saved_rows.draft(db, id) == draft }

  if draft.size > max_steps {
    fail calls.invalid("An answer can have up to {max_steps} steps.")
  }

  checked = Steps.of(draft) else panic("`borrow` never adds a sentence twice")
  db.drafts.put(id, Private(user.id, DraftAnswer { steps: checked }))
}

// Typing out a helper's sentence would lose them their credit, and lose the reader any warning.
// With `before`, it only looks at what was written before that turn.
fn check_not_copied(db: State, user: User, id: Str, text: Str, before: Turn? = none) {
  claim fails == rules.is_helpers_text(db, id, user.id, text, before)

  // A thread may be too long to copy, so this gets one reply at a time.
  key = db.replies.all().under(id).keys().first_where(other => {
    is_before((other.1, 0), before)
      and db.replies.get(other) is some(written)
      and not access.is_author(user, written)
      and has_said(written, other.1, text, before)
  }) else return

  author = account.name_of(db, look_up.author_id(db.replies, id, key.1))
  fail calls.invalid("{author} wrote that. Pick it from their reply, or use your own words.")
}

fn has_said(reply: Reply, number: Int, text: Str, before: Turn?) -> Bool {
  for version, turn in versions.turns(reply, number) {
    if not is_before(turn, before) { continue }
    if copying.is_passage(text, versions.sentences_of(reply, version)) { return true }
  }

  false
}

fn is_before(turn: Turn, limit: Turn?) -> Bool { not (limit is some(end) and turn >= end) }
