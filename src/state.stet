// The tables that the server saves, and the list of rules that they follow. Rows are held in
// memory, and each change is synced to a log on disk before the reply is sent.
import server/members
import server/private_rows { Private }
import server/saved_state
import server/store
import ./forum {
  Answer, Complaint, ComplaintKey, DraftAnswer, Question, Reply, Ruling, SentenceKey, UserName,
}
import ./indexes { ComplaintIndexes, InviterIndexes, QuestionIndexes, ReplyIndexes }
import ./roles { Role }
import ./rules
import ./unread { Unread }

pub type State {
  // By user id. Show these to others, and not email addresses.
  pub names: store.Table<Text, UserName> = store.Table(),

  // By id, which is the order that they were asked in.
  pub questions: store.Table<Text, Question, store.InMemory, QuestionIndexes> = store.Table(),

  // By the question's id, and the reply's number in that thread, which starts at 1.
  pub replies: Replies = store.Table(),

  // By the question's id. The asker owns the row.
  pub drafts: store.Table<Text, Private<DraftAnswer>> = store.Table(),
  pub answers: store.Table<Text, Answer> = store.Table(),  // by the question's id

  pub complaints: Complaints = store.Table(),  // Whoever complained owns the row.
  pub rulings: store.Table<SentenceKey, Ruling> = store.Table(),

  // By the question's id and the member's. It's true for Follow, and false for Unfollow.
  pub following: store.Table<(Text, Text), Bool> = store.Table(),
  pub unread: Unread = Unread {},
  pub mail_on: store.Table<Text, Bool> = store.Table(),  // By member. It's on if there's no row.

  // Who last invited each account, by its id. There's no row for an invitation from before this
  // was recorded, and a row may stay once its invitation has been accepted.
  pub inviters: store.Table<Text, Text, store.InMemory, InviterIndexes> = store.Table(),
}

pub State is store.Tables

pub type Replies = store.Table<(Text, Int), Reply, store.InMemory, ReplyIndexes>

pub type Complaints =
  store.Table<ComplaintKey, Private<Complaint>, store.InMemory, ComplaintIndexes>

pub const database = saved_state.Database<State>.new()

// Users sign in with an email address that they've shown is theirs. Their session is in a cookie.
pub const store_options: saved_state.Options = saved_state.Options {
  members: members.Options {
    token_transport: :cookie,
    names: :confirmed_emails,
    // So that an admin who leaves can be removed by another. Any admin can then demote or disable
    // the rest.
    top_role: Role.admin.rank(),
  },
}

// Stet has to find this list in State's own file, and only proves a rule that's named in it.
// rules.stet says what each one means.
pub State is saved_state.Stored {
  keeps_members = true
  keeps_jobs = true
  staff_role = Role.moderator.rank()  // The lowest rank for an export that takes `Staff`.

  // This runs after every change, whichever mutation, job or sign-up made it. If a rule is broken,
  // nothing is saved, and `stet prove` shows that no mutation gets that far.
  fn rules(before: State, after: State, edit tx: saved_state.Tx) {
    // A new table won't compile until it's listed here, as a reminder to give it a rule.
    State {
      names,
      questions: _,
      replies: _,
      drafts: _,
      answers: _,
      complaints: _,
      rulings: _,
      following: _,
      unread: _,
      mail_on: _,
      inviters: _,
    } = after

    only_own_name = names.all_changes(before.names, (member_id, _, _) => member_id == tx.user_id)
    tx.guard_rule(
      "only a moderator can set someone else's name",
      only_own_name or tx.role >= Role.moderator.rank(),
    )

    inviters_kept = tx.keeps_rule(
      "only staff can send or end an invitation, and it's sent in their own name",
      rules.only_staff_invite(before, after, tx.user_id, tx.role),
    )
    proved require inviters_kept

    questions_kept = tx.keeps_rule(
      "only its asker can write, edit or delete a question",
      rules.only_asker_changes_question(before, after, tx.user_id),
    )
    proved require questions_kept

    authors_kept = tx.keeps_rule(
      "only its author can write, edit or retract a reply",
      rules.only_author_changes_reply(before, after, tx.user_id),
    )
    proved require authors_kept

    wording_kept = tx.keeps_rule(
      "a reply keeps its author and every text that it has had, and a retraction is final",
      rules.replies_stay_as_written(before, after),
    )
    proved require wording_kept

    limits_kept = tx.keeps_rule(
      "a reply is only edited in its first 24 hours, up to three times, and until it's retracted",
      rules.edits_are_within_limits(before, after, tx.now),
    )
    proved require limits_kept

    drafts_kept = tx.keeps_rule(
      "only the asker has a draft, and only they can change it",
      rules.only_asker_changes_draft(before, after, tx.user_id),
    )
    proved require drafts_kept

    fairness_kept = tx.keeps_rule(
      "a draft only takes in sentences that still stand, and none that's typed out",
      rules.new_draft_steps_are_fair(before, after, tx.user_id),
    )
    proved require fairness_kept

    answers_kept = tx.keeps_rule(
      "only the asker can publish or withdraw the answer",
      rules.only_asker_changes_answer(before, after, tx.user_id),
    )
    proved require answers_kept

    sources_kept = tx.keeps_rule(
      "an answer only takes in sentences that are in its thread, and still stand",
      rules.new_steps_stand(before, after),
    )
    proved require sources_kept

    publishing_kept = tx.keeps_rule(
      "what's published is the asker's draft, step for step",
      rules.only_draft_is_published(before, after),
    )
    proved require publishing_kept

    complaints_kept = tx.keeps_rule(
      "a complaint is made in one's own name, stays as it was made, and is decided once",
      rules.complaints_stay_as_made(before, after, tx.user_id),
    )
    proved require complaints_kept

    verdicts_kept = tx.keeps_rule(
      "only a moderator who has no part in it can decide a complaint or change a ruling",
      rules.only_impartial_rule(before, after, tx.user_id, tx.role),
    )
    proved require verdicts_kept

    effects_kept = tx.keeps_rule(
      "a decision is in its moderator's name, and its step shows that verdict",
      rules.decisions_take_effect(before, after, tx.user_id),
    )
    proved require effects_kept

    rulings_kept = tx.keeps_rule(
      "a ruling is only made by deciding a complaint",
      rules.rulings_are_decided(before, after),
    )
    proved require rulings_kept

    dates_kept = tx.keeps_rule(
      "a question or a reply has the time that it was written",
      rules.writing_is_dated(before, after, tx.now),
    )
    proved require dates_kept

    allowance_kept = tx.keeps_rule(
      "a member writes no more than their allowance",
      rules.allowance_is_kept(before, after, tx.user_id, tx.role, tx.now),
    )
    proved require allowance_kept

    choices_kept = tx.keeps_rule(
      "only a member can change what they follow, or turn their mail on or off",
      rules.only_member_changes_choices(before, after, tx.user_id),
    )
    proved require choices_kept

    news_kept = tx.keeps_rule(
      "only a member can clear their news, and nobody is told of their own act",
      rules.only_member_clears_news(before, after, tx.user_id),
    )
    proved require news_kept

    mails_kept = tx.keeps_rule(
      "an entry's count of mails lasts until it's cleared",
      rules.mails_stay_counted(before, after),
    )
    proved require mails_kept
  }

  // These run after every change too, and a new release tests them on all the rows it starts with.
  fn invariants(before: State, after: State, edit checks: saved_state.Checks) {
    threads_kept = checks.keeps_rule(
      "a question that has replies stays",
      rules.replies_have_a_question(before, after),
    )
    proved require threads_kept

    leftovers_kept = checks.keeps_rule(
      "a draft or an answer goes when its question does",
      rules.answers_have_a_question(before, after),
    )
    proved require leftovers_kept

    endings_kept = checks.keeps_rule(
      "a deleted question takes its news and its followers with it",
      rules.news_goes_with_question(before, after),
    )
    proved require endings_kept
  }
}
