// Proves that no query gives away someone else's draft or complaint, or that there is one. Each
// proof asks, changes the private row, and asks again. Nothing calls this code.
import server/backend { User }
import server/private_rows { Private }
import ./access
import ./account
import ./complaints
import ./forum { Complaint, ComplaintKey, DraftAnswer }
import ./helpers
import ./listings { Filter }
import ./moderation
import ./questions
import ./roles { Role }
import ./state { State }
import ./threads
import ./workbench

// Every query that reads the forum, with its arguments. Add a case for each new one.
pub type Query =
  | me
  | own_complaints
  | ranking
  | profile(member_id: Text, limit: Size)
  | find(filter: Filter, before: Text?)
  | docket
  | waiting_count
  | question_to_edit(id: Text)
  | thread(id: Text)
  | workbench(id: Text)

// Starting, changing or removing a draft makes no difference to anyone but the asker.
pub fn draft_is_hidden(
  edit db: State,
  user: User,
  query: Query,
  id: Text,
  draft: Private<DraftAnswer>?,
) -> ProofOnly<Bool> fails nothing {
  claim result

  if db.questions.get(id)?.asker_id == user.id { return proof_only(true) }
  before = copy db
  if draft is some(row) { db.drafts.put(id, row) } else { db.drafts.remove(id) }
  is_answered_alike(before, db, user, query)
}

// Making, changing or removing a complaint makes no difference to anyone else, but for what a
// moderator is sent by the two queries that are there for cases.
pub fn complaint_is_hidden(
  edit db: State,
  user: User,
  query: Query,
  key: ComplaintKey,
  complaint: Private<Complaint>?,
) -> ProofOnly<Bool> fails nothing {
  claim result

  is_own = db.complaints.get(key)?.owner == user.id or complaint?.owner == user.id
  is_on_duty = user.role >= Role.moderator.rank() and query is :docket | :waiting_count
  if is_own or is_on_duty { return proof_only(true) }
  before = copy db
  if complaint is some(row) { db.complaints.put(key, row) } else { db.complaints.remove(key) }

  // Two queries walk the user's own complaints, so the proof first shows that those are the same.
  (keys_before, keys) =
    (access.own_complaint_keys(before, user), access.own_complaint_keys(db, user))
  proof same_members_sorted(keys_before, keys, (a, b) => a < b)
  (own_before, own) = (access.own_complaints(before, user), access.own_complaints(db, user))
  prove identical(own_before, own)
  is_answered_alike(before, db, user, query)
}

fn is_answered_alike(one: State, other: State, user: User, query: Query) -> ProofOnly<Bool> {
  match query {
    :me => agree(one, other, db => account.me(user, db))
    :own_complaints => agree(one, other, db => complaints.mine(user, db))
    :ranking => agree(one, other, db => helpers.ranking(user, db))
    :profile(id, limit) => agree(one, other, db => helpers.profile(user, db, id, limit))
    :find(filter, before) => agree(one, other, db => listings.find(user, db, filter, before))
    :docket => agree(one, other, db => moderation.docket(user, db))
    :waiting_count => agree(one, other, db => moderation.waiting_count(user, db))
    :question_to_edit(id) => agree(one, other, db => questions.to_edit(user, db, id))
    :thread(id) => agree(one, other, db => threads.get(user, db, id))
    :workbench(id) => agree(one, other, db => workbench.get(user, db, id))
  }
}

// A refusal can give a secret away too, so it's compared like a reply.
type Outcome<T, E> = replied(T) | refused(E)

fn agree<T, E>(one: State, other: State, ask: fn(State) -> T fails E) -> ProofOnly<Bool> {
  (first, second) = (outcome(one, ask), outcome(other, ask))
  proof_only(identical(first, second))
}

fn outcome<T, E>(db: State, ask: fn(State) -> T fails E) -> Outcome<T, E> {
  :replied(ask(db) catch refusal { return :refused(refusal) })
}
