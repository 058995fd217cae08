// Proves that no query gives away someone else's draft, complaint, following, mail setting or news,
// or that there is one. Each proof asks, changes the private row, and asks again. Nothing calls
// this code.
import server/backend { User }
import server/private_rows { Private }
import ./access
import ./account
import ./complaints
import ./forum { Complaint, ComplaintKey, DraftAnswer }
import ./helpers
import ./listings { Filter }
import ./moderation
import ./news
import ./news_mail
import ./questions
import ./roles { Role }
import ./state { State }
import ./threads
import ./unread { Entry, EntryKey, Item, ItemKey, Unread }
import ./workbench

// A row to save in place of whatever is under its key, or none to remove that.
pub type Secret =
  | draft(id: Text, row: Private<DraftAnswer>?)
  | complaint(key: ComplaintKey, row: Private<Complaint>?)
  | following(key: (Text, Text), row: Bool?)
  | mail_on(member_id: Text, row: Bool?)
  | entry(key: EntryKey, row: Entry?)
  | item(key: ItemKey, row: Item?)
  | serial(member_id: Text, row: Int?)

// Makes that change, unless it's to a row of the user's own.
fn changed(db: State, user: User, secret: Secret) -> State {
  var other = copy db
  match secret {
    :draft(id, row) => if db.questions.get(id)?.asker_id != user.id {
      if row is some(draft) { other.drafts.put(id, draft) } else { other.drafts.remove(id) }
    }
    :complaint(key, row) => if db.complaints.get(key)?.owner != user.id and row?.owner != user.id {
      if row is some(made) { other.complaints.put(key, made) } else { other.complaints.remove(key) }
    }
    :following(key, row) => if key.1 != user.id {
      if row is some(choice) {
        other.following.put(key, choice)
      } else {
        other.following.remove(key)
      }
    }
    :mail_on(id, row) => if id != user.id {
      if row is some(choice) { other.mail_on.put(id, choice) } else { other.mail_on.remove(id) }
    }
    :entry(key, row) => if key.1 != user.id {
      if row is some(it) {
        other.unread.entries.put(key, it)
      } else {
        other.unread.entries.remove(key)
      }
    }
    :item(key, row) => if key.1 != user.id {
      if row is some(it) { other.unread.items.put(key, it) } else { other.unread.items.remove(key) }
    }
    :serial(id, row) => if id != user.id {
      if row is some(it) {
        other.unread.serials.put(id, it)
      } else {
        other.unread.serials.remove(id)
      }
    }
  }

  other
}

// ## One proof for each query that reads the forum

pub fn me(db: State, user: User, secret: Secret) -> ProofOnly<Bool> fails nothing {
  claim result

  agree(db, changed(db, user, secret), it => account.me(user, it))
}

pub fn ranking(db: State, user: User, secret: Secret) -> ProofOnly<Bool> fails nothing {
  claim result

  agree(db, changed(db, user, secret), it => helpers.ranking(user, it))
}

pub fn profile(db: State, user: User, secret: Secret, id: Text, limit: Size) -> ProofOnly<Bool>
    fails nothing {
  claim result

  agree(db, changed(db, user, secret), it => helpers.profile(user, it, id, limit))
}

pub fn search(
  db: State,
  user: User,
  secret: Secret,
  filter: Filter,
  before: Text?,
) -> ProofOnly<Bool> fails nothing {
  claim result

  agree(db, changed(db, user, secret), it => listings.find(user, it, filter, before))
}

pub fn question_to_edit(db: State, user: User, secret: Secret, id: Text) -> ProofOnly<Bool>
    fails nothing {
  claim result

  agree(db, changed(db, user, secret), it => questions.to_edit(user, it, id))
}

pub fn draft(db: State, user: User, secret: Secret, id: Text) -> ProofOnly<Bool> fails nothing {
  claim result

  agree(db, changed(db, user, secret), it => workbench.get(user, it, id))
}

pub fn mail_setting(db: State, user: User, secret: Secret) -> ProofOnly<Bool> fails nothing {
  claim result

  agree(db, changed(db, user, secret), it => news_mail.is_on(user, it))
}

pub fn news_count(db: State, user: User, secret: Secret) -> ProofOnly<Bool> fails nothing {
  claim result

  agree(db, changed(db, user, secret), it => news.count(user, it))
}

pub fn news_in_thread(db: State, user: User, secret: Secret, id: Text) -> ProofOnly<Bool>
    fails nothing {
  claim result

  other = changed(db, user, secret)
  proof same_items(db.unread, other.unread, id, user.id)
  agree(db, other, it => news.in_thread(user, it, id))
}

pub fn news_list(db: State, user: User, secret: Secret, skip: Size) -> ProofOnly<Bool>
    fails nothing {
  claim result

  other = changed(db, user, secret)
  (keys, other_keys) = (db.unread.entry_keys(user.id), other.unread.entry_keys(user.id))
  proof same_members_sorted(keys, other_keys, (a, b) => a < b)
  prove every id: Text {
    if db.unread.has_alert(id, user.id) returns one
        and other.unread.has_alert(id, user.id) returns two {
      one == two
    }
  } by {
    same_items(db.unread, other.unread, id, user.id)
  }

  (places, other_places) = (db.unread.places_of(user.id), other.unread.places_of(user.id))
  prove identical(places, other_places)
  prove every id: Text {
    if news.show(db, user, id) returns one and news.show(other, user, id) returns two {
      identical(one, two)
    }
  } by {
    same_items(db.unread, other.unread, id, user.id)
  }

  agree(db, other, it => news.list(user, it, skip: skip))
}

proof fn same_items(one: Unread, other: Unread, id: Str, member_id: Str) {
  require every key: ItemKey {
    key.1 != member_id or identical(one.items.row(key), other.items.row(key))
  }

  claim identical(one.items_of(id, member_id), other.items_of(id, member_id))
  claim one.has_alert(id, member_id) == other.has_alert(id, member_id)

  same_members_sorted(one.item_keys(id, member_id), other.item_keys(id, member_id), (a, b) => a < b)
}

// These two walk the user's own complaints, so each first shows that those are the same.
pub fn thread(db: State, user: User, secret: Secret, id: Text, showing: Int) -> ProofOnly<Bool>
    fails nothing {
  claim result

  if secret is not :complaint(..) {
    return agree(db, changed(db, user, secret), it => threads.get(user, it, id, showing: showing))
  }

  other = changed(db, user, secret)
  (keys, other_keys) = (access.own_complaint_keys(db, user), access.own_complaint_keys(other, user))
  proof same_members_sorted(keys, other_keys, (a, b) => a < b)
  (own, other_own) = (access.own_complaints(db, user), access.own_complaints(other, user))
  prove identical(own, other_own)
  agree(db, other, it => threads.get(user, it, id, showing: showing))
}

pub fn own_complaints(db: State, user: User, secret: Secret) -> ProofOnly<Bool> fails nothing {
  claim result

  if secret is not :complaint(..) {
    return agree(db, changed(db, user, secret), it => complaints.mine(user, it))
  }

  other = changed(db, user, secret)
  (keys, other_keys) = (access.own_complaint_keys(db, user), access.own_complaint_keys(other, user))
  proof same_members_sorted(keys, other_keys, (a, b) => a < b)
  (own, other_own) = (access.own_complaints(db, user), access.own_complaints(other, user))
  prove identical(own, other_own)
  agree(db, other, it => complaints.mine(user, it))
}

// These two are meant to tell a moderator about complaints.
pub fn docket(db: State, user: User, secret: Secret, skip: Size) -> ProofOnly<Bool> fails nothing {
  claim result

  if user.role >= Role.moderator.rank() and secret is :complaint(..) { return proof_only(true) }
  agree(db, changed(db, user, secret), it => moderation.docket(user, it, skip: skip))
}

pub fn waiting_count(db: State, user: User, secret: Secret) -> ProofOnly<Bool> fails nothing {
  claim result

  if user.role >= Role.moderator.rank() and secret is :complaint(..) { return proof_only(true) }
  agree(db, changed(db, user, secret), it => moderation.waiting_count(user, it))
}

// ## Comparing

// A refusal can give a secret away too, so it's compared like a reply.
type Outcome<T, E> = replied(T) | refused(E)

fn agree<T, E>(one: State, other: State, ask: fn(State) -> T fails E) -> ProofOnly<Bool> {
  (first, second) = (outcome(one, ask), outcome(other, ask))
  proof_only(identical(first, second))
}

fn outcome<T, E>(db: State, ask: fn(State) -> T fails E) -> Outcome<T, E> {
  :replied(ask(db) catch refusal { return :refused(refusal) })
}
