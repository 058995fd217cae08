// The mail that says that a thread has news. unread.stet says when one is due. Each `id` is the
// question's.
import error
import json { Json }
import smtp
import server/backend { Tx, User }
import server/jobs
import server/mail
import server/members { Members }
import server/store
import ./mail_settings { Mailer }
import ./state { database, State }

export query is_on(user: User, db: State) -> Bool { db.mail_on.get(user.id) else true }

export mutation set(user: User, edit db: State, is_on: Bool) { db.mail_on.put(user.id, is_on) }

// The address and the words are looked up at each try.
data Notice { question_id: Text, member_id: Text }

Notice is Json { is_saved = true }

data Notices {}

Notices is jobs.Queue {
  name = "news"
  Value = Notice
}

pub fn queue(mail_on: store.Table<Text, Bool>, edit tx: Tx, id: Str, member_id: Str) {
  if address_of(mail_on, tx.members, member_id) is none { return }
  Notices {}.add(edit tx, "{id} {member_id}", Notice { question_id: id, member_id })
}

// For an entry that has gone. Otherwise its mail could arrive after an outage, on top of the next
// entry's two.
pub fn cancel(edit tx: Tx, id: Str, member_id: Str) {
  Notices {}.remove_for(edit tx, "{id} {member_id}")
}

// Gives none for someone who isn't to be mailed.
fn address_of(mail_on: store.Table<Text, Bool>, accounts: Members, member_id: Str) -> Text? {
  account = try accounts.get(member_id)
  if account.disabled or mail_on.get(member_id) == false { none } else { account.name }
}

// Sends the mail until the server stops. account_mail.stet logs what's wrong with the settings.
pub fn send_queued() {
  (mailer, site_url) = (mail_settings.mailer(), mail_settings.site_url()) catch _ { return }

  // A full mailbox or a sending limit can look like a refusal that's final.
  options = jobs.Options { give_up: :not_ever }
  Notices {}.run_calls(database, :one_peer, job => send(mailer, site_url, job), options: options)
}

fn send(mailer: Mailer, site_url: Href, job: jobs.Job<Notice>) {
  Notice { question_id: id, member_id } = job.value
  to = address_of(database.state().mail_on, database.members(), member_id) else return
  address = smtp.Address.parse_international(to) else fail jobs.give_up(error.other("bad address"))
  title = database.state().questions.read(id, asked => asked.problem.title) else return
  has_alert = database.state().unread.has_alert(id, member_id)
  (subject, text) = wording(site_url, id, on_one_line(title), has_alert)
  message = smtp.Mail {
    sender: smtp.Mailbox { name: "", address: mailer.sender },
    to: [smtp.Mailbox { name: "", address }],
    subject,
    text,
  }

  jobs.require_sent(mail.try_send_smtp(mailer.relay, job.idempotency_key, message))
}

// This is given no words from the forum but the title.
fn wording(site_url: Href, id: Str, title: Str, has_alert: Bool) -> (Text, Text) {
  thread: Href = "{site_url}/questions/{id}"
  account: Href = "{site_url}/account"
  (kind, detail) = if has_alert {
    ("Alert", "There's an alert about a step of its answer. Read it before you go on with the job.")
  } else {
    ("News", "There's no alert.")
  }

  text = """
    There's news in “{title}”.
    {detail}

    {thread}

    To stop these mails, turn them off in your account:
    {account}

    """

  ("{kind}: {title}", text)
}

// A subject can't have a control character.
fn on_one_line(title: Str) -> Text {
  var line = ""
  for char in title.chars {
    line.push_char(if char < ' ' or char == '\u{7f}' { ' ' } else { char })
  }

  line
}
