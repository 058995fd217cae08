// What members find when they look, for scenes to compare. Each `id` is the question's.
import server/scenarios { Checkpoint, TestClient, wait }
import ./answers { Procedure }
import ./listings { Filter }
import ./moderation { Case }
import ./news { ShownEvent, ThreadNews }
import ./steps { ShownStep }
import ./threads
import ./workbench

pub fn draft_of(asker: TestClient, id: Str) -> List<ShownStep> {
  asker.send(Server.workbench.get(id)).steps
}

pub fn answer_of(reader: TestClient, id: Str) -> Procedure {
  reader.send(Server.threads.get(id)).answer else panic("there's no answer")
}

pub fn shares_in(reader: TestClient, id: Str) -> List<Text> {
  answer_of(reader, id).shares.map(share => "{share.helper.name} {share.percent}%")
}

pub fn cases_of(moderator: TestClient) -> List<Case> {
  moderator.send(Server.moderation.docket()).cases
}

// What the list of questions says of the newest one.
pub fn listed_warnings(reader: TestClient) -> Int {
  reader.send(Server.listings.find(Filter {}, none)).listings[0].answer?.doubtful else 0
}

// The warning on a step of Bo's that he has edited out.
pub const edited_out = "bo has since edited the reply. This sentence may have been changed or removed, so check it there."

// ## News and mail

// Each of the member's entries, in a few words.
pub fn news_of(member: TestClient) -> List<Text> {
  member.send(Server.news.list()).entries.map(entry => lines_of(entry).join(" | "))
}

pub fn lines_of(entry: ThreadNews) -> List<Text> {
  var parts = entry.items.map(item => describe(item.event))
  if entry.replies is some(replies) { parts.push("{replies.count} from #{replies.first}") }
  parts
}

fn describe(event: ShownEvent) -> Text {
  match event {
    :answer(change) => change.name
    :came_in(quote) => "in: {quote.words}"
    :left(quote) => "out: {quote.words}"
    :retracted(author, reason, steps) =>
      "{author.name} retracted: {steps.map(step => step.words).join(" + ")} ({reason})"
    :edited(author, steps) => "{author.name} edited: {steps.map(step => step.words).join(" + ")}"
    :ruled(step, none) => "lifted: {step.words}"
    :ruled(step, some(ruling)) =>
      "{if ruling.is_struck { "struck" } else { "noted" }}: {step.words} ({ruling.note})"
    :decided(quote, outcome) => "verdict {outcome.verdict.name}: {quote.words} ({outcome.note})"
  }
}

// How many mails they have had, once all have been sent.
pub fn mails_to(name: Str, since: Checkpoint) -> Int {
  wait(5s)
  sent_to(name, since)
}

// The same for Ann, Bo, Cy, Di and Mo.
pub fn mail_counts(since: Checkpoint) -> List<Int> {
  wait(5s)
  "ann bo cy di mo".words().list().map(name => sent_to(name, since))
}

fn sent_to(name: Str, since: Checkpoint) -> Int {
  since.outgoing_calls("MAIL {name}@example.com").size
}
