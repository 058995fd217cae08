// What members do in scenes. Each `id` is the question's.
import calls { ExportCall, Seen }
import extra/sortable/moves { Move, Place }
import server/scenarios { TestClient, kill, start }
import ./answers
import ./complaints
import ./edits
import ./forum { Source, Verdict }
import ./moderation
import ./news
import ./questions
import ./readings { answer_of, cases_of, draft_of }
import ./samples { sunroof }
import ./steps { ShownStep }
import ./threads
import ./workbench

// ## Done at once

// Has the member ask about the sunroof, and returns the question's id.
pub fn asked(asker: TestClient) -> Text { asker.send(Server.questions.ask(sunroof())) }

pub fn replied(author: TestClient, id: Str, text: Str = "Try this.") {
  _ = author.send(Server.threads.reply(id, text))
}

// Adds these sentences to the draft, and publishes it. Each is its reply's number and its index.
pub fn pick_and_publish(asker: TestClient, id: Str, sentences: [(Int, Int)]) {
  for (reply, sentence) in sentences { asker.send(pick(id, reply, sentence)) }
  asker.send(publishing(asker, id))
}

pub fn read_all(members: [TestClient]) {
  for member in members {
    for entry in member.send(Server.news.list()).entries {
      member.send(Server.news.mark_read(entry.id, entry.receipt))
    }
  }
}

pub fn restart() {
  kill()
  start([])
}

// ## Calls to send
// A test may keep one for later, as an old screen would, or have someone else send it.

// The call that saves a form which is opened now.
pub fn editing(author: TestClient, id: Str, number: Int, text: Str) -> ExportCall<()> {
  version = author.send(Server.threads.get(id)).posts[number - 1].version
  Server.edits.save(id, number, version, text)
}

pub fn pick(id: Str, reply: Int, sentence: Int) -> ExportCall<()> {
  Server.workbench.borrow(id, Source { reply, sentence })
}

// The call that publishes the draft as it is now.
pub fn publishing(asker: TestClient, id: Str) -> ExportCall<()> {
  Server.answers.publish(id, Seen.of(draft_of(asker, id)))
}

pub fn withdrawing(asker: TestClient, id: Str) -> ExportCall<()> {
  Server.answers.withdraw(id, Seen.of(answer_of(asker, id).published_at))
}

// The call that takes the step at this index out of the draft.
pub fn removing(asker: TestClient, id: Str, index: Int) -> ExportCall<()> {
  Server.workbench.remove(id, Seen.of(draft_of(asker, id)[index]))
}

pub fn to_the_top(step: ShownStep) -> Move<Text> {
  top = Place { list: 0, index: 0 }
  Move { id: step.id, from: top, to: top, before: "a step that has gone" }
}

pub fn complaining(id: Str, reply: Int, sentence: Int) -> ExportCall<()> {
  Server.complaints.make(id, Source { reply, sentence }, "That's not what was meant.")
}

// The call that decides the case that has waited longest.
pub fn deciding(
  moderator: TestClient,
  verdict: Verdict,
  note: Str = "So I find.",
) -> ExportCall<()> {
  Server.moderation.decide(Seen.of(cases_of(moderator)[0]), verdict, note)
}

// The call that lifts the newest ruling.
pub fn lifting(moderator: TestClient) -> ExportCall<()> {
  Server.moderation.lift(Seen.of(moderator.send(Server.moderation.docket()).rulings[0]))
}
