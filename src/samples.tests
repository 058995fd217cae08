// The questions and replies that tests share.
import calls { ExportCall, Seen }
import server/scenarios { TestClient, wait }
import ./account { joined }
import ./answers
import ./complaints
import ./edits
import ./forum { Problem, Source, Verdict }
import ./moderation
import ./news { read_all }
import ./questions
import ./threads
import ./workbench

pub fn sunroof() -> Problem {
  Problem {
    title: "How do I free a seized sunroof?",
    story: "It stood in a barn for twenty years. The motor clicks, but the panel won't move.",
    make: :mercedes,
    model: "280 SE",
    year: 1970,
    area: :body,
  }
}

// Has the member ask about the sunroof, and returns the question's id.
pub fn asked(asker: TestClient) -> Text { asker.send(Server.questions.ask(sunroof())) }

pub fn replied(author: TestClient, id: Str, text: Str = "Try this.") {
  _ = author.send(Server.threads.reply(id, text))
}

// Ann asks, and Bo and Cy reply. Returns the question's id, and those three.
pub fn sunroof_thread() -> (Text, TestClient, TestClient, TestClient) {
  (ann, bo, cy) = (joined("ann"), joined("bo"), joined("cy"))
  id = asked(ann)
  _ = bo.send(Server.threads.reply(id, "Soak the rails. Wait two days. Only then use heat."))
  _ = cy.send(Server.threads.reply(id, "Pull the fuse. Turn the crank by hand."))
  (id, ann, bo, cy)
}

// Where the cases on editing start. Bo's reply has two slips. It returns what `sunroof_thread`
// does.
pub fn slip_thread() -> (Text, TestClient, TestClient, TestClient) {
  (ann, bo, cy) = (joined("ann"), joined("bo"), joined("cy"))
  id = asked(ann)
  replied(bo, id, text: "Soak the rials. Tighten to 90 Nm.")
  replied(cy, id, text: "Pull the fuse.")
  wait(5s)
  read_all([ann, bo, cy])
  (id, ann, bo, cy)
}

// The call that saves a form which is opened now.
pub fn editing(author: TestClient, id: Str, number: Int, text: Str) -> ExportCall<()> {
  version = author.send(Server.threads.get(id)).posts[number - 1].version
  Server.edits.save(id, number, version, text)
}

pub fn pick(id: Str, reply: Int, sentence: Int) -> ExportCall<()> {
  Server.workbench.borrow(id, Source { reply, sentence })
}

// The call that publishes the draft as it is now.
pub fn publishing(asker: TestClient, id: Str) -> ExportCall<()> {
  Server.answers.publish(id, Seen.of(asker.send(Server.workbench.get(id)).steps))
}

pub fn withdrawing(asker: TestClient, id: Str) -> ExportCall<()> {
  answer = asker.send(Server.threads.get(id)).answer else panic("there's no answer")
  Server.answers.withdraw(id, Seen.of(answer.published_at))
}

// The call that takes the step at this index out of the draft.
pub fn removing(asker: TestClient, id: Str, index: Int) -> ExportCall<()> {
  Server.workbench.remove(id, Seen.of(asker.send(Server.workbench.get(id)).steps[index]))
}

// The same thread, with an answer. Step 1 is Cy's, step 3 is Ann's, and the other three are Bo's.
pub fn solved_thread() -> (Text, TestClient, TestClient, TestClient) {
  (id, ann, bo, cy) = sunroof_thread()
  own_step = Server.workbench.add(id, "Cover the seats.")
  for call in [pick(id, 2, 0), pick(id, 1, 0), own_step, pick(id, 1, 1), pick(id, 1, 2)] {
    ann.send(call)
  }

  ann.send(publishing(ann, id))
  (id, ann, bo, cy)
}

pub fn complaining(id: Str, reply: Int, sentence: Int) -> ExportCall<()> {
  Server.complaints.make(id, Source { reply, sentence }, "That's not what was meant.")
}

// The call that decides the case that has waited longest.
pub fn deciding(moderator: TestClient, verdict: Verdict, note: Str) -> ExportCall<()> {
  case = copy moderator.send(Server.moderation.docket()).cases[0]
  Server.moderation.decide(Seen.of(case), verdict, note)
}

// The call that lifts the newest ruling.
pub fn lifting(moderator: TestClient) -> ExportCall<()> {
  Server.moderation.lift(Seen.of(moderator.send(Server.moderation.docket()).rulings[0]))
}
