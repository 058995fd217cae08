// The question that tests share, and the threads that scenes start from.
import server/scenarios { TestClient, wait }
import ./account { joined }
import ./acts { asked, complaining, deciding, editing, pick, pick_and_publish, read_all, replied }
import ./following
import ./forum { Problem }
import ./people { invited }
import ./threads
import ./workbench

pub fn sunroof() -> Problem {
  Problem {
    title: "How do I free a seized sunroof?",
    story: "It stood in a barn for twenty years. The motor clicks, but the panel won't move.",
    make: :mercedes,
    model: "280 SE",
    year: 1970,
    area: :body,
  }
}

// A thread's id, and everyone whom a scene may need. Ann asked, Bo and Cy are her helpers, Di is
// another member, and Mo is a moderator. A scene names those that it uses, as in
// `Cast { id, ann, bo, .. } = solved_thread()`. A test of a race may do better to join just
// those that it needs, since a shorter scene is tried in more orders.
pub data Cast {
  id: Text,
  ann: TestClient,
  bo: TestClient,
  cy: TestClient,
  di: TestClient,
  mo: TestClient,
}

// Ann has asked about the sunroof, and nobody has replied.
pub fn new_thread() -> Cast {
  (ann, bo, cy, di) = (joined("ann"), joined("bo"), joined("cy"), joined("di"))
  (mo, _) = invited("mo", :moderator)
  Cast { id: asked(ann), ann, bo, cy, di, mo }
}

// Bo's reply is the first. If Cy has one, it's the second.
pub fn thread_with(by_bo: Str, by_cy: Str? = none) -> Cast {
  cast = new_thread()
  replied(cast.bo, cast.id, text: by_bo)
  if by_cy is some(text) { replied(cast.cy, cast.id, text: text) }
  cast
}

// Lets all the mail go, and has everyone read their news.
fn settle(cast: Cast) {
  wait(5s)
  read_all([cast.ann, cast.bo, cast.cy, cast.di, cast.mo])
}

// ## With no answer

pub fn sunroof_thread() -> Cast {
  thread_with(
    "Soak the rails. Wait two days. Only then use heat.",
    by_cy: "Pull the fuse. Turn the crank by hand.",
  )
}

// Bo's reply has two slips for him to edit. Nobody has news.
pub fn slip_thread() -> Cast {
  cast = thread_with("Soak the rials. Tighten to 90 Nm.", by_cy: "Pull the fuse.")
  settle(cast)
  cast
}

// Ann's draft has Bo's sentence, and then a step of her own.
pub fn drafted_thread() -> Cast {
  cast = thread_with("Soak the rails.")
  cast.ann.send(pick(cast.id, 1, 0))
  cast.ann.send(Server.workbench.add(cast.id, "Tighten to 90 Nm."))
  cast
}

// ## With an answer

// `sunroof_thread`, where step 1 is Cy's, step 3 is Ann's, and the other three are Bo's.
pub fn solved_thread() -> Cast {
  cast = sunroof_thread()
  Cast { id, ann, .. } = cast
  for call in [pick(id, 2, 0), pick(id, 1, 0), Server.workbench.add(id, "Cover the seats.")] {
    ann.send(call)
  }

  pick_and_publish(ann, id, [(1, 1), (1, 2)])
  cast
}

// Ann has published the sentences of Bo's reply that have these indexes. Nobody has news.
pub fn thread_answered_from(by_bo: Str, sentences: [Int]) -> Cast {
  cast = thread_with(by_bo)
  pick_and_publish(cast.ann, cast.id, sentences.map(sentence => (1, sentence)))
  settle(cast)
  cast
}

// Ann has published Bo's two sentences, and not Cy's. Di follows, and nobody has news.
pub fn quiet_thread() -> Cast {
  cast = thread_with("Soak the rails. Use heat.", by_cy: "Pull the fuse.")
  cast.di.send(Server.following.set(cast.id, true))
  pick_and_publish(cast.ann, cast.id, [(1, 0), (1, 1)])
  settle(cast)
  cast
}

// `slip_thread`, where Ann has published "Tighten to 90 Nm." and Cy's sentence, and has "Soak the
// rials." in her draft alone. Di follows, and nobody has news.
pub fn torque_thread() -> Cast {
  cast = slip_thread()
  cast.di.send(Server.following.set(cast.id, true))
  pick_and_publish(cast.ann, cast.id, [(1, 1), (2, 0)])
  cast.ann.send(pick(cast.id, 1, 0))
  settle(cast)
  cast
}

// Ann has published Bo's "Use heat." and Cy's sentence. Bo's has since been struck, edited out and
// retracted, and nobody has read those three alerts.
pub fn warned_thread() -> Cast {
  cast = thread_with("Use heat.", by_cy: "Pull the fuse.")
  Cast { id, ann, bo, cy, mo, .. } = cast
  pick_and_publish(ann, id, [(1, 0), (2, 0)])
  settle(cast)
  cy.send(complaining(id, 1, 0))
  mo.send(deciding(mo, :struck, "Not alone."))
  bo.send(editing(bo, id, 1, "Use oil."))
  bo.send(Server.threads.retract(id, 1, "It melts."))
  cast
}

// Each step is a reply of Bo's, and Cy has posted ten more. Di follows, and nobody has news.
pub fn long_thread(steps: [Str]) -> Cast {
  cast = new_thread()
  Cast { id, ann, bo, cy, di, .. } = cast
  for step in steps { replied(bo, id, text: step) }
  pick_and_publish(ann, id, List.filled_by(steps.size, at => (at + 1, 0)))
  for _ in 0..10 { replied(cy, id) }
  di.send(Server.following.set(id, true))
  settle(cast)
  cast
}

// The steps are Mo's "Soak the rails." and Bo's "Use heat.", and Cy has complained about Bo's.
pub fn rival_thread() -> Cast {
  cast = new_thread()
  Cast { id, ann, bo, cy, mo, .. } = cast
  replied(mo, id, text: "Soak the rails.")
  replied(bo, id, text: "Use heat.")
  pick_and_publish(ann, id, [(1, 0), (2, 0)])
  cy.send(complaining(id, 2, 0))
  cast
}
