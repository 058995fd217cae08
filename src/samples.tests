// The question that tests share, and the threads that scenes start from.
import server/scenarios { TestClient, wait }
import ./account { joined }
import ./acts { asked, pick, publishing, read_all, replied }
import ./forum { Problem }
import ./threads
import ./workbench

pub fn sunroof() -> Problem {
  Problem {
    title: "How do I free a seized sunroof?",
    story: "It stood in a barn for twenty years. The motor clicks, but the panel won't move.",
    make: :mercedes,
    model: "280 SE",
    year: 1970,
    area: :body,
  }
}

// Ann asks, and Bo and Cy reply. Returns the question's id, and those three.
pub fn sunroof_thread() -> (Text, TestClient, TestClient, TestClient) {
  (ann, bo, cy) = (joined("ann"), joined("bo"), joined("cy"))
  id = asked(ann)
  _ = bo.send(Server.threads.reply(id, "Soak the rails. Wait two days. Only then use heat."))
  _ = cy.send(Server.threads.reply(id, "Pull the fuse. Turn the crank by hand."))
  (id, ann, bo, cy)
}

// Where the cases on editing start. Bo's reply has two slips. It returns what `sunroof_thread`
// does.
pub fn slip_thread() -> (Text, TestClient, TestClient, TestClient) {
  (ann, bo, cy) = (joined("ann"), joined("bo"), joined("cy"))
  id = asked(ann)
  replied(bo, id, text: "Soak the rials. Tighten to 90 Nm.")
  replied(cy, id, text: "Pull the fuse.")
  wait(5s)
  read_all([ann, bo, cy])
  (id, ann, bo, cy)
}

// The same thread, with an answer. Step 1 is Cy's, step 3 is Ann's, and the other three are Bo's.
pub fn solved_thread() -> (Text, TestClient, TestClient, TestClient) {
  (id, ann, bo, cy) = sunroof_thread()
  own_step = Server.workbench.add(id, "Cover the seats.")
  for call in [pick(id, 2, 0), pick(id, 1, 0), own_step, pick(id, 1, 1), pick(id, 1, 2)] {
    ann.send(call)
  }

  ann.send(publishing(ann, id))
  (id, ann, bo, cy)
}
