import tasks
import server/backend { fake_user }
import server/saved_state { fake_tx }
import server/scenarios { TestClient, anonymous, checkpoint, kill, start, wait }
import ../share/sentences { Sentence }
import ./main { play }
import ./news { news_of }
import ./news_mail { mail_counts }
import ./people { invited }
import ./samples { editing, replied, slip_thread }
import ./threads

with scenarios

fn texts_in(reader: TestClient, id: Str) -> List<Text> {
  reader.send(Server.threads.get(id)).posts.map(post => {
    post.sentences.map(piece => piece.lead + piece.words).join("")
  })
}

fn restart() {
  kill()
  start([])
}

test "an edit changes just the text, is no news, and outlasts a restart" {
  play(() => {
    (id, ann, bo, cy) = slip_thread()
    (was, since) = (ann.send(Server.threads.get(id)).posts, checkpoint())
    wait(1h)
    bo.send(editing(bo, id, 1, "Soak the rails. Wait a day. Tighten to 9 Nm."))
    for _ in 0..2 {
      expect texts_in(ann, id) == ["Soak the rails. Wait a day. Tighten to 9 Nm.", "Pull the fuse."]
      expect ann.send(Server.threads.get(id)).posts is [first, second]
        and first == threads.Post { ..was[0], sentences: first.sentences, version: 1 }
        and second == was[1]
      expect [ann, bo, cy].flat_map(news_of).is_empty() and mail_counts(since) == [0, 0, 0, 0, 0]
      restart()
    }
  })
}

test "nobody but its author can edit a reply" {
  play(() => {
    (id, ann, bo, cy) = slip_thread()
    call = editing(bo, id, 1, "Use a hammer.")
    for other in [ann, cy, invited("mo", :moderator).0] {
      expect other.send(call) fails e
        and e.kind is :forbidden
        and e.message == "Only its author can edit a reply."
    }

    expect anonymous().post_call(call).status() == 401
    expect bo.send(Server.edits.save(id, 3, 0, "Hello.")) fails e and e.kind is :not_found
    expect texts_in(bo, id) == ["Soak the rials. Tighten to 90 Nm.", "Pull the fuse."]
  })
}

test "a moderator has only three edits, and only 24 hours" {
  play(() => {
    (id, (mo, _)) = (slip_thread().0, invited("mo", :moderator))
    for _ in 0..2 { replied(mo, id) }
    for count in 1..=3 { mo.send(editing(mo, id, 3, "Try {count}.")) }
    expect mo.send(editing(mo, id, 3, "Try 4.")) fails e
      and e.message == "A reply can only be edited three times."
    wait(24h)
    restart()
    expect mo.send(editing(mo, id, 4, "Try 1.")) fails e
      and e.message == "A reply can only be edited in its first 24 hours."
  })
}

// Bo has posted a reply at the epoch, which an earlier release cut after "min.".
fn with_old_reply() -> State {
  var db = State {}
  db.replies.insert(("roof", 1), Reply {
    author_id: "bo",
    posted_at: Moment.epoch(),
    sentences: [
      Sentence { lead: "", words: "Wait 10 min." },
      Sentence { lead: " ", words: "or so." },
    ],
  })

  db
}

test "the last moment to edit is just short of 24 hours, however late the last edit was" {
  var db = with_old_reply(), in_time = fake_tx("bo", Moment.epoch() + 24h - 1ms)
  save(fake_user("bo"), edit db, edit in_time, "roof", 1, 0, "Wait.")
  var too_late = fake_tx("bo", Moment.epoch() + 24h)
  expect save(fake_user("bo"), edit db, edit too_late, "roof", 1, 1, "Go.") fails calls.CallError(e)
    and e.message == "A reply can only be edited in its first 24 hours."
}

test "the same text is no edit, even if it would be cut differently today" {
  var db = with_old_reply(), tx = fake_tx("bo", Moment.epoch())
  save(fake_user("bo"), edit db, edit tx, "roof", 1, 0, " Wait 10 min. or so.\n")
  expect db.replies.get(("roof", 1)) == with_old_reply().replies.get(("roof", 1))
}

test "an old form is refused even if the edit since has been undone" {
  play(() => {
    (id, _, _, cy) = slip_thread()
    old_form = editing(cy, id, 2, "Pull the relay.")
    for text in ["Pull the plug.", "Pull the fuse."] { cy.send(editing(cy, id, 2, text)) }
    expect cy.send(old_form) fails e and e.message.starts_with("This reply has been edited since")
  })
}

test "of several tabs at once, only one gets the last edit" {
  set_time_limit(3m)
  play(() => {
    (id, _, bo, _) = slip_thread()
    for text in ["One.", "Two."] { bo.send(editing(bo, id, 1, text)) }
    simulate(only: [], () => {
      // The third guesses at the next version.
      statuses = tasks.map_index(3, i => {
        bo.post_call(Server.edits.save(id, 1, 2 + i / 2, "Tab {i}.")).status()
      })

      expect statuses.count(status => status == 200) == 1
      expect texts_in(bo, id)[0] == "Tab {statuses.find(200) else never}."
    })
  })
}

test "an edit neither uses up the day's replies nor needs one" {
  set_time_limit(2m)
  play(() => {
    (id, _, bo, _) = slip_thread()
    for _ in 0..48 { replied(bo, id) }
    bo.send(editing(bo, id, 1, "Soak the rails."))
    replied(bo, id)
    expect replied(bo, id) fails e and e.message.starts_with("You can post up to 50 replies")
    bo.send(editing(bo, id, 1, "Oil the rails."))
    expect texts_in(bo, id)[0] == "Oil the rails."
  })
}
