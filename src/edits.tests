import tasks
import test_tabs { css }
import server/backend { fake_user }
import server/saved_state { fake_tx }
import server/scenarios { TestClient, anonymous, checkpoint, wait }
import ../share/sentences { Sentence }
import ./account { joined }
import ./acts {
  asked, complaining, deciding, editing, pick, pick_and_publish, publishing, removing, replied,
  restart,
}
import ./forum { Question, Source }
import ./main { play }
import ./readings { edited_out, mail_counts, news_of }
import ./samples { Cast, slip_thread, sunroof }
import ./threads
import ./workbench

with scenarios

fn texts_in(reader: TestClient, id: Str) -> List<Text> {
  reader.send(Server.threads.get(id)).posts.map(post => {
    post.sentences.map(piece => piece.lead + piece.words).join("")
  })
}

test "an edit changes just the text, is no news, and outlasts a restart" {
  play(() => {
    Cast { id, ann, bo, cy, .. } = slip_thread()
    (was, since) = (ann.send(Server.threads.get(id)).posts, checkpoint())
    wait(1h)
    bo.send(editing(bo, id, 1, "Soak the rails. Wait a day. Tighten to 9 Nm."))
    for _ in 0..2 {
      expect texts_in(ann, id) == ["Soak the rails. Wait a day. Tighten to 9 Nm.", "Pull the fuse."]
      expect ann.send(Server.threads.get(id)).posts is [first, second]
        and first == threads.Post { ..was[0], sentences: first.sentences, version: 1 }
        and second == was[1]
      expect [ann, bo, cy].flat_map(news_of).is_empty() and mail_counts(since) == [0, 0, 0, 0, 0]
      restart()
    }
  })
}

test "nobody but its author can edit a reply" {
  play(() => {
    Cast { id, ann, bo, cy, mo, .. } = slip_thread()
    call = editing(bo, id, 1, "Use a hammer.")
    for other in [ann, cy, mo] {
      expect other.send(call) fails e
        and e.kind is :forbidden
        and e.message == "Only its author can edit a reply."
    }

    expect anonymous().post_call(call).status() == 401
    expect bo.send(Server.edits.save(id, 3, 0, "Hello.")) fails e and e.kind is :not_found
    expect texts_in(bo, id) == ["Soak the rials. Tighten to 90 Nm.", "Pull the fuse."]
  })
}

test "a moderator has only three edits, and only 24 hours" {
  play(() => {
    Cast { id, mo, .. } = slip_thread()
    for _ in 0..2 { replied(mo, id) }
    for count in 1..=3 { mo.send(editing(mo, id, 3, "Try {count}.")) }
    expect mo.send(editing(mo, id, 3, "Try 4.")) fails e
      and e.message == "A reply can only be edited three times."
    wait(24h)
    restart()
    expect mo.send(editing(mo, id, 4, "Try 1.")) fails e
      and e.message == "A reply can only be edited in its first 24 hours."
  })
}

// Bo has posted a reply at the epoch, which an earlier release cut after "min.".
fn with_old_reply() -> State {
  var db = State {}
  db.replies.insert(("roof", 1), Reply {
    author_id: "bo",
    posted_at: Moment.epoch(),
    sentences: [
      Sentence { lead: "", words: "Wait 10 min." },
      Sentence { lead: " ", words: "or so." },
    ],
  })

  db
}

test "the last moment to edit is just short of 24 hours, however late the last edit was" {
  var db = with_old_reply(), in_time = fake_tx("bo", Moment.epoch() + 24h - 1ms)
  save(fake_user("bo"), edit db, edit in_time, "roof", 1, 0, "Wait.")
  var too_late = fake_tx("bo", Moment.epoch() + 24h)
  expect save(fake_user("bo"), edit db, edit too_late, "roof", 1, 1, "Go.") fails calls.CallError(e)
    and e.message == "A reply can only be edited in its first 24 hours."
}

test "the same text is no edit, even if it would be cut differently today" {
  var db = with_old_reply(), tx = fake_tx("bo", Moment.epoch())
  save(fake_user("bo"), edit db, edit tx, "roof", 1, 0, " Wait 10 min. or so.\n")
  expect db.replies.get(("roof", 1)) == with_old_reply().replies.get(("roof", 1))
}

test "an old form is refused even if the edit since has been undone" {
  play(() => {
    Cast { id, cy, .. } = slip_thread()
    old_form = editing(cy, id, 2, "Pull the relay.")
    for text in ["Pull the plug.", "Pull the fuse."] { cy.send(editing(cy, id, 2, text)) }
    expect cy.send(old_form) fails e and e.message.starts_with("This reply has been edited since")
  })
}

test "of several tabs at once, only one gets the last edit" {
  set_time_limit(3m)
  play(() => {
    (id, bo) = (asked(joined("ann")), joined("bo"))
    replied(bo, id)
    for text in ["One.", "Two."] { bo.send(editing(bo, id, 1, text)) }
    simulate(only: [], () => {
      // The third guesses at the next version.
      statuses = tasks.map_index(3, i => {
        bo.post_call(Server.edits.save(id, 1, 2 + i / 2, "Tab {i}.")).status()
      })

      expect statuses.count(status => status == 200) == 1
      expect texts_in(bo, id)[0] == "Tab {statuses.find(200) else never}."
    })
  })
}

test "an edit neither uses up the day's replies nor needs one" {
  set_time_limit(2m)
  play(() => {
    Cast { id, bo, .. } = slip_thread()
    for _ in 0..48 { replied(bo, id) }
    bo.send(editing(bo, id, 1, "Soak the rails."))
    replied(bo, id)
    expect replied(bo, id) fails e and e.message.starts_with("You can post up to 50 replies")
    bo.send(editing(bo, id, 1, "Oil the rails."))
    expect texts_in(bo, id)[0] == "Oil the rails."
  })
}

// ## Sentences that have been borrowed

test "a published step keeps its words and credit, and warns if they're edited out" with test_tabs {
  play(() => {
    Cast { id, ann, bo, cy, .. } = slip_thread()
    pick_and_publish(ann, id, [(1, 0), (1, 1), (2, 0)])
    bo.send(editing(bo, id, 1, "Wait a day. Tighten to 9 Nm. Soak the rials."))
    restart()
    tab = cy.open_tab("/questions/{id}")
    expect tab.texts(css(".step-words"))
      == ["Soak the rials.", "Tighten to 90 Nm.", "Pull the fuse."]
    expect tab.texts(css(".percent")) == ["67%", "33%"]
    expect tab.texts(css("#step-2 .notice")) == [edited_out]
    expect tab.count(css(".news .notice")) == 1 and tab.count(css(".notice")) == 2
    expect tab.attribute(css("#step-2 a.source"), "href") == "#reply-1"
    expect tab.attribute(css("#step-1 a.source"), "href") == "#sentence-1-0"
    expect tab.texts(css("#sentence-1-0.used .words")) == ["Soak the rials."]
    expect tab.count(css("#reply-1 .used")) == 1

    news = bo.open_tab("/news")
    expect news.attribute("Tighten to 90 Nm.", "href") == "/questions/{id}?reply=1#reply-1"
    expect news.attribute("Soak the rials.", "href") == "/questions/{id}?reply=1#sentence-1-0"
    news.click("Your threads")
    expect news.texts(css(".quote")) == ["“Soak the rials.”", "“Tighten to 90 Nm.” Reply edited"]

    // It may stay through a revision, and a retraction still reaches it.
    ann.send(removing(ann, id, 2))
    ann.send(publishing(ann, id))
    bo.send(Server.threads.retract(id, 1, "No."))
    tab.reload()
    expect tab.texts(css("#step-2 .notice")) == ["bo retracted this reply. No.", edited_out]
    expect tab.count(css(".percent")) == 0
  })
}

test "a sentence that's edited out can't be picked or newly published" with test_tabs {
  play(() => {
    Cast { id, ann, bo, .. } = slip_thread()
    ann.send(pick(id, 1, 1))
    old_screen = publishing(ann, id)
    bo.send(editing(bo, id, 1, "Soak the rails. Tighten to 9 Nm."))
    expect ann.send(old_screen) fails e and e.code == "changed_elsewhere"
    expect ann.send(publishing(ann, id)) fails e
      and e.message == "Step 1 can't be borrowed any more. Remove it, and then publish."
    expect ann.send(pick(id, 1, 0)) fails e
      and e.message == "Its author has since edited the reply, and may have changed that sentence."

    tab = ann.open_tab("/questions/{id}/workbench")
    expect tab.texts(css(".draft :is(.step-words, .notice)")) == ["Tighten to 90 Nm.", edited_out]
    tab.click("Remove step 1")
    tab.click("Tighten to 9 Nm.")
    tab.click("Publish answer")
    expect tab.texts(css(".answer :is(.step-words, .notice)")) == ["Tighten to 9 Nm."]
  })
}

test "a struck sentence stays struck, though it's moved, or taken out and put back" {
  play(() => {
    Cast { id, ann, bo, cy, mo, .. } = slip_thread()
    pick_and_publish(ann, id, [(1, 0), (1, 1), (2, 0)])
    cy.send(complaining(id, 1, 1))
    mo.send(deciding(mo, :struck, "Not alone."))
    ann.send(removing(ann, id, 1))
    ann.send(publishing(ann, id))
    if each(false, true) { bo.send(editing(bo, id, 1, "Wait.")) }
    bo.send(editing(bo, id, 1, "Tighten to 90 Nm. Soak the rials."))

    pieces = ann.send(Server.threads.get(id)).posts[0].sentences
    expect ann.send(pick(id, 1, pieces[0].index)) fails e
      and e.message == "A moderator has struck that sentence."

    // Nor can the other one get into the draft twice.
    ann.send(pick(id, 1, pieces[1].index))
    expect ann.send(Server.workbench.get(id)).progress is :published
  })
}

test "a moderator sees a sentence in the last text that had it" with test_tabs {
  play(() => {
    Cast { id, ann, bo, cy, mo, .. } = slip_thread()
    pick_and_publish(ann, id, [(1, 0), (1, 1), (2, 0)])
    cy.send(complaining(id, 1, 1))
    old_screen = deciding(mo, :dismissed, "It's fair.")
    bo.send(editing(bo, id, 1, "Tighten to 90 Nm. Only on a lorry."))
    expect mo.send(old_screen) fails e and e.code == "changed_elsewhere"
    bo.send(editing(bo, id, 1, "Tighten to 9 Nm."))

    tab = mo.open_tab("/moderation")
    expect tab.texts(css(".contexts > :first-child > *"))
      == ["As bo wrote it (edited)", "Tighten to 90 Nm. Only on a lorry."]
    expect tab.texts(css(".contexts .used")) == ["Tighten to 90 Nm.", "Tighten to 90 Nm."]
    expect tab.texts(css(".case > .notice")) == [edited_out]
    expect tab.texts(css(".contexts .badge")) == ["Reply edited", "Reply edited"]

    mo.send(deciding(mo, :struck, "Not alone."))
    own = cy.open_tab("/complaints")
    expect own.texts(css("blockquote p")) == ["Tighten to 90 Nm."]
    expect own.attribute(css("blockquote a"), "href") == "/questions/{id}?reply=1#reply-1"
  })
}

// ## Whose words a step is

test "the asker can't type out a helper's sentence from before or after an edit" {
  play(() => {
    Cast { id, ann, bo, .. } = slip_thread()
    bo.send(editing(bo, id, 1, "Tighten to 9 Nm."))
    for text in ["Tighten to 90 Nm.", "Tighten to 9 Nm."] {
      expect ann.send(Server.workbench.add(id, text)) fails e
        and e.message.starts_with("bo wrote that.")
    }
  })
}

table Writer | id: Str {
  asker      | "ann"
  helper     | "bo"
}

table Advice | words: Str {
  dry        | "Dry it."
  oil        | "Oil it."
  push       | "Push it."
}

// Each is a writer, the reply that they edit if they can, and their text. Otherwise they post it.
type Writings = List<(Writer, u8, Advice)> where it.size <= 12

test "the asker's sentence is theirs just if they wrote it first, by posting or by editing" (
  writings: Writings,
) {
  // It all happens at the same moment.
  var db = State {}, history = List<(Writer, Int, Advice)>()
  question = Question { asker_id: "ann", asked_at: Moment.epoch(), problem: sunroof() }
  db.questions.insert("roof", question)
  for (writer, choice, advice) in writings {
    var tx = fake_tx(writer.id, Moment.epoch()), number = Int(choice) % 4
    user = fake_user(writer.id)
    text = ReplyText.of(advice.words) else never
    if db.replies.get(("roof", number)) is some(reply) and deadline(user, reply) is not none {
      save(user, edit db, edit tx, "roof", number, reply.edits.size, text)
    } else {
      number = threads.reply(user, edit db, edit tx, "roof", text)
    }

    history.push((writer, number, advice))
  }

  for post in threads.get(fake_user("ann"), db, "roof").posts {
    if post.author.id != "ann" { continue }
    piece = post.sentences[0]
    first = history.find_where(it => it.1 == post.number and it.2.words == piece.words) else never
    var after = copy db, tx = fake_tx("ann", Moment.epoch()), is_refused = false
    source = Source { reply: post.number, sentence: piece.index }
    workbench.borrow(fake_user("ann"), edit after, edit tx, "roof", source) catch _ {
      is_refused = true
    }

    expect is_refused == history[..first].any(it => it.0 is :helper and it.2.words == piece.words)
  }
}
