import test_tabs { css }
import server/backend { fake_user }
import server/private_rows { Private }
import server/scenarios { becomes_true, wait }
import ../share/sentences { Sentence }
import ./account { joined }
import ./acts {
  asked, pick, pick_and_publish, publishing, read_all, removing, restart, withdrawing,
}
import ./forum { DraftAnswer, Question, Reply }
import ./main { play }
import ./readings { answer_of, draft_of, edited_out, listed_warnings, news_of, shares_in }
import ./samples { Cast, solved_thread, sunroof, sunroof_thread, thread_with, warned_thread }
import ./threads
import ./workbench

with scenarios

test "an answer appears above the thread only once it's published" with test_tabs {
  play(() => {
    Cast { id, ann, bo, .. } = sunroof_thread()
    (bench, reader) = (ann.open_tab("/questions/{id}/workbench"), bo.open_tab("/questions/{id}"))
    expect bench.is_disabled("Publish answer")
    bench.click("Pull the fuse.")
    bench.click("Wait two days.")
    wait(5s)
    expect reader.count(css(".step")) == 0 and reader.count(css(".marker")) == 0

    bench.click("Publish answer")
    expect bench.address() == "/questions/{id}"
    expect becomes_true(5s, () => reader.is_visible("Accepted answer"))
    expect reader.texts(css(".step-words")) == ["Pull the fuse.", "Wait two days."]
    expect not reader.is_visible("Revise") and not reader.is_visible("Withdraw")
  })
}

test "each step links to its sentence, which links back" with test_tabs {
  play(() => {
    Cast { id, bo, .. } = solved_thread()
    tab = bo.open_tab("/questions/{id}")
    for number in [1, 2, 4, 5] {
      source = tab.attribute(css("#step-{number} a.source"), "href") else never
      expect tab.texts(css("{source} .words")) == tab.texts(css("#step-{number} .step-words"))
      expect tab.attribute(css("{source} .marker"), "href") == "#step-{number}"
    }

    expect tab.texts(css("#step-3 .source")) == ["Added by ann"]
    expect tab.count(css(".marker")) == 4
  })
}

test "a retraction puts a warning on every step from that reply, and no other" with test_tabs {
  play(() => {
    Cast { id, ann, bo, .. } = solved_thread()
    tab = ann.open_tab("/questions/{id}")
    expect tab.count(css(".answer .warning")) == 0
    bo.send(Server.threads.retract(id, 1, "It scorches."))
    expect becomes_true(5s, () => tab.count(css(".step .warning")) == 3)
    for number in [2, 4, 5] {
      expect tab.texts(css("#step-{number} .warning")) == ["bo retracted this reply. It scorches."]
    }

    restart()
    tab.reload()
    expect tab.texts(css(".retracted .step-words"))
      == ["Soak the rails.", "Wait two days.", "Only then use heat."]
  })
}

test "a step that's struck, edited out and retracted shows all three, and counts as one"
    with test_tabs {
  play(() => {
    Cast { id, ann, .. } = warned_thread()
    tab = ann.open_tab("/questions/{id}")
    expect tab.texts(css("#step-1 :is(.step-words, .notice)")) == [
      "Use heat.",
      "bo retracted this reply. It melts.",
      edited_out,
      "Struck as out of context by moderator mo. Not alone.",
    ]
    expect shares_in(ann, id) == ["cy 100%"] and listed_warnings(ann) == 1
    expect tab.texts(css(".uncounted li")) == ["1 retracted step"]

    tab.click(css("#reply-1 .member"))
    expect tab.texts(css(".quote .badge")) == ["Retracted", "Reply edited", "Struck"]
  })
}

test "a sentence that's retracted while it's only in the draft can't be published" {
  play(() => {
    Cast { id, ann, bo, .. } = sunroof_thread()
    expect ann.send(publishing(ann, id)) fails e and e.message == "Add at least one step first."
    for call in [pick(id, 2, 0), pick(id, 1, 0)] { ann.send(call) }
    from_old_screen = publishing(ann, id)
    bo.send(Server.threads.retract(id, 1, "It scorches."))
    expect ann.send(from_old_screen) fails e and e.code == "changed_elsewhere"
    expect ann.send(publishing(ann, id)) fails e and e.message.starts_with("Step 2 can't be")
  })
}

test "a draft that another tab has changed isn't published unseen" {
  play(() => {
    Cast { id, ann, bo, .. } = sunroof_thread()
    ann.send(Server.workbench.add(id, "Open it."))
    from_old_screen = publishing(ann, id)
    step_id = copy draft_of(ann, id)[0].id
    _ = ann.send(Server.workbench.reword(id, step_id, calls.Edit.of("Open it.", "Kick it.")))
    expect ann.send(from_old_screen) fails e and e.code == "changed_elsewhere"
    expect bo.send(Server.threads.get(id)).answer is none
  })
}

test "a revision is private until it's published, and a warned step keeps its warning" {
  play(() => {
    Cast { id, ann, bo, .. } = solved_thread()
    bo.send(Server.threads.retract(id, 1, "It scorches."))
    ann.send(pick(id, 2, 1))
    expect bo.send(Server.threads.get(id)).answer?.steps.size == 5
    ann.send(publishing(ann, id))
    expect answer_of(bo, id).steps.map(step => step.retraction is not none)
      == [false, true, false, true, true, false]
  })
}

test "the asker discards a revision, and then withdraws the answer" with test_tabs {
  play(() => {
    Cast { id, ann, .. } = solved_thread()
    tab = ann.open_tab("/questions/{id}")
    tab.click("Revise")
    expect tab.is_disabled("Publish changes") and not tab.is_visible("Discard changes")
    tab.click("Remove step 1")
    tab.click("Discard changes")
    tab.click("Discard them")
    expect tab.texts(css("#step-1 .step-words")) == ["Pull the fuse."]

    tab.click("Back to the thread")
    tab.click("Withdraw")
    tab.click("Withdraw it")
    expect not tab.is_visible("Accepted answer")
    tab.click("Piece the answer together")
    expect tab.count(css(".step")) == 5 and tab.is_enabled("Publish answer")
  })
}

test "a withdrawn answer leaves just the draft, and a retraction then alerts nobody" {
  play(() => {
    Cast { id, ann, bo, .. } = thread_with("Use a torch.")
    ann.send(Server.workbench.add(id, "Cover the seats."))
    pick_and_publish(ann, id, [(1, 0)])
    ann.send(removing(ann, id, 0))
    ann.send(withdrawing(ann, id))
    expect draft_of(ann, id).map(step => step.words) == ["Use a torch."]

    read_all([ann])
    bo.send(Server.threads.retract(id, 1, "It melts."))
    expect news_of(ann).is_empty()
    expect ann.send(publishing(ann, id)) fails e
      and e.message == "Step 1 can't be borrowed any more. Remove it, and then publish."
  })
}

test "an answer that's been revised isn't withdrawn from an old screen" {
  play(() => {
    Cast { id, ann, bo, .. } = solved_thread()
    from_old_screen = withdrawing(ann, id)
    ann.send(pick(id, 2, 1))
    ann.send(publishing(ann, id))
    expect ann.send(from_old_screen) fails e and e.code == "changed_elsewhere"
    expect bo.send(Server.threads.get(id)).answer?.steps.size == 6
  })
}

test "a draft of sixty long sentences of control characters can be published" {
  set_time_limit(3m)
  play(() => {
    (ann, sentence) = (joined("ann"), "\u{1}".repeat(6_000))
    id = asked(ann)
    for helper in [joined("bo"), joined("cy")] {
      for _ in 0..30 {
        ann.send(pick(id, helper.send(Server.threads.reply(id, sentence)), 0))
      }
    }

    ann.send(publishing(ann, id))
    expect answer_of(ann, id).steps.map(step => step.words) == List.filled(60, sentence)
  })
}

test "nobody else can publish or withdraw the answer" {
  play(() => {
    Cast { id, ann, bo, mo, .. } = solved_thread()
    for other in [bo, mo] {
      for call in [publishing(ann, id), withdrawing(ann, id)] {
        expect other.send(call) fails e and e.kind is :forbidden
      }
    }
  })
}

test "a reply that was cut by an earlier rule keeps its pieces, its steps and its credit" {
  var db = State {}
  saved_at = Moment.epoch()
  pieces = [
    Sentence { lead: "", words: "Wait 10 min." },
    Sentence { lead: " ", words: "before you crank it." },
  ]
  first = Step { id: "1", content: :borrowed(Source { reply: 1, sentence: 0 }) }
  second = Step { id: "2", content: :borrowed(Source { reply: 1, sentence: 1 }) }
  question = Question { asker_id: "ann", asked_at: saved_at, problem: sunroof() }
  db.questions.insert("roof", question)
  db.replies.insert(("roof", 1), Reply { author_id: "bo", posted_at: saved_at, sentences: pieces })
  db.answers.insert("roof", Answer { steps: [first], published_at: saved_at })
  db.drafts.insert("roof", Private("ann", DraftAnswer { steps: [first, second] }))

  thread = threads.get(fake_user("ann"), db, "roof")
  answer = thread.answer else never
  expect thread.posts[0].sentences.map(it => Sentence { lead: it.lead, words: it.words }) == pieces
  expect answer.steps.map(step => "{step.author.id}: {step.words}") == ["bo: Wait 10 min."]
  expect answer.shares.map(share => "{share.helper.id} {share.percent}%") == ["bo 100%"]

  draft = workbench.get(fake_user("ann"), db, "roof")
  expect draft.steps.map(step => "{step.author.id}: {step.words}")
    == ["bo: Wait 10 min.", "bo: before you crank it."]
  expect draft.shares.map(share => "{share.helper.id} {share.steps}") == ["bo 2"]
}
