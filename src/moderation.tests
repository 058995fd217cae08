import tasks
import test_tabs { css }
import server/scenarios { TestClient, becomes_true }
import ./account { joined, signed_in }
import ./acts {
  asked, complaining, deciding, lifting, pick, pick_and_publish, publishing, removing, replied,
  withdrawing,
}
import ./complaints
import ./helpers
import ./main { play }
import ./people { invited }
import ./readings { answer_of, cases_of }
import ./samples { Cast, rival_thread, solved_thread, sunroof_thread, thread_answered_from }
import ./threads
import ./workbench

with scenarios

fn verdicts_of(member: TestClient) -> List<Verdict?> {
  member.send(Server.complaints.mine()).map(complaint => complaint.outcome?.verdict)
}

test "a decision answers each complaint about its sentence, and only a strike costs credit" {
  play(() => {
    Cast { id, bo, cy, mo, .. } = solved_thread()
    for member in [copy bo, copy cy] { member.send(complaining(id, 1, 2)) }
    cy.send(complaining(id, 1, 0))
    expect cases_of(mo).map(case => case.objections.size) == [2, 1]

    verdict = each(Verdict.dismissed, Verdict.noted, Verdict.struck)
    mo.send(deciding(mo, verdict))
    expect verdicts_of(bo) == [some(verdict)] and verdicts_of(cy) == [none, some(verdict)]
    answer = answer_of(bo, id)
    expect answer.steps[4].words == "Only then use heat."
    expect answer.steps.count(step => step.ruling is not none) == Int(verdict is not :dismissed)
    expect answer.shares.map(share => share.percent)
      == if verdict is :struck { [67, 33] } else { [75, 25] }
  })
}

test "the asker can't shake off a ruling by removing the step and picking it again" {
  play(() => {
    Cast { id, ann, bo, mo, .. } = solved_thread()
    for (sentence, verdict) in [(1, Verdict.noted), (2, Verdict.struck)] {
      bo.send(complaining(id, 1, sentence))
      mo.send(deciding(mo, verdict, "Use a hair dryer."))
    }

    expect bo.send(complaining(id, 1, 2)) fails e and e.message.contains("already struck")
    for step in answer_of(ann, id).steps[3..] {
      ann.send(Server.workbench.remove(id, Seen.of(step)))
    }

    ann.send(publishing(ann, id))
    expect ann.send(pick(id, 1, 2)) fails e and e.message == "A moderator has struck that sentence."
    ann.send(pick(id, 1, 1))
    ann.send(publishing(ann, id))
    expect answer_of(bo, id).steps[3].ruling?.note == "Use a hair dryer."
  })
}

test "a moderator who asked, wrote the sentence or complained has no say, and sees no complaint" {
  play(() => {
    [asker, author, objector, other] =
      ["al", "bo", "cy", "di"].map(it => invited(it, :moderator).0) else never
    id = asked(asker)
    _ = author.send(Server.threads.reply(id, "Use heat."))
    asker.send(pick(id, 1, 0))
    asker.send(publishing(asker, id))
    for member in [copy objector, joined("ed")] { member.send(complaining(id, 1, 0)) }

    parties = [asker, author, objector]
    for party in parties {
      expect party.send(Server.moderation.docket())
        == Docket { cases: [], needs_another: true, rulings: [] }
      expect party.send(Server.moderation.waiting_count()) == 0
      expect party.send(deciding(other, :dismissed)) fails e
        and e.message.ends_with("so it's for another moderator.")
    }

    expect not other.send(Server.moderation.docket()).needs_another
    other.send(deciding(other, :struck))
    lift_it = lifting(other)
    for party in parties {
      expect party.send(Server.moderation.docket()).rulings.is_empty()
      expect party.send(lift_it) fails e and e.kind is :forbidden
    }

    other.send(lift_it)
    expect answer_of(other, id).shares.map(share => share.helper.name) == ["bo"]
  })
}

fn is_shut_out(moderator: TestClient) -> Bool {
  moderator.send(Server.moderation.docket())
      == Docket { cases: [], needs_another: true, rulings: [] }
    and moderator.send(Server.moderation.waiting_count()) == 0
}

test "a moderator who has a step in the answer can't strike a rival's" {
  play(() => {
    Cast { id, ann, mo, .. } = rival_thread()
    (max, _) = invited("max", :moderator)
    expect is_shut_out(mo)
    expect mo.send(deciding(max, :struck)) fails e and e.kind is :forbidden
    expect answer_of(ann, id).shares.map(share => share.percent) == [50, 50]

    // He can still complain, and follow that.
    mo.send(complaining(id, 2, 0))
    max.send(deciding(max, :struck))
    expect verdicts_of(mo) == [some(Verdict.struck)]
  })
}

test "a moderator has a part until their step is out of the published answer" {
  play(() => {
    Cast { id, ann, mo, .. } = rival_thread()
    mo.send(Server.threads.retract(id, 1, "It stains."))
    expect is_shut_out(mo)
    ann.send(Server.workbench.remove(id, Seen.of(answer_of(ann, id).steps[0])))
    expect is_shut_out(mo)
    ann.send(publishing(ann, id))
    mo.send(deciding(mo, :struck))
    expect answer_of(ann, id).steps[0].is_struck()
  })
}

test "a moderator who has a step in the answer can't lift a ruling on another" {
  play(() => {
    Cast { mo, .. } = rival_thread()
    (max, _) = invited("max", :moderator)
    max.send(deciding(max, :struck))
    expect mo.send(Server.moderation.docket()).rulings.is_empty()
    expect mo.send(lifting(max)) fails e and e.kind is :forbidden
  })
}

test "a step in the draft gives no part, and a ruling stands once it's published" {
  play(() => {
    Cast { id, ann, cy, mo, .. } = solved_thread()
    _ = mo.send(Server.threads.reply(id, "Tap the panel."))
    ann.send(pick(id, 3, 0))
    for sentence in [2, 1] { cy.send(complaining(id, 1, sentence)) }
    mo.send(deciding(mo, :struck))

    from_old_screen = deciding(mo, :struck)
    ann.send(publishing(ann, id))
    expect mo.send(from_old_screen) fails e and e.kind is :forbidden
    expect is_shut_out(mo) and answer_of(ann, id).steps[4].is_struck()
  })
}

test "a moderator can't find their disputed sentence by complaining about it themselves" {
  play(() => {
    (ann, (mo, _)) = (joined("ann"), invited("mo", :moderator))
    id = asked(ann)
    _ = mo.send(Server.threads.reply(id, "Soak it. Use heat."))
    pick_and_publish(ann, id, [(1, 0), (1, 1)])
    joined("cy").send(complaining(id, 1, 1))

    before = mo.send(Server.moderation.docket())
    mo.send(complaining(id, 1, each(0, 1)))
    expect mo.send(Server.moderation.docket()) == before
  })
}

test "a member can't see or decide a case" {
  play(() => {
    Cast { id, bo, cy, .. } = solved_thread()
    bo.send(complaining(id, 1, 2))
    expect cy.send(Server.moderation.waiting_count()) == 0
    expect cy.send(Server.moderation.docket()) fails e and e.kind is :forbidden
    expect cy.send(deciding(signed_in("admin"), :struck)) fails e and e.kind is :forbidden
  })
}

test "a case isn't decided from a screen that lacks its latest complaint" {
  play(() => {
    Cast { id, bo, cy, .. } = solved_thread()
    admin = signed_in("admin")
    cy.send(complaining(id, 1, 2))
    from_old_screen = deciding(admin, :dismissed)
    bo.send(complaining(id, 1, 2))
    expect admin.send(from_old_screen) fails e and e.code == "changed_elsewhere"
  })
}

test "a strike replaces a note, and isn't lifted from a screen that shows the note" {
  play(() => {
    Cast { id, bo, .. } = solved_thread()
    admin = signed_in("admin")
    for sentence in [2, 0] {
      bo.send(complaining(id, 1, sentence))
      admin.send(deciding(admin, :noted))
    }

    notes = admin.send(Server.moderation.docket()).rulings
    expect notes.map(note => note.about.words) == ["Soak the rails.", "Only then use heat."]
    bo.send(complaining(id, 1, 2))
    admin.send(deciding(admin, :struck))
    expect admin.send(Server.moderation.lift(Seen.of(notes[1]))) fails e
      and e.code == "changed_elsewhere"
    expect answer_of(bo, id).steps[4].is_struck()

    page = bo.send(Server.helpers.profile(bo.send(Server.account.me()).member.id, 9))
    expect page.credited_steps == 2
    expect page.contributions[0].steps.map(step => step.is_struck()) == [false, false, true]
  })
}

test "of two moderators who decide at once, one has the say" {
  play(() => {
    simulate(only: [], () => {
      (ann, bo) = (joined("ann"), joined("bo"))
      id = asked(ann)
      replied(bo, id)
      pick_and_publish(ann, id, [(1, 0)])
      bo.send(complaining(id, 1, 0))
      moderators = [signed_in("admin"), invited("mo", :moderator).0]
      decisions = [deciding(moderators[0], :struck), deciding(moderators[1], :dismissed)]
      is_taken = tasks.map_index(2, i => moderators[i].post_call(decisions[i]).status() == 200)
      expect is_taken[0] != is_taken[1]
      expect verdicts_of(bo) == [some(if is_taken[0] { Verdict.struck } else { Verdict.dismissed })]
      expect answer_of(bo, id).steps[0].is_struck() == is_taken[0]
    })
  })
}

// ## Through the page

test "a moderator reads a case in both contexts, strikes the step, and lifts that" with test_tabs {
  play(() => {
    Cast { id, ann, bo, cy, mo, .. } = solved_thread()
    for member in [copy bo, copy cy] { member.send(complaining(id, 1, 2)) }
    (desk, reader) = (mo.open_tab("/moderation"), cy.open_tab("/questions/{id}"))
    expect desk.texts(css("nav .badge")) == ["1"] and not reader.is_visible("Moderation")
    expect desk.texts(css(".contexts p")) == ["Soak the rails. Wait two days. Only then use heat."]
    expect desk.texts(css(".contexts li"))
      == ["Cover the seats.", "Wait two days.", "Only then use heat."]
    expect desk.texts(css(".contexts .used")) == ["Only then use heat.", "Only then use heat."]
    expect desk.texts(css(".objection strong")) == ["bo complained", "cy complained"]
    expect desk.count(css(".objection .badge")) == 1

    desk.click("Strike it")
    desk.type("Your note or reason", "Not near the headliner.")
    desk.click("Decide")
    expect desk.is_visible("Nothing for you to decide") and desk.count(css("nav .badge")) == 0
    expect becomes_true(
      5s,
      () => reader.texts(css(".struck .step-words")) == ["Only then use heat."],
    )
    expect reader.texts(css("#step-5 .notice"))
      == ["Struck as out of context by moderator mo. Not near the headliner."]
    expect reader.texts(css(".share .percent")) == ["67%", "33%"]
    expect reader.texts(css(".uncounted li")) == ["1 step by ann, who asked", "1 struck step"]
    expect bo.open_tab("/complaints").is_visible("The step was struck")
    expect ann.open_tab("/questions/{id}/workbench").count(css(".pickable")) == 4

    desk.click("Lift the ruling on “Only then use heat.”")
    desk.click("Lift it")
    expect becomes_true(5s, () => reader.texts(css(".share .percent")) == ["75%", "25%"])
    expect reader.count(css(".step .notice")) == 0
  })
}

test "everyone reads a note, and only whoever complained reads a dismissal" with test_tabs {
  play(() => {
    Cast { id, bo, cy, mo, .. } = solved_thread()
    for sentence in [0, 2] { bo.send(complaining(id, 1, sentence)) }
    mo.send(deciding(mo, :dismissed, "It's fair."))
    mo.send(deciding(mo, :noted, "Use a hair dryer."))

    (reader, own) = (cy.open_tab("/questions/{id}"), bo.open_tab("/complaints"))
    expect reader.texts(css(".step .notice")) == ["Context from moderator mo: Use a hair dryer."]
    expect not reader.received_text().contains("It's fair.")
    expect own.texts(css(".complaint .badge"))
      == ["Context was added", "The step was left as it is"]
    expect own.texts(css(".notice"))
      == ["Moderator mo: Use a hair dryer.", "Moderator mo: It's fair."]
    expect bo.open_tab("/questions/{id}").is_visible("Step 2 is out of context")
  })
}

test "a second note takes the first one's place, and lifting it leaves none" with test_tabs {
  play(() => {
    Cast { id, ann, cy, mo, .. } = thread_answered_from("Pull the fuse.", [0])
    for note in ["Battery off first.", "It's fuse 7."] {
      cy.send(complaining(id, 1, 0))
      mo.send(deciding(mo, :noted, note))
    }

    tab = ann.open_tab("/questions/{id}")
    expect tab.texts(css(".step .notice")) == ["Context from moderator mo: It's fuse 7."]
    mo.send(lifting(mo))
    tab.reload()
    expect tab.count(css(".step")) == 1 and tab.count(css(".step .notice")) == 0
  })
}

test "a long docket is read ten cases at a time, and none is missed" with test_tabs {
  play(() => {
    Cast { id, ann, bo, cy, .. } = sunroof_thread()
    admin = signed_in("admin")
    tips = List.filled_by(11, i => "Try key {i + 1}.")
    _ = bo.send(Server.threads.reply(id, tips.join(" ")))
    for sentence in 0..11 { ann.send(pick(id, 3, sentence)) }
    ann.send(publishing(ann, id))
    for sentence in 0..10 { bo.send(complaining(id, 3, sentence)) }
    cy.send(complaining(id, 3, 10))

    (tab, disputed) = (admin.open_tab("/moderation"), css(".contexts p .used"))
    expect tab.texts(disputed) == tips[..10]
    tab.click("1 later case")
    expect tab.texts(disputed) == ["Try key 11."]
    tab.click("10 earlier cases")
    expect tab.texts(disputed) == tips[..10]

    // When the last page is emptied, the first takes its place.
    tab.click("1 later case")
    tab.click("Leave it")
    tab.type("Your note or reason", "It's fair.")
    tab.click("Decide")
    expect tab.texts(disputed) == tips[..10] and not tab.is_visible("1 later case")
  })
}

test "a moderator is told of a case that needs someone else" with test_tabs {
  play(() => {
    Cast { id, .. } = solved_thread()
    admin = signed_in("admin")
    admin.send(complaining(id, 1, 2))
    tab = admin.open_tab("/moderation")
    expect tab.has_text(css(".notice"), "You have a part in at least one waiting case,")
    expect tab.count(css(".case")) == 0
  })
}

test "a case leaves an open docket when its moderator's sentence is published" with test_tabs {
  play(() => {
    Cast { id, ann, cy, mo, .. } = solved_thread()
    _ = mo.send(Server.threads.reply(id, "Tap the panel."))
    ann.send(pick(id, 3, 0))
    cy.send(complaining(id, 1, 2))
    tab = mo.open_tab("/moderation")
    expect tab.count(css(".case")) == 1 and not tab.is_visible("Another moderator is needed.")

    ann.send(publishing(ann, id))
    expect becomes_true(5s, () => tab.is_visible("Another moderator is needed."))
    expect tab.count(css(".case")) == 0 and tab.count(css("nav .badge")) == 0
  })
}

test "a case shows a retraction, and can be decided after the step has gone" with test_tabs {
  play(() => {
    Cast { id, ann, bo, cy, .. } = solved_thread()
    admin = signed_in("admin")
    bo.send(complaining(id, 1, 0))
    cy.send(Server.threads.retract(id, 2, "There's no fuse."))
    tab = admin.open_tab("/moderation")
    expect tab.texts(css(".contexts li"))
      == ["Pull the fuse. Retracted", "Soak the rails.", "Cover the seats.", "Wait two days."]

    ann.send(withdrawing(ann, id))
    expect becomes_true(5s, () => tab.has_text(css(".contexts"), "It's no longer in the answer."))
    admin.send(deciding(admin, :struck))
    expect ann.send(publishing(ann, id)) fails e and e.message.starts_with("Step 1 can't be")
    ann.send(removing(ann, id, 0))
    expect ann.send(publishing(ann, id)) fails e and e.message.starts_with("Step 1 can't be")
  })
}

test "a case shows that the step before the disputed one is struck" with test_tabs {
  play(() => {
    Cast { id, cy, .. } = solved_thread()
    admin = signed_in("admin")
    cy.send(complaining(id, 1, 1))
    admin.send(deciding(admin, :struck))
    cy.send(complaining(id, 1, 2))
    expect admin.open_tab("/moderation").texts(css(".contexts .struck")) == ["Wait two days."]
  })
}

test "a case has each moderator's remark that readers see on the steps round it" with test_tabs {
  play(() => {
    Cast { id, cy, .. } = solved_thread()
    admin = signed_in("admin")
    for sentence in [0, 2] {
      cy.send(complaining(id, 1, sentence))
      admin.send(deciding(admin, each(Verdict.all)))
    }

    cy.send(complaining(id, 1, 1))
    (desk, reader) = (admin.open_tab("/moderation"), cy.open_tab("/questions/{id}"))
    expect desk.texts(css(".contexts .notice")) == reader.texts(css(".step .notice"))
    expect desk.texts(css(".contexts .struck")) == reader.texts(css(".struck .step-words"))
  })
}

test "a strike counts as a warning but a note doesn't, and no step is counted twice"
    with test_tabs {
  play(() => {
    Cast { id, ann, bo, .. } = solved_thread()
    admin = signed_in("admin")
    for (sentence, verdict) in [(1, Verdict.noted), (2, Verdict.struck)] {
      bo.send(complaining(id, 1, sentence))
      admin.send(deciding(admin, verdict))
    }

    tab = ann.open_tab("/")
    expect tab.is_visible("1 warning")
    tab.visit("/questions/{id}/workbench")
    expect tab.texts(css(".sentence.struck")) == ["Only then use heat."]

    bo.send(Server.threads.retract(id, 1, "It scorches."))
    tab.visit("/questions/{id}")
    expect tab.texts(css(".uncounted li")) == ["1 step by ann, who asked", "3 retracted steps"]
    expect tab.count(css("#step-5 .notice")) == 2
  })
}
