import calls { CallError, Edit, Seen }
import tasks
import test_tabs { BrowserTab, css, open_blank_tab }
import time
import server/backend { fake_user }
import server/saved_state { fake_tx }
import server/scenarios { TestClient, checkpoint, wait }
import ./account { joined, signed_in }
import ./acts { asked, complaining, deciding, pick, publishing, restart }
import ./complaints
import ./forum { Problem, Question, Reply }
import ./main { play }
import ./people { invited }
import ./questions
import ./samples { sunroof }
import ./threads
import ./workbench

with scenarios

fn wait_until(moment: Moment) { wait(moment - Moment.from_ms(checkpoint().at)) }

fn reply_times(member: TestClient, id: Str, count: Int) {
  for _ in 0..count { _ = member.send(Server.threads.reply(id, "Bump.")) }
}

// Returns the id of a question whose answer has twelve steps, which are all of its first reply.
fn twelve_steps(asker: TestClient, helper: TestClient) -> Text {
  id = asked(asker)
  _ = helper.send(Server.threads.reply(id, List.filled_by(12, i => "Try key {i + 1}.").join(" ")))
  for sentence in 0..12 { asker.send(pick(id, 1, sentence)) }
  asker.send(publishing(asker, id))
  id
}

test "a member's fifty-first reply waits until their first is a day old" {
  set_time_limit(2m)
  play(() => {
    (ann, bo, cy) = (joined("ann"), joined("bo"), joined("cy"))
    (first, second) = (asked(ann), asked(ann))
    reply_times(bo, first, 1)
    nine = bo.send(Server.threads.get(first)).posts[0].posted_at
    wait_until(nine + 1h)
    reply_times(bo, first, 24)
    reply_times(bo, second, 25)
    ten = bo.send(Server.threads.get(first)).posts[1].posted_at
    bo.send(Server.threads.retract(first, 1, "It was wrong."))

    one_more = Server.threads.reply(second, "One more.")
    refusal = "You can post up to 50 replies in any 24 hours. You can write again"
    expect bo.send(one_more) fails e and e.message == "{refusal} at {nine + 24h}."
    restart()
    expect bo.send(one_more) fails e and e.message == "{refusal} at {nine + 24h}."
    bo.send(Server.threads.retract(second, 1, "So was that."))
    expect cy.send(one_more) == 26

    wait_until(nine + 24h - 1m)
    expect bo.send(one_more) fails e and e.message == "{refusal} at {nine + 24h}."
    wait_until(nine + 24h)
    expect bo.send(one_more) == 27
    expect bo.send(one_more) fails e and e.message == "{refusal} at {ten + 24h}."
    wait_until(ten + 24h)
    expect bo.send(one_more) == 28
  })
}

test "a member has ten questions a day, and deleting one gives it back" {
  play(() => {
    ann = joined("ann")
    ids = List.filled_by(10, _ => asked(ann))
    refusal = "You can ask up to 10 questions in any 24 hours."
    expect asked(ann) fails e and e.message.starts_with(refusal)

    change = Edit.of(sunroof(), Problem { ..sunroof(), year: 1971 })
    _ = ann.send(Server.questions.update(ids[0], change))
    ann.send(Server.workbench.add(ids[0], "It was the fuse."))
    ann.send(publishing(ann, ids[0]))
    ann.send(Server.questions.delete(ids[1], Seen.of(sunroof())))
    _ = asked(ann)
    expect asked(ann) fails e and e.message.starts_with(refusal)
  })
}

test "a member has ten complaints waiting, and a decision gives one back" {
  play(() => {
    (bo, cy, (max, _)) = (joined("bo"), joined("cy"), invited("max", :moderator))
    id = twelve_steps(joined("ann"), bo)
    for sentence in 0..10 { cy.send(complaining(id, 1, sentence)) }
    refusal =
      "You can have up to 10 complaints waiting. You can complain again once one has been decided."
    expect cy.send(complaining(id, 1, 10)) fails e and e.message == refusal
    bo.send(complaining(id, 1, 10))

    max.send(deciding(max, :dismissed))
    cy.send(complaining(id, 1, 10))
    expect cy.send(complaining(id, 1, 11)) fails e and e.message == refusal
  })
}

test "moderators and admins have no limits" {
  set_time_limit(2m)
  play(() => {
    staff = invited("mo", each(:moderator, :admin)).0
    id = twelve_steps(joined("ann"), joined("bo"))
    for _ in 0..11 { _ = asked(staff) }
    reply_times(staff, id, 51)
    for sentence in 0..11 { staff.send(complaining(id, 1, sentence)) }
  })
}

test "several tabs at once get only the last of an allowance" {
  set_time_limit(3m)
  play(() => {
    simulate(only: [], () => {
      bo = joined("bo")
      id = twelve_steps(signed_in("admin"), bo)
      reply_times(bo, id, 48)
      for sentence in 0..9 {
        _ = asked(bo)
        bo.send(complaining(id, 1, sentence))
      }

      statuses = tasks.map_index(6, i => match i / 2 {
        0 => bo.post_call(Server.questions.ask(sunroof())).status()
        1 => bo.post_call(Server.threads.reply(id, "Me first.")).status()
        else => bo.post_call(complaining(id, 1, 9 + i % 2)).status()
      })

      for pair in statuses.chunks(2) { expect pair.count(status => status == 200) == 1 }
      expect bo.send(Server.threads.get(id)).reply_count == 50
      expect bo.send(Server.complaints.mine()).size == 10
    })
  })
}

test "a former moderator's complaints count, and they're told how many have to be decided" {
  play(() => {
    ((mo, mo_id), admin) = (invited("mo", :moderator), signed_in("admin"))
    (ann, bo) = (joined("ann"), joined("bo"))
    (first, second) = (twelve_steps(ann, bo), twelve_steps(ann, bo))
    for sentence in 0..11 { mo.send(complaining(first, 1, sentence)) }
    admin.send(Server.people.set_role(mo_id, :member))

    member = signed_in("mo")
    for needed in ["2 have", "one has"] {
      expect member.send(complaining(second, 1, 0)) fails e
        and e.message.ends_with("again once {needed} been decided.")
      admin.send(deciding(admin, :dismissed))
    }

    member.send(complaining(second, 1, 0))
  })
}

type Hours = Int where -1 <= it <= 26
type Count = Int where 1 <= it <= 30
type Bursts = List<(Hours, Count)> where it.size <= 8

// Has Bo ask or reply at that time. If he's refused, this gives the time that he's told.
fn told_to_wait(db: State, is_question: Bool, at: Moment) -> Moment? {
  var after = copy db, tx = fake_tx("bo", at)
  {
    if is_question {
      _ = questions.ask(fake_user("bo"), edit after, edit tx, sunroof())
    } else {
      _ = threads.reply(fake_user("bo"), edit after, edit tx, "roof", "Bump.")
    }
  } catch CallError(refusal) {
    return time.parse(refusal.message.cut_last(' ').1?.strip_suffix(".") else never) else never
  }

  none
}

// Each burst is so many hours old. They're in no order, and may be far over the limit.
test "whatever is saved, a refusal gives the first moment that its member can write" (
  bursts: Bursts,
  is_question: Bool,
) {
  now = Moment.epoch() + 100h
  var db = State {}, counted = 0
  db.questions.insert("roof", Question { asker_id: "ann", asked_at: now, problem: sunroof() })
  for (age, count) in bursts {
    if age < 24 { counted += count }
    for _ in 0..count {
      (number, at) = (db.replies.size() + 1, now - 1h * age)
      db.questions.insert("{number}", Question { asker_id: "bo", asked_at: at, problem: sunroof() })
      db.replies.insert(("roof", number), Reply { author_id: "bo", posted_at: at, sentences: [] })
    }
  }

  told = told_to_wait(db, is_question, now)
  expect (told is none) == (counted < if is_question { 10 } else { 50 })
  free_at = told else return
  expect told_to_wait(db, is_question, free_at - 1ms) == told
  expect told_to_wait(db, is_question, free_at) is none
}

// ## Through the page

// Some browsers put a narrow space before "AM".
fn refusal_in(tab: BrowserTab) -> Text {
  tab.texts(css(".form-error")).join("").replace("\u{202f}", " ")
}

test "a refused reply stays in its form, which says in local time when it can be posted"
    with test_tabs {
  set_time_limit(2m)
  play(() => {
    (id, bo) = (asked(joined("ann")), joined("bo"))
    half_past_nine = time.parse("2027-03-01T09:30:00.2Z") else never
    wait_until(half_past_nine)
    reply_times(bo, id, 50)
    bo.open_tab("/", browser: "berlin").close()  // This signs that browser in.
    tab = open_blank_tab(browser: "berlin")
    tab.set_time_zone("Europe/Berlin")
    tab.visit("/questions/{id}")
    tab.type("Your reply", "Soak the rails.")

    // By the second try it's past midnight in Berlin, but not in UTC.
    for (later, day) in [(1h, "tomorrow"), (14h, "today")] {
      wait_until(half_past_nine + later)
      tab.click("Post reply")
      expect refusal_in(tab)
        == "You can post up to 50 replies in any 24 hours. You can write again at 10:30:01 AM {day}."
      expect tab.value("Your reply") == "Soak the rails." and tab.is_visible("50 replies")
    }

    wait_until(half_past_nine + 24h + 800ms)
    tab.click("Post reply")
    expect tab.value("Your reply") == "" and tab.is_visible("51 replies")
  })
}

test "a refused question stays in its form" with test_tabs {
  play(() => {
    ann = joined("ann")
    wait_until(time.parse("2027-03-01T09:30:00.2Z") else never)
    for _ in 0..10 { _ = asked(ann) }
    tab = ann.open_tab("/ask")
    typed = [
      ("Make", "bmw"),
      ("Model", "700"),
      ("Part of the car", "engine"),
      ("The job", "Why does it stall?"),
      ("What you've found and tried", "It idles well."),
    ]
    for (label, text) in typed { tab.type(label, text) }
    tab.click("Post question")
    expect refusal_in(tab)
      == "You can ask up to 10 questions in any 24 hours. You can write again at 9:30:01 AM tomorrow."
    for (label, text) in typed { expect tab.value(label) == text }
  })
}

test "a refused complaint stays in its dialog" with test_tabs {
  play(() => {
    (id, cy) = (twelve_steps(joined("ann"), joined("bo")), joined("cy"))
    for sentence in 0..10 { cy.send(complaining(id, 1, sentence)) }
    tab = cy.open_tab("/questions/{id}")
    tab.click("Step 11 is out of context")
    tab.type("What does the step get wrong?", "It's the wrong key.")
    tab.click("Send complaint")
    expect refusal_in(tab).starts_with("You can have up to 10 complaints waiting.")
    expect tab.value("What does the step get wrong?") == "It's the wrong key."
  })
}
