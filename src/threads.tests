import tasks
import test_tabs { css }
import server/backend { fake_user }
import server/scenarios { becomes_true, wait }
import ./account { joined }
import ./acts { asked }
import ./forum { Question }
import ./main { play }
import ./people { invited }
import ./samples { sunroof }

with scenarios

test "a reply is previewed in sentences, and reaches the asker's open page" with test_tabs {
  play(() => {
    ann = joined("ann")
    address = "/questions/{asked(ann)}"
    (asker, helper) = (ann.open_tab(address), joined("bo").open_tab(address))
    helper.type("Your reply", "Soak the rails. Wait approx. two days.")
    expect helper.texts(css(".pieces li")) == ["Soak the rails.", "Wait approx. two days."]
    helper.click("Post reply")
    expect helper.value("Your reply") == "" and helper.count(css(".pieces")) == 0

    expect becomes_true(5s, () => asker.is_visible("1 reply"))
    expect asker.texts(css(".post .prose")) == ["Soak the rails. Wait approx. two days."]
    expect asker.texts(css(".post header strong")) == ["bo"]
    expect not asker.is_visible("Retract reply 1")
  })
}

test "the preview shows just the pieces that the asker can then borrow" with test_tabs {
  play(() => {
    (reply, pieces) = each(cut_replies)
    ann = joined("ann")
    address = "/questions/{asked(ann)}"
    helper = joined("bo").open_tab(address)
    helper.type("Your reply", reply)
    expect helper.texts(css(".pieces li")) == pieces
    helper.click("Post reply")
    expect ann.open_tab("{address}/workbench").texts(css(".pickable")) == pieces
  })
}

const cut_replies: List<(Text, List<Text>)> = [
  (
    "Wait 10 min. before you crank it. Then pull the fuse.",
    ["Wait 10 min. before you crank it.", "Then pull the fuse."],
  ),
  (
    "Tighten to 18 ft. lbs. and no more. Use Caramba, WD-40 etc. on the rails, but not on the felt.",
    [
      "Tighten to 18 ft. lbs. and no more.",
      "Use Caramba, WD-40 etc. on the rails, but not on the felt.",
    ],
  ),
  (
    "Nimm z. B. Kriechöl, d. h. Caramba. Dann evtl. über Nacht warten.",
    ["Nimm z. B. Kriechöl, d. h. Caramba.", "Dann evtl. über Nacht warten."],
  ),
  (
    "Wait 10 min. (or longer) before you crank it. (It will smoke.) Turn it to max. Then wait.",
    [
      "Wait 10 min. (or longer) before you crank it.",
      "(It will smoke.)",
      "Turn it to max.",
      "Then wait.",
    ],
  ),
  (
    "soak it. wait a day.\nstill stuck? use heat",
    ["soak it. wait a day.", "still stuck?", "use heat"],
  ),
  ("1. drain it. 2. flush it.", ["drain it.", "flush it."]),
]

test "a reply is posted once, whatever the network does" with test_tabs {
  play(() => {
    ann = joined("ann")
    id = asked(ann)
    tab = joined("bo").open_tab("/questions/{id}")
    tab.type("Your reply", "Soak the rails.")
    tab.set_network(each(:lost_request(1), :lost_reply(1), :repeat(5s)))
    tab.click("Post reply")
    wait(45s)
    expect ann.send(Server.threads.get(id)).posts.size == 1
  })
}

test "replies that are posted at once each get a number of their own" {
  play(() => {
    simulate(only: [], () => {
      members = ["ann", "bo", "cy"].map(name => joined(name))
      id = asked(members[0])
      numbers = tasks.map_index(3, i => members[i].send(Server.threads.reply(id, "Tip {i}.")))
      expect numbers.sorted() == [1, 2, 3]
    })
  })
}

test "a reply needs words, and a question" with test_tabs {
  play(() => {
    ann = joined("ann")
    tab = ann.open_tab("/questions/{asked(ann)}")
    tab.type("Your reply", " \u{a0}")
    tab.click("Post reply")
    expect tab.is_visible("Write a reply of up to 6,000 characters.")
    expect ann.send(Server.threads.reply("no-such-id", "Hello.")) fails e and e.kind is :not_found
  })
}

test "a retracted reply keeps its words, and shows its author's reason" with test_tabs {
  play(() => {
    (id, bo) = (asked(joined("ann")), joined("bo"))
    _ = bo.send(Server.threads.reply(id, "Use a hammer."))
    tab = bo.open_tab("/questions/{id}")
    tab.click("Retract reply 1")
    tab.type("What was wrong with it?", "That dents the panel.")
    tab.click("Retract it")
    expect tab.texts(css(".post .notice")) == ["bo retracted this reply. That dents the panel."]
    expect tab.texts(css(".post .prose")) == ["Use a hammer."]
    expect not tab.is_visible("Retract reply 1")
    expect bo.send(Server.threads.retract(id, 1, "Another reason.")) fails e
      and e.message == "You've already retracted this reply."
  })
}

test "neither the asker nor a moderator can retract someone's reply" {
  play(() => {
    ann = joined("ann")
    id = asked(ann)
    _ = joined("bo").send(Server.threads.reply(id, "Use a hammer."))
    for other in [ann, invited("mo", :moderator).0] {
      expect other.send(Server.threads.retract(id, 1, "No.")) fails e and e.kind is :forbidden
    }
  })
}

// ## Long threads

type ReplyLength = Int where 1 <= it <= 3_000
type ReplyLengths = List<ReplyLength> where it.size <= 6

test "each reply of a long thread is on just one page, which its number leads to" (
  lengths: ReplyLengths,
) {
  var db = State {}
  db.questions.insert("roof", Question {
    asker_id: "ann",
    asked_at: Moment.epoch(),
    problem: sunroof(),
  })

  for index, length in lengths + List.filled(each(0, 201), 1) {
    pieces = List.filled(length, sentences.Sentence { lead: " ", words: "Go!" })
    db.replies.insert(("roof", index + 1), Reply {
      author_id: "bo",
      posted_at: Moment.epoch(),
      sentences: pieces,
    })
  }

  var seen = List<Int>()
  while seen.size < db.replies.size() {
    page = get(fake_user("cy"), db, "roof", showing: seen.size + 1).posts
    expect get(fake_user("cy"), db, "roof", showing: page[page.size - 1].number).posts == page
    seen += page.map(post => post.number)
  }

  expect seen == List.filled_by(db.replies.size(), index => index + 1)
}

test "a step links to its sentence on another page of a long thread" with test_tabs {
  set_time_limit(3m)
  play(() => {
    (ann, (bo, _)) = (joined("ann"), invited("bo", :moderator))  // A member would run out.
    id = asked(ann)
    for _ in 0..199 { _ = bo.send(Server.threads.reply(id, "Bump.")) }
    tab = bo.open_tab("/questions/{id}")
    for (text, shown) in [("Wait.", 200), ("Soak the rails.", 1)] {
      tab.type("Your reply", text)
      tab.click("Post reply")
      expect becomes_true(5s, () => tab.count(css(".post")) == shown)
    }

    bench = ann.open_tab("/questions/{id}/workbench")
    bench.click("Later replies")
    bench.click("Soak the rails.")
    bench.click("Publish answer")
    expect bench.is_visible("201 replies") and bench.is_visible("Replies 1 to 200 of 201")
    bench.click(css("#step-1 a.source"))
    expect bench.texts(css(".sentence.used .words")) == ["Soak the rails."]
    bench.click("Earlier replies")
    expect bench.count(css(".post")) == 200
  })
}
