import tasks
import test_tabs { css }
import server/scenarios { becomes_true, checkpoint, wait }
import ./account { joined }
import ./acts {
  asked, pick, pick_and_publish, publishing, read_all, removing, replied, restart, withdrawing,
}
import ./following
import ./forum { Problem }
import ./main { play }
import ./people { invited }
import ./questions
import ./readings { mail_counts, mails_to, news_of }
import ./samples { Cast, quiet_thread, slip_thread }
import ./threads

with scenarios

test "followers are told how many replies are new, and that outlasts a restart" {
  play(() => {
    (ann, bo, cy, di) = (joined("ann"), joined("bo"), joined("cy"), joined("di"))
    id = asked(ann)
    di.send(Server.following.set(id, true))
    for author in [bo, bo, cy] { replied(author, id) }
    for _ in 0..2 {
      expect [ann, bo, cy, di].map(news_of) == [["3 from #1"], ["1 from #3"], [], ["3 from #1"]]
      restart()
    }
  })
}

test "a member's own replies aren't new, nor are those from while they didn't follow" {
  play(() => {
    (ann, bo) = (joined("ann"), joined("bo"))
    id = asked(ann)
    replied(bo, id)
    first_look = ann.send(Server.news.list()).entries[0].receipt
    replied(ann, id)
    ann.send(Server.following.set(id, false))
    replied(bo, id)
    expect news_of(ann) == ["1 from #1"]

    ann.send(Server.following.set(id, true))
    for _ in 0..2 { replied(bo, id) }
    expect news_of(ann) == ["3 from #1"]
    ann.send(Server.news.mark_read(id, first_look))
    expect news_of(ann) == ["2 from #4"]
  })
}

test "the top bar counts the entries without a reload, and Mark read clears one" with test_tabs {
  play(() => {
    (ann, bo) = (joined("ann"), joined("bo"))
    other = ann.send(Server.questions.ask(Problem { ..samples.sunroof(), title: "Rust" }))
    (id, tab) = (asked(ann), ann.open_tab("/"))
    tab.click("News")
    expect tab.is_visible("Nothing new")
    for thread in [other, id, id] { replied(bo, thread) }
    expect becomes_true(
      2s,
      () => tab.texts(css(".new-replies")) == ["2 new replies", "1 new reply"],
    )
    expect tab.texts(css(".news-link .badge")) == ["2"]

    wait(1s)
    tab.click("Mark read: Rust")
    expect tab.texts(css(".news h2")) == ["How do I free a seized sunroof?"]
    expect tab.is_visible("News, 1 unread")
    tab.click("2 new replies")
    expect tab.address() == "/questions/{id}?reply=1#reply-1"
  })
}

test "News has 25 entries at a time, with the latest first" with test_tabs {
  play(() => {
    ((mo, _), bo) = (invited("mo", :moderator), joined("bo"))
    ids = List.filled_by(27, i => {
      mo.send(Server.questions.ask(Problem { ..samples.sunroof(), title: "Job {i}" }))
    })

    for id in ids + [ids[1]] { replied(bo, id) }
    tab = mo.open_tab("/news")
    expect tab.texts(css(".news h2")) == ["Job 1"] + List.filled_by(24, i => "Job {26 - i}")
    expect tab.is_visible("News, 27 unread")
    tab.click("2 more entries")
    expect tab.texts(css(".news h2")) == ["Job 2", "Job 0"]
    tab.click("Previous entries")
    expect tab.count(css(".news")) == 25

    tab.click("2 more entries")
    for title in ["Job 2", "Job 0"] { tab.click("Mark read: {title}") }
    expect tab.count(css(".news")) == 25
  })
}

test "entries with alerts stand out and come first" with test_tabs {
  play(() => {
    Cast { id, ann, bo, cy, .. } = quiet_thread()
    bo.send(Server.threads.retract(id, 1, "Heat warps it."))
    replied(cy, ann.send(Server.questions.ask(Problem { ..samples.sunroof(), title: "Rust" })))
    tab = ann.open_tab("/news")
    expect tab.texts(css(".news h2")) == ["How do I free a seized sunroof?", "Rust"]
    expect tab.texts(css(".news .badge")) == ["Alert"]
    expect tab.texts(css(".has-alert :is(p, blockquote)"))
      == ["2 steps were retracted.", "Soak the rails.", "Use heat.", "bo's reason: Heat warps it."]
  })
}

test "the sentences that came in share one line, and so do those that left" with test_tabs {
  play(() => {
    Cast { id, ann, cy, .. } = slip_thread()
    replied(cy, id, text: "Lift the panel. Clean the channels. Check the drains.")
    pick_and_publish(ann, id, [(2, 0), (3, 0), (3, 1), (3, 2)])
    (tab, lines) = (cy.open_tab("/news"), css(".news-item :is(p, blockquote)"))
    expect tab.texts(lines) == [
      "The answer was published.",
      "4 of your sentences came into the answer.",
      "Pull the fuse.",
      "Lift the panel.",
      "Clean the channels.",
      "Check the drains.",
    ]

    ann.send(removing(ann, id, 3))
    ann.send(publishing(ann, id))
    tab.reload()
    expect tab.texts(lines) == [
      "The answer was revised.",
      "3 of your sentences came into the answer.",
      "Pull the fuse.",
      "Lift the panel.",
      "Clean the channels.",
      "Your sentence left the answer.",
      "Check the drains.",
    ]
  })
}

test "each of those lines has the time of its latest sentence" with test_tabs {
  play(() => {
    Cast { id, ann, bo, .. } = slip_thread()
    replied(bo, id, text: "Lift it. Clean it. Dry it.")
    pick_and_publish(ann, id, [(1, 0), (1, 1), (3, 0), (3, 2)])

    // The latest to come in is shown between the other two.
    for hour in 1..=3 {
      wait(1h)
      ann.send(if hour == 2 { pick(id, 3, 1) } else { removing(ann, id, 0) })
      ann.send(publishing(ann, id))
    }

    wait(2h + 1m)
    expect bo.open_tab("/news").texts(css(".news-item :is(p, time)")) == [
      "The answer was revised.",
      "2 hours ago",
      "3 of your sentences came into the answer.",
      "3 hours ago",
      "2 of your sentences left the answer.",
      "2 hours ago",
    ]
  })
}

test "Mark read and opening a thread each clear only what was shown" with test_tabs {
  play(() => {
    Cast { id, bo, cy, di, .. } = quiet_thread()
    since = checkpoint()
    replied(cy, id)
    tab = di.open_tab("/news")
    expect tab.texts(css(".new-replies")) == ["1 new reply"]
    tab.set_network(:offline)
    replied(bo, id)
    expect tab.texts(css(".new-replies")) == ["1 new reply"]
    tab.click("Mark read: How do I free a seized sunroof?")
    tab.set_network(:ok)
    expect becomes_true(20s, () => news_of(di) == ["1 from #4"])
    wait(1s)
    expect tab.attribute("1 new reply", "href") == "/questions/{id}?reply=4#reply-4"

    tab.click("How do I free a seized sunroof?")
    expect becomes_true(2s, () => tab.count(css(".news-link .badge")) == 0)
    expect tab.texts(css("main > :first-child .new-replies")) == ["1 new reply"]
    expect news_of(di).is_empty() and mails_to("di", since) == 1

    // What comes during the visit waits for the next one.
    for _ in 0..2 { replied(cy, id) }
    expect becomes_true(1m, () => tab.is_visible("News, 1 unread"))
    expect mails_to("di", since) == 2
    tab.click("1 new reply")
    tab.hide()
    tab.show()
    expect tab.texts(css(".new-replies")) == ["1 new reply"] and news_of(di) == ["2 from #5"]
    tab.visit("/questions/{id}")
    expect tab.texts(css(".new-replies")) == ["2 new replies"] and news_of(di).is_empty()
    tab.reload()
    expect tab.count(css(".news")) == 0
  })
}

test "going back to a thread is a new visit, and going on to another doesn't take its news along"
    with test_tabs {
  play(() => {
    Cast { id, ann, cy, di, .. } = quiet_thread()
    (other, tab) = (asked(ann), di.open_tab("/questions/{id}"))
    tab.click("Helpers")
    replied(cy, id)
    tab.back()
    expect becomes_true(2s, () => news_of(di).is_empty())
    expect tab.texts(css(".new-replies")) == ["1 new reply"]
    tab.visit("/questions/{other}")
    expect tab.count(css(".news")) == 0
  })
}

test "a thread that's opened out of sight is read once it's in view" with test_tabs {
  play(() => {
    Cast { id, cy, di, .. } = quiet_thread()
    replied(cy, id)
    tab = di.open_tab("/")
    tab.hide()
    tab.visit("/questions/{id}")
    wait(5s)
    expect news_of(di) == ["1 from #3"]
    tab.show()
    expect becomes_true(2s, () => news_of(di).is_empty())
  })
}

test "a busy thread makes one entry, whose link opens the page with the first new reply"
    with test_tabs {
  set_time_limit(5m)
  play(() => {
    Cast { id, ann, bo, di, mo, .. } = quiet_thread()
    since = checkpoint()
    for _ in 0..200 {
      ann.send(withdrawing(ann, id))
      ann.send(publishing(ann, id))
    }

    for _ in 0..300 { replied(mo, id) }
    expect news_of(di) == ["published | 300 from #3"]
    expect news_of(bo) == ["published | in: Soak the rails. | in: Use heat. | 300 from #3"]
    expect mail_counts(since) == [1, 1, 1, 1, 0]

    read_all([di])
    replied(mo, id)
    tab = di.open_tab("/news")
    tab.click("1 new reply")
    expect tab.count(css("#reply-303")) == 1 and tab.is_visible("Replies 201 to 303 of 303")
  })
}

test "replies and Mark read at the same time lose no news, and show none twice" {
  set_time_limit(3m)
  play(() => {
    Cast { id, ann, bo, cy, di, .. } = quiet_thread()
    replied(bo, id)
    shown = di.send(Server.news.list()).entries[0].receipt
    simulate(only: [], () => {
      _ = tasks.map_index(5, i => match i {
        0 | 1 => di.send(Server.news.mark_read(id, shown))
        else => replied([ann, bo, cy][i - 2], id)
      })
    })

    expect news_of(di) == ["3 from #4"] and news_of(ann) == ["3 from #3"]
  })
}
