// Opening a thread clears just the news that has been in the window. These need a real browser.
import random
import test_tabs { BrowserTab, css }
import server/scenarios { TestClient, becomes_true, wait }
import ./acts { replied }
import ./main { play }
import ./readings { news_of }
import ./samples { Cast, long_thread, warned_thread }
import ./threads

with scenarios, test_tabs

const tips: List<Text> = ["Use a torch.", "Wear gloves.", "Oil it.", "Push it."]

fn open(member: TestClient, width: Int, height: Int, address: Str) -> BrowserTab {
  tab = member.open_tab("/helpers")
  tab.resize(width, height)
  tab.visit(address)
  tab
}

// Turns the wheel over the top bar, since a target that's out of sight would be scrolled to.
fn scroll(tab: BrowserTab, by: Int) {
  tab.scroll_by(css(".shell > header"), 0.0, F64(by))
  wait(1s)
}

fn is_in_window(tab: BrowserTab, selector: Str) -> Bool {
  0.0 <= tab.bounding_box(css(selector)).y < 800.0
}

type Arrival = back | reload | reply_link | sentence_link

test "an alert that's above the window stays unread until it's scrolled to" {
  set_time_limit(2m)
  play(() => {
    Cast { id, bo, cy, .. } = long_thread(["Use a torch."])
    arrival = each(Arrival.all)
    tab = open(cy, each(1280, 390), 800, "/questions/{id}")
    scroll(tab, 9_000)
    if arrival is not :reload { tab.click("Helpers") }
    bo.send(Server.threads.retract(id, 1, "It melts."))
    wait(2s)
    match arrival {
      :back => tab.back()
      :reload => tab.reload()
      :reply_link => tab.visit("/questions/{id}?reply=11#reply-11")
      :sentence_link => tab.visit("/questions/{id}?reply=11#sentence-11-0")
    }

    wait(5s)
    expect is_in_window(tab, "#reply-11") and not is_in_window(tab, ".news")
    expect news_of(cy) == ["bo retracted: Use a torch. (It melts.)"]
    expect tab.is_visible("News, 1 unread")

    scroll(tab, -9_000)
    expect is_in_window(tab, ".news") and news_of(cy).is_empty()
    expect tab.count(css(".news-link .badge")) == 0
  })
}

test "a link on News leads to its reply, and clears what News had in the window" {
  play(() => {
    Cast { id, bo, di, .. } = long_thread(["Use a torch.", "Wear gloves."])
    replied(bo, id)
    tab = open(di, each(1280, 390), 800, "/news")
    tab.click("1 new reply")
    expect becomes_true(2s, () => tab.count(css(".news-link .badge")) == 0)
    expect is_in_window(tab, "#reply-13") and not is_in_window(tab, ".news")
    expect news_of(di).is_empty()
  })
}

test "an alert that came after News was drawn isn't cleared by its link" {
  play(() => {
    Cast { id, bo, di, .. } = long_thread(["Use a torch.", "Wear gloves."])
    replied(bo, id)
    tab = open(di, 1280, 800, "/news")
    tab.set_network(:offline)
    bo.send(Server.threads.retract(id, 1, "It melts."))
    tab.click("1 new reply")
    tab.set_network(:ok)
    wait(30s)
    expect is_in_window(tab, "#reply-13")
    expect news_of(di) == ["bo retracted: Use a torch. (It melts.)"]
  })
}

test "nor is one that was above the window on News, or seen there without following a link" {
  play(() => {
    Cast { id, bo, cy, di, .. } = long_thread(tips)
    replied(cy, id)
    for number in 1..=4 { bo.send(Server.threads.retract(id, number, "No.")) }
    (tab, way) = (open(di, 390, 400, "/questions/{id}#reply-15"), each("back", "reload", "no link"))
    tab.click(css(".news-link"))
    scroll(tab, 9_000)

    // The head of News was in the window at first, but not since it was last opened.
    tab.click(if way == "no link" { css(".new-replies > svg") } else { "Helpers" })
    tab.back()
    if way == "reload" { tab.reload() }
    if way != "no link" { tab.click("1 new reply") }
    wait(2s)
    unread = news_of(di).join("")
    expect is_in_window(tab, "#reply-15") and unread.contains("Use a torch.")
    expect unread.contains("Push it.") == (way == "no link")
    expect unread.contains("1 from #15") == (way == "no link")
  })
}

test "an alert that's taller than the window is read once its foot has been in it too" {
  play(() => {
    Cast { id, bo, di, .. } = long_thread(["Use a torch."])
    bo.send(Server.threads.retract(id, 1, "It melts. ".repeat(60)))
    tab = open(di, 390, 400, "/questions/{id}")
    wait(2s)
    expect news_of(di).size == 1
    if each(false, true) { scroll(tab, 350) } else { tab.resize(390, 800) }
    expect becomes_true(2s, () => news_of(di).is_empty())
  })
}

test "Mark read clears all that its entry shows, even an alert below the window" {
  play(() => {
    Cast { ann, .. } = warned_thread()
    tab = open(ann, 390, 400, "/news")
    alerts = tab.bounding_boxes(css(".news-item"))
    expect alerts.size == 3 and alerts[2].y > 400.0
    expect tab.bounding_box(css(".news button")).y < alerts[0].y
    tab.click(css(".news button"))
    expect news_of(ann).is_empty() and tab.is_visible("Nothing new")
  })
}

test "printing a thread, which leaves out its news, doesn't clear that" {
  play(() => {
    Cast { id, bo, di, .. } = long_thread(["Use a torch."])
    bo.send(Server.threads.retract(id, 1, "It melts."))
    tab = open(di, 1280, 800, "/questions/{id}#reply-11")
    tab.set_printing(true)
    tab.resize(800, 1100)
    wait(2s)
    expect news_of(di) == ["bo retracted: Use a torch. (It melts.)"]
  })
}

// ## Any way round a thread

// The steps whose alerts lie wholly between the bars of a phone, or else at all between them.
fn alerts_in_window(tab: BrowserTab, are_whole: Bool) -> List<Text> {
  (bar, links) = (tab.bounding_box(css(".shell > header")), tab.bounding_box(css("header nav")))
  (top, bottom) = (bar.y + bar.height, links.y)
  quotes = tab.texts(css(".news-item blockquote"))
  if quotes.is_empty() { return [] }
  var found = List<Text>()
  for at, box in tab.bounding_boxes(css(".news-item")) {
    (upper, lower) = if are_whole {
      (box.y, box.y + box.height)
    } else {
      (box.y + box.height, box.y)
    }

    if upper >= top and lower <= bottom { found.push(quotes[at]) }
  }

  found
}

test "however a member moves about, an alert is read once it's in the thread's window, and no sooner" {
  set_time_limit(3m)
  var rng = random.new(each(0..6))
  play(() => {
    Cast { id, bo, di, .. } = long_thread(tips)
    tab = open(di, 390, 500, "/questions/{id}#reply-9")
    var retracted = 0, glimpsed = List<Text>()
    for _ in 0..14 {
      // New alerts come between two looks at the thread.
      move = rng.below(8)
      if move < 4 {
        tab.click(if move == 0 { "Helpers" } else { css(".news-link") })
      }

      if move < 5 {
        for _ in 0..min(rng.below(3), tips.size - retracted) {
          retracted += 1
          bo.send(Server.threads.retract(id, retracted, "No."))
        }

        wait(2s)
      }

      match move {
        0 | 1 => tab.back()
        2 => tab.visit("/questions/{id}#reply-{1 + rng.below(14)}")
        3 => {
          shown = alerts_in_window(tab, true)
          glimpsed += alerts_in_window(tab, false)
          if shown.first() is some(quote) { tab.click(quote) } else { tab.back() }
        }
        4 => tab.reload()
        else => scroll(tab, [-9_000, -300, 150, 9_000][rng.below(4)])
      }

      wait(2s)
      glimpsed += alerts_in_window(tab, false)
      (unread, whole) = (news_of(di).join(""), alerts_in_window(tab, true))
      for step in tips[..retracted] {
        expect unread.contains(step) or glimpsed.has(step)
        expect not (unread.contains(step) and whole.has(step))
      }
    }
  })
}
