// Opening a thread clears just the news that has been in the window. These need a real browser.
import test_tabs { BoundingBox, BrowserTab, css }
import server/scenarios { TestClient, becomes_true, wait }
import ./account { joined }
import ./following
import ./main { play }
import ./news { news_of, read_all }
import ./samples { asked, pick, publishing, replied }
import ./threads

with scenarios, test_tabs

// Ann has published each of these, which are Bo's replies, and Cy has posted ten more. Di follows.
// Returns the question's id, Bo, Cy and Di, who have read all their news.
fn long_thread(steps: [Str]) -> (Text, TestClient, TestClient, TestClient) {
  (ann, bo, cy, di) = (joined("ann"), joined("bo"), joined("cy"), joined("di"))
  id = asked(ann)
  for at, step in steps {
    replied(bo, id, text: step)
    ann.send(pick(id, at + 1, 0))
  }

  ann.send(publishing(ann, id))
  for _ in 0..10 { replied(cy, id) }
  di.send(Server.following.set(id, true))
  read_all([bo, cy, di])
  (id, bo, cy, di)
}

fn open(member: TestClient, width: Int, height: Int, address: Str) -> BrowserTab {
  tab = member.open_tab("/helpers")
  tab.resize(width, height)
  tab.visit(address)
  tab
}

// Turns the wheel over the top bar, since a target that's out of sight would be scrolled to.
fn scroll(tab: BrowserTab, by: Int) {
  tab.scroll_by(css(".shell > header"), 0.0, F64(by))
  wait(1s)
}

fn is_in_window(tab: BrowserTab, selector: Str) -> Bool {
  0.0 <= tab.bounding_box(css(selector)).y < 800.0
}

type Arrival = back | reload | reply_link | sentence_link

test "an alert that's above the window stays unread until it's scrolled to" {
  set_time_limit(2m)
  play(() => {
    ((id, bo, cy, _), arrival) = (long_thread(["Use a torch."]), each(Arrival.all))
    tab = open(cy, each(1280, 390), 800, "/questions/{id}")
    scroll(tab, 9_000)
    if arrival is not :reload { tab.click("Helpers") }
    bo.send(Server.threads.retract(id, 1, "It melts."))
    wait(2s)
    match arrival {
      :back => tab.back()
      :reload => tab.reload()
      :reply_link => tab.visit("/questions/{id}?reply=11#reply-11")
      :sentence_link => tab.visit("/questions/{id}?reply=11#sentence-11-0")
    }

    wait(5s)
    expect is_in_window(tab, "#reply-11") and not is_in_window(tab, ".news")
    expect news_of(cy) == ["bo retracted: Use a torch. (It melts.)"]
    expect tab.is_visible("News, 1 unread")

    scroll(tab, -9_000)
    expect is_in_window(tab, ".news") and news_of(cy).is_empty()
    expect tab.count(css(".news-link .badge")) == 0
  })
}

test "a link on News leads to its reply, and clears what News had in the window" {
  play(() => {
    (id, bo, _, di) = long_thread(["Use a torch.", "Wear gloves."])
    replied(bo, id)
    tab = open(di, each(1280, 390), 800, "/news")
    tab.click("1 new reply")
    expect becomes_true(2s, () => tab.count(css(".news-link .badge")) == 0)
    expect is_in_window(tab, "#reply-13") and not is_in_window(tab, ".news")
    expect news_of(di).is_empty()
  })
}

test "an alert that came after News was drawn isn't cleared by its link" {
  play(() => {
    (id, bo, _, di) = long_thread(["Use a torch.", "Wear gloves."])
    replied(bo, id)
    tab = open(di, 1280, 800, "/news")
    tab.set_network(:offline)
    bo.send(Server.threads.retract(id, 1, "It melts."))
    tab.click("1 new reply")
    tab.set_network(:ok)
    wait(30s)
    expect is_in_window(tab, "#reply-13")
    expect news_of(di) == ["bo retracted: Use a torch. (It melts.)"]
  })
}
