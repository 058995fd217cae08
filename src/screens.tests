// Looks at whole screens in a real browser.
import test_tabs { BrowserTab, css, open_tab }
import server/scenarios { becomes_true, wait }
import ./acts { asked, complaining, editing, pick, publishing, replied }
import ./main { play }
import ./people { invited }
import ./samples { Cast, solved_thread, thread_with }
import ./threads
import ./workbench
import ./account { joined }

with scenarios

test "a visitor who follows a link learns what the forum is, and nothing that's in it"
    with test_tabs {
  play(() => {
    tab = open_tab("/questions/{solved_thread().id}")
    expect tab.is_visible("Create an account") and tab.has_text(css("h1"), "the whole answer")
    expect not tab.received_text().contains("Soak the rails.")
  })
}

test "every screen fits a phone, even with a very long word" with test_tabs {
  set_time_limit(3m)
  play(() => {
    Cast { id, ann, cy, mo, .. } = solved_thread()
    _ = cy.send(Server.threads.reply(id, "Schiebedachführungsschiene".repeat(8)))
    ann.send(pick(id, 3, 0))
    ann.send(publishing(ann, id))
    cy.send(complaining(id, 3, 0))
    cy.send(Server.threads.retract(id, 3, "Schiebedachführungsschiene".repeat(8)))

    for (member, addresses) in [
      (ann, "/ /ask /questions/{id} /questions/{id}/workbench /helpers /account /news"),
      (cy, "/complaints /members/{cy.send(Server.account.me()).member.id}"),
      (mo, "/moderation /people"),
    ] {
      tab = member.open_tab("/")
      tab.resize(360, 740)
      for address in addresses.words() {
        tab.visit(address)
        expect not tab.overflows_horizontally(css("main"))
      }
    }
  })
}

test "an edited reply and its open form fit a phone" with test_tabs {
  play(() => {
    Cast { id, bo, .. } = solved_thread()
    bo.send(editing(bo, id, 1, "Schiebedachführungsschiene".repeat(8)))
    tab = bo.open_tab("/questions/{id}")
    tab.resize(320, 740)
    tab.click("Edit reply 1")
    expect tab.bounding_box("Edit reply 1").y == tab.bounding_box("Retract reply 1").y
    expect not tab.overflows_horizontally(css("main"))
  })
}

test "a moderator's top bar fits a window of any width, with its counts" with test_tabs {
  play(() => {
    Cast { id, bo, .. } = solved_thread()
    (mo, _) = invited("maximiliane-von-hohenberg", :moderator)
    bo.send(complaining(id, 1, 0))
    for _ in 0..12 { replied(bo, asked(mo)) }
    tab = mo.open_tab("/")
    for width in [320, 360, 448, 640, 700, 768, 769, 820, 1024, 1152, 1248, 1280] {
      tab.resize(width, 740)
      (button, news) = (tab.bounding_box("Sign out"), tab.bounding_box("News, 12 unread"))
      expect button.x + button.width <= F64(width)
      expect news.y + news.height <= 52.0 and not tab.overflows_horizontally(css(".shell > header"))
      expect tab.bounding_boxes(css("header :is(nav a, .brand)"))
        .all(link => not link.overlaps(news))
    }
  })
}

test "a printed answer keeps its warnings and its credit, and leaves out the thread"
    with test_tabs {
  play(() => {
    Cast { id, bo, cy, .. } = solved_thread()
    cy.send(Server.threads.retract(id, 2, "There's no fuse."))
    tab = bo.open_tab("/questions/{id}")
    tab.set_printing(true)
    expect tab.bounding_box(css("#step-1 .notice")).height > 0.0
    expect tab.is_visible("Who helped") and not tab.is_visible("2 replies")
  })
}

test "seven short steps of a draft are in view at 1280 by 800" with test_tabs {
  play(() => {
    (ann, bo) = (joined("ann"), joined("bartholomew"))
    id = asked(ann)

    // The second is too long to share its line with its credit.
    words = each("Oil rail", "Work some penetrating oil into the guide of rail")
    replied(bo, id, text: List.filled_by(7, i => "{words} {i}!").join(" "))
    for sentence in 0..7 { ann.send(pick(id, 1, sentence)) }
    tab = ann.open_tab("/")
    tab.resize(1280, 800)
    tab.visit("/questions/{id}/workbench")
    (list, rows) =
      (tab.bounding_box(css(".draft > ul")), tab.bounding_boxes(css(".draft > ul > li")))
    expect rows.size == 7 and rows[0].y >= list.y
    expect rows[6].y + rows[6].height <= list.y + list.height
    publish = tab.bounding_box("Publish answer")
    expect publish.y + publish.height <= 800.0
  })
}

test "a long draft scrolls to a step that's added, but stays put when one is removed"
    with test_tabs {
  play(() => {
    Cast { id, ann, .. } = thread_with("Soak the rails.")
    for number in 1..=20 { ann.send(Server.workbench.add(id, "Turn screw {number}.")) }
    tab = ann.open_tab("/")
    tab.resize(1280, 800)
    tab.visit("/questions/{id}/workbench")
    tab.click("Remove step 2")
    wait(2s)
    expect is_in_draft_window(tab, 1) and not is_in_draft_window(tab, 19)
    tab.click("Soak the rails.")
    expect becomes_true(2s, () => is_in_draft_window(tab, 20))
  })
}

fn is_in_draft_window(tab: BrowserTab, step: Int) -> Bool {
  tab.bounding_box(css("#step-{step}")).overlaps(tab.bounding_box(css(".draft > ul")))
}
