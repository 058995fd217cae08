// What readers are told when an author corrects a sentence that's in the answer.
import test_tabs { css }
import server/scenarios { TestClient, checkpoint, kill, start, wait }
import ./account { joined }
import ./following
import ./listings { Filter }
import ./main { play }
import ./news { news_of, read_all }
import ./news_mail { mail_counts }
import ./samples { editing, pick, publishing, slip_thread }
import ./threads

with scenarios

// What the list of questions says of the newest one.
pub fn listed_warnings(reader: TestClient) -> Int {
  reader.send(Server.listings.find(Filter {}, none)).listings[0].answer?.doubtful else 0
}

// Ann has published "Tighten to 90 Nm." and Cy's sentence, and has "Soak the rials." in her draft
// alone. Di follows, and comes last. All news has been read.
fn published_slip() -> (Text, List<TestClient>) {
  ((id, ann, bo, cy), di) = (slip_thread(), joined("di"))
  di.send(Server.following.set(id, true))
  for call in [pick(id, 1, 1), pick(id, 2, 0)] { ann.send(call) }
  ann.send(publishing(ann, id))
  ann.send(pick(id, 1, 0))
  wait(5s)
  read_all([ann, bo, cy, di])
  (id, [ann, bo, cy, di])
}

test "an edit that takes out a published sentence is an alert, and any other is no news"
    with test_tabs {
  play(() => {
    (id, everyone) = published_slip()
    (bo, di, since) = (everyone[1], everyone[3], checkpoint())
    bo.send(editing(bo, id, 1, "Soak the rails. Tighten to 90 Nm."))
    expect everyone.flat_map(news_of).is_empty() and mail_counts(since) == [0, 0, 0, 0, 0]

    bo.send(editing(bo, id, 1, "Soak the rails. Tighten to 9 Nm."))
    alert = "bo edited: Tighten to 90 Nm."
    for _ in 0..2 {
      expect everyone.map(news_of) == [[alert], [], [alert], [alert]]
      expect mail_counts(since) == [1, 0, 1, 1, 0]
      kill()
      start([])
    }

    tab = di.open_tab("/news")
    expect tab.texts(css(".has-alert :is(.headline, blockquote)"))
      == ["A step may have been corrected.", "Tighten to 90 Nm."]
    tab.click("Tighten to 90 Nm.")
    expect tab.address() == "/questions/{id}?reply=1#reply-1"
    expect tab.texts(css(".step-words")) == ["Tighten to 90 Nm.", "Pull the fuse."]
    expect tab.texts(css(".percent")) == ["50%", "50%"]
  })
}

test "the list counts each step that's edited out or retracted, once" with test_tabs {
  play(() => {
    (id, everyone) = published_slip()
    (bo, cy) = (everyone[1], everyone[2])
    bo.send(editing(bo, id, 1, "Soak the rials. Tighten to 9 Nm."))
    expect cy.open_tab("/").texts(css(".outcome .warning")) == ["1 warning"]
    for (author, number) in [(cy, 2), (bo, 1)] {
      author.send(Server.threads.retract(id, number, "No."))
      expect listed_warnings(cy) == 2
    }
  })
}

test "each edit's alert is kept, quotes just what it took out, and reaches an asker who doesn't follow"
    with test_tabs {
  play(() => {
    (id, ann, bo, cy) = samples.solved_thread()
    for member in [ann, cy] { member.send(Server.following.set(id, false)) }
    read_all([ann, bo, cy])
    for text in ["Wait two days.", "Wait a week.", "Wait a month."] {
      bo.send(editing(bo, id, 1, text))
    }

    expect news_of(cy).is_empty()
    expect ann.open_tab("/news").texts(css(".news-item :is(p, blockquote)")) == [
      "2 steps may have been corrected.",
      "Soak the rails.",
      "Only then use heat.",
      "bo edited the reply. Check it before you go on with the job.",
      "A step may have been corrected.",
      "Wait two days.",
      "bo edited the reply. Check it before you go on with the job.",
    ]
  })
}
