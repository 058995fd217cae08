// What readers are told when an author corrects a sentence that's in the answer.
import test_tabs { css }
import server/scenarios { checkpoint }
import ./acts { editing, read_all, restart }
import ./following
import ./main { play }
import ./readings { mail_counts, news_of }
import ./samples { Cast, solved_thread, torque_thread }

with scenarios

test "an edit that takes out a published sentence is an alert, and any other is no news"
    with test_tabs {
  play(() => {
    Cast { id, ann, bo, cy, di, .. } = torque_thread()
    (everyone, since) = ([ann, bo, cy, di], checkpoint())
    bo.send(editing(bo, id, 1, "Soak the rails. Tighten to 90 Nm."))
    expect everyone.flat_map(news_of).is_empty() and mail_counts(since) == [0, 0, 0, 0, 0]

    bo.send(editing(bo, id, 1, "Soak the rails. Tighten to 9 Nm."))
    alert = "bo edited: Tighten to 90 Nm."
    for _ in 0..2 {
      expect everyone.map(news_of) == [[alert], [], [alert], [alert]]
      expect mail_counts(since) == [1, 0, 1, 1, 0]
      restart()
    }

    tab = di.open_tab("/news")
    expect tab.texts(css(".has-alert :is(.headline, blockquote)"))
      == ["A step may have been corrected.", "Tighten to 90 Nm."]
    tab.click("Tighten to 90 Nm.")
    expect tab.address() == "/questions/{id}?reply=1#reply-1"
    expect tab.texts(css(".step-words")) == ["Tighten to 90 Nm.", "Pull the fuse."]
    expect tab.texts(css(".percent")) == ["50%", "50%"]
  })
}

test "each edit's alert is kept, quotes just what it took out, and reaches an asker who doesn't follow"
    with test_tabs {
  play(() => {
    Cast { id, ann, bo, cy, .. } = solved_thread()
    for member in [ann, cy] { member.send(Server.following.set(id, false)) }
    read_all([ann, bo, cy])
    for text in ["Wait two days.", "Wait a week.", "Wait a month."] {
      bo.send(editing(bo, id, 1, text))
    }

    expect news_of(cy).is_empty()
    expect ann.open_tab("/news").texts(css(".news-item :is(p, blockquote)")) == [
      "2 steps may have been corrected.",
      "Soak the rails.",
      "Only then use heat.",
      "bo edited the reply. Check it before you go on with the job.",
      "A step may have been corrected.",
      "Wait two days.",
      "bo edited the reply. Check it before you go on with the job.",
    ]
  })
}
