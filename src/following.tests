import calls { Seen }
import test_tabs
import server/scenarios { TestClient, stored_rows }
import ./account { joined }
import ./acts { asked, restart }
import ./following
import ./forum { Question, Reply }
import ./main { play }
import ./questions
import ./samples { Cast, sunroof, sunroof_thread }
import ./threads

with scenarios

fn is_following(member: TestClient, id: Str) -> Bool {
  member.send(Server.threads.get(id)).is_followed
}

test "asking or replying follows just that thread, unless the member has unfollowed it" {
  play(() => {
    Cast { id, ann, bo, cy, di, .. } = sunroof_thread()
    expect [ann, bo, cy, di].map(member => is_following(member, id)) == [true, true, true, false]
    expect not is_following(bo, asked(ann))

    for member in [ann, bo] {
      member.send(Server.following.set(id, false))
      _ = member.send(Server.threads.reply(id, "One more thing."))
    }

    di.send(Server.following.set(id, true))
    restart()
    expect [ann, bo, cy, di].map(member => is_following(member, id)) == [false, false, true, true]
  })
}

test "a thread has Follow or Unfollow" with test_tabs {
  play(() => {
    (id, di) = (asked(joined("ann")), joined("di"))
    tab = di.open_tab("/questions/{id}")
    tab.click("Follow")
    expect is_following(di, id) and not tab.is_visible("Follow")
    tab.reload()
    tab.click("Unfollow")
    expect not is_following(di, id) and tab.is_visible("Follow")
  })
}

test "nobody follows a deleted question" {
  play(() => {
    (ann, di) = (joined("ann"), joined("di"))
    (id, other) = (asked(ann), asked(ann))
    for followed in [id, other] { di.send(Server.following.set(followed, true)) }
    ann.send(Server.questions.delete(id, Seen.of(sunroof())))
    expect di.send(Server.following.set(id, true)) fails e and e.kind is :not_found
    expect stored_rows("following").size == 1 and is_following(di, other)
  })
}

test "in a thread from before there was news, the asker and those who replied follow" {
  var saved = State {}
  saved.questions.insert("roof", Question {
    asker_id: "ann",
    asked_at: Moment.epoch(),
    problem: sunroof(),
  })

  for (id, number, author_id) in [("roof", 1, "bo"), ("roof", 2, "bo"), ("roofs", 1, "cy")] {
    saved.replies.insert((id, number), Reply {
      author_id,
      posted_at: Moment.epoch(),
      sentences: [],
    })
  }

  expect followers(saved, "roof").sorted() == ["ann", "bo"]
}
