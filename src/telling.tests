import calls { Seen }
import test_tabs { css }
import server/scenarios
import ./account { joined }
import ./acts {
  asked, complaining, deciding, lifting, pick, publishing, read_all, removing, replied, withdrawing,
}
import ./following
import ./main { play }
import ./news
import ./questions
import ./readings { news_of }
import ./samples { Cast, quiet_thread, sunroof }
import ./threads
import ./workbench

with scenarios

test "a revision is news to followers and to the authors of what changed, but a draft isn't"
    with test_tabs {
  play(() => {
    Cast { id, ann, bo, cy, di, mo } = quiet_thread()
    bo.send(Server.following.set(id, false))
    ann.send(publishing(ann, id))
    ann.send(removing(ann, id, 1))
    ann.send(pick(id, 2, 0))
    expect [ann, bo, cy, di, mo].flat_map(news_of).is_empty()

    ann.send(publishing(ann, id))
    expect [ann, bo, cy, di, mo].map(news_of)
      == [[], ["out: Use heat."], ["revised | in: Pull the fuse."], ["revised"], []]
    expect cy.open_tab("/news").texts(css(".news-item :is(p, blockquote)"))
      == ["The answer was revised.", "Your sentence came into the answer.", "Pull the fuse."]
    expect bo.open_tab("/news").texts(css(".news-item :is(p, blockquote)"))
      == ["Your sentence left the answer.", "Use heat."]

    replied(bo, id)
    expect not bo.send(Server.threads.get(id)).is_followed
  })
}

test "a new order is a revision, but the same steps picked again aren't" {
  play(() => {
    Cast { id, ann, bo, .. } = quiet_thread()
    for (sentence, told) in [(1, List<Text>()), (0, ["revised"])] {
      ann.send(removing(ann, id, sentence))
      ann.send(pick(id, 1, sentence))
      ann.send(publishing(ann, id))
      expect news_of(bo) == told
    }
  })
}

test "only the latest change to the answer is kept, and Mark read leaves one that it didn't show" {
  play(() => {
    Cast { id, ann, bo, di, .. } = quiet_thread()
    ann.send(withdrawing(ann, id))
    expect news_of(bo) == ["withdrawn | out: Soak the rails. | out: Use heat."]
    shown = bo.send(Server.news.list()).entries[0].receipt

    ann.send(removing(ann, id, 1))
    ann.send(publishing(ann, id))
    expect news_of(bo) == ["published | in: Soak the rails. | out: Use heat."]
    expect news_of(di) == ["published"]
    bo.send(Server.news.mark_read(id, shown))
    expect news_of(bo) == ["published | in: Soak the rails."]

    // An old tab's receipt clears nothing of a later entry.
    read_all([bo])
    ann.send(withdrawing(ann, id))
    bo.send(Server.news.mark_read(id, shown))
    expect news_of(bo) == ["withdrawn | out: Soak the rails."]
  })
}

test "a deleted question takes its news with it" {
  play(() => {
    (ann, di) = (joined("ann"), joined("di"))
    id = asked(ann)
    di.send(Server.following.set(id, true))
    ann.send(Server.workbench.add(id, "Kick it."))
    ann.send(publishing(ann, id))
    expect news_of(di) == ["published"]
    ann.send(Server.questions.delete(id, Seen.of(sunroof())))
    expect news_of(di).is_empty() and di.send(Server.news.count()) == 0
  })
}

test "retracting a published step alerts followers and the asker, but one in a draft doesn't" {
  play(() => {
    Cast { id, ann, bo, cy, di, mo } = quiet_thread()
    ann.send(pick(id, 2, 0))
    cy.send(Server.threads.retract(id, 2, "There's no fuse."))
    expect [ann, bo, cy, di, mo].flat_map(news_of).is_empty()

    ann.send(Server.following.set(id, false))
    replied(cy, id)
    expect [ann, bo, cy, di, mo].map(news_of) == [[], ["1 from #3"], [], ["1 from #3"], []]

    bo.send(Server.threads.retract(id, 1, "Heat warps it."))
    alert: Text = "bo retracted: Soak the rails. + Use heat. (Heat warps it.)"
    expect [ann, bo, cy, di, mo].map(news_of)
      == [[alert], ["1 from #3"], [alert], ["{alert} | 1 from #3"], []]

    // It's kept once its steps have gone.
    ann.send(withdrawing(ann, id))
    expect news_of(cy) == ["{alert} | withdrawn"]
  })
}

test "a ruling on a published step is an alert, and only whoever complained hears the verdict"
    with test_tabs {
  play(() => {
    Cast { id, ann, bo, cy, di, mo } = quiet_thread()
    (everyone, lines) = ([ann, bo, cy, di, mo], css(".news-item :is(p, blockquote)"))
    cy.send(complaining(id, 1, 1))
    expect everyone.flat_map(news_of).is_empty()
    mo.send(deciding(mo, :dismissed, "It's fair."))
    expect everyone.map(news_of) == [[], [], ["verdict dismissed: Use heat. (It's fair.)"], [], []]
    expect cy.open_tab("/news").texts(lines) == [
      "Your complaint was decided. The step was left as it is",
      "Use heat.",
      "Moderator mo: It's fair.",
    ]

    cy.send(complaining(id, 1, 1))
    mo.send(deciding(mo, :struck, "Not alone."))
    (alert, verdict) = ("struck: Use heat. (Not alone.)", "verdict struck: Use heat. (Not alone.)")
    expect everyone.map(news_of) == [[alert], [alert], ["{alert} | {verdict}"], [alert], []]
    tab = di.open_tab("/news")
    expect tab.texts(lines)
      == ["A step was struck.", "Use heat.", "Struck as out of context by moderator mo. Not alone."]

    mo.send(lifting(mo))
    lifted = "lifted: Use heat."
    expect everyone.map(news_of) == [[lifted], [lifted], ["{lifted} | {verdict}"], [lifted], []]
    tab.reload()
    expect tab.texts(lines) == ["The ruling on a step was lifted.", "Use heat."]

    cy.send(complaining(id, 1, 1))
    ann.send(removing(ann, id, 1))
    ann.send(publishing(ann, id))
    read_all(everyone)
    mo.send(deciding(mo, :struck, "Not alone."))
    mo.send(lifting(mo))
    expect everyone.map(news_of) == [[], [], [verdict], [], []]
  })
}

test "the asker, the author and whoever complained are told without following, but not who ruled" {
  play(() => {
    Cast { id, ann, bo, cy, di, mo } = quiet_thread()
    for member in [ann, bo, cy, di] { member.send(Server.following.set(id, false)) }
    mo.send(Server.following.set(id, true))
    for member in [bo, cy] { member.send(complaining(id, 1, 0)) }
    mo.send(deciding(mo, :noted, "Overnight."))
    alert = "noted: Soak the rails. (Overnight.)"
    expect [ann, bo, cy, di, mo].map(news_of)
      == [[alert], ["{alert} | verdict {alert}"], ["verdict {alert}"], [], []]
  })
}
