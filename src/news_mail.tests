import calls { Seen }
import test_tabs
import server/scenarios { Checkpoint, becomes_true, checkpoint, day, last_as_reply, set_peer, wait }
import ./account { joined }
import ./acts {
  asked, complaining, deciding, lifting, pick, publishing, read_all, replied, restart,
}
import ./following
import ./forum { Problem }
import ./main { play }
import ./news
import ./people
import ./questions
import ./readings { mail_counts, mails_to, news_of }
import ./samples { Cast, quiet_thread, sunroof }
import ./threads
import ./workbench

with scenarios

// The subject and the text of their latest mail.
fn last_mail(since: Checkpoint, name: Str) -> List<Text> {
  sent = last_as_reply(since.outgoing_calls("MAIL {name}@example.com"))
  [sent.header("subject")] + sent.body.lines().map(line => Text(line.trim()))
}

test "an entry brings one mail, which a restart doesn't send again" {
  play(() => {
    (ann, bo, cy, di) = (joined("ann"), joined("bo"), joined("cy"), joined("di"))
    (id, since) = (asked(ann), checkpoint())
    di.send(Server.following.set(id, true))
    for author in [bo, bo, cy] { replied(author, id) }
    expect mail_counts(since) == [1, 1, 0, 1, 0]
    expect last_mail(since, "di") == [
      "News: How do I free a seized sunroof?",
      "There's news in “How do I free a seized sunroof?”.",
      "There's no alert.",
      "",
      "https://app.example/questions/{id}",
      "",
      "To stop these mails, turn them off in your account:",
      "https://app.example/account",
    ]

    restart()
    replied(cy, id)
    expect mail_counts(since) == [1, 1, 0, 1, 0]
  })
}

test "an entry's first alert brings one more mail, without the steps or the reason" {
  play(() => {
    Cast { id, ann, bo, cy, .. } = quiet_thread()
    since = checkpoint()
    ann.send(pick(id, 2, 0))
    cy.send(Server.threads.retract(id, 2, "There's no fuse."))
    ann.send(Server.following.set(id, false))
    replied(cy, id)
    expect mail_counts(since) == [0, 1, 0, 1, 0]

    bo.send(Server.threads.retract(id, 1, "Heat warps it."))
    expect mail_counts(since) == [1, 1, 1, 2, 0]
    for name in ["ann", "cy", "di"] {
      expect last_mail(since, name) == [
        "Alert: How do I free a seized sunroof?",
        "There's news in “How do I free a seized sunroof?”.",
        "There's an alert about a step of its answer. Read it before you go on with the job.",
        "",
        "https://app.example/questions/{id}",
        "",
        "To stop these mails, turn them off in your account:",
        "https://app.example/account",
      ]
    }
  })
}

test "a dismissal mails only whoever complained, and a verdict with an alert is one mail" {
  play(() => {
    Cast { id, cy, di, mo, .. } = quiet_thread()
    since = checkpoint()
    cy.send(complaining(id, 1, 1))
    mo.send(deciding(mo, :dismissed, "It's fair."))
    expect mail_counts(since) == [0, 0, 1, 0, 0]

    for member in [cy, di] { member.send(complaining(id, 1, 1)) }
    mo.send(deciding(mo, :struck, "Not alone."))
    expect mail_counts(since) == [1, 1, 2, 1, 0]
    mo.send(lifting(mo))
    expect mail_counts(since) == [1, 1, 2, 1, 0]
  })
}

test "no more mail comes until the whole entry is cleared" {
  play(() => {
    Cast { id, bo, cy, di, mo, .. } = quiet_thread()
    since = checkpoint()
    replied(bo, id)
    for _ in 0..3 {
      cy.send(complaining(id, 1, 1))
      mo.send(deciding(mo, :noted, "Gently."))
      shown = di.send(Server.news.list()).entries[0].receipt
      replied(bo, id)
      expect mails_to("di", since) == 2
      di.send(Server.news.mark_read(id, shown))
    }

    read_all([di])
    replied(cy, id)
    expect mails_to("di", since) == 3
  })
}

test "mail waits for the relay, and isn't sent to someone who has turned it off or is disabled"
    with test_tabs {
  play(() => {
    Cast { id, ann, bo, cy, di, mo } = quiet_thread()
    (since, cy_id) = (checkpoint(), cy.send(Server.account.me()).member.id)
    tab = di.open_tab("/account")
    expect tab.is_checked("Mail me when a thread has news")
    set_peer("smtp", :down)
    is_mail_waiting = each(false, true)
    if is_mail_waiting { replied(bo, id) }
    tab.click("Mail me when a thread has news")
    mo.send(Server.people.set_disabled(cy_id, true))
    if not is_mail_waiting { replied(bo, id) }
    expect [ann, di].map(news_of) == [["1 from #3"], ["1 from #3"]]
    tab.reload()
    expect not tab.is_checked("Mail me when a thread has news")
    tab.close()

    wait(day * 4)
    restart()
    set_peer("smtp", :ok)
    wait(20m)
    expect mail_counts(since) == [1, 0, 0, 0, 0]

    di.send(Server.news_mail.set(true))
    read_all([di])
    replied(bo, id)
    expect mail_counts(since) == [1, 0, 0, 1, 0]
  })
}

test "an entry that has gone brings no mail after an outage" {
  play(() => {
    Cast { id, ann, bo, di, mo, .. } = quiet_thread()
    (since, deleted) = (checkpoint(), asked(ann))
    set_peer("smtp", :down)
    for _ in 0..3 {
      read_all([di])
      replied(bo, id)
    }

    read_all([ann])
    mo.send(Server.following.set(deleted, true))
    ann.send(Server.workbench.add(deleted, "Kick it."))
    ann.send(publishing(ann, deleted))
    ann.send(Server.questions.delete(deleted, Seen.of(sunroof())))
    set_peer("smtp", :ok)
    wait(20m)
    expect mail_counts(since) == [0, 0, 1, 1, 0]
  })
}

test "a title with line breaks or control characters is mailed on one line" {
  play(() => {
    (ann, bo, since) = (joined("ann"), joined("bo"), checkpoint())
    title = "Öl?\r\nBcc: x@example.com\u{0}\u{7f}\t🚗"
    replied(bo, ann.send(Server.questions.ask(Problem { ..samples.sunroof(), title })))
    expect mail_counts(since) == [1, 0, 0, 0, 0]
    expect last_mail(since, "ann")[0] == "News: Öl?  Bcc: x@example.com   🚗"
  })
}

test "whatever fails, a reply is saved together with its news, and its mail is sent" {
  set_time_limit(5m)
  play(() => {
    (ann, bo) = (joined("ann"), joined("bo"))
    (id, since) = (asked(ann), checkpoint())
    simulate(() => {
      _ = bo.post_call(Server.threads.reply(id, "Soak it."))
      wait(1s)
    })

    is_saved = ann.send(Server.threads.get(id)).reply_count == 1
    expect news_of(ann) == if is_saved { ["1 from #1"] } else { [] }
    if not is_saved { replied(bo, id) }
    expect becomes_true(30m, () => mails_to("ann", since) > 0)

    // If the relay's answer is lost, the mail goes again, marked as the same one.
    ids = since.outgoing_calls("MAIL ann@example.com").map(sent => sent.header("message-id"))
    expect ids.all(other => other == ids[0])
  })
}
