import calls { Edit, Seen }
import server/access_test { Customer }
import server/scenarios { TestClient, anonymous }
import server/two_worlds
import ../share/cars { Area, Make }
import ./account { Member, joined, signed_in }
import ./acts {
  asked, complaining, deciding, editing, pick, pick_and_publish, publishing, read_all, replied,
  withdrawing,
}
import ./complaints
import ./forum { Problem, Source }
import ./main { play }
import ./moderation { Case, Standing }
import ./following
import ./news
import ./news_mail
import ./people { invited }
import ./questions
import ./quotes { Citation }
import ./readings { cases_of, draft_of }
import ./samples { Cast, solved_thread, sunroof }
import ./steps { ShownRuling }
import ./threads
import ./workbench

// This fails if a user can see or change what's another's, or use what's only for staff. It finds
// each export by itself. What every member is meant to share is listed here.
test "each route keeps users apart" with scenarios {
  set_time_limit(5m)
  access_test.run(play, set_up_users, [
    :shared("/_calls/account/join"),
    :shared("/_calls/reset/*"),
    :shared("/_calls/listings/find"),
    :shared("/_calls/helpers/*"),
    :shared("/_calls/threads/get"),
    :shared("/_calls/threads/reply"),
    :shared_input("/_calls/complaints/make", "id"),
    :shared_input("/_calls/following/set", "id"),
  ])
}

// The test above lets a `:shared` route send anything. This one plays a scene twice, changing only
// a secret, and fails if any route then sends an outsider something different.
test "only staff can tell what a member's email address is" with scenarios {
  set_time_limit(5m)
  two_worlds.run(play, worlds => {
    (admin, (bo, _)) = (signed_in("admin"), invited("bo"))
    _ = worlds.secretly_either(
      owner: admin,
      outsiders: [bo, anonymous()],
      () => admin.post_call(Server.people.invite("Ann", "ann@example.com", :member)),
      () => admin.post_call(Server.people.invite("Ann", "amy@example.com", :member)),
    )

    probe([bo, anonymous()], "no-such-id")
  })
}

test "nobody else can tell what's in a draft, or that there is one" with scenarios {
  set_time_limit(5m)
  two_worlds.run(play, worlds => {
    Cast { id: solved, ann, bo, mo, .. } = solved_thread()
    (id, admin) = (asked(ann), signed_in("admin"))
    _ = bo.send(Server.threads.reply(id, "Soak the rails."))
    show_rare_writes(solved, ann, bo, mo)
    outsiders = [bo, admin]
    _ = worlds.secretly(owner: ann, outsiders: outsiders, () => {
      ann.send(pick(id, 1, 0))
      ann.post_call(Server.workbench.add(id, "Swear at it."))
    })

    probe(outsiders, id)
    for outsider in outsiders { _ = outsider.post_call(complaining(id, 1, 0)) }
  })
}

test "an author can't tell by editing that their sentence is in a draft or a complaint"
    with scenarios {
  set_time_limit(5m)
  two_worlds.run(play, worlds => {
    Cast { id, ann, bo, cy, mo, .. } = solved_thread()
    replied(bo, id)
    show_rare_writes(id, ann, bo, mo)
    _ = worlds.secretly(owner: ann, outsiders: [bo], () => {
      cy.send(complaining(id, 1, 2))
      ann.post_call(pick(id, 3, 0))
    })

    for number in [1, 3] { bo.send(editing(bo, id, number, "Try that.")) }
    probe([bo], id)
  })
}

test "the asker and other members can't tell that someone has complained" with scenarios {
  set_time_limit(5m)
  two_worlds.run(play, worlds => {
    Cast { id, ann, bo, cy, mo, .. } = solved_thread()
    show_rare_writes(id, ann, bo, mo)
    _ = worlds.secretly(owner: cy, outsiders: [ann, bo], () => {
      cy.post_call(complaining(id, 1, 2))
    })

    bo.send(complaining(id, 1, 2))
    probe([ann, bo], id)
  })
}

test "a moderator who has a part in a case can't tell which it is, or who complained"
    with scenarios {
  set_time_limit(5m)
  two_worlds.run(play, worlds => {
    (asker, author) = (invited("al", :moderator).0, invited("bo", :moderator).0)
    (cy, di, id) = (joined("cy"), joined("di"), asked(asker))
    _ = author.send(Server.threads.reply(id, "Soak it. Then wait. Push."))
    pick_and_publish(asker, id, [(1, 0), (1, 1), (1, 2)])
    show_rare_writes(id, asker, author, invited("mo", :moderator).0)
    _ = worlds.secretly_either(
      owner: cy,
      outsiders: [asker, author],
      () => cy.post_call(complaining(id, 1, 2)),
      () => di.post_call(Server.complaints.make(id, Source { reply: 1, sentence: 1 }, "It's cut.")),
    )

    for sentence in 0..3 {
      author.send(complaining(id, 1, sentence))
      _ = author.send(Server.moderation.docket())
    }

    probe([asker, author], id)
  })
}

test "the asker and other members can't tell that a complaint was dismissed" with scenarios {
  set_time_limit(5m)
  two_worlds.run(play, worlds => {
    Cast { id, ann, bo, cy, mo, .. } = solved_thread()
    admin = signed_in("admin")
    show_rare_writes(id, ann, bo, mo)
    cy.send(complaining(id, 1, 2))
    dismissal = deciding(admin, :dismissed, "It's fair.")
    _ = worlds.secretly(owner: admin, outsiders: [ann, bo], () => admin.post_call(dismissal))
    probe([ann, bo], id)
  })
}

test "nobody else can tell who follows a thread, what they've read, or whether they take mail"
    with scenarios {
  set_time_limit(5m)
  two_worlds.run(play, worlds => {
    Cast { id, ann, bo, cy, mo, .. } = solved_thread()
    admin = signed_in("admin")
    show_rare_writes(id, ann, bo, mo)
    _ = worlds.secretly(owner: cy, outsiders: [ann, bo, admin], () => {
      read_all([cy])
      cy.send(Server.news_mail.set(false))
      cy.post_call(Server.following.set(id, false))
    })

    // Cy is told of this in only one world.
    replied(bo, id)
    _ = asked(ann)
    probe([ann, bo, admin], id)
  })
}

// Sends a working example of each write that two_worlds can't make up by itself.
fn show_rare_writes(solved_id: Str, asker: TestClient, helper: TestClient, moderator: TestClient) {
  helper.send(complaining(solved_id, 1, 0))
  moderator.send(deciding(moderator, :noted, "Gently."))
  asker.send(Server.workbench.discard(solved_id, Seen.of(draft_of(asker, solved_id))))
  asker.send(Server.questions.delete(asked(asker), Seen.of(sunroof())))
}

// Has each outsider send the writes whose inputs have to agree, aimed at the third sentence of
// the thread's first reply. They may be refused, as long as that's the same in both worlds.
fn probe(outsiders: [TestClient], id: Str) {
  (nobody, source) = (Member { id: "", name: "" }, Source { reply: 1, sentence: 2 })
  about = Citation { question_id: id, title: "", source, words: "", author: nobody }
  case = Case { about, asker: nobody, objections: [], reply: [], steps: [], ruling: none }
  ruling = ShownRuling { is_struck: true, note: "", moderator: nobody, ruled_at: Moment.epoch() }
  for outsider in outsiders {
    for call in [
      Server.moderation.decide(Seen.of(case), :struck, "A guess."),
      Server.moderation.lift(Seen.of(Standing { about, ruling })),
      Server.workbench.discard(id, Seen.of([])),
    ] {
      _ = outsider.post_call(call)
    }
  }
}

// List what a lower role may use after `except`, so that a route that's added later is refused too.
const only_for_admins = """
  /_calls/people/* except /_calls/people/list /_calls/people/invite /_calls/people/withdraw
  /_calls/people/set_disabled
  """

// This is called for each of two users, on one server. If the test can't make an export work, it
// prints a line to add here, and a release waits for that.
fn set_up_users(name: Str) -> Customer {
  (user, signed_out, admin) = (joined(name), joined("old-{name}"), signed_in("admin"))
  expect signed_out.post("/_calls/sign_out", "").status() == 204
  ((clerk, _), (leaver, leaver_id)) =
    (invited("clerk-{name}", :moderator), invited("left-{name}", :moderator))
  joined("new-{name}").send(Server.account.change_password("a-password", "another-password"))
  complain(user, clerk)
  take_part(user, name)
  moderate(admin, name)
  for entry in user.send(Server.news.list()).entries {
    _ = user.send(Server.news.in_thread(entry.id))
  }

  Customer {
    people: [user],
    staff: [copy admin, copy clerk],  // They may see every user's data.
    staff_only: [
      "/_calls/people/*",
      "/_calls/moderation/* except /_calls/moderation/waiting_count",
    ],
    refused: [(signed_out, "/_calls/account/me"), (clerk, only_for_admins)],
    leavers: [(leaver, admin.new_call(Server.people.set_disabled(leaver_id, true)))],
  }
}

// Makes the calls that the test can't make up by itself.
fn take_part(user: TestClient, name: Str) {
  var problem = Problem { ..samples.sunroof(), title: "The sunroof of {name}" }
  id = user.send(Server.questions.ask(problem))
  for index, make in Make.all {
    edited = Problem { ..problem, year: 1971, make, area: Area.all[index % Area.all.size] }
    problem = user.send(Server.questions.update(id, Edit.of(problem, edited)))

    // The test would use up their allowance before it had asked about every make.
    user.send(Server.questions.delete(user.send(Server.questions.ask(edited)), Seen.of(edited)))
  }

  for _ in 0..2 {
    _ = user.send(Server.threads.reply(id, "Ask {name}. Then wait. Then push."))
  }

  user.send(editing(user, id, 1, "Ask {name}. Then pull."))
  user.send(Server.threads.retract(id, 2, "It was a slip of {name}."))

  user.send(pick(id, 1, 0))
  user.send(Server.workbench.add(id, "Thank {name}."))
  step_id = copy draft_of(user, id)[1].id
  _ = user.send(Server.workbench.reword(id, step_id, Edit.of("Thank {name}.", "Pay {name}.")))
  user.send(publishing(user, id))
  user.send(withdrawing(user, id))
  user.send(publishing(user, id))
  user.send(Server.workbench.discard(id, Seen.of(draft_of(user, id))))
}

fn complain(user: TestClient, asker: TestClient) {
  id = asked(asker)
  _ = user.send(Server.threads.reply(id, "Soak it. Then wait. Push."))
  pick_and_publish(asker, id, [(1, 0), (1, 1), (1, 2)])
  for sentence in 0..3 { user.send(complaining(id, 1, sentence)) }
}

// A decision only works once, so this comes last, where the test can have the others try it first.
fn moderate(moderator: TestClient, name: Str) {
  cases = cases_of(moderator)
  case = cases.first_where(it => it.about.author.name == name) else panic("they've complained")
  moderator.send(Server.moderation.decide(Seen.of(case), :noted, "Gently, {name}."))
}
