import calls { Edit, Seen }
import server/access_test { Customer }
import server/scenarios { TestClient, anonymous }
import server/two_worlds
import ./account { joined, signed_in }
import ./forum { Problem }
import ./main { play }
import ./moderation
import ./people { invited }
import ./questions
import ./samples
import ./threads
import ./workbench

// This fails if a user can see or change what's another's, or use what's only for staff. It finds
// each export by itself. What every member is meant to share is listed here.
test "each route keeps users apart" with scenarios {
  set_time_limit(5m)
  access_test.run(play, set_up_users, [
    :shared("/_calls/account/join"),
    :shared("/_calls/reset/*"),
    :shared("/_calls/listings/find"),
    :shared("/_calls/helpers/*"),
    :shared("/_calls/threads/get"),
    :shared("/_calls/threads/reply"),
    :shared_input("/_calls/complaints/make", "id"),
  ])
}

// The test above lets a `:shared` route send anything. This one plays a scene twice, changing only
// a secret, and fails if any route then sends an outsider something different.
test "only staff can tell what a member's email address is" with scenarios {
  set_time_limit(5m)
  two_worlds.run(play, worlds => {
    (admin, (bo, _)) = (signed_in("admin"), invited("bo"))
    _ = worlds.secretly_either(
      owner: admin,
      outsiders: [bo, anonymous()],
      () => admin.post_call(Server.people.invite("Ann", "ann@example.com", :member)),
      () => admin.post_call(Server.people.invite("Ann", "amy@example.com", :member)),
    )
  })
}

test "nobody else can tell what's in a draft, or that there is one" with scenarios {
  set_time_limit(5m)
  two_worlds.run(play, worlds => {
    (id, ann, bo, _) = samples.sunroof_thread()
    _ = worlds.secretly(owner: ann, outsiders: [bo, signed_in("admin")], () => {
      ann.send(samples.pick(id, 1, 0))
      ann.post_call(Server.workbench.add(id, "Swear at it."))
    })
  })
}

test "the asker and other members can't tell that someone has complained" with scenarios {
  set_time_limit(5m)
  two_worlds.run(play, worlds => {
    (id, ann, bo, cy) = samples.solved_thread()
    _ = worlds.secretly(owner: cy, outsiders: [ann, bo], () => {
      cy.post_call(samples.complaining(id, 1, 2))
    })

    bo.send(samples.complaining(id, 1, 2))
  })
}

// List what a lower role may use after `except`, so that a route that's added later is refused too.
const only_for_admins = """
  /_calls/people/* except /_calls/people/list /_calls/people/invite /_calls/people/withdraw
  /_calls/people/set_disabled
  """

// This is called for each of two users, on one server. If the test can't make an export work, it
// prints a line to add here, and a release waits for that.
fn set_up_users(name: Str) -> Customer {
  (user, signed_out, admin) = (joined(name), joined("old-{name}"), signed_in("admin"))
  expect signed_out.post("/_calls/sign_out", "").status() == 204
  ((clerk, _), (leaver, leaver_id)) =
    (invited("clerk-{name}", :moderator), invited("left-{name}", :moderator))
  complain(user, clerk, admin)
  take_part(user, name)
  Customer {
    people: [user],
    staff: [copy admin, copy clerk],  // They may see every user's data.
    staff_only: [
      "/_calls/people/*",
      "/_calls/moderation/* except /_calls/moderation/waiting_count",
    ],
    refused: [(signed_out, "/_calls/account/me"), (clerk, only_for_admins)],
    leavers: [(leaver, admin.new_call(Server.people.set_disabled(leaver_id, true)))],
  }
}

// Makes the calls that the test can't make up by itself.
fn take_part(user: TestClient, name: Str) {
  problem = Problem { ..samples.sunroof(), title: "The sunroof of {name}" }
  id = user.send(Server.questions.ask(problem))
  _ = user.send(Server.questions.update(id, Edit.of(problem, Problem { ..problem, year: 1971 })))
  for _ in 0..2 {
    _ = user.send(Server.threads.reply(id, "Ask {name}. Then wait. Then push."))
  }

  user.send(Server.threads.retract(id, 2, "It was a slip of {name}."))

  user.send(samples.pick(id, 1, 0))
  user.send(Server.workbench.add(id, "Thank {name}."))
  step_id = copy user.send(Server.workbench.get(id)).steps[1].id
  _ = user.send(Server.workbench.reword(id, step_id, Edit.of("Thank {name}.", "Pay {name}.")))
  user.send(samples.publishing(user, id))
  user.send(Server.workbench.discard(id, Seen.of(user.send(Server.workbench.get(id)).steps)))
}

fn complain(user: TestClient, asker: TestClient, moderator: TestClient) {
  id = samples.asked(asker)
  _ = user.send(Server.threads.reply(id, "Soak it. Then wait. Push."))
  for sentence in 0..3 { asker.send(samples.pick(id, 1, sentence)) }
  asker.send(samples.publishing(asker, id))
  for sentence in 0..3 { user.send(samples.complaining(id, 1, sentence)) }
  for case in moderator.send(Server.moderation.docket()).cases[..2] {
    moderator.send(Server.moderation.decide(Seen.of(case), :noted, "Gently."))
  }

  ruling = copy moderator.send(Server.moderation.docket()).rulings[0]
  moderator.send(Server.moderation.lift(Seen.of(ruling)))
}
