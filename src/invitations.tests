// What becomes of an invitation when whoever sent it is disabled or demoted.
import tasks
import server/scenarios { TestClient, anonymous, checkpoint, kill, start, wait }
import ./account { joined, mailed_code, signed_in }
import ./main { play }
import ./people { id_of, invited }
import ./reset
import ./roles { Role }

with scenarios

// Returns the code in the mailed link.
fn invite(staff: TestClient, name: Str, role: Role) -> Text {
  since = checkpoint()
  staff.send(Server.people.invite(name, "{name}@example.com", role))
  mailed_code(name, since)
}

fn link_works(code: Str) -> Bool {
  anonymous().post_call(Server.reset.set_password(code, "a-password")).status() == 200
}

// The code that Forgot your password? brings them, if it brings one.
fn reset_code(name: Str) -> Text? {
  wait(11m)
  since = checkpoint()
  anonymous().send(Server.reset.send_link("{name}@example.com"))
  wait(5s)
  if since.outgoing_calls("MAIL {name}@example.com").is_empty() { return none }
  mailed_code(name, since)
}

fn is_admin(member: TestClient) -> Bool { member.send(Server.account.me()).is_admin }

type Loss = disabled | demoted

fn take_down(id: Str, loss: Loss) {
  signed_in("admin").send(match loss {
    :disabled => Server.people.set_disabled(id, true)
    :demoted => Server.people.set_role(id, :moderator)
  })
}

fn restore(id: Str) {
  admin = signed_in("admin")
  admin.send(Server.people.set_disabled(id, false))
  admin.send(Server.people.set_role(id, :admin))
}

test "disabling or demoting an admin ends their unused invitations for good, and no others" {
  play(() => {
    ((eve, eve_id), (mo, _)) = (invited("eve", :admin), invited("mo", :moderator))
    expect link_works(invite(eve, "flo", :admin))
    (spare, gus) = (invite(eve, "spare", :admin), invite(mo, "gus", :member))
    take_down(eve_id, each(Loss.all))
    expect not link_works(spare)
    kill()
    start([])
    expect not link_works(spare)
    restore(eve_id)
    expect not link_works(spare) and reset_code("spare") is none
    expect is_admin(signed_in("flo")) and link_works(gus)

    if each(false, true) {
      expect not is_admin(joined("spare"))
    } else {
      afresh = invite(signed_in("admin"), "spare", :admin)
      take_down(eve_id, :disabled)
      expect not link_works(spare) and link_works(afresh) and is_admin(signed_in("spare"))
    }
  })
}

test "an invitation ends even if its account was disabled for the while" {
  play(() => {
    (eve, eve_id) = invited("eve", :admin)
    _ = invite(eve, "spare", :admin)
    eve.send(Server.people.set_disabled(id_of(eve, "spare"), true))
    take_down(eve_id, each(Loss.all))
    expect signed_in("admin").send(Server.people.list()).map(it => it.name) == ["Admin", "eve"]
  })
}

test "an invitation that's sent as its sender is disabled or demoted doesn't outlast that" {
  set_time_limit(3m)
  play(() => {
    ((eve, eve_id), admin) = (invited("eve", :admin), signed_in("admin"))
    loss =
      each(Server.people.set_disabled(eve_id, true), Server.people.set_role(eve_id, :moderator))
    simulate(only: [], () => {
      _ = tasks.map_index(3, i => match i {
        1 => admin.post_call(loss)
        else => eve.post_call(Server.people.invite("Spare", "spare{i}@example.com", :admin))
      })

      expect admin.send(Server.people.list()).map(it => it.name) == ["Admin", "eve"]
    })
  })
}
