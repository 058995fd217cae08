// What becomes of an invitation when whoever sent it is disabled or demoted.
import calls { ExportCall }
import random
import tasks
import test_tabs { css }
import server/scenarios { TestClient, anonymous, checkpoint, wait }
import ./account { joined, mailed_code, signed_in }
import ./acts { restart }
import ./main { play }
import ./people { id_of, invited }
import ./reset
import ./roles { Role }

with scenarios

// Returns the code in the mailed link.
fn invite(staff: TestClient, name: Str, role: Role) -> Text {
  since = checkpoint()
  staff.send(Server.people.invite(name, "{name}@example.com", role))
  mailed_code(name, since)
}

fn link_works(code: Str) -> Bool {
  anonymous().post_call(Server.reset.set_password(code, "a-password")).status() == 200
}

// The code that Forgot your password? brings them, if it brings one.
fn reset_code(name: Str) -> Text? {
  wait(11m)
  since = checkpoint()
  anonymous().send(Server.reset.send_link("{name}@example.com"))
  wait(5s)
  if since.outgoing_calls("MAIL {name}@example.com").is_empty() { return none }
  mailed_code(name, since)
}

fn is_admin(member: TestClient) -> Bool { member.send(Server.account.me()).is_admin }

type Loss = disabled | demoted

fn take_down(id: Str, loss: Loss) {
  signed_in("admin").send(match loss {
    :disabled => Server.people.set_disabled(id, true)
    :demoted => Server.people.set_role(id, :moderator)
  })
}

fn restore(id: Str) {
  admin = signed_in("admin")
  admin.send(Server.people.set_disabled(id, false))
  admin.send(Server.people.set_role(id, :admin))
}

test "disabling or demoting an admin ends their unused invitations for good, and no others" {
  play(() => {
    ((eve, eve_id), (mo, _)) = (invited("eve", :admin), invited("mo", :moderator))
    expect link_works(invite(eve, "flo", :admin))
    (spare, gus) = (invite(eve, "spare", :admin), invite(mo, "gus", :member))
    take_down(eve_id, each(Loss.all))
    expect not link_works(spare)
    restart()
    expect not link_works(spare)
    restore(eve_id)
    expect not link_works(spare) and reset_code("spare") is none
    expect is_admin(signed_in("flo")) and link_works(gus)

    if each(false, true) {
      expect not is_admin(joined("spare"))
    } else {
      afresh = invite(signed_in("admin"), "spare", :admin)
      take_down(eve_id, :disabled)
      expect not link_works(spare) and link_works(afresh) and is_admin(signed_in("spare"))
    }
  })
}

test "deleting an invitee ends their link, and frees their address" with test_tabs {
  play(() => {
    (mo, _) = invited("mo", :moderator)
    (code, tab) = (invite(mo, "gus", :member), mo.open_tab("/people"))
    tab.click("Delete gus@example.com")
    expect not tab.has_text(css(".list"), "gus") and not link_works(code)
    expect not joined("gus").send(Server.account.me()).is_moderator
  })
}

test "a role that has been given stays when its giver is disabled" {
  play(() => {
    ((eve, eve_id), flo) = (invited("eve", :admin), joined("flo"))
    eve.send(Server.people.set_role(id_of(eve, "flo"), :moderator))
    take_down(eve_id, :disabled)
    expect flo.send(Server.account.me()).is_moderator
  })
}

test "an invitation ends even if its account was disabled for the while" {
  play(() => {
    (eve, eve_id) = invited("eve", :admin)
    _ = invite(eve, "spare", :admin)
    eve.send(Server.people.set_disabled(id_of(eve, "spare"), true))
    take_down(eve_id, each(Loss.all))
    expect signed_in("admin").send(Server.people.list()).map(it => it.name) == ["Admin", "eve"]
  })
}

test "an invitation that's sent as its sender is disabled or demoted doesn't outlast that" {
  set_time_limit(3m)
  play(() => {
    ((eve, eve_id), admin) = (invited("eve", :admin), signed_in("admin"))
    loss =
      each(Server.people.set_disabled(eve_id, true), Server.people.set_role(eve_id, :moderator))
    simulate(only: [], () => {
      _ = tasks.map_index(3, i => match i {
        1 => admin.post_call(loss)
        else => eve.post_call(Server.people.invite("Spare", "spare{i}@example.com", :admin))
      })

      expect admin.send(Server.people.list()).map(it => it.name) == ["Admin", "eve"]
    })
  })
}

// ## Any goings-on among staff

const names: List<Text> = ["eve", "mo", "flo", "gus", "hal"]

data Account { role: Role, is_disabled: Bool = false }
data Invitation { sender: Text, role: Role, code: Text }

// A slow model of NOTES.md's rules on invitations. The server says which of the staff's calls it
// allows.
data Model {
  accounts: Map<Text, Account>,
  unused: Map<Text, Invitation> = Map(),
  codes: List<Text> = [],  // all that have been mailed
}

fn is_allowed(staff: TestClient, call: ExportCall<()>) -> Bool {
  staff.post_call(call).status() == 200
}

fn Model.act(edit self, edit rng: random.Rng) {
  able = @accounts.keys().filter(name => {
    @accounts[name].role is not :member and not @accounts[name].is_disabled
  })

  (actor, who) = (able[rng.below(able.size)], names[rng.below(names.size)])
  (staff, role, is_on) = (signed_in(actor), Role.all[rng.below(3)], rng.below(3) > 0)
  if @accounts.get(who) is some(was) {
    (id, now) = (
      id_of(staff, who),
      if rng.below(2) == 0 {
        Account { ..was, role }
      } else {
        Account { ..was, is_disabled: not is_on }
      },
    )

    call = if now.role != was.role {
      Server.people.set_role(id, now.role)
    } else {
      Server.people.set_disabled(id, now.is_disabled)
    }

    if not is_allowed(staff, call) { return }
    if now.is_disabled or now.role.rank() < was.role.rank() {
      @unused.retain((_, invitation) => invitation.sender != who)
    }

    @accounts[who] = now
  } else if @unused.has(who) and rng.below(4) == 0 {
    invitation = @unused.swap_remove(who) else never
    expect link_works(invitation.code)
    @accounts[who] = Account { role: invitation.role }
  } else {
    since = checkpoint()
    offered = if @accounts[actor].role is :admin { role } else { :member }
    if not is_allowed(staff, Server.people.invite(who, "{who}@example.com", offered)) { return }
    @unused[who] = Invitation { sender: actor, role: offered, code: mailed_code(who, since) }
    @codes.push(@unused[who].code)
  }
}

test "an address gets a role just if its latest inviter hasn't been disabled or demoted since" {
  set_time_limit(3m)
  var rng = random.new(each(0..60))
  play(() => {
    _ = (invited("eve", :admin), invited("mo", :moderator))
    first: List<(Text, Role)> = [("admin", :admin), ("eve", :admin), ("mo", :moderator)]
    var model = Model { accounts: Map.of(first, ((name, role)) => (name, Account { role })) }
    for _ in 0..12 { model.act(edit rng) }

    // Everyone who isn't in yet tries each way in.
    for code in model.codes {
      if not model.unused.any((_, it) => it.code == code) { expect not link_works(code) }
    }

    for name in names.filter(it => not model.accounts.has(it)) {
      invitation = model.unused.get(name)
      code = if rng.below(2) == 0 { invitation?.code } else { reset_code(name) }
      expect (code is some(mailed) and link_works(mailed)) == (invitation is not none)
      me = (if invitation is none { joined(name) } else { signed_in(name) }).send(
        Server.account.me()
      )
      role = invitation?.role else :member
      expect (me.is_moderator, me.is_admin) == (role is not :member, role is :admin)
    }
  })
}
