// What becomes of an invitation when whoever sent it is disabled or demoted.
import calls
import random
import tasks
import server/scenarios { TestClient, anonymous, checkpoint, kill, start }
import ./account
import ./helpers/accounts { consultant, invite_by, invited, mailed_code, signed_in }
import ./main { play }
import ./people
import ./reset
import ./roles { Role }

fn gets_in_by(code: Text) -> Bool {
  anonymous().send(Server.reset.set_password(code, "a-password")) catch e {
    expect e.kind is :invalid
    return false
  }

  true
}

fn names(staff: TestClient) -> List<Text> {
  staff.send(Server.people.list()).map(it => it.name).sorted()
}

test "a partner's open invitations go when she's disabled or demoted, and don't come back"
    with scenarios {
  play(() => {
    (meera, (priya, priya_id)) = (consultant(), invited("priya", :consultant))
    x = invite_by(priya, "x", :consultant)
    (y, z) = (invite_by(priya, "y", :assistant), invite_by(priya, "z", :assistant))
    w = invite_by(meera, "w", :assistant)
    expect gets_in_by(y)
    kill()
    start([])

    (removing, restoring) = each(
      (Server.people.set_disabled(priya_id, true), Server.people.set_disabled(priya_id, false)),
      (Server.people.set_role(priya_id, :assistant), Server.people.set_role(priya_id, :consultant)),
    )
    for call in [removing, restoring] {
      meera.send(call)
      expect names(meera) == ["The consultant", "priya", "w", "y"]
      expect not gets_in_by(x) and not gets_in_by(z)
    }

    expect signed_in("y").send(Server.account.me()).role is :assistant and gets_in_by(w)
    expect gets_in_by(invite_by(meera, "x", :consultant))
    expect signed_in("x").send(Server.account.me()).role is :consultant
  })
}

test "someone who is invited can't get round it by creating an account" with scenarios {
  play(() => {
    (meera, (priya, priya_id)) = (consultant(), invited("priya", :consultant))
    _ = invite_by(priya, "x", :assistant)
    since = checkpoint()
    anonymous().send(Server.account.join("x", "x@example.com", "a-password", none))
    joining = Server.account.join("x", "x@example.com", "a-password", mailed_code("x", since))
    expect anonymous().send(joining) fails e
      and e.message.starts_with("You've already been invited.")
    expect meera.send(Server.people.list()).filter(it => it.is_invited).map(it => it.name) == ["x"]

    meera.send(Server.people.set_disabled(priya_id, true))
    expect names(meera) == ["The consultant", "priya"]
    expect anonymous().send(Server.account.sign_in("x@example.com", "a-password")) fails _
  })
}

// ## Against a plain list

// `sender` is whoever last invited them, until they accept. `code` is that of their link, while it
// should work.
data Account { role: Role, is_disabled: Bool = false, sender: Text? = none, code: Text? = none }

fn goes_through(by: TestClient, call: calls.ExportCall<()>, must_work: Bool) -> Bool {
  status = by.post_call(call).status()
  expect status == 200 or (400 <= status < 500 and not must_work)
  status == 200
}

// Meera isn't among them, so someone is always left to look.
const others: List<Text> = ["ann", "bo", "cy", "di", "ed", "flo", "gita"]

test "an invitation lasts just until it's accepted or withdrawn, or its last sender loses any power" (
  seed: u32,
) with scenarios {
  set_time_limit(5m)
  play(() => {
    var dice = random.new(seed), accounts = Map<Text, Account>(), links = List<(Text, Text)>()
    meera = consultant()
    for name in others[..3] {
      _ = invited(name, :consultant)
      accounts[name] = Account { role: :consultant }
    }

    for _ in 0..60 {
      staff = accounts.keys().filter(name => {
        Account { role, is_disabled, sender, .. } = accounts[name]
        role is not :client and not is_disabled and sender is none
      })

      by_name = (staff + ["meera"])[dice.below(staff.size + 1)]
      (by, name, role) = (signed_in(by_name), others[dice.below(7)], Role.all[dice.below(3)])
      listed = meera.send(Server.people.list())
      id = listed.first_where(it => it.name == name)?.id else "nobody"
      must_work = by_name == "meera" and accounts.has(name)
      var has_lost_power = false

      // people.tests says who may take each step. But nothing may stop Meera removing someone.
      match dice.below(11) {
        0..=4 => {
          code = invite_by(by, name, role) catch _ { continue }
          accounts[name] = Account { role, sender: by_name, code }
          links.push((name, code))
        }
        5 => {
          (_, code) = links.last_where(it => it.0 == name) else continue
          is_open = accounts.get(name)?.code == code
          expect gets_in_by(code) == is_open
          if is_open { accounts[name] = Account { role: accounts[name].role } }
        }
        6 | 7 => {
          if not goes_through(by, Server.people.set_role(id, role), must_work) { continue }
          has_lost_power = Int(role) < Int(accounts[name].role)
          accounts[name].role = role
        }
        8 | 9 => {
          is_disabled = accounts.get(name)?.is_disabled == false
          if not goes_through(by, Server.people.set_disabled(id, is_disabled), must_work) {
            continue
          }

          accounts[name].is_disabled = is_disabled
          if is_disabled { (has_lost_power, accounts[name].code) = (true, none) }
        }
        else => {
          by.send(Server.people.withdraw(id)) catch _ { continue }
          _ = accounts.swap_remove(name)
        }
      }

      if has_lost_power { accounts.retain((_, account) => account.sender != name) }
      expect meera.send(Server.people.list())[1..]
          .map(it => (it.name, it.role, it.is_disabled, it.is_invited))
          .sorted_by(it => it.0)
        == accounts
          .map((it, account) => (it, account.role, account.is_disabled, account.sender is not none))
          .sorted_by(it => it.0)
    }

    for (name, code) in links {
      expect gets_in_by(code) == (accounts.get(name)?.code == code)
    }
  })
}

// Each input is run in another order.
test "an invitation that races its sender's removal is never left open" (_order: u32)
    with scenarios {
  play(() => {
    (meera, (priya, priya_id)) = (consultant(), invited("priya", :consultant))
    y = invite_by(priya, "y", :assistant)
    sent = [
      (priya, Server.people.invite("x", "x@example.com", :consultant)),
      (
        copy meera,
        each(Server.people.set_disabled(priya_id, true), Server.people.set_role(priya_id, :client)),
      ),
      (anonymous(), Server.reset.set_password(y, "a-password")),
    ]

    simulate(only: [], () => {
      replies = tasks.map_index(sent.size, i => sent[i].0.post_call(sent[i].1))
      expect replies[1].status() == 200
      everyone = meera.send(Server.people.list())
      expect not everyone.any(it => it.is_invited)
      expect everyone.any(it => it.name == "y") == (replies[2].status() == 200)
    })
  })
}
