// What becomes of an invitation when whoever sent it is disabled or demoted.
import server/scenarios { TestClient, anonymous, checkpoint, kill, start }
import ./account { mailed_code, signed_in }
import ./main { play }
import ./people { consultant, invited }
import ./reset
import ./roles { Role }

// Returns the code in their link.
fn invite_by(by: TestClient, name: Str, role: Role) -> Text {
  since = checkpoint()
  by.send(Server.people.invite(name, "{name}@example.com", role))
  mailed_code(name, since)
}

fn gets_in_by(code: Text) -> Bool {
  anonymous().send(Server.reset.set_password(code, "a-password")) catch e {
    expect e.kind is :invalid
    return false
  }

  true
}

fn names(staff: TestClient) -> List<Text> {
  staff.send(Server.people.list()).map(it => it.name).sorted()
}

test "a partner's open invitations go when she's disabled or demoted, and don't come back"
    with scenarios {
  play(() => {
    (meera, (priya, priya_id)) = (consultant(), invited("priya", :consultant))
    x = invite_by(priya, "x", :consultant)
    (y, z) = (invite_by(priya, "y", :assistant), invite_by(priya, "z", :assistant))
    w = invite_by(meera, "w", :assistant)
    expect gets_in_by(y)
    kill()
    start([])

    (removing, restoring) = each(
      (Server.people.set_disabled(priya_id, true), Server.people.set_disabled(priya_id, false)),
      (Server.people.set_role(priya_id, :assistant), Server.people.set_role(priya_id, :consultant)),
    )
    for call in [removing, restoring] {
      meera.send(call)
      expect names(meera) == ["The consultant", "priya", "w", "y"]
      expect not gets_in_by(x) and not gets_in_by(z)
    }

    expect signed_in("y").send(Server.account.me()).role is :assistant and gets_in_by(w)
    expect gets_in_by(invite_by(meera, "x", :consultant))
    expect signed_in("x").send(Server.account.me()).role is :consultant
  })
}
