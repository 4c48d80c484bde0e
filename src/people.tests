import tasks
import test_tabs
import server/scenarios { anonymous, checkpoint }
import ./account
import ./helpers/accounts { assistant, consultant, id_of, invited, joined, mailed_code, signed_in }
import ./main { play }
import ./people
import ./reset

test "the consultant invites an assistant, demotes them, and disables them"
    with scenarios, test_tabs {
  play(() => {
    (office, since) = (consultant().open_tab("/account"), checkpoint())
    office.click("People")
    office.click("Invite someone")
    office.type("Their name", "ann")
    office.type("Their email", "ann@example.com")
    office.type("Their role", "assistant")
    office.click("Invite")
    anonymous().send(Server.reset.set_password(mailed_code("ann", since), "a-password"))

    ann = signed_in("ann")
    expect ann.send(Server.people.list()).size == 2
    office.click("Change ann@example.com")
    office.click("Make client")
    expect ann.send(Server.people.list()) fails e and e.kind is :forbidden
    office.click("Change ann@example.com")
    office.click("Disable")
    expect ann.send(Server.people.list()) fails e and e.kind is :signed_out
  })
}

test "an assistant can't give a role, or change their equals or the consultant" with scenarios {
  play(() => {
    ((ann, _), _) = (invited("ann", :assistant), invited("bo", :assistant))
    inviting = Server.people.invite("cy", "cy@example.com", :assistant)
    expect ann.send(inviting) fails e and e.kind is :forbidden
    for person in ann.send(Server.people.list()) {
      expect ann.send(Server.people.set_disabled(person.id, true)) fails e and e.kind is :forbidden
    }
  })
}

test "People is for just those whose menu has it, and offers just the changes that go through"
    with scenarios {
  play(() => {
    everyone = [
      consultant(),
      invited("priya", :consultant).0,
      assistant(),
      assistant("divya"),
      joined("ravi"),
    ]
    by = everyone[each(0, 2, 4)]
    if not by.send(Server.account.me()).may.has(:manage_clients) {
      expect by.send(Server.people.list()) fails e and e.kind is :forbidden
      return
    }

    for person in by.send(Server.people.list()) {
      expect by.post_call(Server.people.set_disabled(person.id, true)).status()
        == if person.may_change { 200 } else { 403 }
    }
  })
}

test "a consultant can disable another, even the first, but not themselves" with scenarios {
  play(() => {
    ((ann, ann_id), first) = (invited("ann", :consultant), consultant())
    ann.send(Server.people.set_disabled(id_of(ann, "meera"), true))
    expect first.send(Server.people.list()) fails e and e.kind is :signed_out
    expect ann.send(Server.people.set_disabled(ann_id, true)) fails e and e.kind is :forbidden
  })
}

test "the consultant is asked before she makes someone her equal" with scenarios, test_tabs {
  play(() => {
    (arjun, office) = (assistant(), consultant().open_tab("/people"))
    office.click("Change arjun@example.com")
    office.click("Make consultant")
    expect arjun.send(Server.account.me()).role is :assistant
    office.click("OK")
    expect arjun.send(Server.account.me()).role is :consultant
  })
}

test "two consultants who remove each other at once leave one of them" (_order: u32)
    with scenarios {
  play(() => {
    ((ann, ann_id), meera) = (invited("ann", :consultant), consultant())
    sides = [(copy ann, id_of(ann, "meera")), (copy meera, ann_id)]
    disables = [each(false, true), each(false, true)]
    simulate(only: [], () => {
      replies = tasks.map_index(2, i => {
        (by, id) = sides[i]
        by.post_call(
          if disables[i] {
            Server.people.set_disabled(id, true)
          } else {
            Server.people.set_role(id, :client)
          }
        )
      })

      expect replies.count(reply => reply.status() == 200) == 1
    })
  })
}
