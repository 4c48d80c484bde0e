import calls { Edit, Seen }
import json
import server/access_test { Customer }
import server/scenarios { TestClient, anonymous, checkpoint, wait }
import server/two_worlds
import ../share/ranks { Rank }
import ./account
import ./entries
import ./example
import ./helpers/accounts { assistant, consultant, invited, joined }
import ./helpers/samples { day, entry, note_text }
import ./helpers/work { drafted, entered, published }
import ./impact
import ./main { play }
import ./people
import ./publishing
import ./reviews
import ./shapes { Outline }
import ./stars
import ./writing

// This fails if a user can see or change what's another's, or use what's only for staff. It finds
// each export by itself. What the app is meant to share is listed here.
test "each route keeps users apart" with scenarios {
  set_time_limit(5m)
  access_test.run(play, set_up_users, [
    :shared("/_calls/account/join"),
    :shared("/_calls/reset/*"),
    :shared("/_calls/rulings/*"),
    :shared("/_calls/notes/*"),
    :shared_input("/_calls/stars/set", "note_id"),
  ])
}

// The test above lets a `:shared` route send anything. This one plays a scene twice, changing only
// a secret, and fails if any route then sends an outsider something different.
test "only staff can tell what a member's email address is" with scenarios {
  set_time_limit(5m)
  two_worlds.run(play, worlds => {
    (meera, (bo, _)) = (consultant(), invited("bo"))
    _ = worlds.secretly_either(
      owner: meera,
      outsiders: [bo, anonymous()],
      () => meera.post_call(Server.people.invite("Ann", "ann@example.com", :client)),
      () => meera.post_call(Server.people.invite("Ann", "amy@example.com", :client)),
    )
    call_what_needs_arguments([bo, anonymous()], ["nothing"])
  })
}

test "nobody but the consultant can tell what a draft says or rests on" with scenarios {
  set_time_limit(5m)
  two_worlds.run(play, worlds => {
    (meera, arjun, ravi) = (consultant(), assistant(), joined("ravi"))
    ruling = entered(arjun, "A", :circular, "2018-01-01")
    outsiders = [arjun, ravi, anonymous()]
    started = worlds.secretly_either(
      owner: meera,
      outsiders: outsiders,
      () => meera.post_call(Server.writing.start(note_text("Sweets", [ruling]))),
      () => meera.post_call(Server.writing.start(note_text("Savouries", []))),
    )
    call_what_needs_arguments(outsiders, [ruling, json.decode<Text>(started.body)])
  })
}

test "nobody can tell which note another person has starred" with scenarios {
  set_time_limit(5m)
  two_worlds.run(play, worlds => {
    (meera, ravi, (bo, _)) = (consultant(), joined("ravi"), invited("bo"))
    meera.send(Server.example.load())
    changes = copy meera.send(Server.reviews.list())[0].changes
    draft = drafted(meera, "Sweets", changes.text.rests_on)
    proposal = meera.send(Server.writing.one(draft)).proposal
    outsiders = [copy meera, bo, anonymous()]
    _ = worlds.secretly(
      owner: ravi,
      outsiders: outsiders,
      () => ravi.post_call(Server.stars.set(changes.id, true)),
    )
    call_what_needs_arguments(outsiders, [changes.text.rests_on[0], changes.id])
    for outsider in outsiders {
      _ = outsider.post_call(Server.reviews.accept(Seen.of(changes)))
      _ = outsider.post_call(Server.publishing.publish(Seen.of(proposal)))
    }
  })
}

test "only the office can tell who entered a ruling" with scenarios {
  set_time_limit(5m)
  two_worlds.run(play, worlds => {
    (meera, arjun, ravi) = (consultant(), assistant(), joined("ravi"))
    ruling = entered(meera, "A", :circular, "2018-01-01")
    _ = published(meera, "Sweets", [ruling])
    overturning = Server.entries.enter(entry("B", :tribunal, "2020-01-01", sets_aside: [ruling]))
    outsiders = [ravi, anonymous()]
    _ = worlds.secretly_either(
      owner: meera,
      outsiders: outsiders,
      () => meera.post_call(overturning),
      () => arjun.post_call(overturning),
    )
    call_what_needs_arguments(outsiders, [ruling])
  })
}

// two_worlds doesn't compare the log, which has each mutation's caller and any argument called id.
test "the log has nothing of what people star, draft or are called" with scenarios {
  play(() => {
    meera = consultant()
    ruling = entered(meera, "A", :circular, "2018-01-01")
    note = published(meera, "Sweets", [ruling])
    wait(1m)
    since = checkpoint()
    for person in [joined("ravi"), assistant("arjun")] {
      for is_starred in [true, false] { person.send(Server.stars.set(note, is_starred)) }
      name = person.send(Server.account.me()).name
      _ = person.send(Server.account.rename(Edit.of(name, "Chaudhry")))
    }

    (first, second) = (note_text("Mithai", [ruling]), note_text("Namkeen", [ruling]))
    draft = meera.send(Server.writing.start(first))
    _ = meera.send(Server.writing.change(draft, Edit.of(first, second)))
    meera.send(Server.writing.discard(draft, Seen.of(second)))
    wait(1m)
    expect since.was_logged("writing/discard")
    secrets = [note, ruling, "Mithai", "Namkeen", "ravi", "arjun", "Chaudhry", "a-password"]
    expect secrets.filter(secret => since.was_logged(secret)) == []
  })
}

// two_worlds can't make all of these calls up by itself. Every outsider has to make them, even a
// visitor. The previews correct each of the ids, and set it aside, with and without effect.
fn call_what_needs_arguments(outsiders: [TestClient], ids: List<Text>) {
  outlines = [Rank.supreme_court, :advance].flat_map(
    rank => ["2017-01-01", "2020-01-01"].flat_map(starts => {
      ids.map(id => Outline { rank, starts: day(starts), sets_aside: [id] })
    })
  )

  for outsider in outsiders {
    for outline in outlines {
      _ = outsider.post_call(Server.impact.of_entry(none, outline))
      for id in ids { _ = outsider.post_call(Server.impact.of_entry(id, outline)) }
    }

    _ = outsider.post_call(Server.example.load())
  }
}

// List what a lower role may use after `except`, so that a route that's added later is refused too.
const only_for_the_consultant = """
  /_calls/writing/* /_calls/publishing/* /_calls/reviews/* /_calls/example/*
  /_calls/people/* except /_calls/people/list /_calls/people/invite /_calls/people/withdraw
  /_calls/people/set_disabled
  """

// This is called for each of two users, on one server. If the test can't make an export work, it
// prints a line to add here, and a release waits for that.
fn set_up_users(name: Str) -> Customer {
  (user, signed_out, meera) = (joined(name), joined("old-{name}"), consultant())
  expect signed_out.post("/_calls/sign_out", "").status() == 204
  ((clerk, _), (leaver, leaver_id)) =
    (invited("clerk-{name}", :assistant), invited("left-{name}", :assistant))
  ruling = entered(leaver, "First of {name}", :circular, "2018-01-01")
  note = published(meera, "Note of {name}", [ruling])
  _ = drafted(meera, "Draft of {name}", [ruling])
  _ = entered(clerk, "Second of {name}", :circular, "2019-01-01", sets_aside: [ruling])
  user.send(Server.stars.set(note, true))
  Customer {
    people: [user],
    staff: [copy meera, copy clerk],  // They may see every user's data.
    staff_only: [
      "/_calls/people/*", "/_calls/entries/*", "/_calls/writing/*", "/_calls/publishing/*",
      "/_calls/history/*", "/_calls/impact/*", "/_calls/example/*", "/_calls/reviews/*",
    ],
    refused: [(signed_out, "/_calls/account/me"), (clerk, only_for_the_consultant)],
    leavers: [(leaver, meera.new_call(Server.people.set_disabled(leaver_id, true)))],
  }
}
