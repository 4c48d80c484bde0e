import server/access_test { Customer }
import server/scenarios { TestClient, anonymous }
import server/two_worlds
import ./account { joined }
import ./entries { entered }
import ./impact { Outline }
import ./law { day }
import ./main { play }
import ./people { assistant, consultant, invited }
import ./publishing { published }
import ./writing { drafted, note_text }
import ./example
import ./stars

// This fails if a user can see or change what's another's, or use what's only for staff. It finds
// each export by itself. What the app is meant to share is listed here.
test "each route keeps users apart" with scenarios {
  set_time_limit(5m)
  access_test.run(play, set_up_users, [
    :shared("/_calls/account/join"),
    :shared("/_calls/reset/*"),
    :shared("/_calls/rulings/*"),
    :shared("/_calls/notes/*"),
    :shared_input("/_calls/stars/set", "id"),
  ])
}

// The test above lets a `:shared` route send anything. This one plays a scene twice, changing only
// a secret, and fails if any route then sends an outsider something different.
test "only staff can tell what a member's email address is" with scenarios {
  set_time_limit(5m)
  two_worlds.run(play, worlds => {
    (meera, (bo, _)) = (consultant(), invited("bo"))
    _ = worlds.secretly_either(
      owner: meera,
      outsiders: [bo, anonymous()],
      () => meera.post_call(Server.people.invite("Ann", "ann@example.com", :client)),
      () => meera.post_call(Server.people.invite("Ann", "amy@example.com", :client)),
    )
    call_what_needs_arguments(bo, "nothing")
  })
}

test "nobody but the consultant can tell what a draft says or rests on" with scenarios {
  set_time_limit(5m)
  two_worlds.run(play, worlds => {
    (meera, arjun, ravi) = (consultant(), assistant(), joined("ravi"))
    ruling = entered(arjun, "A", :circular, "2018-01-01")
    _ = worlds.secretly_either(
      owner: meera,
      outsiders: [arjun, ravi, anonymous()],
      () => meera.post_call(Server.writing.start(note_text("Sweets", [ruling]))),
      () => meera.post_call(Server.writing.start(note_text("Savouries", []))),
    )
    for outsider in [arjun, ravi] { call_what_needs_arguments(outsider, ruling) }
  })
}

// two_worlds can't make these calls up by itself.
fn call_what_needs_arguments(outsider: TestClient, ruling: Text) {
  overturning = Outline { rank: :supreme_court, starts: day("2020-01-01"), sets_aside: [ruling] }
  _ = outsider.post_call(Server.impact.of_entry(none, overturning))
  _ = outsider.post_call(Server.example.load())
}

// List what a lower role may use after `except`, so that a route that's added later is refused too.
const only_for_the_consultant = """
  /_calls/writing/* /_calls/publishing/* /_calls/reviews/* /_calls/example/*
  /_calls/people/* except /_calls/people/list /_calls/people/invite /_calls/people/withdraw
  /_calls/people/set_disabled
  """

// This is called for each of two users, on one server. If the test can't make an export work, it
// prints a line to add here, and a release waits for that.
fn set_up_users(name: Str) -> Customer {
  (user, signed_out, meera) = (joined(name), joined("old-{name}"), consultant())
  expect signed_out.post("/_calls/sign_out", "").status() == 204
  ((clerk, _), (leaver, leaver_id)) =
    (invited("clerk-{name}", :assistant), invited("left-{name}", :assistant))
  ruling = entered(leaver, "First of {name}", :circular, "2018-01-01")
  note = published(meera, "Note of {name}", [ruling])
  _ = drafted(meera, "Draft of {name}", [ruling])
  _ = entered(clerk, "Second of {name}", :circular, "2019-01-01", sets_aside: [ruling])
  user.send(Server.stars.set(note, true))
  Customer {
    people: [user],
    staff: [copy meera, copy clerk],  // They may see every user's data.
    staff_only: [
      "/_calls/people/*", "/_calls/entries/*", "/_calls/writing/*", "/_calls/publishing/*",
      "/_calls/history/*", "/_calls/impact/*", "/_calls/example/*", "/_calls/reviews/*",
    ],
    refused: [(signed_out, "/_calls/account/me"), (clerk, only_for_the_consultant)],
    leavers: [(leaver, meera.new_call(Server.people.set_disabled(leaver_id, true)))],
  }
}
