// The people in a scene. Each has the address NAME@example.com, and the password "a-password".
import server/scenarios {
  Checkpoint, Reply, TestClient, anonymous, as_user, becomes_true, checkpoint, last_as_reply,
}
import ../account
import ../people
import ../reset
import ../roles { Role }

pub fn consultant() -> TestClient { signed_in("meera") }
pub fn assistant(name: Str = "arjun") -> TestClient { invited(name, :assistant).0 }

// `Server.FILE.NAME(…)` makes the call that the page would. A client's `send` sends it and returns
// the result, or fails as it would on the page. `post_call` returns the whole reply.
pub fn joined(name: Str) -> TestClient {
  since = checkpoint()
  _ = post_join(name, none)
  as_user(name).with_login(post_join(name, mailed_code(name, since)))
}

pub fn post_join(name: Str, code: Text?) -> Reply {
  anonymous().post_call(Server.account.join(name, "{name}@example.com", "a-password", code))
}

pub fn signed_in(name: Str) -> TestClient {
  signing_in = Server.account.sign_in("{name}@example.com", "a-password")
  as_user(name).with_login(anonymous().post_call(signing_in))
}

// Returns someone whom the consultant has invited, and their account's id.
pub fn invited(name: Str, role: Role = :client) -> (TestClient, Text) {
  meera = consultant()
  anonymous().send(Server.reset.set_password(invite_by(meera, name, role), "a-password"))
  (signed_in(name), id_of(meera, name))
}

// Returns the code in their link.
pub fn invite_by(by: TestClient, name: Str, role: Role) -> Text {
  since = checkpoint()
  by.send(Server.people.invite(name, "{name}@example.com", role))
  mailed_code(name, since)
}

pub fn id_of(staff: TestClient, name: Str) -> Text {
  everyone = staff.send(Server.people.list())
  copy (everyone.first_where(it => it.email == "{name}@example.com") else panic("not listed")).id
}

// Returns the code in the newest mail to them, which starts with that or with a link that ends in
// it.
pub fn mailed_code(name: Str, since: Checkpoint) -> Text {
  to_them: Text = "MAIL {name.lower_ascii()}@example.com"
  expect becomes_true(20s, () => not since.outgoing_calls(to_them).is_empty())
  line = copy last_as_reply(since.outgoing_calls(to_them)).body.lines()[0]
  Text(line.cut('#').1 else line)
}
