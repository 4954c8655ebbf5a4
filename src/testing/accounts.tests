// The people in a scene. Each has the address NAME@example.com, and the same password.
import calls { ExportCall, Seen }
import server/scenarios {
  Checkpoint, Reply, TestClient, anonymous, as_user, becomes_true, checkpoint, last_as_reply,
}
import ../../share/joining { anyone_may_join }
import ../account
import ../people { Person, Seat }
import ../reset
import ../roles { Role }

// Returns someone who has a new account, and no desk.
pub fn joined(name: Str) -> TestClient {
  if not anyone_may_join { return invited(name).0 }
  since = checkpoint()
  _ = post_join(name, none)
  as_user(name).with_login(post_join(name, mailed_code(name, since)))
}

pub fn post_join(name: Str, code: Text?) -> Reply {
  anonymous().post_call(Server.account.join(name, "{name}@example.com", "a-password", code))
}

// Returns the code in the newest mail to them, which starts with that or with a link that ends in
// it.
pub fn mailed_code(name: Str, since: Checkpoint) -> Text {
  to_them: Text = "MAIL {name.lower_ascii()}@example.com"
  expect becomes_true(20s, () => not since.outgoing_calls(to_them).is_empty())
  line = copy last_as_reply(since.outgoing_calls(to_them)).body.lines()[0]
  Text(line.cut('#').1 else line)
}

// The settings in `play` add an admin, who is `signed_in("admin")`.
pub fn signed_in(name: Str) -> TestClient {
  signing_in = Server.account.sign_in("{name}@example.com", "a-password")
  as_user(name).with_login(anonymous().post_call(signing_in))
}

// Returns someone whom the admin has invited, and their account's id.
pub fn invited(name: Str, role: Role = :clerk) -> (TestClient, Text) {
  (admin, since) = (signed_in("admin"), checkpoint())
  admin.send(Server.people.invite(name, "{name}@example.com", role))
  anonymous().send(Server.reset.set_password(mailed_code(name, since), "a-password"))
  (signed_in(name), id_of(admin, name))
}

// Moves someone to a hotel's desk, or with none, off the board.
pub fn seat(name: Str, hotel_id: Text?) {
  admin = signed_in("admin")
  person = listed(admin, name)
  seen = Seen.of(Seat { person_id: person.id, hotel_id: person.hotel_id })
  admin.send(Server.people.set_desk(seen, hotel_id))
}

pub fn disable(name: Str) { signed_in("admin").send(disabling(name, true)) }
pub fn enable(name: Str) { signed_in("admin").send(disabling(name, false)) }

pub fn disabling(name: Str, is_disabled: Bool) -> ExportCall<()> {
  Server.people.set_disabled(id_of(signed_in("admin"), name), is_disabled)
}

pub fn id_of(staff: TestClient, name: Str) -> Text { listed(staff, name).id }

fn listed(staff: TestClient, name: Str) -> Person {
  everyone = staff.send(Server.people.list())
  everyone.first_where(it => it.email == "{name}@example.com") else panic("not listed")
}
