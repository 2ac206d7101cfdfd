// Getting a client for someone. `Server.FILE.NAME(…)` makes the call that the page would. A
// client's `send` sends it and returns the result, or fails as it would on the page. `post_call`
// returns the whole reply.
import calls { Edit, ExportCall }
import server/scenarios { Reply, TestClient, anonymous, as_user, checkpoint }
import ../../share/joining { anyone_may_join }
import ../account { UserName }
import ../people
import ../reset
import ../roles { Role }
import ./inbox { mailed_code }

pub fn joined(name: Str) -> TestClient {
  if not anyone_may_join { return invited(name).0 }
  since = checkpoint()
  _ = post_join(name, none)
  as_user(name).with_login(post_join(name, mailed_code(name, since)))
}

pub fn post_join(name: Str, code: Text?) -> Reply {
  anonymous().post_call(Server.account.join(name, "{name}@example.com", "a-password", code))
}

// The settings in `play` add an admin, who is `signed_in("admin")`.
pub fn signed_in(name: Str) -> TestClient {
  signing_in = Server.account.sign_in("{name}@example.com", "a-password")
  as_user(name).with_login(anonymous().post_call(signing_in))
}

// Returns the code in the link that's mailed.
pub fn invite(sender: TestClient, name: Str, role: Role) -> Text {
  since = checkpoint()
  sender.send(Server.people.invite(name, "{name}@example.com", role))
  mailed_code(name, since)
}

// Returns someone whom the admin has invited, and their account's id.
pub fn invited(name: Str, role: Role = :member) -> (TestClient, Text) {
  admin = signed_in("admin")
  anonymous().send(Server.reset.set_password(invite(admin, name, role), "a-password"))
  (signed_in(name), id_of(admin, name))
}

pub fn id_of(staff: TestClient, name: Str) -> Text {
  everyone = staff.send(Server.people.list())
  copy (everyone.first_where(it => it.email == "{name}@example.com") else panic("not listed")).id
}

pub fn renaming(member: TestClient, name: UserName) -> ExportCall<UserName> {
  Server.account.rename(Edit.of(member.send(Server.account.my_name()), name))
}

// Why a name with hidden characters or no letter is refused.
pub const unfit = "A name needs a letter, and can only have visible letters, digits, punctuation and ordinary spaces."

// ## Accounts that an earlier release saved

// The build of commit 6f0b2d5 saved this. Bo is named "bo<U+202E>", and Ann has offered him 40% for
// her plant "Pet<U+202E>". Cy is an admin named "<U+202E>ob<U+202C>", and has invited Di as "123".
pub const older_names = embed "../../samples/older_names/"

// A scene can't check a password that a real server saved, so this sets it again.
pub fn returning(name: Str) -> TestClient {
  since = checkpoint()
  anonymous().send(Server.reset.send_link("{name}@example.com"))
  anonymous().send(Server.reset.set_password(mailed_code(name, since), "a-password"))
  signed_in(name)
}
