// What becomes of someone's invitations when they're disabled or demoted.
import tasks
import server/scenarios { TestClient, anonymous, checkpoint, kill, start, wait }
import ./account { UserName, joined, mailed_code, signed_in }
import ./main { play }
import ./news { mail_count }
import ./people { id_of, invited }
import ./reset
import ./roles { Role }

with scenarios

// Returns the code in the link that's mailed.
fn invite(sender: TestClient, name: UserName, role: Role) -> Text {
  since = checkpoint()
  sender.send(Server.people.invite(name, "{name}@example.com", role))
  mailed_code(name, since)
}

fn lets_in(code: Str) -> Bool {
  anonymous().post_call(Server.reset.set_password(code, "a-password")).status() == 200
}

fn is_mailed_a_link(name: Str) -> Bool {
  wait(11m)  // A member is only mailed one link in ten minutes.
  since = checkpoint()
  anonymous().send(Server.reset.send_link("{name}@example.com"))
  wait(1m)
  mail_count(name, since) > 0
}

type Removal = disable | demote(Role)

fn remove(admin: TestClient, id: Str, removal: Removal) {
  match removal {
    :disable => admin.send(Server.people.set_disabled(id, true))
    :demote(role) => admin.send(Server.people.set_role(id, role))
  }
}

test "an admin who's disabled or demoted can't get back in by an invitation" {
  play(() => {
    (admin, (cy, cy_id)) = (signed_in("admin"), invited("cy", :admin))
    dis = invite(cy, "di", :admin)
    _ = invite(cy, "eve", :member)
    expect lets_in(invite(cy, "fay", :member))
    eves = invite(admin, "eve", :member)

    remove(admin, cy_id, each(Removal.disable, :demote(:secretary), :demote(:member)))
    expect not lets_in(dis) and not is_mailed_a_link("di")
    expect lets_in(eves) and signed_in("fay").send(Server.account.my_name()) == "fay"

    admin.send(Server.people.set_disabled(cy_id, false))
    admin.send(Server.people.set_role(cy_id, :admin))
    expect not lets_in(dis) and not is_mailed_a_link("di")
    expect admin.send(Server.people.list()).map(it => it.name) == ["Admin", "cy", "eve", "fay"]
    expect not joined("di").send(Server.account.is_staff())
  })
}

test "a secretary's invitations end with her too" {
  play(() => {
    (secretary, id) = invited("sec", :secretary)
    code = invite(secretary, "di", :member)
    remove(signed_in("admin"), id, each(Removal.disable, :demote(:member)))
    expect not lets_in(code)
  })
}
