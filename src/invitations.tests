// Invitations, and what becomes of them when their sender is disabled or demoted.
import tasks
import server/scenarios { TestClient, anonymous, checkpoint, kill, start, stored_rows, wait }
import ./account { UserName }
import ./helpers/accounts { id_of, invite, invited, joined, older_names, returning, signed_in }
import ./helpers/inbox { mail_count }
import ./main { play, play_on }
import ./people
import ./reset
import ./roles { Role }

with scenarios

fn lets_in(code: Str) -> Bool {
  anonymous().post_call(Server.reset.set_password(code, "a-password")).status() == 200
}

fn is_mailed_a_link(name: Str) -> Bool {
  wait(11m)  // A member is only mailed one link in ten minutes.
  since = checkpoint()
  anonymous().send(Server.reset.send_link("{name}@example.com"))
  wait(1m)
  mail_count(name, since) > 0
}

type Removal = disable | demote(Role)

fn remove(admin: TestClient, id: Str, removal: Removal) {
  match removal {
    :disable => admin.send(Server.people.set_disabled(id, true))
    :demote(role) => admin.send(Server.people.set_role(id, role))
  }
}

test "an admin who's disabled or demoted can't get back in by an invitation" {
  play(() => {
    (admin, (cy, cy_id)) = (signed_in("admin"), invited("cy", :admin))
    dis = invite(cy, "di", :admin)
    _ = invite(cy, "eve", :member)
    expect lets_in(invite(cy, "fay", :member))
    eves = invite(admin, "eve", :member)

    remove(admin, cy_id, each(Removal.disable, :demote(:secretary), :demote(:member)))
    expect not lets_in(dis) and not is_mailed_a_link("di")
    expect lets_in(eves) and signed_in("fay").send(Server.account.my_name()) == "fay"

    admin.send(Server.people.set_disabled(cy_id, false))
    admin.send(Server.people.set_role(cy_id, :admin))
    expect not lets_in(dis) and not is_mailed_a_link("di")
    expect admin.send(Server.people.list()).map(it => it.name) == ["Admin", "cy", "eve", "fay"]
    expect not joined("di").send(Server.account.is_staff())
  })
}

test "a secretary's invitations end with her too" {
  play(() => {
    (secretary, id) = invited("sec", :secretary)
    code = invite(secretary, "di", :member)
    remove(signed_in("admin"), id, each(Removal.disable, :demote(:member)))
    expect not lets_in(code)
  })
}

test "an invitation can be withdrawn after its account is disabled" {
  play(() => {
    admin = signed_in("admin")
    admin.send(Server.people.invite("Di", "di@example.com", :member))
    admin.send(Server.people.set_disabled(id_of(admin, "di"), true))
    expect stored_rows("disabled").size == 1
    admin.send(Server.people.withdraw(id_of(admin, "di")))
    expect stored_rows("disabled").is_empty()
  })
}

test "an older invitation outlasts its sender until it's sent again" {
  play_on(older_names, () => {
    (admin, cy, is_sent_again) = (returning("admin"), returning("cy"), each(false, true))
    if is_sent_again {
      cy.send(Server.people.invite("123", "di@example.com", :member))
    }

    admin.send(Server.people.set_disabled(id_of(admin, "cy"), true))
    expect admin.send(Server.people.list()).any(it => it.is_invited) == not is_sent_again
  })
}

// ## Any steps, against a plain model

// The first admin takes the steps that name no sender. Cy starts as an admin, and Sec as secretary.
type Name = cy | sec | di | eve | fay

type Step =
  | invite(by: Name?, Name, Role)
  | accept(Name)
  | withdraw(Name)
  | set_role(Name, Role)
  | set_disabled(Name, Bool)
  | crash

type Steps = List<Step> where it.size <= 10

// `link` is there until it's used, and `sender` is none for the first admin.
data Account { role: Role, is_disabled: Bool = false, link: Text? = none, sender: Name? = none }

data Model { accounts: Map<Name, Account> = Map(), ended_links: List<Text> = [] }

fn user_name(name: Name) -> UserName { UserName.of(name.name) else panic("that's a name") }

fn Model.invite(edit self, admin: TestClient, sender: Name?, name: Name, role: Role) {
  own = if sender is some(it) { @accounts.get(it) else return } else { Account { role: :admin } }
  if own.is_disabled or own.link is not none { return }
  client = if sender is some(it) { signed_in(it.name) } else { copy admin }
  earlier = copy @accounts.get(name)
  may_invite = own.role is :admin
    or (own.role is :secretary and role is :member and (earlier?.role else :member) is :member)
  if not may_invite or (earlier is some(it) and (it.link is none or it.is_disabled)) {
    expect client.send(
      Server.people.invite(user_name(name), "{name.name}@example.com", role)
    ) fails _
    return
  }

  @end_link(name)
  @accounts[name] = Account { role, link: invite(client, user_name(name), role), sender }
}

fn Model.end_link(edit self, name: Name) {
  if @accounts.get(name)?.link is some(link) { @ended_links.push(link) }
}

fn Model.forget(edit self, name: Name) {
  @end_link(name)
  _ = @accounts.swap_remove(name)
}

fn Model.forget_invited_by(edit self, sender: Name) {
  for name in Name.all {
    if @accounts.get(name) is some(it) and it.link is not none and it.sender == sender {
      @forget(name)
    }
  }
}

fn Model.take_step(edit self, admin: TestClient, step: Step) {
  match step {
    :invite(sender, name, role) => @invite(admin, sender, name, role)
    :accept(name) => {
      link = copy (@accounts.get(name)?.link else return)
      is_open = not @ended_links.has(link)
      expect lets_in(link) == is_open
      if is_open { @accounts[name].link = none }
    }
    :withdraw(name) => if @accounts.get(name)?.link is not none {
      admin.send(Server.people.withdraw(id_of(admin, name.name)))
      @forget(name)
    }
    :set_role(name, role) => {
      was = @accounts.get(name)?.role else return
      admin.send(Server.people.set_role(id_of(admin, name.name), role))
      @accounts[name].role = role
      if role.rank() < was.rank() { @forget_invited_by(name) }
    }
    :set_disabled(name, is_disabled) => if @accounts.has(name) {
      admin.send(Server.people.set_disabled(id_of(admin, name.name), is_disabled))
      @accounts[name].is_disabled = is_disabled
      if is_disabled {
        @end_link(name)
        @forget_invited_by(name)
      }
    }
    :crash => {
      kill()
      start([])
    }
  }
}

const opening: List<Step> = [
  :invite(none, :cy, :admin),
  :accept(:cy),
  :invite(:cy, :sec, :secretary),
  :accept(:sec),
  :invite(:cy, :di, :admin),
  :invite(:sec, :eve, :member),
]

const closing: List<Step> = [:set_disabled(:sec, true), :set_role(:cy, :secretary)]

test "an unused invitation lasts until its last sender is disabled or demoted" (steps: Steps) {
  set_time_limit(5m)
  play(() => {
    admin = signed_in("admin")
    var model = Model {}
    for step in opening + steps + closing {
      model.take_step(admin, step)
      listed = admin.send(Server.people.list())[1..]
      expect listed.map(it => (it.name, it.role.name, it.is_invited, it.is_disabled)).sorted()
        == model.accounts
          .map((name, it) => (Text(name.name), it.role.name, it.link is not none, it.is_disabled))
          .sorted()
    }

    expect not model.ended_links.any(link => lets_in(link))
    for name in Name.all { model.take_step(admin, :accept(name)) }
  })
}

// ## At the same time

test "an invitation that's sent just as its sender is removed doesn't outlast them" {
  play(() => {
    (admin, (cy, cy_id)) = (signed_in("admin"), invited("cy", :admin))
    removal = each(Removal.disable, :demote(:secretary))
    inviting = Server.people.invite("di", "di@example.com", :admin)
    simulate(only: [], () => {
      _ = tasks.map_index(2, i => {
        if i == 0 { remove(admin, cy_id, removal) } else { _ = cy.post_call(inviting) }
      })

      expect admin.send(Server.people.list()).map(it => it.name) == ["Admin", "cy"]
    })
  })
}

test "a link that's used just as its sender is removed gives a whole account, or none" {
  play(() => {
    (admin, (cy, cy_id)) = (signed_in("admin"), invited("cy", :admin))
    code = invite(cy, "di", :admin)
    simulate(only: [], () => {
      got_in = tasks.map_index(2, i => {
        if i == 0 { remove(admin, cy_id, :disable) }
        i == 1 and lets_in(code)
      })[1]

      expect admin.send(Server.people.list())[2..].map(it => (it.name, it.is_invited))
        == if got_in { [("di", false)] } else { [] }
    })
  })
}
