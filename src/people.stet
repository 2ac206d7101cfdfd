// What staff and admins do to other people's accounts. Each can change those of a lower rank, and
// admins can also demote or disable each other. Nobody can change their own, so an admin is always
// left.
//
// Nothing here sets a password or an address, since whoever can do that can sign in as anyone, and
// read what's private to them. People choose their own passwords, by a link that's mailed to them.
import server/backend { After, Staff, Tx }
import server/members
import server/password_reset
import server/rules
import ./account
import ./account { UserName }
import ./account_mail
import ./roles
import ./roles { Role }
import ./state { database, State }

// If the role went to whoever joined first, a stranger could take over a new server. If no admin
// can sign in, a new ADMIN_EMAIL adds another, who can then disable the old ones.
pub fn add_first_admin() {
  members.add_admin_from_env_with(
    "ADMIN_EMAIL",
    "ADMIN_PASSWORD",
    database,
    Role.admin.rank(),
    (draft, admin) => {
      account.save_name(edit draft.state, admin.id, name_for_admin(draft.state))
    },
  )
}

// Gives the first of "Admin", "Admin 2" and so on that's free, so no member can keep an admin out.
fn name_for_admin(db: State) -> UserName {
  var name: UserName = "Admin", number = 1
  while account.is_name_taken(db, name) {
    number += 1
    name = UserName.of("Admin {number}") else panic("that's short enough")
  }

  name
}

pub data Person {
  key id: Text,
  name: Text,
  email: Text,
  role: Role,
  is_invited: Bool,
  is_disabled: Bool,
  may_change: Bool,
}

export query list(staff: Staff) -> List<Person> {
  database.members().list().items.map(member => Person {
    id: member.id,
    name: database.state().names.get(member.id) else "",
    email: member.name,
    role: roles.with_rank(member.role),
    is_invited: member.invited,
    is_disabled: member.disabled,
    may_change: may_change(staff, member),
  })
}

fn may_change(staff: Staff, member: members.Member) -> Bool {
  member.role < staff.role
    or (member.role == staff.role and staff.role >= Role.admin.rank() and member.id != staff.id)
}

// Adds a member, and mails them a link. Until they've used it, inviting them again sends a new one.
// Checking the mail settings needs a port, which a transaction can't use. So this returns `After`,
// and Invitation's `save` is the transaction.
export mutation invite(_: Staff, name: UserName, email: Text, role: Role) -> After<Invitation, ()> {
  account_mail.check_can_send()
  After(Invitation { name, email, role })
}

data Invitation { name: UserName, email: Text, role: Role }

Invitation is backend.Change {
  fn save(self, staff: Staff, edit db: State, edit tx: Tx) {
    claim before members.set_role(_, _, rank, _, _) {
      rank == Role.member.rank() or staff.role >= Role.admin.rank()
    }

    if @role is not :member { roles.check_at_least(staff.role, :admin) }
    member = password_reset.invite(edit tx, @email, members.as_staff(staff), database)
    members.set_role(edit tx, member.id, @role.rank(), members.as_staff(staff), database)
    account.save_name(edit db, member.id, @name)
    db.inviters.put(member.id, staff.id)
  }
}

// Removes someone who hasn't accepted, which ends their link and frees their address.
export mutation withdraw(staff: Staff, edit db: State, edit tx: Tx, id: Text) {
  remove_invitees(staff, edit db, edit tx, [id])
}

fn remove_invitees(staff: Staff, edit db: State, edit tx: Tx, ids: [Text]) {
  for done, id in ids {
    invariant every key: Text {
      db.inviters.row(key) == if ids[..done].has(key) { none } else { (old db).inviters.row(key) }
    }

    invariant every key: Text {
      db.names.row(key) is none or db.names.row(key) == (old db).names.row(key)
    }

    members.withdraw_invitation(edit tx, id, members.as_staff(staff), database)
    db.names.remove(id)
    db.disabled.remove(id)
    db.inviters.remove(id)
  }
}

// So that someone who has been removed can't come back at another address.
fn withdraw_invitations(staff: Staff, edit db: State, edit tx: Tx, sender_id: Str) {
  claim if succeeds { has_no_invitations(db, sender_id) }

  invitees = db.inviters.all_with_key(it => it.sender, sender_id).keys()
  remove_invitees(staff, edit db, edit tx, invitees)
}

spec fn has_no_invitations(db: State, sender_id: Str) -> Bool {
  every id: Text { db.inviters.row(id) != sender_id }
}

// One change can only do so much, and nobody may stay in office by sending more invitations than
// that. So before they're disabled or demoted, all but the last few thousand go in batches.
const invitations_per_change = 5_000

fn withdraw_flood(staff: Staff, sender_id: Str) {
  sender = database.members().get(sender_id) else return
  if not may_change(staff, sender) { return }
  while database.state().inviters.count_by(it => it.sender, sender_id) > invitations_per_change {
    database.change(rules.staff(staff), (db, tx) => {
      roles.check_at_least(tx.role, :secretary)
      batch = db.inviters.all_with_key(it => it.sender, sender_id).limit(invitations_per_change)
      remove_invitees(staff, edit db, edit tx, batch.keys())
    })
  }
}

export mutation set_role(staff: Staff, id: Text, role: Role) -> After<NewRole, ()> {
  roles.check_at_least(staff.role, :admin)
  change = NewRole { id, role }
  if change.is_demotion(database.members()) { withdraw_flood(staff, id) }
  After(change)
}

data NewRole { id: Text, role: Role }

fn NewRole.is_demotion(self, accounts: members.Members) -> Bool {
  accounts.get(@id) is some(member) and @role.rank() < member.role
}

NewRole is backend.Change {
  fn save(self, staff: Staff, edit db: State, edit tx: Tx) {
    claim before members.set_role(_, _, _, _, _) { staff.role >= Role.admin.rank() }
    claim if succeeds and (old tx).members.get(@id) is some(was) and @role.rank() < was.role {
      has_no_invitations(db, @id)
    }

    roles.check_at_least(staff.role, :admin)
    is_demotion = @is_demotion(tx.members)
    members.set_role(edit tx, @id, @role.rank(), members.as_staff(staff), database)
    if is_demotion { withdraw_invitations(staff, edit db, edit tx, @id) }
  }
}

// For someone who has left. They're signed out and can't sign in, and their crosses stay.
export mutation set_disabled(staff: Staff, id: Text, is_disabled: Bool) -> After<Standing, ()> {
  if is_disabled { withdraw_flood(staff, id) }
  After(Standing { id, is_disabled })
}

data Standing { id: Text, is_disabled: Bool }

Standing is backend.Change {
  fn save(self, staff: Staff, edit db: State, edit tx: Tx) {
    claim if succeeds and @is_disabled {
      has_nothing_listed(db, @id) and has_no_invitations(db, @id)
    }

    claim if succeeds { (db.disabled.row(@id) is not none) == @is_disabled }

    if @is_disabled {
      members.disable(edit tx, @id, members.as_staff(staff), database)
      withdraw_invitations(staff, edit db, edit tx, @id)
      db.disabled.put(@id, true)
      withdraw_listings(edit db, @id)
    } else {
      members.enable(edit tx, @id, members.as_staff(staff), database)
      db.disabled.remove(@id)
    }
  }
}

// So that nobody waits for an answer from someone who can't sign in.
fn withdraw_listings(edit db: State, member_id: Str) {
  claim has_nothing_listed(db, member_id)

  lots = db.pollen.all_with_key(it => it.donor, member_id).keys()
  for done, id in lots {
    invariant every key: Text {
      if db.pollen.row(key) is some(it) and it.donor_id == member_id {
        it.is_withdrawn or lots[done..].has(key)
      }
    }

    _ = db.pollen.update(id, pollen => { pollen.is_withdrawn = true })
  }

  plants = db.plants.all_with_key(it => it.grower, member_id).keys()
  for done, id in plants {
    invariant every key: Text {
      if db.plants.row(key) is some(it) and it.grower_id == member_id {
        it.is_withdrawn or plants[done..].has(key)
      }
    }

    _ = db.plants.update(id, plant => { plant.is_withdrawn = true })
  }
}

spec fn has_nothing_listed(db: State, member_id: Str) -> Bool {
  every id: Text {
    (if db.pollen.row(id) is some(it) and it.donor_id == member_id { it.is_withdrawn })
      and (if db.plants.row(id) is some(it) and it.grower_id == member_id { it.is_withdrawn })
  }
}
