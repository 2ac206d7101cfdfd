// What staff and admins do to other people's accounts. Each can change those of a lower rank, and
// admins can also demote or disable each other. Nobody can change their own, so an admin is always
// left.
//
// Nothing here sets a password or an address, since whoever can do that can sign in as anyone, and
// read what's private to them. People choose their own passwords, by a link that's mailed to them.
import server/backend { After, Staff, Tx }
import server/members
import ./account { UserName }
import ./account_mail
import ./invitations { Invitation }
import ./roles { Role }
import ./state { State, database }

// If the role went to whoever joined first, a stranger could take over a new server. If no admin
// can sign in, a new ADMIN_EMAIL adds another, who can then disable the old ones.
pub fn add_first_admin() {
  members.add_admin_from_env_with(
    "ADMIN_EMAIL",
    "ADMIN_PASSWORD",
    database,
    Role.admin.rank(),
    (draft, admin) => {
      account.save_name(edit draft.state, admin.id, name_for_admin(draft.state))
    },
  )
}

// Gives the first of "Admin", "Admin 2" and so on that's free, so no member can keep an admin out.
fn name_for_admin(db: State) -> UserName {
  var name: UserName = "Admin", number = 1
  while account.is_name_taken(db, name) {
    number += 1
    name = UserName.of("Admin {number}") else panic("that's short enough")
  }

  name
}

pub data Person {
  key id: Text,
  name: Text,
  email: Text,
  role: Role,
  is_invited: Bool,
  is_disabled: Bool,
  may_change: Bool,
}

export query list(staff: Staff) -> List<Person> {
  database.members().list().items.map(member => Person {
    id: member.id,
    name: database.state().names.get(member.id) else "",
    email: member.name,
    role: roles.with_rank(member.role),
    is_invited: member.invited,
    is_disabled: member.disabled,
    may_change: may_change(staff, member),
  })
}

fn may_change(staff: Staff, member: members.Member) -> Bool {
  member.role < staff.role
    or (member.role == staff.role and staff.role >= Role.admin.rank() and member.id != staff.id)
}

// ## Invitations

// Adds a member, and mails them a link. Until they've used it, inviting them again sends a new one.
// Checking the mail settings needs a port, which a transaction can't use. So this returns `After`,
// and Invitation's `save` is the transaction.
export mutation invite(_: Staff, name: UserName, email: Text, role: Role) -> After<Invitation, ()> {
  account_mail.check_can_send()
  After(Invitation { name, email, role })
}

// Withdraws the invitation of someone who hasn't accepted it.
export mutation withdraw(staff: Staff, edit db: State, edit tx: Tx, id: Text) {
  invitations.withdraw(staff, edit db, edit tx, [id])
}

// Someone who's demoted or disabled loses their unused invitations, and may have more than that
// change can withdraw. If the caller may not change them, this does nothing, and the change is
// refused.
fn prepare_to_remove(staff: Staff, id: Str) {
  if database.members().get(id) is some(member) and may_change(staff, member) {
    invitations.thin_out(staff, id)
  }
}

// ## Roles

export mutation set_role(staff: Staff, id: Text, role: Role) -> After<NewRole, ()> {
  // `save` checks this too, but by then some invitations may be gone for good.
  roles.check_at_least(staff.role, :admin)
  change = NewRole { id, role }
  if change.is_demotion(database.members()) { prepare_to_remove(staff, id) }
  After(change)
}

data NewRole { id: Text, role: Role }

fn NewRole.is_demotion(self, accounts: members.Members) -> Bool {
  accounts.get(@id) is some(member) and @role.rank() < member.role
}

NewRole is backend.Change {
  fn save(self, staff: Staff, edit db: State, edit tx: Tx) {
    claim before members.set_role(_, _, _, _, _) { staff.role >= Role.admin.rank() }
    claim if succeeds and (old tx).members.get(@id) is some(was) and @role.rank() < was.role {
      invitations.has_none_unused(db, @id)
    }

    // The caller may have been demoted since `set_role` checked.
    roles.check_at_least(staff.role, :admin)
    is_demotion = @is_demotion(tx.members)
    members.set_role(edit tx, @id, @role.rank(), members.as_staff(staff), database)
    if is_demotion {
      invitations.withdraw_all_sent_by(staff, edit db, edit tx, @id)
    }
  }
}

// ## Disabling

// For someone who has left. They're signed out and can't sign in, and their crosses stay.
export mutation set_disabled(
  staff: Staff,
  id: Text,
  is_disabled: Bool,
) -> After<DisableOrEnable, ()> {
  if is_disabled { prepare_to_remove(staff, id) }
  After(DisableOrEnable { id, is_disabled })
}

data DisableOrEnable { id: Text, is_disabled: Bool }

DisableOrEnable is backend.Change {
  fn save(self, staff: Staff, edit db: State, edit tx: Tx) {
    claim if succeeds and @is_disabled {
      has_nothing_listed(db, @id) and invitations.has_none_unused(db, @id)
    }

    claim if succeeds { (db.disabled.row(@id) is not none) == @is_disabled }

    if @is_disabled {
      members.disable(edit tx, @id, members.as_staff(staff), database)
      invitations.withdraw_all_sent_by(staff, edit db, edit tx, @id)
      db.disabled.put(@id, true)
      take_listings_off(edit db, @id)
    } else {
      members.enable(edit tx, @id, members.as_staff(staff), database)
      db.disabled.remove(@id)
    }
  }
}

// So that nobody waits for an answer from someone who can't sign in.
fn take_listings_off(edit db: State, member_id: Str) {
  claim has_nothing_listed(db, member_id)

  lots = db.pollen.all_with_key(it => it.donor, member_id).keys()
  for done, id in lots {
    invariant every key: Text {
      if db.pollen.row(key) is some(it) and it.donor_id == member_id {
        it.is_withdrawn or lots[done..].has(key)
      }
    }

    _ = db.pollen.update(id, pollen => { pollen.is_withdrawn = true })
  }

  plants = db.plants.all_with_key(it => it.grower, member_id).keys()
  for done, id in plants {
    invariant every key: Text {
      if db.plants.row(key) is some(it) and it.grower_id == member_id {
        it.is_withdrawn or plants[done..].has(key)
      }
    }

    _ = db.plants.update(id, plant => { plant.is_withdrawn = true })
  }
}

spec fn has_nothing_listed(db: State, member_id: Str) -> Bool {
  every id: Text {
    (if db.pollen.row(id) is some(it) and it.donor_id == member_id { it.is_withdrawn })
      and (if db.plants.row(id) is some(it) and it.grower_id == member_id { it.is_withdrawn })
  }
}
