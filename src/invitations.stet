// An invitation's life. Sending one adds an account that has no password, and `State.inviters`
// notes who sent it. It ends when it's accepted, or when it's withdrawn, which removes the account
// too. people.stet and reset.stet have the mutations that call these.
import server/backend { Staff, Tx }
import server/members
import server/password_reset
import server/rules
import ./account { UserName }
import ./roles { Role }
import ./state { State, database }

// ## Sending

pub data Invitation { name: UserName, email: Text, role: Role }

pub Invitation is backend.Change {
  fn save(self, staff: Staff, edit db: State, edit tx: Tx) {
    claim before members.set_role(_, _, rank, _, _) {
      rank == Role.member.rank() or staff.role >= Role.admin.rank()
    }

    if @role is not :member { roles.check_at_least(staff.role, :admin) }
    member = password_reset.invite(edit tx, @email, members.as_staff(staff), database)
    members.set_role(edit tx, member.id, @role.rank(), members.as_staff(staff), database)
    account.save_name(edit db, member.id, @name)
    db.inviters.put(member.id, staff.id)
  }
}

// ## Accepting

// The account is then its owner's, whatever becomes of the sender. This does nothing for a member
// who has no invitation.
pub fn accept(edit db: State, member_id: Str) { db.inviters.remove(member_id) }

// ## Withdrawing

// Removes these invited accounts, which ends their links and frees their names and addresses.
pub fn withdraw(staff: Staff, edit db: State, edit tx: Tx, ids: [Text]) {
  for done, id in ids {
    invariant every key: Text {
      db.inviters.row(key) == if ids[..done].has(key) { none } else { (old db).inviters.row(key) }
    }

    invariant every key: Text {
      db.names.row(key) is none or db.names.row(key) == (old db).names.row(key)
    }

    members.withdraw_invitation(edit tx, id, members.as_staff(staff), database)
    db.names.remove(id)
    db.disabled.remove(id)
    db.inviters.remove(id)
  }
}

// For a sender who's being disabled or demoted, so that they can't come back at another address.
// Call `thin_out` before the change that does that.
pub fn withdraw_all_sent_by(staff: Staff, edit db: State, edit tx: Tx, sender_id: Str) {
  claim if succeeds { has_none_unused(db, sender_id) }

  invitees = db.inviters.all_with_key(it => it.sender, sender_id).keys()
  withdraw(staff, edit db, edit tx, invitees)
}

pub spec fn has_none_unused(db: State, sender_id: Str) -> Bool {
  every id: Text { db.inviters.row(id) != sender_id }
}

// One change can only do so much, and nobody may stay in office by sending more than that.
const most_per_change = 5_000

// Withdraws a sender's invitations in changes of their own, until one more can withdraw the rest.
// Those changes aren't undone, so the caller has to check first that it may remove the sender.
pub fn thin_out(staff: Staff, sender_id: Str) {
  while database.state().inviters.count_by(it => it.sender, sender_id) > most_per_change {
    database.change(rules.staff(staff), (db, tx) => {
      roles.check_at_least(tx.role, :secretary)
      batch = db.inviters.all_with_key(it => it.sender, sender_id).limit(most_per_change)
      withdraw(staff, edit db, edit tx, batch.keys())
    })
  }
}
