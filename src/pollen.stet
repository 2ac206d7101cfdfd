// The pollen that a member has saved.
import calls { Edit }
import time { Date }
import server/backend { Now, Tx, User }
import ../share/calendar
import ./access
import ./account
import ./allowance
import ./kinds { Orchid }
import ./listings { Pollen, PollenDetails }
import ./news
import ./state { State }

pub type PollenStatus = available | all_promised | expired | withdrawn

pub data ListedPollen {
  key id: Text,
  orchid: Orchid,
  donor: Text,
  details: PollenDetails,
  portions_left: Int,
  status: PollenStatus,
}

pub fn shown(db: State, id: Str, saved: Pollen, today: Date) -> ListedPollen {
  ListedPollen {
    id,
    orchid: kinds.orchid(db, saved.kind_id, saved.details.label),
    donor: account.name_of(db, saved.donor_id),
    details: saved.details,
    portions_left: saved.portions_left(),
    status: status_of(saved, today),
  }
}

fn status_of(saved: Pollen, today: Date) -> PollenStatus {
  if saved.is_available(today) { return :available }
  if saved.is_withdrawn { return :withdrawn }
  if saved.portions_left() == 0 { :all_promised } else { :expired }
}

// Gives the pollen that expires soonest first.
export query mine(user: User, db: State, now: Now) -> List<ListedPollen> {
  access.all_own_pollen(db, user)
    .map(((id, saved)) => shown(db, id, saved, calendar.day_of(now)))
    .sorted_by(listed => listed.details.use_by)
}

export query one(user: User, db: State, now: Now, id: Text) -> ListedPollen {
  shown(db, id, access.own_pollen(db, user, id), calendar.day_of(now))
}

export mutation add(
  user: User,
  edit db: State,
  edit tx: Tx,
  details: PollenDetails,
  kind_id: Text,
) -> Text {
  kinds.check_offered(db, kind_id, field: "kind_id")
  check_use_by(details.use_by, tx.now)
  allowance.check_room(db.pollen.count_by(it => it.donor, user.id))
  (id, listed) = (tx.new_id(), Pollen { donor_id: user.id, kind_id, details })
  db.pollen.insert(id, listed)
  news.announce(edit db, listed, tx.now)
  id
}

export mutation update(
  user: User,
  edit db: State,
  edit tx: Tx,
  id: Text,
  change: Edit<PollenDetails>,
) -> PollenDetails {
  saved = access.own_pollen(db, user, id)
  details = change.over(saved.details)
  if details.use_by != saved.details.use_by { check_use_by(details.use_by, tx.now) }
  if details.portions < saved.promised {
    fail calls.invalid("You've already promised {saved.promised} portions.", field: "portions")
  }

  db.pollen.put(id, Pollen { ..saved, details })
  news.warn_partners(edit db, user, :use_by(id, saved.details.use_by, details.use_by), tx.now)
  details
}

export mutation set_withdrawn(user: User, edit db: State, id: Text, is_withdrawn: Bool) {
  db.pollen.put(id, Pollen { ..access.own_pollen(db, user, id), is_withdrawn })
}

fn check_use_by(use_by: Date, now: Moment) {
  if use_by < calendar.day_of(now) {
    fail calls.invalid("That date has already passed.", field: "use_by")
  }
}
