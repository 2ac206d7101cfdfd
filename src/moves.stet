// Starting a cross, and moving it on.
import calls { Seen }
import time { Date }
import server/backend { Tx, User }
import ../share/calendar
import ../share/shares { Percent }
import ./access
import ./crosses { Terms }
import ./history
import ./listings { Plant, Pollen }
import ./matching
import ./stages { Cross, Move, Parent }
import ./state { State }
import ./suggestions { Pairing }

// Makes the first offer, as either the grower or the donor, and returns the new cross's id.
export mutation propose(
  user: User,
  edit db: State,
  edit tx: Tx,
  seen: Seen<Pairing>,
  donor_percent: Percent,
) -> Text {
  Pairing { plant_id, pollen_id, .. } = seen.value
  today = calendar.day_of(tx.now)
  (plant, pollen, side) = access.parents(db, user, plant_id, pollen_id)
  check_suitable(pollen, plant, today)
  seen.check_unchanged(Pairing(plant_id, plant, pollen_id, pollen))
  if db.cross_under_way(plant_id, pollen_id) is not none {
    fail calls.invalid("You two already have a cross under way for this plant and pollen.")
  }

  id = tx.new_id()
  db.crosses.insert(id, Cross {
    mother: mother(plant_id, plant),
    father: father(pollen_id, pollen),
    began_on: today,
    donor_percent,
    stage: :offered(side),
  })

  history.record(edit db, edit tx, user, id, :moved(:offer(donor_percent)))
  id
}

fn mother(listing_id: Str, plant: Plant) -> Parent {
  Parent {
    listing_id,
    owner_id: plant.grower_id,
    kind_id: plant.kind_id,
    label: plant.details.label,
  }
}

fn father(listing_id: Str, pollen: Pollen) -> Parent {
  Parent {
    listing_id,
    owner_id: pollen.donor_id,
    kind_id: pollen.kind_id,
    label: pollen.details.label,
  }
}

export mutation make(user: User, edit db: State, edit tx: Tx, seen: Seen<Terms>, move: Move) {
  (id, today) = (seen.value.id, calendar.day_of(tx.now))
  (cross, side) = access.cross(db, user, id)
  seen.check_unchanged(crosses.terms_of(db, id, cross))
  next = cross.after(side, move, today)
  if stages.action_of(move).needs_suitable_pollen() {
    check_suitable(db.pollen_of(cross), db.plant_of(cross), today)
  }

  if next.portions() > cross.portions() { take_portion(edit db, cross) }
  if next.portions() < cross.portions() { return_portion(edit db, cross) }
  db.crosses.put(id, next)
  history.record(edit db, edit tx, user, id, :moved(move))
}

fn take_portion(edit db: State, cross: Cross) {
  // Pollen's type would stop the request if there were none left. This shows that it never has to.
  proved require db.pollen.row(cross.father.listing_id) is some(it)
    and it.promised < it.details.portions

  var pollen = db.pollen_of(cross)
  pollen.promised += 1
  db.pollen.put(cross.father.listing_id, pollen)
}

fn return_portion(edit db: State, cross: Cross) {
  var pollen = db.pollen_of(cross)
  pollen.promised -= 1
  db.pollen.put(cross.father.listing_id, pollen)
}

fn check_suitable(pollen: Pollen, plant: Plant, today: Date) {
  if matching.obstacle(pollen, plant, today) is some(it) { fail calls.invalid(it.message) }
}
