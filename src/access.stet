// Who may see and do what. Queries and mutations get their rows from these functions, and don't
// test the user themselves.
import calls
import time { Date }
import server/backend { Staff, User }
import server/private_rows
import ./listings { Plant, Pollen }
import ./stages { Cross, Side }
import ./state { Entry, Kind, State }

// ## Kinds

pub fn kind_to_change(db: State, _staff: Staff, id: Str) -> Kind {
  db.kinds.get(id) else fail calls.not_found("That kind isn't on the list.")
}

// ## Pollen

pub fn own_pollen(db: State, user: User, id: Str) -> Pollen {
  if db.pollen.get(id) is some(pollen) and pollen.donor_id == user.id { return pollen }
  fail calls.not_found("That isn't on your list of pollen.")
}

pub fn all_own_pollen(db: State, user: User) -> List<(Text, Pollen)> {
  db.pollen.all_with_key(it => it.donor, user.id).to_list()
}

// Every member may see the pollen that's available. Any that expires on the same day is in the
// order that it was listed in.
pub fn listed_pollen(db: State, _user: User, today: Date) -> List<(Text, Pollen)> {
  claim every (id, pollen) in result { db.pollen.row(id) == pollen and pollen.is_available(today) }
  claim every id: Text {
    if db.pollen.row(id) is some(pollen) and pollen.is_available(today) { result.has((id, pollen)) }
  }

  unexpired = db.pollen.all_by(it => it.use_by).from(today.day_number()).to_list()
  unexpired.filter(it => it.1.is_available(today))
}

// ## Plants

pub fn own_plant(db: State, user: User, id: Str) -> Plant {
  if db.plants.get(id) is some(plant) and plant.grower_id == user.id { return plant }
  fail calls.not_found("That isn't one of your plants.")
}

pub fn all_own_plants(db: State, user: User) -> List<(Text, Plant)> {
  db.plants.all_with_key(it => it.grower, user.id).to_list()
}

// Every member may see the plants that are looking for pollen.
pub fn listed_plants(db: State, _user: User, today: Date) -> List<(Text, Plant)> {
  claim every (id, plant) in result { db.plants.row(id) == plant and plant.is_looking(today) }
  claim every id: Text {
    if db.plants.row(id) is some(plant) and plant.is_looking(today) { result.has((id, plant)) }
  }

  not_over = db.plants.all_by(it => it.closes).from(today.day_number()).to_list()
  not_over.filter(it => it.1.is_looking(today))
}

// ## Crosses

// Returns the two listings that the user wants to cross, and which of them is theirs.
pub fn parents(db: State, user: User, plant_id: Str, pollen_id: Str) -> (Plant, Pollen, Side) {
  plant = db.plants.get(plant_id) else fail calls.not_found()
  pollen = db.pollen.get(pollen_id) else fail calls.not_found()
  if plant.grower_id == user.id { return (plant, pollen, :grower) }
  if pollen.donor_id == user.id { return (plant, pollen, :donor) }
  fail calls.not_found()
}

// Returns the cross and the user's side in it. Nobody else can tell that it exists, even staff.
pub fn cross(db: State, user: User, id: Str) -> (Cross, Side) {
  claim succeeds == is_in_cross(db, user, id)

  if db.crosses.get(id) is some(found) and found.side_of(user.id) is some(side) {
    return (found, side)
  }

  fail calls.not_found("That isn't one of your crosses.")
}

pub spec fn is_in_cross(db: State, user: User, id: Str) -> Bool {
  db.crosses.row(id) is some(it)
    and (it.mother.owner_id == user.id or it.father.owner_id == user.id)
}

// Gives the oldest first.
pub fn own_cross_ids(db: State, user: User) -> List<Text> {
  db.crosses.all_with_key(it => it.member, user.id).keys()
}

// Gives a cross's entries by their ids, oldest first. Nothing else can look inside one.
pub fn history(db: State, user: User, cross_id: Str) -> List<(Text, Entry)> {
  claim if succeeds { is_in_cross(db, user, cross_id) }
  claim before private_rows.read_as(owner) { owner == cross_id }

  _ = cross(db, user, cross_id)
  reader = private_rows.read_as(cross_id)
  db.history_of(cross_id).map(((key, stored)) => {
    (key.1, stored.read(reader) else panic("an entry is owned by its cross"))
  })
}
