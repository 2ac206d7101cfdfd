// The plants that a member expects to flower.
import calls { Edit }
import time { Date }
import server/backend { Now, Tx, User }
import ../share/calendar
import ./access
import ./account
import ./allowance
import ./kinds { Orchid }
import ./listings { Plant, PlantDetails }
import ./news
import ./rules { most_wanted }
import ./state { State }

pub type PlantStatus = in_bud | in_flower | over | withdrawn

// `wanted` has the names of the kinds in `details.wanted`.
pub data ListedPlant {
  key id: Text,
  orchid: Orchid,
  grower: Text,
  details: PlantDetails,
  wanted: List<Text>,
  status: PlantStatus,
}

pub fn shown(db: State, id: Str, saved: Plant, today: Date) -> ListedPlant {
  ListedPlant {
    id,
    orchid: kinds.orchid(db, saved.kind_id, saved.details.label),
    grower: account.name_of(db, saved.grower_id),
    details: saved.details,
    wanted: saved.details.wanted.map(kind_id => kinds.name_of(db, kind_id)),
    status: status_of(saved, today),
  }
}

fn status_of(saved: Plant, today: Date) -> PlantStatus {
  if saved.is_withdrawn { return :withdrawn }
  if saved.details.closes < today { return :over }
  if saved.details.opens <= today { :in_flower } else { :in_bud }
}

// Gives the plant that opens soonest first.
export query mine(user: User, db: State, now: Now) -> List<ListedPlant> {
  access.all_own_plants(db, user)
    .map(((id, saved)) => shown(db, id, saved, calendar.day_of(now)))
    .sorted_by(listed => listed.details.opens)
}

export query one(user: User, db: State, now: Now, id: Text) -> ListedPlant {
  shown(db, id, access.own_plant(db, user, id), calendar.day_of(now))
}

export mutation add(
  user: User,
  edit db: State,
  edit tx: Tx,
  details: PlantDetails,
  kind_id: Text,
) -> Text {
  kinds.check_offered(db, kind_id, field: "kind_id")
  check_not_over(details.closes, tx.now)
  check_wanted(db, details.wanted, already_wanted: [])
  allowance.check_room(db.plants.count_by(it => it.grower, user.id))
  id = tx.new_id()
  db.plants.insert(id, plant_with(user.id, kind_id, details))
  id
}

export mutation update(
  user: User,
  edit db: State,
  edit tx: Tx,
  id: Text,
  change: Edit<PlantDetails>,
) -> PlantDetails {
  saved = access.own_plant(db, user, id)
  details = change.over(saved.details)
  if details.closes != saved.details.closes { check_not_over(details.closes, tx.now) }
  check_wanted(db, details.wanted, already_wanted: saved.details.wanted)
  edited = plant_with(saved.grower_id, saved.kind_id, details)
  db.plants.put(id, Plant { ..edited, is_withdrawn: saved.is_withdrawn })
  news.warn_partners(edit db, user, :opening(id, saved.details.opens, details.opens), tx.now)
  details
}

export mutation set_withdrawn(user: User, edit db: State, id: Text, is_withdrawn: Bool) {
  db.plants.put(id, Plant { ..access.own_plant(db, user, id), is_withdrawn })
}

fn plant_with(grower_id: Str, kind_id: Str, details: PlantDetails) -> Plant {
  if details.closes < details.opens {
    fail calls.invalid("The flower can't finish before it opens.", field: "closes")
  }

  Plant { grower_id, kind_id, details }
}

fn check_not_over(closes: Date, now: Moment) {
  if closes < calendar.day_of(now) {
    fail calls.invalid("That date has already passed.", field: "closes")
  }
}

// A kind that has been retired since it was chosen may stay.
fn check_wanted(db: State, wanted: [Text], already_wanted: [Text]) {
  if wanted.is_empty() {
    fail calls.invalid("Choose at least one kind.", field: "wanted")
  }

  if wanted.size > max(most_wanted, already_wanted.size) {
    fail calls.invalid("Choose at most {most_wanted} kinds.", field: "wanted")
  }

  if Set.of(wanted).size < wanted.size {
    fail calls.invalid("Choose each kind only once.", field: "wanted")
  }

  for kind_id in wanted {
    if not already_wanted.has(kind_id) { kinds.check_offered(db, kind_id, field: "wanted") }
  }
}
