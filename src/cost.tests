// The work that one call does on a crowded server. Each limit is many times what the call needs.
import tasks
import server/backend { fake_user }
import ../share/calendar { date }
import ./listings { Notes, Plant, Pollen }
import ./matching { anns_plant, bos_pollen }
import ./society
import ./state { Kind, State }

const now = date("2027-03-01").start_of_day()
const long_notes = Notes.of("🌸".repeat(600)) else panic("too long")

// Ann's plant and Bo's pollen suit each other.
fn small_society() -> State {
  var db = State {}
  db.kinds.insert("aerides", Kind { name: "Aerides odorata", color: :pink })
  db.kinds.insert("vanda", Kind { name: "Vanda dearei", color: :yellow })
  db.plants.insert("plant", anns_plant())
  db.pollen.insert("pollen", bos_pollen())
  db
}

// Adds about 2.5 MB of each.
fn crowd(edit db: State, take plant: Plant, take pollen: Pollen) {
  plant.details.notes = long_notes
  pollen.details.notes = long_notes
  for i in 0..1_000 {
    db.plants.insert("plant {i}", plant)
    db.pollen.insert("pollen {i}", pollen)
  }
}

const one_megabyte = tasks.Limits { memory: 1 << 20 }

test "a disabled member's listings don't weigh on the Society screen" {
  var db = small_society()
  crowd(
    edit db,
    Plant { ..anns_plant(), is_withdrawn: true },
    Pollen { ..bos_pollen(), is_withdrawn: true },
  )
  expect tasks.isolated(
    limits: one_megabyte,
    () => society.flowering(fake_user("bo"), db, now).size,
  ) == 1
}
