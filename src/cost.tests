// The work that one call does on a crowded server. Each limit is many times what the call needs.
import tasks
import server/backend { fake_user }
import ../share/calendar { date }
import ./helpers/rows { anns_plant, bos_pollen }
import ./listings { Notes, Plant, PlantDetails, Pollen }
import ./news
import ./society
import ./state { Kind, News, State }
import ./suggestions

const now = date("2027-03-01").start_of_day()
const long_notes = Notes.of("🌸".repeat(600)) else panic("too long")

// Ann's plant and Bo's pollen suit each other.
fn small_society() -> State {
  var db = State {}
  db.kinds.insert("aerides", Kind { name: "Aerides odorata", color: :pink })
  db.kinds.insert("vanda", Kind { name: "Vanda dearei", color: :yellow })
  db.plants.insert("plant", anns_plant())
  db.pollen.insert("pollen", bos_pollen())
  db
}

// Adds about 2.5 MB of each.
fn crowd(edit db: State, take plant: Plant, take pollen: Pollen) {
  plant.details.notes = long_notes
  pollen.details.notes = long_notes
  for i in 0..1_000 {
    db.plants.insert("plant {i}", plant)
    db.pollen.insert("pollen {i}", pollen)
  }
}

const one_megabyte = tasks.Limits { memory: 1 << 20 }
const moment = tasks.Limits { cpu: :total(100ms) }  // A test counts this in steps, so it repeats.

test "a disabled member's listings don't weigh on the Society screen" {
  var db = small_society()
  crowd(
    edit db,
    Plant { ..anns_plant(), is_withdrawn: true },
    Pollen { ..bos_pollen(), is_withdrawn: true },
  )
  expect tasks.isolated(
    limits: one_megabyte,
    () => society.flowering(fake_user("bo"), db, now).size,
  ) == 1
}

type Work = pollen_bank | flowering | counts | for_plant | for_pollen | announce | write_letter

fn news_of_plants(db: State) -> List<News> {
  db.plants.all_with_key(it => it.grower, "ann").keys().map(id => News.new_pollen(id))
}

// These are all the calls that go through other people's listings.
fn run(db: State, work: Work) {
  match work {
    :pollen_bank => _ = society.pollen_bank(fake_user("ann"), db, now)
    :flowering => _ = society.flowering(fake_user("bo"), db, now)
    :counts => _ = suggestions.counts(fake_user("ann"), db, now)
    :for_plant => _ = suggestions.for_plant(fake_user("ann"), db, now, "plant")
    :for_pollen => _ = suggestions.for_pollen(fake_user("bo"), db, now, "pollen")
    :announce => _ = news.plants_for(db, bos_pollen(), date("2027-03-01"))
    :write_letter => _ = news.lines_for(db, news_of_plants(db), now)
  }
}

test "no call pays for listings that are off the list or past their dates" (
  work: Work,
  is_withdrawn: Bool,
) {
  var db = small_society(), plant = anns_plant(), pollen = bos_pollen()
  if is_withdrawn {
    plant.is_withdrawn = true
    pollen.is_withdrawn = true
  } else {
    plant.details = PlantDetails { opens: date("2027-02-01"), closes: date("2027-02-28") }
    pollen.details.use_by = date("2027-02-28")
  }

  crowd(edit db, Plant { ..plant, grower_id: "eve" }, Pollen { ..pollen, donor_id: "eve" })
  tasks.isolated(limits: one_megabyte, () => run(db, work))
}

// Every other save waits while a letter is written.
test "a letter about many plants doesn't hold up the server" {
  var db = small_society()
  crowd(edit db, anns_plant(), Pollen { ..bos_pollen(), kind_id: "aerides" })
  lines = tasks.isolated(limits: moment, () => { news.lines_for(db, news_of_plants(db), now) })

  expect lines.size == 1_001
}

test "no call takes long among a thousand plants and a thousand lots" (
  work: Work,
  is_wanted: Bool,
) {
  var db = small_society()
  crowd(edit db, anns_plant(), Pollen {
    ..bos_pollen(),
    kind_id: if is_wanted { "vanda" } else { "aerides" },
  })

  tasks.isolated(limits: moment, () => run(db, work))
}
