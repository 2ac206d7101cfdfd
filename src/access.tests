import calls { Edit }
import server/access_test { Customer }
import server/scenarios { TestClient }
import ../share/calendar { date }
import ./helpers/accounts { invited, joined, signed_in }
import ./helpers/growers { ask, make_move, make_moves }
import ./history
import ./kinds { KindDetails }
import ./listings { Label, PlantDetails, PollenDetails }
import ./main { play }
import ./people
import ./plants
import ./pollen
import ./stages { Move }
import ./state { KindName, Message }

// This fails if a user can see or change what's another's, or use what's only for staff. It finds
// each export by itself. What's listed here is meant for every member.
test "each route keeps users apart" with scenarios {
  set_time_limit(5m)
  access_test.run(play, set_up_users, [
    :shared("/_calls/account/join"),
    :shared("/_calls/reset/*"),
    :shared("/_calls/kinds/list"),
    :shared_reply("/_calls/society/*"),
    :shared_reply("/_calls/suggestions/*"),
    :shared_input("POST /_calls/pollen/add", "kind_id"),
    :shared_input("POST /_calls/plants/add", "kind_id"),
    :shared_input("POST /_calls/plants/*", "wanted"),
  ])
}

// What a secretary may use follows `except`, so a route that's added later has to refuse them.
const only_for_admins = """
  /_calls/people/* except /_calls/people/list /_calls/people/invite /_calls/people/withdraw
  /_calls/people/set_disabled
  """

// This is called for each of two users, on one server. It has to use any export that the test can't
// make work by itself.
fn set_up_users(name: Str) -> Customer {
  (user, signed_out, admin) = (joined(name), joined("old-{name}"), signed_in("admin"))
  expect signed_out.post("/_calls/sign_out", "").status() == 204
  ((clerk, _), (leaver, leaver_id)) =
    (invited("clerk-{name}", :secretary), invited("left-{name}", :secretary))
  donor = joined("donor-{name}")
  start_cross(admin, user, donor, name)
  Customer {
    people: [user, donor],
    staff: [copy admin, copy clerk],  // Scenes test that they can't see crosses.
    staff_only: ["/_calls/people/*", "/_calls/kinds/* except /_calls/kinds/list"],
    refused: [(signed_out, "/_calls/account/my_name"), (clerk, only_for_admins)],
    leavers: [(leaver, admin.new_call(Server.people.set_disabled(leaver_id, true)))],
  }
}

// Each customer has kinds of their own, so that they aren't suggested to each other. The donor has
// two lots of pollen: the grower has asked for one, and can still ask for the other.
fn start_cross(admin: TestClient, grower: TestClient, donor: TestClient, name: Str) {
  species: List<KindName> = if name == access_test.names[0] {
    ["Vanda dearei", "Vanda tessellata"]
  } else {
    ["Aerides odorata", "Aerides rosea"]
  }

  wanted = species.map(kind => admin.send(Server.kinds.add(KindDetails { name: kind })))
  (label, day) = (Label.of("{name}") else panic("too long"), date("2027-04-01"))
  lot = PollenDetails { label, portions: 2, use_by: day }
  lot_ids = wanted.map(kind_id => donor.send(Server.pollen.add(lot, kind_id)))

  // The test doesn't always find an edit that works by itself.
  kind = KindDetails { name: species[0] }
  _ = admin.send(Server.kinds.update(wanted[0], Edit.of(kind, kind)))
  _ = donor.send(Server.pollen.update(lot_ids[1], Edit.of(lot, PollenDetails {
    ..lot,
    portions: 3,
  })))

  plant = PlantDetails { label, opens: day, closes: day, wanted }
  plant_id = grower.send(Server.plants.add(plant, wanted[0]))
  make_each_move(grower, donor, plant_id)
  id = ask(grower, plant_id, donor_percent: 50)

  grower.send(Server.history.say(id, Message.of("This is {name}.") else panic("too long")))

  // The test needs a move that it can repeat, and this one changes nothing.
  make_move(grower, id, :offer(50))
}

// The test can't take a cross through its stages by itself, but tries any move that it has seen.
fn make_each_move(grower: TestClient, donor: TestClient, plant_id: Str) {
  make_move(grower, ask(grower, plant_id), :drop)
  today = date("2027-03-01")
  endings: List<List<Move>> = [
    [:call_off],
    [
      :hand_over,
      :pollinate(today),
      :correct_pollination(today),
      :harvest(today),
      :sow(today),
      :give_up,
      :add_batch(1, 5, false),
      :correct_batch(1, 6),
      :add_batch(2, 3, false),
      :remove_batch(2),
      :end_batches,
      :confirm_batch(1),
    ],
  ]

  for ending in endings {
    make_moves(grower, donor, ask(grower, plant_id), [Move.agree] + ending)
  }
}
