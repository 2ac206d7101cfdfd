// The people and listings that scenes start from. Every scene begins on 1 March 2027, at about
// 17:00 in Singapore.
import calls { Edit, ExportCall, Seen }
import test_tabs { BrowserTab }
import time { Date }
import server/scenarios { TestClient, move_clock }
import ../../share/calendar { date }
import ../../share/shares { Percent, Seedlings }
import ../crosses
import ../kinds { KindDetails }
import ../listings { Notes, PlantDetails, PollenDetails, Portions }
import ../moves
import ../plants
import ../pollen
import ../society
import ../stages { Move, Stage }
import ../suggestions
import ./accounts { joined, signed_in }

const first_day = date("2027-03-01")

// Three members, and the ids of the kinds on the list.
pub data Society {
  admin: TestClient,
  ann: TestClient,
  bo: TestClient,
  cy: TestClient,
  aerides: Text,
  renanthera: Text,
  vanda: Text,
}

pub fn new_society() -> Society {
  admin = signed_in("admin")
  Society {
    aerides: admin.send(Server.kinds.add(KindDetails { name: "Aerides odorata" })),
    renanthera: admin.send(Server.kinds.add(KindDetails { name: "Renanthera storiei" })),
    vanda: admin.send(Server.kinds.add(KindDetails { name: "Vanda dearei" })),
    ann: joined("ann"),
    bo: joined("bo"),
    cy: joined("cy"),
    admin,
  }
}

// The same, in a scene that begins on another day.
fn new_society_on(day: Str) -> Society {
  move_calendar(first_day, date(day))
  new_society()
}

// Moves the clock on to that day, and signs everyone in again.
pub fn Society.on(self, day: Str) -> Society {
  move_calendar(@ann.send(Server.society.today()), date(day))
  Society {
    ..self,
    admin: signed_in("admin"),
    ann: signed_in("ann"),
    bo: signed_in("bo"),
    cy: signed_in("cy"),
  }
}

fn move_calendar(from: Date, to: Date) { move_clock(24h * time.days_between(from, to)) }

// Begins on 9 January. Also returns the ids of Ann's plant, which flowers from the
// 20th to the 27th, and of Bo's only portion, which is good until 31 December.
pub fn society_in_january() -> (Society, Text, Text) {
  society = new_society_on("2027-01-09")
  plant_id = society.post_plant(society.ann, "2027-01-20", "2027-01-27")
  pollen_id = society.list_pollen(society.bo, "2027-12-31")
  (society, plant_id, pollen_id)
}

// Lists some Vanda pollen, and returns its id.
pub fn Society.list_pollen(
  self,
  donor: TestClient,
  use_by: Str = "2027-04-01",
  portions: Portions = 1,
) -> Text {
  donor.send(Server.pollen.add(PollenDetails { use_by: date(use_by), portions }, @vanda))
}

// Posts an Aerides that's to be crossed with a Vanda, and returns its id.
pub fn Society.post_plant(
  self,
  grower: TestClient,
  opens: Str = "2027-03-10",
  closes: Str = "2027-03-20",
) -> Text {
  details = PlantDetails { opens: date(opens), closes: date(closes), wanted: [@vanda] }
  grower.send(Server.plants.add(details, @aerides))
}

// Changes the days that one of Ann's plants is expected to be in flower.
pub fn Society.move_flowering(self, plant_id: Str, opens: Str, closes: Str = "2027-03-20") {
  details = @ann.send(Server.plants.one(plant_id)).details
  moved = PlantDetails { ..details, opens: date(opens), closes: date(closes) }
  _ = @ann.send(Server.plants.update(plant_id, Edit.of(details, moved)))
}

// Edits one of Bo's lots.
pub fn Society.move_use_by(self, pollen_id: Str, use_by: Str, notes: Notes = "") {
  details = @bo.send(Server.pollen.one(pollen_id)).details
  moved = PollenDetails { ..details, use_by: date(use_by), notes }
  _ = @bo.send(Server.pollen.update(pollen_id, Edit.of(details, moved)))
}

pub fn portions_left(donor: TestClient) -> Int { donor.send(Server.pollen.mine())[0].portions_left }

// The grower asks for the first pollen that's suggested for their plant. Returns the cross's id.
pub fn ask(grower: TestClient, plant_id: Str, donor_percent: Percent = 50) -> Text {
  pairing = copy grower.send(Server.suggestions.for_plant(plant_id))[0].pairing
  grower.send(Server.moves.propose(Seen.of(pairing), donor_percent))
}

// The donor offers their pollen for the first plant that's suggested. Returns the cross's id.
pub fn offer(donor: TestClient, pollen_id: Str, donor_percent: Percent) -> Text {
  pairing = copy donor.send(Server.suggestions.for_pollen(pollen_id))[0].pairing
  donor.send(Server.moves.propose(Seen.of(pairing), donor_percent))
}

// The call for a move, from a screen that's up to date now.
pub fn move_call(member: TestClient, cross_id: Str, move: Move) -> ExportCall<()> {
  Server.moves.make(Seen.of(member.send(Server.crosses.one(cross_id)).terms), move)
}

pub fn make_move(member: TestClient, cross_id: Str, move: Move) {
  member.send(move_call(member, cross_id, move))
}

// Makes each move as the person whose move it is. The grower makes any that either could.
pub fn make_moves(grower: TestClient, donor: TestClient, cross_id: Str, moves: [Move]) {
  for move in moves {
    is_donors = match move {
      :agree => stage_of(grower, cross_id) == :offered(:grower)
      :hand_over | :confirm_batch(_) => true
      else => false
    }

    make_move(if is_donors { donor } else { grower }, cross_id, move)
  }
}

// The same, for a cross of Ann's plant and Bo's pollen.
pub fn Society.make_moves(self, cross_id: Str, moves: [Move]) {
  make_moves(@ann, @bo, cross_id, moves)
}

// How far a cross has got.
pub type Reached =
  | agreed
  | handed_over
  | offered
  | pollinated
  | called_off
  | dropped
  | failed
  | last_batch_waiting
  | last_batch_confirmed
  | more_batches_coming

const pollinate = Move.pollinate(first_day)

// The moves that take a first offer that far, on 1 March.
pub table moves_to(reached: Reached) -> List<Move> {
  :offered              => []
  :dropped              => [:drop]
  :agreed               => [:agree]
  :called_off           => [:agree, :call_off]
  :handed_over          => [:agree, :hand_over]
  :failed               => [:agree, :hand_over, :give_up]
  :pollinated           => [:agree, :hand_over, pollinate]
  :last_batch_waiting   => [:agree, :hand_over, pollinate, :add_batch(1, 7, true)]
  :last_batch_confirmed => [:agree, :hand_over, pollinate, :add_batch(1, 7, true), :confirm_batch(1)]
  :more_batches_coming  => [:agree, :hand_over, pollinate, :add_batch(1, 7, false), :confirm_batch(1)]
}

// The grower records the next batch.
pub fn add_batch(grower: TestClient, cross_id: Str, seedlings: Seedlings, is_last: Bool = false) {
  number = grower.send(Server.crosses.one(cross_id)).batches.size + 1
  make_move(grower, cross_id, :add_batch(number, seedlings, is_last))
}

pub fn stage_of(member: TestClient, cross_id: Str) -> Stage {
  member.send(Server.crosses.one(cross_id)).terms.stage
}

// Returns the id of Ann's plant in that cross.
pub fn Society.plant_in(self, cross_id: Str) -> Text {
  @ann.send(Server.crosses.one(cross_id)).plant_id
}

// Opens the cross for Ann, and for Bo.
pub fn Society.tabs_on(self, cross_id: Str) -> [BrowserTab; 2] {
  [@ann.open_tab("/crosses/{cross_id}"), @bo.open_tab("/crosses/{cross_id}")]
}

// Ann asks for Bo's only portion. Returns the cross's id.
pub fn Society.offered_cross(self, donor_percent: Percent = 50) -> Text {
  _ = @list_pollen(@bo)
  ask(@ann, @post_plant(@ann), donor_percent)
}

pub fn Society.agreed_cross(self, donor_percent: Percent = 50) -> Text {
  id = @offered_cross(donor_percent)
  make_move(@bo, id, :agree)
  id
}

pub fn Society.handed_over_cross(self, donor_percent: Percent = 50) -> Text {
  id = @agreed_cross(donor_percent)
  make_move(@bo, id, :hand_over)
  id
}

// Returns the id of a cross at 40% for Bo, which Ann pollinated on 21 January. The clock then moves
// on to `today`.
pub fn pollinated_in_january(today: Str = "2027-12-01", portions: Portions = 1) -> (Society, Text) {
  society = new_society_on("2027-01-21")
  _ = society.list_pollen(society.bo, "2027-12-31", portions)
  id = ask(society.ann, society.post_plant(society.ann, "2027-01-20", "2027-01-27"), 40)
  society.make_moves(id, [:agree, :hand_over, :pollinate(date("2027-01-21"))])
  (society.on(today), id)
}
