// Takes generated steps on the real server and on a plain model of NOTES.md, and compares what each
// member is sent. The model shares no logic with the server. It covers what the proofs leave out,
// such as ties, repeats and which moves are refused.
import calls { Edit, Seen }
import time { Date }
import server/scenarios { TestClient, kill, start, wait }
import ../share/calendar { date }
import ../share/shares { Percent, Seedlings }
import ./batches { Batches }
import ./crosses
import ./helpers/growers { Society, move_call, new_society }
import ./listings { PlantDetails, PollenDetails }
import ./main { play }
import ./moves
import ./plants
import ./pollen
import ./stages { Move, Stage }
import ./suggestions { Pairing }

// There are few of everything, so that steps often meet. A Day counts from the scene's first, and a
// Pick chooses from a list, wrapping round.
type Member = ann | bo | cy
type Day = Int where 0 <= it <= 3
type Pick = Int where 0 <= it <= 3
type Few = Int where 1 <= it <= 2

type Step =
  | list(Member, use_by: Day, portions: Few, is_wanted: Bool)
  | post(Member, opens: Day, closes: Day)
  | edit_lot(Pick, use_by: Day, portions: Few)
  | edit_flower(Pick, opens: Day, closes: Day)
  | toggle_lot(Pick)
  | toggle_flower(Pick)
  | propose(Member, flower: Pick, lot: Pick, Percent)
  | try_move(Member, Pick, Move)
  | advance(Pick, times: Pick, Seedlings)     // Random moves would seldom get as far as a batch.
  | tend(Pick, Chore, by_right_person: Bool)  // Nor would they often name a batch that's there.
  | next_day
  | crash

type Chore =
  | correct_pollination(Day)
  | harvest(Day)
  | sow(Day)
  | give_up
  | add(Seedlings, is_last: Bool)
  | correct(Pick, Seedlings)
  | remove(Pick)
  | confirm(Pick)
  | end

type Steps = List<Step> where it.size <= 24

data Lot { id: Text, donor: Member, use_by: Int, portions: Int, is_wanted: Bool, is_listed: Bool }
data Flower { id: Text, grower: Member, opens: Int, closes: Int, is_listed: Bool }
data Days { flowering: (Int, Int), use_by: Int }

data Flask { seedlings: Int, status: Text = "waiting" }

data Deal {
  id: Text,
  flower: Int,
  lot: Int,
  percent: Int,
  stage: Stage,
  began: Int,
  offered_for: Days,
  kept: Days? = none,
  pod_days: [Date?; 3] = [none; 3],  // The pollination, the harvest and the sowing.
  flasks: List<Flask> = [],
  is_last_in: Bool = false,
}

data Model {
  today: Int = 0,
  lots: List<Lot> = [],
  flowers: List<Flower> = [],
  deals: List<Deal> = [],
}

fn on(day: Int) -> Date { date("2027-03-01").plus_days(day) else panic("too far off") }

// ## The rules

fn Model.promised(self, lot: Int) -> Int {
  @deals.count(it => it.lot == lot and it.stage is not :offered(_) | :dropped | :called_off)
}

fn Model.suits(self, lot: Int, flower: Int) -> Bool {
  (stock, plant) = (@lots[lot], @flowers[flower])
  stock.donor != plant.grower
    and stock.is_listed
    and plant.is_listed
    and stock.is_wanted
    and @promised(lot) < stock.portions
    and stock.use_by >= max(@today, plant.opens)
    and plant.closes >= @today
}

fn Model.days(self, flower: Int, lot: Int) -> Days {
  Days { flowering: (@flowers[flower].opens, @flowers[flower].closes), use_by: @lots[lot].use_by }
}

// Returns the stage that the move leads to, or none if it has to be refused.
fn Model.stage_after(self, deal: Deal, member: Member, move: Move) -> Stage? {
  is_grower = member == @flowers[deal.flower].grower
  if not is_grower and member != @lots[deal.lot].donor { return none }
  side: stages.Side = if is_grower { :grower } else { :donor }
  (listed, offered) = (@days(deal.flower, deal.lot), deal.offered_for)
  has_moved = if is_grower {
    listed.flowering != offered.flowering
  } else {
    listed.use_by != offered.use_by
  }

  match (deal.stage, move) {
    (_, :agree) if has_moved => none
    (:offered(_), :offer(_)) if @suits(deal.lot, deal.flower) => :offered(side)
    (:offered(by), :agree) if by != side and @suits(deal.lot, deal.flower) => :agreed
    (:offered(_), :drop) => :dropped
    (:agreed, :call_off) => :called_off
    (:agreed, :hand_over) if not is_grower => :handed_over
    (:handed_over, :pollinate(day)) if is_grower and on(deal.began) <= day <= on(@today) =>
      :pollinated
    (_, :correct_pollination(day))
      if is_grower
        and deal.pod_days[0] is not none
        and day >= on(deal.began)
        and deal.may_date(0, day, on(@today)) => deal.stage
    (_, :harvest(day)) if is_grower and deal.may_date(1, day, on(@today)) => deal.stage
    (_, :sow(day)) if is_grower and deal.may_date(2, day, on(@today)) => deal.stage
    (:handed_over | :pollinated, :give_up) if is_grower => :failed
    (:pollinated | :failed | :counted(_), :add_batch(number, _, _))
      if is_grower and number == deal.flasks.size + 1 => any_count
    (_, :correct_batch(number, _) | :remove_batch(number))
      if is_grower and deal.waiting().has(number) => any_count
    (_, :confirm_batch(number)) if not is_grower and deal.waiting().first() == number => any_count
    (:counted(_), :end_batches) if is_grower and not deal.is_last_in => any_count
    else => none
  }
}

// The model keeps its batches in `Deal.flasks`, and not in the stage.
const any_count = Stage.counted(Batches {})

fn Deal.waiting(self) -> List<Int> {
  List
    .filled_by(@flasks.size, at => at + 1)
    .filter(number => @flasks[number - 1].status == "waiting")
}

fn Deal.is_finished(self) -> Bool {
  @stage is :dropped | :called_off | :failed or (@is_last_in and @waiting().is_empty())
}

fn Deal.may_date(self, at: Int, day: Date, today: Date) -> Bool {
  var days = @pod_days
  days[at] = day
  known = days.filter_map(it => it) + [today]
  days[0] is not none and not @is_finished() and known == known.sorted()
}

// Each batch's number, the grower's part, the donor's part and its status.
fn Deal.parts(self) -> List<(Int, Int, Int, Text)> {
  var parts = List<(Int, Int, Int, Text)>()
  for at, flask in @flasks {
    so_far = @flasks[..at + 1].sum(it => it.seedlings)
    donors = so_far * @percent / 100 - parts.sum(it => it.2)
    parts.push((at + 1, flask.seedlings - donors, donors, flask.status))
  }

  parts
}

// ## Taking a step on both

fn client(society: Society, member: Member) -> TestClient {
  match member {
    :ann => copy society.ann
    :bo => copy society.bo
    :cy => copy society.cy
  }
}

fn Model.take_step(edit self, society: Society, step: Step) {
  match step {
    :list(donor, days, portions, is_wanted) => {
      use_by = @today + days
      kind_id = if is_wanted { society.vanda } else { society.renanthera }
      details = PollenDetails { use_by: on(use_by), portions }
      id = client(society, donor).send(Server.pollen.add(details, kind_id))
      @lots.push(Lot { id, donor, use_by, portions, is_wanted, is_listed: true })
    }
    :post(grower, first, last) => {
      (opens, closes) = (@today + min(first, last), @today + max(first, last))
      id = society.post_plant(client(society, grower), "{on(opens)}", "{on(closes)}")
      @flowers.push(Flower { id, grower, opens, closes, is_listed: true })
    }
    :edit_lot(pick, use_by, portions) => @edit_lot(society, pick % @lots.size, use_by, portions)
    :edit_flower(pick, first, last) => {
      @edit_flower(society, pick % @flowers.size, min(first, last), max(first, last))
    }
    :toggle_lot(pick) => {
      edit lot = @lots[pick % @lots.size]
      client(society, lot.donor).send(Server.pollen.set_withdrawn(lot.id, lot.is_listed))
      lot.is_listed = not lot.is_listed
    }
    :toggle_flower(pick) => {
      edit flower = @flowers[pick % @flowers.size]
      client(society, flower.grower).send(Server.plants.set_withdrawn(flower.id, flower.is_listed))
      flower.is_listed = not flower.is_listed
    }
    :propose(member, flower, lot, percent) => {
      @propose(society, member, flower % @flowers.size, lot % @lots.size, percent)
    }
    :try_move(member, pick, move) => @try_move(society, member, pick % @deals.size, move)
    :advance(pick, times, count) => for _ in 0..=times {
      @advance(society, pick % @deals.size, count)
    }
    :tend(pick, chore, by_right_person) =>
      @tend(society, pick % @deals.size, chore, by_right_person)
    :next_day => {
      wait(24h)
      @today += 1
    }
    :crash => {
      kill()
      start([])
    }
  }
}

fn Model.edit_lot(edit self, society: Society, at: Int, use_by: Day, portions: Few) {
  lot = copy @lots[at]
  donor = client(society, lot.donor)
  details = donor.send(Server.pollen.one(lot.id)).details
  change = Edit.of(details, PollenDetails { ..details, use_by: on(use_by), portions })
  if portions >= @promised(at) and (use_by >= @today or use_by == lot.use_by) {
    _ = donor.send(Server.pollen.update(lot.id, change))
    @lots[at] = Lot { ..lot, use_by, portions }
  } else {
    expect donor.send(Server.pollen.update(lot.id, change)) fails e and e.kind is :invalid
  }
}

fn Model.edit_flower(edit self, society: Society, at: Int, opens: Int, closes: Int) {
  flower = copy @flowers[at]
  grower = client(society, flower.grower)
  details = grower.send(Server.plants.one(flower.id)).details
  change = Edit.of(details, PlantDetails { ..details, opens: on(opens), closes: on(closes) })
  if closes >= @today or closes == flower.closes {
    _ = grower.send(Server.plants.update(flower.id, change))
    @flowers[at] = Flower { ..flower, opens, closes }
  } else {
    expect grower.send(Server.plants.update(flower.id, change)) fails e and e.kind is :invalid
  }
}

fn Model.propose(
  edit self,
  society: Society,
  member: Member,
  flower: Int,
  lot: Int,
  percent: Percent,
) {
  (plant, stock) = (@flowers[flower], @lots[lot])
  pairing = Pairing {
    plant_id: plant.id,
    pollen_id: stock.id,
    mother_label: "",
    father_label: "",
    opens: on(plant.opens),
    closes: on(plant.closes),
    use_by: on(stock.use_by),
  }

  (sender, call) = (client(society, member), Server.moves.propose(Seen.of(pairing), percent))
  is_under_way = @deals.any(it => {
    (it.flower, it.lot) == (flower, lot)
      and it.stage is :offered(_) | :agreed | :handed_over | :pollinated
  })

  if (member == plant.grower or member == stock.donor)
      and @suits(lot, flower)
      and not is_under_way {
    stage = Stage.offered(if member == plant.grower { :grower } else { :donor })
    (id, offered_for) = (sender.send(call), @days(flower, lot))
    @deals.push(Deal { id, flower, lot, percent, stage, began: @today, offered_for })
  } else {
    expect sender.send(call) fails e and e.kind is :invalid | :not_found
  }
}

fn Model.try_move(edit self, society: Society, member: Member, at: Int, move: Move) {
  deal = copy @deals[at]
  call = move_call(client(society, @lots[deal.lot].donor), deal.id, move)
  if @stage_after(deal, member, move) is some(stage) {
    client(society, member).send(call)
    @deals[at].stage = stage
    if deal.kept is none and move is :pollinate(_) | :drop | :call_off | :give_up {
      @deals[at].kept = @days(deal.flower, deal.lot)
    }

    if move is :offer(percent) {
      @deals[at].percent = percent
      @deals[at].offered_for = @days(deal.flower, deal.lot)
    }

    @deals[at].note(move)
  } else {
    expect client(society, member).send(call) fails e and e.kind is :invalid | :not_found
  }
}

fn Deal.note(edit self, move: Move) {
  match move {
    :pollinate(day) | :correct_pollination(day) => @pod_days[0] = day
    :harvest(day) => @pod_days[1] = day
    :sow(day) => @pod_days[2] = day
    :add_batch(_, seedlings, is_last) => {
      @flasks.push(Flask { seedlings })
      @is_last_in = is_last
    }
    :correct_batch(number, seedlings) => @flasks[number - 1].seedlings = seedlings
    :remove_batch(number) => @flasks[number - 1] = Flask { seedlings: 0, status: "removed" }
    :confirm_batch(number) => @flasks[number - 1].status = "confirmed"
    :end_batches => @is_last_in = true
    else => {}
  }
}

fn Model.tend(edit self, society: Society, at: Int, chore: Chore, by_right_person: Bool) {
  deal = copy @deals[at]
  move: Move = match chore {
    :correct_pollination(day) => :correct_pollination(on(day))
    :harvest(day) => :harvest(on(day))
    :sow(day) => :sow(on(day))
    :give_up => :give_up
    :add(seedlings, is_last) => :add_batch(deal.flasks.size + 1, seedlings, is_last)
    :correct(pick, seedlings) => :correct_batch(pick + 1, seedlings)
    :remove(pick) => :remove_batch(pick + 1)
    :confirm(pick) => :confirm_batch(pick + 1)
    :end => :end_batches
  }

  is_donor = (chore is :confirm(_)) == by_right_person
  member = if is_donor { @lots[deal.lot].donor } else { @flowers[deal.flower].grower }
  @try_move(society, member, at, move)
}

fn Model.advance(edit self, society: Society, at: Int, count: Seedlings) {
  deal = copy @deals[at]
  (grower, donor) = (@flowers[deal.flower].grower, @lots[deal.lot].donor)
  match deal.stage {
    :offered(by) => @try_move(society, if by is :grower { donor } else { grower }, at, :agree)
    :agreed => @try_move(society, donor, at, :hand_over)
    :handed_over => @try_move(society, grower, at, :pollinate(on(@today)))
    _ if deal.waiting().first() is some(number) =>
      @try_move(society, donor, at, :confirm_batch(number))
    else => @try_move(society, grower, at, :add_batch(deal.flasks.size + 1, count, true))
  }
}

// ## Comparing

fn Model.check_suggestions(self, society: Society) {
  (lots, flowers) = (List.filled_by(@lots.size, i => i), List.filled_by(@flowers.size, i => i))
  for at, flower in @flowers {
    grower = client(society, flower.grower)
    suited = lots.filter(lot => @suits(lot, at)).sorted_by(lot => (@lots[lot].use_by, lot))
    sent = grower.send(Server.suggestions.for_plant(flower.id))
    expect sent.map(it => it.pollen.id) == suited.map(lot => @lots[lot].id)
    expect grower.send(Server.suggestions.counts()).get(flower.id) == suited.size
  }

  for at, lot in @lots {
    donor = client(society, lot.donor)
    suited = flowers.filter(flower => @suits(at, flower)).map(flower => @flowers[flower].id)
    sent = donor.send(Server.suggestions.for_pollen(lot.id))
    expect sent.map(it => it.plant.id).sorted() == suited.sorted()
    expect donor.send(Server.suggestions.counts()).get(lot.id) == suited.size
    expect donor.send(Server.pollen.one(lot.id)).portions_left == lot.portions - @promised(at)
  }
}

fn Model.check_crosses(self, society: Society, member: Member) {
  own = @deals.filter(it => member == @flowers[it.flower].grower or member == @lots[it.lot].donor)
  sent = client(society, member).send(Server.crosses.mine()).reversed()
  expect sent.map(it => (it.terms.id, Int(it.terms.donor_percent), it.is_finished))
    == own.map(it => (it.id, it.percent, it.is_finished()))
  expect sent.map(it => if it.terms.stage is :counted(_) { any_count } else { it.terms.stage })
    == own.map(it => it.stage)
  expect sent.map(it => [it.terms.pollinated_on, it.terms.pod.harvested_on, it.terms.pod.sown_on])
    == own.map(it => it.pod_days)
  expect sent.map(
    cross => cross.batches.map(it => (it.number, it.grower, it.donor, Text(it.status.name)))
  ) == own.map(it => it.parts())
  expect sent.map(cross => cross.division.map(it => (it.grower, it.donor))) == own.map(divided)
  expect sent.map(it => (it.terms.opens, it.terms.closes, it.terms.use_by)) == own.map(deal => {
    days = deal.kept else @days(deal.flower, deal.lot)
    (on(days.flowering.0), on(days.flowering.1), on(days.use_by))
  })
}

fn divided(deal: Deal) -> (Int, Int)? {
  count = deal.flasks.sum(it => it.seedlings)
  if count == 0 { return none }
  (count - count * deal.percent / 100, count * deal.percent / 100)
}

// Ann and Cy have both asked for Bo's last portion, and Cy has pollen that expires on the same day.
const opening: List<Step> = [
  :list(:bo, 2, 1, true),
  :list(:cy, 2, 2, true),
  :post(:ann, 1, 3),
  :post(:cy, 0, 1),
  :propose(:ann, 0, 0, 30),
  :propose(:cy, 1, 0, 50),
]

test "the server agrees with a plain model of the rules" (steps: Steps) with scenarios {
  set_time_limit(5m)
  play(() => {
    society = new_society()
    var model = Model {}
    for step in opening { model.take_step(society, step) }
    for step in steps {
      model.take_step(society, step)
      model.check_suggestions(society)
      for member in Member.all { model.check_crosses(society, member) }
    }
  })
}

type Chores = List<(Chore, Bool)> where it.size <= 24

test "a pollinated cross agrees with the model" (chores: Chores) with scenarios {
  set_time_limit(5m)
  play(() => {
    society = new_society()
    var model = Model {}

    // It's pollinated on day 1, and today is day 2, so that a Day may be before or after those.
    for step in opening + [Step.next_day, :advance(0, 2, 1), :next_day] {
      model.take_step(society, step)
    }

    for (chore, by_right_person) in chores {
      if not by_right_person { model.take_step(society, :tend(0, chore, false)) }
      model.take_step(society, :tend(0, chore, true))
      for member in Member.all { model.check_crosses(society, member) }
    }
  })
}
