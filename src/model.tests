// Takes generated steps on the real server and on a plain model of NOTES.md, and compares what each
// member is sent. The model shares no logic with the server. It covers what the proofs leave out,
// such as ties, repeats and which moves are refused.
import calls { Edit, Seen }
import time { Date }
import server/scenarios { TestClient, kill, start, wait }
import ../share/calendar { date }
import ../share/shares { Percent, Seedlings }
import ./crosses
import ./growers { Society, move_call, new_society }
import ./listings { PlantDetails, PollenDetails }
import ./main { play }
import ./moves
import ./plants
import ./pollen
import ./stages { Move, Stage, counted, settled }
import ./suggestions { Pairing }

// There are few of everything, so that steps often meet. A Day counts from the scene's first, and a
// Pick chooses from a list, wrapping round.
type Member = ann | bo | cy
type Day = Int where 0 <= it <= 3
type Pick = Int where 0 <= it <= 3
type Few = Int where 1 <= it <= 2

type Step =
  | list(Member, use_by: Day, portions: Few, is_wanted: Bool)
  | post(Member, opens: Day, closes: Day)
  | edit_lot(Pick, use_by: Day, portions: Few)
  | edit_flower(Pick, opens: Day, closes: Day)
  | toggle_lot(Pick)
  | toggle_flower(Pick)
  | propose(Member, flower: Pick, lot: Pick, Percent)
  | try_move(Member, Pick, Move)
  | advance(Pick, times: Pick, Seedlings)  // Random moves would seldom get as far as a count.
  | next_day
  | crash

type Steps = List<Step> where it.size <= 24

data Lot { id: Text, donor: Member, use_by: Int, portions: Int, is_wanted: Bool, is_listed: Bool }
data Flower { id: Text, grower: Member, opens: Int, closes: Int, is_listed: Bool }
data Days { flowering: (Int, Int), use_by: Int }

data Deal {
  id: Text,
  flower: Int,
  lot: Int,
  percent: Int,
  stage: Stage,
  began: Int,
  offered_for: Days,
  kept: Days? = none,
}

data Model {
  today: Int = 0,
  lots: List<Lot> = [],
  flowers: List<Flower> = [],
  deals: List<Deal> = [],
}

fn on(day: Int) -> Date { date("2027-03-01").plus_days(day) else panic("too far off") }

// ## The rules

fn Model.promised(self, lot: Int) -> Int {
  @deals.count(it => it.lot == lot and it.stage is not :offered(_) | :dropped | :called_off)
}

fn Model.suits(self, lot: Int, flower: Int) -> Bool {
  (stock, plant) = (@lots[lot], @flowers[flower])
  stock.donor != plant.grower
    and stock.is_listed
    and plant.is_listed
    and stock.is_wanted
    and @promised(lot) < stock.portions
    and stock.use_by >= max(@today, plant.opens)
    and plant.closes >= @today
}

fn Model.days(self, flower: Int, lot: Int) -> Days {
  Days { flowering: (@flowers[flower].opens, @flowers[flower].closes), use_by: @lots[lot].use_by }
}

// Returns the stage that the move leads to, or none if it has to be refused.
fn Model.stage_after(self, deal: Deal, member: Member, move: Move) -> Stage? {
  is_grower = member == @flowers[deal.flower].grower
  if not is_grower and member != @lots[deal.lot].donor { return none }
  side: stages.Side = if is_grower { :grower } else { :donor }
  (listed, offered) = (@days(deal.flower, deal.lot), deal.offered_for)
  has_moved = if is_grower {
    listed.flowering != offered.flowering
  } else {
    listed.use_by != offered.use_by
  }

  match (deal.stage, move) {
    (:counted(batches), _) if batches.confirmed_through > 0 => none
    (_, :agree) if has_moved => none
    (:offered(_), :offer(_)) if @suits(deal.lot, deal.flower) => :offered(side)
    (:offered(by), :agree) if by != side and @suits(deal.lot, deal.flower) => :agreed
    (:offered(_), :drop) => :dropped
    (:agreed, :call_off) => :called_off
    (:agreed, :hand_over) if not is_grower => :handed_over
    (:handed_over, :pollinate(day)) if is_grower and on(deal.began) <= day <= on(@today) =>
      :pollinated
    (:handed_over | :pollinated | :counted(_), :give_up) if is_grower => :failed
    (:pollinated | :failed | :counted(_), :count(count)) if is_grower => counted(count)
    (:counted(batches), :settle) if not is_grower => settled(batches.total())
    else => none
  }
}

// ## Taking a step on both

fn client(society: Society, member: Member) -> TestClient {
  match member {
    :ann => copy society.ann
    :bo => copy society.bo
    :cy => copy society.cy
  }
}

fn Model.take_step(edit self, society: Society, step: Step) {
  match step {
    :list(donor, days, portions, is_wanted) => {
      use_by = @today + days
      kind_id = if is_wanted { society.vanda } else { society.renanthera }
      details = PollenDetails { use_by: on(use_by), portions }
      id = client(society, donor).send(Server.pollen.add(details, kind_id))
      @lots.push(Lot { id, donor, use_by, portions, is_wanted, is_listed: true })
    }
    :post(grower, first, last) => {
      (opens, closes) = (@today + min(first, last), @today + max(first, last))
      id = society.post_plant(client(society, grower), "{on(opens)}", "{on(closes)}")
      @flowers.push(Flower { id, grower, opens, closes, is_listed: true })
    }
    :edit_lot(pick, use_by, portions) => @edit_lot(society, pick % @lots.size, use_by, portions)
    :edit_flower(pick, first, last) => {
      @edit_flower(society, pick % @flowers.size, min(first, last), max(first, last))
    }
    :toggle_lot(pick) => {
      edit lot = @lots[pick % @lots.size]
      client(society, lot.donor).send(Server.pollen.set_withdrawn(lot.id, lot.is_listed))
      lot.is_listed = not lot.is_listed
    }
    :toggle_flower(pick) => {
      edit flower = @flowers[pick % @flowers.size]
      client(society, flower.grower).send(Server.plants.set_withdrawn(flower.id, flower.is_listed))
      flower.is_listed = not flower.is_listed
    }
    :propose(member, flower, lot, percent) => {
      @propose(society, member, flower % @flowers.size, lot % @lots.size, percent)
    }
    :try_move(member, pick, move) => @try_move(society, member, pick % @deals.size, move)
    :advance(pick, times, count) => for _ in 0..=times {
      @advance(society, pick % @deals.size, count)
    }
    :next_day => {
      wait(24h)
      @today += 1
    }
    :crash => {
      kill()
      start([])
    }
  }
}

fn Model.edit_lot(edit self, society: Society, at: Int, use_by: Day, portions: Few) {
  lot = copy @lots[at]
  donor = client(society, lot.donor)
  details = donor.send(Server.pollen.one(lot.id)).details
  change = Edit.of(details, PollenDetails { ..details, use_by: on(use_by), portions })
  if portions >= @promised(at) and (use_by >= @today or use_by == lot.use_by) {
    _ = donor.send(Server.pollen.update(lot.id, change))
    @lots[at] = Lot { ..lot, use_by, portions }
  } else {
    expect donor.send(Server.pollen.update(lot.id, change)) fails e and e.kind is :invalid
  }
}

fn Model.edit_flower(edit self, society: Society, at: Int, opens: Int, closes: Int) {
  flower = copy @flowers[at]
  grower = client(society, flower.grower)
  details = grower.send(Server.plants.one(flower.id)).details
  change = Edit.of(details, PlantDetails { ..details, opens: on(opens), closes: on(closes) })
  if closes >= @today or closes == flower.closes {
    _ = grower.send(Server.plants.update(flower.id, change))
    @flowers[at] = Flower { ..flower, opens, closes }
  } else {
    expect grower.send(Server.plants.update(flower.id, change)) fails e and e.kind is :invalid
  }
}

fn Model.propose(
  edit self,
  society: Society,
  member: Member,
  flower: Int,
  lot: Int,
  percent: Percent,
) {
  (plant, stock) = (@flowers[flower], @lots[lot])
  pairing = Pairing {
    plant_id: plant.id,
    pollen_id: stock.id,
    mother_label: "",
    father_label: "",
    opens: on(plant.opens),
    closes: on(plant.closes),
    use_by: on(stock.use_by),
  }

  (sender, call) = (client(society, member), Server.moves.propose(Seen.of(pairing), percent))
  is_under_way = @deals.any(it => {
    (it.flower, it.lot) == (flower, lot)
      and it.stage is :offered(_) | :agreed | :handed_over | :pollinated
  })

  if (member == plant.grower or member == stock.donor)
      and @suits(lot, flower)
      and not is_under_way {
    stage = Stage.offered(if member == plant.grower { :grower } else { :donor })
    (id, offered_for) = (sender.send(call), @days(flower, lot))
    @deals.push(Deal { id, flower, lot, percent, stage, began: @today, offered_for })
  } else {
    expect sender.send(call) fails e and e.kind is :invalid | :not_found
  }
}

fn Model.try_move(edit self, society: Society, member: Member, at: Int, move: Move) {
  deal = copy @deals[at]
  call = move_call(client(society, @lots[deal.lot].donor), deal.id, move)
  if @stage_after(deal, member, move) is some(stage) {
    client(society, member).send(call)
    @deals[at].stage = stage
    if deal.kept is none and move is :pollinate(_) | :drop | :call_off | :give_up {
      @deals[at].kept = @days(deal.flower, deal.lot)
    }

    if move is :offer(percent) {
      @deals[at].percent = percent
      @deals[at].offered_for = @days(deal.flower, deal.lot)
    }
  } else {
    expect client(society, member).send(call) fails e and e.kind is :invalid | :not_found
  }
}

fn Model.advance(edit self, society: Society, at: Int, count: Seedlings) {
  deal = copy @deals[at]
  (grower, donor) = (@flowers[deal.flower].grower, @lots[deal.lot].donor)
  match deal.stage {
    :offered(by) => @try_move(society, if by is :grower { donor } else { grower }, at, :agree)
    :agreed => @try_move(society, donor, at, :hand_over)
    :handed_over => @try_move(society, grower, at, :pollinate(on(@today)))
    :counted(_) => @try_move(society, donor, at, :settle)
    else => @try_move(society, grower, at, :count(count))
  }
}

// ## Comparing

fn Model.check_suggestions(self, society: Society) {
  (lots, flowers) = (List.filled_by(@lots.size, i => i), List.filled_by(@flowers.size, i => i))
  for at, flower in @flowers {
    grower = client(society, flower.grower)
    suited = lots.filter(lot => @suits(lot, at)).sorted_by(lot => (@lots[lot].use_by, lot))
    sent = grower.send(Server.suggestions.for_plant(flower.id))
    expect sent.map(it => it.pollen.id) == suited.map(lot => @lots[lot].id)
    expect grower.send(Server.suggestions.counts()).get(flower.id) == suited.size
  }

  for at, lot in @lots {
    donor = client(society, lot.donor)
    suited = flowers.filter(flower => @suits(at, flower)).map(flower => @flowers[flower].id)
    sent = donor.send(Server.suggestions.for_pollen(lot.id))
    expect sent.map(it => it.plant.id).sorted() == suited.sorted()
    expect donor.send(Server.suggestions.counts()).get(lot.id) == suited.size
    expect donor.send(Server.pollen.one(lot.id)).portions_left == lot.portions - @promised(at)
  }
}

fn Model.check_crosses(self, society: Society, member: Member) {
  own = @deals.filter(it => member == @flowers[it.flower].grower or member == @lots[it.lot].donor)
  sent = client(society, member).send(Server.crosses.mine()).reversed()
  expect sent.map(it => (it.terms.id, it.terms.stage, Int(it.terms.donor_percent)))
    == own.map(it => (it.id, it.stage, it.percent))
  expect sent.map(cross => cross.division.map(it => (it.grower, it.donor))) == own.map(divided)
  expect sent.map(it => (it.terms.opens, it.terms.closes, it.terms.use_by)) == own.map(deal => {
    days = deal.kept else @days(deal.flower, deal.lot)
    (on(days.flowering.0), on(days.flowering.1), on(days.use_by))
  })
}

fn divided(deal: Deal) -> (Int, Int)? {
  :counted(batches) = deal.stage else return none
  count = batches.total()
  (count - count * deal.percent / 100, count * deal.percent / 100)
}

// Ann and Cy have both asked for Bo's last portion, and Cy has pollen that expires on the same day.
const opening: List<Step> = [
  :list(:bo, 2, 1, true),
  :list(:cy, 2, 2, true),
  :post(:ann, 1, 3),
  :post(:cy, 0, 1),
  :propose(:ann, 0, 0, 30),
  :propose(:cy, 1, 0, 50),
]

test "the server agrees with a plain model of the rules" (steps: Steps) with scenarios {
  set_time_limit(5m)
  play(() => {
    society = new_society()
    var model = Model {}
    for step in opening { model.take_step(society, step) }
    for step in steps {
      model.take_step(society, step)
      model.check_suggestions(society)
      for member in Member.all { model.check_crosses(society, member) }
    }
  })
}
