// Starting a cross, and moving it on.
import calls { Seen }
import time { Date }
import server/backend { Tx, User }
import ../share/calendar
import ../share/shares { Percent, Seedlings }
import ./access
import ./allowance
import ./batches { Batches }
import ./crosses { Terms }
import ./history
import ./listings { Plant, Pollen }
import ./matching
import ./rules
import ./stages { Cross, Dates, Move, Parent, Pod }
import ./state { State }
import ./suggestions { Pairing }

// Makes the first offer, as either the grower or the donor, and returns the new cross's id.
export mutation propose(
  user: User,
  edit db: State,
  edit tx: Tx,
  seen: Seen<Pairing>,
  donor_percent: Percent,
) -> Text {
  // What's saved is an offer of the shares that were entered, for the listings and the dates that
  // were shown.
  claim if succeeds {
    db.crosses.row(result) is some(it)
      and it.stage is :offered(_)
      and it.donor_percent == donor_percent
      and it.mother.listing_id == seen.value.plant_id
      and it.father.listing_id == seen.value.pollen_id
      and it.dates
        == Dates { opens: seen.value.opens, closes: seen.value.closes, use_by: seen.value.use_by }
      and can_go_ahead(old db, it, old tx.now)
  }

  claim if succeeds {
    db.crosses.row(result) is some(it) and names_its_parents(old db, it)
  }

  claim if may_propose(old db, user.id, seen.value, old tx.now) { succeeds }

  Pairing { plant_id, pollen_id, opens, closes, use_by, .. } = seen.value
  today = calendar.day_of(tx.now)
  (plant, pollen, side) = access.parents(db, user, plant_id, pollen_id)
  check_suitable(pollen, plant, today)
  seen.check_unchanged(Pairing(plant_id, plant, pollen_id, pollen))
  if db.cross_under_way(plant_id, pollen_id) is not none {
    fail calls.invalid("You two already have a cross under way for this plant and pollen.")
  }

  allowance.spend_entry(edit db, user.id, today)
  id = tx.new_id()
  db.crosses.insert(id, Cross {
    mother: mother(plant_id, plant),
    father: father(pollen_id, pollen),
    began_on: today,
    donor_percent,
    stage: :offered(side),
    dates: Dates { opens, closes, use_by },
  })

  history.record(edit db, edit tx, user, id, :moved(:offer(donor_percent)))
  id
}

fn mother(listing_id: Str, plant: Plant) -> Parent {
  Parent {
    listing_id,
    owner_id: plant.grower_id,
    kind_id: plant.kind_id,
    label: plant.details.label,
  }
}

fn father(listing_id: Str, pollen: Pollen) -> Parent {
  Parent {
    listing_id,
    owner_id: pollen.donor_id,
    kind_id: pollen.kind_id,
    label: pollen.details.label,
  }
}

export mutation make(user: User, edit db: State, edit tx: Tx, seen: Seen<Terms>, move: Move) {
  spec cross_id = seen.value.id
  spec before = (old db).crosses.row(cross_id)

  // Nobody agrees to shares or confirms a batch that they haven't seen, and what they entered is
  // what's saved.
  claim if succeeds {
    before is some(was)
      and was.stage == seen.value.stage
      and was.donor_percent == seen.value.donor_percent
      and was.pollinated_on == seen.value.pollinated_on
      and was.pod == seen.value.pod
  }

  claim if succeeds {
    db.crosses.row(cross_id) is some(it) and is_outcome(it, seen.value, move)
  }

  claim if succeeds { db.crosses.differs_only_at(old db.crosses, cross_id) }

  // An offer is only made or accepted while the pollen suits the plant.
  claim if succeeds and move is :offer(_) | :agree {
    before is some(was) and can_go_ahead(old db, was, old tx.now)
  }

  // A correction, a removal and a batch after the first each take one from the day's allowance.
  spec sent_on = calendar.day_of(old tx.now)
  claim if succeeds and is_repeat(seen.value, move) {
    db.entries_sent(user.id, sent_on) == (old db).entries_sent(user.id, sent_on) + 1
  }

  // A server that refused everything would keep all the other rules.
  claim if before is some(was)
      and seen.value == crosses.terms_of(old db, cross_id, was)
      and is_due(old db, was, user.id, move, old tx.now) {
    succeeds
  }

  // From an up-to-date screen, the pollination is corrected just when it may be, and that's all
  // that changes.
  claim if move is :correct_pollination(day)
      and before is some(was)
      and seen.value == crosses.terms_of(old db, cross_id, was) {
    succeeds == may_correct(old db, was, user.id, day, sent_on)
      and if succeeds {
        db.crosses.row(cross_id) == Cross { ..was, pollinated_on: day }
      }
  }

  (id, today) = (seen.value.id, calendar.day_of(tx.now))
  (cross, side) = access.cross(db, user, id)
  seen.check_unchanged(crosses.terms_of(db, id, cross))
  dates = db.dates_of(cross)
  next = Cross { ..cross.after(side, move, today), dates }
  if stages.action_of(move) is some(action) and action.needs_suitable_pollen() {
    check_suitable(db.pollen_of(cross), db.plant_of(cross), today)
  }

  if move is :agree and cross.is_outdated_offer(dates) {
    fail calls.invalid("Your dates have changed since this offer, so it has to be made again.")
  }

  if not rules.moves_forward(cross, next) { allowance.spend_entry(edit db, user.id, today) }
  if next.portions() > cross.portions() { take_portion(edit db, cross) }
  if next.portions() < cross.portions() { return_portion(edit db, cross) }
  db.crosses.put(id, next)
  history.record(edit db, edit tx, user, id, :moved(move))
}

fn take_portion(edit db: State, cross: Cross) {
  // Pollen's type would stop the request if there were none left. This shows that it never has to.
  proved require db.pollen.row(cross.father.listing_id) is some(it)
    and it.promised < it.details.portions

  var pollen = db.pollen_of(cross)
  pollen.promised += 1
  db.pollen.put(cross.father.listing_id, pollen)
}

fn return_portion(edit db: State, cross: Cross) {
  var pollen = db.pollen_of(cross)
  pollen.promised -= 1
  db.pollen.put(cross.father.listing_id, pollen)
}

fn check_suitable(pollen: Pollen, plant: Plant, today: Date) {
  if matching.obstacle(pollen, plant, today) is some(it) { fail calls.invalid(it.message) }
}

// ## What the claims above mean
// These repeat the code on purpose, so that one slip can't change both.

// Whether the member owns one of two listings that suit each other, has seen them as they are, has
// no cross of them under way, and has some of the day's allowance left.
spec fn may_propose(db: State, user_id: Str, seen: Pairing, now: Moment) -> Bool {
  db.pollen.row(seen.pollen_id) is some(pollen)
    and db.plants.row(seen.plant_id) is some(plant)
    and (user_id == plant.grower_id or user_id == pollen.donor_id)
    and matching.is_suitable(pollen, plant, calendar.day_of(now))
    and seen == Pairing(seen.plant_id, plant, seen.pollen_id, pollen)
    and db.cross_under_way(seen.plant_id, seen.pollen_id) is none
    and db.entries_sent(user_id, calendar.day_of(now)) < rules.entries_per_day
}

spec fn names_its_parents(db: State, cross: Cross) -> Bool {
  db.plants.row(cross.mother.listing_id) is some(plant)
    and db.pollen.row(cross.father.listing_id) is some(pollen)
    and (cross.mother.kind_id, cross.mother.label) == (plant.kind_id, plant.details.label)
    and (cross.father.kind_id, cross.father.label) == (pollen.kind_id, pollen.details.label)
}

spec fn is_repeat(seen: Terms, move: Move) -> Bool {
  match move {
    :harvest(_) => seen.pod.harvested_on is not none
    :sow(_) => seen.pod.sown_on is not none
    :add_batch(_, _, _) => seen.stage is :counted(_)
    :correct_pollination(_) | :correct_batch(_, _) | :remove_batch(_) => true
    else => false
  }
}

spec fn can_go_ahead(db: State, cross: Cross, now: Moment) -> Bool {
  db.pollen.row(cross.father.listing_id) is some(pollen)
    and db.plants.row(cross.mother.listing_id) is some(plant)
    and matching.is_suitable(pollen, plant, calendar.day_of(now))
}

// Whether a cross is as someone would expect, who saw those terms and made that move.
spec fn is_outcome(cross: Cross, seen: Terms, move: Move) -> Bool {
  percent = if move is :offer(entered) { entered } else { seen.donor_percent }
  pod = match move {
    :harvest(day) => Pod { ..seen.pod, harvested_on: day }
    :sow(day) => Pod { ..seen.pod, sown_on: day }
    else => seen.pod
  }

  pollinated_on = match move {
    :pollinate(day) | :correct_pollination(day) => some(day)
    else => seen.pollinated_on
  }

  cross.donor_percent == percent
    and (cross.pollinated_on, cross.pod) == (pollinated_on, pod)
    and match move {
      :offer(_) => cross.stage is :offered(_)
        and cross.dates == Dates { opens: seen.opens, closes: seen.closes, use_by: seen.use_by }
      :agree => cross.stage is :agreed
      :drop => cross.stage is :dropped
      :call_off => cross.stage is :called_off
      :hand_over => cross.stage is :handed_over
      :pollinate(_) => cross.stage is :pollinated
      :correct_pollination(_) | :harvest(_) | :sow(_) => cross.stage == seen.stage
      :give_up => cross.stage is :failed
      :count(_) | :settle => false
      else =>
        cross.stage is :counted(batches) and is_batch_outcome(batches, seen.stage.batches(), move)
    }
}

spec fn is_batch_outcome(batches: Batches, seen: Batches, move: Move) -> Bool {
  batches.confirmed_through
      == (if move is :confirm_batch(number) { number } else { seen.confirmed_through })
    and batches.are_more_coming == match move {
      :add_batch(_, _, is_last) => not is_last
      :end_batches => false
      else => seen.are_more_coming
    }
    and match move {
      :add_batch(number, count, _) =>
        batches.counts == seen.counts + [some(count)] and number == batches.counts.size
      :correct_batch(number, count) => has_one_change(batches, seen, number, count)
      :remove_batch(number) => has_one_change(batches, seen, number, none)
      else => batches.counts == seen.counts
    }
}

spec fn has_one_change(batches: Batches, seen: Batches, number: Int, count: Seedlings?) -> Bool {
  batches.counts.size == seen.counts.size
    and 1 <= number <= seen.counts.size
    and every at, it in batches.counts {
      it == if at + 1 == number { count } else { seen.counts[at] }
    }
}

// Whether this is the next step from an offer to shared seedlings, or a way out before the
// hand-over, and it's that member's to take. A spent allowance doesn't stop these.
spec fn is_due(db: State, cross: Cross, user_id: Str, move: Move, now: Moment) -> Bool {
  is_grower = user_id == cross.mother.owner_id
  is_donor = user_id == cross.father.owner_id and not is_grower
  match (cross.stage, move) {
    (:offered(:grower), :agree) => is_donor
      and can_go_ahead(db, cross, now)
      and db.pollen.row(cross.father.listing_id)?.details.use_by == cross.dates?.use_by
    (:offered(:donor), :agree) => is_grower
      and can_go_ahead(db, cross, now)
      and db.plants.row(cross.mother.listing_id)?.details.opens == cross.dates?.opens
      and db.plants.row(cross.mother.listing_id)?.details.closes == cross.dates?.closes
    (:offered(_), :drop) | (:agreed, :call_off) => is_grower or is_donor
    (:agreed, :hand_over) => is_donor
    (:handed_over, :pollinate(day)) => is_grower and cross.began_on <= day <= calendar.day_of(now)
    (_, :harvest(day)) => is_grower
      and cross.pod.harvested_on is none
      and may_have_pod(cross, Pod { ..cross.pod, harvested_on: day }, calendar.day_of(now))
    (_, :sow(day)) => is_grower
      and cross.pod.sown_on is none
      and may_have_pod(cross, Pod { ..cross.pod, sown_on: day }, calendar.day_of(now))
    (:pollinated | :failed, :add_batch(number, _, _)) => is_grower and number == 1
    (:counted(batches), :end_batches) => is_grower and batches.are_more_coming
    (:counted(batches), :confirm_batch(number)) => is_donor
      and batches.confirmed_through < number <= batches.counts.size
      and batches.counts[number - 1] is not none
      and every at in batches.confirmed_through..number - 1 { batches.counts[at] is none }
    else => false
  }
}

spec fn may_correct(db: State, cross: Cross, user_id: Str, day: Date, today: Date) -> Bool {
  user_id == cross.mother.owner_id
    and cross.stage is :pollinated | :counted(_)
    and crosses.is_unfinished(cross.stage)
    and cross.pollinated_on is not none
    and cross.began_on <= day <= today
    and (if cross.pod.harvested_on is some(harvested) { day <= harvested })
    and (if cross.pod.sown_on is some(sown) { day <= sown })
    and db.entries_sent(user_id, today) < rules.entries_per_day
}

spec fn may_have_pod(cross: Cross, pod: Pod, today: Date) -> Bool {
  cross.stage is :pollinated | :counted(_)
    and crosses.is_unfinished(cross.stage)
    and rules.is_in_order(cross.pollinated_on, pod, today)
}
