// How a saved row may change. `State.rules` asks these about each row that a change has touched. A
// row is none before it's added, and after it's removed.
import time { Date }
import ./batches { Batches }
import ./listings { Plant, Pollen }
import ./stages { Cross, Dates, Pod, Stage }
import ./state { State }

// ## Listings
// A listing is never removed, and keeps its owner and its kind, since crosses refer to it. Staff
// can take it off the list, as they do when its owner leaves.

pub fn may_change_pollen(before: Pollen?, after: Pollen?, user_id: Str, is_staff: Bool) -> Bool {
  new = after else return false
  was = before else return new.donor_id == user_id
  if new.donor_id != was.donor_id or new.kind_id != was.kind_id { return false }
  if was.donor_id == user_id { return true }

  // A grower who agrees or calls off changes `promised`, which `State.invariants` looks after.
  new.details == was.details
    and (new.is_withdrawn == was.is_withdrawn or (is_staff and new.is_withdrawn))
}

pub fn may_change_plant(before: Plant?, after: Plant?, user_id: Str, is_staff: Bool) -> Bool {
  new = after else return false
  was = before else return new.grower_id == user_id
  if new.grower_id != was.grower_id or new.kind_id != was.kind_id { return false }
  was.grower_id == user_id or (is_staff and new.is_withdrawn and new.details == was.details)
}

// ## Crosses

// A cross is never removed, and keeps its two people and its two parents.
pub fn may_change_cross(before: Cross?, after: Cross?, user_id: Str) -> Bool {
  new = after else return false
  if before is some(was) and (new.mother != was.mother or new.father != was.father) { return false }
  user_id == new.mother.owner_id or user_id == new.father.owner_id
}

pub fn has_real_parents(db: State, cross: Cross) -> Bool {
  plant = db.plants.get(cross.mother.listing_id) else return false
  pollen = db.pollen.get(cross.father.listing_id) else return false
  plant.grower_id == cross.mother.owner_id
    and pollen.donor_id == cross.father.owner_id
    and plant.grower_id != pollen.donor_id
}

// An offer is in the name of whoever made it, and only the other person can accept it, as it is.
pub fn has_consent(before: Cross?, after: Cross?, user_id: Str) -> Bool {
  new = after else return true
  if new.stage is :offered(by) { return new.side_of(user_id) == some(by) }
  was = before else return false
  if not needs_agreement(was, new) { return true }
  was.stage is :offered(by)
    and was.side_of(user_id) is some(side)
    and side != by
    and new.stage is :agreed
    and new.donor_percent == was.donor_percent
}

// Whether a change fixes the shares or takes a portion. An agreement that was called off doesn't
// cover taking one again.
fn needs_agreement(before: Cross?, after: Cross) -> Bool {
  was = before else return after.stage.was_agreed()
  (after.stage.was_agreed() and not was.stage.was_agreed()) or after.portions() > was.portions()
}

// Going back to an offer would be a way round this, so that's refused too.
pub fn keeps_agreed_shares(before: Cross?, after: Cross?) -> Bool {
  was = before else return true
  if not was.stage.was_agreed() { return true }
  after is some(new) and new.stage.was_agreed() and new.donor_percent == was.donor_percent
}

// Its portion would otherwise go back into stock, to be promised a second time.
pub fn stays_handed_over(before: Cross?, after: Cross?) -> Bool {
  was = before else return true
  not was.stage.was_handed_over() or (after is some(new) and new.stage.was_handed_over())
}

// A portion is used for good at any stage from the hand-over on, however the cross gets there.
pub fn is_given_by_donor(before: Cross?, after: Cross?, user_id: Str) -> Bool {
  new = after else return true
  if before is some(was) and was.stage.was_handed_over() { return true }
  not new.stage.was_handed_over() or (user_id == new.father.owner_id and new.stage is :handed_over)
}

pub fn is_agreed_in_time(db: State, before: Cross?, after: Cross?, today: Date) -> Bool {
  new = after else return true
  if not needs_agreement(before, new) { return true }
  plant = db.plants.get(new.mother.listing_id) else return false
  pollen = db.pollen.get(new.father.listing_id) else return false
  pollen.details.use_by >= plant.details.opens and pollen.details.use_by >= today
}

// To try again, the two start a new cross.
pub fn stays_ended(before: Cross?, after: Cross?) -> Bool {
  before?.stage is not some(:dropped | :called_off) or after == before
}

pub fn never_goes_back(before: Cross?, after: Cross?) -> Bool {
  (some(was), some(new)) = (before, after) else return true
  progress(new.stage) >= progress(was.stage)
    and (was.pod.harvested_on is none or new.pod.harvested_on is not none)
    and (was.pod.sown_on is none or new.pod.sown_on is not none)
}

// Whether a change takes a step for the first time, and doesn't just add a further batch or correct
// something.
pub fn moves_forward(before: Cross?, after: Cross?) -> Bool {
  (some(was), some(new)) = (before, after) else return false
  progress(new.stage) > progress(was.stage)
    or (was.pod.harvested_on is none and new.pod.harvested_on is not none)
    or (was.pod.sown_on is none and new.pod.sown_on is not none)
    or batches_of(after).confirmed_through > batches_of(before).confirmed_through
    or (batches_of(before).are_more_coming
      and not batches_of(after).are_more_coming
      and batches_of(after).counts.size == batches_of(before).counts.size)
}

table progress(stage: Stage) -> Int {
  :offered(_)                 => 0
  :dropped or :agreed         => 1
  :called_off or :handed_over => 2
  :pollinated                 => 3
  :failed                     => 4
  :counted(_)                 => 5
}

// After the hand-over, all that the donor may do is confirm batches.
pub fn is_growers_record(before: Cross?, after: Cross?, user_id: Str) -> Bool {
  new = after else return true
  if user_id == new.mother.owner_id { return true }
  new.pollinated_on == before?.pollinated_on
    and new.pod == (before?.pod else Pod {})
    and match new.stage {
      :pollinated | :failed => false
      :counted(batches) => before?.stage is some(:counted(was))
        and batches.counts == was.counts
        and batches.are_more_coming == was.are_more_coming
      else => true
    }
}

// ## The pollination and the pod

// Once the time to record a pollination has passed, its day only changes by a correction.
pub fn is_fair_correction(before: Cross?, after: Cross?, today: Date) -> Bool {
  (some(was), some(new)) = (before, after) else return true
  if was.stage is :offered(_) | :agreed | :handed_over { return true }
  if new.pollinated_on == was.pollinated_on { return true }
  day = new.pollinated_on else return false
  was.pollinated_on is not none
    and not was.stage.is_finished()
    and was.began_on <= day <= today
    and day <= (was.pod.harvested_on else day)
    and day <= (was.pod.sown_on else day)
    and new == Cross { ..was, pollinated_on: day }
}

pub fn has_pod_in_order(before: Cross?, after: Cross?, today: Date) -> Bool {
  new = after else return true
  if new.pod == (before?.pod else Pod {}) { return true }
  before is some(was)
    and not was.stage.is_finished()
    and is_in_order(new.pollinated_on, new.pod, today)
}

// A day that was skipped is taken to be the one before it.
pub fn is_in_order(pollinated_on: Date?, pod: Pod, today: Date) -> Bool {
  pollinated = pollinated_on else return false
  harvested = pod.harvested_on else pollinated
  pollinated <= harvested <= (pod.sown_on else harvested) <= today
}

// What those are for: whichever day is corrected, no pod is cut before its flower was pollinated.
pub proof fn days_stay_in_order(was: Cross, new: Cross, today: Date) {
  require is_fair_correction(was, new, today) and has_pod_in_order(was, new, today)
  require was.stage is :pollinated | :failed | :counted(_)
  require is_in_order(was.pollinated_on, was.pod, today)

  claim is_in_order(new.pollinated_on, new.pod, today)
}

// ## Batches

fn batches_of(cross: Cross?) -> Batches {
  if cross?.stage is some(:counted(batches)) { batches } else { Batches {} }
}

// A batch's parts depend on the batches before it, so those are fixed along with it.
pub fn keeps_confirmed_batches(before: Cross?, after: Cross?) -> Bool {
  (was, new) = (batches_of(before), batches_of(after))
  new.confirmed_through >= was.confirmed_through
    and every at in 0..was.confirmed_through { new.counts[at] == was.counts[at] }
}

// What that's for: with the shares fixed too, no change alters how a confirmed batch is divided.
pub proof fn confirmed_parts_stay(was: Cross, new: Cross) {
  require keeps_confirmed_batches(was, new) and keeps_agreed_shares(was, new)

  spec before = was.stage.batches().divided(was.donor_percent)
  spec after = new.stage.batches().divided(new.donor_percent)
  claim every at, batch in before {
    if batch.status is :confirmed { after.get(at) == batch }
  }
}

// The donor confirms one batch at a time, as it stands, and passes over only those that were
// removed.
pub fn is_confirmed_by_donor(before: Cross?, after: Cross?, user_id: Str) -> Bool {
  (was, new) = (batches_of(before), batches_of(after))
  if new.confirmed_through <= was.confirmed_through { return true }
  after?.father.owner_id == user_id
    and new.counts == was.counts
    and every at in was.confirmed_through..new.confirmed_through {
      (new.counts[at] is not none) == (at + 1 == new.confirmed_through)
    }
}

// A batch keeps its number, and one that was removed stays so.
pub fn keeps_batch_numbers(before: Cross?, after: Cross?) -> Bool {
  (was, new) = (batches_of(before), batches_of(after))
  new.counts.size >= was.counts.size
    and every at, count in was.counts { count is not none or new.counts[at] is none }
}

// Nothing but a further batch reopens a cross, or takes back that no more are coming.
pub fn reopens_only_for_a_batch(before: Cross?, after: Cross?) -> Bool {
  (some(was), some(new)) = (before, after) else return true
  if batches_of(after).counts.size > batches_of(before).counts.size { return true }
  (new.stage.is_finished() or not was.stage.is_finished())
    and (batches_of(before).are_more_coming or not batches_of(after).are_more_coming)
}

// ## A cross's dates

// This doesn't call `State.listed_dates`, or a slip there would change the rules with the code.
fn dates_as_listed(db: State, cross: Cross) -> Dates? {
  plant = try db.plants.get(cross.mother.listing_id)
  pollen = try db.pollen.get(cross.father.listing_id)
  Dates { opens: plant.details.opens, closes: plant.details.closes, use_by: pollen.details.use_by }
}

pub fn is_offered_for_listed_dates(db: State, after: Cross?) -> Bool {
  new = after else return true
  new.stage is not :offered(_) or new.dates == dates_as_listed(db, new)
}

// Whoever made the offer knows of their own edits, so only the accepting person's dates count.
pub fn is_agreed_for_offered_dates(db: State, before: Cross?, after: Cross?, user_id: Str) -> Bool {
  new = after else return true
  if not needs_agreement(before, new) { return true }
  offered = before?.dates else return false
  listed = dates_as_listed(db, new) else return false
  if user_id == new.mother.owner_id {
    listed.opens == offered.opens and listed.closes == offered.closes
  } else {
    listed.use_by == offered.use_by
  }
}

// A cross takes its listings' dates as it's pollinated, or as it ends without that.
pub fn keeps_its_dates(db: State, before: Cross?, after: Cross?) -> Bool {
  (some(was), some(new)) = (before, after) else return true
  match (was.stage, new.stage) {
    (_, :offered(_) | :agreed | :handed_over) => true
    (:offered(_) | :agreed | :handed_over, _) => new.dates == dates_as_listed(db, was)
    else => new.dates == was.dates
  }
}

// Whether a cross that had no dates is given those of its listings, and is otherwise left alone.
pub fn only_gains_its_dates(db: State, before: Cross?, after: Cross?) -> Bool {
  was = before else return false
  was.dates is none and after == Cross { ..was, dates: dates_as_listed(db, was) }
}

// ## News

pub spec fn has_news_of(db: State, member_id: Str, cross_id: Str) -> Bool {
  db.digests.row(member_id) is some(digest) and digest.news.has(:cross(cross_id))
}

// If a member's change leaves their agreed pollen expiring before the flower opens, and it didn't
// before, the other person has that cross among their news.
pub spec fn tells_of_lost_chance(before: State, after: State, id: Str, user_id: Str) -> Bool {
  cross = after.crosses.row(id) else return true
  side = cross.side_of(user_id) else return true
  (some(was), some(new)) =
    (dates_as_listed(before, cross), dates_as_listed(after, cross)) else return true
  if cross.stage is :agreed | :handed_over and was.opens <= was.use_by and new.use_by < new.opens {
    has_news_of(after, cross.partner_of(side), id)
  }
}

// Nobody is given news of a cross that they aren't in.
pub spec fn tells_only_the_two(before: State, after: State) -> Bool {
  every member_id: Text {
    every id: Text {
      if has_news_of(after, member_id, id) and not has_news_of(before, member_id, id) {
        after.crosses.row(id)?.side_of(member_id) is not none
      }
    }
  }
}

// ## Allowances
// Anyone can join, other people are sent what they add, and it's never erased. These are far more
// than a grower needs, and give staff time to disable an account that's swamping people's screens.

// A member may have this many plants, and as many lots of pollen. Disabling them edits every one,
// so those have to fit in one change.
pub const most_listings = 2_000
pub const most_wanted = 100
pub const entries_per_day = 200

// Other rules see that a new listing is the user's own. Whatever was saved before there were limits
// may stay.
pub fn has_room_for_listings(before: State, after: State, user_id: Str) -> Bool {
  new_lots = after.pollen.size() - before.pollen.size()
  new_plants = after.plants.size() - before.plants.size()
  (new_lots == 0 or new_lots <= most_listings - before.pollen.count_by(it => it.donor, user_id))
    and (new_plants == 0
      or new_plants <= most_listings - before.plants.count_by(it => it.grower, user_id))
}

pub fn wants_few_enough(before: Plant?, after: Plant?) -> Bool {
  new = after else return true
  new.details.wanted.size <= max(most_wanted, before?.details.wanted.size else 0)
}

// Each entry goes on its author's tally, and so does a new cross that has none. A cross can only
// move forward a few times, and twice more for each batch, so the entry that records that is free.
pub fn is_within_allowance(before: State, after: State, user_id: Str, today: Date) -> Bool {
  is_step = after.history.all_changes(before.history, (key, _, _) => {
    moves_forward(before.crosses.get(key.0), after.crosses.get(key.0))
  })

  entries = after.history.size() - before.history.size() - (if is_step { 1 } else { 0 })
  crosses = after.crosses.size() - before.crosses.size()
  (was, new) = (before.entries_sent(user_id, today), after.entries_sent(user_id, today))
  new - was >= max(0, max(entries, crosses)) and (new == was or new <= entries_per_day)
}
