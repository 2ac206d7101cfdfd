// Anyone can join, other people are sent what they add, and it's never erased. These limits are far
// more than a grower needs, and give staff time to disable an account that's swamping people's
// screens.
part of rules

// A member may have this many plants, and as many lots of pollen. Disabling them edits every one,
// so those have to fit in one change.
pub const most_listings = 2_000
pub const most_wanted = 100
pub const entries_per_day = 200

pub fn check_allowances(before: State, after: State, edit tx: Tx) {
  listings_are_limited = tx.keeps_rule(
    "nobody lists more than their allowance",
    has_room_for_listings(before, after, tx.user_id)
      and after.plants.all_changes(before.plants, (_, was, new) => wants_few_enough(was, new)),
  )
  proved require listings_are_limited

  entries_are_limited = tx.keeps_rule(
    "nobody sends more in a day than their allowance",
    after.tallies.all_changes(before.tallies, (id, _, _) => id == tx.user_id)
      and is_within_allowance(before, after, tx.user_id, calendar.day_of(tx.now)),
  )
  proved require entries_are_limited
}

// Other rules see that a new listing is the user's own. Whatever was saved before there were limits
// may stay.
fn has_room_for_listings(before: State, after: State, user_id: Str) -> Bool {
  new_lots = after.pollen.size() - before.pollen.size()
  new_plants = after.plants.size() - before.plants.size()
  (new_lots == 0 or new_lots <= most_listings - before.pollen.count_by(it => it.donor, user_id))
    and (new_plants == 0
      or new_plants <= most_listings - before.plants.count_by(it => it.grower, user_id))
}

fn wants_few_enough(before: Plant?, after: Plant?) -> Bool {
  new = after else return true
  new.details.wanted.size <= max(most_wanted, before?.details.wanted.size else 0)
}

// Each entry goes on its author's tally, and so does a new cross that has none. A cross can only
// move forward a few times, and twice more for each batch, so the entry that records that is free.
fn is_within_allowance(before: State, after: State, user_id: Str, today: Date) -> Bool {
  is_step = after.history.all_changes(before.history, (key, _, _) => {
    moves_forward(before.crosses.get(key.0), after.crosses.get(key.0))
  })

  entries = after.history.size() - before.history.size() - (if is_step { 1 } else { 0 })
  crosses = after.crosses.size() - before.crosses.size()
  (was, new) = (before.entries_sent(user_id, today), after.entries_sent(user_id, today))
  new - was >= max(0, max(entries, crosses)) and (new == was or new <= entries_per_day)
}
