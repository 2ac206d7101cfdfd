// The flowering and use-by dates that a cross takes from its listings.
part of rules

pub fn check_dates(before: State, after: State, edit tx: Tx, is_upgrade: Bool) {
  today = calendar.day_of(tx.now)

  pollen_will_last = tx.keeps_rule(
    "nobody agrees on pollen that won't last",
    all_crosses(before, after, (was, new) => is_agreed_in_time(after, was, new, today)),
  )
  proved require pollen_will_last

  maker_saw_dates = tx.keeps_rule(
    "an offer is for the dates that its maker saw",
    all_crosses(before, after, (was, new) => {
      is_offered_for_listed_dates(before, new)
        and is_agreed_for_offered_dates(after, was, new, tx.user_id)
    }),
  )
  proved require maker_saw_dates

  // An upgrade gives such a cross the dates that it never saved.
  past_dates_stay = tx.keeps_rule(
    "a cross that's pollinated or has ended keeps its dates",
    is_upgrade or all_crosses(before, after, (was, new) => keeps_its_dates(before, was, new)),
  )
  proved require past_dates_stay
}

// This doesn't call `State.listed_dates`, or a slip there would change the rules with the code.
fn dates_as_listed(db: State, cross: Cross) -> Dates? {
  plant = try db.plants.get(cross.mother.listing_id)
  pollen = try db.pollen.get(cross.father.listing_id)
  Dates { opens: plant.details.opens, closes: plant.details.closes, use_by: pollen.details.use_by }
}

pub fn is_agreed_in_time(db: State, before: Cross?, after: Cross?, today: Date) -> Bool {
  new = after else return true
  if not needs_agreement(before, new) { return true }
  plant = db.plants.get(new.mother.listing_id) else return false
  pollen = db.pollen.get(new.father.listing_id) else return false
  pollen.details.use_by >= plant.details.opens and pollen.details.use_by >= today
}

fn is_offered_for_listed_dates(db: State, after: Cross?) -> Bool {
  new = after else return true
  new.stage is not :offered(_) or new.dates == dates_as_listed(db, new)
}

// Whoever made the offer knows of their own edits, so only the accepting person's dates count.
fn is_agreed_for_offered_dates(db: State, before: Cross?, after: Cross?, user_id: Str) -> Bool {
  new = after else return true
  if not needs_agreement(before, new) { return true }
  offered = before?.dates else return false
  listed = dates_as_listed(db, new) else return false
  if user_id == new.mother.owner_id {
    listed.opens == offered.opens and listed.closes == offered.closes
  } else {
    listed.use_by == offered.use_by
  }
}

// A cross takes its listings' dates as it's pollinated, or as it ends without that.
fn keeps_its_dates(db: State, before: Cross?, after: Cross?) -> Bool {
  (some(was), some(new)) = (before, after) else return true
  match (was.stage, new.stage) {
    (_, :offered(_) | :agreed | :handed_over) => true
    (:offered(_) | :agreed | :handed_over, _) => new.dates == dates_as_listed(db, was)
    else => new.dates == was.dates
  }
}
