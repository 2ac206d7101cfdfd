// The batches of seedlings. pod.stet has the rule that only the grower records them.
part of rules

pub fn check_batches(before: State, after: State, edit tx: Tx) {
  confirmed_is_final = tx.keeps_rule(
    "a confirmed batch never changes",
    all_crosses(before, after, keeps_confirmed_batches),
  )
  proved require confirmed_is_final

  donor_confirms_in_order = tx.keeps_rule(
    "only the donor confirms batches, oldest first",
    all_crosses(before, after, (was, new) => is_confirmed_by_donor(was, new, tx.user_id)),
  )
  proved require donor_confirms_in_order

  numbers_are_used_once = tx.keeps_rule(
    "a batch's number is never reused",
    all_crosses(before, after, keeps_batch_numbers),
  )
  proved require numbers_are_used_once

  only_a_batch_reopens = tx.keeps_rule(
    "only a late batch reopens a cross",
    all_crosses(before, after, reopens_only_for_a_batch),
  )
  proved require only_a_batch_reopens
}

fn batches_of(cross: Cross?) -> Batches {
  if cross?.stage is some(:counted(batches)) { batches } else { Batches {} }
}

// A batch's parts depend on the batches before it, so those are fixed along with it.
pub fn keeps_confirmed_batches(before: Cross?, after: Cross?) -> Bool {
  (was, new) = (batches_of(before), batches_of(after))
  new.confirmed_through >= was.confirmed_through
    and every at in 0..was.confirmed_through { new.counts[at] == was.counts[at] }
}

// What that's for: with the shares fixed too, no change alters how a confirmed batch is divided.
pub proof fn confirmed_parts_stay(was: Cross, new: Cross) {
  require keeps_confirmed_batches(was, new) and keeps_agreed_shares(was, new)

  spec before = was.stage.batches().divided(was.donor_percent)
  spec after = new.stage.batches().divided(new.donor_percent)
  claim every at, batch in before {
    if batch.status is :confirmed { after.get(at) == batch }
  }
}

// The donor confirms one batch at a time, as it stands, and passes over only those that were
// removed.
fn is_confirmed_by_donor(before: Cross?, after: Cross?, user_id: Str) -> Bool {
  (was, new) = (batches_of(before), batches_of(after))
  if new.confirmed_through <= was.confirmed_through { return true }
  after?.father.owner_id == user_id
    and new.counts == was.counts
    and every at in was.confirmed_through..new.confirmed_through {
      (new.counts[at] is not none) == (at + 1 == new.confirmed_through)
    }
}

// A batch keeps its number, and one that was removed stays so.
fn keeps_batch_numbers(before: Cross?, after: Cross?) -> Bool {
  (was, new) = (batches_of(before), batches_of(after))
  new.counts.size >= was.counts.size
    and every at, count in was.counts { count is not none or new.counts[at] is none }
}

// Nothing but a further batch reopens a cross, or takes back that no more are coming.
fn reopens_only_for_a_batch(before: Cross?, after: Cross?) -> Bool {
  (some(was), some(new)) = (before, after) else return true
  if batches_of(after).counts.size > batches_of(before).counts.size { return true }
  (new.stage.is_finished() or not was.stage.is_finished())
    and (batches_of(before).are_more_coming or not batches_of(after).are_more_coming)
}
