// The pollination and the pod, and who records what comes of them.
part of rules

pub fn check_pod(before: State, after: State, edit tx: Tx, is_upgrade: Bool) {
  today = calendar.day_of(tx.now)

  // An upgrade edits a pollinated or failed cross without being its grower.
  grower_records = tx.keeps_rule(
    "only the grower records what comes of the pollen",
    is_upgrade or all_crosses(before, after, (was, new) => is_growers_record(was, new, tx.user_id)),
  )
  proved require grower_records

  pod_is_in_order = tx.keeps_rule(
    "a pod's dates are in order, on an unfinished cross",
    all_crosses(before, after, (was, new) => has_pod_in_order(was, new, today)),
  )
  proved require pod_is_in_order

  corrections_are_fair = tx.keeps_rule(
    "a pollination's day is only corrected alone, and in order",
    all_crosses(before, after, (was, new) => is_fair_correction(was, new, today)),
  )
  proved require corrections_are_fair
}

// After the hand-over, all that the donor may do is confirm batches.
fn is_growers_record(before: Cross?, after: Cross?, user_id: Str) -> Bool {
  new = after else return true
  if user_id == new.mother.owner_id { return true }
  new.pollinated_on == before?.pollinated_on
    and new.pod == (before?.pod else Pod {})
    and match new.stage {
      :pollinated | :failed => false
      :counted(batches) => before?.stage is some(:counted(was))
        and batches.counts == was.counts
        and batches.are_more_coming == was.are_more_coming
      else => true
    }
}

fn has_pod_in_order(before: Cross?, after: Cross?, today: Date) -> Bool {
  new = after else return true
  if new.pod == (before?.pod else Pod {}) { return true }
  before is some(was)
    and not was.stage.is_finished()
    and is_in_order(new.pollinated_on, new.pod, today)
}

// A day that was skipped is taken to be the one before it.
pub fn is_in_order(pollinated_on: Date?, pod: Pod, today: Date) -> Bool {
  pollinated = pollinated_on else return false
  harvested = pod.harvested_on else pollinated
  pollinated <= harvested <= (pod.sown_on else harvested) <= today
}

// Once the time to record a pollination has passed, its day only changes by a correction.
fn is_fair_correction(before: Cross?, after: Cross?, today: Date) -> Bool {
  (some(was), some(new)) = (before, after) else return true
  if was.stage is :offered(_) | :agreed | :handed_over { return true }
  if new.pollinated_on == was.pollinated_on { return true }
  day = new.pollinated_on else return false
  was.pollinated_on is not none
    and not was.stage.is_finished()
    and was.began_on <= day <= today
    and day <= (was.pod.harvested_on else day)
    and day <= (was.pod.sown_on else day)
    and new == Cross { ..was, pollinated_on: day }
}

// What those are for: whichever day is corrected, no pod is cut before its flower was pollinated.
pub proof fn days_stay_in_order(was: Cross, new: Cross, today: Date) {
  require is_fair_correction(was, new, today) and has_pod_in_order(was, new, today)
  require was.stage is :pollinated | :failed | :counted(_)
  require is_in_order(was.pollinated_on, was.pod, today)

  claim is_in_order(new.pollinated_on, new.pod, today)
}
