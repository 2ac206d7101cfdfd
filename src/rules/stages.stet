// The order of a cross's stages.
part of rules

pub fn check_stages(before: State, after: State, edit tx: Tx, is_upgrade: Bool) {
  // An upgrade gives dates even to a cross that has ended.
  ended_stays_ended = tx.keeps_rule(
    "a cross that has ended stays as it is",
    is_upgrade or all_crosses(before, after, stays_ended),
  )
  proved require ended_stays_ended

  stages_go_forward = tx.keeps_rule(
    "a cross never goes back to an earlier stage",
    all_crosses(before, after, never_goes_back),
  )
  proved require stages_go_forward
}

// To try again, the two start a new cross.
fn stays_ended(before: Cross?, after: Cross?) -> Bool {
  before?.stage is not some(:dropped | :called_off) or after == before
}

fn never_goes_back(before: Cross?, after: Cross?) -> Bool {
  (some(was), some(new)) = (before, after) else return true
  progress(new.stage) >= progress(was.stage)
    and (was.pod.harvested_on is none or new.pod.harvested_on is not none)
    and (was.pod.sown_on is none or new.pod.sown_on is not none)
}

// Whether a change takes a step for the first time, and doesn't just add a further batch or correct
// something.
pub fn moves_forward(before: Cross?, after: Cross?) -> Bool {
  (some(was), some(new)) = (before, after) else return false
  progress(new.stage) > progress(was.stage)
    or (was.pod.harvested_on is none and new.pod.harvested_on is not none)
    or (was.pod.sown_on is none and new.pod.sown_on is not none)
    or batches_of(after).confirmed_through > batches_of(before).confirmed_through
    or (batches_of(before).are_more_coming
      and not batches_of(after).are_more_coming
      and batches_of(after).counts.size == batches_of(before).counts.size)
}

table progress(stage: Stage) -> Int {
  :offered(_)                 => 0
  :dropped or :agreed         => 1
  :called_off or :handed_over => 2
  :pollinated                 => 3
  :failed                     => 4
  :counted(_)                 => 5
}
