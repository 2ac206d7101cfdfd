// The kinds, pollen and plants. None is ever removed, and a listing keeps its owner and its kind,
// since crosses refer to it. Staff can take it off the list, as they do when its owner leaves.
part of rules

pub fn check_listings(before: State, after: State, edit tx: Tx) {
  staff_keep_kinds = tx.keeps_rule(
    "only staff change the kinds, and none is removed",
    after.kinds.all_changes(before.kinds, (_, _, kind) => is_staff(tx) and kind is not none),
  )
  proved require staff_keep_kinds

  donor_keeps_pollen = tx.keeps_rule(
    "only its donor lists or edits pollen",
    after.pollen.all_changes(before.pollen, (_, was, new) => {
      may_change_pollen(was, new, tx.user_id, is_staff(tx))
    }),
  )
  proved require donor_keeps_pollen

  grower_keeps_plant = tx.keeps_rule(
    "only its grower posts or edits a plant",
    after.plants.all_changes(before.plants, (_, was, new) => {
      may_change_plant(was, new, tx.user_id, is_staff(tx))
    }),
  )
  proved require grower_keeps_plant
}

fn may_change_pollen(before: Pollen?, after: Pollen?, user_id: Str, is_staff: Bool) -> Bool {
  new = after else return false
  was = before else return new.donor_id == user_id
  if new.donor_id != was.donor_id or new.kind_id != was.kind_id { return false }
  if was.donor_id == user_id { return true }

  // A grower who agrees or calls off changes `promised`, which `State.invariants` looks after.
  new.details == was.details
    and (new.is_withdrawn == was.is_withdrawn or (is_staff and new.is_withdrawn))
}

fn may_change_plant(before: Plant?, after: Plant?, user_id: Str, is_staff: Bool) -> Bool {
  new = after else return false
  was = before else return new.grower_id == user_id
  if new.grower_id != was.grower_id or new.kind_id != was.kind_id { return false }
  was.grower_id == user_id or (is_staff and new.is_withdrawn and new.details == was.details)
}
