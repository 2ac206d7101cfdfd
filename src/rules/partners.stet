// Whose a cross is.
part of rules

pub fn check_partners(before: State, after: State, edit tx: Tx, is_upgrade: Bool) {
  // An upgrade is made by neither of them.
  only_partners_change = tx.keeps_rule(
    "only its two people change a cross",
    is_upgrade or all_crosses(before, after, (was, new) => may_change_cross(was, new, tx.user_id)),
  )
  proved require only_partners_change

  partners_own_parents = tx.keeps_rule(
    "a cross is between its listings' owners",
    all_crosses(before, after, (was, new) => {
      was is not none or (new is some(cross) and has_real_parents(after, cross))
    }),
  )
  proved require partners_own_parents

  only_partners_add_lines = tx.keeps_rule(
    "only its two people add to a cross's history",
    after.history.all_changes(before.history, (key, was, new) => {
      was is none
        and new?.owner == key.0
        and after.crosses.get(key.0)?.side_of(tx.user_id) is not none
    }),
  )
  proved require only_partners_add_lines
}

// A cross is never removed, and keeps its two people and its two parents.
fn may_change_cross(before: Cross?, after: Cross?, user_id: Str) -> Bool {
  new = after else return false
  if before is some(was) and (new.mother != was.mother or new.father != was.father) { return false }
  user_id == new.mother.owner_id or user_id == new.father.owner_id
}

fn has_real_parents(db: State, cross: Cross) -> Bool {
  plant = db.plants.get(cross.mother.listing_id) else return false
  pollen = db.pollen.get(cross.father.listing_id) else return false
  plant.grower_id == cross.mother.owner_id
    and pollen.donor_id == cross.father.owner_id
    and plant.grower_id != pollen.donor_id
}
