// How a saved row may change. `State.rules` asks these about each row that a change has touched. A
// row is none before it's added, and after it's removed.
import ./listings { Plant, Pollen }

// A listing is never removed, and keeps its owner and its kind, since crosses refer to it.
pub fn may_change_pollen(before: Pollen?, after: Pollen?, user_id: Str) -> Bool {
  new = after else return false
  was = before else return new.donor_id == user_id
  new.donor_id == was.donor_id and new.kind_id == was.kind_id and was.donor_id == user_id
}

pub fn may_change_plant(before: Plant?, after: Plant?, user_id: Str) -> Bool {
  new = after else return false
  was = before else return new.grower_id == user_id
  new.grower_id == was.grower_id and new.kind_id == was.kind_id and was.grower_id == user_id
}
