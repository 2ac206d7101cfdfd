// What members list: pollen that they've saved, and plants that are about to flower.
import time { Date }

// A form shows the message that follows each `where`.
pub type Label = Text where it.char_count() <= 60, "Keep this to 60 characters."
pub type Notes = Text where it.char_count() <= 600, "Keep the notes to 600 characters."
pub type Portions = Int where 1 <= it <= 999, "Enter a number from 1 to 999."

pub type Storage = fridge | freezer | room

// What a donor may edit. `label` is their own name for the plant that it came from, and `area` is
// where it can be collected.
pub data PollenDetails {
  label: Label = "",
  portions: Portions = 1,
  use_by: Date,
  storage: Storage = :fridge,
  area: Label = "",
  notes: Notes = "",
}

// `promised` counts the portions that agreed crosses have taken.
pub data Pollen {
  donor_id: Text,
  kind_id: Text,
  details: PollenDetails,
  promised: Size = 0,
  is_withdrawn: Bool = false,
} where promised <= details.portions

pub fn Pollen.portions_left(self) -> Int { @details.portions - @promised }

pub fn Pollen.is_available(self, today: Date) -> Bool {
  not @is_withdrawn and @details.use_by >= today and @portions_left() > 0
}

// What a grower may edit. The flower is expected from `opens` through `closes`, and `wanted` has
// the ids of the kinds that they'd cross it with.
pub data PlantDetails {
  label: Label = "",
  opens: Date,
  closes: Date,
  wanted: List<Text> = [],
  notes: Notes = "",
}

pub data Plant { grower_id: Text, kind_id: Text, details: PlantDetails, is_withdrawn: Bool = false }
  where details.opens <= details.closes

pub fn Plant.is_looking(self, today: Date) -> Bool {
  not @is_withdrawn and @details.closes >= today
}
