// Which pollen suits which plant, and the order that it's suggested in.
import time { Date }
import ./listings { Plant, Pollen }

// Why some pollen can't be promised to a plant.
pub table Obstacle | message: Str {
  same_owner       | "You can't arrange a cross with yourself."
  plant_withdrawn  | "The plant has been taken off the list."
  flower_over      | "The plant has finished flowering."
  pollen_withdrawn | "The pollen has been taken off the list."
  not_wanted       | "The grower isn't looking for this kind of pollen."
  expired          | "The pollen is past its use-by date."
  expires_too_soon | "The pollen expires before the flower opens."
  all_promised     | "The last portion of this pollen has been promised."
}

// The rule as NOTES.md gives it. Only claims use this.
pub spec fn is_suitable(pollen: Pollen, plant: Plant, today: Date) -> Bool {
  pollen.donor_id != plant.grower_id
    and not (pollen.is_withdrawn or plant.is_withdrawn)
    and plant.details.wanted.has(pollen.kind_id)
    and pollen.promised < pollen.details.portions
    and plant.details.opens <= pollen.details.use_by
    and today <= pollen.details.use_by
    and today <= plant.details.closes
}

// Returns none if the pollen suits the plant.
pub fn obstacle(pollen: Pollen, plant: Plant, today: Date) -> Obstacle? {
  claim (result is none) == is_suitable(pollen, plant, today)

  if pollen.donor_id == plant.grower_id { return :same_owner }
  if plant.is_withdrawn { return :plant_withdrawn }
  if pollen.is_withdrawn { return :pollen_withdrawn }
  if not plant.details.wanted.has(pollen.kind_id) { return :not_wanted }
  if pollen.portions_left() == 0 { return :all_promised }
  timing_obstacle(pollen, plant, today)
}

pub fn timing_obstacle(pollen: Pollen, plant: Plant, today: Date) -> Obstacle? {
  if plant.details.closes < today { return :flower_over }
  if pollen.details.use_by < today { return :expired }
  if pollen.details.use_by < plant.details.opens { return :expires_too_soon }
  none
}

// Takes pollen by its id, and returns what suits the plant. Any that expires on the same day stays
// in the order that it came in.
pub fn suggest(stock: [(Text, Pollen)], plant: Plant, today: Date) -> List<(Text, Pollen)> {
  claim is_permutation(result, stock.filter(it => is_suitable(it.1, plant, today)))
  claim result.size == stock.count(it => is_suitable(it.1, plant, today))
  claim every i in 1..result.size { result[i - 1].1.details.use_by <= result[i].1.details.use_by }

  // Nobody crosses the island for pollen that they can't use.
  claim every it in result { has_day_to_pollinate(it.1, plant, today) }

  var suitable = stock.filter(it => obstacle(it.1, plant, today) is none)
  suitable.sort_by(it => it.1.details.use_by)
  suitable
}

// Whether a day is still to come on which the flower is open and the pollen is good.
spec fn has_day_to_pollinate(pollen: Pollen, plant: Plant, today: Date) -> Bool {
  first_chance = if today < plant.details.opens { plant.details.opens } else { today }
  first_chance <= plant.details.closes and first_chance <= pollen.details.use_by
}
