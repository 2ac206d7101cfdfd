// The donors that are suggested for a member's plants, and the plants that could use their pollen.
import time { Date }
import server/backend { Now, User }
import ../share/calendar
import ./access
import ./listings { Plant, Pollen }
import ./matching
import ./plants { ListedPlant }
import ./pollen { ListedPollen }
import ./state { State }

// What a first offer depends on. The offer is refused if any of it has changed since it was shown.
pub data Pairing {
  plant_id: Text,
  pollen_id: Text,
  mother_label: Text,
  father_label: Text,
  opens: Date,
  closes: Date,
  use_by: Date,
}

pub fn Pairing.new(plant_id: Str, plant: Plant, pollen_id: Str, saved: Pollen) -> Pairing {
  Pairing {
    plant_id,
    pollen_id,
    mother_label: plant.details.label,
    father_label: saved.details.label,
    opens: plant.details.opens,
    closes: plant.details.closes,
    use_by: saved.details.use_by,
  }
}

// `cross_id` is there if these two already have a cross under way.
pub data Suggestion { pairing: Pairing, pollen: ListedPollen, plant: ListedPlant, cross_id: Text? }

// Gives the pollen that expires soonest first.
export query for_plant(user: User, db: State, now: Now, plant_id: Text) -> List<Suggestion> {
  // These are about what the page is sent, so they cover the gathering and the copying as well as
  // the matching.
  spec day = calendar.day_of(now)
  claim succeeds == (db.plants.row(plant_id)?.grower_id == user.id)
  claim if succeeds {
    every it in result { it.plant.id == plant_id and is_true_match(db, it, day) }
  }

  claim if succeeds {
    every id: Text {
      if suits(db, id, plant_id, day) {
        any it in result { it.pollen.id == id }
      }
    }
  }

  claim if succeeds {
    every it in result {
      it.plant.details.opens <= it.pollen.details.use_by and it.pollen.portions_left > 0
    }
  }

  claim if succeeds and db.plants.row(plant_id) is some(own) {
    result.size == pollen_count(db, user, own, day)
  }

  claim if succeeds {
    every i in 1..result.size {
      result[i - 1].pollen.details.use_by <= result[i].pollen.details.use_by
    }
  }

  (plant, today) = (access.own_plant(db, user, plant_id), calendar.day_of(now))
  matching.suggest(access.listed_pollen(db, user, today), plant, today)
    .map(((pollen_id, saved)) => suggestion(db, plant_id, plant, pollen_id, saved, today))
}

// Gives the plant that opens soonest first.
export query for_pollen(user: User, db: State, now: Now, pollen_id: Text) -> List<Suggestion> {
  spec day = calendar.day_of(now)
  claim succeeds == (db.pollen.row(pollen_id)?.donor_id == user.id)
  claim if succeeds {
    every it in result { it.pollen.id == pollen_id and is_true_match(db, it, day) }
  }

  claim if succeeds {
    every id: Text {
      if suits(db, pollen_id, id, day) {
        any it in result { it.plant.id == id }
      }
    }
  }

  claim if succeeds and db.pollen.row(pollen_id) is some(own) {
    result.size == plant_count(db, user, own, day)
  }

  claim if succeeds {
    every i in 1..result.size {
      result[i - 1].plant.details.opens <= result[i].plant.details.opens
    }
  }

  claim if succeeds {
    every it in result {
      it.plant.details.opens <= it.pollen.details.use_by and it.pollen.portions_left > 0
    }
  }

  (saved, today) = (access.own_pollen(db, user, pollen_id), calendar.day_of(now))
  flowers = access.listed_plants(db, user, today)
  suited = flowers.filter(it => matching.obstacle(saved, it.1, today) is none)
  prove suited.size == flowers.count(it => matching.is_suitable(saved, it.1, today))
  suited
    .sorted_by(it => it.1.details.opens)
    .map(((plant_id, plant)) => suggestion(db, plant_id, plant, pollen_id, saved, today))
}

// Gives the number of suggestions for each of the member's plants and lots of pollen, by its id.
export query counts(user: User, db: State, now: Now) -> Map<Text, Int> {
  spec day = calendar.day_of(now)
  claim succeeds and every id: Text {
    result.has(id)
      == (db.plants.row(id)?.grower_id == user.id or db.pollen.row(id)?.donor_id == user.id)
  }

  // A plant and a lot of pollen never share an id, but a proof doesn't know that.
  claim succeeds and every id, count in result {
    if db.plants.row(id) is some(plant) and db.pollen.row(id) is none {
      count == pollen_count(db, user, plant, day)
    }
  }

  claim succeeds and every id, count in result {
    if db.pollen.row(id) is some(saved) and db.plants.row(id) is none {
      count == plant_count(db, user, saved, day)
    }
  }

  today = calendar.day_of(now)
  (stock, flowers) = (access.listed_pollen(db, user, today), access.listed_plants(db, user, today))
  var found = Map<Text, Int>()
  (own_plants, own_pollen) = (access.all_own_plants(db, user), access.all_own_pollen(db, user))
  for done, (id, plant) in own_plants {
    invariant every key: Text { found.has(key) == own_plants[..done].any(it => it.0 == key) }

    found[id] = stock.count(it => matching.obstacle(it.1, plant, today) is none)
  }

  for done, (id, saved) in own_pollen {
    invariant every key: Text {
      found.has(key)
        == (own_plants.any(it => it.0 == key) or own_pollen[..done].any(it => it.0 == key))
    }

    found[id] = flowers.count(it => matching.obstacle(saved, it.1, today) is none)
  }

  found
}

fn suggestion(
  db: State,
  plant_id: Str,
  plant: Plant,
  pollen_id: Str,
  saved: Pollen,
  today: Date,
) -> Suggestion {
  Suggestion {
    pairing: Pairing(plant_id, plant, pollen_id, saved),
    pollen: pollen.shown(db, pollen_id, saved, today),
    plant: plants.shown(db, plant_id, plant, today),
    cross_id: db.cross_under_way(plant_id, pollen_id),
  }
}

// Whether the saved pollen with one id suits the saved plant with the other.
spec fn suits(db: State, pollen_id: Str, plant_id: Str, today: Date) -> Bool {
  db.pollen.row(pollen_id) is some(saved)
    and db.plants.row(plant_id) is some(plant)
    and matching.is_suitable(saved, plant, today)
}

// Whether a suggestion is of two listings that suit each other, and shows them as they're saved.
spec fn is_true_match(db: State, it: Suggestion, today: Date) -> Bool {
  suits(db, it.pollen.id, it.plant.id, today)
    and db.plants.row(it.plant.id)?.details == it.plant.details
    and db.pollen.row(it.pollen.id) is some(saved)
    and saved.details == it.pollen.details
    and it.pollen.portions_left == saved.details.portions - saved.promised
    and (it.pairing.pollen_id, it.pairing.plant_id) == (it.pollen.id, it.plant.id)
}

// These two tie the figures in `counts` to the lists that `for_plant` and `for_pollen` send.
spec fn pollen_count(db: State, user: User, plant: Plant, today: Date) -> Int {
  access.listed_pollen(db, user, today).count(it => matching.is_suitable(it.1, plant, today))
}

spec fn plant_count(db: State, user: User, saved: Pollen, today: Date) -> Int {
  access.listed_plants(db, user, today).count(it => matching.is_suitable(saved, it.1, today))
}
