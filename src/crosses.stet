// A member's crosses, as they see them. moves.stet changes them.
import time { Date }
import server/backend { Now, User }
import ../share/calendar
import ../share/shares { Division, Percent }
import ./access
import ./account
import ./batches { DividedBatch }
import ./kinds { Orchid }
import ./matching { Obstacle }
import ./stages { Action, Cross, Dates, Pod, Side, Stage }
import ./state { State }

// All that a move depends on. The page sends it back with the move, which is refused if any of it
// has changed, so nobody accepts shares or dates that they haven't seen.
pub data Terms {
  key id: Text,
  stage: Stage,
  donor_percent: Percent,
  opens: Date,
  closes: Date,
  use_by: Date,
  pollinated_on: Date?,
  pod: Pod,
}

// `side` is the member's own, `partner` is the other person's name, and `actions` are what the
// member can do now. If changed dates stop an offer from being accepted, `offered_for` has the ones
// that it was made for. `has_lost_partner` says that it's unfinished, and the partner is disabled.
// `division` is of all the batches together. `warning` says why an offer can't be agreed now, or
// what has gone wrong with an agreed cross's dates.
pub data ShownCross {
  terms: Terms,
  side: Side,
  partner: Text,
  is_finished: Bool,
  has_lost_partner: Bool,
  plant_id: Text,
  pollen_id: Text,
  mother: Orchid,
  father: Orchid,
  area: Text,
  partners_notes: Text,
  batches: List<DividedBatch>,
  division: Division?,
  warning: Text?,
  offered_for: Dates?,
  actions: List<Action>,
}

// Gives the newest first.
export query mine(user: User, db: State, now: Now) -> List<ShownCross> {
  claim succeeds and every it in result { is_true_to_saved(db, user, it) }
  claim succeeds and every it in result { shows_only_what_it_may(db, it) }
  claim succeeds and every it in result { has_right_dates(db, it.terms) }
  claim succeeds and every it in result { tells_of_disabled_partner(db, it) }
  claim succeeds and every id: Text {
    if access.is_in_cross(db, user, id) {
      any it in result { it.terms.id == id }
    }
  }

  access.own_cross_ids(db, user).reversed().map(id => shown(db, user, id, calendar.day_of(now)))
}

export query one(user: User, db: State, now: Now, id: Text) -> ShownCross {
  claim succeeds == access.is_in_cross(db, user, id)
  claim if succeeds { result.terms.id == id and is_true_to_saved(db, user, result) }
  claim if succeeds { shows_only_what_it_may(db, result) }
  claim if succeeds { has_right_dates(db, result.terms) }
  claim if succeeds { tells_of_disabled_partner(db, result) }

  shown(db, user, id, calendar.day_of(now))
}

// Whether it's one of the user's crosses, with their own side, the saved shares, and the division
// that those give. This doesn't call the code that works any of that out.
spec fn is_true_to_saved(db: State, user: User, sent: ShownCross) -> Bool {
  cross = db.crosses.row(sent.terms.id) else return false
  owner_id = if sent.side is :grower { cross.mother.owner_id } else { cross.father.owner_id }
  owner_id == user.id
    and sent.terms.stage == cross.stage
    and sent.terms.donor_percent == cross.donor_percent
    and (sent.terms.pollinated_on, sent.terms.pod) == (cross.pollinated_on, cross.pod)
    and sent.is_finished == not is_unfinished(cross.stage)
    and match cross.stage {
      :counted(saved) => batches.is_divided(saved, cross.donor_percent, sent.batches)
        and divides_as_one_count(sent, batches.seedlings_in(saved.counts))
      else => sent.division is none and sent.batches.is_empty()
    }
}

spec fn divides_as_one_count(sent: ShownCross, count: Int) -> Bool {
  it = sent.division else return count == 0
  it.donor == count * sent.terms.donor_percent / 100
    and it.grower == count - it.donor
    and it.has_odd_one == (count * sent.terms.donor_percent % 100 != 0)
}

pub spec fn is_unfinished(stage: Stage) -> Bool {
  :counted(saved) = stage else return stage is :offered(_) | :agreed | :handed_over | :pollinated
  saved.are_more_coming
    or any at in saved.confirmed_through..saved.counts.size { saved.counts[at] is not none }
}

// A cross has its listings' dates until it's pollinated or ends, and then those that it saved.
spec fn has_right_dates(db: State, sent: Terms) -> Bool {
  cross = db.crosses.row(sent.id) else return false
  if cross.stage is not :offered(_) | :agreed | :handed_over {
    return cross.dates == Dates { opens: sent.opens, closes: sent.closes, use_by: sent.use_by }
  }

  db.plants.row(cross.mother.listing_id) is some(plant)
    and (sent.opens, sent.closes) == (plant.details.opens, plant.details.closes)
    and db.pollen.row(cross.father.listing_id)?.details.use_by == sent.use_by
}

spec fn tells_of_disabled_partner(db: State, sent: ShownCross) -> Bool {
  cross = db.crosses.row(sent.terms.id) else return false
  partner_id = if sent.side is :grower { cross.father.owner_id } else { cross.mother.owner_id }
  sent.has_lost_partner == (is_unfinished(cross.stage) and db.disabled.row(partner_id) is not none)
}

// Anyone can make an offer, so it takes an agreement to go on reading a listing that's off the
// list.
spec fn shows_only_what_it_may(db: State, sent: ShownCross) -> Bool {
  plant = db.plants.row(sent.plant_id) else return false
  pollen = db.pollen.row(sent.pollen_id) else return false
  has_agreement = sent.terms.stage is not :offered(_) | :dropped | :called_off
  match sent.side {
    :grower if pollen.is_withdrawn and not has_agreement =>
      sent.partners_notes == "" and sent.area == ""
    :grower => sent.partners_notes == pollen.details.notes and sent.area == pollen.details.area
    :donor if plant.is_withdrawn and not has_agreement => sent.partners_notes == ""
    :donor => sent.partners_notes == plant.details.notes
  }
}

fn shown(db: State, user: User, id: Str, today: Date) -> ShownCross {
  (cross, side) = access.cross(db, user, id)
  (mother, father, obstacle) = (cross.mother, cross.father, obstacle_to(db, cross, today))
  (plant, pollen) = (db.plant_of(cross), db.pollen_of(cross))
  partners_listing_is_off = if side is :grower { pollen.is_withdrawn } else { plant.is_withdrawn }
  may_read = cross.stage.has_agreement() or not partners_listing_is_off
  partners_notes = if side is :grower { pollen.details.notes } else { plant.details.notes }
  is_outdated = cross.is_outdated_offer(db.listed_dates(cross))
  ShownCross {
    terms: terms_of(db, id, cross),
    side,
    partner: account.name_of(db, cross.partner_of(side)),
    is_finished: cross.stage.is_finished(),
    has_lost_partner: db.disabled.has(cross.partner_of(side)) and not cross.stage.is_finished(),
    plant_id: mother.listing_id,
    pollen_id: father.listing_id,
    mother: kinds.orchid(db, mother.kind_id, mother.label),
    father: kinds.orchid(db, father.kind_id, father.label),
    area: if may_read or side is :donor { pollen.details.area } else { "" },
    partners_notes: if may_read { partners_notes } else { "" },
    batches: cross.stage.batches().divided(cross.donor_percent),
    division: cross.division(),
    warning: obstacle.map(it => Text(it.message)),
    offered_for: if is_outdated { cross.dates } else { none },
    actions: Action.all.filter(action => {
      cross.refusal(action, side) is none
        and (obstacle is none or not action.needs_suitable_pollen())
        and not (is_outdated and action is :agree)
    }),
  }
}

pub fn terms_of(db: State, id: Str, cross: Cross) -> Terms {
  Dates { opens, closes, use_by } = db.dates_of(cross)
  Terms {
    id,
    stage: cross.stage,
    donor_percent: cross.donor_percent,
    opens,
    closes,
    use_by,
    pollinated_on: cross.pollinated_on,
    pod: cross.pod,
  }
}

// Once they've agreed, the portion is theirs, and only the dates can still go wrong.
fn obstacle_to(db: State, cross: Cross, today: Date) -> Obstacle? {
  (plant, pollen) = (db.plant_of(cross), db.pollen_of(cross))
  if cross.stage is :offered(_) { return matching.obstacle(pollen, plant, today) }
  if cross.stage.awaits_pollination() {
    matching.timing_obstacle(pollen, plant, today)
  } else {
    none
  }
}
