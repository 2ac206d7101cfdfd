// Proves that what's private to a cross makes no difference to what anyone else is sent. Nothing
// calls this code. It names every query that's given the State, so add each new one here.
// secrets.tests tries the same on the whole server, including its mutations.
import time { Date }
import server/backend { Now, User }
import server/private_rows { Private }
import ../share/shares { Percent }
import ./access
import ./account
import ./crosses
import ./history
import ./kinds
import ./news
import ./plants
import ./pollen
import ./society
import ./stages { Dates, Pod, Stage }
import ./state { Entry, State }
import ./suggestions

// Other values for all that's private to one cross. The stage has the batches of seedlings, and an
// `entry` that's none takes that line out of its history.
pub data Secret {
  cross_id: Text,
  donor_percent: Percent,
  stage: Stage,
  pollinated_on: Date?,
  dates: Dates?,
  pod: Pod,
  entry_id: Text,
  entry: Private<Entry>?,
}

// Returns the State with those values, or none if the cross is the user's own. This doesn't call
// access.stet, or a mistake there would change the rule along with the code.
fn with_secret(db: State, user: User, secret: Secret) -> State? {
  var cross = try db.crosses.get(secret.cross_id)
  if user.id == cross.mother.owner_id or user.id == cross.father.owner_id { return none }
  cross.donor_percent = secret.donor_percent
  cross.stage = secret.stage
  cross.pollinated_on = secret.pollinated_on
  cross.dates = secret.dates
  cross.pod = secret.pod

  var other = copy db
  other.crosses.put(secret.cross_id, cross)
  key = (secret.cross_id, secret.entry_id)
  if secret.entry is some(entry) {
    other.history.put(key, entry)
  } else {
    other.history.remove(key)
  }

  other
}

// A refusal could give a secret away too, so those are compared as well.
type Outcome<T, E> = replied(T) | refused(E)

fn outcome<T, E>(query: fn() -> T fails E) -> Outcome<T, E> {
  :replied(query() catch failure { return :refused(failure) })
}

fn is_same<T, E>(db: State, other: State, query: fn(State) -> T fails E) -> ProofOnly<Bool> {
  (before, after) = (outcome(() => query(db)), outcome(() => query(other)))
  proof_only(identical(before, after))
}

// The queries that need no steps in their proof.
pub type Query =
  | my_name
  | cross(id: Text)
  | kinds
  | is_mail_wanted
  | my_plants
  | plant(id: Text)
  | my_pollen
  | pollen(id: Text)
  | pollen_bank
  | flowering
  | counts

pub fn query_keeps_secret(
  db: State,
  user: User,
  now: Now,
  query: Query,
  secret: Secret,
) -> ProofOnly<Bool> fails nothing {
  claim result

  other = with_secret(db, user, secret) else return proof_only(true)
  match query {
    :my_name => is_same(db, other, it => account.my_name(user, it))
    :cross(id) => is_same(db, other, it => crosses.one(user, it, now, id))
    :kinds => is_same(db, other, it => kinds.list(user, it))
    :is_mail_wanted => is_same(db, other, it => news.is_wanted(user, it))
    :my_plants => is_same(db, other, it => plants.mine(user, it, now))
    :plant(id) => is_same(db, other, it => plants.one(user, it, now, id))
    :my_pollen => is_same(db, other, it => pollen.mine(user, it, now))
    :pollen(id) => is_same(db, other, it => pollen.one(user, it, now, id))
    :pollen_bank => is_same(db, other, it => society.pollen_bank(user, it, now))
    :flowering => is_same(db, other, it => society.flowering(user, it, now))
    :counts => is_same(db, other, it => suggestions.counts(user, it, now))
  }
}

pub fn list_of_crosses_keeps_secret(
  db: State,
  user: User,
  now: Now,
  secret: Secret,
) -> ProofOnly<Bool> fails nothing {
  claim result

  other = with_secret(db, user, secret) else return proof_only(true)
  (ids, other_ids) = (access.own_cross_ids(db, user), access.own_cross_ids(other, user))
  proof same_members_sorted(ids, other_ids, (a, b) => a < b)
  is_same(db, other, it => crosses.mine(user, it, now))
}

pub fn history_keeps_secret(db: State, user: User, id: Text, secret: Secret) -> ProofOnly<Bool>
    fails nothing {
  claim result

  other = with_secret(db, user, secret) else return proof_only(true)
  if id != secret.cross_id {
    (rows, other_rows) = (db.history_of(id), other.history_of(id))
    proof same_members_sorted(rows.map(it => it.0), other_rows.map(it => it.0), (a, b) => a < b)
    prove rows.size == other_rows.size
    prove every i in 0..rows.size { identical(rows[i], other_rows[i]) }
    prove identical(rows, other_rows)
  }

  is_same(db, other, it => history.list(user, it, id))
}

// A suggestion links to any cross that's under way for the user's own listing. So the last two
// leave out a user who owns one of a cross's listings and isn't in it, which `State.rules` never
// lets happen.

pub fn for_plant_keeps_secret(
  db: State,
  user: User,
  now: Now,
  id: Text,
  secret: Secret,
) -> ProofOnly<Bool> fails nothing {
  claim result

  other = with_secret(db, user, secret) else return proof_only(true)
  mother_id = db.crosses.get(secret.cross_id)?.mother.listing_id else return proof_only(true)
  if db.plants.get(mother_id)?.grower_id == user.id { return proof_only(true) }
  prove every pollen_id: Text {
    if id != mother_id and db.cross_under_way(id, pollen_id) returns before {
      if other.cross_under_way(id, pollen_id) returns after { identical(before, after) }
    }
  }

  is_same(db, other, it => suggestions.for_plant(user, it, now, id))
}

pub fn for_pollen_keeps_secret(
  db: State,
  user: User,
  now: Now,
  id: Text,
  secret: Secret,
) -> ProofOnly<Bool> fails nothing {
  claim result

  other = with_secret(db, user, secret) else return proof_only(true)
  father_id = db.crosses.get(secret.cross_id)?.father.listing_id else return proof_only(true)
  if db.pollen.get(father_id)?.donor_id == user.id { return proof_only(true) }
  prove every plant_id: Text {
    if id != father_id and db.cross_under_way(plant_id, id) returns before {
      if other.cross_under_way(plant_id, id) returns after { identical(before, after) }
    }
  }

  is_same(db, other, it => suggestions.for_pollen(user, it, now, id))
}
