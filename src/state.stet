// What the server saves, and the rules that it follows. Rows are held in memory, and each change is
// synced to a log on disk before the reply is sent.
import time { Date }
import unicode
import server/members
import server/private_rows { Private }
import server/saved_state
import server/store
import ./listings { Plant, Pollen }
import ./names { as_read }
import ./roles { Role }
import ./rules
import ./stages { Cross, Dates, Move }

// A form shows the message that follows each `where`.
pub type UserName = Text
  where not it.is_blank() and it.char_count() <= 100, "Enter a name of up to 100 characters."

// This isn't unique, since accounts from an earlier release may share a name.
pub data NameIndexes { reading: store.Index<Text> }

pub NameIndexes is store.Indexes<Text, UserName> {
  fn add_keys(edit self, _member_id: Text, name: UserName) { @reading.add(as_read(name)) }
}

pub type KindName = Text
  where not it.is_blank() and it.char_count() <= 80, "Enter a name of up to 80 characters."

// The color that a kind's flower is drawn in.
pub type Color = magenta | pink | violet | blue | red | orange | yellow | green | white

// A species or a hybrid on the secretary's list. One that's retired can't be chosen any more, but
// stays on the listings that have it.
pub data Kind { name: KindName, color: Color, is_retired: Bool = false }

pub data KindIndexes { name: store.Index<Text> }

pub KindIndexes is store.Indexes<Text, Kind> {
  fn add_keys(edit self, _id: Text, kind: Kind) { @name.add_unique(unicode.name_key(kind.name)) }
}

// Dates are indexed by their day numbers, since a proof can then tell that a walk from today misses
// no row. A listing that's off the list is left out, so that it costs other members nothing.
pub data PollenIndexes { donor: store.Index<Text>, use_by: store.Index<Int> }

pub PollenIndexes is store.Indexes<Text, Pollen> {
  fn add_keys(edit self, _id: Text, pollen: Pollen) {
    @donor.add(pollen.donor_id)
    if not pollen.is_withdrawn { @use_by.add(pollen.details.use_by.day_number()) }
  }
}

pub data PlantIndexes { grower: store.Index<Text>, closes: store.Index<Int> }

pub PlantIndexes is store.Indexes<Text, Plant> {
  fn add_keys(edit self, _id: Text, plant: Plant) {
    @grower.add(plant.grower_id)
    if not plant.is_withdrawn { @closes.add(plant.details.closes.day_number()) }
  }
}

// `under_way` is by the plant and the pollen, which have only one such cross at a time.
pub data CrossIndexes { member: store.Index<Text>, under_way: store.Index<(Text, Text)> }

pub CrossIndexes is store.Indexes<Text, Cross> {
  fn add_keys(edit self, _id: Text, cross: Cross) {
    @member.add(cross.mother.owner_id)
    @member.add(cross.father.owner_id)
    if cross.stage.is_under_way() {
      @under_way.add_unique((cross.mother.listing_id, cross.father.listing_id))
    }
  }
}

pub type Message = Text
  where not it.is_blank() and it.char_count() <= 1_000, "Write a message of up to 1,000 characters."

pub type Happening = said(Message) | moved(Move)

// A line in a cross's history.
pub data Entry { author_id: Text, at: Moment, what: Happening }

pub type News = cross(id: Text) | new_pollen(plant_id: Text)

// What a member is to be told in their next mail.
pub data Digest { due: Moment, news: List<News> = [] }

pub data DigestIndexes { due: store.Due }

pub DigestIndexes is store.Indexes<Text, Digest> {
  fn add_keys(edit self, _member_id: Text, digest: Digest) { @due.add(digest.due) }
}

// How many entries a member has added on one day, apart from those that moved a cross forward.
pub data Tally { day: Date, entries: Size }

pub data InviterIndexes { sender: store.Index<Text> }

pub InviterIndexes is store.Indexes<Text, Text> {
  fn add_keys(edit self, _invitee_id: Text, sender_id: Text) { @sender.add(sender_id) }
}

// Each table's key is its rows' id, unless it says otherwise.
pub type State {
  // By user id. Show these to others, and not email addresses.
  pub names: store.Table<Text, UserName, store.InMemory, NameIndexes> = store.Table(),
  pub kinds: store.Table<Text, Kind, store.InMemory, KindIndexes> = store.Table(),
  pub pollen: store.Table<Text, Pollen, store.InMemory, PollenIndexes> = store.Table(),
  pub plants: store.Table<Text, Plant, store.InMemory, PlantIndexes> = store.Table(),
  pub crosses: store.Table<Text, Cross, store.InMemory, CrossIndexes> = store.Table(),
  // By the cross's id and then the entry's. Each is owned by its cross.
  pub history: store.Table<(Text, Text), Private<Entry>> = store.Table(),
  // These three are by user id.
  pub digests: store.Table<Text, Digest, store.InMemory, DigestIndexes> = store.Table(),
  pub wants_no_mail: store.Table<Text, Bool> = store.Table(),
  pub tallies: store.Table<Text, Tally> = store.Table(),
  // The ids of disabled accounts, since a query that's given the State can't read the accounts.
  pub disabled: store.Table<Text, Bool> = store.Table(),
  // Who last sent each unused invitation, by the invited account's id. Earlier releases didn't say.
  pub inviters: store.Table<Text, Text, store.InMemory, InviterIndexes> = store.Table(),
}

pub State is store.Tables

pub fn State.plant_of(self, cross: Cross) -> Plant {
  @plants.get(cross.mother.listing_id) else panic("a plant is never removed")
}

pub fn State.pollen_of(self, cross: Cross) -> Pollen {
  @pollen.get(cross.father.listing_id) else panic("pollen is never removed")
}

pub fn State.listed_dates(self, cross: Cross) -> Dates {
  (plant, pollen) = (@plant_of(cross), @pollen_of(cross))
  Dates { opens: plant.details.opens, closes: plant.details.closes, use_by: pollen.details.use_by }
}

// The dates that a cross shows.
pub fn State.dates_of(self, cross: Cross) -> Dates {
  if cross.stage.follows_listings() { @listed_dates(cross) } else { cross.saved_dates() }
}

pub fn State.cross_under_way(self, plant_id: Str, pollen_id: Str) -> Text? {
  claim every id: Text {
    (result == id)
      == (@crosses.row(id) is some(it)
        and it.stage.is_under_way()
        and it.mother.listing_id == plant_id
        and it.father.listing_id == pollen_id)
  }

  (id, _) = try @crosses.find(it => it.under_way, (plant_id, pollen_id))
  id
}

pub fn State.entries_sent(self, member_id: Str, day: Date) -> Size {
  if @tallies.get(member_id) is some(tally) and tally.day == day { tally.entries } else { 0 }
}

// Gives a cross's history, oldest first, which only access.history can look inside.
pub fn State.history_of(self, cross_id: Str) -> List<((Text, Text), Private<Entry>)> {
  @history.all().under(cross_id).to_list()
}

pub const database = saved_state.Database<State>.new()

// Users sign in with an email address that they've shown is theirs. Their session is in a cookie.
pub const store_options: saved_state.Options = saved_state.Options {
  members: members.Options {
    token_transport: :cookie,
    names: :confirmed_emails,
    // So that an admin who leaves can be removed by another. Any admin can then demote or disable
    // the rest.
    top_role: Role.admin.rank(),
  },
}

pub State is saved_state.Stored {
  keeps_members = true
  keeps_jobs = true
  staff_role = Role.secretary.rank()  // The lowest rank for an export that takes `Staff`.

  // This runs after every change, whichever mutation, job or sign-up made it. If a rule is broken,
  // nothing is saved, and the log names the first. Each subject's rules are in a file in rules/.
  fn rules(before: State, after: State, edit tx: saved_state.Tx) {
    // A new table won't compile until it's listed here, so that its rules aren't forgotten.
    State {
      names: _,
      kinds: _,
      pollen: _,
      plants: _,
      crosses: _,
      history: _,
      digests: _,
      wants_no_mail: _,
      tallies: _,
      disabled: _,
      inviters: _,
    } = after

    is_upgrade = rules.is_upgrade(before, after)
    rules.check_accounts(before, after, edit tx)
    rules.check_listings(before, after, edit tx)
    rules.check_partners(before, after, edit tx, is_upgrade)
    rules.check_agreement(before, after, edit tx, is_upgrade)
    rules.check_stages(before, after, edit tx, is_upgrade)
    rules.check_batches(before, after, edit tx)
    rules.check_pod(before, after, edit tx, is_upgrade)
    rules.check_dates(before, after, edit tx, is_upgrade)
    rules.check_allowances(before, after, edit tx)

    // The rules on news are only proved, since a check would have to read every cross. They stay
    // here because this function needs a `proved require` of its own to pass the others on to each
    // change's proof.
    if not tx.skips_proof {
      proved require every id: Text { rules.tells_of_lost_chance(before, after, id, tx.user_id) }
      proved require rules.tells_only_the_two(before, after)
    }
  }

  // Pollen's own type keeps `promised` within its portions. With this, that limits the crosses.
  fn invariants(before: State, after: State, edit checks: saved_state.Checks) {
    promises_add_up = after.crosses.totals_match(
      before.crosses,
      key: cross => cross.father.listing_id,
      amount: cross => cross.portions(),
      totals: after.pollen,
      totals_before: before.pollen,
      total: pollen => pollen.promised,
    )
    kept_promises = checks.keeps_rule("each agreed cross takes one portion", promises_add_up)
    proved require kept_promises
  }
}
