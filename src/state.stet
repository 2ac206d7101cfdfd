// What the server saves, and the rules that it follows. Rows are held in memory, and each change is
// synced to a log on disk before the reply is sent.
import time { Date }
import unicode
import server/members
import server/private_rows { Private }
import server/saved_state
import server/store
import ../share/calendar
import ./listings { Plant, Pollen }
import ./names { as_read, is_fit_for_member }
import ./roles { Role }
import ./rules
import ./stages { Cross, Dates, Move }

// A form shows the message that follows each `where`.
pub type UserName = Text
  where not it.is_blank() and it.char_count() <= 100, "Enter a name of up to 100 characters."

// This isn't unique, since accounts from an earlier release may share a name.
pub data NameIndexes { reading: store.Index<Text> }

pub NameIndexes is store.Indexes<Text, UserName> {
  fn add_keys(edit self, _member_id: Text, name: UserName) { @reading.add(as_read(name)) }
}

pub type KindName = Text
  where not it.is_blank() and it.char_count() <= 80, "Enter a name of up to 80 characters."

// The color that a kind's flower is drawn in.
pub type Color = magenta | pink | violet | blue | red | orange | yellow | green | white

// A species or a hybrid on the secretary's list. One that's retired can't be chosen any more, but
// stays on the listings that have it.
pub data Kind { name: KindName, color: Color, is_retired: Bool = false }

pub data KindIndexes { name: store.Index<Text> }

pub KindIndexes is store.Indexes<Text, Kind> {
  fn add_keys(edit self, _id: Text, kind: Kind) { @name.add_unique(unicode.name_key(kind.name)) }
}

// Dates are indexed by their day numbers, since a proof can then tell that a walk from today misses
// no row. A listing that's off the list is left out, so that it costs other members nothing.
pub data PollenIndexes { donor: store.Index<Text>, use_by: store.Index<Int> }

pub PollenIndexes is store.Indexes<Text, Pollen> {
  fn add_keys(edit self, _id: Text, pollen: Pollen) {
    @donor.add(pollen.donor_id)
    if not pollen.is_withdrawn { @use_by.add(pollen.details.use_by.day_number()) }
  }
}

pub data PlantIndexes { grower: store.Index<Text>, closes: store.Index<Int> }

pub PlantIndexes is store.Indexes<Text, Plant> {
  fn add_keys(edit self, _id: Text, plant: Plant) {
    @grower.add(plant.grower_id)
    if not plant.is_withdrawn { @closes.add(plant.details.closes.day_number()) }
  }
}

// `under_way` is by the plant and the pollen, which have only one such cross at a time.
pub data CrossIndexes { member: store.Index<Text>, under_way: store.Index<(Text, Text)> }

pub CrossIndexes is store.Indexes<Text, Cross> {
  fn add_keys(edit self, _id: Text, cross: Cross) {
    @member.add(cross.mother.owner_id)
    @member.add(cross.father.owner_id)
    if cross.stage.is_under_way() {
      @under_way.add_unique((cross.mother.listing_id, cross.father.listing_id))
    }
  }
}

pub type Message = Text
  where not it.is_blank() and it.char_count() <= 1_000, "Write a message of up to 1,000 characters."

pub type Happening = said(Message) | moved(Move)

// A line in a cross's history.
pub data Entry { author_id: Text, at: Moment, what: Happening }

pub type News = cross(id: Text) | new_pollen(plant_id: Text)

// What a member is to be told in their next mail.
pub data Digest { due: Moment, news: List<News> = [] }

pub data DigestIndexes { due: store.Due }

pub DigestIndexes is store.Indexes<Text, Digest> {
  fn add_keys(edit self, _member_id: Text, digest: Digest) { @due.add(digest.due) }
}

// How many entries a member has added on one day, apart from those that moved a cross forward.
pub data Tally { day: Date, entries: Size }

pub data InviterIndexes { sender: store.Index<Text> }

pub InviterIndexes is store.Indexes<Text, Text> {
  fn add_keys(edit self, _invitee_id: Text, sender_id: Text) { @sender.add(sender_id) }
}

// Each table's key is its rows' id, unless it says otherwise.
pub type State {
  // By user id. Show these to others, and not email addresses.
  pub names: store.Table<Text, UserName, store.InMemory, NameIndexes> = store.Table(),
  pub kinds: store.Table<Text, Kind, store.InMemory, KindIndexes> = store.Table(),
  pub pollen: store.Table<Text, Pollen, store.InMemory, PollenIndexes> = store.Table(),
  pub plants: store.Table<Text, Plant, store.InMemory, PlantIndexes> = store.Table(),
  pub crosses: store.Table<Text, Cross, store.InMemory, CrossIndexes> = store.Table(),
  // By the cross's id and then the entry's. Each is owned by its cross.
  pub history: store.Table<(Text, Text), Private<Entry>> = store.Table(),
  // These three are by user id.
  pub digests: store.Table<Text, Digest, store.InMemory, DigestIndexes> = store.Table(),
  pub wants_no_mail: store.Table<Text, Bool> = store.Table(),
  pub tallies: store.Table<Text, Tally> = store.Table(),
  // The ids of disabled accounts, since a query that's given the State can't read the accounts.
  pub disabled: store.Table<Text, Bool> = store.Table(),
  // Who last sent each unused invitation, by the invited account's id. Earlier releases didn't say.
  pub inviters: store.Table<Text, Text, store.InMemory, InviterIndexes> = store.Table(),
}

pub State is store.Tables

pub fn State.plant_of(self, cross: Cross) -> Plant {
  @plants.get(cross.mother.listing_id) else panic("a plant is never removed")
}

pub fn State.pollen_of(self, cross: Cross) -> Pollen {
  @pollen.get(cross.father.listing_id) else panic("pollen is never removed")
}

pub fn State.listed_dates(self, cross: Cross) -> Dates {
  (plant, pollen) = (@plant_of(cross), @pollen_of(cross))
  Dates { opens: plant.details.opens, closes: plant.details.closes, use_by: pollen.details.use_by }
}

// The dates that a cross shows.
pub fn State.dates_of(self, cross: Cross) -> Dates {
  if cross.stage.follows_listings() { @listed_dates(cross) } else { cross.saved_dates() }
}

pub fn State.cross_under_way(self, plant_id: Str, pollen_id: Str) -> Text? {
  claim every id: Text {
    (result == id)
      == (@crosses.row(id) is some(it)
        and it.stage.is_under_way()
        and it.mother.listing_id == plant_id
        and it.father.listing_id == pollen_id)
  }

  (id, _) = try @crosses.find(it => it.under_way, (plant_id, pollen_id))
  id
}

pub fn State.entries_sent(self, member_id: Str, day: Date) -> Size {
  if @tallies.get(member_id) is some(tally) and tally.day == day { tally.entries } else { 0 }
}

// Gives a cross's history, oldest first, which only access.history can look inside.
pub fn State.history_of(self, cross_id: Str) -> List<((Text, Text), Private<Entry>)> {
  @history.all().under(cross_id).to_list()
}

pub const database = saved_state.Database<State>.new()

// Users sign in with an email address that they've shown is theirs. Their session is in a cookie.
pub const store_options: saved_state.Options = saved_state.Options {
  members: members.Options {
    token_transport: :cookie,
    names: :confirmed_emails,
    // So that an admin who leaves can be removed by another. Any admin can then demote or disable
    // the rest, so say that in your README.
    top_role: Role.admin.rank(),
  },
}

pub State is saved_state.Stored {
  keeps_members = true
  keeps_jobs = true
  staff_role = Role.secretary.rank()  // The lowest rank for an export that takes `Staff`.

  // This runs after every change, whichever mutation, job or sign-up made it. If a rule is broken,
  // nothing is saved. `stet prove` shows that no mutation breaks one that has a `proved require`.
  fn rules(before: State, after: State, edit tx: saved_state.Tx) {
    State {
      names,
      kinds,
      pollen,
      plants,
      crosses,
      history,
      digests: _,
      wants_no_mail,
      tallies,
      disabled,
      inviters,
    } = after

    (is_staff, today) = (tx.role >= Role.secretary.rank(), calendar.day_of(tx.now))

    only_own_name = names.all_changes(before.names, (member_id, _, _) => member_id == tx.user_id)
    kept_names = tx.keeps_rule("only staff can set someone else's name", only_own_name or is_staff)
    proved require kept_names

    are_distinct = names.all_new_values(
      before.names,
      name => as_read(name),
      reading => names.count_by(it => it.reading, reading) == 1,
    )

    kept_apart = tx.keeps_rule("nobody takes a name that reads like another's", are_distinct)
    proved require kept_apart

    are_fit = names.all_new_values(before.names, name => name, name => is_fit_for_member(name))
    kept_fit = tx.keeps_rule("a new name has a letter, and nothing hidden", are_fit)
    proved require kept_fit

    own_choice = wants_no_mail.all_changes(before.wants_no_mail, (id, _, _) => id == tx.user_id)
    kept_choice = tx.keeps_rule("each member chooses whether they get mail", own_choice)
    proved require kept_choice

    follows_accounts = disabled.all_changes(before.disabled, (id, _, mark) => {
      (mark is not none) == (tx.members.get(id)?.disabled == true)
    })

    tx.guard_rule("a mark of being disabled follows the account", follows_accounts)

    own_invitations = inviters.all_changes(before.inviters, (id, _, sender_id) => {
      is_unused = tx.members.get(id)?.invited == true
      if sender_id is none { not is_unused } else { is_unused and sender_id == tx.user_id }
    })

    tx.guard_rule("an invitation keeps its last sender until it's used or gone", own_invitations)

    kinds_kept = kinds.all_changes(before.kinds, (_, _, kind) => is_staff and kind is not none)
    kept_kinds = tx.keeps_rule("only staff change the kinds, and none is removed", kinds_kept)
    proved require kept_kinds

    own_pollen = pollen.all_changes(before.pollen, (_, was, is_now) => {
      rules.may_change_pollen(was, is_now, tx.user_id, is_staff)
    })

    kept_pollen = tx.keeps_rule("only its donor lists or edits pollen", own_pollen)
    proved require kept_pollen

    own_plants = plants.all_changes(before.plants, (_, was, is_now) => {
      rules.may_change_plant(was, is_now, tx.user_id, is_staff)
    })

    kept_plants = tx.keeps_rule("only its grower posts or edits a plant", own_plants)
    proved require kept_plants

    // An upgrade is made by nobody, and gives dates even to crosses that have ended.
    is_upgrade = crosses.all_changes(before.crosses, (_, was, is_now) => {
      rules.only_gains_its_dates(before, was, is_now)
    })

    own_crosses = is_upgrade or crosses.all_changes(before.crosses, (_, was, is_now) => {
      rules.may_change_cross(was, is_now, tx.user_id)
    })

    kept_crosses = tx.keeps_rule("only its two people change a cross", own_crosses)
    proved require kept_crosses

    real_parents = crosses.all_changes(before.crosses, (_, was, is_now) => {
      was is not none or (is_now is some(cross) and rules.has_real_parents(after, cross))
    })

    kept_parents = tx.keeps_rule("a cross is between its listings' owners", real_parents)
    proved require kept_parents

    has_consent = is_upgrade or crosses.all_changes(before.crosses, (_, was, is_now) => {
      rules.has_consent(was, is_now, tx.user_id)
    })

    kept_consent = tx.keeps_rule("it takes both people to agree on shares", has_consent)
    proved require kept_consent

    same_shares = crosses.all_changes(before.crosses, (_, was, is_now) => {
      rules.keeps_agreed_shares(was, is_now)
    })

    kept_shares = tx.keeps_rule("shares can't change after both agree", same_shares)
    proved require kept_shares

    stays_given = crosses.all_changes(before.crosses, (_, was, is_now) => {
      rules.stays_handed_over(was, is_now)
    })

    kept_given = tx.keeps_rule("a portion that's been handed over stays used", stays_given)
    proved require kept_given

    is_in_time = crosses.all_changes(before.crosses, (_, was, is_now) => {
      rules.is_agreed_in_time(after, was, is_now, today)
    })

    kept_in_time = tx.keeps_rule("nobody agrees on pollen that won't last", is_in_time)
    proved require kept_in_time

    stay_confirmed = crosses.all_changes(before.crosses, (_, was, is_now) => {
      rules.keeps_confirmed_batches(was, is_now)
    })

    kept_confirmed = tx.keeps_rule("a confirmed batch never changes", stay_confirmed)
    proved require kept_confirmed

    donor_confirms = crosses.all_changes(before.crosses, (_, was, is_now) => {
      rules.is_confirmed_by_donor(was, is_now, tx.user_id)
    })

    kept_turns = tx.keeps_rule("only the donor confirms batches, oldest first", donor_confirms)
    proved require kept_turns

    stays_ended = is_upgrade
      or crosses.all_changes(before.crosses, (_, was, is_now) => { rules.stays_ended(was, is_now) })

    kept_ended = tx.keeps_rule("a cross that has ended stays as it is", stays_ended)
    proved require kept_ended

    goes_forward = crosses.all_changes(before.crosses, (_, was, is_now) => {
      rules.never_goes_back(was, is_now)
    })

    kept_order = tx.keeps_rule("a cross never goes back to an earlier stage", goes_forward)
    proved require kept_order

    same_numbers = crosses.all_changes(before.crosses, (_, was, is_now) => {
      rules.keeps_batch_numbers(was, is_now)
    })

    kept_numbers = tx.keeps_rule("a batch's number is never reused", same_numbers)
    proved require kept_numbers

    stays_finished = crosses.all_changes(before.crosses, (_, was, is_now) => {
      rules.reopens_only_for_a_batch(was, is_now)
    })

    kept_finished = tx.keeps_rule("only a late batch reopens a cross", stays_finished)
    proved require kept_finished

    by_grower = is_upgrade or crosses.all_changes(before.crosses, (_, was, is_now) => {
      rules.is_growers_record(was, is_now, tx.user_id)
    })

    kept_record = tx.keeps_rule("only the grower records what comes of the pollen", by_grower)
    proved require kept_record

    is_in_order = crosses.all_changes(before.crosses, (_, was, is_now) => {
      rules.has_pod_in_order(was, is_now, today)
    })

    kept_pod = tx.keeps_rule("a pod's dates are in order, on an unfinished cross", is_in_order)
    proved require kept_pod

    is_fair = crosses.all_changes(before.crosses, (_, was, is_now) => {
      rules.is_fair_correction(was, is_now, today)
    })

    kept_day = tx.keeps_rule("a pollination's day is only corrected alone, and in order", is_fair)
    proved require kept_day

    by_donor = crosses.all_changes(before.crosses, (_, was, is_now) => {
      rules.is_given_by_donor(was, is_now, tx.user_id)
    })

    kept_portion = tx.keeps_rule("a portion is only used for good on its donor's word", by_donor)
    proved require kept_portion

    has_seen_dates = crosses.all_changes(before.crosses, (_, was, is_now) => {
      rules.is_offered_for_listed_dates(before, is_now)
        and rules.is_agreed_for_offered_dates(after, was, is_now, tx.user_id)
    })

    kept_offer = tx.keeps_rule("an offer is for the dates that its maker saw", has_seen_dates)
    proved require kept_offer

    same_dates = is_upgrade or crosses.all_changes(before.crosses, (_, was, is_now) => {
      rules.keeps_its_dates(before, was, is_now)
    })

    kept_dates = tx.keeps_rule("a cross that's pollinated or has ended keeps its dates", same_dates)
    proved require kept_dates

    // These two are only proved, since a check would have to read every cross.
    if not tx.skips_proof {
      proved require every id: Text { rules.tells_of_lost_chance(before, after, id, tx.user_id) }
      proved require rules.tells_only_the_two(before, after)
    }

    is_only_added_to = history.all_changes(before.history, (key, was, is_now) => {
      was is none and is_now?.owner == key.0 and crosses.get(key.0)?.side_of(tx.user_id) is not none
    })

    kept_history = tx.keeps_rule("only its two people add to a cross's history", is_only_added_to)
    proved require kept_history

    has_room = rules.has_room_for_listings(before, after, tx.user_id)
      and plants.all_changes(before.plants, (_, was, is_now) => rules.wants_few_enough(was, is_now))
    kept_room = tx.keeps_rule("nobody lists more than their allowance", has_room)
    proved require kept_room

    is_allowed = tallies.all_changes(before.tallies, (id, _, _) => id == tx.user_id)
      and rules.is_within_allowance(before, after, tx.user_id, today)
    kept_allowance = tx.keeps_rule("nobody sends more in a day than their allowance", is_allowed)
    proved require kept_allowance
  }

  // Pollen's own type keeps `promised` within its portions. With this, that limits the crosses.
  fn invariants(before: State, after: State, edit checks: saved_state.Checks) {
    promises_add_up = after.crosses.totals_match(
      before.crosses,
      key: cross => cross.father.listing_id,
      amount: cross => cross.portions(),
      totals: after.pollen,
      totals_before: before.pollen,
      total: pollen => pollen.promised,
    )
    kept_promises = checks.keeps_rule("each agreed cross takes one portion", promises_add_up)
    proved require kept_promises
  }
}
