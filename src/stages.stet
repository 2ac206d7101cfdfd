// A cross, and the stages that it goes through from the first offer to the sharing of seedlings.
import calls
import time { Date }
import server/store
import ../share/shares { Division, Percent, Seedlings, most_batches }
import ./batches { Batches }
import ./older_crosses { CrossV1 }

// The grower has the mother plant, and the donor has the pollen.
pub type Side = grower | donor

pub type Stage =
  | offered(by: Side)
  | dropped  // before they had agreed
  | agreed
  | called_off  // after they had agreed
  | handed_over
  | pollinated
  | failed            // before it had a batch
  | counted(Batches)  // for good, once it has had one

// The rules and the code both rely on this and on `Cross.portions`, so each has a claim that
// lists the other cases.
pub fn Stage.was_agreed(self) -> Bool {
  claim result == (self is :agreed | :called_off or @was_handed_over())

  self is not :offered(_) | :dropped
}

// Whether it was agreed, and hasn't been called off.
pub fn Stage.has_agreement(self) -> Bool { self is not :offered(_) | :dropped | :called_off }

// Whether it's agreed and still to be pollinated, which is when its dates can bring a warning.
pub fn Stage.awaits_pollination(self) -> Bool { self is :agreed | :handed_over }

pub fn Stage.was_handed_over(self) -> Bool {
  self is :handed_over | :pollinated | :failed | :counted(_)
}

// Whether the flower is still to be pollinated, or the first batch is still to come.
pub fn Stage.is_under_way(self) -> Bool {
  self is :offered(_) | :agreed | :handed_over | :pollinated
}

pub fn Stage.is_finished(self) -> Bool {
  self is :dropped | :called_off | :failed or (self is :counted(batches) and batches.are_finished())
}

// It's empty until the first batch.
pub fn Stage.batches(self) -> Batches {
  if self is :counted(batches) { batches } else { Batches {} }
}

// Once a cross is pollinated or has ended, its listings may be used again with other dates.
pub fn Stage.follows_listings(self) -> Bool { self is :offered(_) | :agreed | :handed_over }

// One of the two parents, as it was named when the first offer was made, and whose it is.
pub data Parent { listing_id: Text, owner_id: Text, kind_id: Text, label: Text }

// The flower's first and last days, and the pollen's use-by date.
pub data Dates { opens: Date, closes: Date, use_by: Date }

// Either of these may be skipped.
pub data Pod { harvested_on: Date? = none, sown_on: Date? = none }

// `dates` are those that it showed at its latest move. Only a cross from an earlier release has
// none, and upgrade.stet fills those in before any request is served.
pub data Cross {
  mother: Parent,
  father: Parent,
  began_on: Date,
  donor_percent: Percent,
  stage: Stage,
  pollinated_on: Date? = none,
  dates: Dates? = none,
  pod: Pod = Pod {},
}

pub Cross is store.Row {
  version = 2
  fn upgrade(take old: CrossV1) -> Cross { old.upgraded() }
}

// Returns none for anyone but the two people in this cross.
pub fn Cross.side_of(self, user_id: Str) -> Side? {
  claim (result == some(:grower)) == (user_id == @mother.owner_id)
  claim (result is none) == (user_id != @mother.owner_id and user_id != @father.owner_id)

  if user_id == @mother.owner_id { return :grower }
  if user_id == @father.owner_id { :donor } else { none }
}

pub fn Cross.partner_of(self, side: Side) -> Text {
  if side is :grower { @father.owner_id } else { @mother.owner_id }
}

// How many of the donor's portions this cross has taken.
pub fn Cross.portions(self) -> Int {
  claim result == (if @stage is :agreed or @stage.was_handed_over() { 1 } else { 0 })

  if @stage.has_agreement() { 1 } else { 0 }
}

pub fn Cross.saved_dates(self) -> Dates { @dates else panic("a start gives every cross its dates") }

// Whether this is an offer, and the person who could accept it now has other dates than its maker
// saw.
pub fn Cross.is_outdated_offer(self, listed: Dates) -> Bool {
  offered = @saved_dates()
  match @stage {
    :offered(:donor) => (listed.opens, listed.closes) != (offered.opens, offered.closes)
    :offered(:grower) => listed.use_by != offered.use_by
    else => false
  }
}

// Divides all the seedlings so far. Returns none while no batch stands.
pub fn Cross.division(self) -> Division? {
  total = @stage.batches().total()
  if total == 0 { none } else { shares.divide(total, @donor_percent) }
}

// What one of the two can do, with what they entered.
pub type Move =
  | offer(donor_percent: Percent)
  | agree
  | drop
  | call_off
  | hand_over
  | pollinate(on: Date)
  | correct_pollination(to: Date)
  | harvest(on: Date)
  | sow(on: Date)
  | give_up
  | count(Seedlings)  // This and `settle` are only in histories from before there were batches.
  | settle
  | add_batch(number: Int, seedlings: Seedlings, is_last: Bool)
  | correct_batch(number: Int, seedlings: Seedlings)
  | remove_batch(number: Int)
  | confirm_batch(number: Int)
  | end_batches

// A move without what was entered. The page has a button for each.
pub type Action =
  | offer
  | agree
  | drop
  | call_off
  | hand_over
  | pollinate
  | correct_pollination
  | harvest
  | sow
  | give_up
  | add_batch
  | correct_batch
  | remove_batch
  | confirm_batch
  | end_batches

pub fn Action.needs_suitable_pollen(self) -> Bool { self is :offer | :agree }

// It's none for a move that can no longer be made.
pub table action_of(move: Move) -> Action? {
  :offer(_)               => :offer
  :agree                  => :agree
  :drop                   => :drop
  :call_off               => :call_off
  :hand_over              => :hand_over
  :pollinate(_)           => :pollinate
  :correct_pollination(_) => :correct_pollination
  :harvest(_)             => :harvest
  :sow(_)                 => :sow
  :give_up                => :give_up
  :count(_) or :settle    => none
  :add_batch(_, _, _)     => :add_batch
  :correct_batch(_, _)    => :correct_batch
  :remove_batch(_)        => :remove_batch
  :confirm_batch(_)       => :confirm_batch
  :end_batches            => :end_batches
}

// Returns why this side can't do that now, or none if they can.
pub fn Cross.refusal(self, action: Action, side: Side) -> Text? {
  if refusal_at(action, side, @stage) is some(reason) { return reason }
  batches = @stage.batches()
  match action {
    :correct_pollination | :harvest | :sow if @pollinated_on is none =>
      "No pollination was recorded."
    :correct_pollination | :harvest | :sow if @stage.is_finished() => "This cross is finished."
    :add_batch if batches.counts.size == most_batches =>
      "A cross can have {most_batches} batches, counting any that were removed."
    :correct_batch | :remove_batch | :confirm_batch if batches.oldest_waiting() is none =>
      "No batch is waiting."
    :end_batches if not batches.are_more_coming => "That's already recorded."
    else => none
  }
}

// The same, as far as the kind of stage decides it. The first row that matches wins.
table refusal_at(action: Action, side: Side, stage: Stage) -> Str? {
  _                              | _       | :dropped or :called_off     => "This cross isn't going ahead."
  :offer or :drop                | _       | :offered(_)                 => none
  :agree                         | :donor  | :offered(:grower)           => none
  :agree                         | :grower | :offered(:donor)            => none
  :agree                         | _       | :offered(_)                 => "You can't accept your own offer."
  _                              | _       | :offered(_)                 => "You haven't agreed on the shares yet."
  :offer or :agree or :drop      | _       | _                           => "You've both agreed, so the shares can't change."
  :hand_over                     | :grower | :agreed                     => "Only the donor can record the hand-over."
  :call_off or :hand_over        | _       | :agreed                     => none
  :call_off or :hand_over        | _       | _                           => "The pollen has already been handed over."
  :confirm_batch                 | :donor  | :counted(_)                 => none
  :confirm_batch                 | :donor  | _                           => "The seedlings haven't been counted."
  :confirm_batch                 | :grower | _                           => "Only the donor can confirm getting their share."
  _                              | :donor  | _                           => "Only the grower can record that."
  :pollinate                     | _       | :handed_over                => none
  :pollinate                     | _       | :agreed                     => "The donor has to record the hand-over first."
  :pollinate                     | _       | _                           => "It's too late to record a pollination."
  :give_up                       | _       | :handed_over or :pollinated => none
  :give_up                       | _       | :counted(_)                 => "There has been a batch, so say that no more are coming."
  :give_up                       | _       | :failed                     => "That's already recorded."
  :correct_pollination           | _       | :pollinated or :failed      => none
  :harvest or :sow or :add_batch | _       | :pollinated or :failed      => none
  _                              | _       | :counted(_)                 => none
  _                              | _       | :pollinated or :failed      => "The seedlings haven't been counted."
  _                              | _       | _                           => "The flower hasn't been pollinated yet."
}

// Returns the cross as it is after the move, or fails with the reason that it's refused.
pub fn Cross.after(self, side: Side, move: Move, today: Date) -> Cross {
  claim if succeeds and @stage.was_agreed() {
    result.stage.was_agreed() and result.donor_percent == @donor_percent
  }

  action = action_of(move) else fail calls.invalid("Seedlings are now recorded in batches.")
  if @refusal(action, side) is some(reason) { fail calls.invalid(reason) }
  var next = copy self
  match move {
    :offer(donor_percent) => {
      next.stage = :offered(side)
      next.donor_percent = donor_percent
    }
    :agree => next.stage = :agreed
    :drop => next.stage = :dropped
    :call_off => next.stage = :called_off
    :hand_over => next.stage = :handed_over
    :pollinate(day) => {
      next.stage = :pollinated
      next.pollinated_on = day
    }
    :correct_pollination(day) => next.pollinated_on = day
    :harvest(day) => next.pod.harvested_on = day
    :sow(day) => next.pod.sown_on = day
    :give_up => next.stage = :failed
    :count(_) | :settle => panic("it has no action, so it was refused")
    :add_batch(number, seedlings, is_last) =>
      next.stage = :counted(@stage.batches().added(number, seedlings, is_last))
    :correct_batch(number, seedlings) =>
      next.stage = :counted(@stage.batches().corrected(number, seedlings))
    :remove_batch(number) => next.stage = :counted(@stage.batches().corrected(number, none))
    :confirm_batch(number) => next.stage = :counted(@stage.batches().confirmed(number))
    :end_batches => next.stage = :counted(Batches { ..@stage.batches(), are_more_coming: false })
  }

  next.check_days(move, today)
  next
}

// The first offer, the pollination, the harvest, the sowing and today come in that order, and may
// share a day. This checks the cross as the move has left it, and words a refusal to suit that
// move.
fn Cross.check_days(self, move: Move, today: Date) {
  (harvested, sown, not_yet) = (@pod.harvested_on, @pod.sown_on, "That day hasn't come yet.")
  match move {
    :pollinate(day) | :correct_pollination(day) => {
      check_order(day, today, not_yet)
      check_order(@began_on, day, "That's before the first offer was made.")
      if move is :pollinate(_) { return }  // There's no pod yet.
      check_order(day, harvested, "That's after the pod was harvested.")
      check_order(day, sown, "That's after the seed was sown.")
    }
    :harvest(_) | :sow(_) => {
      for day in [harvested, sown] {
        check_order(day, today, not_yet)
        check_order(@pollinated_on, day, "That's before the flower was pollinated.")
      }

      check_order(harvested, sown, "The sowing can't come before the harvest.")
    }
    else => {}
  }
}

// A day that wasn't recorded is never out of order.
fn check_order(earlier: Date?, later: Date?, refusal: Str) {
  if earlier is some(first) and later is some(second) and second < first {
    fail calls.invalid(refusal, field: "day")
  }
}
