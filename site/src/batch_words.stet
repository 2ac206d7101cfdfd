// How a cross is described once it has had a batch.
import ../../share/shares { most_batches }
import ../../src/batches { DividedBatch }
import ../../src/crosses { ShownCross }

// Gives the oldest first.
pub fn waiting_batches(cross: ShownCross) -> List<DividedBatch> {
  cross.batches.filter(batch => batch.status is :waiting)
}

pub fn to_collect(cross: ShownCross) -> Int { waiting_batches(cross).sum(batch => batch.donor) }

// A full cross can't have another batch, even a late one.
type Room = open | full

fn room_in(cross: ShownCross) -> Room {
  if cross.batches.size == most_batches { :full } else { :open }
}

// What's said of a further batch, outside the headline and the advice.
pub data FurtherBatch {
  limit: Text? = none,    // in place of the form that records one
  outlook: Text? = none,  // until the grower says that no more are coming
  closing: Text,          // as they're asked whether they mean that
}

pub fn further_batch(cross: ShownCross) -> FurtherBatch {
  closing = "The cross is finished once no batch is waiting."
  match room_in(cross) {
    :open => FurtherBatch {
      outlook: "More batches may follow.",
      closing: "{closing} A late batch can still be shared.",
    }
    :full => FurtherBatch {
      limit: "This cross has had {most_batches} batches, which is the most.",
      closing,
    }
  }
}

// Where a cross that has had a batch stands.
type Progress =
  | batch_waiting
  | more_expected
  | to_be_ended  // It's full, but the grower still has to say that no more are coming.
  | finished
  | finished_full

fn progress_of(cross: ShownCross) -> Progress {
  if not waiting_batches(cross).is_empty() { return :batch_waiting }
  match (cross.is_finished, room_in(cross)) {
    (false, :open) => :more_expected
    (false, :full) => :to_be_ended
    (true, :open) => :finished
    (true, :full) => :finished_full
  }
}

// These two also describe a cross that ended with no batch.
pub const none_came = "No seedlings came of it"
pub const some_may_come = "If some come up after all, they can still be counted and shared."

pub fn headline(cross: ShownCross) -> Text {
  has_seedlings = cross.division is not none
  match (progress_of(cross), cross.side) {
    (:batch_waiting, :grower) => "Waiting for {cross.partner} to confirm"
    (:batch_waiting, :donor) => match waiting_batches(cross) {
      [batch] => "Batch {batch.number} is ready"
      several => "{several.size} batches are ready"
    }
    (:more_expected, _) => if has_seedlings {
      "Waiting for more seedlings"
    } else {
      "No seedlings so far"
    }
    (:to_be_ended, :grower) => "Say that no more are coming"
    (:to_be_ended, :donor) => "Waiting for {cross.partner} to finish the cross"
    (:finished | :finished_full, _) => if has_seedlings {
      "The seedlings have been shared"
    } else {
      none_came
    }
  }
}

pub fn advice(cross: ShownCross) -> Str {
  has_seedlings = cross.division is not none
  match (progress_of(cross), cross.side) {
    (:batch_waiting, :grower) =>
      "Give them their part. You can correct or remove a batch until they confirm it."
    (:batch_waiting, :donor) =>
      "Confirm each batch when you have your part, even if that's none. That makes the batch final."
    (:more_expected, :grower) =>
      "Record the next batch when it's ready, or say that no more are coming."
    (:more_expected, :donor) => "You'll see your part of the next batch here."
    (:to_be_ended | :finished_full, _) => "No batch is waiting to be confirmed."
    (:finished, _) => if has_seedlings {
      "Happy growing! A late batch can still be shared."
    } else {
      some_may_come
    }
  }
}
