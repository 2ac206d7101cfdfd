// A cross's seedlings, which come out of their flasks in batches. Each batch's parts are worked out
// from the running total, so that rounding costs the donor no more than it would in one count.
import ../share/shares { Percent, Seedlings, most_batches }

// Batch 1 is first in `counts`, where a batch that was removed is none. The donor confirms them
// oldest first, so one number says how far they've got.
pub data Batches {
  counts: List<Seedlings?> = [],
  confirmed_through: Size = 0,
  are_more_coming: Bool = true,
} where confirmed_through <= counts.size <= most_batches

pub fn Batches.total(self) -> Size { @counts.sum(count => count else 0) }

// Whether a batch has this number, and has been neither confirmed nor removed.
pub fn Batches.is_waiting(self, number: Int) -> Bool {
  @confirmed_through < number <= @counts.size and @counts[number - 1] is not none
}

// Returns the number of the batch that the donor is to confirm next.
pub fn Batches.oldest_waiting(self) -> Int? {
  for number in @confirmed_through + 1..=@counts.size {
    if @is_waiting(number) { return number }
  }

  none
}

pub fn Batches.are_finished(self) -> Bool { not @are_more_coming and @oldest_waiting() is none }

pub type Status = waiting | confirmed | removed

// `grower` and `donor` are the two people's parts, which are 0 in a batch that was removed.
pub data DividedBatch { key number: Int, grower: Int, donor: Int, status: Status }

pub fn Batches.divided(self, donor_percent: Percent) -> List<DividedBatch> {
  var divided = List<DividedBatch>(), total = 0, donors_total = 0
  for at, count in @counts {
    seedlings = count else 0
    total += seedlings
    donor = shares.divide(total, donor_percent).donor - donors_total
    donors_total += donor
    number = at + 1
    divided.push(DividedBatch { number, grower: seedlings - donor, donor, status: @status(number) })
  }

  divided
}

fn Batches.status(self, number: Int) -> Status {
  if @counts[number - 1] is none { return :removed }
  if number <= @confirmed_through { :confirmed } else { :waiting }
}
