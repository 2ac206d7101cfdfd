// A cross's seedlings, which come out of their flasks in batches. Each batch's parts are worked out
// from the running total, so that rounding costs the donor no more than it would in one count.
import calls
import ../share/shares { Percent, Seedlings, most_batches }

// Batch 1 is first in `counts`, where a batch that was removed is none. The donor confirms them
// oldest first, so one number says how far they've got.
pub data Batches {
  counts: List<Seedlings?> = [],
  confirmed_through: Size = 0,
  are_more_coming: Bool = true,
} where confirmed_through <= counts.size <= most_batches

pub fn Batches.total(self) -> Size { @counts.sum(count => count else 0) }

// Whether a batch has this number, and has been neither confirmed nor removed.
pub fn Batches.is_waiting(self, number: Int) -> Bool {
  @confirmed_through < number <= @counts.size and @counts[number - 1] is not none
}

// Returns the number of the batch that the donor is to confirm next.
pub fn Batches.oldest_waiting(self) -> Int? {
  claim every number: Int {
    if @is_waiting(number) { result is some(oldest) and oldest <= number }
  }

  claim if result is some(oldest) { @is_waiting(oldest) }

  for number in @confirmed_through + 1..=@counts.size {
    if @is_waiting(number) { return number }
  }

  none
}

pub fn Batches.are_finished(self) -> Bool { not @are_more_coming and @oldest_waiting() is none }

// ## Changing them
// Each of these returns the batches as they are afterwards, or fails with the reason that it can't.

pub fn Batches.added(self, number: Int, seedlings: Seedlings, is_last: Bool) -> Batches {
  require @counts.size < most_batches

  if number != @counts.size + 1 {
    fail calls.invalid("The next batch is number {@counts.size + 1}.")
  }

  var counts = copy @counts
  counts.push(seedlings)
  Batches { ..self, counts, are_more_coming: not is_last }
}

// To remove a batch, correct it to none.
pub fn Batches.corrected(self, number: Int, seedlings: Seedlings?) -> Batches {
  @check_waiting(number)
  var counts = copy @counts
  counts[number - 1] = seedlings
  Batches { ..self, counts }
}

pub fn Batches.confirmed(self, number: Int) -> Batches {
  @check_waiting(number)
  if @oldest_waiting() is some(oldest) and oldest != number {
    fail calls.invalid("Confirm batch {oldest} first.")
  }

  Batches { ..self, confirmed_through: number }
}

fn Batches.check_waiting(self, number: Int) {
  if @is_waiting(number) { return }
  if not 1 <= number <= @counts.size { fail calls.invalid("There's no batch {number}.") }
  if @status(number) is :removed { fail calls.invalid("Batch {number} has been removed.") }
  fail calls.invalid("Batch {number} has been confirmed, so it's final.")
}

// ## Dividing them

pub type Status = waiting | confirmed | removed

// `grower` and `donor` are the two people's parts, which are 0 in a batch that was removed.
pub data DividedBatch { key number: Int, grower: Int, donor: Int, status: Status }

pub fn Batches.divided(self, donor_percent: Percent) -> List<DividedBatch> {
  claim is_divided(self, donor_percent, result)

  // However the seedlings are split, each gets in all what one count of them would give, and nobody
  // ever has to give any back.
  spec all = seedlings_in(@counts)
  claim result.sum(it => it.donor) == all * donor_percent / 100
  claim result.sum(it => it.grower) == all - all * donor_percent / 100
  claim every it in result { it.donor >= 0 and it.grower >= 0 }

  var divided = List<DividedBatch>(), total = 0, donors_total = 0
  for at, count in @counts {
    invariant total == seedlings_in(@counts[..at]) and donors_total == total * donor_percent / 100
    invariant divided.sum(it => it.donor) == donors_total
    invariant divided.sum(it => it.grower) == total - donors_total

    seedlings = count else 0
    total += seedlings
    donor = shares.divide(total, donor_percent).donor - donors_total
    donors_total += donor
    number = at + 1
    divided.push(DividedBatch { number, grower: seedlings - donor, donor, status: @status(number) })
  }

  divided
}

pub spec fn seedlings_in(counts: [Seedlings?]) -> Int { counts.sum(count => count else 0) }

// The rule as NOTES.md gives it. Only claims use this.
pub spec fn is_divided(batches: Batches, donor_percent: Percent, divided: [DividedBatch]) -> Bool {
  divided.size == batches.counts.size
    and every at, it in divided { is_part(batches, donor_percent, at, it) }
}

spec fn is_part(batches: Batches, donor_percent: Percent, at: Int, it: DividedBatch) -> Bool {
  (earlier, count) = (seedlings_in(batches.counts[..at]), batches.counts[at])
  seedlings = count else 0
  it.number == at + 1
    and it.donor == (earlier + seedlings) * donor_percent / 100 - earlier * donor_percent / 100
    and it.grower == seedlings - it.donor
    and (it.status is :removed) == (count is none)
    and (it.status is :confirmed) == (count is not none and at < batches.confirmed_through)
}

fn Batches.status(self, number: Int) -> Status {
  if @counts[number - 1] is none { return :removed }
  if number <= @confirmed_through { :confirmed } else { :waiting }
}
