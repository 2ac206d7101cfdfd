// The donor's parts and then the grower's, at 40% for the donor.
fn parts(counts: List<Seedlings?>) -> (List<Int>, List<Int>) {
  divided = Batches { counts }.divided(40)
  (divided.map(it => it.donor), divided.map(it => it.grower))
}

test "each batch is divided from the running total" {
  expect parts([]) == ([], [])
  expect parts([3, 3, 3, 3, 3]) == ([1, 1, 1, 1, 2], [2, 2, 2, 2, 1])
  expect parts([7, 4, 9]) == ([2, 2, 4], [5, 2, 5])
  expect parts([7, 6, 9]) == ([2, 3, 3], [5, 3, 6])
  expect parts([7, none, 9]) == ([2, 0, 4], [5, 0, 5])
  expect parts([1, 1, 1]) == ([0, 0, 1], [1, 1, 0])
}

type Counts = List<Seedlings?> where it.size <= most_batches

test "however seedlings are split, each gets what one count would give" (
  counts: Counts,
  donor_percent: Percent,
) {
  batches = Batches { counts }
  (divided, as_one) =
    (batches.divided(donor_percent), shares.divide(batches.total(), donor_percent))
  expect (divided.sum(it => it.donor), divided.sum(it => it.grower))
    == (as_one.donor, as_one.grower)
  expect divided.all(it => it.donor >= 0 and it.grower >= 0)
}

test "a removed batch keeps its number, and nobody waits for it" {
  batches = Batches { counts: [none, 7, none, 9, 2], confirmed_through: 2 }
  expect batches.divided(40).map(it => "{it.number} {it.status.name}")
    == ["1 removed", "2 confirmed", "3 removed", "4 waiting", "5 waiting"]
  expect batches.oldest_waiting() == 4
  expect [-1, 0, 1, 2, 3, 4, 5, 6].filter(number => batches.is_waiting(number)) == [4, 5]
}

test "they're finished once no more are coming and none is waiting" {
  expect Batches { counts: [7, none], confirmed_through: 1, are_more_coming: false }.are_finished()
  expect Batches { counts: [none], are_more_coming: false }.are_finished()
  expect not Batches { counts: [7], confirmed_through: 1 }.are_finished()
  expect not Batches { counts: [7, 4], confirmed_through: 1, are_more_coming: false }.are_finished()
}
