// How seedlings are divided. The page previews an offer with the same sum that the server uses.

pub type Percent = Int where 0 <= it <= 100, "Choose a share from 0% to 100%."
pub type Seedlings = Int where 1 <= it <= 1_000_000, "Enter a number from 1 to 1,000,000."

// A cross can have this many batches, counting those that were removed.
pub const most_batches = 100

// `has_odd_one` says that a seedling was left over, which is counted among the grower's.
pub data Division { grower: Int, donor: Int, has_odd_one: Bool }

pub fn divide(seedlings: Size, donor_percent: Percent) -> Division {
  // Each gets the whole seedlings in their share, and the grower also gets any that's left over.
  spec growers_whole = seedlings * (100 - donor_percent) / 100
  claim result.donor * 100 <= seedlings * donor_percent < (result.donor + 1) * 100
  claim result.grower == growers_whole + (if result.has_odd_one { 1 } else { 0 })

  // No seedling is lost or made up, and rounding never costs the grower anything.
  claim result.grower >= 0 and result.donor >= 0 and result.grower + result.donor == seedlings
  claim result.grower * 100 >= seedlings * (100 - donor_percent)

  hundredths = seedlings * donor_percent
  donor = hundredths / 100
  Division { grower: seedlings - donor, donor, has_odd_one: hundredths % 100 != 0 }
}

expect divide(24, 50) == Division { grower: 12, donor: 12, has_odd_one: false }
expect divide(25, 50) == Division { grower: 13, donor: 12, has_odd_one: true }
expect divide(10, 79) == Division { grower: 3, donor: 7, has_odd_one: true }
expect divide(1, 99) == Division { grower: 1, donor: 0, has_odd_one: true }
expect divide(7, 0) == Division { grower: 7, donor: 0, has_odd_one: false }
expect divide(7, 100) == Division { grower: 0, donor: 7, has_odd_one: false }
