// Refuses a member who has added as much as they may. rules/allowances.stet has the limits.
import calls
import time { Date }
import ./rules { entries_per_day, most_listings }
import ./state { State, Tally }

// `listed` is how many of that sort the member already has.
pub fn check_room(listed: Int) {
  if listed >= most_listings {
    fail calls.invalid(
      "You have {most_listings.with_commas()} of these, which is the most. Edit an old one instead."
    )
  }
}

pub fn spend_entry(edit db: State, member_id: Str, today: Date) {
  sent = db.entries_sent(member_id, today)
  if sent >= entries_per_day {
    fail calls.invalid(
      "You've sent {entries_per_day} offers, messages, batches and corrections today. You can send more tomorrow."
    )
  }

  db.tallies.put(member_id, Tally { day: today, entries: sent + 1 })
}
