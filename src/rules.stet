// How the saved data may change. Each part is about one subject. Its `check_` function names the
// rules, and `State.rules` calls that after every change. `stet prove` shows that no change breaks
// a rule that has a `proved require`.
//
// The functions below a check spell its rules out. They're given a row as it is before and after
// the change, which is none before it's added and after it's removed. Some repeat the code on
// purpose, so that one slip can't change both.
part rules/accounts, rules/listings, rules/partners, rules/agreement, rules/stages
part rules/batches, rules/pod, rules/dates, rules/news, rules/allowances

import time { Date }
import server/saved_state { Tx }
import ../share/calendar
import ./batches { Batches }
import ./listings { Plant, Pollen }
import ./names { as_read, is_fit_for_member }
import ./roles { Role }
import ./stages { Cross, Dates, Pod, Stage }
import ./state { State }

// Whether the rule is true of each cross that the change has touched.
inline fn all_crosses(before: State, after: State, rule: fn(Cross?, Cross?) -> Bool) -> Bool {
  after.crosses.all_changes(before.crosses, (_, was, new) => rule(was, new))
}

fn is_staff(tx: Tx) -> Bool { tx.role >= Role.secretary.rank() }

// Whether all that the change does to crosses is what upgrade.stet does at a start. That's made by
// no member, and edits crosses at every stage, so five rules would refuse it. Each of those lets it
// off with `is_upgrade or`, and says why. The other rules hold for an upgrade as they stand.
pub fn is_upgrade(before: State, after: State) -> Bool {
  all_crosses(before, after, (was, new) => only_gains_its_dates(before, was, new))
}

// Whether a cross that had no dates is given those of its listings, and is otherwise left alone.
fn only_gains_its_dates(db: State, before: Cross?, after: Cross?) -> Bool {
  was = before else return false
  was.dates is none and after == Cross { ..was, dates: dates_as_listed(db, was) }
}
