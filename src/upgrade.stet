// Fills in what earlier releases didn't save. Each start does this before it serves a request, and
// carries on from wherever an earlier one stopped.
import server/rules
import ./stages { Cross }
import ./state { State, database }

// One change can only write so much.
const crosses_per_change = 5_000

pub fn fill_in_older_data() {
  for ids in undated_crosses(database.state()).chunks(crosses_per_change) {
    database.change(rules.no_caller(), (db, _) => give_dates(edit db, ids))
  }

  for member in database.members().list().items {
    if member.disabled and not database.state().disabled.has(member.id) {
      database.change(rules.no_caller(), (db, _) => db.disabled.put(member.id, true))
    }
  }
}

fn undated_crosses(db: State) -> List<Text> {
  var ids = List<Text>()
  for row in db.crosses.all() {
    if row.value().dates is none { ids.push(row.key()) }
  }

  ids
}

fn give_dates(edit db: State, ids: [Text]) {
  for id in ids {
    if db.crosses.get(id) is some(cross) and cross.dates is none {
      db.crosses.put(id, Cross { ..cross, dates: db.listed_dates(cross) })
    }
  }
}
