// What the two people in a cross have said and done. It's where they swap phone numbers and
// addresses, so its rows are private.
import server/backend { Tx, User }
import server/private_rows { Private }
import ../share/calendar
import ./access
import ./allowance
import ./news
import ./state { Entry, Happening, Message, State }

pub data ShownEntry { key id: Text, is_mine: Bool, at: Moment, what: Happening }

// Gives the oldest first.
export query list(user: User, db: State, cross_id: Text) -> List<ShownEntry> {
  access.history(db, user, cross_id).map(((id, entry)) => ShownEntry {
    id,
    is_mine: entry.author_id == user.id,
    at: entry.at,
    what: entry.what,
  })
}

export mutation say(user: User, edit db: State, edit tx: Tx, cross_id: Text, message: Message) {
  record(edit db, edit tx, user, cross_id, :said(message))
  allowance.spend_entry(edit db, user.id, calendar.day_of(tx.now))
}

// Adds an entry, and tells the other person.
pub fn record(edit db: State, edit tx: Tx, user: User, cross_id: Str, take what: Happening) {
  (cross, side) = access.cross(db, user, cross_id)
  entry = Entry { author_id: user.id, at: tx.now, what }
  db.history.insert((cross_id, tx.new_id()), Private(cross_id, entry))
  news.tell(edit db, cross.partner_of(side), :cross(cross_id), tx.now)
}
