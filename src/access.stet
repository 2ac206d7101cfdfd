// Who may see and do what. Queries and mutations get their rows from these functions, and don't
// test the user themselves.
import calls
import server/backend { Staff }
import ./state { Kind, State }

// ## Kinds

pub fn kind_to_change(db: State, _staff: Staff, id: Str) -> Kind {
  db.kinds.get(id) else fail calls.not_found("That kind isn't on the list.")
}
