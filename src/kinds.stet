// The kinds of orchid that members choose from. The society's secretary keeps the list.
import calls { Edit }
import server/backend { Staff, Tx, User }
import ../share/direction { contained }
import ./access
import ./names { as_read }
import ./state { Color, Kind, KindName, State }

pub data KindDetails { name: KindName, color: Color = :magenta }
pub data ListedKind { key id: Text, name: KindName, color: Color, is_retired: Bool }

// How a plant is named on the page: by its kind, and then its owner's label, which may be empty.
// Either can go in a sentence.
pub data Orchid { kind: Text, color: Color, label: Text }

pub fn orchid(db: State, kind_id: Str, label: Str) -> Orchid {
  kind = saved_kind(db, kind_id)
  Orchid { kind: contained(kind.name), color: kind.color, label: contained(label) }
}

// Gives the name as it's shown, which can go in a sentence.
pub fn name_of(db: State, kind_id: Str) -> Text { contained(saved_kind(db, kind_id).name) }

fn saved_kind(db: State, id: Str) -> Kind { db.kinds.get(id) else panic("a kind is never removed") }

// Refuses a kind that can't be chosen now. `field` is where the form shows that.
pub fn check_offered(db: State, id: Str, field: Str) {
  kind = db.kinds.get(id) else fail calls.invalid("Choose a kind from the list.", field: field)
  if kind.is_retired {
    fail calls.invalid("{contained(kind.name)} has been retired from the list.", field: field)
  }
}

// Gives every kind in alphabetical order, including the retired ones.
export query list(_user: User, db: State) -> List<ListedKind> {
  db.kinds.all_by(it => it.name).map(row => shown(row.key(), row.value()))
}

fn shown(id: Str, saved: Kind) -> ListedKind {
  ListedKind { id, name: saved.name, color: saved.color, is_retired: saved.is_retired }
}

export mutation add(_staff: Staff, edit db: State, edit tx: Tx, details: KindDetails) -> Text {
  id = tx.new_id()
  check_name_is_free(db, details.name, id)
  db.kinds.insert(id, Kind { name: details.name, color: details.color })
  id
}

export mutation update(
  staff: Staff,
  edit db: State,
  id: Text,
  change: Edit<KindDetails>,
) -> KindDetails {
  saved = access.kind_to_change(db, staff, id)
  details = change.over(KindDetails { name: saved.name, color: saved.color })
  check_name_is_free(db, details.name, id)
  db.kinds.put(id, Kind { ..saved, name: details.name, color: details.color })
  details
}

export mutation set_retired(staff: Staff, edit db: State, id: Text, is_retired: Bool) {
  db.kinds.put(id, Kind { ..access.kind_to_change(db, staff, id), is_retired })
}

// Gives a new society's secretary something to start from. A kind that's there already is skipped.
export mutation add_favorites(_staff: Staff, edit db: State, edit tx: Tx) {
  for (name, color) in favorites {
    if ids_named(db, name).is_empty() { db.kinds.insert(tx.new_id(), Kind { name, color }) }
  }
}

fn check_name_is_free(db: State, name: Str, own_id: Str) {
  if ids_named(db, name).any(id => id != own_id) {
    fail calls.invalid("That kind is already on the list.", field: "name")
  }
}

// Two kinds that look alike would keep pollen from the growers who want it. The index by name only
// sees past capitals, and a stricter one might not open an older list.
fn ids_named(db: State, name: Str) -> List<Text> {
  wanted = as_read(name)
  db.kinds.all().to_list().filter(it => as_read(it.1.name) == wanted).map(it => it.0)
}

// These all grow well in Singapore's lowland heat.
const favorites: List<(KindName, Color)> = [
  ("Aerides odorata", :pink),
  ("Arachnis hookeriana", :white),
  ("Bulbophyllum medusae", :white),
  ("Coelogyne pandurata", :green),
  ("Cymbidium finlaysonianum", :yellow),
  ("Dendrobium antennatum", :green),
  ("Dendrobium bigibbum", :magenta),
  ("Dendrobium lasianthera", :red),
  ("Grammatophyllum speciosum", :yellow),
  ("Papilionanthe Miss Joaquim", :pink),
  ("Papilionanthe teres", :pink),
  ("Phalaenopsis amabilis", :white),
  ("Phalaenopsis bellina", :magenta),
  ("Phalaenopsis violacea", :violet),
  ("Renanthera storiei", :red),
  ("Rhynchostylis coelestis", :blue),
  ("Vanda curvifolia", :orange),
  ("Vanda dearei", :yellow),
  ("Vanda sanderiana", :pink),
  ("Vanda tessellata", :violet),
]
