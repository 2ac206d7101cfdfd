// The people and listings that scenes start from. Every scene begins on 1 March 2027, at about
// 17:00 in Singapore.
import calls { Edit }
import server/scenarios { TestClient }
import ../share/calendar { date }
import ./account { joined, signed_in }
import ./kinds { KindDetails }
import ./listings { PlantDetails, PollenDetails, Portions }
import ./pollen
import ./plants

// Three members, and the ids of the kinds on the list.
pub data Society {
  admin: TestClient,
  ann: TestClient,
  bo: TestClient,
  cy: TestClient,
  aerides: Text,
  renanthera: Text,
  vanda: Text,
}

pub fn new_society() -> Society {
  admin = signed_in("admin")
  Society {
    aerides: admin.send(Server.kinds.add(KindDetails { name: "Aerides odorata" })),
    renanthera: admin.send(Server.kinds.add(KindDetails { name: "Renanthera storiei" })),
    vanda: admin.send(Server.kinds.add(KindDetails { name: "Vanda dearei" })),
    ann: joined("ann"),
    bo: joined("bo"),
    cy: joined("cy"),
    admin,
  }
}

// Lists some Vanda pollen, and returns its id.
pub fn Society.list_pollen(
  self,
  donor: TestClient,
  use_by: Str = "2027-04-01",
  portions: Portions = 1,
) -> Text {
  donor.send(Server.pollen.add(PollenDetails { use_by: date(use_by), portions }, @vanda))
}

// Posts an Aerides that's to be crossed with a Vanda, and returns its id.
pub fn Society.post_plant(
  self,
  grower: TestClient,
  opens: Str = "2027-03-10",
  closes: Str = "2027-03-20",
) -> Text {
  details = PlantDetails { opens: date(opens), closes: date(closes), wanted: [@vanda] }
  grower.send(Server.plants.add(details, @aerides))
}

// Changes the day that one of Ann's plants is expected to open.
pub fn Society.move_flowering(self, plant_id: Str, opens: Str) {
  details = @ann.send(Server.plants.one(plant_id)).details
  moved = PlantDetails { ..details, opens: date(opens) }
  _ = @ann.send(Server.plants.update(plant_id, Edit.of(details, moved)))
}
