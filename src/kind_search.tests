// Choosing kinds by typing, in "Kind" and in "Kinds to cross it with".
import test_tabs { BrowserTab, css, role }
import server/scenarios { TestClient }
import ../share/calendar { date }
import ./growers { Society, new_society }
import ./kinds { KindDetails }
import ./listings { PollenDetails }
import ./main { play }
import ./plants
import ./pollen

with scenarios, test_tabs

const wanted = "Kinds to cross it with"
const unlisted = "That isn't on the list."
const unpicked = "Pick that kind from the list, or clear what you've typed."

fn society_with_favorites() -> Society {
  society = new_society()
  society.admin.send(Server.kinds.add_favorites())
  society
}

fn kind_id(member: TestClient, name: Str) -> Text {
  member.send(Server.kinds.list()).first_where(it => it.name == name)?.id else panic("not listed")
}

fn offered(tab: BrowserTab) -> List<Text> { tab.texts(css("[role=option]")) }

test "typing narrows the kinds, and Enter adds the one that's left" {
  play(() => {
    society = society_with_favorites()
    for name in ["Vanda sanderiana", "Aerides odorata"] {
      details = PollenDetails { use_by: date("2027-04-01") }
      _ = society.bo.send(Server.pollen.add(details, kind_id(society.bo, name)))
    }

    tab = society.ann.open_tab("/plants/new")
    tab.type(wanted, "VANDA")
    expect offered(tab)
      == ["Vanda curvifolia", "Vanda dearei", "Vanda sanderiana", "Vanda tessellata"]
    tab.type(wanted, "sander")
    expect offered(tab) == ["Vanda sanderiana"]
    tab.press("enter")
    tab.type("Kind", "teres")
    tab.press("enter")
    tab.type("Expected to open", "2027-03-10")
    tab.type("In flower until", "2027-03-20")
    tab.click("Find pollen")
    expect tab.texts(css("h1")) == ["Papilionanthe teres"]
    expect tab.texts(css(".suggestion h3")) == ["Vanda sanderiana"]
  })
}

test "a donor's search for a kind narrows too" {
  play(() => {
    tab = society_with_favorites().bo.open_tab("/pollen/new")
    tab.type("Kind", "Vanda san")
    expect offered(tab) == ["Vanda sanderiana"]
  })
}

test "a plant isn't saved while words that weren't picked are in the field" {
  play(() => {
    society = society_with_favorites()
    id = society.post_plant(society.ann)
    tab = society.ann.open_tab("/plants/{id}/edit")
    tab.type(wanted, "zzz")
    expect tab.is_visible(unlisted)
    tab.press("enter")
    expect tab.count(css(".chip")) == 1

    tab.type("Plant's name", "Pet")
    tab.type(wanted, "Vanda sanderiana")
    tab.click("Save")
    expect tab.is_visible(unpicked) and tab.attribute(wanted, "aria-invalid") == "true"
    unchanged = society.ann.send(Server.plants.one(id))
    expect unchanged.wanted == ["Vanda dearei"] and unchanged.details.label == ""

    tab.click(wanted)
    tab.click(role(:option, "Vanda sanderiana"))
    tab.click("Save")
    expect society.ann.send(Server.plants.one(id)).wanted == ["Vanda dearei", "Vanda sanderiana"]
  })
}

test "a whole name comes first, and a retired kind is never offered" {
  play(() => {
    society = society_with_favorites()
    hybrid = KindDetails { name: "Papilionanthe teres × Vanda dearei" }
    _ = society.admin.send(Server.kinds.add(hybrid))
    (tab, field) = (society.ann.open_tab("/plants/new"), each("Kind", wanted))
    tab.type(field, "vanda dearei")
    expect offered(tab) == ["Vanda dearei", "Papilionanthe teres × Vanda dearei"]
    society.admin.send(Server.kinds.set_retired(society.vanda, true))
    tab.reload()
    tab.type(field, "vanda dearei")
    expect offered(tab) == ["Papilionanthe teres × Vanda dearei"]
  })
}
