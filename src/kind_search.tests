// Choosing kinds by typing, in "Kind" and in "Kinds to cross it with".
import test_tabs { BrowserTab, css, role }
import unicode
import server/scenarios { TestClient }
import ../share/calendar { date }
import ./helpers/growers { Society, new_society }
import ./kinds { KindDetails }
import ./listings { PollenDetails }
import ./main { play }
import ./plants
import ./pollen
import ./state { KindName }

with scenarios, test_tabs

const wanted = "Kinds to cross it with"
const unlisted = "That isn't on the list."
const unpicked = "Pick that kind from the list, or clear what you've typed."

fn society_with_favorites() -> Society {
  society = new_society()
  society.admin.send(Server.kinds.add_favorites())
  society
}

fn kind_id(member: TestClient, name: Str) -> Text {
  member.send(Server.kinds.list()).first_where(it => it.name == name)?.id else panic("not listed")
}

fn offered(tab: BrowserTab) -> List<Text> { tab.texts(css("[role=option]")) }

test "typing narrows the kinds, and Enter adds the one that's left" {
  play(() => {
    society = society_with_favorites()
    for name in ["Vanda sanderiana", "Aerides odorata"] {
      details = PollenDetails { use_by: date("2027-04-01") }
      _ = society.bo.send(Server.pollen.add(details, kind_id(society.bo, name)))
    }

    tab = society.ann.open_tab("/plants/new")
    tab.type(wanted, "VANDA")
    expect offered(tab)
      == ["Vanda curvifolia", "Vanda dearei", "Vanda sanderiana", "Vanda tessellata"]
    tab.type(wanted, "sander")
    expect offered(tab) == ["Vanda sanderiana"]
    tab.press("enter")
    tab.type("Kind", "teres")
    tab.press("enter")
    tab.type("Expected to open", "2027-03-10")
    tab.type("In flower until", "2027-03-20")
    tab.click("Find pollen")
    expect tab.texts(css("h1")) == ["Papilionanthe teres"]
    expect tab.texts(css(".suggestion h3")) == ["Vanda sanderiana"]
  })
}

test "a donor's search for a kind narrows too" {
  play(() => {
    tab = society_with_favorites().bo.open_tab("/pollen/new")
    tab.type("Kind", "Vanda san")
    expect offered(tab) == ["Vanda sanderiana"]
  })
}

test "a plant isn't saved while words that weren't picked are in the field" {
  play(() => {
    society = society_with_favorites()
    id = society.post_plant(society.ann)
    tab = society.ann.open_tab("/plants/{id}/edit")
    tab.type(wanted, "zzz")
    expect tab.is_visible(unlisted)
    tab.press("enter")
    expect tab.count(css(".chip")) == 1

    tab.type("Plant's name", "Pet")
    tab.type(wanted, "Vanda sanderiana")
    tab.click("Save")
    expect tab.is_visible(unpicked) and tab.attribute(wanted, "aria-invalid") == "true"
    unchanged = society.ann.send(Server.plants.one(id))
    expect unchanged.wanted == ["Vanda dearei"] and unchanged.details.label == ""

    tab.click(wanted)
    tab.click(role(:option, "Vanda sanderiana"))
    tab.click("Save")
    expect society.ann.send(Server.plants.one(id)).wanted == ["Vanda dearei", "Vanda sanderiana"]
  })
}

test "a listing's kind has to be picked, or typed in full" {
  play(() => {
    bo = copy society_with_favorites().bo
    tab = bo.open_tab("/pollen/new")
    tab.type("Use by", "2027-04-01")
    for (typed, refusal) in [
      ("", "This is required."),
      ("zzz", unlisted),
      ("Vanda san", "Choose a kind from the list."),
    ] {
      tab.type("Kind", typed)
      tab.press("tab")
      tab.click("List it")
      expect tab.texts(css(".field-error")) == [Text(refusal)]
    }

    expect bo.send(Server.pollen.mine()).is_empty()
    tab.type("Kind", " vanda DEAREI")
    tab.click("List it")
    expect tab.texts(css("h1")) == ["Vanda dearei"]
  })
}

test "a kind that's already chosen isn't said to be missing from the list" {
  play(() => {
    society = new_society()
    tab = society.ann.open_tab("/plants/{society.post_plant(society.ann)}/edit")
    tab.type(wanted, "dearei")
    expect tab.is_visible("You've already chosen that.") and not tab.is_visible(unlisted)
  })
}

test "a whole name comes first, and a retired kind is never offered" {
  play(() => {
    society = society_with_favorites()
    hybrid = KindDetails { name: "Papilionanthe teres × Vanda dearei" }
    _ = society.admin.send(Server.kinds.add(hybrid))
    (tab, field) = (society.ann.open_tab("/plants/new"), each("Kind", wanted))
    tab.type(field, "vanda dearei")
    expect offered(tab) == ["Vanda dearei", "Papilionanthe teres × Vanda dearei"]
    society.admin.send(Server.kinds.set_retired(society.vanda, true))
    tab.reload()
    tab.type(field, "vanda dearei")
    expect offered(tab) == ["Papilionanthe teres × Vanda dearei"]
  })
}

// ## Any search

// Some of these are inside others, and they're in the secretary's order.
const current: List<Text> = [
  "Aerides odorata",
  "Aerides × Vanda",
  "Renanthera storiei",
  "Vanda",
  "Vanda dearei",
  "Vanda Émilie",
]

const retired = "Vanda retired"

fn society_with_nested_names() -> Society {
  society = new_society()
  for name in [current[1], current[3], current[5], retired] {
    details = KindDetails { name: KindName.of(name) else panic("too long") }
    _ = society.admin.send(Server.kinds.add(details))
  }

  society.admin.send(Server.kinds.set_retired(kind_id(society.admin, retired), true))
  society
}

type Position = Int where 0 <= it <= 20

// A piece of some kind's name, which is the whole of it if both cuts are 0.
data Search {
  kind: Position,
  cut_from_start: Position,
  cut_from_end: Position,
  is_capitals: Bool,
  is_padded: Bool,
}

fn Search.text(self) -> Text {
  name = (current + [retired, "zzz"])[@kind % (current.size + 2)]
  var piece = ""
  for at, char in name.chars.list() {
    if @cut_from_start % 8 <= at < name.char_count() - @cut_from_end % 8 { piece.push_char(char) }
  }

  if @is_capitals { piece = unicode.upper(piece) }
  if @is_padded { "  {piece} " } else { piece }
}

// What a field should offer, as NOTES.md gives it.
fn matches_for(typed: Str) -> List<Text> {
  sought = unicode.lower(typed.trim())
  current.filter(name => unicode.lower(name) == sought)
    + current.filter(name => unicode.lower(name) != sought and unicode.lower(name).contains(sought))
}

test "every field for kinds offers just those that match, and Enter picks the first" (
  search: Search,
) {
  set_time_limit(2m)
  play(() => {
    society = society_with_nested_names()
    (typed, expected) = (search.text(), matches_for(search.text()))
    if typed.is_blank() { return }
    for (address, field) in [
      ("/pollen/new", "Kind"),
      ("/plants/new", "Kind"),
      ("/plants/new", wanted),
    ] {
      tab = society.ann.open_tab(address, browser: "{address} {field}")
      tab.type(field, typed)
      expect offered(tab) == expected and tab.is_visible(unlisted) == expected.is_empty()
      tab.press("enter")
      if field == wanted {
        expect chips(tab) == expected[..min(1, expected.size)]
      } else {
        expect tab.value(field) == (expected.first() else typed)
      }
    }
  })
}

fn chips(tab: BrowserTab) -> List<Text> {
  tab.texts(css(".chip")).map(chip => Text(chip.strip_suffix("×")?.trim() else chip))
}

type Key = enter | down | escape
type Step = search(Search) | press(Key) | leave | reload
type Steps = List<Step> where it.size <= 8

test "whatever is typed and pressed, a plant is saved with just the kinds that were picked" (
  steps: Steps,
) {
  set_time_limit(2m)
  play(() => {
    society = society_with_nested_names()
    id = society.post_plant(society.ann)
    form = "/plants/{id}/edit"
    tab = society.ann.open_tab(form)
    for step in steps {
      (typed, before) = (tab.value(wanted), chips(tab))
      match step {
        :search(search) => tab.type(wanted, search.text())
        :press(key) => tab.press_in(wanted, key.name)
        :leave => tab.focus("Plant's name")
        :reload => tab.reload()
      }

      // With the list closed, Enter sends the form.
      if tab.address() != form {
        expect typed.is_blank() and society.ann.send(Server.plants.one(id)).wanted == before
        return
      }

      expect chips(tab).all(name => before.has(name) or matches_for(typed).has(name))
      expect offered(tab).all(name => matches_for(tab.value(wanted)).has(name))
    }

    (left, picked) = (tab.value(wanted), chips(tab))
    tab.click("Save")
    refusal = if matches_for(left).is_empty() { unlisted } else { unpicked }
    expect tab.texts(css(".field-error")) == if left.is_blank() { [] } else { [Text(refusal)] }
    expect society.ann.send(Server.plants.one(id)).wanted
      == if left.is_blank() { picked } else { ["Vanda dearei"] }
  })
}
