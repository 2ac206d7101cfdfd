// No name may turn the words around it backwards, whenever it was saved.
import test_tabs { BrowserTab, css }
import server/scenarios { TestClient }
import ../share/calendar { date }
import ./account { UserName }
import ./crosses
import ./helpers/accounts { older_names, renaming, returning }
import ./helpers/growers { add_batch, ask, make_move, new_society }
import ./kinds { KindDetails }
import ./listings { Label, PlantDetails, PollenDetails }
import ./main { play, play_on }
import ./plants
import ./pollen
import ./state { KindName }

with scenarios, test_tabs

test "names that an earlier release saved stay, and don't turn the words around them" {
  play_on(older_names, () => {
    (ann, bo) = (returning("ann"), returning("bo"))
    expect bo.send(Server.account.my_name()) == "bo\u{202e}"
    address = "/crosses/{bo.send(Server.crosses.mine())[0].terms.id}"
    bos = bo.open_tab(address)
    bos.click("Accept")
    bos.click("Agree")
    anns = ann.open_tab(address)
    expect anns.texts(css(".event p"))
      == ["You offered 60% for you and 40% for bo.", "bo agreed to the shares."]
    expect anns.has_text(css(".example"), "Of 25 seedlings, you'd get 15 and bo 10.")
    for tab in [anns, bos] {
      expect tab.texts(css("h1")) == ["Aerides odorata ‘Pet’ × Vanda dearei"]
    }
  })
}

// ## Any name, on every screen

// All but the first can change the order of what follows them. The last three end a paragraph, and
// with it any isolate that's open.
table Piece          | text: Str {
  latin              | "Pet"
  hebrew             | "שרה"
  arabic             | "ورد"
  arabic_digit       | "٣"
  adlam              | "\u{1e900}"
  right_to_left_mark | "\u{200f}"
  arabic_mark        | "\u{61c}"
  embedding          | "\u{202b}"
  override           | "\u{202e}"
  end_of_override    | "\u{202c}"
  isolate            | "\u{2067}"
  neutral_isolate    | "\u{2068}"
  end_of_isolate     | "\u{2069}"
  paragraph          | "\u{2029}"
  next_line          | "\u{85}"
  separator          | "\u{1c}"
}

type Pieces = List<Piece> where it.size <= 5

// Whether anything in a line that's read from left to right can turn its neighbors. Only letters
// and marks that are inside a closed isolate can't.
fn can_turn(line: Str) -> Bool {
  var is_isolated = false
  for char in line.chars {
    piece =
      Piece.all.first_where(it => it is not :latin and it.text.contains("{char}")) else continue
    match (piece, is_isolated) {
      (:neutral_isolate, false) => is_isolated = true
      (:end_of_isolate, true) => is_isolated = false
      (:hebrew | :arabic | :arabic_digit | :adlam | :right_to_left_mark | :arabic_mark, true) => {}
      else => return true
    }
  }

  is_isolated
}

// An avatar's initial is in a box of its own.
fn expect_in_order(tab: BrowserTab) {
  lines = tab.texts(css("body :not(.avatar):not(:has(.avatar))")) + [tab.title()]
  expect lines.filter(line => can_turn(line)) == []
}

const lists: List<Text> = ["/crosses", "/society", "/society?show=plants"]

// Looks at Home too.
fn expect_in_order_at(member: TestClient, addresses: [Text]) {
  tab = member.open_tab("/")
  expect_in_order(tab)
  for address in addresses {
    tab.visit(address)
    expect_in_order(tab)
  }
}

test "whatever people, plants and places are called, every screen reads in order" (pieces: Pieces) {
  set_time_limit(5m)
  play(() => {
    society = new_society()
    (admin, ann, bo) = (copy society.admin, copy society.ann, copy society.bo)
    for (member, name) in [(copy ann, "שרה"), (copy bo, "ورد ٣")] {
      _ = member.send(renaming(member, UserName.of(name) else panic("too long")))
    }

    text = pieces.map(it => it.text).join("")
    (label, day) = (Label.of(text) else panic("too long"), date("2027-03-01"))
    name = KindName.of("Vanda {text}") else panic("too long")
    kind = admin.send(Server.kinds.add(KindDetails { name }))
    lot = bo.send(Server.pollen.add(PollenDetails { label, use_by: day }, kind))
    details = PlantDetails { label, opens: day, closes: day, wanted: [kind, society.vanda] }
    plant = ann.send(Server.plants.add(details, kind))
    id = ask(ann, plant)
    expect_in_order_at(ann, lists + ["/plants/{plant}", "/crosses/{id}"])
    expect_in_order_at(bo, ["/crosses", "/pollen/{lot}", "/crosses/{id}"])
    expect_in_order_at(admin, ["/people"])

    // A suggestion is the only place where an area has other words beside it.
    _ = bo.send(Server.pollen.add(PollenDetails { use_by: day, area: label }, kind))
    expect not ann.open_tab("/plants/{plant}").texts(css(".who")).any(line => can_turn(line))
    bo.send(Server.pollen.set_withdrawn(bo.send(Server.pollen.mine())[1].id, true))

    make_move(bo, id, :agree)
    make_move(bo, id, :hand_over)
    make_move(ann, id, :pollinate(day))
    add_batch(ann, id, 19)
    for member in [ann, bo] { expect_in_order_at(member, ["/crosses", "/crosses/{id}"]) }
  })
}

test "every screen reads in order with the names that an earlier release saved" {
  play_on(older_names, () => {
    (ann, bo) = (returning("ann"), returning("bo"))
    cross = copy ann.send(Server.crosses.mine())[0]
    expect_in_order_at(ann, lists + ["/plants/{cross.plant_id}", "/crosses/{cross.terms.id}"])
    expect_in_order_at(bo, lists + ["/pollen/{cross.pollen_id}", "/crosses/{cross.terms.id}"])
    expect_in_order_at(returning("cy"), ["/people"])
  })
}
