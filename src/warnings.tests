// Telling both people when the dates of a cross that they've agreed on go wrong.
import test_tabs { BrowserTab, css }
import server/scenarios { Checkpoint, TestClient, checkpoint, wait }
import ../share/calendar { date }
import ./crosses
import ./growers { ask, make_move, new_society, portions_left }
import ./history
import ./main { play }
import ./news { last_mail, mail_count }

with scenarios, test_tabs

const too_soon = "The pollen expires before the flower opens."
const nothing_waiting = "Nothing is waiting for you today."

// Ann's, Bo's and Cy's, once the news has been gathered.
fn mails_since(since: Checkpoint) -> List<Int> {
  wait(16m)
  ["ann", "bo", "cy"].map(name => mail_count(name, since))
}

// The warnings that a list of crosses shows for this one.
fn warnings_in(tab: BrowserTab, id: Str) -> List<Text> {
  tab.texts(css(".cross:has(a[href='/crosses/{id}']) .warning"))
}

fn expect_warnings(member: TestClient, id: Str, expected: [Text]) {
  tab = member.open_tab("/")
  expect warnings_in(tab, id) == expected
  if not expected.is_empty() { expect tab.is_visible("One cross is waiting for you.") }
  tab.visit("/crosses")
  expect warnings_in(tab, id) == expected
  tab.close()
}

test "a grower is told when her agreed pollen's use-by date moves to before her flower" {
  play(() => {
    society = new_society()
    (ann, bo, cy) = (copy society.ann, copy society.bo, copy society.cy)
    lot = society.list_pollen(bo, "2027-04-01", portions: 2)
    anns = ask(ann, society.post_plant(ann), 40)
    cys = ask(cy, society.post_plant(cy, "2027-03-03", "2027-03-08"))
    for id in [copy anns, copy cys] { make_move(bo, id, :agree) }
    wait(16m)

    since = checkpoint()
    society.move_use_by(lot, "2027-03-05")
    expect mails_since(since) == [1, 0, 0]
    expect last_mail("ann", since).lines()[1] == "https://app.example/crosses/{anns}"
    expect_warnings(ann, anns, [too_soon])
    expect_warnings(cy, cys, [])
    expect cy.open_tab("/").is_visible(nothing_waiting)
    for address in ["/", "/crosses"] {
      bos = bo.open_tab(address)
      expect warnings_in(bos, anns) == [too_soon] and warnings_in(bos, cys).is_empty()
      expect bos.texts(css("nav .waiting")) == ["2"]
    }

    society.move_use_by(lot, "2027-03-06")
    expect mails_since(since) == [1, 0, 0]
    society.move_use_by(lot, "2027-03-10")
    expect mails_since(since) == [1, 0, 0]
    for member in [copy ann, copy bo] { expect_warnings(member, anns, []) }
    expect ann.open_tab("/").is_visible(nothing_waiting)

    terms = ann.send(Server.crosses.one(anns)).terms
    expect (terms.stage, terms.donor_percent) is (:agreed, 40) and portions_left(bo) == 0
    expect ann.send(Server.history.list(anns)).size == 2
  })
}

test "a donor is told when the flower is put off, unless it's been pollinated" {
  play(() => {
    society = new_society()
    (id, is_pollinated) = (society.handed_over_cross(), each(false, true))
    if is_pollinated { make_move(society.ann, id, :pollinate(date("2027-03-01"))) }
    wait(16m)

    since = checkpoint()
    plant = society.ann.send(Server.crosses.one(id)).plant_id
    society.move_flowering(plant, "2027-04-05", "2027-04-10")
    expect mails_since(since) == if is_pollinated { [0, 0, 0] } else { [0, 1, 0] }
    for member in [copy society.ann, copy society.bo] {
      expect_warnings(member, id, if is_pollinated { [] } else { [too_soon] })
    }
  })
}
