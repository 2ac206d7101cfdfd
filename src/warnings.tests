// Telling both people when the dates of a cross that they've agreed on go wrong.
import test_tabs { BrowserTab, css }
import server/scenarios { Checkpoint, TestClient, checkpoint, move_clock }
import ../share/calendar { date }
import ./crosses
import ./helpers/growers { Reached, ask, make_move, moves_to, new_society, portions_left }
import ./helpers/inbox { last_mail, mail_count, wait_for_news }
import ./helpers/screens { badges_under, nothing_waiting, shows_headline }
import ./history
import ./main { play }

with scenarios, test_tabs

const too_soon = "The pollen expires before the flower opens."

// Ann's, Bo's and Cy's, once the news has been gathered.
fn mails_since(since: Checkpoint) -> List<Int> {
  wait_for_news()
  ["ann", "bo", "cy"].map(name => mail_count(name, since))
}

// The warnings that a list of crosses shows for this one.
fn warnings_in(tab: BrowserTab, id: Str) -> List<Text> {
  tab.texts(css(".cross:has(a[href='/crosses/{id}']) .warning"))
}

fn expect_warnings(member: TestClient, id: Str, expected: [Text]) {
  tab = member.open_tab("/")
  expect warnings_in(tab, id) == expected
  if not expected.is_empty() { expect tab.is_visible("One cross is waiting for you.") }
  tab.visit("/crosses")
  expect warnings_in(tab, id) == expected
  tab.close()
}

test "a grower is told when her agreed pollen's use-by date moves to before her flower" {
  play(() => {
    society = new_society()
    (ann, bo, cy) = (copy society.ann, copy society.bo, copy society.cy)
    lot = society.list_pollen(bo, "2027-04-01", portions: 2)
    anns = ask(ann, society.post_plant(ann), 40)
    cys = ask(cy, society.post_plant(cy, "2027-03-03", "2027-03-08"))
    for id in [copy anns, copy cys] { make_move(bo, id, :agree) }
    wait_for_news()

    since = checkpoint()
    society.move_use_by(lot, "2027-03-05")
    expect mails_since(since) == [1, 0, 0]
    expect last_mail("ann", since).lines()[1] == "https://app.example/crosses/{anns}"
    expect_warnings(ann, anns, [too_soon])
    expect_warnings(cy, cys, [])
    expect cy.open_tab("/").is_visible(nothing_waiting)
    for address in ["/", "/crosses"] {
      bos = bo.open_tab(address)
      expect warnings_in(bos, anns) == [too_soon] and warnings_in(bos, cys).is_empty()
      expect bos.texts(css("nav .waiting")) == ["2"]
    }

    society.move_use_by(lot, "2027-03-06")
    expect mails_since(since) == [1, 0, 0]
    society.move_use_by(lot, "2027-03-10")
    expect mails_since(since) == [1, 0, 0]
    for member in [copy ann, copy bo] { expect_warnings(member, anns, []) }
    expect ann.open_tab("/").is_visible(nothing_waiting)

    terms = ann.send(Server.crosses.one(anns)).terms
    expect (terms.stage, terms.donor_percent) is (:agreed, 40) and portions_left(bo) == 0
    expect ann.send(Server.history.list(anns)).size == 2
  })
}

test "a donor is told when the flower is put off, unless it's been pollinated" {
  play(() => {
    society = new_society()
    (id, is_pollinated) = (society.handed_over_cross(), each(false, true))
    if is_pollinated { make_move(society.ann, id, :pollinate(date("2027-03-01"))) }
    wait_for_news()

    since = checkpoint()
    society.move_flowering(society.plant_in(id), "2027-04-05", "2027-04-10")
    expect mails_since(since) == if is_pollinated { [0, 0, 0] } else { [0, 1, 0] }
    for member in [copy society.ann, copy society.bo] {
      expect_warnings(member, id, if is_pollinated { [] } else { [too_soon] })
    }
  })
}

test "both are warned if the flower is put off past the pollen's date, and can call it off" {
  play(() => {
    society = new_society()
    _ = society.list_pollen(society.bo, "2027-03-12")
    plant = society.post_plant(society.ann)
    id = ask(society.ann, plant)
    make_move(society.bo, id, :agree)
    society.move_flowering(plant, "2027-03-13")
    tab = each(society.ann, society.bo).open_tab("/crosses/{id}")
    expect tab.texts(css(".alert")) == ["The pollen expires before the flower opens."]
    tab.click("Call it off")
    tab.click("Call off")
    expect shows_headline(tab, "Called off")
  })
}

test "pollen that expires as the days pass brings a warning for both, but no mail" {
  play(() => {
    society = new_society()
    _ = society.list_pollen(society.bo, "2027-03-02")
    id = ask(society.ann, society.post_plant(society.ann, "2027-03-02"))
    make_move(society.bo, id, :agree)
    wait_for_news()

    since = checkpoint()
    move_clock(48h)
    expect mails_since(since) == [0, 0, 0]
    for member in [copy society.ann, copy society.bo] {
      expect_warnings(member, id, ["The pollen is past its use-by date."])
    }
  })
}

test "an agreed cross waits for both from the day after its flower's last" {
  play(() => {
    society = new_society()
    id = society.agreed_cross(donor_percent: 40)
    last_day = society.on("2027-03-20")
    for member in [copy last_day.ann, copy last_day.bo] { expect_warnings(member, id, []) }
    expect last_day.ann.open_tab("/").is_visible(nothing_waiting)

    (day_after, over) = (last_day.on("2027-03-21"), "The plant has finished flowering.")
    for member in [copy day_after.ann, copy day_after.bo] { expect_warnings(member, id, [over]) }
    expect badges_under(day_after.ann.open_tab("/"), "Check the dates")
      == [over, "Waiting for bo to record the hand-over"]
    expect badges_under(day_after.bo.open_tab("/"), "Your move") == [over, "Arrange the hand-over"]
  })
}

// ## Any edits, at any stage

// Leaving out the rest has more of the runs begin at a stage that can have a warning.
type Start = Reached where it is :agreed | :handed_over | :offered | :pollinated | :called_off

// These count from today, so that the edit is never refused.
type Days = Int where 0 <= it <= 3
type Step = use_by(Days) | flowering(opens: Days, lasts: Days) | two_days_pass
type Steps = List<Step> where it.size <= 5

fn in_march(day: Int) -> Text { "2027-03-{day.zero_pad(2)}" }

test "whatever becomes of the dates, just the two in an agreed cross are told" (
  reached: Start,
  steps: Steps,
) {
  set_time_limit(5m)
  play(() => {
    society = new_society()
    var today = 1, opens = 2, closes = 3, use_by = 2
    lot = society.list_pollen(society.bo, in_march(use_by))
    plant = society.post_plant(society.ann, in_march(opens), in_march(closes))
    id = ask(society.ann, plant)
    society.make_moves(id, moves_to(reached))
    wait_for_news()
    is_watched = reached is :agreed | :handed_over
    for step in steps {
      (since, lasted) = (checkpoint(), opens <= use_by)
      match step {
        :use_by(days) => {
          use_by = today + days
          society.move_use_by(lot, in_march(use_by))
        }
        :flowering(days, lasts) => {
          opens = today + days
          closes = opens + lasts
          society.move_flowering(plant, in_march(opens), in_march(closes))
        }
        :two_days_pass => {
          move_clock(48h)
          today += 2
        }
      }

      told = if is_watched and lasted and use_by < opens { 1 } else { 0 }
      expect mails_since(since) == if step is :use_by(_) { [told, 0, 0] } else { [0, told, 0] }

      // The lists have whatever warning the cross's own screen has.
      warning = society.ann.send(Server.crosses.one(id)).warning
      if is_watched {
        expect (warning is none) == (max(today, opens) <= min(closes, use_by))
      }

      expected: List<Text> = if is_watched and warning is some(it) { [it] } else { [] }
      for member in [copy society.ann, copy society.bo] { expect_warnings(member, id, expected) }
    }

    expect society.cy.open_tab("/").is_visible(nothing_waiting)
  })
}
