// Ann corrects the day that she pollinated her plant with Bo's pollen.
import tasks
import test_tabs { BrowserTab, css }
import time { Date }
import server/scenarios { TestClient, wait }
import ../share/calendar { date }
import ./crosses { ShownCross, Terms }
import ./helpers/growers {
  Society, add_batch, ask, make_move, move_call, new_society, society_in_january,
}
import ./helpers/screens { pod_on, save_day }
import ./main { play }
import ./stages { Move }

with scenarios, test_tabs

// Returns the id of a cross at 40% for Bo. The first offer was on 20 January, Ann recorded the
// pollination as the 25th, and today is 1 December.
fn misdated_cross() -> (Society, Text) {
  (on_the_9th, plant_id, _) = society_in_january()
  on_the_20th = on_the_9th.on("2027-01-20")
  id = ask(on_the_20th.ann, plant_id, 40)
  on_the_20th.make_moves(id, [:agree, :hand_over])
  society = on_the_20th.on("2027-12-01")
  make_move(society.ann, id, :pollinate(date("2027-01-25")))
  (society, id)
}

fn correction(day: Str) -> Move { :correct_pollination(date(day)) }

fn correct(tab: BrowserTab, day: Str) {
  tab.click("Correct pollination")
  save_day(tab, "Pollinated on", day)
}

fn pollination_on(tab: BrowserTab) -> List<Text> { tab.texts(css(".pollinated span")) }

// The history from the pollination on.
fn events_on(tab: BrowserTab) -> List<Text> { tab.texts(css(".event p"))[3..] }

fn has_button(member: TestClient, id: Str) -> Bool {
  member.open_tab("/crosses/{id}").is_visible("Correct pollination")
}

test "both see the corrected day, and the history has both days" {
  play(() => {
    (society, id) = misdated_cross()
    ann = society.ann.open_tab("/crosses/{id}")
    ann.click("Correct pollination")
    expect ann.value("Pollinated on") == "2027-01-25"
    save_day(ann, "Pollinated on", "2027-01-22")
    expect ann.count(css("dialog")) == 0
    for (tab, author) in [(copy ann, "You"), (society.bo.open_tab("/crosses/{id}"), "ann")] {
      expect pollination_on(tab) == ["22 Jan 2027"]
      expect events_on(tab) == [
        "{author} pollinated the flower on 25 Jan 2027.",
        "{author} corrected the day of the pollination to 22 Jan 2027.",
      ]
    }

    ann.click("Correct pollination")
    expect ann.value("Pollinated on") == "2027-01-22"
  })
}

test "the form starts with the recorded day, whatever was typed and canceled before" {
  play(() => {
    (society, id) = misdated_cross()
    ann = society.ann.open_tab("/crosses/{id}")
    (button, label) = each(("Correct pollination", "Pollinated on"), ("Record sowing", "Sown on"))
    ann.click(button)
    ann.type(label, "2027-01-26")
    ann.click("Cancel")
    ann.click("Correct pollination")
    expect ann.value("Pollinated on") == "2027-01-25"
  })
}

test "the days to harvest follow a correction, which can't come after the harvest" {
  play(() => {
    (society, id) = misdated_cross()
    make_move(society.ann, id, :harvest(date("2027-05-21")))
    [ann, bo] = society.tabs_on(id)
    for tab in [ann, bo] { expect pod_on(tab)[1] == "116 days after pollination" }
    correct(ann, "2027-05-22")
    expect ann.is_visible("That's after the pod was harvested.")
    save_day(ann, "Pollinated on", "2027-01-22")
    bo.reload()
    for tab in [ann, bo] {
      expect pod_on(tab) == ["21 May 2027", "119 days after pollination", "Not recorded"]
    }
  })
}

test "the day is from the first offer to today, and can't be cleared" {
  play(() => {
    (society, id) = misdated_cross()
    ann = society.ann.open_tab("/crosses/{id}")
    correct(ann, "2027-01-19")
    expect ann.is_visible("That's before the first offer was made.")
    save_day(ann, "Pollinated on", "2027-12-02")
    expect ann.is_visible("That day hasn't come yet.")
    save_day(ann, "Pollinated on", "")
    ann.click("Cancel")
    expect pollination_on(ann) == ["25 Jan 2027"] and events_on(ann).size == 1

    for day in [20, 27] {
      correct(ann, "2027-01-{day}")
      expect pollination_on(ann) == ["{day} Jan 2027"]
    }

    expect events_on(ann).size == 3
  })
}

test "nobody but the grower can correct the day" {
  play(() => {
    (society, id) = misdated_cross()
    expect has_button(society.ann, id) and not has_button(society.bo, id)
    call = move_call(society.ann, id, correction("2027-01-22"))
    expect society.bo.send(call) fails e and e.message == "Only the grower can record that."
    for other in [copy society.cy, copy society.admin] {
      expect other.send(call) fails e and e.kind is :not_found
    }
  })
}

test "only a recorded day can be corrected" {
  play(() => {
    society = new_society()
    (id, ann, move) = (society.handed_over_cross(), copy society.ann, correction("2027-03-01"))
    expect make_move(ann, id, move) fails e
      and e.message == "The flower hasn't been pollinated yet."
    expect not has_button(ann, id)
    make_move(ann, id, :give_up)
    add_batch(ann, id, 4)
    expect make_move(ann, id, move) fails e and e.message == "No pollination was recorded."
    expect not has_button(ann, id)
  })
}

test "a correction changes nothing else, and is refused while the cross is finished" {
  play(() => {
    (society, id) = misdated_cross()
    (ann, bo) = (copy society.ann, copy society.bo)
    for seedlings in [7, 4] { add_batch(ann, id, seedlings) }
    make_move(bo, id, :confirm_batch(1))
    was = bo.send(Server.crosses.one(id))
    society.move_flowering(was.plant_id, "2027-12-05", "2027-12-12")
    make_move(ann, id, correction("2027-01-22"))
    expect bo.send(Server.crosses.one(id))
      == ShownCross { ..was, terms: Terms { ..was.terms, pollinated_on: date("2027-01-22") } }

    bos = bo.open_tab("/crosses/{id}")
    expect bos.is_visible("20 to 27 Jan 2027")
    expect bos.texts(css(".batches td:nth-child(2)")) == ["2", "2"]
    bos.visit("/crosses")
    expect bos.texts(css("section > h2")) == ["Your move"]

    make_move(bo, id, :confirm_batch(2))
    make_move(ann, id, :end_batches)
    expect make_move(ann, id, correction("2027-01-23")) fails e
      and e.message == "This cross is finished."
    expect not has_button(ann, id)

    add_batch(ann, id, 5)
    anns = ann.open_tab("/crosses/{id}")
    correct(anns, "2027-01-23")
    expect pollination_on(anns) == ["23 Jan 2027"]
  })
}

test "a correction from a screen that hasn't caught up is refused" {
  play(() => {
    (society, id) = misdated_cross()
    (first, behind) = (society.ann.open_tab("/crosses/{id}"), society.ann.open_tab("/crosses/{id}"))
    behind.click("Correct pollination")
    call = move_call(society.ann, id, correction("2027-01-23"))
    correct(first, "2027-01-22")
    expect society.ann.send(call) fails e and e.code == "changed_elsewhere"

    wait(each(0s, 20s))
    save_day(behind, "Pollinated on", "2027-01-23")
    expect behind.has_text(css("body"), "has changed since")
    expect pollination_on(behind) == ["22 Jan 2027"] and events_on(behind).size == 2
  })
}

test "of two corrections and a harvest that are sent at once, just one is saved" {
  play(() => {
    (society, id) = misdated_cross()
    (recorded, harvested) = (date("2027-01-25"), date("2027-01-26"))
    moves = [correction("2027-01-22"), correction("2027-01-27"), Move.harvest(harvested)]
    outcomes: List<(Date?, Date?)> = [
      (date("2027-01-22"), none),
      (date("2027-01-27"), none),
      (recorded, harvested),
    ]
    racing = moves.map(move => move_call(society.ann, id, move))
    simulate(only: [], () => {
      statuses = tasks.map_index(3, i => society.ann.post_call(racing[i]).status())
      expect statuses.count(it => it == 200) == 1 and statuses.all(it => it < 500)
      terms = society.bo.send(Server.crosses.one(id)).terms
      expect (terms.pollinated_on, terms.pod.harvested_on)
        == outcomes[statuses.find(200) else panic("one was saved")]
    })
  })
}
