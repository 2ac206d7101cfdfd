// What becomes of a cross when its listings' dates are edited.
import calls { Edit }
import tasks
import test_tabs { BrowserTab, css }
import server/scenarios { wait }
import ../share/calendar { date }
import ./crosses
import ./helpers/growers {
  ask, make_move, move_call, new_society, offer, portions_left, society_in_january, stage_of,
}
import ./helpers/screens { moves_on, shows_headline }
import ./listings { PlantDetails }
import ./main { play }
import ./plants

with scenarios, test_tabs

fn dates_on(tab: BrowserTab) -> List<Text> { tab.texts(css(".facts dd"))[..2] }

// ## Offers

test "an offer for January can't be accepted for July, until it's made again" {
  play(() => {
    (society, plant, lot) = society_in_january()
    id = offer(society.bo, lot, 40)
    society.move_flowering(plant, "2027-07-20", "2027-07-27")
    expect make_move(society.ann, id, :agree) fails e and e.message.contains("dates have changed")
    expect portions_left(society.bo) == 1
    tabs = society.tabs_on(id)
    for tab in tabs {
      expect shows_headline(tab, "The dates have changed") and not tab.is_visible("Accept")
      expect tab.texts(css(".alert")) == [
        "This offer was for a flowering of 20 to 27 Jan 2027. That has changed, so it can't be accepted.",
      ]
      expect dates_on(tab) == ["20 to 27 Jul 2027", "31 Dec 2027"]
    }

    expect tabs.map(tab => moves_on(tab).join(", "))
      == ["Offer again, Decline", "Offer again, Withdraw"]
    tabs[1].click("Offer again")
    tabs[1].click("Send offer")
    expect society.ann.send(Server.crosses.one(id)).terms.donor_percent == 40
    make_move(society.ann, id, :agree)
    expect portions_left(society.bo) == 0
  })
}

test "an offer stands once the dates are put back, whatever else is edited" {
  play(() => {
    (society, plant, lot) = society_in_january()
    id = ask(society.ann, plant, 40)
    society.move_use_by(lot, "2027-11-30")
    expect make_move(society.bo, id, :agree) fails e and e.message.contains("dates have changed")
    expect society.ann.open_tab("/crosses/{id}").texts(css(".alert")) == [
      "This offer was for a use-by date of 31 Dec 2027. That has changed, so it can't be accepted.",
    ]

    society.move_use_by(lot, "2027-12-31", notes: "Scented")
    society.move_flowering(plant, "2027-01-20", "2027-01-28")
    bo = society.bo.open_tab("/crosses/{id}")
    expect dates_on(bo) == ["20 to 28 Jan 2027", "31 Dec 2027"] and bo.count(css(".alert")) == 0
    bo.click("Accept")
    bo.click("Agree")
    terms = society.ann.send(Server.crosses.one(id)).terms
    expect (terms.stage, terms.donor_percent) is (:agreed, 40)
  })
}

test "dates that change while someone is choosing shares aren't offered for unseen" {
  play(() => {
    (society, plant, lot) = society_in_january()
    (address, button) = if each(true, false) {
      ("/pollen/{lot}", "Offer pollen")
    } else {
      ("/crosses/{offer(society.bo, lot, 40)}", "Offer other shares")
    }

    bo = society.bo.open_tab(address)
    bo.click(button)
    society.move_flowering(plant, "2027-07-20", "2027-07-27")
    wait(each(0s, 20s))
    bo.click("Send offer")
    expect bo.has_text(css("body"), "has changed since")
    expect not society.ann.send(Server.crosses.mine()).any(it => it.actions.has(:agree))
  })
}

test "a flowering that's moved while the donor is deciding isn't agreed to unseen" {
  play(() => {
    society = new_society()
    id = society.offered_cross(donor_percent: 40)
    bo = society.bo.open_tab("/crosses/{id}")
    bo.click("Accept")
    expect bo.is_visible("Agree to these shares?")
    society.move_flowering(society.plant_in(id), "2027-03-12", "2027-03-22")
    wait(each(0s, 20s))
    bo.click("Agree")
    expect bo.has_text(css("body"), "has changed since")
    expect portions_left(society.bo) == 1 and dates_on(bo)[0] == "12 to 22 Mar 2027"

    bo.click("Accept")
    bo.click("Agree")
    terms = society.bo.send(Server.crosses.one(id)).terms
    expect (terms.stage, terms.donor_percent) is (:agreed, 40) and portions_left(society.bo) == 0
  })
}

test "a flowering that's moved just as an offer is sent doesn't become what was offered" {
  play(() => {
    (society, plant, _) = society_in_january()
    id = ask(society.ann, plant)
    details = society.ann.send(Server.plants.one(plant)).details
    longer = PlantDetails { ..details, closes: date("2027-07-27") }
    moving = Server.plants.update(plant, Edit.of(details, longer))
    offering = move_call(society.bo, id, :offer(40))
    simulate(only: [], () => {
      replies = tasks.map_index(2, i => {
        if i == 0 { society.ann.post_call(moving) } else { society.bo.post_call(offering) }
      })

      expect replies[0].status() == 200
      expect (stage_of(society.ann, id) == :offered(:donor)) == (replies[1].status() == 200)
      expect make_move(society.ann, id, :agree) fails e and e.kind is :invalid
    })
  })
}

// ## Past crosses

test "last year's cross keeps its dates when its listings are used again" {
  play(() => {
    (on_the_9th, plant, lot) = society_in_january()
    id = offer(on_the_9th.bo, lot, 40)
    on_the_9th.make_moves(id, [:agree, :hand_over])
    society = on_the_9th.on("2027-01-21")
    make_move(society.ann, id, :pollinate(date("2027-01-21")))
    society.move_flowering(plant, "2028-01-20", "2028-01-27")
    society.move_use_by(lot, "2028-06-30")
    tabs = society.tabs_on(id)
    for tab in tabs { expect dates_on(tab) == ["20 to 27 Jan 2027", "31 Dec 2027"] }

    tabs[0].type("Number of seedlings", "7")
    tabs[0].click("Record batch 1")
    expect tabs[0].texts(css(".count")) == ["5 for you", "2 for bo"]
    expect dates_on(tabs[0]) == ["20 to 27 Jan 2027", "31 Dec 2027"]
  })
}

test "a declined cross keeps its dates" {
  play(() => {
    (society, plant, lot) = society_in_january()
    id = offer(society.bo, lot, 40)
    make_move(society.ann, id, :drop)
    society.ann.send(Server.plants.set_withdrawn(plant, true))
    society.move_flowering(plant, "2027-07-20", "2027-07-27")
    for tab in society.tabs_on(id) { expect dates_on(tab) == ["20 to 27 Jan 2027", "31 Dec 2027"] }
  })
}
