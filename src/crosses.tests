// Two people take a cross through its stages, each on their own page.
import calls { Edit }
import test_tabs { BrowserTab, css }
import server/scenarios { wait }
import ../share/calendar { date }
import ./helpers/growers { ask, make_move, new_society, stage_of }
import ./helpers/screens { badges_under, moves_on, nothing_waiting, shows_headline }
import ./listings { PlantDetails, PollenDetails }
import ./main { play }
import ./plants
import ./pollen

with scenarios, test_tabs

fn shares_on(tab: BrowserTab) -> List<Text> { tab.texts(css(".card > .shares .share")) }

test "a grower asks, the donor offers other shares, and they agree" {
  play(() => {
    society = new_society()
    _ = society.list_pollen(society.bo)
    ann = society.ann.open_tab("/plants/{society.post_plant(society.ann)}")
    ann.click("Ask for it")
    ann.type("Your share", "70")
    expect ann.has_text(css(".example"), "Of 25 seedlings, you'd get 18 and bo 7.")
    ann.click("Send offer")
    expect shows_headline(ann, "Waiting for bo to answer") and not ann.is_visible("Accept")
    expect ann.texts(css("h1")) == ["Aerides odorata × Vanda dearei"]
    expect ann.texts(css(".facts dd")) == ["10 to 20 Mar 2027", "1 Apr 2027"]

    bo = society.bo.open_tab(ann.address())
    expect shares_on(bo) == ["30% for you", "70% for ann"]
    bo.click("Offer other shares")
    bo.click("40/60")
    bo.click("Send offer")

    expect shows_headline(ann, "bo has made you an offer")
    expect shares_on(ann) == ["60% for you", "40% for bo"]
    expect (ann.attribute(css(".bar div"), "style") else "").contains("width: 60%")
    ann.click("Accept")
    expect ann.has_text(css("dialog"), "You get 60% of the seedlings, and bo gets 40%.")
    ann.click("Agree")
    expect shows_headline(bo, "Arrange the hand-over") and bo.is_visible("Agreed and fixed")
    expect not bo.is_visible("Offer other shares")
    expect not ann.received_text().contains("bo@") and not bo.received_text().contains("ann@")
  })
}

test "a donor offers pollen, and can withdraw the offer" {
  play(() => {
    society = new_society()
    plant = society.post_plant(society.ann)
    bo = society.bo.open_tab("/pollen/{society.list_pollen(society.bo)}")
    bo.click("Offer pollen")
    bo.type("Your share", "0")
    bo.click("Send offer")
    ann = society.ann.open_tab("/plants/{plant}")
    ann.click("See your cross")
    expect shares_on(ann) == ["100% for you", "0% for bo"] and ann.is_visible("Decline")
    bo.click("Withdraw")
    bo.click("End it")
    expect shows_headline(ann, "No agreement was made")
  })
}

test "the seedlings are counted, corrected and divided, with the odd one for the grower" {
  play(() => {
    society = new_society()
    id = society.agreed_cross(donor_percent: 50)
    [ann, bo] = society.tabs_on(id)
    bo.click("Pollen handed over")
    bo.click("Yes, it has")
    expect shows_headline(ann, "Pollinate the flower when it opens")
    wait(1s)
    ann.type("Pollinated on", "2027-03-02")
    ann.click("Record pollination")
    ann.click("Yes, I did")
    expect ann.is_visible("That day hasn't come yet.")
    ann.type("Pollinated on", "2027-03-01")
    ann.click("Record pollination")
    ann.click("Yes, I did")
    expect ann.texts(css("[aria-current=step]")) == ["Pollinated"]

    ann.type("Number of seedlings", "0")
    ann.click("Record batch 1")
    expect ann.is_visible("Enter a number from 1 to 1,000,000.")
    ann.type("Number of seedlings", "2400")
    ann.click("This is the last batch")
    ann.click("Record batch 1")
    expect ann.texts(css(".tray")) == ["1,200 for you", "1,200 for bo"]
    ann.click("Correct batch 1")
    ann.type("Seedlings in batch 1", "25")
    ann.click("Save correction")
    expect ann.texts(css(".count")) == ["13 for you", "12 for bo"]
    expect ann.count(css(".tray:first-child svg")) == 13 and ann.count(css(".tray svg")) == 25

    expect ann.texts(css(".tray:first-child small")) == ["That includes the odd one."]
    expect ann.count(css(".odd-one")) == 1
    expect ann.texts(css(".facts dd"))
      == ["10 to 20 Mar 2027", "1 Apr 2027", "1 Mar 2027 Correct pollination"]

    bo.reload()
    expect bo.texts(css(".count")) == ["12 for you", "13 for ann"]
      and bo.is_visible("25 seedlings counted")
    expect bo.texts(css(".tray:last-child small")) == ["That includes the odd one."]
    bo.click("Confirm batch 1")
    bo.click("Yes, I do")
    expect shows_headline(ann, "The seedlings have been shared")
    expect not ann.is_visible("Correct batch 1")
  })
}

test "shares that change while someone is deciding aren't agreed unseen" {
  play(() => {
    society = new_society()
    id = society.offered_cross(donor_percent: 50)
    bo = society.bo.open_tab("/crosses/{id}")
    bo.click("Accept")
    make_move(society.ann, id, :offer(5))
    wait(each(0s, 20s))
    bo.click("Agree")
    expect bo.has_text(css("body"), "has changed since")
    expect stage_of(society.bo, id) == :offered(:grower)
    expect shares_on(bo) == ["5% for you", "95% for ann"]
    bo.click("Accept")
    bo.click("Agree")
    expect stage_of(society.bo, id) == :agreed
  })
}

test "whoever accepts second is told that the last portion has gone" {
  play(() => {
    society = new_society()
    anns = society.offered_cross()
    cys = ask(society.cy, society.post_plant(society.cy))
    for id in [copy anns, copy cys] { make_move(society.bo, id, :offer(40)) }
    cy = society.cy.open_tab("/crosses/{cys}")
    cy.click("Accept")
    cy.set_network(:late_request(2s))
    cy.click("Agree")
    make_move(society.ann, anns, :agree)
    expect shows_headline(cy, "This can't be agreed now") and not cy.is_visible("Accept")
    expect cy.texts(css(".alert")) == ["The last portion of this pollen has been promised."]
  })
}

test "an offer can only be ended while its pollen is off the list" {
  play(() => {
    society = new_society()
    id = society.offered_cross(donor_percent: 40)
    lot = society.bo.send(Server.crosses.one(id)).pollen_id
    society.bo.send(Server.pollen.set_withdrawn(lot, true))
    [ann, bo] = society.tabs_on(id)
    for tab in [ann, bo] {
      expect shows_headline(tab, "This can't be agreed now")
      expect tab.texts(css(".alert")) == ["The pollen has been taken off the list."]
    }

    expect moves_on(ann) == ["Withdraw"] and moves_on(bo) == ["Decline"]
    expect society.bo.open_tab("/").is_visible(nothing_waiting)
    society.bo.send(Server.pollen.set_withdrawn(lot, false))
    bo.reload()
    expect moves_on(bo) == ["Accept", "Offer other shares", "Decline"]
  })
}

test "both are told if an offer's plant is taken off the list, or wants another kind" {
  play(() => {
    society = new_society()
    (id, ann) = (society.offered_cross(donor_percent: 40), copy society.ann)
    plant = ann.send(Server.plants.one(society.plant_in(id)))
    reason = if each(true, false) {
      ann.send(Server.plants.set_withdrawn(plant.id, true))
      "The plant has been taken off the list."
    } else {
      edited = PlantDetails { ..plant.details, wanted: [society.renanthera] }
      _ = ann.send(Server.plants.update(plant.id, Edit.of(plant.details, edited)))
      "The grower isn't looking for this kind of pollen."
    }

    for tab in society.tabs_on(id) {
      expect shows_headline(tab, "This can't be agreed now")
      expect tab.texts(css(".alert")) == [Text(reason)]
    }
  })
}

test "an offer is made once, whatever the network does" {
  play(() => {
    society = new_society()
    _ = society.list_pollen(society.bo)
    ann = society.ann.open_tab("/plants/{society.post_plant(society.ann)}")
    ann.click("Ask for it")
    ann.set_network(each(:lost_request(1), :lost_reply(1), :repeat(5s)))
    ann.click("Send offer")
    wait(45s)
    expect society.ann.send(Server.crosses.mine()).size == 1
    expect ann.address().starts_with("/crosses/")
  })
}

test "seedlings that come up after the grower gave up are still shared" {
  play(() => {
    society = new_society()
    id = society.agreed_cross(donor_percent: 75)
    make_move(society.bo, id, :hand_over)
    make_move(society.ann, id, :pollinate(date("2027-03-01")))
    ann = society.ann.open_tab("/crosses/{id}")
    ann.click("No seedlings came")
    ann.click("Record it")
    expect shows_headline(ann, "No seedlings came of it")
    ann.type("Number of seedlings", "5")
    ann.click("Record batch 1")
    expect ann.texts(css(".count")) == ["2 for you", "3 for bo"]
  })
}

test "a cross shows where to collect the pollen, and the other person's notes" {
  play(() => {
    society = new_society()
    details = PollenDetails { use_by: date("2027-04-01"), area: "Bedok", notes: "Scented" }
    _ = society.bo.send(Server.pollen.add(details, society.vanda))
    address = "/crosses/{ask(society.ann, society.post_plant(society.ann))}"
    expect society.ann.open_tab(address).texts(css(".facts dd"))[2..] == ["Bedok", "Scented"]
    expect society.bo.open_tab(address).texts(css(".facts dd"))[2..] == ["Bedok"]
  })
}

test "an offer that came to nothing doesn't show pollen that's been taken off the list" {
  play(() => {
    society = new_society()
    (id, bo) = (society.offered_cross(), copy society.bo)
    make_move(bo, id, :drop)
    lot = copy bo.send(Server.pollen.mine())[0]
    bo.send(Server.pollen.set_withdrawn(lot.id, true))
    edited = PollenDetails { ..lot.details, area: "Bedok", notes: "Kept for Cy" }
    _ = bo.send(Server.pollen.update(lot.id, Edit.of(lot.details, edited)))
    shown = society.ann.send(Server.crosses.one(id))
    expect (shown.area, shown.partners_notes) == ("", "")
  })
}

test "clicking about at random never breaks a screen" {
  set_time_limit(3m)
  play(() => {
    society = new_society()
    id = society.offered_cross()
    tab = each(society.ann, society.bo, society.admin).open_tab("/crosses/{id}")
    tab.run_random_steps(60)
  })
}

// ## Lists

test "each person's crosses are sorted by whose move it is" {
  play(() => {
    society = new_society()
    (ann, bo) = (copy society.ann, copy society.bo)
    counted = society.handed_over_cross(donor_percent: 30)
    society.make_moves(counted, [:pollinate(date("2027-03-01")), :add_batch(1, 11, true)])
    _ = society.handed_over_cross()
    make_move(ann, society.agreed_cross(), :call_off)
    _ = ask(ann, society.post_plant(ann), donor_percent: 10)

    tab = bo.open_tab("/crosses")
    expect badges_under(tab, "Your move") == ["ann has made you an offer", "Batch 1 is ready"]
    expect badges_under(tab, "Under way") == ["Waiting for ann to pollinate"]
    expect badges_under(tab, "Finished") == ["Called off"]
    expect tab.texts(css("section[aria-label='Your move'] .cross p")) == [
      "Your pollen, on ann's plant · 10% for you",
      "Your pollen, on ann's plant · 3 seedlings for you, 3 still to collect",
    ]
    expect tab.texts(css("nav .waiting")) == ["2"]

    home = ann.open_tab("/")
    expect badges_under(home, "Your move") == ["Pollinate the flower when it opens"]
    expect home.is_visible("One cross is waiting for you.")
    expect society.cy.open_tab("/crosses").count(css(".cross, nav .waiting")) == 0
  })
}

test "a listing's screen has just its own crosses" {
  play(() => {
    society = new_society()
    first = society.ann.send(Server.crosses.one(society.agreed_cross()))
    _ = society.offered_cross()
    ann = society.ann.open_tab("/plants/{first.plant_id}")
    expect badges_under(ann, "Its crosses") == ["Waiting for bo to record the hand-over"]
    bo = society.bo.open_tab("/pollen/{first.pollen_id}")
    expect badges_under(bo, "Its crosses") == ["Arrange the hand-over"]
    expect bo.is_visible("All promised") and bo.is_visible("0 of 1")
  })
}

test "the home screen has the listings that are still current" {
  play(() => {
    society = new_society()
    ann = copy society.ann
    tab = ann.open_tab("/")
    expect tab.is_visible("How it works")
    ann.send(Server.plants.set_withdrawn(society.post_plant(ann, "2027-03-05"), true))
    ann.send(Server.pollen.set_withdrawn(society.list_pollen(ann, "2027-03-05"), true))
    _ = (society.post_plant(ann), society.list_pollen(ann))
    tab.reload()
    expect tab.texts(css(".tile .when")) == ["10 to 20 Mar 2027", "Use by 1 Apr 2027"]
    expect not tab.is_visible("How it works")
  })
}
