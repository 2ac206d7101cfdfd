import test_tabs { BrowserTab, css }
import server/scenarios { becomes_true, wait }
import ../share/calendar { date }
import ./helpers/growers { ask, make_move, new_society }
import ./listings { PollenDetails }
import ./main { play }

with scenarios

test "a grower is shown just the pollen that suits, soonest to expire first" with test_tabs {
  play(() => {
    society = new_society()
    plant = society.post_plant(society.ann)
    _ = society.list_pollen(society.bo, "2027-06-01", portions: 3)
    _ = society.list_pollen(society.bo, "2027-03-09")
    _ = society.list_pollen(society.cy, "2027-03-10")
    _ = society.list_pollen(society.bo, "2027-03-20")
    _ = society.list_pollen(society.ann)
    society.cy.send(Server.pollen.set_withdrawn(society.list_pollen(society.cy), true))
    unwanted = PollenDetails { use_by: date("2027-04-01") }
    _ = society.cy.send(Server.pollen.add(unwanted, society.renanthera))

    tab = society.ann.open_tab("/plants")
    expect tab.texts(css(".tile .matches")) == ["3 matches"]
    tab.visit("/plants/{plant}")
    expect tab.texts(css(".suggestion .use-by"))
      == ["Use by 10 Mar 2027", "Use by 20 Mar 2027", "Use by 1 Jun 2027"]
    expect tab.texts(css(".suggestion .who")) == ["cy · Fridge", "bo · Fridge", "bo · Fridge"]
    expect tab.texts(css(".suggestion .badge"))
      == ["Last portion", "Last portion", "3 portions left"]
    expect tab.texts(css("figcaption"))
      == ["Pollinate 10 Mar 2027", "Lasts through the flowering", "Lasts through the flowering"]
  })
}

fn style(tab: BrowserTab, selector: Str) -> Text { tab.attribute(css(selector), "style") else "" }

test "the timeline draws the flower and the pollen on their own days" with test_tabs {
  play(() => {
    society = new_society()
    plant = society.post_plant(society.ann, "2027-03-06", "2027-03-16")
    _ = society.list_pollen(society.bo, "2027-03-10")
    tab = society.ann.open_tab("/plants/{plant}")

    // The axis has 19 days. The flower leaves out the first 5 and the last 3, and the pollen the
    // last 9.
    expect style(tab, ".track .flower").contains("left: 26.3%")
    expect style(tab, ".track .flower").contains("right: 15.8%")
    expect style(tab, ".track .pollen").contains("right: 47.4%")
    expect tab.texts(css("figcaption")) == ["Pollinate 6 to 10 Mar 2027"]
  })
}

test "a suggestion goes from an open screen when the flower is put off past its date"
    with test_tabs {
  play(() => {
    society = new_society()
    plant = society.post_plant(society.ann)
    tab = society.bo.open_tab("/pollen/{society.list_pollen(society.bo, "2027-03-12")}")
    expect tab.texts(css(".suggestion .when")) == ["In flower 10 to 20 Mar 2027"]
    society.move_flowering(plant, "2027-03-13")
    expect becomes_true(20s, () => tab.count(css(".suggestion")) == 0)
    expect society.ann.send(Server.suggestions.for_plant(plant)).is_empty()
  })
}

test "a donor is shown the plants that their pollen suits, soonest to open first" with test_tabs {
  play(() => {
    society = new_society()
    _ = society.post_plant(society.ann, "2027-03-12", "2027-03-14")
    _ = society.post_plant(society.cy, "2027-02-25", "2027-03-30")
    _ = society.post_plant(society.cy, "2027-03-13", "2027-03-14")
    _ = society.post_plant(society.bo)
    tab = society.bo.open_tab("/pollen/{society.list_pollen(society.bo, "2027-03-12")}")
    expect tab.texts(css(".suggestion .who")) == ["cy", "ann"]
    expect tab.texts(css("figcaption")) == ["Pollinate 1 to 12 Mar 2027", "Pollinate 12 Mar 2027"]
    tab.visit("/pollen")
    expect tab.texts(css(".tile .matches")) == ["2 matches"]
  })
}

test "pollen is suggested until midnight in Singapore on its use-by date" {
  play(() => {
    society = new_society()
    plant = society.post_plant(society.ann, "2027-02-25", "2027-03-20")
    _ = society.list_pollen(society.bo, "2027-03-01")
    wait(6h + 50m)
    expect society.ann.send(Server.suggestions.for_plant(plant)).size == 1
    wait(10m)
    expect society.ann.send(Server.suggestions.for_plant(plant)).is_empty()
  })
}

test "a promised portion is left out wherever portions are counted" with test_tabs {
  play(() => {
    society = new_society()
    id = society.list_pollen(society.bo, portions: 4)
    make_move(society.bo, ask(society.cy, society.post_plant(society.cy)), :agree)
    ann = society.ann.open_tab("/plants/{society.post_plant(society.ann)}")
    expect ann.texts(css(".suggestion .badge")) == ["3 portions left"]
    bo = society.bo.open_tab("/pollen")
    expect bo.is_visible("3 portions left")
    bo.visit("/pollen/{id}")
    expect bo.is_visible("3 of 4")
    bo.click("Edit")
    expect bo.is_visible("Include the 1 that you've promised.")
  })
}
