import test_tabs { css }
import server/scenarios { wait }
import ./helpers/growers { ask, make_move, new_society }
import ./main { play }

with scenarios, test_tabs

test "the pollen bank has what's still available, soonest to expire first" {
  play(() => {
    society = new_society()
    tab = society.cy.open_tab("/society")
    expect tab.is_visible("Nobody has pollen to spare just now.")
    _ = society.agreed_cross()
    _ = society.list_pollen(society.bo, "2027-10-02", portions: 3)
    make_move(society.bo, ask(society.ann, society.post_plant(society.ann)), :agree)
    _ = society.list_pollen(society.ann, "2027-03-02")
    _ = society.list_pollen(society.ann, "2027-03-01")
    society.bo.send(Server.pollen.set_withdrawn(society.list_pollen(society.bo), true))
    wait(8h)
    tab.reload()
    expect tab.texts(css("tbody td"))
      == ["Vanda dearei", "2 Mar 2027", "1", "ann", "", "Vanda dearei", "2 Oct 2027", "2", "bo", ""]
  })
}

test "the plants that are still looking are listed, soonest to open first" {
  play(() => {
    society = new_society()
    _ = society.post_plant(society.ann, "2027-03-12", "2027-03-14")
    _ = society.post_plant(society.bo, "2027-03-05", "2027-04-01")
    _ = society.post_plant(society.bo, "2027-02-20", "2027-03-01")
    society.ann.send(Server.plants.set_withdrawn(society.post_plant(society.ann), true))
    wait(8h)
    tab = society.cy.open_tab("/society")
    tab.click("Coming into flower")
    expect tab.texts(css("tbody td")) == [
      "Aerides odorata", "5 Mar to 1 Apr 2027", "Vanda dearei", "bo",
      "Aerides odorata", "12 to 14 Mar 2027", "Vanda dearei", "ann",
    ]
  })
}
