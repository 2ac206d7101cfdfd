import test_tabs { css, role }
import server/scenarios { wait }
import ../share/calendar { date }
import ./helpers/growers { new_society }
import ./main { play }

with scenarios

test "a grower posts a plant, is told of each mistake, and edits it" with test_tabs {
  play(() => {
    tab = new_society().ann.open_tab("/plants")
    expect tab.is_visible("You haven't posted any plants yet.")
    tab.click("Post a plant")
    tab.type("Kind", "aer")
    tab.click(role(:option, "Aerides odorata"))
    tab.type("Expected to open", "2027-03-10")
    tab.type("In flower until", "2027-03-09")
    tab.click("Find pollen")
    expect tab.is_visible("Choose at least one kind.")
    for name in ["Vanda dearei", "Renanthera storiei"] {
      tab.type("Kinds to cross it with", name.first_bytes(4))
      tab.click(role(:option, name))
    }

    tab.click("Find pollen")
    expect tab.is_visible("The flower can't finish before it opens.")
    tab.type("In flower until", "2027-03-20")
    tab.click("Find pollen")
    expect tab.texts(css(".facts dd"))
      == ["10 to 20 Mar 2027", "Vanda dearei or Renanthera storiei"]
    expect tab.is_visible("Opens in 9 days")

    tab.click("Edit")
    tab.type("Expected to open", "2027-02-27")
    tab.click(css(".chip:first-child .chip-remove"))
    tab.click("Save")
    expect tab.texts(css(".facts dd")) == ["27 Feb to 20 Mar 2027", "Renanthera storiei"]
    tab.click("Take off the list")
    expect tab.is_visible("Off the list")
  })
}

test "a grower's list has only their plants, with those that are over last" with test_tabs {
  play(() => {
    society = new_society()
    _ = society.post_plant(society.ann, "2027-03-03", "2027-03-09")
    _ = society.post_plant(society.ann, "2027-03-02", "2027-03-02")
    _ = society.post_plant(society.ann, "2027-02-20", "2027-03-01")
    _ = society.post_plant(society.bo)
    wait(8h)
    tab = society.ann.open_tab("/plants")
    expect tab.texts(css(".tile .when"))
      == ["2 Mar 2027", "3 to 9 Mar 2027", "20 Feb to 1 Mar 2027"]
    expect tab.texts(css(".tile .badge")) == ["In flower", "Opens tomorrow", "Finished flowering"]
  })
}

test "a plant can't be posted once it's over, or want a kind that isn't on the list" {
  play(() => {
    society = new_society()
    expect society.post_plant(society.ann, "2027-02-01", "2027-02-28") fails e
      and e.message == "That date has already passed."
    for wanted in [[society.vanda, "rose"], [society.vanda, society.vanda]] {
      details = PlantDetails { opens: date("2027-03-10"), closes: date("2027-03-20"), wanted }
      expect society.ann.send(Server.plants.add(details, society.aerides)) fails e
        and e.kind is :invalid
    }
  })
}

test "a retired kind stays on a plant that wanted it, but can't be chosen again" {
  play(() => {
    society = new_society()
    id = society.post_plant(society.ann)
    society.admin.send(Server.kinds.set_retired(society.vanda, true))
    society.move_flowering(id, "2027-03-12")
    expect society.post_plant(society.ann) fails e and e.message.contains("has been retired")
  })
}

test "nobody but its grower can open or change a plant" {
  play(() => {
    society = new_society()
    id = society.post_plant(society.ann)
    details = society.ann.send(Server.plants.one(id)).details
    change = Edit.of(details, PlantDetails { ..details, label: "Mine" })
    for other in [copy society.bo, copy society.admin] {
      expect other.send(Server.plants.one(id)) fails e and e.kind is :not_found
      expect other.send(Server.plants.update(id, change)) fails e and e.kind is :not_found
      expect other.send(Server.plants.set_withdrawn(id, true)) fails e and e.kind is :not_found
    }
  })
}
