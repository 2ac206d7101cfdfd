import test_tabs { css, role }
import server/scenarios { anonymous, kill, start, wait }
import ../share/calendar { date }
import ./helpers/growers { new_society, portions_left }
import ./main { play }

with scenarios

test "a donor lists pollen, edits it, takes it off the list and puts it back" with test_tabs {
  play(() => {
    tab = new_society().bo.open_tab("/pollen")
    expect tab.is_visible("You haven't listed any pollen yet.")
    tab.click("List pollen")
    tab.type("Kind", "dear")
    tab.click(role(:option, "Vanda dearei"))
    tab.type("Plant's name", "Sunrise")
    tab.type("Portions", "3")
    tab.type("Use by", "2027-02-28")
    tab.click("List it")
    expect tab.is_visible("That date has already passed.")
    tab.type("Use by", "2027-03-13")
    tab.click("List it")
    expect tab.texts(css("h1")) == ["Vanda dearei ‘Sunrise’"]
    expect tab.texts(css(".facts dd")) == ["3 of 3", "13 Mar 2027, in 12 days", "Fridge"]

    tab.click("Edit")
    tab.type("Portions", "2")
    tab.type("Kept in", "freezer")
    tab.type("Collect from", "Bedok")
    tab.click("Save")
    expect tab.texts(css(".facts dd")) == ["2 of 2", "13 Mar 2027, in 12 days", "Freezer", "Bedok"]

    tab.click("Take off the list")
    expect tab.is_visible("Off the list")
    tab.click("Put back on the list")
    expect not tab.is_visible("Off the list")
  })
}

test "a name, the portions and the notes are refused just past their limits" with test_tabs {
  play(() => {
    society = new_society()
    id = society.list_pollen(society.bo)
    tab = society.bo.open_tab("/pollen/{id}/edit")
    tab.type("Plant's name", "a".repeat(61))
    tab.type("Portions", "1000")
    tab.type(css("textarea"), "b".repeat(601))
    tab.click("Save")
    expect tab.texts(css(".field-error")) == [
      "Keep this to 60 characters.",
      "Enter a number from 1 to 999.",
      "Keep the notes to 600 characters.",
    ]
    expect portions_left(society.bo) == 1

    tab.type("Plant's name", "a".repeat(60))
    tab.type("Portions", "999")
    tab.type(css("textarea"), "b".repeat(600))
    tab.click("Save")
    saved = society.bo.send(Server.pollen.one(id)).details
    expect saved.label == "a".repeat(60)
      and saved.portions == 999
      and saved.notes == "b".repeat(600)
  })
}

test "a donor's list has only their pollen, with what has expired last" with test_tabs {
  play(() => {
    society = new_society()
    _ = society.list_pollen(society.bo, "2027-05-01", portions: 4)
    _ = society.list_pollen(society.bo, "2027-03-01")
    _ = society.list_pollen(society.bo, "2027-03-02")
    _ = society.list_pollen(society.cy)
    wait(8h)
    tab = society.bo.open_tab("/pollen")
    expect tab.texts(css(".tile .when"))
      == ["Use by 2 Mar 2027", "Use by 1 May 2027", "Use by 1 Mar 2027"]
    expect tab.texts(css(".tile .badge")) == ["1 portion left", "4 portions left", "Expired"]
  })
}

test "pollen has to be of a kind that's on the list now" {
  play(() => {
    society = new_society()
    society.admin.send(Server.kinds.set_retired(society.vanda, true))
    adding = Server.pollen.add(PollenDetails { use_by: date("2027-04-01") }, "rose")
    expect society.bo.send(adding) fails e and e.message == "Choose a kind from the list."
    expect society.list_pollen(society.bo) fails e and e.message.contains("has been retired")
  })
}

test "nobody but its donor can open or change pollen" {
  play(() => {
    society = new_society()
    id = society.list_pollen(society.bo)
    details = society.bo.send(Server.pollen.one(id)).details
    change = Edit.of(details, PollenDetails { ..details, portions: 9 })
    for other in [copy society.ann, copy society.admin] {
      expect other.send(Server.pollen.one(id)) fails e and e.kind is :not_found
      expect other.send(Server.pollen.update(id, change)) fails e and e.kind is :not_found
      expect other.send(Server.pollen.set_withdrawn(id, true)) fails e and e.kind is :not_found
    }

    expect anonymous().send(Server.pollen.mine()) fails e and e.kind is :signed_out
  })
}

test "pollen is listed once, even if that's sent again after the server is killed" {
  play(() => {
    society = new_society()
    same_call = society.bo.with_header("idempotency-key", "k1")
    _ = society.list_pollen(same_call)
    kill()
    start([])
    _ = society.list_pollen(same_call)
    expect society.bo.send(Server.pollen.mine()).size == 1
  })
}
