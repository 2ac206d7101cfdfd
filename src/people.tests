import tasks
import test_tabs { css }
import server/scenarios { anonymous, becomes_true, checkpoint, wait }
import ../share/calendar { date }
import ./crosses
import ./helpers/accounts { id_of, invited, signed_in }
import ./helpers/growers { Reached, make_move, moves_to, new_society }
import ./helpers/inbox { mailed_code }
import ./listings { PollenDetails }
import ./main { play }
import ./people
import ./pollen
import ./reset
import ./society

test "an admin invites someone as secretary, demotes them, and disables them"
    with scenarios, test_tabs {
  play(() => {
    (office, since) = (signed_in("admin").open_tab("/"), checkpoint())
    office.click("Menu for Admin")
    office.click("People")
    office.type("Their name", "ann")
    office.type("Their email", "ann@example.com")
    office.type("Their role", "secretary")
    office.click("Invite")
    anonymous().send(Server.reset.set_password(mailed_code("ann", since), "a-password"))

    ann = signed_in("ann")
    expect ann.send(Server.people.list()).size == 2
    office.click("Change ann@example.com")
    office.click("Make member")
    expect ann.send(Server.people.list()) fails e and e.kind is :forbidden
    office.click("Change ann@example.com")
    office.click("Disable")
    office.click("Disable them")
    expect ann.send(Server.people.list()) fails e and e.kind is :signed_out
  })
}

test "staff can't give a role, or change their equals or an admin" with scenarios {
  play(() => {
    ((ann, _), _) = (invited("ann", :secretary), invited("bo", :secretary))
    inviting = Server.people.invite("cy", "cy@example.com", :secretary)
    expect ann.send(inviting) fails e and e.kind is :forbidden
    for person in ann.send(Server.people.list()) {
      expect ann.send(Server.people.set_disabled(person.id, true)) fails e and e.kind is :forbidden
    }
  })
}

test "an admin can disable another, even the first, but not themselves" with scenarios {
  play(() => {
    ((ann, ann_id), first) = (invited("ann", :admin), signed_in("admin"))
    ann.send(Server.people.set_disabled(id_of(ann, "admin"), true))
    expect first.send(Server.people.list()) fails e and e.kind is :signed_out
    expect ann.send(Server.people.set_disabled(ann_id, true)) fails e and e.kind is :forbidden
  })
}

test "disabling someone takes their listings off the list, and their offers can't be accepted"
    with scenarios {
  play(() => {
    society = new_society()
    cross = society.offered_cross()
    _ = (society.list_pollen(society.ann), society.post_plant(society.cy))
    society.admin.send(Server.people.set_disabled(id_of(society.admin, "ann"), true))
    expect society.cy.send(Server.society.pollen_bank()).map(it => it.donor) == ["bo"]
    expect society.cy.send(Server.society.flowering()).map(it => it.grower) == ["cy"]
    expect make_move(society.bo, cross, :agree) fails e and e.message.contains("taken off the list")
  })
}

test "pollen that's listed just as its donor is disabled doesn't stay on the list" with scenarios {
  play(() => {
    society = new_society()
    listing = Server.pollen.add(PollenDetails { use_by: date("2027-04-01") }, society.vanda)
    disabling = Server.people.set_disabled(id_of(society.admin, "bo"), true)
    simulate(only: [], () => {
      replies = tasks.map_index(2, i => {
        if i == 0 { society.admin.post_call(disabling) } else { society.bo.post_call(listing) }
      })

      expect replies[0].status() == 200 and replies[1].status() is 200 | 401
      expect society.cy.send(Server.society.pollen_bank()).is_empty()
    })
  })
}

test "a member is told while their partner is disabled, and can still call off"
    with scenarios, test_tabs {
  play(() => {
    society = new_society()
    (ann, bo_id) =
      (society.ann.open_tab("/crosses/{society.agreed_cross()}"), id_of(society.admin, "bo"))
    for is_disabled in [true, false, true] {
      society.admin.send(Server.people.set_disabled(bo_id, is_disabled))
      expect becomes_true(
        20s,
        () => ann.is_visible("bo is no longer an active member.") == is_disabled,
      )
    }

    wait(1s)
    ann.click("Call it off")
    ann.click("Call off")
    expect ann.is_visible("Called off") and ann.count(css(".alert")) == 0
  })
}

test "just the unfinished crosses tell of a disabled partner, on either side"
    with scenarios, test_tabs {
  set_time_limit(2m)
  play(() => {
    society = new_society()
    (id, reached) = (society.offered_cross(), Reached.all[each(0..Reached.all.size)])
    society.make_moves(id, moves_to(reached))
    is_unfinished = reached is not :dropped | :called_off | :failed | :last_batch_confirmed

    partner = each("ann", "bo")
    member = if partner == "ann" { society.bo } else { society.ann }
    actions = member.send(Server.crosses.one(id)).actions
    society.admin.send(Server.people.set_disabled(id_of(society.admin, partner), true))
    (tab, notice) = (member.open_tab("/crosses/{id}"), "{partner} is no longer an active member.")
    expect tab.is_visible(notice) == is_unfinished
    tab.visit("/crosses")
    expect tab.is_visible(notice) == is_unfinished

    // An offer can only be ended, since one of its listings is now off the list.
    expect member.send(Server.crosses.one(id)).actions
      == if reached is :offered { [:drop] } else { actions }
  })
}
