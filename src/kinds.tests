import test_tabs { css }
import server/scenarios { anonymous, becomes_true }
import ./helpers/accounts { invited, joined, signed_in }
import ./main { play }

with scenarios

test "the secretary adds, renames and retires kinds, and members see the list" with test_tabs {
  play(() => {
    tab = invited("sec", :secretary).0.open_tab("/kinds")
    for name in ["Vanda dearie", "aerides odorata"] {
      tab.click("Add a kind")
      tab.type("Name", name)
      tab.click("Save")
    }

    tab.click("Edit Vanda dearie")
    tab.type("Name", "Vanda dearei")
    tab.click("Save")
    expect tab.texts(css(".kinds .kind-name")) == ["aerides odorata", "Vanda dearei"]

    members_tab = joined("ann").open_tab("/kinds")
    tab.click("Retire aerides odorata")
    members_tab.reload()
    expect members_tab.texts(css(".kinds .kind-name")) == ["Vanda dearei"]
    expect not members_tab.is_visible("Add a kind")
    tab.click("Bring back aerides odorata")
    expect not tab.is_visible("Retired")
  })
}

test "Home says that nothing can be listed while there's no kind to choose" with test_tabs {
  play(() => {
    (admin, home) = (signed_in("admin"), joined("ann").open_tab("/"))
    notice = "Nothing can be listed until the secretary adds to the kinds of orchid."
    expect home.texts(css(".alert")) == [notice]
    id = admin.send(Server.kinds.add(KindDetails { name: "Vanda dearei" }))
    expect becomes_true(20s, () => home.count(css(".alert")) == 0)
    admin.send(Server.kinds.set_retired(id, true))
    expect becomes_true(20s, () => home.texts(css(".alert")) == [notice])
  })
}

test "a kind can't be listed twice, however it's capitalized" with test_tabs {
  play(() => {
    (secretary, _) = invited("sec", :secretary)
    tab = secretary.open_tab("/")
    tab.click("kinds of orchid")
    tab.click("Start with Singapore favourites")
    tab.click("Add a kind")
    tab.type("Name", " vanda DEAREI ")
    tab.click("Save")
    expect tab.is_visible("That kind is already on the list.")
    secretary.send(Server.kinds.add_favorites())
    expect secretary.send(Server.kinds.list()).size == 20
  })
}

test "a kind can't be listed twice by a slip of the space bar" {
  play(() => {
    (secretary, _) = invited("sec", :secretary)
    secretary.send(Server.kinds.add_favorites())
    expect secretary.send(Server.kinds.add(KindDetails { name: "Vanda  dearei" })) fails e
      and e.message == "That kind is already on the list."
  })
}

test "names that read alike are one kind, however they come onto the list" {
  set_time_limit(2m)
  gap = each("  ", "\t", "\n", "\u{a0}", "\u{3000}", " \u{200b}", "\u{200e} ", "\u{ad} ")
  name = KindName.of("{each("Vanda", "ＶＡＮＤＡ")}{gap}dearei") else panic("not a name")
  play(() => {
    admin = signed_in("admin")
    _ = admin.send(Server.kinds.add(KindDetails { name }))
    admin.send(Server.kinds.add_favorites())
    expect admin.send(Server.kinds.list()).size == 20

    // Without its space, it's another name.
    (other, plain) = (KindDetails { name: "Vandadearei" }, KindDetails { name: "Vanda dearei" })
    id = admin.send(Server.kinds.add(other))
    expect admin.send(Server.kinds.add(plain)) fails e and e.field == "name"
    expect admin.send(Server.kinds.update(id, Edit.of(other, plain))) fails e and e.field == "name"
  })
}

test "a member can't change the list, and a visitor can't read it" {
  play(() => {
    details = KindDetails { name: "Vanda dearei" }
    (id, ann) = (invited("sec", :secretary).0.send(Server.kinds.add(details)), joined("ann"))
    renaming = Edit.of(details, KindDetails { name: "Weed" })
    expect ann.send(Server.kinds.add(KindDetails { name: "Weed" })) fails e and e.kind is :forbidden
    expect ann.send(Server.kinds.update(id, renaming)) fails e and e.kind is :forbidden
    expect ann.send(Server.kinds.set_retired(id, true)) fails e and e.kind is :forbidden
    expect ann.send(Server.kinds.add_favorites()) fails e and e.kind is :forbidden
    expect anonymous().send(Server.kinds.list()) fails e and e.kind is :signed_out
  })
}
