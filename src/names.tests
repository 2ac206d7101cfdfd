import tasks
import test_tabs { open_tab }
import server/scenarios { anonymous, checkpoint, kill, start }
import ./account { UserName }
import ./helpers/accounts { id_of, invited, older_names, renaming, returning, signed_in, unfit }
import ./helpers/growers { new_society }
import ./helpers/inbox { mailed_code }
import ./main { play, play_on }
import ./people

with scenarios

const taken = "That name is taken. Choose another."

test "a member can't take another's name, but can change their own name's capitals" {
  play(() => {
    cy = copy new_society().cy
    expect cy.send(renaming(cy, each("Admin", "bo", " B\u{ff4f}"))) fails e
      and (e.field == "name" and e.message == taken)
    expect cy.send(renaming(cy, "B\u{200b}o")) fails e and e.message == unfit
    expect cy.send(renaming(cy, "CY")) == "CY"
  })
}

type Way = joining | renaming | inviting

// Returns the reason that the name is refused at its field, or none if an account now has it.
fn refusal_of(name: UserName, way: Way) -> Text? {
  (admin, since) = (signed_in("admin"), checkpoint())
  {
    match way {
      :joining => {
        anonymous().send(Server.account.join(name, "di@example.com", "a-password", none))
        code = mailed_code("di", since)
        anonymous().send(Server.account.join(name, "di@example.com", "a-password", code))
      }
      :renaming => {
        cy = signed_in("cy")
        _ = cy.send(renaming(cy, name))
      }
      :inviting => admin.send(Server.people.invite(name, "di@example.com", :member))
    }
  } catch e {
    expect e.field == "name"
    return e.message
  }

  expect admin.send(Server.people.list()).size == if way is :renaming { 4 } else { 5 }
  none
}

const chosen_names: List<(UserName, Text?)> = [
  ("\u{202e}ob\u{202c}", unfit),
  ("bo\u{202e}", unfit),
  ("cy\u{202e}", unfit),
  ("bo\u{1}", unfit),
  ("Admin\u{2800}", unfit),
  ("Admin\u{fffc}", unfit),
  ("Admin\u{fff9}", unfit),
  ("Ad\u{200a}min", unfit),
  ("\u{3164}", unfit),
  ("123", unfit),
  ("Tan Mei Ling", none),
  ("陈美玲", none),
  ("முருகன்", none),
  ("Siti Nur'ain", none),
  ("Zoë d/o Raj", none),
  ("Admin 2", none),
  ("BO", taken),
]

test "wherever a name is chosen, one with hidden characters or no letter is refused" {
  set_time_limit(2m)
  play(() => {
    _ = new_society()
    (name, refusal) = copy chosen_names[each(0..chosen_names.size)]
    expect refusal_of(name, each(Way.joining, :renaming, :inviting)) == refusal
  })
}

test "no character that a name may have is blank, a control or a symbol" {
  set_time_limit(2m)
  for code in 0..0x32000 {
    char = Char.of(u32(code)) else continue
    if char != ' ' and is_fit_for_member("a{char}") {
      expect unicode.is_printable(char) and not char.is_unsafe_to_print() and not char.is_space()
      expect as_read("a{char}") != "a" and not unicode.category(char).label.starts_with("S")
    }
  }
}

test is_fit_for_member {
  "Zoe\u{308}"       => true
  "محمد بن علي"      => true
  "สมชาย ใจดี"        => true
  "O’Neil-Tan (Jr.)" => true
  "\u{308}Zoe"       => false
  "Zoe \u{308}"      => false
  "Zoe\u{fe0f}"      => false
  "Zoe\u{e0100}"     => false
  "Zoe\u{13441}"     => false
  "Tan\u{a0}Mei"     => false
  "Tan 🌸"           => false
  "1. 2."            => false
}

test "an invitation under another's name adds no account" {
  play(() => {
    (_, (secretary, _)) = (new_society(), invited("sec", :secretary))
    expect secretary.send(Server.people.invite("ANN", "new@example.com", :member)) fails e
      and (e.field == "name" and e.message == taken)
    expect secretary.send(Server.people.list()).map(it => it.name)
      == ["Admin", "ann", "bo", "cy", "sec"]
  })
}

test "a visitor only hears that a name is taken once their code is right, and can go on"
    with test_tabs {
  play(() => {
    (_, tab, since) = (new_society(), open_tab("/"), checkpoint())
    tab.click("Create an account")
    tab.type("Email", "tan@example.com")
    tab.type("Password", "a-password")
    tab.type("Name", "bo\u{202e}")
    tab.click("Join")
    expect tab.is_visible(unfit) and tab.attribute("Name", "aria-invalid") == "true"
    tab.type("Name", "Bo")
    tab.click("Join")
    expect tab.is_visible("We've emailed you a code.") and not tab.is_visible(taken)
    tab.type("Code", "bbbb-bbbb-bbbb")
    tab.click("Join")
    expect tab.screen().contains("That code is wrong") and not tab.received_text().contains(taken)
    tab.type("Code", mailed_code("tan", since))
    tab.click("Join")
    expect tab.is_visible(taken) and tab.attribute("Name", "aria-invalid") == "true"
    tab.type("Name", "Bo Tan")
    tab.click("Join")
    expect tab.is_visible("Hello, Bo Tan")
  })
}

test "a refusal shows at the name field" with test_tabs {
  play(() => {
    admin = copy new_society().admin
    tab = admin.open_tab("/account")
    tab.type("Your name", "Bo")
    tab.click("Save name")
    expect tab.is_visible(taken) and tab.attribute("Your name", "aria-invalid") == "true"
    tab.type("Your name", "Admin\u{2800}")
    tab.click("Save name")
    expect tab.is_visible(unfit) and tab.attribute("Your name", "aria-invalid") == "true"
    tab.type("Your name", "Di")
    tab.click("Save name")
    expect tab.is_visible("Your name has been saved.")

    tab.visit("/people")
    tab.type("Their name", "Bo")
    tab.type("Their email", "new@example.com")
    tab.click("Invite")
    expect tab.is_visible(taken) and tab.attribute("Their name", "aria-invalid") == "true"
    tab.type("Their name", "123")
    tab.click("Invite")
    expect tab.is_visible(unfit) and tab.attribute("Their name", "aria-invalid") == "true"
  })
}

test "invited and disabled accounts hold their names, and an invitation can be sent again" {
  play(() => {
    society = new_society()
    (admin, cy) = (copy society.admin, copy society.cy)
    admin.send(Server.people.set_disabled(id_of(admin, "bo"), true))
    for _ in 0..2 {
      admin.send(Server.people.invite("Di Ong", "di@example.com", :member))
    }

    expect cy.send(renaming(cy, each("ＢＯ", "di  ong"))) fails e and e.message == taken
    expect cy.send(renaming(cy, "di\u{a0} ong")) fails e and e.message == unfit
    expect admin.send(Server.people.invite("Cy", "di@example.com", :member)) fails e
      and e.message == taken

    admin.send(Server.people.withdraw(id_of(admin, "di")))
    expect cy.send(renaming(cy, "Di Ong")) == "Di Ong"
    expect admin.send(renaming(admin, "Cy")) == "Cy"
  })
}

test "an older name that couldn't be chosen now can be kept as it is, or given up" {
  play_on(older_names, () => {
    bo = returning("bo")
    expect bo.send(renaming(bo, "bo\u{202e}")) == "bo\u{202e}"
    expect bo.send(renaming(bo, "Bo\u{202e}")) fails e and e.field == "name"
    expect bo.send(renaming(bo, "bo")) == "bo"
  })
}

test "the settings can add an admin, whatever names are taken" {
  play(() => {
    cy = copy new_society().cy
    _ = cy.send(renaming(cy, "admin 2"))
    kill()
    start(["ADMIN_EMAIL=rescue@example.com"])
    rescuer = signed_in("rescue")
    expect rescuer.send(Server.account.is_admin())
    expect rescuer.send(Server.account.my_name()) == "Admin 3"
  })
}

test "of four who ask for one name at once, just one gets it" {
  play(() => {
    (society, since) = (new_society(), checkpoint())
    anonymous().send(Server.account.join("Di", "di@example.com", "a-password", none))
    joining = Server.account.join("Di", "di@example.com", "a-password", mailed_code("di", since))
    (anns, bos) = (renaming(society.ann, "di"), renaming(society.bo, "DI"))
    simulate(only: [], () => {
      replies = tasks.map_index(4, i => match i {
        0 => anonymous().post_call(joining)
        1 => society.admin.post_call(Server.people.invite(" Di", "ong@example.com", :member))
        2 => society.ann.post_call(anns)
        else => society.bo.post_call(bos)
      })

      expect replies.count(reply => reply.status() == 200) == 1
      expect replies.count(reply => reply.contains(taken)) == 3
    })
  })
}
