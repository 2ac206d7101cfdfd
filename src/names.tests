import calls { Edit, ExportCall }
import test_tabs { open_tab }
import server/scenarios { TestClient, checkpoint }
import ./account { UserName, mailed_code }
import ./growers { new_society }
import ./main { play }
import ./people { invited }

with scenarios

const taken = "That name is taken. Choose another."

fn renaming(member: TestClient, name: UserName) -> ExportCall<UserName> {
  Server.account.rename(Edit.of(member.send(Server.account.my_name()), name))
}

test "a member can't take another's name, but can change their own name's capitals" {
  play(() => {
    cy = copy new_society().cy
    expect cy.send(renaming(cy, each("Admin", "bo", "B\u{200b}o"))) fails e
      and (e.field == "name" and e.message == taken)
    expect cy.send(renaming(cy, "CY")) == "CY"
  })
}

test "an invitation under another's name adds no account" {
  play(() => {
    (_, (secretary, _)) = (new_society(), invited("sec", :secretary))
    expect secretary.send(Server.people.invite("ANN", "new@example.com", :member)) fails e
      and (e.field == "name" and e.message == taken)
    expect secretary.send(Server.people.list()).map(it => it.name)
      == ["Admin", "ann", "bo", "cy", "sec"]
  })
}

test "a visitor only hears that a name is taken once their code is right, and can go on"
    with test_tabs {
  play(() => {
    (_, tab, since) = (new_society(), open_tab("/"), checkpoint())
    tab.click("Create an account")
    tab.type("Email", "tan@example.com")
    tab.type("Name", "Bo")
    tab.type("Password", "a-password")
    tab.click("Join")
    expect tab.is_visible("We've emailed you a code.") and not tab.is_visible(taken)
    tab.type("Code", "bbbb-bbbb-bbbb")
    tab.click("Join")
    expect tab.screen().contains("That code is wrong") and not tab.received_text().contains(taken)
    tab.type("Code", mailed_code("tan", since))
    tab.click("Join")
    expect tab.is_visible(taken) and tab.attribute("Name", "aria-invalid") == "true"
    tab.type("Name", "Bo Tan")
    tab.click("Join")
    expect tab.is_visible("Hello, Bo Tan")
  })
}
