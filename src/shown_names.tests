// No name may turn the words around it backwards, whenever it was saved.
import test_tabs { BrowserTab, css }
import server/scenarios { TestClient, anonymous, checkpoint }
import ./account { mailed_code, signed_in }
import ./crosses
import ./main { play_on }
import ./reset

with scenarios, test_tabs

// The build of commit 6f0b2d5 saved this. Bo is named "bo<U+202E>", and Ann has offered him 40% for
// her plant "Pet<U+202E>". Cy is an admin named "<U+202E>ob<U+202C>", and has invited Di as "123".
const older_data = embed "../samples/older_names/"

// A scene can't check a password that a real server saved, so this sets it again.
fn returning(name: Str) -> TestClient {
  since = checkpoint()
  anonymous().send(Server.reset.send_link("{name}@example.com"))
  anonymous().send(Server.reset.set_password(mailed_code(name, since), "a-password"))
  signed_in(name)
}

test "names that an earlier release saved stay, and don't turn the words around them" {
  play_on(older_data, () => {
    (ann, bo) = (returning("ann"), returning("bo"))
    expect bo.send(Server.account.my_name()) == "bo\u{202e}"
    address = "/crosses/{bo.send(Server.crosses.mine())[0].terms.id}"
    bos = bo.open_tab(address)
    bos.click("Accept")
    bos.click("Agree")
    anns = ann.open_tab(address)
    expect anns.texts(css(".event p"))
      == ["You offered 60% for you and 40% for bo.", "bo agreed to the shares."]
    expect anns.has_text(css(".example"), "Of 25 seedlings, you'd get 15 and bo 10.")
    for tab in [anns, bos] {
      expect tab.texts(css("h1")) == ["Aerides odorata ‘Pet’ × Vanda dearei"]
    }
  })
}
