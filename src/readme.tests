// Follows README.md's example, step by step, so change the two together.
import test_tabs { css, open_tab }
import server/scenarios { checkpoint, wait }
import ./helpers/inbox { mailed_code }
import ./helpers/screens { shows_headline, sign_in_by_form }
import ./main { play }

test "a new server takes one cross from listed pollen to divided seedlings"
    with scenarios, test_tabs {
  play(() => {
    admin = open_tab("/")
    sign_in_by_form(admin, "admin", "a-password")
    admin.click("kinds of orchid")
    admin.click("Start with Singapore favourites")

    admin.click("Home")
    admin.click("List pollen")
    admin.type("Kind", "Vanda dearei")
    admin.type("Use by", "2027-04-01")
    admin.click("List it")

    (ann, since) = (open_tab("/", browser: "private window"), checkpoint())
    ann.click("Create an account")
    ann.type("Email", "ann@example.com")
    ann.type("Name", "Ann")
    ann.type("Password", "another-long-password")
    ann.click("Join")
    ann.type("Code", mailed_code("ann", since))
    ann.click("Join")

    ann.click("Post a plant")
    ann.type("Kind", "Aerides odorata")
    ann.type("Expected to open", "2027-03-01")
    ann.type("In flower until", "2027-03-08")
    ann.type("Kinds to cross it with", "Vanda dearei")
    ann.press("enter")
    ann.click("Find pollen")
    expect ann.texts(css(".suggestion h3")) == ["Vanda dearei"]

    for label in ["Ask for it", "60/40", "Send offer"] { ann.click(label) }
    expect ann.texts(css(".card > .shares .share")) == ["60% for you", "40% for Admin"]

    admin.click("Home")
    admin.click("Aerides odorata × Vanda dearei")
    for label in ["Accept", "Agree", "Pollen handed over", "Yes, it has"] { admin.click(label) }

    expect shows_headline(ann, "Pollinate the flower when it opens")
    wait(1s)
    for label in ["Record pollination", "Yes, I did"] { ann.click(label) }
    ann.type("Number of seedlings", "7")
    for label in ["This is the last batch", "Record batch 1"] { ann.click(label) }
    expect ann.texts(css(".count")) == ["5 for you", "2 for Admin"]

    expect shows_headline(admin, "Batch 1 is ready")
    wait(1s)
    for label in ["Confirm batch 1", "Yes, I do"] { admin.click(label) }
    for tab in [admin, ann] { expect shows_headline(tab, "The seedlings have been shared") }
  })
}
