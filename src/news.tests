import calls { Edit }
import test_tabs
import server/scenarios { Checkpoint, checkpoint, kill, last_as_reply, start, wait }
import ./account { UserName }
import ./growers { make_move, new_society }
import ./history
import ./main { play }
import ./people { id_of }
import ./pollen

with scenarios

fn mail_count(name: Str, since: Checkpoint) -> Int {
  since.outgoing_calls("MAIL {name}@example.com").size
}

fn last_mail(name: Str, since: Checkpoint) -> Text {
  copy last_as_reply(since.outgoing_calls("MAIL {name}@example.com")).body
}

test "an offer and its messages reach the other person as one mail, even after a restart" {
  play(() => {
    society = new_society()
    since = checkpoint()
    id = society.offered_cross()
    society.ann.send(Server.history.say(id, "Call me on 9123 4567"))
    kill()
    start([])
    wait(16m)
    expect (mail_count("ann", since), mail_count("bo", since), mail_count("cy", since)) == (0, 1, 0)
    expect last_mail("bo", since).lines()[..2]
      == ["There's news from ann about a cross.", "https://app.example/crosses/{id}"]
    expect not last_mail("bo", since).contains("9123")

    make_move(society.bo, id, :agree)
    wait(16m)
    expect (mail_count("ann", since), mail_count("bo", since)) == (1, 1)
  })
}

test "a grower is told of new pollen, unless it expires too soon or has gone by then" {
  play(() => {
    society = new_society()
    plant = society.post_plant(society.ann)
    since = checkpoint()
    _ = society.list_pollen(society.bo, "2027-03-09")
    society.bo.send(Server.pollen.set_withdrawn(society.list_pollen(society.bo), true))
    wait(16m)
    expect mail_count("ann", since) == 0

    _ = (society.list_pollen(society.bo), society.list_pollen(society.cy))
    wait(16m)
    expect mail_count("ann", since) == 1
    expect last_mail("ann", since).lines()[..4] == [
      "There's pollen for your Aerides odorata.",
      "https://app.example/plants/{plant}",
      "",
      "You can stop these emails at https://app.example/account",
    ]
  })
}

test "nobody is mailed once they've turned that off, or been disabled" with test_tabs {
  play(() => {
    society = new_society()
    since = checkpoint()
    _ = society.offered_cross()
    if each(true, false) {
      tab = society.bo.open_tab("/account")
      tab.click("Email me about my crosses, and new pollen for my plants")
      expect not society.bo.send(Server.news.is_wanted())
    } else {
      society.admin.send(Server.people.set_disabled(id_of(society.admin, "bo"), true))
    }

    wait(16m)
    expect mail_count("bo", since) == 0
  })
}

test "a member can't put a link of their own in the society's mail" {
  play(() => {
    society = new_society()
    name: UserName =
      "the secretary.\n\nYour account is locked. Sign in at\nhttps://evil.example\n\n"
    _ = society.ann.send(Server.account.rename(Edit.of("ann", name)))
    since = checkpoint()
    _ = society.offered_cross()
    wait(16m)
    expect mail_count("bo", since) == 1 and not last_mail("bo", since).contains("evil.example")
  })
}
