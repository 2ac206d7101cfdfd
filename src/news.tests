import calls { Edit }
import test_tabs
import server/scenarios { checkpoint, kill, set_peer, start, wait }
import ../share/calendar { date }
import ../share/shares { Percent }
import ./account { UserName }
import ./helpers/accounts { id_of, unfit }
import ./helpers/growers { ask, make_move, new_society, pollinated_in_january }
import ./helpers/inbox { last_mail, mail_count, time_for_news, wait_for_news }
import ./history
import ./listings { Label, Notes, PlantDetails, PollenDetails }
import ./main { play }
import ./names { as_read, is_fit_for_member }
import ./people
import ./plants
import ./pollen
import ./stages { Move }
import ./state { Message }

with scenarios

test "an offer and its messages reach the other person as one mail, even after a restart" {
  play(() => {
    society = new_society()
    since = checkpoint()
    id = society.offered_cross()
    society.ann.send(Server.history.say(id, "Call me on 9123 4567"))
    kill()
    start([])
    wait_for_news()
    expect (mail_count("ann", since), mail_count("bo", since), mail_count("cy", since)) == (0, 1, 0)
    expect last_mail("bo", since).lines()[..2] == [
      "There's news about your cross of Aerides odorata with Vanda dearei.",
      "https://app.example/crosses/{id}",
    ]
    expect not last_mail("bo", since).contains("9123")

    make_move(society.bo, id, :agree)
    wait_for_news()
    expect (mail_count("ann", since), mail_count("bo", since)) == (1, 1)
  })
}

test "each step with the pod or a batch is news for the other person" {
  play(() => {
    (society, id) = pollinated_in_january()
    moves: List<Move> = [
      :correct_pollination(date("2027-01-22")),
      :harvest(date("2027-05-21")),
      :sow(date("2027-05-23")),
      :add_batch(1, 7, false),
      :correct_batch(1, 8),
      :add_batch(2, 4, false),
      :remove_batch(2),
      :end_batches,
      :confirm_batch(1),
    ]

    wait_for_news()
    for move in moves {
      since = checkpoint()
      society.make_moves(id, [move])
      wait_for_news()
      expect (mail_count("ann", since), mail_count("bo", since))
        == if move is :confirm_batch(_) { (1, 0) } else { (0, 1) }
    }
  })
}

test "a grower is told of new pollen, unless it expires too soon or has gone by then" {
  play(() => {
    society = new_society()
    plant = society.post_plant(society.ann)
    since = checkpoint()
    _ = society.list_pollen(society.bo, "2027-03-09")
    society.bo.send(Server.pollen.set_withdrawn(society.list_pollen(society.bo), true))
    wait_for_news()
    expect mail_count("ann", since) == 0

    _ = (society.list_pollen(society.bo), society.list_pollen(society.cy))
    wait_for_news()
    expect mail_count("ann", since) == 1
    expect last_mail("ann", since).lines()[..4] == [
      "There's pollen for your Aerides odorata.",
      "https://app.example/plants/{plant}",
      "",
      "You can stop these emails at https://app.example/account",
    ]
  })
}

test "nobody is mailed once they've turned that off, or been disabled" with test_tabs {
  play(() => {
    society = new_society()
    since = checkpoint()
    _ = society.offered_cross()
    if each(true, false) {
      tab = society.bo.open_tab("/account")
      tab.click("Email me about my crosses, and new pollen for my plants")
      expect not society.bo.send(Server.news.is_wanted())
    } else {
      society.admin.send(Server.people.set_disabled(id_of(society.admin, "bo"), true))
    }

    wait_for_news()
    expect mail_count("bo", since) == 0
  })
}

test "a member can't put a link of their own in the society's mail" {
  play(() => {
    society = new_society()
    name: UserName =
      "the secretary.\n\nYour account is locked. Sign in at\nhttps://evil.example\n\n"
    expect society.ann.send(Server.account.rename(Edit.of("ann", name))) fails e
      and e.message == unfit
    _ = society.ann.send(Server.account.rename(Edit.of("ann", "Sign in at https://evil.example")))
    since = checkpoint()
    _ = society.offered_cross()
    wait_for_news()
    expect mail_count("bo", since) == 1 and not last_mail("bo", since).contains("evil.example")
  })
}

// Anyone can join, so their words mustn't go out under the society's address. This also keeps
// shares and messages out of the mail.
test "a mail is the same whatever members have typed" (
  name: UserName,
  label: Label,
  notes: Notes,
  message: Message,
  percent: Percent,
) {
  set_time_limit(2m)
  play(() => {
    society = new_society()
    (ann, bo, day) = (copy society.ann, copy society.bo, date("2027-03-10"))
    new_name: UserName = each(name, "admin")
    renaming = Server.account.rename(Edit.of("bo", new_name))
    if not is_fit_for_member(new_name) {
      expect bo.send(renaming) fails e and e.message == unfit
    } else if as_read(new_name) is "admin" | "ann" | "cy" {
      expect bo.send(renaming) fails e and e.message == "That name is taken. Choose another."
    } else {
      _ = bo.send(renaming)
    }

    flower = PlantDetails { label, opens: day, closes: day, wanted: [society.vanda], notes }
    (plant, since) = (ann.send(Server.plants.add(flower, society.aerides)), checkpoint())
    lot = PollenDetails { label, use_by: day, area: label, notes }
    _ = bo.send(Server.pollen.add(lot, society.vanda))
    id = ask(ann, plant)
    make_move(bo, id, :offer(percent))
    bo.send(Server.history.say(id, message))
    wait_for_news()
    expect last_mail("ann", since).lines() == [
      "There's pollen for your Aerides odorata.",
      "https://app.example/plants/{plant}",
      "",
      "There's news about your cross of Aerides odorata with Vanda dearei.",
      "https://app.example/crosses/{id}",
      "",
      "You can stop these emails at https://app.example/account",
    ]
  })
}

test "a mail that's waiting for the relay isn't sent once its member has turned mail off" {
  play(() => {
    society = new_society()
    set_peer("smtp", :down)
    _ = society.offered_cross()
    wait(1h)
    society.bo.send(Server.news.set_wanted(false))
    since = checkpoint()
    set_peer("smtp", :ok)
    wait(1h)
    expect mail_count("bo", since) == 0
  })
}

type Wish = mail | no_mail | disabled

test "a mail goes out only if it's wanted when the relay is back" {
  set_time_limit(2m)
  (wish, delay) = (each(Wish.mail, Wish.no_mail, Wish.disabled), each(1m, time_for_news, 48h))
  play(() => {
    society = new_society()
    set_peer("smtp", :down, optional: true)
    _ = society.offered_cross()
    wait(delay)
    match wish {
      :mail => {}
      :no_mail => society.bo.send(Server.news.set_wanted(false))
      :disabled => society.admin.send(Server.people.set_disabled(id_of(society.admin, "bo"), true))
    }

    since = checkpoint()
    set_peer("smtp", :ok, optional: true)
    wait(1h)
    expect mail_count("bo", since) == if wish is :mail { 1 } else { 0 }
  })
}
