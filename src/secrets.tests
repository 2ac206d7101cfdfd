// access.tests lets a `:shared` route send anything. Each of these plays a scene twice, changing
// only a secret, and fails if any route then sends an outsider something different.
import calls { Seen }
import server/scenarios { Reply, TestClient, anonymous, as_user, checkpoint, wait }
import server/two_worlds
import ../share/calendar { date }
import ./account
import ./helpers/accounts { joined }
import ./helpers/growers { Society, ask, make_move, move_call, new_society }
import ./helpers/inbox { mailed_code }
import ./history
import ./main { play }
import ./moves
import ./people
import ./reset
import ./suggestions

with scenarios

// two_worlds can't make up a mailed code, so the scene has to use one. A reset signs its member
// out, so this is for someone else's account, and the outsiders stay signed in.
fn reset_a_password(outsiders: [TestClient]) {
  _ = joined("ed")
  for outsider in outsiders {
    since = checkpoint()
    outsider.send(Server.reset.send_link("ed@example.com"))
    outsider.send(Server.reset.set_password(mailed_code("ed", since), "another-password"))
  }
}

// ## Email addresses

// Tries the address wherever one can be typed.
fn guess_address(outsider: TestClient, address: Str) {
  _ = outsider.post_call(Server.reset.send_link(address))
  _ = outsider.post_call(Server.account.sign_in(address, "a-wrong-one"))
  _ = outsider.post_call(Server.account.join("Di", address, "a-wrong-one", none))
  _ = outsider.post_call(Server.account.join("Di", address, "a-wrong-one", "bbbb-bbbb-bbbb"))
}

test "only staff can tell what an invited member's email address is" {
  set_time_limit(5m)
  two_worlds.run(play, worlds => {
    society = new_society()
    (admin, outsiders) = (copy society.admin, [copy society.ann, anonymous()])
    _ = worlds.secretly_either(
      owner: admin,
      outsiders: outsiders,
      () => admin.post_call(Server.people.invite("Di", "di@example.com", :member)),
      () => admin.post_call(Server.people.invite("Di", "diana@example.com", :member)),
    )

    _ = society.offered_cross()
    for outsider in outsiders { guess_address(outsider, "di@example.com") }
    reset_a_password(outsiders)
  })
}

// Di joins with this name before the @. Returns the reply that signs her in.
fn join_as_di(mailbox: Str) -> Reply {
  (since, address) = (checkpoint(), "{mailbox}@example.com")
  _ = anonymous().post_call(Server.account.join("Di", address, "a-password", none))
  anonymous()
    .post_call(Server.account.join("Di", address, "a-password", mailed_code(mailbox, since)))
}

// Left to itself, two_worlds would join with Di's mailed code and sign in with her password, which
// only she has. So the scene tries those two routes without them.
const with_dis_credentials: List<Text> = [
  "POST /_calls/account/join",
  "POST /_calls/account/sign_in",
]

test "a member can't tell the email address of someone that they have a cross with" {
  set_time_limit(5m)
  two_worlds.run(play, except: with_dis_credentials, worlds => {
    society = new_society()
    (ann, outsiders) = (copy society.ann, [copy society.ann, anonymous()])
    di = as_user("di").with_login(
      worlds.secretly_either(
        owner: society.admin,
        outsiders: outsiders,
        () => join_as_di("di"),
        () => join_as_di("diana"),
      )
    )

    _ = (society.list_pollen(di, portions: 2), society.post_plant(di))
    id = ask(ann, society.post_plant(ann))
    make_move(di, id, :agree)
    di.send(Server.history.say(id, "Saturday?"))
    _ = society.list_pollen(ann)
    for outsider in outsiders { guess_address(outsider, "di@example.com") }
    reset_a_password(outsiders)
  })
}

// ## Crosses
// The secret is between Ann and Bo. Cy and the admin are outside it.

fn Society.outsiders(self) -> List<TestClient> { [copy @cy, copy @admin] }

// Each outsider starts a cross of their own with Bo, so that they have every screen to look at.
fn Society.pry(self) {
  _ = @list_pollen(@bo)
  for outsider in @outsiders() { _ = ask(outsider, @post_plant(outsider)) }
  reset_a_password(@outsiders())
}

test "nobody else can tell that an offer was made, even an admin" {
  set_time_limit(5m)
  two_worlds.run(play, worlds => {
    society = new_society()
    (_, plant) = (society.list_pollen(society.bo), society.post_plant(society.ann))
    pairing = copy society.ann.send(Server.suggestions.for_plant(plant))[0].pairing
    _ = worlds.secretly(
      owner: society.ann,
      outsiders: society.outsiders(),
      () => society.ann.post_call(Server.moves.propose(Seen.of(pairing), 50)),
    )

    society.pry()
  })
}

test "nobody else can tell what shares two people have agreed on, even an admin" {
  set_time_limit(5m)
  two_worlds.run(play, worlds => {
    society = new_society()
    id = society.offered_cross()
    _ = worlds.secretly_either(
      owner: society.bo,
      outsiders: society.outsiders(),
      () => society.bo.post_call(move_call(society.bo, id, :offer(20))),
      () => society.bo.post_call(move_call(society.bo, id, :offer(80))),
    )

    make_move(society.ann, id, :agree)
    society.pry()
  })
}

test "nobody else can tell what a message says, or that it was sent, even an admin" {
  set_time_limit(5m)
  two_worlds.run(play, worlds => {
    society = new_society()
    id = society.agreed_cross()
    _ = worlds.secretly(
      owner: society.bo,
      outsiders: society.outsiders(),
      () => society.bo.post_call(Server.history.say(id, "Call me on 9123 4567")),
    )

    society.pry()
  })
}

test "nobody else can tell from a warning whose cross it's about, even an admin" {
  set_time_limit(5m)
  two_worlds.run(play, worlds => {
    society = new_society()
    (lot, ann, bo) = (society.list_pollen(society.bo), copy society.ann, copy society.bo)
    early = ask(ann, society.post_plant(ann, "2027-03-03"))
    late = ask(ann, society.post_plant(ann, "2027-03-10"))
    _ = worlds.secretly_either(
      owner: bo,
      outsiders: society.outsiders(),
      () => bo.post_call(move_call(bo, early, :agree)),
      () => bo.post_call(move_call(bo, late, :agree)),
    )

    society.move_use_by(lot, "2027-03-05")
    society.pry()
  })
}

test "nobody else can tell how many seedlings came, or whether any did, even an admin" {
  set_time_limit(5m)
  two_worlds.run(play, worlds => {
    society = new_society()
    (id, ann) = (society.handed_over_cross(), copy society.ann)
    make_move(ann, id, :pollinate(date("2027-03-01")))
    _ = worlds.secretly_either(
      owner: ann,
      outsiders: society.outsiders(),
      () => ann.post_call(move_call(ann, id, :add_batch(1, 25, false))),
      () => ann.post_call(move_call(ann, id, :give_up)),
    )

    society.pry()
  })
}

test "nobody else can tell how far a pod has got, or that it had a batch, even an admin" {
  set_time_limit(5m)
  two_worlds.run(play, worlds => {
    society = new_society()
    (id, ann, today) = (society.handed_over_cross(), copy society.ann, date("2027-03-01"))
    make_move(ann, id, :pollinate(today))
    _ = worlds.secretly(owner: ann, outsiders: society.outsiders(), () => {
      society.make_moves(id, [
        :harvest(today),
        :sow(today),
        :add_batch(1, 7, false),
        :add_batch(2, 4, true),
        :confirm_batch(1),
      ])

      ann.post_call(move_call(ann, id, :remove_batch(2)))
    })

    society.pry()
  })
}

test "nobody else can tell that the day of a pollination was corrected, even an admin" {
  set_time_limit(5m)
  two_worlds.run(play, worlds => {
    society = new_society()
    (id, ann) = (society.handed_over_cross(), copy society.ann)
    wait(7h)
    make_move(ann, id, :pollinate(date("2027-03-02")))
    _ = worlds.secretly(
      owner: ann,
      outsiders: society.outsiders(),
      () => ann.post_call(move_call(ann, id, :correct_pollination(date("2027-03-01")))),
    )

    society.pry()
  })
}
