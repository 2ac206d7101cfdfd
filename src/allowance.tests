// Anyone can join, and nothing that they add is ever erased. Each of these has one member add as
// much as they can in a day, and looks at what that leaves on other people's screens.
// test/large_society.py does the same with listings.
import server/scenarios { wait }
import ../share/calendar { date }
import ./crosses
import ./growers { ask, make_move, new_society }
import ./history
import ./main { play }
import ./stages { Move }

with scenarios

// Returns how many tries worked before one was refused.
fn flood<E>(tries: Int, add: fn(Int) fails E) -> Int {
  for done in 0..tries {
    add(done) catch _ { return done }
  }

  tries
}

test "one member can't bury another under offers" {
  set_time_limit(2m)
  play(() => {
    society = new_society()
    (ann, _) = (copy society.ann, society.list_pollen(society.bo))
    plant = society.post_plant(ann)
    _ = flood(210, _ => make_move(ann, ask(ann, plant), :drop))
    expect society.bo.send(Server.crosses.mine()).size == 200
  })
}

test "one member can't bury a cross under messages" {
  set_time_limit(2m)
  play(() => {
    society = new_society()
    id = society.offered_cross()
    _ = flood(210, _ => society.bo.send(Server.history.say(id, "Hello")))
    expect society.ann.send(Server.history.list(id)).size == 1 + 200
  })
}

test "repeated offers and corrections come out of the allowance, but a step forward never does" {
  set_time_limit(2m)
  play(() => {
    society = new_society()
    (id, ann) = (society.offered_cross(), copy society.ann)
    expect flood(210, i => make_move(ann, id, :offer(if i % 2 == 0 { 40 } else { 60 }))) == 199
    make_move(society.bo, id, :offer(50))
    for move in [
      Move.agree,
      Move.hand_over,
      Move.pollinate(date("2027-03-01")),
      Move.add_batch(1, 9, true),
    ] {
      make_move(if move is :hand_over { society.bo } else { ann }, id, move)
    }

    expect make_move(ann, id, :correct_batch(1, 8)) fails e
      and e.message
        == "You've sent 200 offers, messages, batches and corrections today. You can send more tomorrow."
    wait(7h)
    make_move(ann, id, :correct_batch(1, 8))
  })
}
