// Anyone can join, and nothing that they add is ever erased. Each of these has one member add as
// much as they can in a day, and looks at what that leaves on other people's screens.
// test/large_society.py does the same with listings.
import server/scenarios { wait }
import ../share/calendar { date }
import ./crosses
import ./helpers/growers { ask, make_move, moves_to, new_society, pollinated_in_january }
import ./history
import ./main { play }
import ./stages { Move }

with scenarios

// Returns how many tries worked before one was refused.
fn flood<E>(tries: Int, add: fn(Int) fails E) -> Int {
  for done in 0..tries {
    add(done) catch _ { return done }
  }

  tries
}

test "one member can't bury another under offers" {
  set_time_limit(2m)
  play(() => {
    society = new_society()
    (ann, _) = (copy society.ann, society.list_pollen(society.bo))
    plant = society.post_plant(ann)
    _ = flood(210, _ => make_move(ann, ask(ann, plant), :drop))
    expect society.bo.send(Server.crosses.mine()).size == 200
  })
}

test "one member can't bury a cross under messages" {
  set_time_limit(2m)
  play(() => {
    society = new_society()
    id = society.offered_cross()
    _ = flood(210, _ => society.bo.send(Server.history.say(id, "Hello")))
    expect society.ann.send(Server.history.list(id)).size == 1 + 200
  })
}

test "repeated offers and corrections come out of the allowance, but a step forward never does" {
  set_time_limit(2m)
  play(() => {
    society = new_society()
    (id, ann) = (society.offered_cross(), copy society.ann)
    expect flood(210, i => make_move(ann, id, :offer(if i % 2 == 0 { 40 } else { 60 }))) == 199
    make_move(society.bo, id, :offer(50))
    society.make_moves(id, moves_to(:last_batch_waiting))
    expect make_move(ann, id, :correct_batch(1, 8)) fails e
      and e.message
        == "You've sent 200 offers, messages, batches and corrections today. You can send more tomorrow."
    wait(7h)
    make_move(ann, id, :correct_batch(1, 8))
  })
}

test "only corrections, removals and later batches are refused once the allowance is spent" {
  set_time_limit(2m)
  play(() => {
    (society, id) = pollinated_in_january()
    (ann, bo) = (copy society.ann, copy society.bo)
    for member in [copy ann, copy bo] {
      expect flood(210, _ => member.send(Server.history.say(id, "Hello"))) == 200
    }

    day = date("2027-05-21")
    society.make_moves(id, [:harvest(day), :sow(day), :add_batch(1, 6, false)])
    costly: List<Move> = [
      :correct_pollination(date("2027-01-22")),
      :harvest(date("2027-05-20")),
      :sow(date("2027-05-22")),
      :correct_batch(1, 7),
      :remove_batch(1),
      :add_batch(2, 5, false),
      :add_batch(2, 5, true),
    ]

    for move in costly {
      expect make_move(ann, id, move) fails e and e.message.contains("You can send more tomorrow.")
    }

    make_move(ann, id, :end_batches)
    make_move(bo, id, :confirm_batch(1))
    cross = bo.send(Server.crosses.one(id))
    expect cross.is_finished and cross.division?.donor == 2
  })
}

test "each correction of the pollination takes one from the day's allowance" {
  set_time_limit(2m)
  play(() => {
    (society, id) = pollinated_in_january()
    ann = copy society.ann
    for _ in 0..199 { ann.send(Server.history.say(id, "Hello")) }
    make_move(ann, id, :correct_pollination(date("2027-01-22")))
    expect make_move(ann, id, :correct_pollination(date("2027-01-23"))) fails e
      and e.message.contains("You can send more tomorrow.")
    wait(7h)
    make_move(ann, id, :correct_pollination(date("2027-01-23")))
  })
}
