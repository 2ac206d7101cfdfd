// These call the server directly, as anyone could. crosses.tests goes through the page.
import calls { Edit }
import tasks
import server/scenarios { Reply, TestClient, anonymous, kill, start, wait }
import ../share/calendar { date }
import ./helpers/accounts { joined }
import ./helpers/growers { ask, make_move, move_call, new_society, portions_left, stage_of }
import ./helpers/rows { confirmed, counted }
import ./listings { PollenDetails }
import ./main { play }
import ./pollen
import ./stages { Stage }

with scenarios

const last_portion_gone = "The last portion of this pollen has been promised."

test "asking holds nothing, agreeing takes a portion, and calling off gives it back" {
  play(() => {
    society = new_society()
    (bo, _) = (copy society.bo, society.list_pollen(society.bo))
    cys_plant = society.post_plant(society.cy)
    (anns, cys) = (ask(society.ann, society.post_plant(society.ann)), ask(society.cy, cys_plant))
    expect portions_left(bo) == 1
    make_move(bo, anns, :agree)
    expect portions_left(bo) == 0
    expect society.cy.send(Server.suggestions.for_plant(cys_plant)).is_empty()
    expect make_move(bo, cys, each(:agree, :offer(10))) fails e and e.message == last_portion_gone
    make_move(society.ann, anns, :call_off)
    make_move(bo, cys, :agree)
    expect portions_left(bo) == 0
  })
}

test "of four growers who accept at once, only as many succeed as there are portions" {
  play(() => {
    society = new_society()
    portions = each(1, 2)
    _ = society.list_pollen(society.bo, portions: portions)
    growers = [copy society.ann, copy society.cy, joined("di"), joined("ed")]
    accepts = growers.map(grower => {
      id = ask(grower, society.post_plant(grower))
      make_move(society.bo, id, :offer(60))
      move_call(grower, id, :agree)
    })

    simulate(only: [], () => {
      replies = tasks.map_index(growers.size, i => growers[i].post_call(accepts[i]))
      expect replies.count(reply => reply.status() == 200) == portions
      expect replies.count(reply => reply.contains(last_portion_gone)) == 4 - portions
      expect portions_left(society.bo) == 0
    })
  })
}

test "if one accepts just as the other changes their offer, only one of those is saved" {
  play(() => {
    society = new_society()
    id = society.offered_cross(50)
    members = [copy society.bo, copy society.ann]
    racing = [move_call(society.bo, id, :agree), move_call(society.ann, id, :offer(5))]
    simulate(only: [], () => {
      replies = tasks.map_index(2, i => members[i].post_call(racing[i]))
      expect replies.count(reply => reply.status() == 200) == 1
      terms = society.bo.send(Server.crosses.one(id)).terms
      expect (terms.stage, terms.donor_percent) is (:agreed, 50) | (:offered(:grower), 5)
    })
  })
}

// Sends two calls at once, and returns whether the first was saved. Just one of them may be.
fn first_wins(members: [TestClient], send: concurrent fn(Int, TestClient) -> Reply) -> Bool {
  statuses = tasks.map_index(2, i => send(i, members[i]).status())
  expect statuses.count(status => status == 200) == 1 and statuses.all(status => status < 500)
  statuses[0] == 200
}

test "if one calls off just as the other hands over, the portion is only freed if that came first" {
  play(() => {
    society = new_society()
    (id, members) = (society.agreed_cross(), [copy society.ann, copy society.bo])
    racing = [move_call(society.ann, id, :call_off), move_call(society.bo, id, :hand_over)]
    simulate(only: [], () => {
      is_off = first_wins(members, (i, member) => member.post_call(racing[i]))
      expect (stage_of(society.bo, id), portions_left(society.bo))
        == if is_off { (Stage.called_off, 1) } else { (Stage.handed_over, 0) }
    })
  })
}

test "if a batch is corrected just as the donor confirms it, they confirm only what they saw" {
  play(() => {
    society = new_society()
    (id, members) = (society.handed_over_cross(), [copy society.ann, copy society.bo])
    society.make_moves(id, [:pollinate(date("2027-03-01")), :add_batch(1, 40, true)])
    racing = [
      move_call(society.ann, id, :correct_batch(1, 4)),
      move_call(society.bo, id, :confirm_batch(1)),
    ]
    simulate(only: [], () => {
      is_corrected = first_wins(members, (i, member) => member.post_call(racing[i]))
      expect stage_of(society.bo, id) == if is_corrected { counted(4) } else { confirmed(40) }
    })
  })
}

test "if a donor lists one portion fewer just as it's accepted, it isn't both gone and promised" {
  play(() => {
    society = new_society()
    lot = society.list_pollen(society.bo, portions: 2)
    make_move(society.bo, ask(society.cy, society.post_plant(society.cy)), :agree)
    id = ask(society.ann, society.post_plant(society.ann))
    make_move(society.bo, id, :offer(60))
    details = society.bo.send(Server.pollen.one(lot)).details
    to_one = Server.pollen.update(lot, Edit.of(details, PollenDetails { ..details, portions: 1 }))
    (members, agreeing) = ([copy society.ann, copy society.bo], move_call(society.ann, id, :agree))
    simulate(only: [], () => {
      is_agreed = first_wins(members, (i, member) => {
        if i == 0 { member.post_call(agreeing) } else { member.post_call(to_one) }
      })

      listed = society.bo.send(Server.pollen.one(lot))
      expect listed.details.portions == (if is_agreed { 2 } else { 1 })
        and listed.portions_left == 0
      expect (stage_of(society.ann, id) == :agreed) == is_agreed
    })
  })
}

test "if both make the first offer at once, there's one cross" {
  play(() => {
    society = new_society()
    (_, plant) = (society.list_pollen(society.bo), society.post_plant(society.ann))
    pairing = copy society.ann.send(Server.suggestions.for_plant(plant))[0].pairing
    members = [copy society.ann, copy society.bo]
    racing = [
      Server.moves.propose(Seen.of(pairing), 20),
      Server.moves.propose(Seen.of(pairing), 80),
    ]
    simulate(only: [], () => {
      is_anns = first_wins(members, (i, member) => member.post_call(racing[i]))
      expect society.bo.send(Server.crosses.mine()).map(it => it.terms.donor_percent)
        == [if is_anns { 20 } else { 80 }]
    })
  })
}

test "an agreement takes one portion, even if the server crashes and it's sent again" {
  play(() => {
    society = new_society()
    _ = society.list_pollen(society.bo, portions: 3)
    id = ask(society.ann, society.post_plant(society.ann))
    (bo, agreeing) =
      (society.bo.with_header("idempotency-key", "k1"), move_call(society.bo, id, :agree))
    _ = simulate(() => bo.post_call(agreeing))
    bo.send(agreeing)
    expect portions_left(society.bo) == 2
  })
}

test "agreed shares survive a restart, and neither side can change them" {
  play(() => {
    society = new_society()
    id = society.agreed_cross(30)
    kill()
    start([])
    for member in [copy society.ann, copy society.bo] {
      for move in [Move.offer(70), Move.drop] {
        expect make_move(member, id, move) fails e
          and e.message == "You've both agreed, so the shares can't change."
      }

      expect member.send(Server.crosses.one(id)).terms.donor_percent == 30
    }
  })
}

test "each move that the page doesn't offer is refused, and so is an outsider's" {
  play(() => {
    society = new_society()
    (id, today) = (society.offered_cross(), date("2027-03-01"))
    moves: List<Move> = [
      :offer(9),
      :agree,
      :drop,
      :call_off,
      :hand_over,
      :pollinate(today),
      :correct_pollination(today),
      :harvest(today),
      :sow(today),
      :give_up,
      :count(3),
      :settle,
      :add_batch(1, 3, true),
      :correct_batch(1, 3),
      :remove_batch(1),
      :confirm_batch(1),
      :end_batches,
    ]
    (ann, bo) = (copy society.ann, copy society.bo)
    path: List<(TestClient, Move)> = [
      (bo, :agree),
      (bo, :hand_over),
      (ann, :pollinate(today)),
      (ann, :give_up),
      (ann, :add_batch(1, 5, false)),
      (ann, :end_batches),
      (bo, :confirm_batch(1)),
    ]
    for (mover, step) in path {
      for member in [copy ann, copy bo] {
        offered = member.send(Server.crosses.one(id)).actions
        for move in moves {
          if stages.action_of(move) is some(action) and offered.has(action) { continue }
          expect make_move(member, id, move) fails e and e.kind is :invalid
        }
      }

      for other in [copy society.cy, copy society.admin] {
        for move in moves {
          expect other.send(move_call(mover, id, move)) fails e and e.kind is :not_found
        }
      }

      make_move(mover, id, step)
    }

    expect stage_of(ann, id) == confirmed(5) and portions_left(bo) == 0
  })
}

test "an offer can't be accepted once the pollen has expired, or the flower is put off past it" {
  play(() => {
    society = new_society()
    _ = society.list_pollen(society.bo, "2027-03-01")
    plant = society.post_plant(society.ann, "2027-03-01")
    id = ask(society.ann, plant)
    society.move_flowering(plant, "2027-03-02")
    expect make_move(society.bo, id, :agree) fails e
      and e.message == "The pollen expires before the flower opens."
    society.move_flowering(plant, "2027-03-01")
    wait(8h)
    expect make_move(society.bo, id, :agree) fails e
      and e.message == "The pollen is past its use-by date."
    make_move(society.bo, id, :drop)
  })
}

test "a first offer is refused if it's made twice, is out of date, or is by neither owner" {
  play(() => {
    society = new_society()
    (pollen_id, plant) =
      (society.list_pollen(society.bo, "2027-03-15"), society.post_plant(society.ann))
    pairing = copy society.bo.send(Server.suggestions.for_pollen(pollen_id))[0].pairing
    offering = Server.moves.propose(Seen.of(pairing), 50)
    expect society.cy.send(offering) fails e and e.kind is :not_found
    society.move_flowering(plant, "2027-03-16")
    expect society.bo.send(offering) fails e and e.message.contains("expires before the flower")
    society.move_flowering(plant, "2027-03-11")
    expect society.bo.send(offering) fails e and e.code == "changed_elsewhere"
    society.move_flowering(plant, "2027-03-10")
    id = society.bo.send(offering)
    expect society.ann.send(offering) fails e and e.message.contains("already have a cross")
    make_move(society.ann, id, :drop)
    expect society.ann.send(offering) != id
  })
}

test "a donor can't list fewer portions than they've promised" {
  play(() => {
    society = new_society()
    id = society.list_pollen(society.bo, portions: 3)
    for grower in [copy society.ann, copy society.cy] {
      make_move(society.bo, ask(grower, society.post_plant(grower)), :agree)
    }

    details = society.bo.send(Server.pollen.one(id)).details
    to_one = Server.pollen.update(id, Edit.of(details, PollenDetails { ..details, portions: 1 }))
    expect society.bo.send(to_one) fails e and e.message == "You've already promised 2 portions."
    _ = society.bo.send(Server.pollen.update(id, Edit.of(details, PollenDetails {
      ..details,
      portions: 2,
    })))

    expect portions_left(society.bo) == 0
  })
}

test "nobody else can open a cross or act on it, even an admin" {
  play(() => {
    society = new_society()
    id = society.offered_cross()
    agreeing = move_call(society.bo, id, :agree)
    for other in [copy society.cy, copy society.admin] {
      expect other.send(Server.crosses.mine()).is_empty()
      expect other.send(Server.crosses.one(id)) fails e and e.kind is :not_found
      expect other.send(agreeing) fails e and e.kind is :not_found
    }

    expect anonymous().send(agreeing) fails e and e.kind is :signed_out
  })
}
