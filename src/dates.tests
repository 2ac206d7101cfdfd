// What becomes of a cross when its listings' dates are edited.
import server/scenarios
import ./growers { make_move, offer, portions_left, society_in_january }
import ./main { play }

with scenarios

test "an offer for January can't be accepted for July, until it's made again" {
  play(() => {
    (society, plant, lot) = society_in_january()
    id = offer(society.bo, lot, 40)
    society.move_flowering(plant, "2027-07-20", "2027-07-27")
    expect make_move(society.ann, id, :agree) fails e and e.message.contains("dates have changed")
    expect portions_left(society.bo) == 1
    make_move(society.bo, id, :offer(40))
    make_move(society.ann, id, :agree)
    expect portions_left(society.bo) == 0
  })
}
