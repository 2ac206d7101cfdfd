// Who can use up a donor's portion.
import server/scenarios
import ../share/calendar { date }
import ./growers { make_move, offer, portions_left, society_in_january }
import ./main { play }

with scenarios

test "the grower can't record the hand-over, so the donor can call off until they do" {
  play(() => {
    (society, _, lot) = society_in_january()
    (ann, bo) = (copy society.ann, copy society.bo)
    first = offer(bo, lot, 40)
    make_move(ann, first, :agree)
    expect make_move(ann, first, :hand_over) fails e
      and e.message == "Only the donor can record the hand-over."
    make_move(bo, first, :call_off)
    expect portions_left(bo) == 1

    second = offer(bo, lot, 40)
    make_move(ann, second, :agree)
    make_move(bo, second, :hand_over)
    for member in [copy ann, copy bo] {
      expect make_move(member, second, :call_off) fails e
        and e.message == "The pollen has already been handed over."
    }

    make_move(ann, second, :pollinate(date("2027-01-09")))
    expect portions_left(bo) == 0
  })
}
