// Who can use up a donor's portion.
import test_tabs { css }
import server/scenarios
import ../share/calendar { date }
import ./helpers/growers { make_move, new_society, offer, portions_left, society_in_january }
import ./helpers/screens { moves_on }
import ./main { play }

with scenarios

test "the grower can't record the hand-over, so the donor can call off until they do" {
  play(() => {
    (society, _, lot) = society_in_january()
    (ann, bo) = (copy society.ann, copy society.bo)
    first = offer(bo, lot, 40)
    make_move(ann, first, :agree)
    expect make_move(ann, first, :hand_over) fails e
      and e.message == "Only the donor can record the hand-over."
    make_move(bo, first, :call_off)
    expect portions_left(bo) == 1

    second = offer(bo, lot, 40)
    make_move(ann, second, :agree)
    make_move(bo, second, :hand_over)
    for member in [copy ann, copy bo] {
      expect make_move(member, second, :call_off) fails e
        and e.message == "The pollen has already been handed over."
    }

    make_move(ann, second, :pollinate(date("2027-01-09")))
    expect portions_left(bo) == 0
  })
}

test "the grower waits for the hand-over, and the donor is told when to record it" with test_tabs {
  play(() => {
    society = new_society()
    [ann, bo] = society.tabs_on(society.agreed_cross())
    expect ann.is_visible("Waiting for bo to record the hand-over")
    expect moves_on(ann) == ["Call it off"] and ann.count(css("nav .waiting")) == 0
    expect bo.has_text(
      css(".next-step"),
      "Record the hand-over as the pollen changes hands, since either of you can call off until then.",
    )
    expect moves_on(bo) == ["Pollen handed over", "Call it off"]
    expect bo.texts(css("nav .waiting")) == ["1"]
  })
}
