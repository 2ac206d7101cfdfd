import test_tabs { css }
import server/scenarios { becomes_true }
import ../share/calendar { date }
import ./helpers/growers { make_move, new_society }
import ./main { play }

with scenarios

test "the two arrange the hand-over by message" with test_tabs {
  play(() => {
    society = new_society()
    id = society.agreed_cross()
    [ann, bo] = society.tabs_on(id)
    ann.type("Message", " ")
    ann.click("Send")
    expect ann.is_visible("Write a message of up to 1,000 characters.")
    ann.type("Message", "Saturday at Bishan?")
    ann.click("Send")
    expect ann.value("Message") == ""
    society.bo.send(Server.history.say(id, "Yes, at ten."))
    expect becomes_true(
      20s,
      () => bo.texts(css(".message p")) == ["Saturday at Bishan?", "Yes, at ten."],
    )
    expect bo.texts(css(".message small")) == ["ann, 1 Mar 2027, 17:00", "You, 1 Mar 2027, 17:00"]
  })
}

test "every offer and every batch stays on record" with test_tabs {
  play(() => {
    society = new_society()
    id = society.offered_cross(donor_percent: 20)
    make_move(society.bo, id, :offer(45))
    society.make_moves(id, [
      :agree,
      :hand_over,
      :pollinate(date("2027-03-01")),
      :add_batch(1, 40, true),
      :correct_batch(1, 1),
    ])

    expect society.bo.open_tab("/crosses/{id}").texts(css(".event p")) == [
      "ann offered 20% for you and 80% for ann.",
      "You offered 45% for you and 55% for ann.",
      "ann agreed to the shares.",
      "You recorded the hand-over.",
      "ann pollinated the flower on 1 Mar 2027.",
      "ann recorded batch 1, of 40 seedlings, as the last.",
      "ann corrected batch 1 to 1 seedling.",
    ]
  })
}

test "nobody else can read a cross's messages or add to them, even an admin" {
  play(() => {
    society = new_society()
    id = society.agreed_cross()
    for other in [copy society.cy, copy society.admin] {
      expect other.send(Server.history.list(id)) fails e and e.kind is :not_found
      expect other.send(Server.history.say(id, "Hello")) fails e and e.kind is :not_found
    }
  })
}
