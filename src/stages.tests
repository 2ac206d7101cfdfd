import ../share/calendar { date }
import ./helpers/rows { confirmed, counted, cross_at }

fn allowed(side: Side, stage: Stage) -> Text {
  cross = Cross { ..cross_at(stage), pollinated_on: date("2027-03-10") }
  Action.all.filter(action => cross.refusal(action, side) is none).map(it => it.name).join(" ")
}

test "at each stage, each side may do just these things" {
  cases: List<(Stage, Text, Text)> = [
    (:offered(:grower), "offer drop", "offer agree drop"),
    (:offered(:donor), "offer agree drop", "offer drop"),
    (:dropped, "", ""),
    (:agreed, "call_off", "call_off hand_over"),
    (:called_off, "", ""),
    (:handed_over, "pollinate give_up", ""),
    (:pollinated, "correct_pollination harvest sow give_up add_batch", ""),
    (:failed, "add_batch", ""),
    (
      counted(9),
      "correct_pollination harvest sow add_batch correct_batch remove_batch",
      "confirm_batch",
    ),
    (confirmed(9), "add_batch", ""),
    (
      :counted(Batches { counts: [9] }),
      "correct_pollination harvest sow add_batch correct_batch remove_batch end_batches",
      "confirm_batch",
    ),
    (
      :counted(Batches { counts: [9], confirmed_through: 1 }),
      "correct_pollination harvest sow add_batch end_batches",
      "",
    ),
    (
      :counted(Batches { counts: [none] }),
      "correct_pollination harvest sow add_batch end_batches",
      "",
    ),
  ]

  for (stage, growers, donors) in cases {
    expect (allowed(:grower, stage), allowed(:donor, stage)) == (growers, donors)
  }
}

test "the shares that are agreed are the last that were offered, whatever follows" (
  moves: List<(Side, Move)>,
) {
  var cross = cross_at(:offered(:grower)), last_offer = 30, has_agreed = false
  for (side, move) in moves {
    cross = cross.after(side, move, date("2027-03-15")) catch _ { continue }
    if move is :offer(percent) and not has_agreed { last_offer = percent }
    if move is :agree { has_agreed = true }
    expect cross.donor_percent == last_offer and cross.stage.was_agreed() == has_agreed
  }
}

test "a pollination is dated between the first offer and today" {
  (cross, today) = (cross_at(:handed_over), date("2027-03-15"))
  day = date(each("2027-03-01", "2027-03-15"))
  expect cross.after(:grower, :pollinate(day), today).pollinated_on == day
  expect cross.after(:grower, :pollinate(date(each("2027-02-28", "2027-03-16"))), today) fails _
}

test "a correction is dated from the first offer to the pod's first date, or else to today" {
  (twelfth, fourteenth, today) = (date("2027-03-12"), date("2027-03-14"), date("2027-03-15"))
  (pod, latest, reason) = each(
    (Pod {}, today, "That day hasn't come yet."),
    (Pod { harvested_on: twelfth }, twelfth, "That's after the pod was harvested."),
    (Pod { sown_on: fourteenth }, fourteenth, "That's after the seed was sown."),
    (
      Pod { harvested_on: twelfth, sown_on: fourteenth },
      twelfth,
      "That's after the pod was harvested.",
    ),
  )

  cross = Cross {
    ..cross_at(each(:pollinated, counted(9))),
    pollinated_on: date("2027-03-10"),
    pod,
  }

  for day in [date("2027-03-01"), date("2027-03-10"), latest] {
    expect cross.after(:grower, :correct_pollination(day), today)
      == Cross { ..cross, pollinated_on: day }
  }

  too_late = latest.plus_days(1) else panic("it's in March")
  expect cross.after(:grower, :correct_pollination(too_late), today) fails e and e.message == reason
  expect cross.after(:grower, :correct_pollination(date("2027-02-28")), today) fails e
    and e.message == "That's before the first offer was made."
}
