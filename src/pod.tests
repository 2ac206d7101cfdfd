// The pod of a cross that Ann pollinated on 21 January. Today is 1 December.
import test_tabs { css }
import server/scenarios { wait }
import ../share/calendar { date }
import ./crosses
import ./helpers/growers { add_batch, make_move, new_society, pollinated_in_january }
import ./helpers/screens { pod_on, save_day, shows_headline }
import ./history
import ./main { play }
import ./stages { Move }

with scenarios, test_tabs

test "the harvest and the sowing are recorded and corrected, in order" {
  play(() => {
    (society, id) = pollinated_in_january()
    (ann, bo) = (society.ann.open_tab("/crosses/{id}"), society.bo.open_tab("/crosses"))
    expect bo.texts(css(".cross .badge")) == ["The flower is pollinated"]
    ann.click("Record harvest")
    save_day(ann, "Harvested on", "2027-01-20")
    expect ann.is_visible("That's before the flower was pollinated.")
    save_day(ann, "Harvested on", "2027-12-02")
    expect ann.is_visible("That day hasn't come yet.")
    save_day(ann, "Harvested on", "2027-05-21")
    bo.visit("/crosses/{id}")
    for tab in [ann, bo] {
      expect shows_headline(tab, "The pod is harvested")
      expect pod_on(tab) == ["21 May 2027", "120 days after pollination", "Not recorded"]
    }

    ann.click("Record sowing")
    save_day(ann, "Sown on", "2027-05-20")
    expect ann.is_visible("The sowing can't come before the harvest.")
    save_day(ann, "Sown on", "2027-05-23")
    expect society.bo.open_tab("/crosses").texts(css(".cross .badge")) == ["The seed is sown"]

    ann.click("Correct harvest")
    expect ann.value("Harvested on") == "2027-05-21"
    save_day(ann, "Harvested on", "2027-05-24")
    expect ann.is_visible("The sowing can't come before the harvest.")
    save_day(ann, "Harvested on", "2027-05-22")
    add_batch(society.ann, id, 5)
    bo.reload()
    expect pod_on(bo) == ["22 May 2027", "121 days after pollination", "23 May 2027"]
    expect shows_headline(bo, "Batch 1 is ready") and bo.count(css(".pod button")) == 0
    expect bo.texts(css(".event p"))[4..7] == [
      "ann recorded that the pod was harvested on 21 May 2027.",
      "ann recorded that the seed was sown on 23 May 2027.",
      "ann recorded that the pod was harvested on 22 May 2027.",
    ]

    for move in [Move.harvest(date("2027-05-21")), Move.sow(date("2027-05-24"))] {
      expect make_move(society.bo, id, move) fails e
        and e.message == "Only the grower can record that."
    }

    for other in [copy society.cy, copy society.admin] {
      expect other.send(Server.crosses.mine()).is_empty()
      expect other.send(Server.crosses.one(id)) fails e and e.kind is :not_found
      expect other.send(Server.history.list(id)) fails e and e.kind is :not_found
    }
  })
}

test "the harvest may be skipped, and then recorded on the day of the sowing" {
  play(() => {
    (society, id) = pollinated_in_january(today: "2027-01-21")
    make_move(society.ann, id, :sow(date("2027-01-21")))
    bo = society.bo.open_tab("/crosses/{id}")
    expect shows_headline(bo, "The seed is sown") and pod_on(bo) == ["Not recorded", "21 Jan 2027"]
    make_move(society.ann, id, :harvest(date("2027-01-21")))
    bo.reload()
    expect shows_headline(bo, "The seed is sown")
    expect pod_on(bo) == ["21 Jan 2027", "0 days after pollination", "21 Jan 2027"]
  })
}

test "a finished cross keeps its pod's dates, which can be corrected if it's reopened" {
  play(() => {
    (society, id) = pollinated_in_january()
    (ann, correction) = (copy society.ann, Move.harvest(date("2027-05-22")))
    make_move(ann, id, :harvest(date("2027-05-21")))
    make_move(ann, id, :give_up)
    expect make_move(ann, id, correction) fails e and e.message == "This cross is finished."
    tab = ann.open_tab("/crosses/{id}")
    expect pod_on(tab)[0] == "21 May 2027" and tab.count(css(".pod button")) == 0
    add_batch(ann, id, 1)
    make_move(ann, id, correction)
  })
}

test "a cross with no recorded pollination can have a late batch, but no pod" {
  play(() => {
    society = new_society()
    (id, ann) = (society.handed_over_cross(), copy society.ann)
    make_move(ann, id, :give_up)
    add_batch(ann, id, 4)
    expect make_move(ann, id, :harvest(date("2027-03-01"))) fails e
      and e.message == "No pollination was recorded."
    expect ann.open_tab("/crosses/{id}").count(css(".pod")) == 0
  })
}

test "a date that was saved from another screen isn't replaced unseen" {
  play(() => {
    (society, id) = pollinated_in_january()
    ann = society.ann.open_tab("/crosses/{id}")
    ann.click("Record harvest")
    make_move(society.ann, id, :harvest(date("2027-05-21")))
    wait(each(0s, 20s))
    save_day(ann, "Harvested on", "2027-06-01")
    expect ann.has_text(css("body"), "has changed since") and pod_on(ann)[0] == "21 May 2027"
  })
}
