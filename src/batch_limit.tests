// The limit of 100 batches, and what a cross says once it has had them all.
import test_tabs { BrowserTab, css }
import server/scenarios { move_clock }
import ../share/shares { most_batches }
import ./crosses
import ./helpers/growers { Society, add_batch, make_move, pollinated_in_january }
import ./helpers/screens { next_step_on, shows_headline }
import ./main { play }

with scenarios, test_tabs

const may_follow = "More batches may follow."
const is_full = "This cross has had 100 batches, which is the most."
const none_waiting = "No batch is waiting to be confirmed."
const no_room = "A cross can have 100 batches, counting any that were removed."

test "a cross can have 100 batches, counting removed ones" {
  set_time_limit(2m)
  play(() => {
    (society, id) = pollinated_in_january()
    ann = copy society.ann
    add_batch(ann, id, 6, is_last: true)
    make_move(society.bo, id, :confirm_batch(1))
    move_clock(24h)
    tab = ann.open_tab("/crosses/{id}")
    for typed in ["0", "1000001"] {
      tab.type("Number of seedlings", typed)
      tab.click("Record batch 2")
      expect tab.is_visible("Enter a number from 1 to 1,000,000.")
    }

    tab.close()
    for _ in 2..=100 { add_batch(ann, id, 1_000_000) }
    expect add_batch(ann, id, 1_000_000) fails e and e.message == no_room
    full = ann.open_tab("/crosses/{id}")
    expect full.texts(css(".count, .tray small"))
      == ["59,400,004 for you", "That includes the odd one.", "39,600,002 for bo"]
    expect full.count(css(".batches .badge")) == 100
    expect full.is_visible(is_full)
    make_move(ann, id, :remove_batch(100))
    expect add_batch(ann, id, 1) fails e and e.message == no_room
  })
}

test "after the 100th batch nobody is told of another, and the grower still finishes the cross" {
  set_time_limit(2m)
  play(() => {
    (society, id) = pollinated_in_january()
    for _ in 1..=99 { add_batch(society.ann, id, 3) }
    for member in [copy society.ann, copy society.bo] {
      tab = member.open_tab("/crosses/{id}")
      expect tab.is_visible(may_follow) and not tab.is_visible(is_full)
      tab.close()
    }

    add_batch(society.ann, id, 3)
    for number in 1..=100 { make_move(society.bo, id, :confirm_batch(number)) }
    [ann, bo] = society.tabs_on(id)
    for tab in [ann, bo] {
      expect not tab.is_visible(may_follow) and not tab.screen().contains("next batch")
      expect tab.is_visible(is_full)
    }

    expect shows_headline(ann, "Say that no more are coming")
    expect shows_headline(bo, "Waiting for ann to finish the cross")
    for tab in [ann, bo] { expect next_step_on(tab)[1] == none_waiting }
    ann.click("No more are coming")
    expect ann.is_visible("The cross is finished once no batch is waiting.")
    ann.click("Record it")
    for tab in [ann, bo] { expect shows_headline(tab, "The seedlings have been shared") }
  })
}

// Each of these tells of a batch that's still to come, or asks for one.
const promises: List<Text> = [
  "may follow",
  "next batch",
  "late batch",
  "record batch",
  "record each batch",
  "for more",
  "so far",
  "can still be",
]

fn promises_on(tab: BrowserTab) -> List<Text> {
  screen = tab.screen().lower_ascii()
  promises.filter(words => screen.contains(words))
}

fn expect_no_promises(society: Society, id: Str) {
  for member in [copy society.ann, copy society.bo] {
    tab = member.open_tab("/crosses")
    expect promises_on(tab) == []
    tab.visit("/crosses/{id}")
    expect promises_on(tab) == []
    if tab.is_visible("No more are coming") {
      tab.click("No more are coming")
      expect promises_on(tab) == []
    }

    tab.close()
  }
}

test "however a full cross goes on, no screen or question tells of another batch" {
  set_time_limit(5m)
  play(() => {
    (society, id) = pollinated_in_january()
    (removed, ends_first) = (each(0, most_batches), each(false, true))
    for _ in 1..=most_batches { add_batch(society.ann, id, 3) }
    expect_no_promises(society, id)
    if ends_first {
      make_move(society.ann, id, :end_batches)
      expect_no_promises(society, id)
    }

    for number in 1..=removed { make_move(society.ann, id, :remove_batch(number)) }
    for number in removed + 1..=most_batches { make_move(society.bo, id, :confirm_batch(number)) }
    expect_no_promises(society, id)
    if not ends_first {
      make_move(society.ann, id, :end_batches)
      expect_no_promises(society, id)
    }

    expect society.bo.send(Server.crosses.one(id)).is_finished
    outcome = if removed == 0 {
      "The seedlings have been shared"
    } else {
      "No seedlings came of it"
    }

    expect next_step_on(society.bo.open_tab("/crosses/{id}")) == [outcome, none_waiting]
  })
}
