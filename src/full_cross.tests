// A cross that has had all the batches that it may.
import test_tabs { BrowserTab, css }
import server/scenarios
import ../share/shares { most_batches }
import ./crosses { shows_headline }
import ./growers { add_batch, make_move, pollinated_in_january }
import ./main { play }

with scenarios, test_tabs

const may_follow = "More batches may follow."
const is_full = "This cross has had 100 batches, which is the most."

test "after the 100th batch nobody is told of another, and the grower still finishes the cross" {
  set_time_limit(2m)
  play(() => {
    (society, id) = pollinated_in_january()
    for _ in 1..=99 { add_batch(society.ann, id, 3) }
    for member in [copy society.ann, copy society.bo] {
      tab = member.open_tab("/crosses/{id}")
      expect tab.is_visible(may_follow) and not tab.is_visible(is_full)
      tab.close()
    }

    add_batch(society.ann, id, 3)
    for number in 1..=100 { make_move(society.bo, id, :confirm_batch(number)) }
    (ann, bo) = (society.ann.open_tab("/crosses/{id}"), society.bo.open_tab("/crosses/{id}"))
    for tab in [ann, bo] {
      expect not tab.is_visible(may_follow) and not tab.screen().contains("next batch")
      expect tab.is_visible(is_full)
    }

    expect shows_headline(ann, "Say that no more are coming")
    expect shows_headline(bo, "Waiting for ann to finish the cross")
    ann.click("No more are coming")
    ann.click("Record it")
    for tab in [ann, bo] { expect shows_headline(tab, "The seedlings have been shared") }
  })
}
