// Ann and Bo share seedlings in batches, at 40% for Bo. batches.tests has just the sums.
import test_tabs { BrowserTab, css }
import server/scenarios
import ./growers { add_batch, pollinated_in_january }
import ./main { play }

with scenarios, test_tabs

// Each batch as it's shown: its name and size, the member's own part, the other's and its status.
fn batches_on(tab: BrowserTab) -> List<Text> {
  columns = [1, 2, 3].map(at => tab.texts(css(".batches tbody td:nth-child({at})")))
  statuses = tab.texts(css(".batches .badge"))
  List.filled_by(statuses.size, i => "{columns.map(it => it[i]).join(", ")}, {statuses[i]}")
}

fn totals_on(tab: BrowserTab) -> List<Text> { tab.texts(css(".count, .tray small, .to-collect")) }

test "both see a batch's parts, the totals and what's left to collect" {
  play(() => {
    (society, id) = pollinated_in_january()
    add_batch(society.ann, id, 7)
    (ann, bo) = (society.ann.open_tab("/crosses/{id}"), society.bo.open_tab("/crosses/{id}"))
    expect batches_on(ann) == ["Batch 1 7 seedlings, 5, 2, Waiting"]
    expect batches_on(bo) == ["Batch 1 7 seedlings, 2, 5, Waiting"]
    expect ann.texts(css(".batches th"))[..3] == ["Batch", "You", "bo"]
    expect totals_on(ann)
      == ["5 for you", "That includes the odd one.", "2 for bo", "bo has 2 to collect."]
    expect totals_on(bo)
      == ["2 for you", "5 for ann", "That includes the odd one.", "You have 2 to collect."]

    ann.visit("/crosses")
    expect ann.texts(css(".cross p"))
      == ["Your plant, with bo's pollen · 5 seedlings for you · bo has 2 still to collect"]
  })
}
