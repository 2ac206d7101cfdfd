// Ann and Bo share seedlings in batches, at 40% for Bo. batches.tests has just the sums.
import test_tabs { BrowserTab, css }
import server/scenarios { TestClient }
import ../share/calendar { date }
import ./crosses { shows_headline }
import ./growers { add_batch, ask, make_move, pollinated_in_january, portions_left }
import ./main { play }
import ./stages { Move }

with scenarios, test_tabs

// Each batch as it's shown: its name and size, the member's own part, the other's and its status.
fn batches_on(tab: BrowserTab) -> List<Text> {
  columns = [1, 2, 3].map(at => tab.texts(css(".batches tbody td:nth-child({at})")))
  statuses = tab.texts(css(".batches .badge"))
  List.filled_by(statuses.size, i => "{columns.map(it => it[i]).join(", ")}, {statuses[i]}")
}

fn totals_on(tab: BrowserTab) -> List<Text> { tab.texts(css(".count, .tray small, .to-collect")) }

test "both see a batch's parts, the totals and what's left to collect" {
  play(() => {
    (society, id) = pollinated_in_january()
    add_batch(society.ann, id, 7)
    (ann, bo) = (society.ann.open_tab("/crosses/{id}"), society.bo.open_tab("/crosses/{id}"))
    expect batches_on(ann) == ["Batch 1 7 seedlings, 5, 2, Waiting"]
    expect batches_on(bo) == ["Batch 1 7 seedlings, 2, 5, Waiting"]
    expect ann.texts(css(".batches th"))[..3] == ["Batch", "You", "bo"]
    expect totals_on(ann)
      == ["5 for you", "That includes the odd one.", "2 for bo", "bo has 2 to collect."]
    expect totals_on(bo)
      == ["2 for you", "5 for ann", "That includes the odd one.", "You have 2 to collect."]

    ann.visit("/crosses")
    expect ann.texts(css(".cross p"))
      == ["Your plant, with bo's pollen · 5 seedlings for you · bo has 2 still to collect"]
  })
}

// The donor's part of each batch that stands.
fn donors_parts(member: TestClient, id: Str) -> List<Int> {
  member.send(Server.crosses.one(id)).batches
    .filter(it => it.status is not :removed)
    .map(it => it.donor)
}

// The headings that the member's crosses are listed under.
fn lists_of(member: TestClient) -> List<Text> {
  member.open_tab("/crosses").texts(css("section > h2"))
}

test "batches are corrected and removed until they're confirmed, which is oldest first" {
  play(() => {
    (society, id) = pollinated_in_january()
    (ann, bo) = (copy society.ann, copy society.bo)
    for seedlings in [7, 4, 9] { add_batch(ann, id, seedlings) }
    expect donors_parts(bo, id) == [2, 2, 4]
    expect make_move(bo, id, :confirm_batch(2)) fails e and e.message == "Confirm batch 1 first."
    bos = bo.open_tab("/crosses/{id}")
    expect shows_headline(bos, "3 batches are ready")
    expect bos.texts(css(".moves button, .batches td button")) == ["Confirm batch 1"]
    bos.click("Confirm batch 1")
    expect bos.has_text(css("dialog"), "with 2 for you and 5 for ann.")
    bos.click("Yes, I do")
    for move in [Move.correct_batch(1, 8), Move.remove_batch(1)] {
      expect make_move(ann, id, move) fails e
        and e.message == "Batch 1 has been confirmed, so it's final."
    }

    anns = ann.open_tab("/crosses/{id}")
    expect not anns.is_visible("Correct batch 1") and not anns.is_visible("Remove batch 1")
    anns.click("Correct batch 2")
    anns.type("Seedlings in batch 2", "6")
    anns.click("Save correction")
    expect donors_parts(bo, id) == [2, 3, 3]
    anns.click("Remove batch 2")
    anns.click("Remove it")
    bos.reload()
    expect batches_on(bos) == [
      "Batch 1 7 seedlings, 2, 5, Confirmed",
      "Batch 2, –, –, Removed",
      "Batch 3 9 seedlings, 4, 5, Waiting",
    ]
    expect totals_on(bos)
      == ["6 for you", "10 for ann", "That includes the odd one.", "You have 4 to collect."]
    expect bos.is_visible("Confirm batch 3")
    bos.visit("/crosses")
    expect bos.texts(css(".cross p"))
      == ["Your pollen, on ann's plant · 6 seedlings for you, 4 still to collect"]

    anns.type("Number of seedlings", "1")
    anns.click("Record batch 4")
    expect anns.texts(css(".event p"))[4..] == [
      "You recorded batch 1, of 7 seedlings.",
      "You recorded batch 2, of 4 seedlings.",
      "You recorded batch 3, of 9 seedlings.",
      "bo confirmed batch 1.",
      "You corrected batch 2 to 6 seedlings.",
      "You removed batch 2.",
      "You recorded batch 4, of 1 seedling.",
    ]
  })
}

test "a cross whose only batch is removed doesn't go back, or get in another's way" {
  play(() => {
    (society, first) = pollinated_in_january(days_later: 1, portions: 2)
    (ann, bo) = (copy society.ann, copy society.bo)
    add_batch(ann, first, 5)
    second = ask(ann, ann.send(Server.crosses.one(first)).plant_id)
    make_move(bo, second, :agree)
    as_agreed = ann.send(Server.crosses.one(second))
    make_move(ann, first, :remove_batch(1))
    for move in [Move.pollinate(date("2027-01-22")), Move.call_off] {
      expect make_move(ann, first, move) fails e and e.kind is :invalid
    }

    tab = ann.open_tab("/crosses/{first}")
    expect shows_headline(tab, "No seedlings so far") and totals_on(tab).is_empty()
    expect tab.texts(css("[aria-current=step]")) == ["Counted"] and lists_of(ann) == ["Under way"]
    tab.click("No more are coming")
    tab.click("Record it")
    expect shows_headline(tab, "No seedlings came of it")
      and lists_of(ann) == ["Under way", "Finished"]
    expect ann.send(Server.crosses.one(second)) == as_agreed and portions_left(bo) == 0
  })
}

test "correcting or removing the last batch doesn't take back that no more are coming" {
  play(() => {
    (society, id) = pollinated_in_january()
    (ann, bo) = (copy society.ann, copy society.bo)
    add_batch(ann, id, 7)
    add_batch(ann, id, 4, is_last: true)
    make_move(ann, id, each(:correct_batch(2, 5), :remove_batch(2)))
    for batch in bo.send(Server.crosses.one(id)).batches.filter(it => it.status is :waiting) {
      expect lists_of(bo) == ["Your move"]
      make_move(bo, id, :confirm_batch(batch.number))
    }

    expect lists_of(bo) == ["Finished"]
  })
}
