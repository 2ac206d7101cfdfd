// Ann and Bo share seedlings in batches, at 40% for Bo. batches.tests has just the sums.
import tasks
import test_tabs { BrowserTab, css }
import server/scenarios { TestClient, wait }
import ../share/calendar { date }
import ./crosses
import ./helpers/accounts { id_of, signed_in }
import ./helpers/growers {
  add_batch, ask, make_move, move_call, pollinated_in_january, portions_left,
}
import ./helpers/screens { next_step_on, shows_headline }
import ./main { play }
import ./people
import ./stages { Move }

with scenarios, test_tabs

// Each batch as it's shown: its name and size, the member's own part, the other's and its status.
fn batches_on(tab: BrowserTab) -> List<Text> {
  parts: List<Text> = [".batch-name", "td:nth-child(2)", "td:nth-child(3)", ".badge"]
  columns = parts.map(part => tab.texts(css(".batches {part}")))
  List.filled_by(columns[0].size, i => columns.map(it => it[i]).join(", "))
}

fn totals_on(tab: BrowserTab) -> List<Text> { tab.texts(css(".count, .tray small, .to-collect")) }

test "both see a batch's parts, the totals and what's left to collect" {
  play(() => {
    (society, id) = pollinated_in_january()
    add_batch(society.ann, id, 7)
    [ann, bo] = society.tabs_on(id)
    expect batches_on(ann) == ["Batch 1 7 seedlings, 5, 2, Waiting"]
    expect batches_on(bo) == ["Batch 1 7 seedlings, 2, 5, Waiting"]
    expect ann.texts(css(".batches th")) == ["Batch", "You", "bo"]
    expect totals_on(ann)
      == ["5 for you", "That includes the odd one.", "2 for bo", "bo has 2 to collect."]
    expect totals_on(bo)
      == ["2 for you", "5 for ann", "That includes the odd one.", "You have 2 to collect."]

    ann.visit("/crosses")
    expect ann.texts(css(".cross p"))
      == ["Your plant, with bo's pollen · 5 seedlings for you · bo has 2 still to collect"]
  })
}

// The donor's part of each batch that stands.
fn donors_parts(member: TestClient, id: Str) -> List<Int> {
  member.send(Server.crosses.one(id)).batches
    .filter(it => it.status is not :removed)
    .map(it => it.donor)
}

// The headings that the member's crosses are listed under.
fn lists_of(member: TestClient) -> List<Text> {
  member.open_tab("/crosses").texts(css("section > h2"))
}

test "batches are corrected and removed until they're confirmed, which is oldest first" {
  play(() => {
    (society, id) = pollinated_in_january()
    (ann, bo) = (copy society.ann, copy society.bo)
    for seedlings in [7, 4, 9] { add_batch(ann, id, seedlings) }
    expect donors_parts(bo, id) == [2, 2, 4]
    expect make_move(bo, id, :confirm_batch(2)) fails e and e.message == "Confirm batch 1 first."
    bos = bo.open_tab("/crosses/{id}")
    expect shows_headline(bos, "3 batches are ready")
    expect bos.texts(css(".moves button, .batches td button")) == ["Confirm batch 1"]
    bos.click("Confirm batch 1")
    expect bos.has_text(css("dialog"), "with 2 for you and 5 for ann.")
    bos.click("Yes, I do")
    for move in [Move.correct_batch(1, 8), Move.remove_batch(1)] {
      expect make_move(ann, id, move) fails e
        and e.message == "Batch 1 has been confirmed, so it's final."
    }

    anns = ann.open_tab("/crosses/{id}")
    expect not anns.is_visible("Correct batch 1") and not anns.is_visible("Remove batch 1")
    anns.click("Correct batch 2")
    anns.type("Seedlings in batch 2", "6")
    anns.click("Save correction")
    expect donors_parts(bo, id) == [2, 3, 3]
    anns.click("Remove batch 2")
    anns.click("Remove it")
    bos.reload()
    expect batches_on(bos) == [
      "Batch 1 7 seedlings, 2, 5, Confirmed",
      "Batch 2, –, –, Removed",
      "Batch 3 9 seedlings, 4, 5, Waiting",
    ]
    expect totals_on(bos)
      == ["6 for you", "10 for ann", "That includes the odd one.", "You have 4 to collect."]
    expect bos.is_visible("Confirm batch 3")
    bos.visit("/crosses")
    expect bos.texts(css(".cross p"))
      == ["Your pollen, on ann's plant · 6 seedlings for you, 4 still to collect"]

    anns.type("Number of seedlings", "1")
    anns.click("Record batch 4")
    expect anns.texts(css(".event p"))[4..] == [
      "You recorded batch 1, of 7 seedlings.",
      "You recorded batch 2, of 4 seedlings.",
      "You recorded batch 3, of 9 seedlings.",
      "bo confirmed batch 1.",
      "You corrected batch 2 to 6 seedlings.",
      "You removed batch 2.",
      "You recorded batch 4, of 1 seedling.",
    ]
  })
}

test "each move that doesn't fit the batches so far is refused, with its reason" {
  play(() => {
    (society, id) = pollinated_in_january()
    society.make_moves(id, [:add_batch(1, 7, false), :add_batch(2, 4, false), :remove_batch(1)])
    refusals: List<(Move, Text)> = [
      (:add_batch(2, 5, false), "The next batch is number 3."),
      (:correct_batch(1, 5), "Batch 1 has been removed."),
      (:correct_batch(3, 5), "There's no batch 3."),
      (:give_up, "There has been a batch, so say that no more are coming."),
      (:pollinate(date("2027-01-21")), "It's too late to record a pollination."),
    ]

    for (move, reason) in refusals {
      expect make_move(society.ann, id, move) fails e and e.message == reason
    }

    expect batches_on(society.ann.open_tab("/crosses/{id}"))
      == ["Batch 1, –, –, Removed", "Batch 2 4 seedlings, 3, 1, Waiting"]
  })
}

test "a cross whose only batch is removed doesn't go back, or get in another's way" {
  play(() => {
    (society, first) = pollinated_in_january(today: "2027-01-22", portions: 2)
    (ann, bo) = (copy society.ann, copy society.bo)
    add_batch(ann, first, 5)
    second = ask(ann, society.plant_in(first))
    make_move(bo, second, :agree)
    as_agreed = ann.send(Server.crosses.one(second))
    make_move(ann, first, :remove_batch(1))
    for move in [Move.pollinate(date("2027-01-22")), Move.call_off] {
      expect make_move(ann, first, move) fails e and e.kind is :invalid
    }

    tab = ann.open_tab("/crosses/{first}")
    expect shows_headline(tab, "No seedlings so far") and totals_on(tab).is_empty()
    expect tab.texts(css("[aria-current=step]")) == ["Counted"] and lists_of(ann) == ["Under way"]
    tab.click("No more are coming")
    expect tab.is_visible(
      "The cross is finished once no batch is waiting. A late batch can still be shared."
    )
    tab.click("Record it")
    expect shows_headline(tab, "No seedlings came of it")
      and lists_of(ann) == ["Under way", "Finished"]
    expect ann.send(Server.crosses.one(second)) == as_agreed and portions_left(bo) == 0
  })
}

test "correcting or removing the last batch doesn't take back that no more are coming" {
  play(() => {
    (society, id) = pollinated_in_january()
    (ann, bo) = (copy society.ann, copy society.bo)
    add_batch(ann, id, 7)
    add_batch(ann, id, 4, is_last: true)
    make_move(ann, id, each(:correct_batch(2, 5), :remove_batch(2)))
    for batch in bo.send(Server.crosses.one(id)).batches.filter(it => it.status is :waiting) {
      expect lists_of(bo) == ["Your move"]
      make_move(bo, id, :confirm_batch(batch.number))
    }

    expect lists_of(bo) == ["Finished"]
  })
}

test "five small batches give what one count would, and it's under way until no more are coming" {
  play(() => {
    (society, id) = pollinated_in_january()
    (ann, bo) = (society.ann.open_tab("/crosses/{id}"), copy society.bo)
    for number in 1..=5 {
      ann.type("Number of seedlings", "3")
      ann.click("Record batch {number}")
    }

    bos = bo.open_tab("/crosses/{id}")
    for number in 1..=5 {
      bos.click("Confirm batch {number}")
      bos.click("Yes, I do")
    }

    ann.reload()
    expect batches_on(ann) == [
      "Batch 1 3 seedlings, 2, 1, Confirmed",
      "Batch 2 3 seedlings, 2, 1, Confirmed",
      "Batch 3 3 seedlings, 2, 1, Confirmed",
      "Batch 4 3 seedlings, 2, 1, Confirmed",
      "Batch 5 3 seedlings, 1, 2, Confirmed",
    ]
    expect totals_on(ann) == ["9 for you", "6 for bo", "bo has none to collect."]
    expect shows_headline(ann, "Waiting for more seedlings")
      and ann.is_visible("More batches may follow.")
    expect lists_of(society.ann) == ["Under way"] and lists_of(bo) == ["Under way"]
    ann.click("No more are coming")
    ann.click("Record it")
    expect shows_headline(bos, "The seedlings have been shared")
    expect lists_of(society.ann) == ["Finished"] and lists_of(bo) == ["Finished"]
    expect bos.texts(css(".event p")).last() == "ann said that no more seedlings are coming."
  })
}

test "a late batch reopens a finished cross, which then tells of a disabled partner" {
  play(() => {
    (society, id) = pollinated_in_january()
    (ann, bo_id) = (copy society.ann, id_of(society.admin, "bo"))
    add_batch(ann, id, 10, is_last: true)
    expect donors_parts(ann, id) == [4]
    make_move(society.bo, id, :confirm_batch(1))
    society.admin.send(Server.people.set_disabled(bo_id, true))
    tab = ann.open_tab("/crosses/{id}")
    expect lists_of(ann) == ["Finished"] and tab.count(css(".alert")) == 0
    tab.type("Number of seedlings", "5")
    tab.click("Record batch 2")
    expect batches_on(tab)[1] == "Batch 2 5 seedlings, 3, 2, Waiting"
    expect tab.is_visible("bo is no longer an active member.") and lists_of(ann) == ["Under way"]

    society.admin.send(Server.people.set_disabled(bo_id, false))
    bo = signed_in("bo")
    expect lists_of(bo) == ["Your move"]
    make_move(bo, id, :confirm_batch(2))
    expect lists_of(bo) == ["Under way"]
    make_move(ann, id, :end_batches)
    expect lists_of(bo) == ["Finished"]
  })
}

test "the donor confirms a batch that has none for them" {
  play(() => {
    (society, id) = pollinated_in_january()
    make_move(society.ann, id, :give_up)
    add_batch(society.ann, id, 1, is_last: true)
    bo = society.bo.open_tab("/crosses/{id}")
    expect lists_of(society.bo) == ["Your move"] and bo.is_visible("You have none to collect.")
    expect bo.is_visible("No more batches are coming.")
    bo.click("Confirm batch 1")
    expect bo.is_visible("Confirm batch 1, which has none for you?")
    bo.click("Confirm it")
    expect lists_of(society.bo) == ["Finished"]
  })
}

// ## What each is told

const give = "Give them their part. You can correct or remove a batch until they confirm it."

const confirm =
  "Confirm each batch when you have your part, even if that's none. That makes the batch final."

const record_next = "Record the next batch when it's ready, or say that no more are coming."
const see_next = "You'll see your part of the next batch here."
const happy = "Happy growing! A late batch can still be shared."
const if_some_come = "If some come up after all, they can still be counted and shared."

// The moves that follow a first batch, and then the headline and the advice for Ann and for Bo.
const words_after: List<(List<Move>, List<Text>, List<Text>)> = [
  ([], ["Waiting for bo to confirm", give], ["Batch 1 is ready", confirm]),
  ([:add_batch(2, 4, true)], ["Waiting for bo to confirm", give], ["2 batches are ready", confirm]),
  (
    [:confirm_batch(1)],
    ["Waiting for more seedlings", record_next],
    ["Waiting for more seedlings", see_next],
  ),
  ([:remove_batch(1)], ["No seedlings so far", record_next], ["No seedlings so far", see_next]),
  (
    [:confirm_batch(1), :end_batches],
    ["The seedlings have been shared", happy],
    ["The seedlings have been shared", happy],
  ),
  (
    [:remove_batch(1), :end_batches],
    ["No seedlings came of it", if_some_come],
    ["No seedlings came of it", if_some_come],
  ),
]

test "the headline and the advice follow the batches" {
  play(() => {
    (society, id) = pollinated_in_january()
    (moves, anns, bos) = copy words_after[each(0..words_after.size)]
    add_batch(society.ann, id, 7)
    society.make_moves(id, moves)
    expect society.tabs_on(id).map(tab => next_step_on(tab)) == [anns, bos]
  })
}

// ## Screens that are out of date

test "a batch that's corrected while the donor is looking isn't confirmed unseen" {
  play(() => {
    (society, id) = pollinated_in_january()
    for seedlings in [7, 4] { add_batch(society.ann, id, seedlings) }
    bo = society.bo.open_tab("/crosses/{id}")
    make_move(society.ann, id, :correct_batch(1, 8))
    wait(each(0s, 20s))
    bo.click("Confirm batch 1")
    bo.click("Yes, I do")
    expect bo.has_text(css("body"), "has changed since")
    expect batches_on(bo)
      == ["Batch 1 8 seedlings, 3, 5, Waiting", "Batch 2 4 seedlings, 1, 3, Waiting"]
    bo.click("Confirm batch 1")
    expect bo.has_text(css("dialog"), "with 3 for you and 5 for ann.")
    bo.click("Yes, I do")
    expect batches_on(bo)[0] == "Batch 1 8 seedlings, 3, 5, Confirmed"
  })
}

test "a batch that's sent from two screens is saved once" {
  play(() => {
    (society, id) = pollinated_in_january()
    for seedlings in [7, 4] { add_batch(society.ann, id, seedlings) }
    behind = society.ann.open_tab("/crosses/{id}")
    behind.type("Number of seedlings", "5")
    add_batch(society.ann, id, 5)
    wait(each(0s, 20s))
    behind.press_in("Number of seedlings", "enter")
    expect behind.has_text(css("body"), "has changed since")
    expect donors_parts(society.bo, id) == [2, 2, 2]
  })
}

test "a screen from before a batch was added and removed is out of date" {
  play(() => {
    (society, id) = pollinated_in_january()
    add_batch(society.ann, id, 7)
    ending = move_call(society.ann, id, :end_batches)
    add_batch(society.ann, id, 5)
    make_move(society.ann, id, :remove_batch(2))
    expect society.ann.send(ending) fails e and e.code == "changed_elsewhere"
  })
}

test "the donor can't record a batch, and the grower can't confirm one" {
  play(() => {
    (society, id) = pollinated_in_january()
    add_batch(society.ann, id, 7)
    moves: List<Move> = [
      :add_batch(2, 5, false), :correct_batch(1, 9), :remove_batch(1), :end_batches,
    ]
    for move in moves {
      expect make_move(society.bo, id, move) fails e
        and e.message == "Only the grower can record that."
    }

    expect make_move(society.ann, id, :confirm_batch(1)) fails e
      and e.message == "Only the donor can confirm getting their share."
  })
}

test "of four steps that are sent at once from the same screen, just one is saved" {
  play(() => {
    (society, id) = pollinated_in_january()
    (ann, bo) = (copy society.ann, copy society.bo)
    add_batch(ann, id, 7)
    senders = [copy ann, copy ann, copy ann, copy bo]
    moves: List<Move> = [
      :add_batch(2, 5, false), :add_batch(2, 5, false), :remove_batch(1), :confirm_batch(1),
    ]
    outcomes: List<Text> = ["waiting waiting", "waiting waiting", "removed", "confirmed"]
    racing = moves.map(move => move_call(ann, id, move))
    simulate(only: [], () => {
      statuses = tasks.map_index(4, i => senders[i].post_call(racing[i]).status())
      expect statuses.count(it => it == 200) == 1 and statuses.all(it => it < 500)
      expect bo.send(Server.crosses.one(id)).batches.map(it => it.status.name).join(" ")
        == outcomes[statuses.find(200) else panic("one was saved")]
    })
  })
}
