// Asking a member whether they mean a move.
import widgets/dialog
import ../../share/calendar
import ../../src/batches { DividedBatch }
import ../../src/crosses { ShownCross }
import ../../src/stages { Move }
import ./batch_words { further_batch }
import ./share_views { own_percent }

pub fn is_sure(cross: ShownCross, move: Move) -> Bool {
  asked = question(cross, move) else return true
  await dialog.confirm(
    asked.title,
    detail: asked.detail,
    accept: asked.accept,
    decline: "Go back",
    is_destructive: move is :drop | :call_off | :give_up | :remove_batch(_),
  )
}

data Question { title: Text, detail: Text, accept: Text }

// What to ask before a move that can't be taken back.
fn question(cross: ShownCross, move: Move) -> Question? {
  own = own_percent(cross.side, cross.terms.donor_percent)
  match move {
    :agree => Question {
      title: "Agree to these shares?",
      detail: "You get {own}% of the seedlings, and {cross.partner} gets {100 - own}%. That can't be changed afterwards.",
      accept: "Agree",
    }
    :drop => Question {
      title: "End this offer?",
      detail: "Either of you can make a new one while the pollen lasts.",
      accept: "End it",
    }
    :call_off => Question {
      title: "Call off this cross?",
      detail: "The portion can then be promised to someone else.",
      accept: "Call off",
    }
    :hand_over => Question {
      title: "Has the pollen changed hands?",
      detail: "After that, the cross can't be called off.",
      accept: "Yes, it has",
    }
    :pollinate(day) => Question {
      title: "Did you pollinate it on {calendar.written(day)}?",
      detail: "That date goes on the cross's record.",
      accept: "Yes, I did",
    }
    :give_up => Question {
      title: "Record that there are no seedlings?",
      detail: "The portion stays used, and the shares still apply to any that come up later.",
      accept: "Record it",
    }
    :remove_batch(number) => Question {
      title: "Remove batch {number}?",
      detail: "It will count for nothing, and any later batches will be divided afresh.",
      accept: "Remove it",
    }
    :confirm_batch(number) => question_about(cross.batches[number - 1], cross.partner)
    :end_batches => Question {
      title: "Are no more seedlings coming?",
      detail: further_batch(cross).closing,
      accept: "Record it",
    }
    :offer(_)
      | :correct_pollination(_)
      | :harvest(_)
      | :sow(_)
      | :count(_)
      | :settle
      | :add_batch(_, _, _)
      | :correct_batch(_, _) => none
  }
}

fn question_about(batch: DividedBatch, grower: Str) -> Question {
  parts = "{batch.donor.with_commas()} for you and {batch.grower.with_commas()} for {grower}"
  detail = "That makes the batch final, with {parts}."
  if batch.donor == 0 {
    Question {
      title: "Confirm batch {batch.number}, which has none for you?",
      detail,
      accept: "Confirm it",
    }
  } else {
    Question {
      title: "Do you have your part of batch {batch.number}?",
      detail,
      accept: "Yes, I do",
    }
  }
}
