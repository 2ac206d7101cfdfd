// What's to be done next in a cross, with a control for each move that the server allows.
import calls
import time { Date }
import widgets/dialog
import ../../share/calendar
import ../../share/shares { Seedlings }
import ../../src/crosses { ShownCross }
import ../../src/moves
import ../../src/stages { Action, Move }
import ./cross_words { advice, headline, warnings }
import ./layout { Field }
import ./share_views { OfferDialog, own_percent }

pub view NextStep(cross: ShownCross, today: Date) {
  live decision = calls.deciding_on(cross.terms)
  live offer_label = if cross.offered_for is none { "Offer other shares" } else { "Offer again" }
  var is_offering = false

  fn make(move: Move) {
    // This is taken before asking, so that what's sent is exactly what the question described.
    seen = copy @decision.seen
    if question(cross, move) is some(asked) {
      is_sure = await dialog.confirm(
        asked.title,
        detail: asked.detail,
        accept: asked.accept,
        decline: "Go back",
        is_destructive: move is :drop | :call_off | :give_up,
      )

      if not is_sure { return }
    }

    await Server.moves.make(seen, move)
  }

  fn pollinate(day: Date) { await make(:pollinate(day)) }
  fn count(seedlings: Seedlings) { await make(:count(seedlings)) }

  <div class="card stack next-step">
    <hgroup>
      <h2>{headline(cross)}</h2>
      <p>{advice(cross)}</p>
    </hgroup>
    for warning in warnings(cross) { <p class="alert warning" role="status">{warning}</p> }
    if cross.actions.has(:pollinate) {
      // allow(unchecked-edit): today's date is only a suggestion, and replaces nothing.
      <form class="entry" on.submit={await pollinate(form)}>
        <Field label="Pollinated on" name="day" type="date" value={today} required/>
        <button class="primary">"Record pollination"</button>
      </form>
    }
    if cross.actions.has(:count) {
      <form
        class="entry"
        on.submit={
          await count(form)
          form.reset()
        }
      >
        <Field label="Number of seedlings" name="seedlings" type="number" required/>
        <button class.primary={cross.division is none}>
          if cross.division is none { "Count and divide" } else { "Correct the count" }
        </button>
      </form>
    }
    if not cross.actions.is_empty() {
      <div class="row moves">
        if cross.actions.has(:agree) {
          <button class="primary" on.click={await make(:agree)}>"Accept"</button>
        }
        if cross.actions.has(:offer) {
          <button on.click={@is_offering = true}>{@offer_label}</button>
        }
        if cross.actions.has(:hand_over) {
          <button class="primary" on.click={await make(:hand_over)}>"Pollen handed over"</button>
        }
        if cross.actions.has(:settle) {
          <button class="primary" on.click={await make(:settle)}>"I have my share"</button>
        }
        if cross.actions.has(:drop) {
          <button on.click={await make(:drop)}>
            if cross.terms.stage == :offered(cross.side) { "Withdraw" } else { "Decline" }
          </button>
        }
        if cross.actions.has(:call_off) {
          <button on.click={await make(:call_off)}>"Call it off"</button>
        }
        if cross.actions.has(:give_up) {
          <button on.click={await make(:give_up)}>"No seedlings came"</button>
        }
      </div>
    }
    if @is_offering {
      <OfferDialog
        title={@offer_label}
        side={cross.side}
        partner={cross.partner}
        donor_percent={cross.terms.donor_percent}
        on.offer={
          await make(:offer(value))
          @is_offering = false
        }
        on.close={@is_offering = false}
      />
    }
  </div>
}

data Question { title: Text, detail: Text, accept: Text }

// What to ask before a move that can't be taken back.
fn question(cross: ShownCross, move: Move) -> Question? {
  own = own_percent(cross.side, cross.terms.donor_percent)
  match move {
    :agree => Question {
      title: "Agree to these shares?",
      detail: "You get {own}% of the seedlings, and {cross.partner} gets {100 - own}%. That can't be changed afterwards.",
      accept: "Agree",
    }
    :drop => Question {
      title: "End this offer?",
      detail: "Either of you can make a new one while the pollen lasts.",
      accept: "End it",
    }
    :call_off => Question {
      title: "Call off this cross?",
      detail: "The portion can then be promised to someone else.",
      accept: "Call off",
    }
    :hand_over => Question {
      title: "Has the pollen changed hands?",
      detail: "After that, the cross can't be called off.",
      accept: "Yes, it has",
    }
    :pollinate(day) => Question {
      title: "Did you pollinate it on {calendar.written(day)}?",
      detail: "That date goes on the cross's record.",
      accept: "Yes, I did",
    }
    :give_up => Question {
      title: "Record that there are no seedlings?",
      detail: "The portion stays used, and the shares still apply to any that come up later.",
      accept: "Record it",
    }
    :settle => Question {
      title: "Do you have your share?",
      detail: "That makes the count final.",
      accept: "Yes, I do",
    }
    :offer(_) | :count(_) => none
  }
}
