// What's to be done next in a cross, with a control for each move that the server allows.
import time { Date }
import ../../share/shares { Seedlings }
import ../../src/crosses { ShownCross }
import ../../src/stages { Action, Move }
import ./batch_words { further_batch, waiting_batches }
import ./cross_words { advice, alerts, headline }
import ./layout { Field }
import ./share_views { OfferDialog }

pub view NextStep(cross: ShownCross, today: Date, on.move: Move) {
  live offer_label = if cross.offered_for is none { "Offer other shares" } else { "Offer again" }
  live next_number = cross.batches.size + 1
  var is_offering = false

  fn pollinate(day: Date) { await on.move(:pollinate(day)) }

  fn add_batch(seedlings: Seedlings, is_last: Bool) {
    await on.move(:add_batch(@next_number, seedlings, is_last))
  }

  <div class="card stack next-step">
    <hgroup>
      <h2>{headline(cross)}</h2>
      <p>{advice(cross)}</p>
    </hgroup>
    for alert in alerts(cross) { <p class="alert warning" role="status">{alert}</p> }
    if cross.actions.has(:pollinate) {
      // allow(unchecked-edit): today's date is only a suggestion, and replaces nothing.
      <form class="entry" on.submit={await pollinate(form)}>
        <Field label="Pollinated on" name="day" type="date" value={today} required/>
        <button class="primary">"Record pollination"</button>
      </form>
    }
    if cross.actions.has(:add_batch) {
      <form
        class="entry"
        on.submit={
          await add_batch(form)
          form.reset()
        }
      >
        <Field label="Number of seedlings" name="seedlings" type="number" required/>
        <label class="is-last">
          <input type="checkbox" name="is_last"/>"This is the last batch"
        </label>
        <button class.primary={not cross.is_finished}>"Record batch {@next_number}"</button>
      </form>
    } else if further_batch(cross).limit is some(limit) {
      <p class="muted">{limit}</p>
    }
    if not cross.actions.is_empty() {
      <div class="row moves">
        if cross.actions.has(:agree) {
          <button class="primary" on.click={await on.move(:agree)}>"Accept"</button>
        }
        if cross.actions.has(:offer) {
          <button on.click={@is_offering = true}>{@offer_label}</button>
        }
        if cross.actions.has(:hand_over) {
          <button class="primary" on.click={await on.move(:hand_over)}>"Pollen handed over"</button>
        }
        if cross.actions.has(:confirm_batch) and waiting_batches(cross).first() is some(batch) {
          <button class="primary" on.click={await on.move(:confirm_batch(batch.number))}>
            "Confirm batch {batch.number}"
          </button>
        }
        if cross.actions.has(:drop) {
          <button on.click={await on.move(:drop)}>
            if cross.terms.stage == :offered(cross.side) { "Withdraw" } else { "Decline" }
          </button>
        }
        if cross.actions.has(:call_off) {
          <button on.click={await on.move(:call_off)}>"Call it off"</button>
        }
        if cross.actions.has(:give_up) {
          <button on.click={await on.move(:give_up)}>"No seedlings came"</button>
        }
        if cross.actions.has(:end_batches) {
          <button on.click={await on.move(:end_batches)}>"No more are coming"</button>
        }
      </div>
    }
    if @is_offering {
      <OfferDialog
        title={@offer_label}
        side={cross.side}
        partner={cross.partner}
        donor_percent={cross.terms.donor_percent}
        on.offer={
          await on.move(:offer(value))
          @is_offering = false
        }
        on.close={@is_offering = false}
      />
    }
  </div>
}
