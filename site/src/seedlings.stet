// A cross's batches, and what they add up to.
import fields
import extra/data_table { Query, column }
import widgets/dialog
import ../../share/shares { Division, Seedlings, most_batches }
import ../../src/batches { DividedBatch, Status }
import ../../src/crosses { ShownCross }
import ../../src/stages { Move }
import ./batch_words { further_batch, to_collect }
import ./layout { Field }
import ./share_views { SeedlingShares, own_first }

pub view SeedlingsCard(cross: ShownCross, on.move: Move) {
  var correcting: Int? = none  // The batch's number.

  <div class="card stack seedlings">
    <hgroup>
      <h2>"Seedlings"</h2>
      if cross.terms.stage is :counted(batches) {
        if not batches.are_more_coming {
          <p>"No more batches are coming."</p>
        } else if further_batch(cross).outlook is some(outlook) {
          <p>{outlook}</p>
        }
      }
    </hgroup>
    <BatchTable
      cross={cross}
      on.correct={@correcting = value}
      on.remove={await on.move(:remove_batch(value))}
    />
    if cross.division is some(division) {
      <Totals cross={cross} division={division}/>
    } else {
      <p class="muted">"There are no seedlings, since every batch was removed."</p>
    }
    if @correcting is some(number) {
      <CorrectionDialog
        batch={cross.batches[number - 1]}
        on.correct={
          await on.move(:correct_batch(number, value))
          if @correcting == number { @correcting = none }
        }
        on.close={@correcting = none}
      />
    }
  </div>
}

view CorrectionDialog(batch: DividedBatch, on.correct: Seedlings, on.close) {
  fn correct(seedlings: Seedlings) { await on.correct(seedlings) }

  <dialog.Dialog aria-label="Correct batch {batch.number}" on.close={on.close()}>
    <form on.submit={await correct(form)}>
      <h2>"Correct batch {batch.number}"</h2>
      <p>
        "It has {(batch.grower + batch.donor).with_noun("seedling", "seedlings")} now. "
        "Any later batches will be divided afresh."
      </p>
      <Field label="Seedlings in batch {batch.number}" name="seedlings" type="number" required/>
      <footer>
        <button type="button" on.click={on.close()}>"Cancel"</button>
        <button class="primary">"Save correction"</button>
      </footer>
    </form>
  </dialog.Dialog>
}

data BatchRow { name: Text, number: Int, own: Int, partners: Int, status: Status }

BatchRow is fields.Fields

view BatchTable(cross: ShownCross, on.correct: Int, on.remove: Int) {
  live rows = cross.batches.map(batch => {
    (number, (own, partners)) = (batch.number, own_first(cross.side, batch.grower, batch.donor))
    BatchRow { name: "Batch {number}", number, own, partners, status: batch.status }
  })

  live columns = [
    column("name", "Batch", sortable: false),
    column("own", "You", sortable: false, numeric: true),
    column("partners", cross.partner, sortable: false, numeric: true),
  ]
  live table = data_table.table(@rows, row => row.name, @columns, Query { page_size: most_batches })

  // A dozen cards would take several screens of a phone, so these stay rows, of three columns.
  <data_table.Table table={@table} label="Batches" cards={false} class="batches">
    view cell(row, field) {
      match field {
        "name" => <BatchCell
          row={row}
          may_change={cross.actions.has(:correct_batch) and row.status is :waiting}
          on.correct={on.correct(row.number)}
          on.remove={await on.remove(row.number)}
        />
        _ if row.status is :removed => "–"
        "own" => "{row.own.with_commas()}"
        else => "{row.partners.with_commas()}"
      }
    }
  </data_table.Table>
}

view BatchCell(row: BatchRow, may_change: Bool, on.correct, on.remove) {
  <div class="batch">
    <div class="batch-name">
      <b>{row.name}</b>
      if row.status is not :removed {
        <small>{(row.own + row.partners).with_noun("seedling", "seedlings")}</small>
      }
    </div>
    <StatusBadge status={row.status}/>
    if may_change {
      <div class="changes">
        <button class="small" aria-label="Correct batch {row.number}" on.click={on.correct()}>
          "Correct"
        </button>
        <button class="small" aria-label="Remove batch {row.number}" on.click={await on.remove()}>
          "Remove"
        </button>
      </div>
    }
  </div>
}

view StatusBadge(status: Status) {
  match status {
    :waiting => <span class="badge warning">"Waiting"</span>
    :confirmed => <span class="badge success">"Confirmed"</span>
    :removed => <span class="badge">"Removed"</span>
  }
}

view Totals(cross: ShownCross, division: Division) {
  live donor_has = if cross.side is :donor { "You have" } else { "{cross.partner} has" }
  live left = to_collect(cross)

  <h3>"{(division.grower + division.donor).with_noun("seedling", "seedlings")} counted"</h3>
  <SeedlingShares side={cross.side} partner={cross.partner} division={division}/>
  <p class="to-collect">
    "{@donor_has} {if @left == 0 { "none" } else { @left.with_commas() }} to collect."
  </p>
}
