// A cross's batches, and what they add up to.
import fields
import extra/data_table { Query, column }
import ../../share/shares { Division, most_batches }
import ../../src/batches { Status }
import ../../src/crosses { ShownCross }
import ./cross_words { to_collect }
import ./share_views { SeedlingShares, own_first }

pub view SeedlingsCard(cross: ShownCross) {
  <div class="card stack seedlings">
    <h2>"Seedlings"</h2>
    <BatchTable cross={cross}/>
    if cross.division is some(division) {
      <Totals cross={cross} division={division}/>
    } else {
      <p class="muted">"There are no seedlings, since every batch was removed."</p>
    }
  </div>
}

data BatchRow { number: Int, own: Int, partners: Int, status: Status }

BatchRow is fields.Fields

view BatchTable(cross: ShownCross) {
  live rows = cross.batches.map(batch => {
    (own, partners) = own_first(cross.side, batch.grower, batch.donor)
    BatchRow { number: batch.number, own, partners, status: batch.status }
  })

  live columns = [
    column("number", "Batch", sortable: false),
    column("own", "You", sortable: false, numeric: true),
    column("partners", cross.partner, sortable: false, numeric: true),
    column("status", "Status", sortable: false),
  ]
  live table = data_table.table(@rows, row => "{row.number}", @columns, Query { page_size: most_batches })

  // A dozen cards would take several screens of a phone, so these stay rows.
  <data_table.Table table={@table} label="Batches" cards={false} class="batches">
    view cell(row, field) {
      match field {
        "number" => <BatchName row={row}/>
        "status" => <StatusBadge status={row.status}/>
        _ if row.status is :removed => "–"
        "own" => "{row.own.with_commas()}"
        else => "{row.partners.with_commas()}"
      }
    }
  </data_table.Table>
}

view BatchName(row: BatchRow) {
  <b>"Batch {row.number}"</b>
  if row.status is not :removed {
    <small>{(row.own + row.partners).with_noun("seedling", "seedlings")}</small>
  }
}

view StatusBadge(status: Status) {
  match status {
    :waiting => <span class="badge warning">"Waiting"</span>
    :confirmed => <span class="badge success">"Confirmed"</span>
    :removed => <span class="badge">"Removed"</span>
  }
}

view Totals(cross: ShownCross, division: Division) {
  live donor_has = if cross.side is :donor { "You have" } else { "{cross.partner} has" }
  live left = to_collect(cross)

  <h3>"{(division.grower + division.donor).with_noun("seedling", "seedlings")} counted"</h3>
  <SeedlingShares side={cross.side} partner={cross.partner} division={division}/>
  <p class="to-collect">
    "{@donor_has} {if @left == 0 { "none" } else { @left.with_commas() }} to collect."
  </p>
}
