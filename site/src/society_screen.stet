// All the pollen that's available, and all the plants that are looking for some.
import fields
import time { Date }
import extra/data_table { DataTable, column }
import widgets/tabs
import ../../share/calendar
import ../../src/kinds { Orchid }
import ../../src/plants { ListedPlant }
import ../../src/pollen { ListedPollen }
import ../../src/society
import ../../src/state { Color }
import ./bloom { Bloom }
import ./orchid { OrchidName }
import ./shell { Shell }

table Board | title: Str {
  pollen    | "Pollen bank"
  plants    | "Coming into flower"
}

view SocietyScreen(edit show: Board = :pollen) at "/society" in Shell {
  live bank = await Server.society.pollen_bank()
  live flowers = await Server.society.flowering()

  <title>"Around the society"</title>
  <header>
    <hgroup>
      <h1>"Around the society"</h1>
      <p>
        "To ask for some pollen, add its kind to one of your plants. It's suggested there if it will last."
      </p>
    </hgroup>
  </header>
  <tabs.Tabs
    id="boards"
    aria-label="Listings"
    items={Board.all}
    selected={@show}
    on.select={@show = value}
  >
    view label(board) { {board.title} }
  </tabs.Tabs>
  <tabs.Panel id="boards">
    match @show {
      :pollen => <PollenBank bank={@bank}/>
      :plants => <Flowering flowers={@flowers}/>
    }
  </tabs.Panel>
}

data PollenRow {
  id: Text,
  kind: Text,
  label: Text,
  color: Color,
  use_by: Date,
  portions: Int,
  donor: Text,
  area: Text,
}

PollenRow is fields.Fields

view PollenBank(bank: [ListedPollen]) {
  live rows = bank.map(listed => PollenRow {
    id: listed.id,
    kind: listed.orchid.kind,
    label: listed.orchid.label,
    color: listed.orchid.color,
    use_by: listed.details.use_by,
    portions: listed.portions_left,
    donor: listed.donor,
    area: listed.details.area,
  })

  live columns = [
    column("kind", "Kind", filter: true, also_shows: ["label"]),
    column("use_by", "Use by"),
    column("portions", "Portions left", numeric: true),
    column("donor", "Donor"),
    column("area", "Collect from"),
  ]
  live table = data_table.table(@rows, row => row.id, @columns, default_sort: "use_by")

  <DataTable table={@table} label="Pollen bank" empty="Nobody has pollen to spare just now.">
    view cell(row, field) {
      match field {
        "kind" => <KindCell orchid={Orchid { kind: row.kind, color: row.color, label: row.label }}/>
        "use_by" => "{calendar.written(row.use_by)}"
        else => "{@table.cell_text(row, field)}"
      }
    }
  </DataTable>
}

data PlantRow {
  id: Text,
  kind: Text,
  label: Text,
  color: Color,
  opens: Date,
  closes: Date,
  wanted: Text,
  grower: Text,
}

PlantRow is fields.Fields

view Flowering(flowers: [ListedPlant]) {
  live rows = flowers.map(listed => PlantRow {
    id: listed.id,
    kind: listed.orchid.kind,
    label: listed.orchid.label,
    color: listed.orchid.color,
    opens: listed.details.opens,
    closes: listed.details.closes,
    wanted: listed.wanted.join(", "),
    grower: listed.grower,
  })

  live columns = [
    column("kind", "Kind", filter: true, also_shows: ["label"]),
    column("opens", "In flower"),
    column("wanted", "To cross with", sortable: false),
    column("grower", "Grower"),
  ]
  live table = data_table.table(@rows, row => row.id, @columns, default_sort: "opens")

  <DataTable table={@table} label="Coming into flower" empty="Nobody has a plant in bud just now.">
    view cell(row, field) {
      match field {
        "kind" => <KindCell orchid={Orchid { kind: row.kind, color: row.color, label: row.label }}/>
        "opens" => "{calendar.written_span(row.opens, row.closes)}"
        "wanted" => <span class="wanted">{row.wanted}</span>
        else => "{@table.cell_text(row, field)}"
      }
    }
  </DataTable>
}

view KindCell(orchid: Orchid) {
  <span class="kind"><Bloom color={orchid.color}/><OrchidName orchid={orchid}/></span>
}
