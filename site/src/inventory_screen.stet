// Finds any part, whether it's on a mooring, in the store or scrapped.
import icons { Icon }
import extra/data_table { FilterOption }
import ../../src/account
import ../../src/inventory { PartRow }
import ./badges { VerdictBadge }
import ./layout { Shell }
import ./part_forms { AddSpareDialog }

const keepings = [
  FilterOption { value: "fitted", label: "On a mooring" },
  FilterOption { value: "in_store", label: "In the store" },
  FilterOption { value: "scrapped", label: "Scrapped" },
]

view InventoryScreen() at "/parts" in Shell {
  live me = await Server.account.me()
  live parts = await Server.inventory.list()
  var is_adding = false

  <title>"Parts"</title>
  <header>
    <hgroup>
      <h1>"Parts"</h1>
      <p>
        "{@parts.count(it => it.keeping is :fitted)} on moorings, and {@parts.count(it => it.keeping is :in_store)} in the store"
      </p>
    </hgroup>
    <div class="row">
      <a class="button" href="/readings.csv" rel="external" download>
        <Icon name={icons.download}/>"Download readings"
      </a>
      if @me.is_harbormaster {
        <button class="primary" on.click={@is_adding = true}>
          <Icon name={icons.plus}/>"Add spares"
        </button>
      }
    </div>
  </header>
  <PartTable parts={@parts}/>
  if @is_adding { <AddSpareDialog on.close={@is_adding = false}/> }
}

view PartTable(parts: List<PartRow>) {
  live columns = [
    data_table.column("tag", "Tag"),
    data_table.column(
      "verdict",
      "Verdict",
      options: badges.verdict_options(),
      cell_class: "card-top",
    ),
    data_table.column("description", "Part", filter: true),
    data_table.column("keeping", "Where", options: keepings, also_shows: ["place"]),
    data_table.column("last_reading", "Last reading"),
    data_table.column("discard", "Discard below"),
  ]
  live table = data_table.table(parts, it => it.id, @columns, default_sort: "keeping,verdict")

  <data_table.DataTable table={@table} label="Parts" empty="No parts have been listed yet.">
    view cell(part, field) {
      match field {
        "tag" => <a class="row-link" href="/parts/{part.id}"><strong>{part.tag}</strong></a>
        "verdict" => if part.verdict is some(verdict) { <VerdictBadge verdict={verdict}/> }
        "keeping" => "{part.place}"
        "last_reading" => if part.last_reading is some(thickness) { "{thickness} mm" } else { "–" }
        "discard" => "{part.discard} mm"
        else => "{@table.cell_text(part, field)}"
      }
    }
  </data_table.DataTable>
}
