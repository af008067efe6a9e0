// Every laptop that has been checked in.
import extra/data_table { FilterOption, Query, column }
import widgets/tooltips
import ../../share/condition { PartState }
import ../../share/parts { Part, PerPart }
import ../../share/status { Status }
import ../../src/inventory
import ../../src/models { ListedModel }
import ./labels { LaptopLink, PartIcon, StatusBadge }
import ./laptop_buttons { SendBackButton }
import ./layout { Shell }

view InventoryScreen(
  edit search: Text = "",
  edit filter: Text = "",
  edit sort: Text = "",
  edit page: Int = 1,
  edit page_size: Int = 25,
) at "/laptops" in Shell {
  live found = await Server.inventory.list(query_of(@search, @filter, @sort, @page, @page_size))
  live all_models = await Server.models.list()
  live asked = query_of(@search, @filter, @sort, @page, @page_size)
  live table = data_table.table(
    @found.rows,
    row => "{row.id}",
    columns(@all_models),
    @asked,
    default_sort: "-arrival",
    selectable: true,
    server_total: @found.total,
    is_loading: @found.query != @asked,
    on.query: (@search, @filter, @sort, @page, @page_size) = value.parts(),
  )

  <title>"Laptops"</title>
  <header>
    <hgroup><h1>"Laptops"</h1><p>"Everything that has come through the depot."</p></hgroup>
  </header>
  <data_table.DataTable table={@table} label="Laptops" empty="No laptops have been checked in yet.">
    view buttons() {
      chosen = @table.rows_when_selected().map(row => row.id)
      if not chosen.is_empty() {
        <SendBackButton ids={chosen} on.sent={@table.clear_selection()}/>
      }
    }
    view cell(row, field) {
      match field {
        "serial" => <LaptopLink id={row.id} serial={row.serial}/>
        "parts" => <PartMarks states={row.parts}/>
        "status" => <StatusBadge status={row.status}/>
        else => "{@table.cell_text(row, field)}"
      }
    }
  </data_table.DataTable>
  <tooltips.Tooltips/>
}

// An awaited query's arguments can't use a live value, so the screen calls this for both.
fn query_of(search: Str, filter: Str, sort: Str, page: Int, page_size: Int) -> Query {
  Query { search, filter, sort, page, page_size }
}

fn columns(all_models: [ListedModel]) -> List<data_table.Column> {
  names = all_models.map(it => FilterOption { value: it.details.name, label: it.details.name })
  statuses = Status.all.map(it => FilterOption { value: it.name, label: it.label })
  [
    column("serial", "Serial number"),
    column("status", "Status", options: statuses, cell_class: "card-top"),
    column("parts", "Parts", has_data: false),
    column("model", "Model", options: names),
    column("crate", "Crate"),
    column("arrival", "Arrival", cell_class: "wide-only"),
  ]
}

view PartMarks(states: PerPart<PartState>) {
  <span class="marks">
    for part in Part.all {
      words = "{part.label} {states.get(part).label}"
      <span class="mark {states.get(part).name}" data-tip={words}>
        <PartIcon part={part}/><span class="sr-only">{words}</span>
      </span>
    }
  </span>
}
