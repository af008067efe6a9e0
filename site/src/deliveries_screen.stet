// The stock of loose parts, and the form that adds to it.
import extra/data_table { Query, column }
import ../../share/parts { Part }
import ../../src/deliveries { DeliveryRow }
import ../../src/models
import ./delivery_form { DeliveryForm }
import ./layout { Shell }

// `part`, `part_type` and `count` fill in the form.
view DeliveriesScreen(
  part: Part = :screen,
  part_type: Text = "",
  count: Int? = none,
  edit page: Int = 1,
  edit page_size: Int = 25,
) at "/loose-parts" in Shell {
  live found = await Server.deliveries.list(query_of(@page, @page_size))
  live all_models = await Server.models.list()
  live asked = query_of(@page, @page_size)
  live table = data_table.table(
    @found.rows,
    row => "{row.id}",
    columns(),
    @asked,
    server_total: @found.total,
    is_loading: @found.query != @asked,
    on.query: (@page, @page_size) = (value.page, value.page_size),
  )

  <title>"Loose parts"</title>
  <header>
    <hgroup>
      <h1>"Loose parts"</h1>
      <p>"These are used after salvage, and before another laptop is opened."</p>
    </hgroup>
  </header>
  if @all_models.is_empty() {
    <p class="empty">"An engineer has to list a model before any delivery can be recorded."</p>
  } else {
    <DeliveryForm part={part} part_type={part_type} count={count} all={@all_models}/>
  }
  <section>
    <h2>"Deliveries"</h2>
    <data_table.Table
      table={@table}
      label="Deliveries"
      empty="No deliveries have been recorded yet."
    >
      view cell(row, field) {
        match field {
          "part" => <DeliveryName row={row}/>
          else => "{@table.cell_text(row, field)}"
        }
      }
    </data_table.Table>
    <data_table.Footer table={@table}/>
  </section>
}

// An awaited query's arguments can't use a live value, so the screen calls this for both.
fn query_of(page: Int, page_size: Int) -> Query { Query { page, page_size } }

// The newest always comes first.
fn columns() -> List<data_table.Column> {
  [
    column("part", "Part", sortable: false, cell_class: "wrap"),
    column("crate", "Crate", sortable: false),
    column("count", "Delivered", sortable: false),
    column("tally.free", "Free", sortable: false),
    column("tally.promised", "Promised", sortable: false),
    column("tally.fitted", "Fitted", sortable: false),
    column("tally.written_off", "Written off", sortable: false),
  ]
}

view DeliveryName(row: DeliveryRow) {
  <div>
    <div class="row">
      <a href="/loose-parts/{row.id}">"{row.part.label}, {row.part_type}"</a>
      if not row.fits_a_model { <span class="badge warning">"Fits no model"</span> }
    </div>
    if not row.note.is_blank() { <small>{row.note}</small> }
  </div>
}
