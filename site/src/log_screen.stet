// Every repair that has been recorded.
import locale
import extra/data_table { Query }
import ../../src/repair_log
import ./parts { StatusBadge }
import ./shell { Shell }

view LogScreen(
  edit search: Text = "",
  edit filter: Text = "",
  edit sort: Text = "",
  edit page: Int = 1,
  edit page_size: Int = 25,
) at "/repairs" in Shell {
  live query = Query {
    search: @search,
    filter: @filter,
    sort: @sort,
    page: @page,
    page_size: @page_size,
  }

  live found = await Server.repair_log.page(Query {
    search: @search,
    filter: @filter,
    sort: @sort,
    page: @page,
    page_size: @page_size,
  })

  live columns = [
    data_table.column("number", "Job", sortable: false),
    data_table.column("cause", "Cause", sortable: false, cell_class: "wrap"),
    data_table.column("truck", "Truck", sortable: false),
    data_table.column("mechanics", "Reported by", sortable: false, cell_class: "wrap"),
    data_table.column("recorded_at", "Date"),
    data_table.column("status", "Status", sortable: false, filter: true, cell_class: "card-top"),
  ]
  live table = data_table.table(
    @found.rows,
    repair => repair.job,
    @columns,
    @query,
    default_sort: "-recorded_at",
    server_total: @found.total,
    is_loading: @found.query != @query,
    on.query: (@search, @filter, @sort, @page, @page_size) = value.parts(),
  )

  <title>"Repairs"</title>
  <hgroup>
    <h1>"Repairs"</h1>
    <p>"Search by job, truck, symptom, cause or mechanic."</p>
  </hgroup>
  <div class="card">
    <data_table.DataTable table={@table} label="Repairs" empty="No repairs have been recorded yet.">
      view cell(repair, field) {
        match field {
          "number" => <a class="row-link" href="/repairs/{repair.job}">{repair.number}</a>
          "cause" => <span>{repair.cause} <small class="under">{repair.symptom}</small></span>
          "recorded_at" => "{locale.moment_date(repair.recorded_at)}"
          "status" => <StatusBadge status={repair.status}/>
          else => "{@table.cell_text(repair, field)}"
        }
      }
    </data_table.DataTable>
  </div>
}
