// Every ruling, in a table.
import icons { Icon }
import time { Date }
import extra/data_table { DataTable, FilterOption }
import ../../share/dates
import ../../share/ranks { Rank }
import ../../share/statuses { RulingStatus }
import ../../src/account
import ../../src/rulings
import ./as_on { DateChooser, same_date }
import ./layout { Shell }
import ./ruling_parts { StatusBadge }

view RulingsScreen(edit date: Date? = none) at "/rulings" in Shell {
  live me = await Server.account.me()
  live library = await Server.rulings.list(@date)
  live ranks = Rank.all.map(rank => FilterOption { value: rank.name, label: rank.label })
  live statuses = RulingStatus.all.map(it => FilterOption { value: it.name, label: it.label })
  live columns = [
    data_table.column("citation", "Ruling", cell_class: "wrap", also_shows: ["holding"]),
    data_table.column("rank", "Rank", options: @ranks),
    data_table.column("starts", "Starts"),
    data_table.column("status", "Status", options: @statuses, cell_class: "card-top"),
  ]
  live table =
    data_table.table(@library.rulings, ruling => ruling.id, @columns, default_sort: "-starts")

  <title>"Rulings"</title>
  <header>
    <h1>"Rulings"</h1>
    <DateChooser date={edit @date} day={@library.day}/>
    if @me.may.has(:keep_rulings) {
      <a class="button primary" href="/rulings/new"><Icon name={icons.plus}/>"Enter a ruling"</a>
    }
  </header>
  <DataTable table={@table} label="Rulings" empty="No rulings have been entered yet.">
    view cell(ruling, field) {
      match field {
        "citation" => <div class="ruling-cell">
          <a class="row-link" href={same_date("/rulings/{ruling.id}")}>{ruling.citation}</a>
          <small>{ruling.holding}</small>
        </div>
        "rank" => "{ruling.rank.label}"
        "starts" => "{dates.written(ruling.starts)}"
        else => <StatusBadge status={ruling.status}/>
      }
    }
  </DataTable>
}
