// Every ruling, in a table.
import icons { Icon }
import extra/data_table { DataTable, FilterOption }
import ../../share/dates
import ../../share/ranks { Rank }
import ../../src/account
import ../../src/rulings
import ./layout { Shell }

view RulingsScreen() at "/rulings" in Shell {
  live me = await Server.account.me()
  live rows = await Server.rulings.list()
  live ranks = Rank.all.map(rank => FilterOption { value: rank.name, label: rank.label })
  live columns = [
    data_table.column("citation", "Ruling", cell_class: "wrap", also_shows: ["holding"]),
    data_table.column("rank", "Rank", options: @ranks),
    data_table.column("starts", "Starts"),
  ]
  live table = data_table.table(@rows, ruling => ruling.id, @columns, default_sort: "-starts")

  <title>"Rulings"</title>
  <header>
    <h1>"Rulings"</h1>
    if @me.may.has(:keep_rulings) {
      <a class="button primary" href="/rulings/new"><Icon name={icons.plus}/>"Enter a ruling"</a>
    }
  </header>
  <DataTable table={@table} label="Rulings" empty="No rulings have been entered yet.">
    view cell(ruling, field) {
      match field {
        "citation" => "{ruling.citation}"
        "rank" => "{ruling.rank.label}"
        else => "{dates.written(ruling.starts)}"
      }
    }
  </DataTable>
}

view Home() at "/" in Shell { <a href="/rulings">"See the rulings"</a> }
