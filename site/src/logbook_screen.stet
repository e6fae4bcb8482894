// What the shop has been running. A machinist also finds their own ratings here, to withdraw one.
import locale
import extra/data_table { Column, DataTable, FilterOption, Query }
import ../../share/verdicts { Verdict }
import ../../src/logbook { Entry }
import ./layout { Shell }
import ./picking { link }
import ./verdict_views { VerdictBadge }
import ./withdrawing { WithdrawButton }
import ./words { grid_title, setting_text }

fn columns() -> List<Column> {
  verdicts = Verdict.all.map(it => FilterOption { value: it.name, label: it.label })
  [
    data_table.column("job", "Job", sortable: false),
    data_table.column("verdict", "Rating", sortable: false, filter: true, options: verdicts),
    data_table.column("note", "Note", sortable: false),
    data_table.column("author", "By", sortable: false),
    data_table.actions_column("Actions", width: 120),
  ]
}

view LogbookScreen(
  edit search: Text = "",
  edit filter: Text = "",
  edit sort: Text = "",
  edit page: Int = 1,
  edit page_size: Int = 25,
) at "/logbook" in Shell {
  live found = await Server.logbook.page(Query {
    search: @search,
    filter: @filter,
    sort: @sort,
    page: @page,
    page_size: @page_size,
  })

  live query = Query {
    search: @search,
    filter: @filter,
    sort: @sort,
    page: @page,
    page_size: @page_size,
  }

  live table = data_table.table(
    @found.rows,
    entry => entry.rating.id,
    columns(),
    @query,
    server_total: @found.total,
    is_loading: @found.query != @query,
    own_filters: ["mine"],
    on.query: (@search, @filter, @sort, @page, @page_size) = value.parts(),
  )

  <title>"Logbook"</title>
  <main class="flow">
    <header>
      <hgroup><h1>"Logbook"</h1><p>"Every rating in the shop, newest first."</p></hgroup>
    </header>
    <DataTable table={@table} label="Ratings" empty="Nobody has rated a setting yet.">
      view filters() {
        <label>
          <input
            type="checkbox"
            checked={not @query.filter_value("mine").is_empty()}
            on.change={@table.show(
              @query.with_filter_value("mine", if checked { "yes" } else { "" })
            )}
          />
          "Only mine"
        </label>
      }
      view cell(entry, field) { <Cell entry={entry} field={field}/> }
    </DataTable>
  </main>
}

view Cell(entry: Entry, field: Text) {
  live rating = entry.rating

  match field {
    "job" => <div class="lines">
      <a
        href={link(
          "/grids/{entry.grid.id}?speed={@rating.setting.speed}&feed={@rating.setting.feed}"
        )}
      >
        {setting_text(@rating.setting)}
      </a>
      <small>{grid_title(entry.grid)}</small>
    </div>
    "verdict" => <VerdictBadge verdict={@rating.verdict} is_standing={@rating.is_standing}/>
    "note" => if not @rating.note.is_blank() { <span class="note">{@rating.note}</span> }
    "author" => <div class="lines">
      <span class="author">{@rating.author}</span>
      if @rating.machine is some(machine) { <small class="machine">"on {machine}"</small> }
      <small>{locale.date_time(@rating.rated_at)}</small>
    </div>
    else => if @rating.may_withdraw { <WithdrawButton rating={@rating}/> }
  }
}
