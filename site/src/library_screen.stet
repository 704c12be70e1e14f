// The library of answers. The search, the filters and the page are kept in the address.
import locale
import extra/data_table { FilterOption, Query }
import extra/data_table/selection
import ../../share/no_part
import ../../src/account
import ../../src/library { LibraryRow }
import ../../src/parts
import ../../src/series
import ./answer_pieces { HoldsFor }
import ./filing_buttons { FilingButtons, TickBox }
import ./layout { Shell }
import ./wording

view LibraryScreen(
  edit search: Text = "",
  edit filter: Text = "",
  edit sort: Text = "",
  edit page: Int = 1,
  edit page_size: Int = 25,
) at "/answers" in Shell {
  live me = await Server.account.me()
  live all_series = await Server.series.list()
  live all_parts = await Server.parts.list()

  // An awaited call can only use the screen's parameters, so it can't be given `@query`.
  live found = await Server.library.search(query_of(@search, @filter, @sort, @page, @page_size))
  live query = query_of(@search, @filter, @sort, @page, @page_size)
  live series_options =
    @all_series.map(it => FilterOption { value: it.id, label: wording.series_in_full(it) })
  live columns = [
    data_table.column("title", "Answer", cell_class: "wrap"),
    data_table.column("topic", "Topic", options: wording.topic_options()),
    data_table.column(
      "part",
      "Part",
      options: wording.part_options(@all_parts),
      cell_class: "wrap",
    ),
    data_table.column("holds_for", "Holds for", options: @series_options),
    data_table.column("updated", "Updated", cell_class: "wide-only"),
  ]

  live table = data_table.table(
    @found.rows,
    row => row.id,
    @columns,
    @query,
    default_sort: "topic",
    server_total: @found.total,
    is_loading: @found.query != @query,
    on.query: (@search, @filter, @sort, @page, @page_size) = value.parts(),
  )

  var ticks = selection.empty<LibraryRow>()

  <title>"Library"</title>
  <header>
    <hgroup>
      <h1>"Library"</h1>
      <p>
        "Everything that the experts have written. Each answer holds only for its own range of numbers."
      </p>
    </hgroup>
    <a class="button" href="/parts">"Parts"</a>
    <a class="button" href="/series">"Number series"</a>
    if @me.role is :expert {
      <a class="button primary" href="/answers/new">"Write an answer"</a>
    }
  </header>
  if @me.role is :expert {
    <FilingButtons rows={@found.rows} all_parts={@all_parts} ticks={edit @ticks}/>
  }
  <data_table.DataTable table={@table} label="Answers" empty="No answers have been written yet.">
    view cell(row, field) {
      if field == "title" and @me.role is :expert { <TickBox row={row} ticks={edit @ticks}/> }
      <LibraryCell row={row} field={field}/>
    }
  </data_table.DataTable>
}

fn query_of(search: Str, filter: Str, sort: Str, page: Int, page_size: Int) -> Query {
  Query { search, filter, sort, page, page_size }
}

view LibraryCell(row: LibraryRow, field: Text) {
  match field {
    "title" => {
      <a class="row-link" href="/answers/{row.id}">{row.title}</a>
      if row.is_flagged { " " <span class="badge warning">"Overlaps"</span> }
      if row.is_withdrawn { " " <span class="badge danger">"Withdrawn"</span> }
    }
    "topic" => "{row.topic.label}"
    "part" => if row.part is some(listed) {
      "{listed.name}"
    } else {
      <span class="muted">{no_part.label}</span>
    }
    "holds_for" => <HoldsFor series={row.series} range={row.range}/>
    else => "{locale.moment_date(row.updated)}"
  }
}
