// The firm's hearings, and what needs doing about them.
import icons { Icon }
import locale
import extra/data_table { Query, column }
import widgets/tabs
import ../../src/docket { Entry, Figures, Shelf }
import ./layout { Shell }
import ./parts { LackMark, PhaseBadge, agreed_fee, reais }

const columns = [
  column("where", "Where"),
  column("when", "When"),
  column("case", "Case", sortable: false, cell_class: "wrap"),
  column("status", "Status", sortable: false),
  column("lawyer", "Lawyer", sortable: false, cell_class: "wrap"),
  column("fee", "Fee", sortable: false, numeric: true),
]

table shelf_title(shelf: Shelf) -> Str {
  :unfilled    => "Unfilled"
  :hired       => "Hired"
  :undelegated => "Needs a delegation"
  :to_pay      => "To pay"
  :everything  => "All"
}

view DocketScreen(
  edit shelf: Shelf = :unfilled,
  edit search: Text = "",
  edit sort: Text = "",
  edit page: Int = 1,
  edit page_size: Int = 25,
) at "/hearings" in Shell {
  live figures = await Server.docket.figures()
  live found = await Server.docket.page(@shelf, Query {
    search: @search,
    sort: @sort,
    page: @page,
    page_size: @page_size,
  })

  live query = Query { search: @search, sort: @sort, page: @page, page_size: @page_size }
  live table = data_table.table(
    @found.rows,
    entry => entry.id,
    columns,
    @query,
    default_sort: if @shelf is :everything { "-when" } else { "when" },
    server_total: @found.total,
    is_loading: @found.query != @query,
    on.query: (@search, @sort, @page, @page_size) =
      (value.search, value.sort, value.page, value.page_size),
  )

  <title>"Hearings"</title>
  <header>
    <h1>"Hearings"</h1>
    <a class="button primary" href="/hearings/new"><Icon name={icons.plus}/>"Post a hearing"</a>
  </header>
  <FigureRow figures={@figures}/>
  <div class="toolbar">
    <tabs.Tabs
      id="shelf"
      aria-label="Show"
      items={Shelf.all}
      selected={@shelf}
      on.select={(@shelf, @page) = (value, 1)}
    >
      view label(choice) { "{shelf_title(choice)}" }
    </tabs.Tabs>
    <data_table.Search table={@table}/>
  </div>
  <tabs.Panel id="shelf" class="stack docket">
    <data_table.Table table={@table} label="Hearings" empty="There are no hearings here.">
      view cell(entry, field) { <Cell entry={entry} field={field}/> }
    </data_table.Table>
    <data_table.Footer table={@table}/>
  </tabs.Panel>
}

view FigureRow(figures: Figures) {
  <dl class="stats">
    <div>
      <dt>"Need a lawyer"</dt>
      <dd>"{figures.wanted}"</dd>
      if figures.urgent > 0 { <dd class="danger">"{figures.urgent} within 48 hours"</dd> }
      if figures.missed > 0 { <dd class="danger">"{figures.missed} passed uncovered"</dd> }
    </div>
    <div><dt>"With quotes to decide"</dt><dd>"{figures.quoted}"</dd></div>
    <div><dt>"Need a delegation"</dt><dd>"{figures.undelegated}"</dd></div>
    <div><dt>"Reports due"</dt><dd>"{figures.reports_due}"</dd></div>
    <div><dt>"Fees owed"</dt><dd>{reais(figures.owed)}</dd></div>
  </dl>
}

view Cell(entry: Entry, field: Str) {
  live listing = entry.listing

  match field {
    "where" => <div>
      <a class="row-link" href="/hearings/{entry.id}">{@listing.place()}</a>
      <small>{@listing.subject.title}</small>
    </div>
    "when" => <div>{locale.date(@listing.day)}<small>{@listing.hours()}</small></div>
    "case" => <div>{entry.companies.join(", ")}<small>{entry.case_number}</small></div>
    "status" => <div class="standing">
      <PhaseBadge phase={entry.phase}/><LackMark lack={entry.lack}/>
    </div>
    "lawyer" => {
      if entry.lawyer is some(name) {
        "{name}"
      } else if entry.quote_count > 0 {
        <strong>{entry.quote_count.with_noun("quote", "quotes")}</strong>
      } else if entry.phase is :wanted {
        <span class="muted">"No quotes yet"</span>
      }
    }
    else => {
      if entry.fee is some(fee) {
        if entry.lawyer is none {
          <span class="muted">"from {reais(fee)}"</span>
        } else {
          "{agreed_fee(fee, entry.phase)}"
        }
      }
    }
  }
}
