// A table of print runs.
import fields
import locale
import time { Date }
import extra/data_table { DataTable, FilterOption }
import ../../src/editions { EditionCard }
import ../../src/runs { ListedRun, Status }

table label_of(status: Status) -> Str {
  :in_doubt    => "Look again"
  :blocked     => "Blocked"
  :date_passed => "Date passed"
  :no_pictures => "No pictures"
  :cleared     => "Cleared"
  :recorded    => "Recorded"
  :canceled    => "Canceled"
}

table tone(status: Status) -> Literal {
  :blocked  => "danger"
  :cleared  => "success"
  :recorded => "primary"
  :canceled => "muted"
  else      => "warning"
}

data RunRow {
  id: Text,
  edition: EditionCard,
  date: Date,
  country: Text,
  copies: Int,
  status: Status,
  to_ask: Text,
}

RunRow is fields.Fields

fn RunRow.new(listed: ListedRun) -> RunRow {
  printing = listed.run.printing
  RunRow {
    id: listed.run.id,
    edition: listed.edition,
    date: printing.date,
    country: printing.country.label,
    copies: printing.copies,
    status: listed.status,
    to_ask: listed.owners_to_ask.join(", "),
  }
}

pub view RunTable(listed: [ListedRun], order: Str, empty: Str) {
  live rows = listed.map(it => RunRow(it))
  live statuses = Status.all.filter(status => listed.any(it => it.status == status))
  live columns = [
    data_table.column("edition.details.title", "Edition", cell_class: "wrap", also_shows: [
      "edition.details.name",
    ]),
    data_table.column(
      "status",
      "Status",
      options: @statuses.map(it => FilterOption { value: it.name, label: label_of(it) }),
      cell_class: "card-top",
    ),
    data_table.column("date", "Date"),
    data_table.column("country", "Country", filter: true),
    data_table.column("copies", "Copies"),
    data_table.column(
      "to_ask",
      "Owners to ask",
      hidden: not @statuses.has(:blocked),
      cell_class: "wrap",
    ),
  ]
  live table = data_table.table(@rows, row => row.id, @columns, default_sort: order)

  <DataTable table={@table} label="Runs" empty={empty}>
    view cell(row, field) {
      match field {
        "edition.details.title" => <div class="two-lines">
          <a class="row-link" href="/runs/{row.id}">{row.edition.details.title}</a>
          <small>{row.edition.details.name}</small>
        </div>
        "status" => <span class="badge {tone(row.status)}">{label_of(row.status)}</span>
        "date" => "{locale.date(row.date)}"
        "copies" => "{row.copies.with_commas()}"
        else => "{@table.cell_text(row, field)}"
      }
    }
  </DataTable>
}
