// Every license, with those that will soon run out at the top.
import fields
import icons { Icon }
import locale
import time { Date }
import extra/data_table { DataTable }
import ../../src/licenses { Status }
import ../../src/pictures { PictureCard }
import ../../src/register { Entry }
import ./layout { Shell }
import ./license_parts {
  AgreementLink, CopiesMeter, StatusBadge, TwinBadge, copies_left, status_options,
}
import ./picture_parts { PictureLink }
import ./wording

data LicenseRow {
  id: Text,
  picture: PictureCard,
  reference: Text,
  agreement_id: Text?,
  status: Status,
  is_entered_twice: Bool,
  countries: Text,
  countries_in_brief: Text,
  last_day: Date,
  left: Int,
  limit: Int,
}

LicenseRow is fields.Fields

fn LicenseRow.new(entry: Entry) -> LicenseRow {
  license = entry.standing.license
  terms = license.details.terms
  LicenseRow {
    id: license.id,
    picture: entry.picture,
    reference: license.details.reference,
    agreement_id: license.agreement_id,
    status: entry.standing.status,
    is_entered_twice: entry.standing.is_entered_twice,
    countries: terms.territory.in_words(),
    countries_in_brief: wording.territory_in_brief(terms.territory),
    last_day: terms.last_day,
    left: copies_left(entry.standing),
    limit: terms.copy_limit,
  }
}

view RegisterScreen() at "/licenses" in Shell {
  live entries = await Server.register.list()
  live rows = @entries.map(entry => LicenseRow(entry)).sorted_by(row => {
    (row.status is not :running_low | :ending_soon, Int(row.status), row.last_day)
  })

  live columns = [
    data_table.column("picture.details.title", "License", cell_class: "wrap", also_shows: [
      "reference",
    ]),
    data_table.column("status", "Status", options: status_options(), cell_class: "card-top"),
    data_table.column("picture.owner", "Owner", filter: true, cell_class: "wrap"),
    data_table.column("countries", "Countries", cell_class: "wrap"),
    data_table.column("last_day", "Until"),
    data_table.column("left", "Copies"),
  ]
  live table = data_table.table(@rows, row => row.id, @columns)

  <title>"Licenses"</title>
  <header>
    <hgroup>
      <h1>"Licenses"</h1>
      <p>"Those that will soon run out come first. To enter one, open its picture."</p>
    </hgroup>
    <a class="button" href="/licenses.csv" rel="external" download>
      <Icon name={icons.download}/>"Download"
    </a>
  </header>
  <DataTable table={@table} label="Register" empty="No licenses have been entered yet.">
    view cell(row, field) {
      match field {
        "picture.details.title" => <PictureLink picture={row.picture} fills_row={true}>
          {row.reference}
          if row.agreement_id is some(id) { " · " <AgreementLink id={id}/> }
        </PictureLink>
        "status" => <div class="row badges">
          <StatusBadge status={row.status}/>
          if row.is_entered_twice { <TwinBadge/> }
        </div>
        "countries" => "{row.countries_in_brief}"
        "last_day" => "{locale.date(row.last_day)}"
        "left" => <CopiesMeter left={row.left} limit={row.limit}/>
        else => "{@table.cell_text(row, field)}"
      }
    }
  </DataTable>
}
