// The agreements that an owner has granted, on their screen.
import fields
import icons { Icon }
import time { Date }
import extra/data_table
import ../../src/agreements { AgreementSummary }
import ../../src/requests { OwnerReport }
import ./agreement_forms { NewAgreement }
import ./license_parts { StatusBadge }
import ./tables { ShortTable }
import ./wording

data AgreementRow {
  id: Text,
  reference: Text,
  is_withdrawn: Bool,
  countries: Text,
  period: Text,
  last_day: Date,
  copy_limit: Int,
  picture_count: Int,
}

AgreementRow is fields.Fields

fn AgreementRow.new(summary: AgreementSummary) -> AgreementRow {
  (agreement, terms) = (summary.agreement, summary.agreement.details.terms)
  AgreementRow {
    id: agreement.id,
    reference: agreement.details.reference,
    is_withdrawn: agreement.is_withdrawn,
    countries: wording.territory_in_brief(terms.territory),
    period: wording.period(terms),
    last_day: terms.last_day,
    copy_limit: terms.copy_limit,
    picture_count: summary.picture_count,
  }
}

pub view NewAgreementButton(report: OwnerReport) {
  var is_adding = false

  <button on.click={@is_adding = true}><Icon name={icons.plus}/>"Enter an agreement"</button>
  if @is_adding {
    <NewAgreement report={report} on.close={@is_adding = false}/>
  }
}

pub view OwnerAgreements(granted: [AgreementSummary]) {
  <section class="stack agreements">
    <div class="heading"><h2>"Their agreements"</h2></div>
    if granted.is_empty() {
      <p class="empty">"They have no agreement for many pictures."</p>
    } else {
      <AgreementTable granted={granted}/>
    }
  </section>
}

view AgreementTable(granted: [AgreementSummary]) {
  live rows = granted.map(it => AgreementRow(it))
  live columns = [
    data_table.column("reference", "Agreement", cell_class: "wrap"),
    data_table.column("countries", "Countries", cell_class: "wrap"),
    data_table.column("last_day", "Dates"),
    data_table.column("copy_limit", "Copies of each"),
    data_table.column("picture_count", "Pictures"),
  ]
  live table = data_table.table(@rows, row => row.id, @columns, default_sort: "-last_day")

  <ShortTable table={@table} label="Agreements">
    view cell(row, field) {
      match field {
        "reference" => <div class="row">
          <a class="row-link" href="/agreements/{row.id}">{row.reference}</a>
          if row.is_withdrawn { <StatusBadge status={:withdrawn}/> }
        </div>
        "last_day" => "{row.period}"
        "copy_limit" => "{row.copy_limit.with_commas()}"
        "picture_count" => "{row.picture_count.with_commas()}"
        else => "{@table.cell_text(row, field)}"
      }
    }
  </ShortTable>
}
