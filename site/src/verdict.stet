// Whether a run is cleared, and why.
import fields
import icons { Icon }
import locale
import time { Date }
import extra/data_table
import ../../src/pictures { PictureCard }
import ../../src/verdicts { Covered, Verdict }
import ./blockers { OwnerGroup }
import ./picture_parts { PictureLink }
import ./tables { ShortTable }
import ./wording

// `children` are the buttons for what to do next.
pub view VerdictReport(verdict: Verdict, children: view()) {
  <div class="verdict verdict-{verdict.outcome.name}">
    match verdict.outcome {
      :cleared => <Icon name={icons.badge_check}/>
      :blocked => <Icon name={icons.octagon_x}/>
      else => <Icon name={icons.triangle_alert}/>
    }
    <div role="status"><h2>{headline(verdict)}</h2><p>{explanation(verdict)}</p></div>
    children()
  </div>
  if verdict.outcome is :blocked | :cleared {
    for group in verdict.to_ask key group.owner.id {
      <OwnerGroup group={group} printing={verdict.printing}/>
    }
    if not verdict.covered.is_empty() { <CoveredPictures covered={verdict.covered}/> }
  }
}

fn headline(verdict: Verdict) -> Text {
  match verdict.outcome {
    :cleared => "Cleared for recording"
    :no_pictures => "No pictures have been chosen"
    :date_passed => "{locale.date(verdict.printing.date)} has passed"
    :blocked => {
      blocking = verdict.to_ask.sum(group => group.blockers.size).with_noun("picture", "pictures")
      "Blocked by {blocking} from {verdict.to_ask.size.with_noun("owner", "owners")}"
    }
  }
}

fn explanation(verdict: Verdict) -> Text {
  (run, most) = (wording.printing(verdict.printing), verdict.most_copies.with_commas())
  match verdict.outcome {
    :cleared => "Every picture has a license for {run}. They allow up to {most}."
    :no_pictures => "Choose the edition's pictures first."
    :date_passed => "A run has to be cleared before it's printed, so choose today or a later date."
    :blocked if verdict.most_copies > 0 =>
      "Each picture needs a single license for {run}. A run of up to {most} would clear."
    :blocked => "Each picture needs a single license for {run}."
  }
}

data CoveredRow { picture: PictureCard, reference: Text, last_day: Date, left_after: Int }

CoveredRow is fields.Fields

view CoveredPictures(covered: [Covered]) {
  live rows = covered.map(it => CoveredRow {
    picture: it.picture,
    reference: it.license.details.reference,
    last_day: it.license.details.terms.last_day,
    left_after: it.left_after,
  })

  live columns = [
    data_table.column("picture.details.title", "Picture", cell_class: "wrap"),
    data_table.column("reference", "License"),
    data_table.column("last_day", "Until"),
    data_table.column("left_after", "Left after this run"),
  ]
  live table = data_table.table(@rows, row => row.picture.id, @columns, default_sort: "left_after")

  <div class="stack covered">
    <h2>"{covered.size.with_noun("picture is", "pictures are")} covered"</h2>
    <ShortTable table={@table} label="Covered pictures">
      view cell(row, field) {
        match field {
          "picture.details.title" => <PictureLink picture={row.picture}>
            {row.picture.owner}
          </PictureLink>
          "last_day" => "{locale.date(row.last_day)}"
          "left_after" => "{row.left_after.with_commas()}"
          else => "{@table.cell_text(row, field)}"
        }
      }
    </ShortTable>
  </div>
}
