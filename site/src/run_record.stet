// A recorded run, with the license that each picture was cleared under. It's meant to be printed
// too.
import fields
import icons { Icon }
import locale
import extra/data_table
import ../../src/pictures { PictureCard }
import ../../src/records { Permission }
import ../../src/rows { Warning }
import ../../src/run_reports { Figure, Record, Settled }
import ./buttons { copy_text }
import ./picture_parts { PictureLink }
import ./wording

// `children` are the buttons for what can still be done.
pub view RunRecord(record: Record, children: view()) {
  if record.why_canceled is some(reason) {
    <div class="verdict">
      <Icon name={icons.undo_2}/>
      <div role="status"><h2>"Canceled, and its copies given back"</h2><p>{reason}</p></div>
    </div>
  } else {
    <div class="verdict verdict-recorded">
      <Icon name={icons.stamp}/>
      <div role="status">
        <h2>"Cleared and recorded"</h2>
        <p>"This run counts as {wording.copies(record.counts_as)} against each license below."</p>
      </div>
      <div class="row screen-only">
        <button on.click={Window.print()}><Icon name={icons.printer}/>"Print this record"</button>
        children()
      </div>
    </div>
  }
  if not record.warnings.is_empty() { <Warnings record={record}/> }
  if record.settled is some(settled) { <SettledWarnings settled={settled}/> }
  if not record.figures.is_empty() { <Deliveries figures={record.figures}/> }
  <Permissions permissions={record.permissions}/>
}

fn sentence_for(warning: Warning, is_printed: Bool) -> Text {
  match (warning.cause, is_printed) {
    (:picture_added, false) => "“{warning.title}” was added later, and isn't cleared for this run."
    (:picture_added, true) =>
      "“{warning.title}” was added later, and wasn't cleared for the printed books."
    (:license_withdrawn, false) => "The license for “{warning.title}” has since been withdrawn."
    (:license_withdrawn, true) => "The license for “{warning.title}” was withdrawn, so the printed books may have no permission for it."
  }
}

// A heading for a run's warnings, and what to do about them.
fn advice(record: Record) -> (Text, Text) {
  if record.is_printed {
    ("Look again: these books are already printed", "This stays open until rights staff settle it.")
  } else if record.figures.is_empty() {
    (
      "Look again before printing",
      "To check the edition as it is now, cancel this run and propose it again.",
    )
  } else {
    (
      "Look again: these books have been delivered",
      "Take this to rights staff, who decide what to do about delivered books.",
    )
  }
}

view Warnings(record: Record) {
  (heading, next_step) = advice(record)

  <div class="verdict warnings">
    <Icon name={icons.triangle_alert}/>
    <div role="status">
      <h2>{heading}</h2>
      for warning in record.warnings { <p>{sentence_for(warning, record.is_printed)}</p> }
      <small>{next_step}</small>
    </div>
  </div>
}

view SettledWarnings(settled: Settled) {
  <div class="verdict settled">
    <Icon name={icons.handshake}/>
    <div role="status">
      <h2>"Settled after printing"</h2>
      for warning in settled.warnings { <p>{sentence_for(warning, true)}</p> }
      <p>
        "{settled.name} settled this on {locale.date_time(settled.at)}: " <b>{settled.reason}</b>
      </p>
    </div>
  </div>
}

view Deliveries(figures: [Figure]) {
  <div class="stack deliveries">
    <h2>"Delivered"</h2>
    <ol class="list">
      for i, figure in figures key i {
        <li>
          <div class="two-lines">
            <b>"{wording.copies(figure.copies)} delivered"</b>
            <small>"{figure.name} entered this on {locale.date_time(figure.at)}."</small>
          </div>
          if i < figures.size - 1 { <span class="badge">"Replaced"</span> }
        </li>
      }
    </ol>
  </div>
}

data PermissionRow { picture: PictureCard, owner: Text, reference: Text, credit: Text }

PermissionRow is fields.Fields

view Permissions(permissions: [Permission]) {
  live rows = permissions.map(it => PermissionRow {
    picture: it.picture,
    owner: if it.owner_now is some(now) { "{it.owner} (now {now})" } else { it.owner },
    reference: it.license.details.reference,
    credit: wording.credit(it.picture.details, it.owner),
  })

  live columns = [
    data_table.column("picture.details.title", "Picture", sortable: false, cell_class: "wrap"),
    data_table.column("reference", "License", sortable: false, cell_class: "wrap"),
    data_table.column("credit", "Credit line", sortable: false, cell_class: "wrap"),
  ]

  // There's only one page, so that a printout has every picture.
  live everything = data_table.Query { page_size: max(1, permissions.size) }
  live table = data_table.table(@rows, row => row.picture.id, @columns, @everything)

  fn copy_credits() {
    credits = @rows.map(row => "{row.picture.details.title}: {row.credit}")
    await copy_text(credits.join("\n"))
  }

  <div class="stack permissions">
    <div class="heading">
      <h2>"{permissions.size.with_noun("picture", "pictures")}"</h2>
      <button class="ghost screen-only" on.click={await copy_credits()}>
        <Icon name={icons.clipboard}/>"Copy the credits"
      </button>
    </div>
    <data_table.Table table={@table} label="Permissions">
      view cell(row, field) {
        match field {
          "picture.details.title" => <PictureLink picture={row.picture}>{row.owner}</PictureLink>
          else => "{@table.cell_text(row, field)}"
        }
      }
    </data_table.Table>
  </div>
}
