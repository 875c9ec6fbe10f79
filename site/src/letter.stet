// A letter that asks an owner for all that's needed from them.
import icons { Icon }
import ../../src/requests { OwnerReport, WaitingRun }
import ../../src/verdicts { Blocker }
import ./buttons { copy_text }
import ./forms { FormDialog }
import ./wording

fn letter_to(report: OwnerReport, sender: Str) -> Text {
  owner = report.owner.details
  addressee: Str = if owner.contact.is_blank() { owner.name } else { owner.contact }
  picture_lines = report.blockers.map(picture_line)
  """
    Dear {addressee},

    We would like your permission to use these pictures in our textbooks.

    {report.waiting.map(run => paragraph(run, picture_lines)).join("\n\n")}

    Could you tell us your terms?

    With thanks,
    {sender}
    """
}

fn paragraph(run: WaitingRun, picture_lines: [Text]) -> Text {
  lines = run.blocked_by.map(at => copy picture_lines[at]).join("\n")
  "{wording.edition(run.edition)}, {wording.printing(run.printing)}:\n{lines}"
}

fn picture_line(blocker: Blocker) -> Text {
  details = blocker.picture.details
  if details.number.is_blank() {
    "- {details.title}"
  } else {
    "- {details.title} ({details.number})"
  }
}

pub view LetterDialog(report: OwnerReport, sender: Str, on.sent, on.close) {
  live text = letter_to(report, sender)

  <FormDialog title="Letter to {report.owner.details.name}" on.close={on.close()}>
    <pre class="letter">{@text}</pre>
    <footer class="row">
      <button on.click={await copy_text(@text)}><Icon name={icons.clipboard}/>"Copy"</button>
      if report.owner.details.email is some(address) {
        <a class="button" href="mailto:{address}?subject=Permission%20request&body={@text}">
          <Icon name={icons.mail}/>"Open in email"
        </a>
      }
      <button
        class="primary end"
        on.click={
          await on.sent()
          on.close()
        }
      >
        "I've sent it"
      </button>
    </footer>
  </FormDialog>
}
