// Tries a run against an edition's licenses, without saving anything.
import ../../share/terms { Printing }
import ../../src/verdicts
import ./printing_fields { PrintingFields }
import ./verdict { VerdictReport }

pub view EditionCheck(edition_id: Text, tried: Printing?, on.check: Printing) {
  // allow(unchecked-edit): A check saves nothing.
  <form class="card check-form" on.submit={on.check(form)}>
    <PrintingFields id="country-to-check" initial={tried}/>
    <button class.primary={tried is none}>"Check"</button>
  </form>
  if tried is some(printing) {
    <Answer edition_id={edition_id} printing={printing}/>
  } else {
    <p class="empty">"Enter a run to see whether it can be printed. Checking saves nothing."</p>
  }
}

view Answer(edition_id: Text, printing: Printing) {
  live answer = Server.verdicts.try_run(edition_id, printing)

  if @answer is some(judged) { <VerdictReport verdict={judged}/> }
}
