// Tries a run against an edition's licenses, and offers to propose it.
import router
import ../../share/terms { Printing }
import ../../src/runs
import ../../src/verdicts
import ./printing_fields { PrintingFields }
import ./verdict { VerdictReport }

pub view EditionCheck(edition_id: Text, tried: Printing?, may_propose: Bool, on.check: Printing) {
  // The answer goes while the fields are being changed, so that it isn't taken for the new run's.
  var is_changing = false

  // allow(unchecked-edit): A check saves nothing.
  <form
    class="card check-form"
    on.input={@is_changing = true}
    on.change={@is_changing = true}
    on.submit={
      await on.check(form)
      @is_changing = false
    }
  >
    <PrintingFields id="country-to-check" initial={tried}/>
    <button class.primary={tried is none or @is_changing}>"Check"</button>
  </form>
  if tried is some(printing) and not @is_changing {
    <Answer edition_id={edition_id} printing={printing} may_propose={may_propose}/>
  } else {
    <p class="empty">"Enter a run to see whether it can be printed. Checking saves nothing."</p>
  }
}

view Answer(edition_id: Text, printing: Printing, may_propose: Bool) {
  live answer = Server.verdicts.try_run(edition_id, printing)

  fn propose() {
    id = await Server.runs.propose(edition_id, printing)
    router.push("/runs/{id}")
  }

  if @answer is some(judged) {
    <VerdictReport verdict={judged}>
      if may_propose and judged.outcome is :cleared | :blocked {
        <button class="primary" on.click={await propose()}>"Propose this run"</button>
      }
    </VerdictReport>
  }
}
