// One license, on its picture's screen.
import calls
import widgets/dialog
import ../../src/licenses { LicenseCard, Standing }
import ./buttons { DeleteButton, confirm_delete }
import ./license_forms { LicenseEditor }
import ./license_parts { CopiesMeter, StatusBadge }
import ./wording

pub view LicensePanel(standing: Standing, may_edit: Bool) {
  live terms = standing.license.details.terms

  <article class="card stack license">
    <header class="row">
      <h3>{standing.license.details.reference}</h3>
      <StatusBadge status={standing.status}/>
      if may_edit { <LicenseButtons license={standing.license}/> }
    </header>
    <dl class="facts across">
      <div><dt>"Countries"</dt><dd>{wording.territory(@terms.territory)}</dd></div>
      <div><dt>"Dates"</dt><dd>{wording.period(@terms)}</dd></div>
      <div>
        <dt>"Copies"</dt>
        <dd><CopiesMeter printed={standing.printed} limit={@terms.copy_limit}/></dd>
      </div>
    </dl>
  </article>
}

view LicenseButtons(license: LicenseCard) {
  live decision = calls.deciding_on(license)
  live name = license.details.reference
  var is_amending = false

  fn withdraw() {
    detail = "It will clear no more runs. Those that are already recorded will stand."
    if await dialog.confirm("Withdraw {@name}?", detail: detail, accept: "Withdraw it") {
      await Server.licenses.set_withdrawn(@decision.seen, true)
    }
  }

  <div class="row end tools">
    <button class="ghost" aria-label="Amend {@name}" on.click={@is_amending = true}>"Amend"</button>
    if license.is_withdrawn {
      <button
        class="ghost"
        aria-label="Reinstate {@name}"
        on.click={await Server.licenses.set_withdrawn(@decision.seen, false)}
      >
        "Reinstate"
      </button>
    } else {
      <button class="ghost" aria-label="Withdraw {@name}" on.click={await withdraw()}>
        "Withdraw"
      </button>
    }
    <DeleteButton
      label="Delete {@name}"
      on.click={if await confirm_delete(@name) { await Server.licenses.delete(@decision.seen) }}
    />
  </div>
  if @is_amending {
    <LicenseEditor license={license} on.close={@is_amending = false}/>
  }
}
