// One license, on its picture's screen.
import calls
import locale
import widgets/dialog
import ../../src/licenses { LicenseCard, Standing }
import ../../src/register { Use }
import ./buttons { DeleteButton, confirm_delete }
import ./deal_note { LicenseDeal }
import ./license_forms { LicenseEditor }
import ./license_parts { AgreementLink, CopiesMeter, StatusBadge, TwinBadge, copies_left }
import ./wording

pub view LicensePanel(standing: Standing, uses: [Use], may_edit: Bool) {
  live terms = standing.license.details.terms

  <article class="card stack license">
    <header class="row">
      <h3>{standing.license.details.reference}</h3>
      <StatusBadge status={standing.status}/>
      if standing.is_entered_twice { <TwinBadge/> }
      if standing.license.agreement_id is some(id) { <AgreementLink id={id}/> }
      if may_edit {
        <LicenseButtons
          license={standing.license}
          is_used={not uses.is_empty()}
          is_agreement_withdrawn={standing.is_agreement_withdrawn}
        />
      }
    </header>
    <dl class="facts across">
      <div><dt>"Countries"</dt><dd>{@terms.territory.in_words()}</dd></div>
      <div><dt>"Dates"</dt><dd>{wording.period(@terms)}</dd></div>
      <div>
        <dt>"Copies"</dt>
        <dd><CopiesMeter left={copies_left(standing)} limit={@terms.copy_limit}/></dd>
      </div>
    </dl>
    if standing.is_agreement_withdrawn { <p class="muted">"Its whole agreement is withdrawn."</p> }
    if not uses.is_empty() { <Uses uses={uses}/> }
    if may_edit { <LicenseDeal license={standing.license}/> }
  </article>
}

view Uses(uses: [Use]) {
  <ul class="list uses" aria-label="Runs under this license">
    for use in uses {
      <li>
        <div class="two-lines">
          <a href="/runs/{use.run_id}">{wording.edition(use.edition)}</a>
          <small>"{use.printing.country.label} · {locale.date(use.printing.date)}"</small>
        </div>
        if use.is_canceled {
          <span class="badge">"Canceled"</span>
          <del class="number muted">{use.counts_as.with_commas()}</del>
        } else {
          <span class="number">{use.counts_as.with_commas()}</span>
        }
      </li>
    }
  </ul>
}

view LicenseButtons(license: LicenseCard, is_used: Bool, is_agreement_withdrawn: Bool) {
  live decision = calls.deciding_on(license)
  live name = license.details.reference
  var is_amending = false

  fn withdraw() {
    detail = "It will clear no more runs. Those that are already recorded will stand."
    if await dialog.confirm("Withdraw {@name}?", detail: detail, accept: "Withdraw it") {
      await Server.licenses.set_withdrawn(@decision.seen, true)
    }
  }

  fn separate() {
    question = "Separate {@name} from its agreement?"
    detail = "It will be a single license as it stands, and won't follow the agreement's changes."
    if await dialog.confirm(question, detail: detail, accept: "Separate it") {
      await Server.licenses.separate(@decision.seen)
    }
  }

  <div class="row end tools">
    if license.agreement_id is none {
      <button class="ghost" aria-label="Amend {@name}" on.click={@is_amending = true}>
        "Amend"
      </button>
    } else {
      <button class="ghost" aria-label="Separate {@name}" on.click={await separate()}>
        "Separate"
      </button>
    }
    if license.is_withdrawn and not is_agreement_withdrawn {
      <button
        class="ghost"
        aria-label="Reinstate {@name}"
        on.click={await Server.licenses.set_withdrawn(@decision.seen, false)}
      >
        "Reinstate"
      </button>
    } else if not license.is_withdrawn {
      <button class="ghost" aria-label="Withdraw {@name}" on.click={await withdraw()}>
        "Withdraw"
      </button>
    }
    if not is_used {
      <DeleteButton
        label="Delete {@name}"
        on.click={if await confirm_delete(@name) { await Server.licenses.delete(@decision.seen) }}
      />
    }
  </div>
  if @is_amending {
    <LicenseEditor license={license} on.close={@is_amending = false}/>
  }
}
