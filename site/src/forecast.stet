// What saving an agreement's form would do to the proposals.
import calls { CallError }
import ../../src/forecasts { Effects, Forecast, Proposal }
import ../../src/rows { LicenseDetails }
import ./wording

// In these, `details` is none while the form is incomplete.

pub view EntryForecast(owner_id: Text, picture_ids: List<Text>, details: LicenseDetails?) {
  <div class="forecast" role="status">
    if details is some(typed) and not picture_ids.is_empty() {
      <OfEntry owner_id={owner_id} picture_ids={picture_ids} details={typed}/>
    } else {
      <p class="muted">
        "Tick some pictures and fill this in, to see which proposals would change."
      </p>
    }
  </div>
}

pub view AdditionForecast(id: Text, picture_ids: List<Text>) {
  <div class="forecast" role="status">
    if picture_ids.is_empty() {
      <p class="muted">"Tick some pictures, to see which proposals would change."</p>
    } else {
      <OfAddition id={id} picture_ids={picture_ids}/>
    }
  </div>
}

pub view AmendmentForecast(id: Text, details: LicenseDetails?) {
  <div class="forecast" role="status">
    if details is some(typed) {
      <OfAmendment id={id} details={typed}/>
    } else {
      <p class="muted">"Fill this in, to see which proposals would change."</p>
    }
  </div>
}

view OfEntry(owner_id: Text, picture_ids: List<Text>, details: LicenseDetails) {
  live answer = Server.forecasts.of_entry(owner_id, picture_ids, details)

  <Answer answer={@answer} failure={@answer.failure}/>
}

view OfAddition(id: Text, picture_ids: List<Text>) {
  live answer = Server.forecasts.of_addition(id, picture_ids)

  <Answer answer={@answer} failure={@answer.failure}/>
}

view OfAmendment(id: Text, details: LicenseDetails) {
  live answer = Server.forecasts.of_amendment(id, details)

  <Answer answer={@answer} failure={@answer.failure}/>
}

// An answer goes as soon as the form changes, so that it isn't taken for the new terms'.
view Answer(answer: Forecast?, failure: CallError?) {
  match answer {
    none => <p class="muted">{failure?.message else "Checking the proposals…"}</p>
    some(:refused(why)) => <Refusal why={why}/>
    some(:accepted(effects)) => {
      if effects == (Effects {}) { <p>"No proposal would change."</p> }
      <Proposals listed={effects.blocked} outcome="blocked" tone="danger"/>
      <Proposals listed={effects.cleared} outcome="cleared" tone="success"/>
    }
  }
}

// The pictures at fault are folded away, since a press of the button lists them too.
view Refusal(why: Str) {
  (headline, faults) = why.cut('\n')

  if faults is some(lines) {
    <details><summary class="danger">{headline}</summary><p class="faults">{lines}</p></details>
  } else {
    <p class="danger">{headline}</p>
  }
}

view Proposals(listed: [Proposal], outcome: Str, tone: Literal) {
  if listed.is_empty() { return }

  <p class={tone}>
    <b>"{listed.size.with_noun("proposal", "proposals")} would become {outcome}"</b>
  </p>
  <ul>
    for proposal in listed {
      <li>"{wording.edition(proposal.edition)}: {wording.printing(proposal.printing)}"</li>
    }
  </ul>
}
