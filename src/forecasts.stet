// What entering, extending or amending an agreement would do to the proposals. Each query makes the
// real change on a copy of the rows, which is then dropped.
import calls { CallError }
import server/backend { Now, User }
import ../share/terms { Printing }
import ./access
import ./agreement_terms
import ./editions { EditionCard }
import ./rows { Agreement, LicenseDetails }
import ./runs
import ./state { State }

pub data Proposal { key run_id: Text, edition: EditionCard, printing: Printing }

// The soonest come first.
pub data Effects { cleared: List<Proposal> = [], blocked: List<Proposal> = [] }

pub type Forecast = accepted(Effects) | refused(why: Text)

export query of_entry(
  user: User,
  db: State,
  now: Now,
  owner_id: Text,
  picture_ids: List<Text>,
  details: LicenseDetails,
) -> Forecast {
  access.permit(user.role, :manage_rights)
  agreement = Agreement { owner_id, details }
  forecast(
    db,
    now,
    trial => agreement_terms.enter(edit trial, "trial", agreement, picture_ids, trial_id),
  )
}

export query of_addition(
  user: User,
  db: State,
  now: Now,
  id: Text,
  picture_ids: List<Text>,
) -> Forecast {
  access.permit(user.role, :manage_rights)
  forecast(db, now, trial => agreement_terms.extend_to(edit trial, id, picture_ids, trial_id))
}

export query of_amendment(
  user: User,
  db: State,
  now: Now,
  id: Text,
  details: LicenseDetails,
) -> Forecast {
  access.permit(user.role, :manage_rights)
  forecast(db, now, trial => agreement_terms.amend(edit trial, id, details))
}

// Real ids are in hex, so none is like this.
fn trial_id(picture_id: Str) -> Text { "trial {picture_id}" }

fn forecast(db: State, now: Moment, change: fn(edit State) fails CallError) -> Forecast {
  var trial = copy db

  // allow(lost-edit): Looking saves nothing.
  change(edit trial) catch refusal { return :refused(refusal.message) }
  :accepted(effects(db, trial, now))
}

fn effects(before: State, after: State, now: Moment) -> Effects {
  var found = Effects {}
  for (id, run) in before.runs.all().to_list() {
    if run.stage() != :proposed { continue }
    was_cleared = runs.status(before, id, run, now) == :cleared
    if (runs.status(after, id, run, now) == :cleared) == was_cleared { continue }
    proposal = Proposal {
      run_id: id,
      edition: editions.card(before, run.edition_id),
      printing: run.printing,
    }

    if was_cleared { found.blocked.push(proposal) } else { found.cleared.push(proposal) }
  }

  found.cleared.sort_by(it => it.printing.date)
  found.blocked.sort_by(it => it.printing.date)
  found
}
