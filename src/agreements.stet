// An agreement is one contract for many pictures. Each of them has a license of its own, which
// repeats the agreement's terms, so clearing and recording needn't know about agreements.
import calls { Edit, Seen }
import extra/text_order
import server/backend { Now, Tx, User }
import ./access
import ./agreement_terms
import ./licenses
import ./owners
import ./printed_runs
import ./register { Entry }
import ./rows { Agreement, LicenseDetails }
import ./state { State }

// What someone goes by when they decide something about an agreement.
pub data AgreementCard { key id: Text, owner_id: Text, details: LicenseDetails, is_withdrawn: Bool }

// What someone goes by when they delete one.
pub data AgreementSummary { agreement: AgreementCard, picture_count: Int }

// `entries` has its licenses, with the fewest copies left first.
pub data AgreementReport { agreement: AgreementCard, owner: Text, entries: List<Entry> }

pub fn saved(db: State, id: Str) -> Agreement {
  db.agreements.get(id) else fail calls.not_found("That agreement isn't on file.")
}

fn card(db: State, id: Str) -> AgreementCard {
  Agreement { owner_id, details, is_withdrawn } = saved(db, id)
  AgreementCard { id, owner_id, details, is_withdrawn }
}

fn summary(db: State, id: Str) -> AgreementSummary {
  AgreementSummary {
    agreement: card(db, id),
    picture_count: db.licenses.count_by(it => it.agreement, id),
  }
}

export query of_owner(_user: User, db: State, owner_id: Text) -> List<AgreementSummary> {
  db.agreements.all_with_key(it => it.owner, owner_id).keys().map(id => summary(db, id))
}

export query one(_user: User, db: State, now: Now, id: Text) -> AgreementReport {
  agreement = card(db, id)
  var entries = db.licenses_in(id).map(license_id => register.entry_for(db, license_id, now))
  text_order.sort_by(edit entries, it => it.picture.details.title)
  entries.sort_by(it => it.standing.license.details.terms.copy_limit - it.standing.printed)
  AgreementReport { agreement, owner: owners.card(db, agreement.owner_id).details.name, entries }
}

export mutation add(
  edit db: State,
  edit tx: Tx,
  owner_id: Text,
  picture_ids: List<Text>,
  details: LicenseDetails,
) -> Text {
  access.permit(tx.role, :manage_rights)
  id = tx.new_id()
  agreement_terms.enter(edit db, id, Agreement { owner_id, details }, picture_ids, _ => tx.new_id())
  id
}

export mutation add_pictures(
  edit db: State,
  edit tx: Tx,
  seen: Seen<AgreementCard>,
  picture_ids: List<Text>,
) {
  access.permit(tx.role, :manage_rights)
  id = seen.value.id
  seen.check_unchanged(card(db, id))
  agreement_terms.extend_to(edit db, id, picture_ids, _ => tx.new_id())
}

export mutation amend(
  edit db: State,
  edit tx: Tx,
  id: Text,
  change: Edit<LicenseDetails>,
) -> LicenseDetails {
  access.permit(tx.role, :manage_rights)
  details = change.over(saved(db, id).details)
  agreement_terms.amend(edit db, id, details)
  details
}

export mutation set_withdrawn(
  edit db: State,
  edit tx: Tx,
  seen: Seen<AgreementCard>,
  is_withdrawn: Bool,
) {
  access.permit(tx.role, :manage_rights)
  id = seen.value.id
  seen.check_unchanged(card(db, id))
  printed_runs.keep_for_agreement(edit db, tx.now)
  db.agreements.put(id, Agreement { ..saved(db, id), is_withdrawn })
  for license_id in db.licenses_in(id) {
    var license = licenses.saved(db, license_id)
    license.is_withdrawn = is_withdrawn or license.membership?.is_withdrawn_alone == true
    db.licenses.put(license_id, license)
  }
}

export mutation delete(edit db: State, edit tx: Tx, seen: Seen<AgreementSummary>) {
  access.permit(tx.role, :manage_rights)
  id = seen.value.agreement.id
  seen.check_unchanged(summary(db, id))
  for license_id in db.licenses_in(id) {
    licenses.remove(
      edit db,
      license_id,
      "Runs have been recorded under this agreement. Withdraw it instead.",
    )
  }

  db.agreements.remove(id)
  db.deals.remove(id)
}
