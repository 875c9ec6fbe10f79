// An agreement is one contract for many pictures. Each of them has a license of its own, which
// repeats the agreement's terms, so clearing and recording needn't know about agreements.
import calls { Edit, Seen }
import extra/text_order
import server/backend { Now, Tx, User }
import ../share/terms { Printing }
import ./access
import ./agreement_terms { saved_agreement }
import ./invariants
import ./licenses
import ./owners
import ./printed_runs
import ./register { Entry }
import ./rows { Agreement, License, LicenseDetails }
import ./state { State }
import ./verdicts

// What someone goes by when they decide something about an agreement.
pub data AgreementCard { key id: Text, owner_id: Text, details: LicenseDetails, is_withdrawn: Bool }

// What someone goes by when they delete one.
pub data AgreementSummary { agreement: AgreementCard, picture_count: Int }

// `entries` has its licenses, with the fewest copies left first.
pub data AgreementReport { agreement: AgreementCard, owner: Text, entries: List<Entry> }

fn card(db: State, id: Str) -> AgreementCard {
  Agreement { owner_id, details, is_withdrawn } = saved_agreement(db, id)
  AgreementCard { id, owner_id, details, is_withdrawn }
}

fn summary(db: State, id: Str) -> AgreementSummary {
  AgreementSummary {
    agreement: card(db, id),
    picture_count: db.licenses.count_by(it => it.agreement, id),
  }
}

export query of_owner(_user: User, db: State, owner_id: Text) -> List<AgreementSummary> {
  db.agreements.all_with_key(it => it.owner, owner_id).keys().map(id => summary(db, id))
}

export query one(_user: User, db: State, now: Now, id: Text) -> AgreementReport {
  agreement = card(db, id)
  var entries = db.licenses_in(id).map(license_id => register.entry_for(db, license_id, now))
  text_order.sort_by(edit entries, it => it.picture.details.title)
  entries.sort_by(it => -it.standing.copies_used)  // They all have the same limit.
  AgreementReport { agreement, owner: owners.card(db, agreement.owner_id).details.name, entries }
}

export mutation add(
  edit db: State,
  edit tx: Tx,
  owner_id: Text,
  picture_ids: List<Text>,
  details: LicenseDetails,
) -> Text {
  access.permit(tx.role, :manage_rights)
  id = tx.new_id()
  agreement_terms.enter(edit db, id, Agreement { owner_id, details }, picture_ids, _ => tx.new_id())
  id
}

export mutation add_pictures(
  edit db: State,
  edit tx: Tx,
  seen: Seen<AgreementCard>,
  picture_ids: List<Text>,
) {
  access.permit(tx.role, :manage_rights)
  id = seen.value.id
  seen.check_unchanged(card(db, id))
  agreement_terms.extend_to(edit db, id, picture_ids, _ => tx.new_id())
}

export mutation amend(
  edit db: State,
  edit tx: Tx,
  id: Text,
  change: Edit<LicenseDetails>,
) -> LicenseDetails {
  access.permit(tx.role, :manage_rights)
  details = change.over(saved_agreement(db, id).details)
  agreement_terms.amend(edit db, id, details)
  details
}

spec fn following(license: License, is_withdrawn: Bool) -> License {
  License {
    ..license,
    is_withdrawn: is_withdrawn or license.membership?.is_withdrawn_alone == true,
  }
}

spec fn is_in_withdrawn(db: State, license_id: Str) -> Bool {
  membership = db.licenses.row(license_id)?.membership else return false
  db.agreements.row(membership.agreement_id)?.is_withdrawn == true
}

// A verdict only shows, and a recording only charges, a picture's first choice. State's rules keep
// what this requires.
pub proof fn withdrawn_agreement_clears_no_run(db: State, picture_id: Str, printing: Printing) {
  require invariants.agreements_hold(db)

  claim every id: Text {
    if is_in_withdrawn(db, id) { not verdicts.is_first_choice(db, picture_id, printing, id) }
  }

  claim if verdicts.is_licensed(db, picture_id, printing) {
    any id: Text {
      db.licenses.row(id)?.picture_id == picture_id and not is_in_withdrawn(db, id)
    }
  }
}

export mutation set_withdrawn(
  edit db: State,
  edit tx: Tx,
  seen: Seen<AgreementCard>,
  is_withdrawn: Bool,
) {
  claim if succeeds {
    db.agreements.row(seen.value.id)?.is_withdrawn == is_withdrawn
  }

  // A license that was withdrawn alone stays so, and no other agreement's is touched.
  claim if succeeds {
    every license_id: Text {
      if (old db).licenses.row(license_id) is some(was) {
        db.licenses.row(license_id)
          == if was.agreement_id() == seen.value.id { following(was, is_withdrawn) } else { was }
      }
    }
  }

  access.permit(tx.role, :manage_rights)
  id = seen.value.id
  seen.check_unchanged(card(db, id))
  printed_runs.keep_for_agreement(edit db, tx.now)
  db.agreements.put(id, Agreement { ..saved_agreement(db, id), is_withdrawn })
  license_ids = db.licenses_in(id)
  spec start = db
  for done, license_id in license_ids {
    invariant identical(db, State { ..start, licenses: db.licenses })
    invariant every other: Text {
      if license_ids[..done].has(other) {
        start.licenses.row(other) is some(was)
          and db.licenses.row(other) == following(was, is_withdrawn)
      } else {
        db.licenses.row(other) == start.licenses.row(other)
      }
    }

    var license = licenses.saved(db, license_id)
    license.is_withdrawn = is_withdrawn or license.membership?.is_withdrawn_alone == true
    db.licenses.put(license_id, license)
  }
}

export mutation delete(edit db: State, edit tx: Tx, seen: Seen<AgreementSummary>) {
  // Its own licenses go, and no others.
  claim if succeeds {
    every license_id: Text {
      was = (old db).licenses.row(license_id)
      db.licenses.row(license_id)
        == if was?.membership?.agreement_id == seen.value.agreement.id { none } else { was }
    }
  }

  access.permit(tx.role, :manage_rights)
  id = seen.value.agreement.id
  seen.check_unchanged(summary(db, id))
  license_ids = db.licenses_in(id)
  for done, license_id in license_ids {
    invariant identical(db, State { ..old db, licenses: db.licenses, deals: db.deals })
    invariant every other: Text {
      if license_ids[..done].has(other) {
        db.licenses.row(other) is none and licenses.is_unused(old db, other)
      } else {
        db.licenses.row(other) == (old db).licenses.row(other)
      }
    }

    licenses.remove(
      edit db,
      license_id,
      "Runs have been recorded under this agreement. Withdraw it instead.",
    )
  }

  // No run has lost a license, so none of their warnings changes.
  prove every key: (Text, Text) {
    if db.charges.row(key) is some(charge) {
      db.licenses.row(charge.license_id) == (old db).licenses.row(charge.license_id)
    }
  }

  db.agreements.remove(id)
  db.deals.remove(id)
}
