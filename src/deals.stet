// What each license or agreement cost, and notes on how it was agreed. These are for rights staff
// alone.
import calls { Edit }
import server/backend { Tx, User }
import server/private_rows { Private }
import ./access
import ./agreement_terms
import ./licenses
import ./roles { Role }
import ./rows { Deal, DealDetails }
import ./state { State }

// The whole department shares every deal.
const department = "rights"

// A license or an agreement that has no deal on file has a blank one.
fn saved(db: State, rank: Int, id: Str) -> DealDetails {
  access.permit(rank, :manage_rights)
  stored = db.deals.get(id) else return DealDetails {}
  access.open_deal(rank, stored)?.details else panic("they've just been permitted")
}

// Licenses and agreements share the table of deals, so each call says which its id has to be.
type Kind = license | agreement

fn save(edit db: State, rank: Int, kind: Kind, id: Str, change: Edit<DealDetails>) -> DealDetails {
  details = change.over(saved(db, rank, id))
  match kind {
    :license => _ = licenses.saved(db, id)
    :agreement => _ = agreement_terms.saved_agreement(db, id)
  }

  db.deals.put(id, Private(department, Deal { details }))
  details
}

export query of_license(user: User, db: State, license_id: Text) -> DealDetails {
  claim if succeeds {
    user.role == Role.rights.rank() or user.role == Role.admin.rank()
  }

  saved(db, user.role, license_id)
}

export mutation update(
  edit db: State,
  edit tx: Tx,
  license_id: Text,
  change: Edit<DealDetails>,
) -> DealDetails {
  claim if succeeds {
    old tx.role == Role.rights.rank() or old tx.role == Role.admin.rank()
  }

  save(edit db, tx.role, :license, license_id, change)
}

export query of_agreement(user: User, db: State, agreement_id: Text) -> DealDetails {
  claim if succeeds {
    user.role == Role.rights.rank() or user.role == Role.admin.rank()
  }

  saved(db, user.role, agreement_id)
}

export mutation update_agreement(
  edit db: State,
  edit tx: Tx,
  agreement_id: Text,
  change: Edit<DealDetails>,
) -> DealDetails {
  claim if succeeds {
    old tx.role == Role.rights.rank() or old tx.role == Role.admin.rank()
  }

  save(edit db, tx.role, :agreement, agreement_id, change)
}
