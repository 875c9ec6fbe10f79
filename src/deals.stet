// What each license or agreement cost, and notes on how it was agreed. These are for rights staff
// alone.
import calls { Edit }
import server/backend { Tx, User }
import server/private_rows { Private }
import ./access
import ./agreements
import ./licenses
import ./roles { Role }
import ./rows { Deal, DealDetails }
import ./state { State }

// The whole department shares every deal.
const department = "rights"

// A license or an agreement that has no deal on file has a blank one.
fn saved(db: State, rank: Int, id: Str) -> DealDetails {
  access.permit(rank, :manage_rights)
  stored = db.deals.get(id) else return DealDetails {}
  access.open_deal(rank, stored)?.details else panic("they've just been permitted")
}

export query of_license(user: User, db: State, license_id: Text) -> DealDetails {
  claim if succeeds {
    user.role == Role.rights.rank() or user.role == Role.admin.rank()
  }

  saved(db, user.role, license_id)
}

export mutation update(
  edit db: State,
  edit tx: Tx,
  license_id: Text,
  change: Edit<DealDetails>,
) -> DealDetails {
  claim if succeeds {
    old tx.role == Role.rights.rank() or old tx.role == Role.admin.rank()
  }

  details = change.over(saved(db, tx.role, license_id))
  _ = licenses.saved(db, license_id)
  db.deals.put(license_id, Private(department, Deal { details }))
  details
}

export query of_agreement(user: User, db: State, agreement_id: Text) -> DealDetails {
  claim if succeeds {
    user.role == Role.rights.rank() or user.role == Role.admin.rank()
  }

  saved(db, user.role, agreement_id)
}

export mutation update_agreement(
  edit db: State,
  edit tx: Tx,
  agreement_id: Text,
  change: Edit<DealDetails>,
) -> DealDetails {
  claim if succeeds {
    old tx.role == Role.rights.rank() or old tx.role == Role.admin.rank()
  }

  details = change.over(saved(db, tx.role, agreement_id))
  _ = agreements.saved(db, agreement_id)
  db.deals.put(agreement_id, Private(department, Deal { details }))
  details
}
