// Who may do what. Everyone works for one publisher, so whoever is signed in may read the catalog.
import calls
import time { Date }
import server/private_rows { Private }
import ./calendar
import ./roles { Role }
import ./rows { Deal }

pub type Action = manage_rights | manage_printing | manage_people

table role_may(role: Role, action: Action) -> Bool {
  :admin  | _                => true
  :rights | :manage_rights   => true
  :editor | :manage_printing => true
  _       | _                => false
}

// Nobody but an admin can both enter a license and print under it.
claim every role: Role {
  if role_may(role, :manage_rights) and role_may(role, :manage_printing) { role == :admin }
}

claim every action: Action { not role_may(:reader, action) }

pub fn may(rank: Int, action: Action) -> Bool {
  // The rules in rules.stet and the mutations both ask this, so they'd agree on a mistake in it.
  claim result
    == (rank == Role.admin.rank()
      or (rank == Role.rights.rank() and action == :manage_rights)
      or (rank == Role.editor.rank() and action == :manage_printing))

  role_may(roles.with_rank(rank), action)
}

pub fn permit(rank: Int, action: Action) {
  if not may(rank, action) { fail calls.forbidden(refusal(action)) }
}

table refusal(action: Action) -> Str {
  :manage_rights   => "Only rights staff can do that."
  :manage_printing => "Only production editors can do that."
  :manage_people   => "Only an admin can do that."
}

// Canceling gives a run's copies back. Once it has a delivered figure, or its date has passed, the
// books may well exist, so it's then up to those who answer to the owners.
pub fn may_cancel(rank: Int, print_date: Date, is_delivered: Bool, now: Moment) -> Bool {
  claim result
    == (rank == Role.admin.rank()
      or rank == Role.rights.rank()
      or (rank == Role.editor.rank()
        and not is_delivered
        and not calendar.has_passed(print_date, now)))

  may(rank, :manage_rights)
    or (may(rank, :manage_printing)
      and not is_delivered
      and not calendar.has_passed(print_date, now))
}

pub fn permit_cancel(rank: Int, print_date: Date, is_delivered: Bool, now: Moment) {
  if may_cancel(rank, print_date, is_delivered, now) { return }
  fail calls.forbidden(
    if is_delivered {
      "This run has been delivered, so only rights staff can cancel it."
    } else {
      "Only rights staff can cancel a run, or an editor until its print date has passed."
    }
  )
}

// This is the only way to see inside a deal, as a claim in main.stet shows.
pub fn open_deal(rank: Int, stored: Private<Deal>) -> Deal? {
  claim if result is not none { rank == Role.rights.rank() or rank == Role.admin.rank() }

  if not may(rank, :manage_rights) { return none }
  stored.read(private_rows.read_as(stored.owner))
}
