// Supervisors approve or reject shifts, and payroll voids one that was approved by mistake.
import error
import server/db { Tx }
import server/row
import server/verbs { Verbs }
import ./access { Payroll, User }
import ./policy
import ./shifts { Shift, Status }

pub fn add_routes(edit router: access.Router) {
  router.change("POST /shifts/:id/approve", approve)
  router.change("POST /shifts/:id/reject", reject)
  router.change("POST /shifts/:id/void", void)
}

fn approve(user: User, edit tx: Tx, id: Int) -> Shift {
  shift = pending_shift(user, edit tx, id)
  if Clock.now() < shift.ends_at {
    fail error.conflict("a shift can't be approved until it has ended", code: "not_ended")
  }

  must_be_payable(edit tx, shift)
  decide(user, edit tx, shift, :approved)
}

fn reject(user: User, edit tx: Tx, id: Int) -> Shift {
  shift = pending_shift(user, edit tx, id)
  decide(user, edit tx, shift, :rejected)
}

// Fails unless the shift is waiting, and is the user's to decide.
fn pending_shift(user: User, edit tx: Tx, id: Int) -> Shift {
  _ = error.found(tx.find<Shift>(access.visible_shifts(user), id))
  shift = tx.find<Shift>(access.shifts_to_decide(user), id)
    else fail error.forbidden("only its department's supervisors decide a shift, and not their own")
  if shift.status != :pending { fail shifts.not_pending() }
  shift
}

// Rates and rules hold until they're replaced, so those that cover a shift's first minute cover the
// rest. A removal that would uncover it is refused, and the calendar is now fixed, so a report can
// always price it.
fn must_be_payable(edit tx: Tx, shift: Shift) {
  calendar = policy.calendar(edit tx)
  first_day = calendar.date_at(shift.starts_at)
  _ = policy.rules_for(edit tx, calendar.week_of(first_day))
  if not access.has_rate(edit tx, shift.employee_id, first_day) {
    fail error.conflict("payroll has no rate for the employee on that day", code: "no_rate")
  }
}

fn decide(user: User, edit tx: Tx, shift: Shift, status: Status) -> Shift {
  row.required(tx.execute_one<Shift>("""
    update {access.shifts_to_decide(user)}
    set status = {status}, decided_by = {access.account_id(user)}
    where id = {shift.id} returning *
    """))
}

fn void(payroll: Payroll, edit tx: Tx, id: Int) -> Shift {
  all = access.shifts_for_payroll(payroll)
  if error.found(tx.find<Shift>(all, id)).status != :approved {
    fail error.conflict("only an approved shift can be voided", code: "not_approved")
  }

  row.required(tx.execute_one<Shift>("""
    update {all} set status = 'voided', voided_by = {access.payroll_id(payroll)}
    where id = {id} returning *
    """))
}
