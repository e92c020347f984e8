// Staff submit their shifts.
import error
import format
import json { Json }
import sql { Row }
import server/db { Page, Tx }
import server/http { Created }
import server/row
import server/verbs { Verbs }
import ./access { Department, User }
import ./queries { Only, Paging }
import ./weeks { WorkTime }

pub fn add_routes(edit router: access.Router) {
  router.query("GET /shifts", list_shifts)
  router.query("GET /shifts/:id", show_shift)
  router.change("POST /shifts", submit)
  router.change("DELETE /shifts/:id", withdraw)
}

// For each employee, so that nobody can fill the database.
const max_pending = 1000

pub type Status = pending | approved | rejected | voided
pub Status is Json
pub Status is Row

pub data Shift is Json, Row {
  id: Int,
  employee_id: Int,
  department_id: Int,
  starts_at: Moment,
  ends_at: Moment,
  status: Status,
  decided_by: Int?,
  voided_by: Int?,
}

data Filter is http.Query {
  status: Status?,
  employee_id: Int?,
  department_id: Int?,
  paging: format.Flat<Paging>,
}

fn list_shifts(user: User, edit tx: Tx, _: Only<Filter>, filter: Filter) -> Page<Shift> {
  // A plan that suits a busy department or a common status would read every shift for a rare one.
  // So Postgres mustn't reuse another request's.
  _ = tx.one<Text>("select set_config('plan_cache_mode', 'force_custom_plan', true)")

  var rows = access.visible_shifts(user)
  if filter.status is some(status) { rows = rows.where("status = {status}") }
  if filter.employee_id is some(id) { rows = rows.where("employee_id = {id}") }
  if filter.department_id is some(id) { rows = rows.where("department_id = {id}") }
  tx.page<Shift>(rows, "starts_at desc, id desc", filter.paging.value.page())
}

fn show_shift(user: User, edit tx: Tx, id: Int) -> Shift {
  error.found(tx.find<Shift>(access.visible_shifts(user), id))
}

data NewShift is Json { department_id: Int, starts_at: WorkTime, ends_at: WorkTime }

fn submit(user: User, edit tx: Tx, new: NewShift) -> Created<Shift> {
  error.check(new.starts_at < new.ends_at, "a shift has to end after it starts")
  error.check(
    new.ends_at - new.starts_at <= weeks.max_shift_length,
    "a shift can't be longer than 168 hours",
  )
  department = tx.find<Department>(access.departments(), new.department_id)
  _ = error.check_field("department_id", department, "isn't a department")

  own = access.own_shifts(user)
  pending = row.required(tx.one<Int>("select count(*) from {own} where status = 'pending'"))
  if pending >= max_pending {
    fail error.conflict(
      "too many of your shifts are waiting for approval",
      code: "too_many_pending",
    )
  }

  added = tx.execute_one<Shift>("""
    insert into {own} (employee_id, department_id, starts_at, ends_at)
    values ({access.account_id(user)}, {new.department_id}, {new.starts_at}, {new.ends_at})
    on conflict do nothing returning *
    """)
  Created(added else fail error.conflict("it overlaps another of your shifts", code: "overlap"))
}

fn withdraw(user: User, edit tx: Tx, id: Int) {
  own = access.own_shifts(user)
  shift = error.found(tx.find<Shift>(own, id))
  if shift.status != :pending { fail not_pending() }
  tx.delete(own, shift)
}

pub fn not_pending() -> error.Error {
  error.conflict("the shift has already been decided", code: "not_pending")
}
