// The departments that shifts are worked for and charged to, and who supervises them.
import error
import json { Json }
import sql { Row }
import server/db { Page, Tx }
import server/http { Created }
import server/verbs { Verbs }
import ./access { Department, Payroll, User }
import ./accounts
import ./naming { NewName }
import ./queries { Only, Paging }

pub fn add_routes(edit router: access.Router) {
  router.read("GET /departments", list_departments)
  router.change("POST /departments", add_department)
  router.change("PATCH /departments/:id", rename_department)
  router.change("PUT /departments/:id/supervisors/:account_id", add_supervisor)
  router.change("DELETE /departments/:id/supervisors/:account_id", remove_supervisor)
}

data Listed is Json, Row { id: Int, name: Text, supervisor_ids: List<Int> }

fn list_departments(_: User, _: Only<Paging>, paging: Paging) -> Page<Listed> {
  rows: sql.Rows<Listed> = """
    select id, name, array(
      select account_id from {access.supervisors()}
      where supervisor.department_id = department.id order by account_id) as supervisor_ids
    from {access.departments()}
    """
  db.page<Listed>(rows, "id", paging.page())
}

// The table's index says which names match, here and in a renaming.
fn add_department(payroll: Payroll, edit tx: Tx, new: NewName) -> Created<Department> {
  added = tx.execute_one<Department>("""
    insert into {access.departments_for_payroll(payroll)} (name) values ({new.trimmed()})
    on conflict do nothing returning *
    """)
  Created(added else fail name_taken())
}

fn rename_department(payroll: Payroll, edit tx: Tx, id: Int, new: NewName) -> Department {
  name = new.trimmed()
  renamed = tx.execute_one<Department>("""
    update {access.departments_for_payroll(payroll)} set name = {name} where id = {id} returning *
    """) catch e {
    fail if e.cause is :duplicate(_) { name_taken() } else { e }
  }

  error.found(renamed)
}

fn name_taken() -> error.Error {
  error.conflict("a department has that name", code: "name_taken")
}

fn add_supervisor(payroll: Payroll, edit tx: Tx, id: Int, account_id: Int) {
  _ = error.found(tx.find<Department>(access.departments(), id))
  accounts.must_exist(payroll, edit tx, account_id)
  tx.execute("""
    insert into {access.supervisors_for_payroll(payroll)} (department_id, account_id)
    values ({id}, {account_id}) on conflict (account_id, department_id) do nothing
    """)
}

fn remove_supervisor(payroll: Payroll, edit tx: Tx, id: Int, account_id: Int) {
  tx.must_change("""
    delete from {access.supervisors_for_payroll(payroll)}
    where department_id = {id} and account_id = {account_id}
    """)
}
