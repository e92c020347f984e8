// The departments that shifts are worked for and charged to.
import error
import json { Json }
import server/db { Tx }
import server/http { Created }
import server/verbs { Verbs }
import ./access { Department, Payroll }

pub fn add_routes(edit router: http.Router<Text>) {
  router.change("POST /departments", add_department)
}

type Name = Text where 1 <= it.char_count() <= 100
data NewDepartment is Json { name: Name }

fn add_department(payroll: Payroll, edit tx: Tx, new: NewDepartment) -> Created<Department> {
  added = tx.execute_one<Department>("""
    insert into {access.departments_for_payroll(payroll)} (name) values ({new.name})
    on conflict (name) do nothing returning *
    """)
  Created(added else fail error.conflict("a department has that name", code: "name_taken"))
}
