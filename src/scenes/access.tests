// Who may call each route, and which rows it lets them reach.
import server/access_test { Customer }
import server/scenarios
import server/test_db
import ./helpers/requests {
  act, add_department, appoint, at, close, hire, labor_cost, pay, payroll, remove_rules,
  set_calendar, set_rate, set_rules, submit,
}
import ./helpers/server { with_server }

with scenarios

// Each "customer" is a department, with a supervisor and an employee who works for it alone.
fn set_up_department(name: Str) -> Customer {
  (supervisor, employee) = (hire("{name} supervisor"), hire("{name} employee"))
  id = add_department("Department {supervisor.id}")
  appoint(supervisor, id)
  _ = set_calendar()
  for effective_on in ["2027-01-04", "2027-02-01"] {
    set_rules(effective_on)
    _ = set_rate(employee, effective_on, "30")
  }

  set_rules("2027-02-08")
  _ = remove_rules("2027-02-08")
  next = employee.client.get("/overtime-rules?limit=1").text_at("next")
  _ = employee.client.get("/overtime-rules?after={next}")

  var shift_ids = List<Int>()
  for day in 1..=5 {
    shift_ids.push(submit(employee, id, at("2027-02-0{day}T09:00"), 10h).int_at("id"))
  }

  _ = act(supervisor.client, "approve", shift_ids[0])
  _ = act(supervisor.client, "reject", shift_ids[1])
  _ = employee.client.delete("/shifts/{shift_ids[4]}")

  // The first department's shift is paid in a closed week, and the second's is approved too late.
  for week in if id == 1 { ["2027-01-25", "2027-02-01"] } else { ["2027-02-08", "2027-02-15"] } {
    _ = close(week)
  }

  // Each list needs a second page.
  _ = add_department("Spare {supervisor.id}")
  for list in ["/closed-weeks", "/shifts", "/accounts", "/departments"] {
    after = supervisor.client.get("{list}?limit=1").text_at("next")
    _ = supervisor.client.get("{list}?after={after}")
  }

  for week in ["2027-02-01", "2027-02-08"] { _ = pay(week, employee.client) }
  _ = employee.client.get("/accounts/{employee.id}/rates")
  _ = labor_cost("2027-02-01", "2027-02-22", supervisor.client)
  for report in ["overtime", "warnings"] {
    _ = supervisor.client.get("/reports/{report}?week=2027-02-01")
  }

  Customer {
    people: [supervisor.client, employee.client],
    staff: [payroll()],
    staff_only: [
      "POST /accounts",
      "PATCH /accounts/:id",
      "/accounts/:id/token",
      "/accounts/:id/rates/:effective_on",
      "POST /closed-weeks",
      "POST /departments",
      "PATCH /departments/:id",
      "/departments/:id/supervisors/:account_id",
      "/overtime-rules/:effective_on",
      "/shifts/:id/void",
    ],
    never_changes: [
      ([employee.client], "select * from shift where status <> 'pending'"),
      ([supervisor.client, employee.client], "select id, name, role from account"),
      ([supervisor.client, employee.client], "select * from department"),
      ([supervisor.client, employee.client], "select * from wage_rate"),
      ([supervisor.client, employee.client], "select * from closed_week"),
    ],
  }
}

// This finds each route by itself, including any that's added later.
test "each route keeps departments apart, and payroll's routes refuse everyone else" {
  set_time_limit(5m)
  access_test.run(with_server, set_up_department, read_rows: test_db.rows, [
    :shared_reply("GET /departments"),
    :shared("GET /calendar"),
    :untested("PUT /calendar"),  // It's fixed once a shift is approved, so policy.tests tests it.
    :shared("GET /overtime-rules"),
    :shared("GET /closed-weeks"),
    :shared_input("POST /shifts", "department_id"),  // Anyone may work for any department.
  ])
}
