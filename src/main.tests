// These tests run the real server beside an empty database, on a simulated network and clock. The
// clock starts on Monday 2027-03-01, just after 09:00 UTC.
import json
import keys { FakeKeys }
import server/db { Schema }
import server/scenarios { Reply, TestClient, anonymous, as_user }
import server/test_db

with scenarios

const admin_token: Str = "the admin's token for tests"

// The test database accepts any client, so its password is empty.
with Keys, KeyChecks =
  FakeKeys.with_keys([("DATABASE_URL", "".bytes), ("ADMIN_TOKEN", admin_token.bytes)])

fn with_server(scene: fn()) { test_db.run(main, database.Migrations.steps, scene) }

fn with_token(name: Str, token: Str) -> TestClient {
  as_user(name).with_header("authorization", "Bearer {token}")
}

fn payroll() -> TestClient { with_token("admin", admin_token) }

data Person { id: Int, client: TestClient }

fn hire(name: Str) -> Person {
  body = json.object().text("name", name).text("role", "employee").finish()
  id = payroll().post("/accounts", body).int_at("id")
  token = payroll().post("/accounts/{id}/token", "").text_at("token")
  Person { id, client: with_token(name, token) }
}

fn add_department(name: Str) -> Int {
  payroll().post("/departments", json.object().text("name", name).finish()).int_at("id")
}

fn appoint(person: Person, department_id: Int) {
  expect payroll().put("/departments/{department_id}/supervisors/{person.id}", "").status() == 204
}

fn set_calendar(time_zone: Str = "UTC", week_starts_on: Str = "monday") -> Reply {
  body = json.object().text("time_zone", time_zone).text("week_starts_on", week_starts_on).finish()
  payroll().put("/calendar", body)
}

const eight_and_forty: Str = `{"daily_threshold_minutes":480,"weekly_threshold_minutes":2400}`

fn set_rules(effective_on: Str, body: Str = eight_and_forty) {
  expect payroll().put("/overtime-rules/{effective_on}", body).status() == 204
}

fn set_rate(person: Person, effective_on: Str, hourly_rate: Str) -> Reply {
  payroll().put("/accounts/{person.id}/rates/{effective_on}", "\{\"hourly_rate\":{hourly_rate}}")
}

// ## Accounts and departments

test "only payroll hands out tokens, and a new token ends the last one" {
  with_server(() => {
    ann = hire("ann")
    path = "/accounts/{ann.id}/token"
    expect anonymous().post(path, "").status() == 401
    expect ann.client.post(path, "").status() == 403
    expect payroll().post(path, "").status() == 201
    expect ann.client.post(path, "").status() == 401
  })
}

test "only payroll adds a department, and each has its own name" {
  with_server(() => {
    kitchen = `{"name":"Kitchen"}`
    expect hire("ann").client.post("/departments", kitchen).status() == 403
    expect payroll().post("/departments", kitchen).body == `{"id":1,"name":"Kitchen"}`
    expect payroll().post("/departments", kitchen).text_at("code") == "name_taken"
    expect payroll().post("/departments", `{"name":""}`).status() == 400
  })
}

test "an employee sees only their own account, until their token is revoked" {
  with_server(() => {
    ann = hire("ann")
    expect payroll().get("/accounts").int_at("items.size") == 2
    expect ann.client.get("/accounts").json_at("items")
      == `[{"id":2,"name":"ann","role":"employee"}]`
    expect payroll().delete("/accounts/{ann.id}/token").status() == 204
    expect ann.client.get("/accounts").status() == 401
  })
}

test "payroll appoints and removes a department's supervisors" {
  with_server(() => {
    (sam, kitchen) = (hire("sam"), add_department("Kitchen"))
    path = "/departments/{kitchen}/supervisors/{sam.id}"
    expect sam.client.put(path, "").status() == 403
    expect payroll().put("/departments/99/supervisors/{sam.id}", "").status() == 404
    expect payroll().put("/departments/{kitchen}/supervisors/99", "").status() == 404

    for _ in 0..2 { appoint(sam, kitchen) }
    expect sam.client.get("/departments").json_at("items.0.supervisor_ids") == "[{sam.id}]"
    expect payroll().delete(path).status() == 204
    expect sam.client.get("/departments").json_at("items.0.supervisor_ids") == "[]"
  })
}

// ## Policy

test "payroll sets the calendar" {
  with_server(() => {
    ann = hire("ann")
    expect ann.client.get("/calendar").status() == 404
    expect set_calendar("Mars/Olympus").text_at("field") == "time_zone"
    expect set_calendar().status() == 204
    expect set_calendar("America/Chicago", "sunday").status() == 204

    chosen = ann.client.get("/calendar").body
    expect chosen == `{"time_zone":"America/Chicago","week_starts_on":"sunday"}`
    expect ann.client.put("/calendar", chosen).status() == 403
  })
}

test "payroll sets overtime rules, and replaces those of the same date" {
  with_server(() => {
    ann = hire("ann")
    expect ann.client.put("/overtime-rules/2027-01-04", eight_and_forty).status() == 403
    set_rules("2027-01-04")
    set_rules("2027-01-04", `{"daily_threshold_minutes":null,"weekly_threshold_minutes":2100}`)
    listed = ann.client.get("/overtime-rules")
    expect listed.int_at("items.size") == 1
    expect listed.json_at("items.0.daily_threshold_minutes") == "null"
    expect listed.int_at("items.0.weekly_threshold_minutes") == 2100
    expect listed.json_at("items.0.weekly_multiplier") == "1.50"
  })
}

test "overtime rules that are incomplete or out of range are refused" {
  with_server(() => {
    for body in [
      `{"weekly_threshold_minutes":2400}`,
      `{"daily_threshold_minutes":480}`,
      `{"daily_threshold_minutes":0,"weekly_threshold_minutes":2400}`,
      `{"daily_threshold_minutes":480,"weekly_threshold_minutes":10081}`,
      `{"daily_threshold_minutes":480,"weekly_threshold_minutes":2400,"daily_multiplier":0.99}`,
      `{"daily_threshold_minutes":480,"weekly_threshold_minutes":2400,"daily_multiplier":1.555}`,
    ] {
      expect payroll().put("/overtime-rules/2027-01-04", body).status() == 400
    }

    expect payroll().put("/overtime-rules/1999-12-31", eight_and_forty).status() == 404
  })
}

// ## Wage rates

test "payroll enters rates, which only it and the employee can see" {
  with_server(() => {
    (ann, bo) = (hire("ann"), hire("bo"))
    for rate in ["19", "20.25"] { expect set_rate(ann, "2027-01-04", rate).status() == 204 }
    for rate in ["0", "-1", "20.001", "100000.01"] {
      expect set_rate(ann, "2027-01-04", rate).status() == 400
    }

    path = "/accounts/{ann.id}/rates"
    entered = `[{"employee_id":2,"effective_on":"2027-01-04","hourly_rate":20.25}]`
    expect ann.client.get(path).json_at("items") == entered
    expect payroll().get(path).json_at("items") == entered
    expect bo.client.get(path).status() == 404
    expect ann.client.put("{path}/2027-01-04", `{"hourly_rate":99}`).status() == 403
    expect payroll().put("/accounts/99/rates/2027-01-04", `{"hourly_rate":9}`).status() == 404
  })
}
