// The requests that scenes share, and how their replies are read. Payroll sends each, unless it
// takes another client or person.
import json
import tasks
import time
import server/scenarios { Reply, TestClient, as_user }
import ./server { admin_token }

// ## Callers

pub fn with_token(name: Str, token: Str) -> TestClient {
  as_user(name).with_header("authorization", "Bearer {token}")
}

pub fn payroll() -> TestClient { with_token("admin", admin_token) }

pub data Person { id: Int, client: TestClient }

pub fn hire(name: Str, role: Str = "employee") -> Person {
  body = json.object().text("name", name).text("role", role).finish()
  id = payroll().post("/accounts", body).int_at("id")
  token = payroll().post("/accounts/{id}/token", "").text_at("token")
  Person { id, client: with_token(name, token) }
}

// Makes another call between a request's headers and the end of its body. That takes just a second,
// since the library signs a slower request in again.
pub fn overtaken(client: TestClient, method: Str, path: Str, meanwhile: fn() -> Reply) -> Reply {
  (other, reply) = tasks.all(
    () => {
      scenarios.wait(500ms)
      meanwhile()
    },
    () => client.with_slow_body(1s).call(method, path, `{    }`),
  )
  expect other.status() < 300
  reply
}

// ## Departments and names

pub fn post_department(name: Str) -> Reply {
  payroll().post("/departments", json.object().text("name", name).finish())
}

pub fn add_department(name: Str) -> Int { post_department(name).int_at("id") }

pub fn appoint(person: Person, department_id: Int) {
  expect payroll().put("/departments/{department_id}/supervisors/{person.id}", "").status() == 204
}

pub fn rename(path: Str, name: Str, client: TestClient = payroll()) -> Reply {
  client.patch(path, json.object().text("name", name).finish())
}

// ## The calendar, rules and rates

pub fn set_calendar(time_zone: Str = "UTC", week_starts_on: Str = "monday") -> Reply {
  body = json.object().text("time_zone", time_zone).text("week_starts_on", week_starts_on).finish()
  payroll().put("/calendar", body)
}

pub const eight_and_forty: Str = `{"daily_threshold_minutes":480,"weekly_threshold_minutes":2400}`

pub fn set_rules(effective_on: Str, body: Str = eight_and_forty) {
  expect payroll().put("/overtime-rules/{effective_on}", body).status() == 204
}

pub fn remove_rules(effective_on: Str) -> Reply {
  payroll().delete("/overtime-rules/{effective_on}")
}

pub fn set_rate(person: Person, effective_on: Str, hourly_rate: Str) -> Reply {
  payroll().put("/accounts/{person.id}/rates/{effective_on}", "\{\"hourly_rate\":{hourly_rate}}")
}

pub fn remove_rate(person: Person, effective_on: Str) -> Reply {
  payroll().delete("/accounts/{person.id}/rates/{effective_on}")
}

// ## Shifts

pub fn at(text: Str) -> Moment { time.parse("{text}:00Z") else panic("that's a time") }

pub fn submit(person: Person, department_id: Int, starts_at: Moment, length: Duration) -> Reply {
  body = json.object()
    .int("department_id", department_id)
    .text("starts_at", "{starts_at}")
    .text("ends_at", "{starts_at + length}")
  person.client.post("/shifts", body.finish())
}

pub fn act(client: TestClient, action: Str, shift_id: Int) -> Reply {
  client.post("/shifts/{shift_id}/{action}", "")
}

// ## Closing

pub fn close(week: Str, client: TestClient = payroll()) -> Reply {
  client.post("/closed-weeks", json.object().text("week", week).finish())
}

pub fn must_close(week: Str) { expect outcome(close(week)) == "201" }

// ## Reports

pub fn pay(week: Str, reader: TestClient = payroll()) -> Reply {
  reader.get("/reports/pay?week={week}")
}

pub fn total_due(week: Str) -> Text { pay(week).json_at("statements.0.total_due") }

pub fn has_no_statements(week: Str) -> Bool { pay(week).json_at("statements") == "[]" }

pub fn labor_cost(from: Str, to: Str, reader: TestClient = payroll()) -> Reply {
  reader.get("/reports/labor-cost?from={from}&to={to}")
}

// ## Reading replies

// Returns the status, and after it the code if it's 409.
pub fn outcome(reply: Reply) -> Text {
  if reply.status() == 409 { "409 {reply.text_at("code")}" } else { "{reply.status()}" }
}

// Returns the JSON of some fields of the object at `path`, with spaces between.
pub fn fields_at(reply: Reply, path: Str, fields: [Str]) -> Text {
  fields.map(field => reply.json_at("{path}.{field}")).join(" ")
}

// Returns the status and body that each reader gets from each path, to compare with another time's.
// Someone may be refused a list, but every report has to be answered.
pub fn shown_to(readers: [TestClient], paths: [Str]) -> List<Text> {
  readers.flat_map(reader => paths.map(path => {
    reply = reader.get(path)
    if path.starts_with("/reports/") { expect reply.status() == 200 }
    "{path} {reply.status()} {reply.body}"
  }))
}
