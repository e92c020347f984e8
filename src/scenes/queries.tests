// That no report or list ignores part of its query.
import server/scenarios { TestClient, anonymous }
import ./helpers/hotels { open_hotel, open_hotel_with_ben }
import ./helpers/requests { payroll }
import ./helpers/server { with_server }

with scenarios

// Returns the status, and after it the field if it's 400.
fn answer_to(path: Str, client: TestClient = payroll()) -> Text {
  reply = client.get(path)
  if reply.status() == 400 { "400 {reply.text_at("field")}" } else { "{reply.status()}" }
}

test "a mistyped query is refused by name, and doesn't give another report" {
  with_server(() => {
    hotel = open_hotel()
    for (path, field) in [
      ("/reports/pay?wek=2026-02-02", "wek"),
      ("/reports/pay?week=", "week"),
      ("/reports/pay?week=2026-02-02&employee=2", "employee"),
      ("/reports/pay?employee_id=", "employee_id"),
      ("/reports/overtime?employee_id=2", "employee_id"),
      ("/reports/labor-cost?from=2026-02-02&to=2026-02-08&department_id=1", "department_id"),
      ("/reports/labor-cost?form=2026-02-02&to=2026-02-08", "form"),
      ("/shifts?state=pending", "state"),
      ("/accounts?role=payroll", "role"),
    ] {
      expect answer_to(path) == "400 {field}"
      expect answer_to(path, anonymous()) == "401"
    }

    expect payroll().get("/reports/pay").text_at("week") == "2027-03-01"
    id = hotel.pending(hotel.bar, "2027-02-01T09:00", 8h)
    expect payroll().get("/shifts?status=pending&limit=5&after=").int_at("items.0.id") == id
  })
}

test "the first slip in a query is the one that's named, and other routes ignore a query" {
  with_server(() => {
    (hotel, _) = open_hotel_with_ben()
    _ = hotel.approved(hotel.kitchen, "2026-02-02T08:00", 8h)
    expect answer_to("/reports/pay?week=&wek=1") == "400 week"
    expect answer_to("/reports/pay?wek=1&week=") == "400 wek"
    expect answer_to("/calendar?x=1") == "200" and answer_to("/shifts/1?x=1") == "200"

    added = payroll().post("/departments?name=Spa", `{"name":"Patio"}`)
    expect added.status() == 201 and added.text_at("name") == "Patio"
  })
}

// The names that each report or list takes, as README.md gives them.
fn names_taken_by(pattern: Str) -> List<Text> {
  match pattern {
    "/reports/pay" => ["week", "employee_id"]
    "/reports/labor-cost" => ["from", "to"]
    "/reports/overtime" | "/reports/warnings" => ["week"]
    "/shifts" => ["status", "employee_id", "department_id", "limit", "after"]
    else => ["limit", "after"]
  }
}

// Each has a value that works wherever it's taken.
table QueryName | value: Str {
  week          | "2027-02-01"
  from          | "2027-02-01"
  to            | "2027-02-07"
  status        | "pending"
  employee_id   | "2"
  department_id | "1"
  limit         | "5"
  after         | ""
}

// This finds each route by itself, including any that's added later.
test "every report and list takes its own names, and refuses any other part of a query" {
  with_server(() => {
    hotel = open_hotel()
    reader = if each(true, false) { payroll() } else { hotel.ann.client }
    neither: List<Text> = ["/healthz", "/calendar", "/shifts/:id"]
    routes = scenarios.served_routes()
      .filter(((method, pattern)) => { method == "GET" and not neither.has(pattern) })
    expect routes.size >= 10

    for (_, pattern) in routes {
      path = pattern.replace(":id", "{hotel.ann.id}")
      taken = QueryName.all.filter(each_name => names_taken_by(pattern).has(each_name.name))
      whole = taken.map(known => "{known.name}={known.value}").join("&")
      expect answer_to("{path}?{whole}", reader) == "200"

      for odd in QueryName.all {
        rest = taken.filter(known => known != odd).map(known => "&{known.name}={known.value}")
        (name, others, refused) = (odd.name, rest.join(""), "400 {odd.name}")
        for empty in ["{name}=", "{name}", "%{Int(name[0]).hex(2)}{name[1..]}="] {
          expect answer_to("{path}?{empty}{others}", reader)
            == if odd == :after and taken.has(odd) { "200" } else { refused }
        }

        // It's either one that the route doesn't take, or one that it has already been given.
        value = if odd == :after { "1" } else { odd.value }
        expect answer_to("{path}?{whole}&{name}={value}", reader) == refused
        for misspelled in [name.upper_ascii(), "{name}s", "{name[1..]}"] {
          expect answer_to("{path}?{misspelled}=1{others}", reader) == "400 {misspelled}"
        }
      }

      expect reader.get("{path}?{whole}&=1").status() == 400
    }
  })
}
