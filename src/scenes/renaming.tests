// What a new name changes, and what it doesn't. departments.tests has which names are free.
import sql
import tasks
import server/scenarios { TestClient, anonymous }
import ./helpers/hotels { Hotel, first_week_reports, five_days_in_kitchen }
import ./helpers/requests {
  act, appoint, fields_at, has_no_statements, hire, labor_cost, must_close, outcome, pay, payroll,
  post_department, rename, shown_to, total_due,
}
import ./helpers/server { with_database_before, with_server }

with scenarios

// Ann works five days in the kitchen, and Saturday 7 February at the bar, as shift 6.
fn six_days_in_two_departments() -> Hotel {
  hotel = five_days_in_kitchen()
  _ = hotel.approved(hotel.bar, "2026-02-07T08:00", 8h)
  hotel
}

// Returns Ann and Sam, and new supervisors of the kitchen and of the bar, who are accounts 4 and 5.
fn everyone_at(hotel: Hotel) -> List<TestClient> {
  (sue, bea) = (hire("sue"), hire("bea"))
  appoint(sue, hotel.kitchen)
  appoint(bea, hotel.bar)
  [hotel.ann.client, hotel.sam.client, sue.client, bea.client]
}

// Each list and report, as payroll and those people see it.
fn everything_shown(people: [TestClient]) -> List<Text> {
  shown_to([payroll()] + people, [
    "/accounts",
    "/accounts/2/rates",
    "/departments",
    "/shifts",
    "/reports/pay?week=2026-02-02",
    "/reports/labor-cost?from=2026-02-02&to=2026-02-09",
    "/reports/overtime?week=2026-02-02",
    "/reports/warnings?week=2026-02-02",
  ])
}

test "a person's new name is in the lists and reports, and nothing else changes" {
  with_server(() => {
    hotel = six_days_in_two_departments()
    people = everyone_at(hotel)
    expected = everything_shown(people).map(shown => shown.replace(`"ann"`, `"Ann Park"`))
    renamed = rename("/accounts/2", " Ann Park ")
    expect renamed.status() == 200
    expect renamed.body == `{"id":2,"name":"Ann Park","role":"employee"}`
    expect everything_shown(people) == expected

    scenarios.kill()
    scenarios.start([])
    expect everything_shown(people) == expected
    expect payroll().get("/accounts").text_at("items.1.name") == "Ann Park"
    expect fields_at(pay("2026-02-02", hotel.ann.client), "statements.0", ["name", "gross"])
      == `"Ann Park" 1040.00`
    for report in ["overtime", "warnings"] {
      reply = payroll().get("/reports/{report}?week=2026-02-02")
      expect reply.text_at("employees.0.name") == "Ann Park"
    }
  })
}

test "only payroll renames, and a request that's refused changes nothing" {
  with_server(() => {
    (people, list) = (everyone_at(six_days_in_two_departments()), each("/accounts", "/departments"))
    before = everything_shown(people)
    for person in people {
      for id in [2, 99] { expect rename("{list}/{id}", "Park", person).status() == 403 }
    }

    expect rename("{list}/2", "Park", anonymous()).status() == 401
    expect rename("{list}/99", "Park").status() == 404
    for name in ["", "   ", "\t\u{a0}\u{3000}", "x".repeat(101)] {
      refused = rename("{list}/2", name)
      expect refused.status() == 400 and refused.text_at("field") == "name"
    }

    for body in [
      `{}`,
      `{"name":null}`,
      `{"name":7}`,
      `{"name":"Ann\u0000Park"}`,
      `{"name":"Ann Park","role":"payroll"}`,
      `{"name":"Ann Park","id":2}`,
    ] {
      expect payroll().patch("{list}/2", body).status() == 400
    }

    expect everything_shown(people) == before
  })
}

test "a new name may have 100 characters, besides the white space at its ends" {
  with_server(() => {
    _ = six_days_in_two_departments()
    path = each("/accounts/2", "/departments/2")
    for name in ["x".repeat(100), "é".repeat(100), "x"] {
      expect rename(path, " {name} ").text_at("name") == name
      expect rename(path, "\u{a0}{name}\n").text_at("name") == name
    }
  })
}

test "a new account keeps the spaces at the ends of its name, until it's renamed" {
  with_server(() => {
    added = payroll().post("/accounts", `{"name":" Cy ","role":"employee"}`)
    expect added.status() == 201 and payroll().get("/accounts").text_at("items.1.name") == " Cy "
    expect rename("/accounts/{added.int_at("id")}", " Cy ").text_at("name") == "Cy"
    expect payroll().get("/accounts").text_at("items.1.name") == "Cy"
  })
}

test "people may share a name, and the admin and someone who has left can be renamed" {
  with_server(() => {
    (hotel, bea) = (six_days_in_two_departments(), hire("bea"))
    appoint(bea, hotel.bar)
    expect payroll().delete("/accounts/{hotel.sam.id}/token").status() == 204
    for id in [bea.id, hotel.sam.id, 1] { expect rename("/accounts/{id}", "ann").status() == 200 }

    accounts = payroll().get("/accounts")
    expect List.filled_by(4, i => fields_at(accounts, "items.{i}", ["id", "name", "role"]))
      == [`1 "ann" "payroll"`, `2 "ann" "employee"`, `3 "ann" "employee"`, `4 "ann" "employee"`]
    expect hotel.sam.client.get("/accounts").status() == 401
    expect pay("2026-02-02", bea.client).json_at("statements") == "[]"
    expect bea.client.get("/accounts/2/rates").status() == 404
  })
}

test "a department's new name is in the list and the labor cost, and nothing else changes" {
  with_server(() => {
    people = everyone_at(six_days_in_two_departments())
    if each(false, true) { must_close("2026-02-02") }
    expected = everything_shown(people).map(shown => shown.replace(`"Bar"`, `"Terrace Bar"`))
    renamed = rename("/departments/2", "Terrace Bar")
    expect renamed.status() == 200 and renamed.body == `{"id":2,"name":"Terrace Bar"}`
    expect everything_shown(people) == expected

    expect payroll().get("/departments").json_at("items.1")
      == `{"id":2,"name":"Terrace Bar","supervisor_ids":[3,5]}`
    cost = labor_cost("2026-02-02", "2026-02-02")
    expect fields_at(cost, "departments.0", ["name", "overall.total"]) == `"Kitchen" 866.67`
    expect fields_at(cost, "departments.1", ["name", "overall.total"]) == `"Terrace Bar" 173.33`
    expect outcome(post_department("Bar")) == "201"
  })
}

// ## The names on closed statements

fn name_on_statement(week: Str, reader: TestClient = payroll()) -> Text {
  pay(week, reader).text_at("statements.0.name")
}

test "a closed week's statement keeps its name, and the rest show the new one" {
  with_server(() => {
    hotel = six_days_in_two_departments()
    must_close("2026-02-02")
    readers = [payroll(), hotel.ann.client]
    before = shown_to(readers, first_week_reports)

    expect rename("/accounts/2", "Ann Park").status() == 200
    expect has_no_statements("2026-02-09")
    for report in ["overtime", "warnings"] {
      reply = payroll().get("/reports/{report}?week=2026-02-02")
      expect reply.text_at("employees.0.name") == "Ann Park"
    }

    // The second week has only an adjustment, and keeps the name that it's closed with.
    expect act(payroll(), "void", 6).status() == 200
    expect name_on_statement("2026-02-09") == "Ann Park"
    must_close("2026-02-09")
    expect rename("/accounts/2", "Ann Kim").status() == 200
    for reader in readers { expect name_on_statement("2026-02-09", reader) == "Ann Park" }
    expect shown_to(readers, first_week_reports) == before
  })
}

test "a renaming that arrives with a closing never changes the closed statement" {
  with_server(() => {
    _ = six_days_in_two_departments()
    (renamed, first_seen) = tasks.all(
      () => rename("/accounts/2", "Ann Park"),
      () => {
        must_close("2026-02-02")
        pay("2026-02-02").body
      },
    )

    expect renamed.status() == 200 and pay("2026-02-02").body == first_seen
    expect name_on_statement("2026-02-02") is "ann" | "Ann Park"
  })
}

// Ann was paid for the first week, and the second has only the adjustment that took it back.
fn with_weeks_closed_before_names_were_recorded(scene: fn()) {
  first: Sql = """
    insert into calendar (time_zone, week_starts_on) values ('UTC', 'monday');
    insert into account (name, role) values ('Ann Lee', 'employee');
    insert into closed_week values ('2026-02-02', now(), 1)
    """
  second: Sql = """
    insert into closed_week values ('2026-02-09', now(), 1);
    insert into recorded_pay
    select week, 2, week + days, jsonb_build_object(
      'week', week, 'regular_minutes', sign * 60, 'daily_overtime_minutes', 0,
      'weekly_overtime_minutes', 0, 'base', sign * 20, 'premium', 0, 'gross', sign * 20,
      'charges', jsonb_build_array(jsonb_build_object(
        'department_id', 1, 'minutes', sign * 60, 'overtime_minutes', 0, 'base', sign * 20,
        'premium', 0))), '[]'
    from (values (date '2026-02-02', 0, 1), ('2026-02-02', 7, -1)) as paid (week, days, sign)
    """
  with_database_before("create table recorded_name", [first, second], scene)
}

test "weeks that were closed before names were recorded keep theirs" {
  with_weeks_closed_before_names_were_recorded(() => {
    expect rename("/accounts/2", "Ann Park").status() == 200
    for (week, due) in [("2026-02-02", "20.00"), ("2026-02-09", "-20.00")] {
      expect name_on_statement(week) == "Ann Lee" and total_due(week) == due
    }
  })
}
