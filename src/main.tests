// The scenes. scenes/helpers/ has what they share.
import sql
import tasks
import time
import server/scenarios { TestClient, anonymous }
import ./scenes/helpers/hotels {
  first_week_reports, five_days_in_kitchen, open_hotel, paid_with_saturday_pending,
  saturday_approved_late,
}
import ./scenes/helpers/requests {
  Person, act, add_department, appoint, at, close, fields_at, has_no_statements, hire, labor_cost,
  must_close, outcome, pay, payroll, remove_rate, remove_rules, set_calendar, set_rate, set_rules,
  shown_to, submit, total_due,
}
import ./scenes/helpers/server { refusal_of, with_database_before, with_server }

with scenarios

// ## Pay statements

test "a statement classifies and prices the week, and charges it to departments" {
  with_server(() => {
    hotel = open_hotel()
    hotel.work_six_days()
    expect hotel.statement("2027-02-07") == "2400 0 480 1560.00"

    report = payroll().get("/reports/pay?week=2027-02-03&employee_id={hotel.ann.id}")
    expect report.text_at("week") == "2027-02-01" and report.text_at("statements.0.name") == "ann"
    expect report.json_at("statements.0.charges.2")
      == `{"department_id":3,"minutes":480,"overtime_minutes":480,"base":240.00,"premium":20.00}`
    expect report.text_at("statements.0.lines.5.date") == "2027-02-06"
    expect report.int_at("statements.0.lines.5.weekly_overtime_minutes") == 480

    for query in ["week=2027-02-01", "week=2027-02-01&employee_id={hotel.ann.id}"] {
      expect hotel.sam.client.get("/reports/pay?{query}").json_at("statements") == "[]"
    }

    expect payroll().get("/reports/pay").body
      == `{"week":"2027-03-01","closed":false,"statements":[]}`
  })
}

test "pending, rejected and voided shifts aren't paid" {
  with_server(() => {
    hotel = open_hotel()
    _ = hotel.approved(hotel.kitchen, "2027-02-01T14:00", 8h)
    _ = hotel.pending(hotel.bar, "2027-02-01T00:00", 2h)
    _ = act(hotel.sam.client, "reject", hotel.pending(hotel.bar, "2027-02-01T02:00", 2h))
    mistake = hotel.approved(hotel.bar, "2027-02-01T04:00", 2h)
    expect hotel.statement("2027-02-01") == "480 120 0 330.00"
    _ = act(payroll(), "void", mistake)
    expect hotel.statement("2027-02-01") == "480 0 0 240.00"
  })
}

test "a shift that isn't approved changes no report of money, whoever reads it" {
  with_server(() => {
    (hotel, sue, spa) = (open_hotel(), hire("sue"), add_department("Spa"))
    appoint(sue, spa)
    hotel.work_six_days()
    readers = [payroll(), hotel.ann.client, hotel.sam.client, sue.client]
    reports_of_money = [
      "/reports/pay?week=2027-02-01",
      "/reports/overtime?week=2027-02-01",
      "/reports/labor-cost?from=2027-02-01&to=2027-02-07",
    ]
    before = shown_to(readers, reports_of_money)

    // Each would make a long day, and Sue's department has nothing else.
    for i, id in [hotel.kitchen, spa] {
      decider = if id == spa { sue.client } else { hotel.sam.client }
      _ = hotel.pending(id, "2027-02-0{i + 1}T00:00", 2h)
      rejected = hotel.pending(id, "2027-02-0{i + 1}T02:00", 2h)
      expect act(decider, "reject", rejected).status() == 200
      voided = hotel.pending(id, "2027-02-0{i + 1}T04:00", 2h)
      expect act(decider, "approve", voided).status() == 200
      expect act(payroll(), "void", voided).status() == 200
    }

    expect shown_to(readers, reports_of_money) == before
  })
}

test "each minute has its own day's rate, and its own week's rules" {
  with_server(() => {
    hotel = open_hotel()
    _ = hotel.approved(hotel.kitchen, "2027-02-06T22:00", 4h)
    _ = hotel.approved(hotel.kitchen, "2027-02-07T16:00", 18h)
    expect set_rate(hotel.ann, "2027-02-07", "40").status() == 204
    set_rules(
      "2027-02-02",
      `{"daily_threshold_minutes":540,"weekly_threshold_minutes":null,"daily_multiplier":2}`,
    )

    // 2 hours at 30, 8 at 40 and 2 at 60, and then 9 hours at 40 and 1 at 80.
    expect hotel.statement("2027-02-01") == "600 120 0 500.00"
    expect hotel.statement("2027-02-08") == "540 60 0 440.00"
  })
}

test "a week's rate is the last one before it, however many are older, later or a colleague's" {
  with_server(() => {
    hotel = open_hotel()
    hotel.work_six_days()
    _ = hotel.approved(hotel.kitchen, "2027-02-07T09:00", 1h)
    for (date, rate) in [("2027-02-08", "99"), ("2027-01-31", "10"), ("2027-01-11", "77")] {
      expect set_rate(hotel.ann, date, rate).status() == 204
    }

    expect set_rate(hotel.sam, "2027-02-01", "55").status() == 204
    expect hotel.statement("2027-02-01") == "2400 0 540 535.00"
    expect set_rate(hotel.ann, "2027-02-01", "20").status() == 204
    expect hotel.statement("2027-02-01") == "2400 0 540 1070.00"
  })
}

test "overtime is priced on the day that was worked last, and not the one that was submitted last" {
  with_server(() => {
    hotel = open_hotel()
    for day in reverse 1..7 {
      _ = hotel.approved(hotel.kitchen, "2027-02-0{day}T09:00", 8h)
    }

    expect set_rate(hotel.ann, "2027-02-06", "40").status() == 204

    // 40 hours at 30, and Saturday's 8 at 60.
    expect hotel.statement("2027-02-01") == "2400 0 480 1680.00"
  })
}

test "the longest shift is paid down to its last minute, in the next week" {
  with_server(() => {
    hotel = open_hotel()
    _ = hotel.approved(hotel.kitchen, "2027-02-01T00:01", 168h)
    expect hotel.statement("2027-02-01") == "2400 6719 960 6959.25"
    expect hotel.statement("2027-02-08") == "1 0 0 0.50"
  })
}

// ## Odd cents

test "every report has gross pay to the nearest cent, and the premium that's left after the base" {
  with_server(() => {
    hotel = open_hotel("2026-01-05", "15.25")
    _ = hotel.approved(hotel.kitchen, "2026-02-02T08:00", 500m)
    one_day = pay("2026-02-02")
    expect fields_at(one_day, "statements.0", ["base", "premium", "gross"]) == "127.08 2.55 129.63"

    _ = hotel.approved(hotel.bar, "2026-02-03T08:00", 240m)
    paid = pay("2026-02-02")
    expect fields_at(paid, "statements.0", ["base", "premium", "gross"]) == "188.08 2.55 190.63"
    expect fields_at(paid, "statements.0.charges.0", ["base", "premium"]) == "127.08 1.72"
    expect fields_at(paid, "statements.0.charges.1", ["base", "premium"]) == "61.00 0.83"

    cost = labor_cost("2026-02-02", "2026-02-02")
    expect fields_at(cost, "overall", ["base", "premium", "total"]) == "188.08 2.55 190.63"
    expect fields_at(cost, "departments.0.overall", ["base", "premium"]) == "127.08 1.72"
    expect fields_at(cost, "departments.1.overall", ["base", "premium"]) == "61.00 0.83"

    overtime = payroll().get("/reports/overtime?week=2026-02-02")
    expect overtime.json_at("employees.0.premium") == "2.55"
    expect fields_at(overtime, "employees.0.departments", ["0.premium", "1.premium"]) == "1.72 0.83"
  })
}

test "no report charges a department for another's odd cent" {
  with_server(() => {
    hotel = open_hotel("2026-01-05", "18.75")
    _ = hotel.approved(hotel.kitchen, "2026-02-02T08:00", 480m)
    _ = hotel.approved(hotel.bar, "2026-02-03T08:00", 61m)
    _ = hotel.approved(hotel.desk, "2026-02-04T08:00", 61m)

    paid = pay("2026-02-02")
    cost = labor_cost("2026-02-02", "2026-02-02")
    expect paid.json_at("statements.0.gross") == "188.13"
    for i, charged in ["150.00", "19.07", "19.06"] {
      expect paid.json_at("statements.0.charges.{i}.base") == charged
      expect cost.json_at("departments.{i}.overall.total") == charged
    }
  })
}

// ## Labor cost

const no_adjustment: Str = `"adjustment":{"minutes":0,"base":0.00,"premium":0.00}}`

test "labor cost has a row for each department and a column for each week" {
  with_server(() => {
    hotel = open_hotel()
    hotel.work_six_days()
    _ = hotel.approved(hotel.bar, "2027-02-15T09:00", 1h)
    _ = hotel.pending(hotel.bar, "2027-02-08T09:00", 1h)

    report = labor_cost("2027-02-03", "2027-02-15")
    expect report.json_at("weeks") == `["2027-02-01","2027-02-08","2027-02-15"]`
    totals = ["departments.0.", "departments.1.", "departments.2.", ""].map(row => {
      ["by_week.0", "by_week.1", "by_week.2", "overall"]
        .map(cell => report.json_at("{row}{cell}.total"))
        .join(" ")
    })

    expect totals == [
      "780.00 0.00 0.00 780.00",
      "520.00 0.00 30.00 550.00",
      "260.00 0.00 0.00 260.00",
      "1560.00 0.00 30.00 1590.00",
    ]
    expect report.json_at("overall")
      == `{"minutes":2940,"base":1470.00,"premium":120.00,"total":1590.00,` + no_adjustment
  })
}

test "a supervisor sees only their department's cost, which counts the hours of the others" {
  with_server(() => {
    (hotel, sue) = (open_hotel(), hire("sue"))
    appoint(sue, hotel.kitchen)
    hotel.work_six_days()

    week = "2027-02-01"
    report = labor_cost(week, week, sue.client)
    expect report.int_at("departments.size") == 1
    expect report.json_at("overall")
      == `{"minutes":1440,"base":720.00,"premium":60.00,"total":780.00,` + no_adjustment
    expect labor_cost(week, week, hotel.ann.client).json_at("departments") == "[]"

    _ = payroll().delete("/departments/{hotel.kitchen}/supervisors/{sue.id}")
    expect labor_cost(week, week, sue.client).json_at("overall.total") == "0.00"
  })
}

test "labor cost covers from a day to a leap year" {
  with_server(() => {
    expect labor_cost("2027-02-01", "2027-02-01").text_at("code") == "no_calendar"
    _ = set_calendar()
    expect labor_cost("2028-01-01", "2028-12-31").int_at("weeks.size") == 53
    for day in ["2000-01-01", "2999-12-31"] {
      expect labor_cost(day, day).int_at("weeks.size") == 1
    }

    for (from, to) in [
      ("2028-01-01", "2029-01-01"),
      ("2027-02-02", "2027-02-01"),
      ("9999-12-31", "9999-12-31"),
    ] {
      expect labor_cost(from, to).status() == 400
    }

    expect payroll().get("/reports/labor-cost?from=2027-02-01").status() == 400
  })
}

// ## Who caused the overtime

test "the overtime report shows each department's part, to those who share the employee" {
  with_server(() => {
    (hotel, sue, spa) = (open_hotel(), hire("sue"), add_department("Spa"))
    appoint(sue, spa)
    hotel.work_six_days()
    _ = hotel.pending(spa, "2027-02-07T09:00", 8h)
    _ = hotel.approved(hotel.bar, "2027-02-08T09:00", 8h)

    path = "/reports/overtime?week=2027-02-01"
    expect payroll().get("/reports/overtime?week=2027-02-08").json_at("employees") == "[]"
    expect sue.client.get(path).json_at("employees") == "[]"

    appoint(sue, hotel.kitchen)
    report = sue.client.get(path)
    expect report.body == payroll().get(path).body
    expect report.int_at("employees.0.overtime_minutes") == 480
    expect report.json_at("employees.0.premium") == "120.00"
    expect [0, 1, 2].map(i => report.json_at("employees.0.departments.{i}")) == [
      `{"department_id":1,"minutes":1440,"overtime_minutes":0,"premium":60.00}`,
      `{"department_id":2,"minutes":960,"overtime_minutes":0,"premium":40.00}`,
      `{"department_id":3,"minutes":480,"overtime_minutes":480,"premium":20.00}`,
    ]
  })
}

// ## Warnings

test "a pending shift is warned of, to the employee, payroll and the supervisors who share them" {
  with_server(() => {
    (hotel, sue, bo) = (open_hotel(), hire("sue"), hire("bo"))
    appoint(sue, hotel.desk)
    _ = hotel.approved(hotel.kitchen, "2027-03-01T00:00", 6h)
    path = "/reports/warnings"
    expect payroll().get(path).json_at("employees") == "[]"

    _ = hotel.pending(hotel.bar, "2027-03-01T12:00", 1h)
    expect payroll().get(path).text_at("employees.0.warnings.0.level") == "approaching"
    expect sue.client.get(path).json_at("employees") == "[]"

    late = hotel.pending(hotel.desk, "2027-03-01T18:00", 2h)
    for client in [hotel.ann.client, sue.client, payroll()] {
      report = client.get(path)
      expect report.text_at("employees.0.name") == "ann"
      expect report.json_at("employees.0.warnings")
        == `[{"kind":"daily","date":"2027-03-01","level":"expected","threshold_minutes":480,`
          + `"approved_minutes":360,"projected_minutes":540}]`
    }

    expect bo.client.get(path).json_at("employees") == "[]"
    _ = act(sue.client, "reject", late)
    expect sue.client.get(path).json_at("employees") == "[]"
    expect payroll().get(path).int_at("employees.0.warnings.0.projected_minutes") == 420
    expect payroll().get("{path}?week=2026-01-01").text_at("code") == "no_overtime_rules"
  })
}

test "a day is over, and a new week begins, at the employer's midnight" {
  with_server(() => {
    hotel = open_hotel()
    expect set_calendar("America/Chicago").status() == 204
    _ = hotel.pending(hotel.bar, "2027-03-06T15:00", 450m)
    _ = hotel.pending(hotel.bar, "2027-03-07T15:00", 450m)

    // Midnight in Chicago is 06:00 in UTC.
    scenarios.move_clock(at("2027-03-07T05:59") - Clock.now())
    expect hotel.ann.client.get("/reports/warnings").int_at("employees.0.warnings.size") == 2
    scenarios.move_clock(1m)
    report = hotel.ann.client.get("/reports/warnings")
    expect report.int_at("employees.0.warnings.size") == 1
    expect report.text_at("employees.0.warnings.0.date") == "2027-03-07"

    for (now, week) in [("2027-03-08T05:59", "2027-03-01"), ("2027-03-08T06:00", "2027-03-08")] {
      scenarios.move_clock(at(now) - Clock.now())
      for name in ["pay", "overtime", "warnings"] {
        expect hotel.ann.client.get("/reports/{name}").text_at("week") == week
      }
    }
  })
}

// ## Queries

// Returns the status, and after it the field if it's 400.
fn answer_to(path: Str, client: TestClient = payroll()) -> Text {
  reply = client.get(path)
  if reply.status() == 400 { "400 {reply.text_at("field")}" } else { "{reply.status()}" }
}

test "a mistyped query is refused by name, and doesn't give another report" {
  with_server(() => {
    hotel = open_hotel()
    for (path, field) in [
      ("/reports/pay?wek=2026-02-02", "wek"),
      ("/reports/pay?week=", "week"),
      ("/reports/pay?week=2026-02-02&employee=2", "employee"),
      ("/reports/pay?employee_id=", "employee_id"),
      ("/reports/overtime?employee_id=2", "employee_id"),
      ("/reports/labor-cost?from=2026-02-02&to=2026-02-08&department_id=1", "department_id"),
      ("/reports/labor-cost?form=2026-02-02&to=2026-02-08", "form"),
      ("/shifts?state=pending", "state"),
      ("/accounts?role=payroll", "role"),
    ] {
      expect answer_to(path) == "400 {field}"
      expect answer_to(path, anonymous()) == "401"
    }

    expect payroll().get("/reports/pay").text_at("week") == "2027-03-01"
    id = hotel.pending(hotel.bar, "2027-02-01T09:00", 8h)
    expect payroll().get("/shifts?status=pending&limit=5&after=").int_at("items.0.id") == id
  })
}

// The names that each report or list takes, as README.md gives them.
fn names_taken_by(pattern: Str) -> List<Text> {
  match pattern {
    "/reports/pay" => ["week", "employee_id"]
    "/reports/labor-cost" => ["from", "to"]
    "/reports/overtime" | "/reports/warnings" => ["week"]
    "/shifts" => ["status", "employee_id", "department_id", "limit", "after"]
    else => ["limit", "after"]
  }
}

// Each has a value that works wherever it's taken.
table QueryName | value: Str {
  week          | "2027-02-01"
  from          | "2027-02-01"
  to            | "2027-02-07"
  status        | "pending"
  employee_id   | "2"
  department_id | "1"
  limit         | "5"
  after         | ""
}

// This finds each route by itself, including any that's added later.
test "every report and list takes its own names, and refuses any other part of a query" {
  with_server(() => {
    hotel = open_hotel()
    reader = if each(true, false) { payroll() } else { hotel.ann.client }
    neither: List<Text> = ["/healthz", "/calendar", "/shifts/:id"]
    routes = scenarios.served_routes()
      .filter(((method, pattern)) => { method == "GET" and not neither.has(pattern) })
    expect routes.size >= 10

    for (_, pattern) in routes {
      path = pattern.replace(":id", "{hotel.ann.id}")
      taken = QueryName.all.filter(each_name => names_taken_by(pattern).has(each_name.name))
      whole = taken.map(known => "{known.name}={known.value}").join("&")
      expect answer_to("{path}?{whole}", reader) == "200"

      for odd in QueryName.all {
        rest = taken.filter(known => known != odd).map(known => "&{known.name}={known.value}")
        (name, others, refused) = (odd.name, rest.join(""), "400 {odd.name}")
        for empty in ["{name}=", "{name}", "%{Int(name[0]).hex(2)}{name[1..]}="] {
          expect answer_to("{path}?{empty}{others}", reader)
            == if odd == :after and taken.has(odd) { "200" } else { refused }
        }

        // It's either one that the route doesn't take, or one that it has already been given.
        value = if odd == :after { "1" } else { odd.value }
        expect answer_to("{path}?{whole}&{name}={value}", reader) == refused
        for misspelled in [name.upper_ascii(), "{name}s", "{name[1..]}"] {
          expect answer_to("{path}?{misspelled}=1{others}", reader) == "400 {misspelled}"
        }
      }

      expect reader.get("{path}?{whole}&=1").status() == 400
    }
  })
}

// ## Closing a week

test "payroll closes a week by any of its dates, and anyone signed in can list those" {
  with_server(() => {
    (hotel, clerk) = (open_hotel(), hire("clerk", "payroll"))
    expect hotel.ann.client.get("/closed-weeks").json_at("items") == "[]"
    callers = [anonymous(), hotel.ann.client, hotel.sam.client]
    expect callers.map(client => close("2026-02-02", client).status()) == [401, 403, 403]
    for body in [`{}`, `{"week":"2026-02-30"}`, `{"week":"1999-12-31"}`] {
      expect payroll().post("/closed-weeks", body).status() == 400
    }

    before = Clock.now()
    (first, second) = (close("2026-02-02"), close("2026-02-15", clerk.client))
    expect first.status() == 201 and second.status() == 201
    expect second.text_at("week") == "2026-02-09" and second.int_at("closed_by") == clerk.id
    expect time.parse(second.text_at("closed_at")) is some(moment)
      and before <= moment <= Clock.now()

    expect hotel.ann.client.get("/closed-weeks").json_at("items") == "[{first.body},{second.body}]"
    next = hotel.ann.client.get("/closed-weeks?limit=1").text_at("next")
    expect hotel.ann.client.get("/closed-weeks?after={next}").json_at("items") == "[{second.body}]"
    expect anonymous().get("/closed-weeks").status() == 401
  })
}

test "a closing is refused with the first code that applies" {
  with_server(() => {
    expect outcome(close("2027-03-01")) == "409 no_calendar"
    expect set_calendar().status() == 204
    for (week, answer) in [
      ("2027-03-01", "409 not_ended"),
      ("2026-02-02", "201"),
      ("2026-02-04", "409 already_closed"),
      ("2026-02-16", "409 out_of_order"),
      ("2026-01-26", "409 out_of_order"),
      ("2027-03-01", "409 not_ended"),
      ("2026-02-15", "201"),
      ("2026-02-02", "409 already_closed"),
      ("2026-02-01", "409 out_of_order"),
    ] {
      expect outcome(close(week)) == answer
    }
  })
}

test "a week can be closed from the employer's midnight, and then the calendar can't change" {
  with_server(() => {
    expect set_calendar("America/Chicago").status() == 204
    scenarios.move_clock(at("2027-03-08T05:59") - Clock.now())
    expect outcome(close("2027-03-01")) == "409 not_ended"
    scenarios.move_clock(1m)
    expect outcome(close("2027-03-01")) == "201"
    expect outcome(set_calendar()) == "409 calendar_in_use"
    expect set_calendar("America/Chicago").status() == 204
  })
}

test "of two first closings at once, just one happens" {
  with_server(() => {
    expect set_calendar().status() == 204
    (other, code) = each(("2026-02-03", "already_closed"), ("2026-02-16", "out_of_order"))
    outcomes = tasks.map_index(2, i => outcome(close(if i == 0 { "2026-02-02" } else { other })))
    expect outcomes.sorted() == ["201", "409 {code}"]
  })
}

test "a closing that arrives with a new calendar goes by the calendar that's kept" {
  with_server(() => {
    expect set_calendar().status() == 204
    first = each(0..2)
    replies = tasks.map_index(2, i => {
      if i == first { close("2026-02-04") } else { set_calendar("UTC", "sunday") }
    })

    expect ["2026-02-01 204", "2026-02-02 409 calendar_in_use"].has(
      "{replies[first].text_at("week")} {outcome(replies[1 - first])}"
    )
  })
}

test "the database itself refuses to reopen a week, or to skip one" {
  with_server(() => {
    expect set_calendar().status() == 204 and close("2026-02-02").status() == 201
    expect refusal_of("delete from closed_week").contains("closed_week_is_kept")
    expect refusal_of("update closed_week set week = week + 7")
      .contains("closed_week_is_not_edited")
    expect refusal_of("insert into closed_week values ('2026-02-16', now(), 1)")
      .contains("weeks_close_in_order")
  })
}

// ## A closed week's record

test "closing a week changes nothing in its reports but `closed`, and nor does anything later" {
  with_server(() => {
    (hotel, sue, bo) = (five_days_in_kitchen(), hire("sue"), hire("bo"))
    appoint(sue, hotel.bar)
    _ = hotel.approved(hotel.bar, "2026-02-07T08:00", 601m)
    late = hotel.pending(hotel.desk, "2026-02-08T08:00", 8h)
    readers = [payroll(), hotel.ann.client, hotel.sam.client, sue.client, bo.client]
    before = shown_to(readers, first_week_reports)
      .map(shown => shown.replace(`"closed":false`, `"closed":true`))

    must_close("2026-02-02")
    expect shown_to(readers, first_week_reports) == before

    expect act(hotel.sam.client, "approve", late).status() == 200
    expect act(payroll(), "void", 1).status() == 200
    expect set_rate(hotel.ann, "2026-02-03", "31").status() == 204
    set_rules("2026-02-02", `{"daily_threshold_minutes":60,"weekly_threshold_minutes":null}`)
    expect shown_to(readers, first_week_reports) == before

    must_close("2026-02-09")
    expect shown_to(readers, first_week_reports) == before
  })
}

test "a database from before weeks could be closed has none closed, and its shifts can be adjusted" {
  old: Sql = """
    insert into calendar (time_zone, week_starts_on) values ('UTC', 'monday');
    insert into overtime_rules values ('2026-01-05', 480, 2400, 1.5, 1.5, 60, 240);
    insert into account (name, role) values ('ann', 'employee');
    insert into wage_rate values (2, '2026-01-05', 20);
    insert into department (name) values ('Kitchen');
    insert into supervisor values (1, 1);
    insert into shift (employee_id, department_id, starts_at, ends_at)
    values (2, 1, '2026-02-02 08:00Z', '2026-02-02 16:00Z');
    update shift set status = 'approved', decided_by = 1
    """
  with_database_before("create table closed_week", [old], () => {
    expect payroll().get("/closed-weeks").json_at("items") == "[]"
    expect pay("2026-02-02").json_at("closed") == "false"
    must_close("2026-02-02")
    expect act(payroll(), "void", 1).status() == 200
    expect total_due("2026-02-02") == "160.00" and total_due("2026-02-09") == "-160.00"
  })
}

test "the database itself refuses to change a closed week's record" {
  with_server(() => {
    _ = five_days_in_kitchen()
    must_close("2026-02-02")
    expect refusal_of("update recorded_pay set employee_id = 3")
      .contains("recorded_pay_is_not_edited")
    expect refusal_of("delete from recorded_pay").contains("recorded_pay_is_kept")
    expect refusal_of("update recorded_cost set department_id = 2")
      .contains("recorded_cost_is_not_edited")
    expect refusal_of("delete from recorded_cost").contains("recorded_cost_is_kept")
    expect refusal_of("update recorded_name set name = 'bo'")
      .contains("recorded_name_is_not_edited")
    expect refusal_of("delete from recorded_name").contains("recorded_name_is_kept")
  })
}

// ## Adjustments

// Each is its week, its three classes of minutes, its base, premium and gross, and then its
// charges.
fn adjustments_of(person: Person, week: Str) -> List<Text> {
  reply = pay(week, person.client)
  List.filled_by(reply.int_at("statements.0.adjustments.size"), i => {
    path = "statements.0.adjustments.{i}"
    minutes = fields_at(reply, path, [
      "regular_minutes", "daily_overtime_minutes", "weekly_overtime_minutes",
    ])
    charges = List.filled_by(reply.int_at("{path}.charges.size"), n => {
      fields_at(reply, "{path}.charges.{n}", [
        "department_id", "minutes", "overtime_minutes", "base", "premium",
      ])
    })

    "{reply.text_at("{path}.week")} {minutes} {fields_at(reply, path, ["base", "premium", "gross"])}: {charges.join(", ")}"
  })
}

test "a late approval leaves the closed week alone, and is paid with the next" {
  with_server(() => {
    hotel = saturday_approved_late()
    closed = pay("2026-02-02")
    expect closed.json_at("closed") == "true"
    expect fields_at(closed, "statements.0", ["gross", "adjustments", "total_due"])
      == "800.00 [] 800.00"
    expect closed.int_at("statements.0.lines.size") == 5

    open = pay("2026-02-09")
    expect open.json_at("closed") == "false"
    expect hotel.statement("2026-02-09") == "2400 0 0 800.00"
      and total_due("2026-02-09") == "1040.00"
    expect open.json_at("statements.0.adjustments")
      == `[{"week":"2026-02-02","regular_minutes":0,"daily_overtime_minutes":0,`
        + `"weekly_overtime_minutes":480,"base":160.00,"premium":80.00,"gross":240.00,"charges":[`
        + `{"department_id":1,"minutes":0,"overtime_minutes":0,"base":0.00,"premium":66.67},`
        + `{"department_id":2,"minutes":480,"overtime_minutes":480,"base":160.00,"premium":13.33}]}]`
    expect payroll().get("/reports/overtime?week=2026-02-02").json_at("employees.0.premium")
      == "80.00"
    expect has_no_statements("2026-02-16")

    // It's recorded with the week that carries it, and isn't paid again.
    must_close("2026-02-09")
    expect pay("2026-02-09").json_at("statements") == open.json_at("statements")
    expect has_no_statements("2026-02-16")
  })
}

test "a voided shift is taken back, and its hours can move to another department" {
  with_server(() => {
    hotel = paid_with_saturday_pending()
    expect act(payroll(), "void", 5).status() == 200
    expect fields_at(pay("2026-02-09"), "statements.0", [
      "name", "regular_minutes", "gross", "charges", "lines", "total_due",
    ]) == `"ann" 0 0.00 [] [] -160.00`
    expect pay("2026-02-09", hotel.sam.client).json_at("statements") == "[]"

    at_bar = hotel.approved(hotel.bar, "2026-02-06T08:00", 8h)
    expect adjustments_of(hotel.ann, "2026-02-09")
      == ["2026-02-02 0 0 0 0.00 0.00 0.00: 1 -480 0 -160.00 0.00, 2 480 0 160.00 0.00"]

    expect act(payroll(), "void", at_bar).status() == 200
    _ = hotel.approved(hotel.kitchen, "2026-02-06T08:00", 8h)
    expect has_no_statements("2026-02-09")
  })
}

test "a shift across the end of a closed week is partly an adjustment" {
  with_server(() => {
    hotel = paid_with_saturday_pending()
    night = hotel.approved(hotel.bar, "2026-02-08T20:00", 8h)
    expect hotel.statement("2026-02-09") == "240 0 0 80.00" and total_due("2026-02-09") == "200.00"
    expect adjustments_of(hotel.ann, "2026-02-09")
      == ["2026-02-02 0 0 240 80.00 40.00 120.00: 1 0 0 0.00 36.36, 2 240 240 80.00 3.64"]

    must_close("2026-02-09")
    expect act(payroll(), "void", night).status() == 200
    expect adjustments_of(hotel.ann, "2026-02-16") == [
      "2026-02-02 0 0 -240 -80.00 -40.00 -120.00: 1 0 0 0.00 -36.36, 2 -240 -240 -80.00 -3.64",
      "2026-02-09 -240 0 0 -80.00 0.00 -80.00: 2 -240 0 -80.00 0.00",
    ]
  })
}

test "time before the first closed week makes no adjustment" {
  with_server(() => {
    hotel = paid_with_saturday_pending()
    must_close("2026-02-09")
    _ = hotel.approved(hotel.kitchen, "2026-01-26T08:00", 8h)
    expect pay("2026-01-26").json_at("closed") == "false" and total_due("2026-01-26") == "160.00"
    expect has_no_statements("2026-02-16")

    _ = hotel.approved(hotel.kitchen, "2026-02-01T23:00", 61m)
    expect total_due("2026-01-26") == "180.00" and total_due("2026-02-16") == "0.50"
  })
}

// Chicago's week of 2 March 2026 is an hour short, and ends at 05:00 UTC.
test "the longest shift can adjust three weeks" {
  with_server(() => {
    hotel = open_hotel("2026-01-05", "60")
    expect set_calendar("America/Chicago").status() == 204
    set_rules("2026-01-05", `{"daily_threshold_minutes":null,"weekly_threshold_minutes":null}`)
    for week in ["2026-02-23", "2026-03-02", "2026-03-09"] { must_close(week) }
    _ = hotel.approved(hotel.kitchen, "2026-03-02T05:59", 168h)
    reply = pay("2026-03-16")
    expect [0, 1, 2].map(i => reply.json_at("statements.0.adjustments.{i}.gross"))
      == ["1.00", "10020.00", "59.00"]
  })
}

test "an approval that arrives together with two closings is paid once" {
  with_server(() => {
    hotel = paid_with_saturday_pending()
    first = each(0..3)
    outcomes = tasks.map_index(3, i => {
      outcome(if i == first { act(hotel.sam.client, "approve", 6) } else { close("2026-02-09") })
    })

    expect outcomes.sorted() == ["200", "201", "409 already_closed"]
    [carrier] = ["2026-02-09", "2026-02-16"].filter(week => not has_no_statements(week))
      else panic("one week carries it")
    expect total_due(carrier) == "240.00"
  })
}

test "a closing whose reply is lost can be retried, and records the week once" {
  with_server(() => {
    _ = saturday_approved_late()
    clerk = payroll().with_header("idempotency-key", "k")
    _ = simulate(only: [:lost_reply], () => close("2026-02-09", clerk))
    expect close("2026-02-09", clerk).status() == 201
    expect total_due("2026-02-09") == "1040.00" and has_no_statements("2026-02-16")
  })
}

test "an adjustment counts in the labor cost of the week that carries it, open or closed" {
  with_server(() => {
    _ = saturday_approved_late()
    report = labor_cost("2026-02-02", "2026-02-16")
    totals = ["by_week.0.total", "by_week.1.total", "by_week.2.total", "overall.total"]
    expect fields_at(report, "departments.0", totals) == "800.00 866.67 0.00 1666.67"
    expect fields_at(report, "departments.1", totals) == "0.00 173.33 0.00 173.33"
    expect report.json_at("by_week.1")
      == `{"minutes":2400,"base":800.00,"premium":0.00,"total":1040.00,`
        + `"adjustment":{"minutes":480,"base":160.00,"premium":80.00}}`
    expect report.json_at("overall.adjustment") == report.json_at("by_week.1.adjustment")

    must_close("2026-02-09")
    expect labor_cost("2026-02-02", "2026-02-16").body == report.body
  })
}

test "a supervisor's labor cost has their own adjustments, even for someone who has left" {
  with_server(() => {
    (hotel, sue, bea) = (paid_with_saturday_pending(), hire("sue"), hire("bea"))
    appoint(sue, hotel.kitchen)
    appoint(bea, hotel.bar)
    readers = [sue.client, bea.client, hotel.ann.client]
    expect act(payroll(), "void", 5).status() == 200
    expect second_week_costs(readers) == ["-160.00", "0.00", "0.00"]

    for id in 1..=4 { expect act(payroll(), "void", id).status() == 200 }
    expect act(bea.client, "approve", 6).status() == 200
    expect second_week_costs(readers) == ["-800.00", "160.00", "0.00"]
    expect pay("2026-02-09", sue.client).json_at("statements") == "[]"

    must_close("2026-02-09")
    expect second_week_costs(readers) == ["-800.00", "160.00", "0.00"]
    expect pay("2026-02-09", sue.client).json_at("statements") == "[]"
  })
}

test "when someone's only shift moves to another department, both supervisors see their part" {
  with_server(() => {
    (hotel, sue, bea) = (open_hotel("2026-01-05", "20"), hire("sue"), hire("bea"))
    appoint(sue, hotel.kitchen)
    appoint(bea, hotel.bar)
    id = hotel.approved(hotel.kitchen, "2026-02-02T08:00", 8h)
    must_close("2026-02-02")
    expect act(payroll(), "void", id).status() == 200
    _ = hotel.approved(hotel.bar, "2026-02-02T08:00", 8h)

    seen = [sue.client, bea.client, hotel.sam.client].map(reader => {
      report = labor_cost("2026-02-09", "2026-02-09", reader)
      fields_at(report, "overall.adjustment", ["minutes", "base"])
    })

    expect seen == ["-480 -160.00", "480 160.00", "0 0.00"]
  })
}

fn second_week_costs(readers: [TestClient]) -> List<Text> {
  readers.map(reader => labor_cost("2026-02-09", "2026-02-09", reader).json_at("overall.total"))
}

// ## Rates and rules that reach back into closed weeks

test "a backdated rate adjusts each closed week, after what was already paid for it" {
  with_server(() => {
    hotel = saturday_approved_late()
    must_close("2026-02-09")
    expect set_rate(hotel.ann, "2026-02-02", "22").status() == 204
    expect total_due("2026-02-09") == "1040.00"
    expect fields_at(pay("2026-02-16"), "statements.0", ["lines", "gross", "total_due"])
      == "[] 0.00 184.00"
    expect adjustments_of(hotel.ann, "2026-02-16") == [
      "2026-02-02 0 0 0 96.00 8.00 104.00: 1 0 0 80.00 6.66, 2 0 0 16.00 1.34",
      "2026-02-09 0 0 0 80.00 0.00 80.00: 1 0 0 80.00 0.00",
    ]

    expect remove_rate(hotel.ann, "2026-02-02").status() == 204
    expect has_no_statements("2026-02-16")
  })
}

test "a rate or rules that are removed after they were paid are taken back" {
  with_server(() => {
    hotel = paid_with_saturday_pending()
    expect set_rate(hotel.ann, "2026-02-06", "25").status() == 204
    set_rules("2026-01-27", `{"daily_threshold_minutes":null,"weekly_threshold_minutes":2340}`)
    must_close("2026-02-09")
    must_close("2026-02-16")
    expect total_due("2026-02-09") == "52.50" and has_no_statements("2026-02-23")

    if each(true, false) {
      expect remove_rate(hotel.ann, "2026-02-06").status() == 204
      expect total_due("2026-02-23") == "-42.50"
    } else {
      expect remove_rules("2026-01-27").status() == 204
      expect total_due("2026-02-23") == "-12.50"
    }
  })
}

test "an adjustment has the odd cent of the whole week, and follows new thresholds" {
  with_server(() => {
    (hotel, ben) = (five_days_in_kitchen(), hire("ben"))
    expect set_rate(ben, "2026-01-05", "15.25").status() == 204
    ids = [2, 3].map(
      day => submit(ben, hotel.kitchen, at("2026-02-0{day}T08:00"), 243m).int_at("id")
    )
    expect act(hotel.sam.client, "approve", ids[0]).status() == 200
    must_close("2026-02-02")
    expect pay("2026-02-02", ben.client).json_at("statements.0.gross") == "61.76"

    expect act(hotel.sam.client, "approve", ids[1]).status() == 200
    his: List<Text> = ["2026-02-02 243 0 0 61.77 0.00 61.77: 1 243 0 61.77 0.00"]
    expect adjustments_of(ben, "2026-02-09") == his

    set_rules("2026-02-02", `{"daily_threshold_minutes":420,"weekly_threshold_minutes":2400}`)
    expect adjustments_of(ben, "2026-02-09") == his
    expect adjustments_of(hotel.ann, "2026-02-09")
      == ["2026-02-02 -300 300 0 0.00 50.00 50.00: 1 0 300 0.00 50.00"]
  })
}

test "a change to any one of the terms of overtime makes an adjustment" {
  with_server(() => {
    hotel = five_days_in_kitchen()
    _ = hotel.approved(hotel.bar, "2026-02-07T08:00", 9h)
    must_close("2026-02-02")
    for (terms, due) in [
      (
        `"daily_threshold_minutes":420,"weekly_threshold_minutes":2400,"daily_multiplier":1.5`,
        "0.00",
      ),
      (`"daily_threshold_minutes":480,"weekly_threshold_minutes":null`, "-80.00"),
      (
        `"daily_threshold_minutes":480,"weekly_threshold_minutes":2400,"daily_multiplier":2`,
        "10.00",
      ),
      (
        `"daily_threshold_minutes":480,"weekly_threshold_minutes":2400,"daily_multiplier":1.5,`
          + `"weekly_multiplier":2`,
        "80.00",
      ),
    ] {
      set_rules("2026-01-05", "\{{terms}}")
      expect total_due("2026-02-09") == due
    }
  })
}

test "a closed week outlasts its shifts, its rate, its rules and a restart" {
  with_server(() => {
    hotel = paid_with_saturday_pending()
    paid = pay("2026-02-02")
    for id in 1..=5 { expect act(payroll(), "void", id).status() == 200 }
    expect remove_rate(hotel.ann, "2026-01-05").status() == 204
    expect remove_rules("2026-01-05").status() == 204
    expect outcome(set_calendar("America/Chicago")) == "409 calendar_in_use"

    scenarios.kill()
    scenarios.start([])
    expect pay("2026-02-02").body == paid.body
    expect fields_at(paid, "statements.0", ["lines.4.hourly_rate", "gross"]) == "20.00 800.00"
    expect total_due("2026-02-09") == "-800.00"
    must_close("2026-02-09")
    expect total_due("2026-02-09") == "-800.00" and has_no_statements("2026-02-16")
  })
}
