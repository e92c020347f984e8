// The pay statements of open weeks, and that only approved shifts cost anything.
import server/scenarios
import ./helpers/hotels { open_hotel }
import ./helpers/requests {
  act, add_department, appoint, fields_at, hire, labor_cost, pay, payroll, set_rate, set_rules,
  shown_to,
}
import ./helpers/server { with_server }

with scenarios

test "a statement classifies and prices the week, and charges it to departments" {
  with_server(() => {
    hotel = open_hotel()
    hotel.work_six_days()
    expect hotel.statement("2027-02-07") == "2400 0 480 1560.00"

    report = payroll().get("/reports/pay?week=2027-02-03&employee_id={hotel.ann.id}")
    expect report.text_at("week") == "2027-02-01" and report.text_at("statements.0.name") == "ann"
    expect report.json_at("statements.0.charges.2")
      == `{"department_id":3,"minutes":480,"overtime_minutes":480,"base":240.00,"premium":20.00}`
    expect report.text_at("statements.0.lines.5.date") == "2027-02-06"
    expect report.int_at("statements.0.lines.5.weekly_overtime_minutes") == 480

    for query in ["week=2027-02-01", "week=2027-02-01&employee_id={hotel.ann.id}"] {
      expect hotel.sam.client.get("/reports/pay?{query}").json_at("statements") == "[]"
    }

    expect payroll().get("/reports/pay").body
      == `{"week":"2027-03-01","closed":false,"statements":[]}`
  })
}

test "pending, rejected and voided shifts aren't paid" {
  with_server(() => {
    hotel = open_hotel()
    _ = hotel.approved(hotel.kitchen, "2027-02-01T14:00", 8h)
    _ = hotel.pending(hotel.bar, "2027-02-01T00:00", 2h)
    _ = act(hotel.sam.client, "reject", hotel.pending(hotel.bar, "2027-02-01T02:00", 2h))
    mistake = hotel.approved(hotel.bar, "2027-02-01T04:00", 2h)
    expect hotel.statement("2027-02-01") == "480 120 0 330.00"
    _ = act(payroll(), "void", mistake)
    expect hotel.statement("2027-02-01") == "480 0 0 240.00"
  })
}

test "a shift that isn't approved changes no report of money, whoever reads it" {
  with_server(() => {
    (hotel, sue, spa) = (open_hotel(), hire("sue"), add_department("Spa"))
    appoint(sue, spa)
    hotel.work_six_days()
    readers = [payroll(), hotel.ann.client, hotel.sam.client, sue.client]
    reports_of_money = [
      "/reports/pay?week=2027-02-01",
      "/reports/overtime?week=2027-02-01",
      "/reports/labor-cost?from=2027-02-01&to=2027-02-07",
    ]
    before = shown_to(readers, reports_of_money)

    // Each would make a long day, and Sue's department has nothing else.
    for i, id in [hotel.kitchen, spa] {
      decider = if id == spa { sue.client } else { hotel.sam.client }
      _ = hotel.pending(id, "2027-02-0{i + 1}T00:00", 2h)
      rejected = hotel.pending(id, "2027-02-0{i + 1}T02:00", 2h)
      expect act(decider, "reject", rejected).status() == 200
      voided = hotel.pending(id, "2027-02-0{i + 1}T04:00", 2h)
      expect act(decider, "approve", voided).status() == 200
      expect act(payroll(), "void", voided).status() == 200
    }

    expect shown_to(readers, reports_of_money) == before
  })
}

test "each minute has its own day's rate, and its own week's rules" {
  with_server(() => {
    hotel = open_hotel()
    _ = hotel.approved(hotel.kitchen, "2027-02-06T22:00", 4h)
    _ = hotel.approved(hotel.kitchen, "2027-02-07T16:00", 18h)
    expect set_rate(hotel.ann, "2027-02-07", "40").status() == 204
    set_rules(
      "2027-02-02",
      `{"daily_threshold_minutes":540,"weekly_threshold_minutes":null,"daily_multiplier":2}`,
    )

    // 2 hours at 30, 8 at 40 and 2 at 60, and then 9 hours at 40 and 1 at 80.
    expect hotel.statement("2027-02-01") == "600 120 0 500.00"
    expect hotel.statement("2027-02-08") == "540 60 0 440.00"
  })
}

test "a week's rate is the last one before it, however many are older, later or a colleague's" {
  with_server(() => {
    hotel = open_hotel()
    hotel.work_six_days()
    _ = hotel.approved(hotel.kitchen, "2027-02-07T09:00", 1h)
    for (date, rate) in [("2027-02-08", "99"), ("2027-01-31", "10"), ("2027-01-11", "77")] {
      expect set_rate(hotel.ann, date, rate).status() == 204
    }

    expect set_rate(hotel.sam, "2027-02-01", "55").status() == 204
    expect hotel.statement("2027-02-01") == "2400 0 540 535.00"
    expect set_rate(hotel.ann, "2027-02-01", "20").status() == 204
    expect hotel.statement("2027-02-01") == "2400 0 540 1070.00"
  })
}

test "overtime is priced on the day that was worked last, and not the one that was submitted last" {
  with_server(() => {
    hotel = open_hotel()
    for day in reverse 1..7 {
      _ = hotel.approved(hotel.kitchen, "2027-02-0{day}T09:00", 8h)
    }

    expect set_rate(hotel.ann, "2027-02-06", "40").status() == 204

    // 40 hours at 30, and Saturday's 8 at 60.
    expect hotel.statement("2027-02-01") == "2400 0 480 1680.00"
  })
}

test "the longest shift is paid down to its last minute, in the next week" {
  with_server(() => {
    hotel = open_hotel()
    _ = hotel.approved(hotel.kitchen, "2027-02-01T00:01", 168h)
    expect hotel.statement("2027-02-01") == "2400 6719 960 6959.25"
    expect hotel.statement("2027-02-08") == "1 0 0 0.50"
  })
}

// ## Odd cents

test "every report has gross pay to the nearest cent, and the premium that's left after the base" {
  with_server(() => {
    hotel = open_hotel("2026-01-05", "15.25")
    _ = hotel.approved(hotel.kitchen, "2026-02-02T08:00", 500m)
    one_day = pay("2026-02-02")
    expect fields_at(one_day, "statements.0", ["base", "premium", "gross"]) == "127.08 2.55 129.63"

    _ = hotel.approved(hotel.bar, "2026-02-03T08:00", 240m)
    paid = pay("2026-02-02")
    expect fields_at(paid, "statements.0", ["base", "premium", "gross"]) == "188.08 2.55 190.63"
    expect fields_at(paid, "statements.0.charges.0", ["base", "premium"]) == "127.08 1.72"
    expect fields_at(paid, "statements.0.charges.1", ["base", "premium"]) == "61.00 0.83"

    cost = labor_cost("2026-02-02", "2026-02-02")
    expect fields_at(cost, "overall", ["base", "premium", "total"]) == "188.08 2.55 190.63"
    expect fields_at(cost, "departments.0.overall", ["base", "premium"]) == "127.08 1.72"
    expect fields_at(cost, "departments.1.overall", ["base", "premium"]) == "61.00 0.83"

    overtime = payroll().get("/reports/overtime?week=2026-02-02")
    expect overtime.json_at("employees.0.premium") == "2.55"
    expect fields_at(overtime, "employees.0.departments", ["0.premium", "1.premium"]) == "1.72 0.83"
  })
}

test "no report charges a department for another's odd cent" {
  with_server(() => {
    hotel = open_hotel("2026-01-05", "18.75")
    _ = hotel.approved(hotel.kitchen, "2026-02-02T08:00", 480m)
    _ = hotel.approved(hotel.bar, "2026-02-03T08:00", 61m)
    _ = hotel.approved(hotel.desk, "2026-02-04T08:00", 61m)

    paid = pay("2026-02-02")
    cost = labor_cost("2026-02-02", "2026-02-02")
    expect paid.json_at("statements.0.gross") == "188.13"
    for i, charged in ["150.00", "19.07", "19.06"] {
      expect paid.json_at("statements.0.charges.{i}.base") == charged
      expect cost.json_at("departments.{i}.overall.total") == charged
    }
  })
}
