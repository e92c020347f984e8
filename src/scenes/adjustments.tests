// What the first open week carries when a closed one changes.
import tasks
import server/scenarios { TestClient }
import ./helpers/hotels {
  five_days_in_kitchen, open_hotel, open_hotel_with_ben, paid_with_saturday_pending,
  saturday_approved_late,
}
import ./helpers/requests {
  Person, act, appoint, at, close, fields_at, has_no_statements, hire, labor_cost, must_close,
  outcome, pay, payroll, remove_rate, remove_rules, set_calendar, set_rate, set_rules, submit,
  total_due,
}
import ./helpers/server { with_server }

with scenarios

// Each is its week, its three classes of minutes, its base, premium and gross, and then its
// charges.
fn adjustments_of(person: Person, week: Str) -> List<Text> {
  reply = pay(week, person.client)
  List.filled_by(reply.int_at("statements.0.adjustments.size"), i => {
    path = "statements.0.adjustments.{i}"
    minutes = fields_at(reply, path, [
      "regular_minutes", "daily_overtime_minutes", "weekly_overtime_minutes",
    ])
    charges = List.filled_by(reply.int_at("{path}.charges.size"), n => {
      fields_at(reply, "{path}.charges.{n}", [
        "department_id", "minutes", "overtime_minutes", "base", "premium",
      ])
    })

    "{reply.text_at("{path}.week")} {minutes} {fields_at(reply, path, ["base", "premium", "gross"])}: {charges.join(", ")}"
  })
}

// ## Late approvals and voids

test "a late approval leaves the closed week alone, and is paid with the next" {
  with_server(() => {
    hotel = saturday_approved_late()
    closed = pay("2026-02-02")
    expect closed.json_at("closed") == "true"
    expect fields_at(closed, "statements.0", ["gross", "adjustments", "total_due"])
      == "800.00 [] 800.00"
    expect closed.int_at("statements.0.lines.size") == 5

    open = pay("2026-02-09")
    expect open.json_at("closed") == "false"
    expect hotel.statement("2026-02-09") == "2400 0 0 800.00"
      and total_due("2026-02-09") == "1040.00"
    expect open.json_at("statements.0.adjustments")
      == `[{"week":"2026-02-02","regular_minutes":0,"daily_overtime_minutes":0,`
        + `"weekly_overtime_minutes":480,"base":160.00,"premium":80.00,"gross":240.00,"charges":[`
        + `{"department_id":1,"minutes":0,"overtime_minutes":0,"base":0.00,"premium":66.67},`
        + `{"department_id":2,"minutes":480,"overtime_minutes":480,"base":160.00,"premium":13.33}]}]`
    expect payroll().get("/reports/overtime?week=2026-02-02").json_at("employees.0.premium")
      == "80.00"
    expect has_no_statements("2026-02-16")

    // It's recorded with the week that carries it, and isn't paid again.
    must_close("2026-02-09")
    expect pay("2026-02-09").json_at("statements") == open.json_at("statements")
    expect has_no_statements("2026-02-16")
  })
}

test "a voided shift is taken back, and its hours can move to another department" {
  with_server(() => {
    hotel = paid_with_saturday_pending()
    expect act(payroll(), "void", 5).status() == 200
    expect fields_at(pay("2026-02-09"), "statements.0", [
      "name", "regular_minutes", "gross", "charges", "lines", "total_due",
    ]) == `"ann" 0 0.00 [] [] -160.00`
    expect pay("2026-02-09", hotel.sam.client).json_at("statements") == "[]"

    at_bar = hotel.approved(hotel.bar, "2026-02-06T08:00", 8h)
    expect adjustments_of(hotel.ann, "2026-02-09")
      == ["2026-02-02 0 0 0 0.00 0.00 0.00: 1 -480 0 -160.00 0.00, 2 480 0 160.00 0.00"]

    expect act(payroll(), "void", at_bar).status() == 200
    _ = hotel.approved(hotel.kitchen, "2026-02-06T08:00", 8h)
    expect has_no_statements("2026-02-09")
  })
}

test "a shift across the end of a closed week is partly an adjustment" {
  with_server(() => {
    hotel = paid_with_saturday_pending()
    night = hotel.approved(hotel.bar, "2026-02-08T20:00", 8h)
    expect hotel.statement("2026-02-09") == "240 0 0 80.00" and total_due("2026-02-09") == "200.00"
    expect adjustments_of(hotel.ann, "2026-02-09")
      == ["2026-02-02 0 0 240 80.00 40.00 120.00: 1 0 0 0.00 36.36, 2 240 240 80.00 3.64"]

    must_close("2026-02-09")
    expect act(payroll(), "void", night).status() == 200
    expect adjustments_of(hotel.ann, "2026-02-16") == [
      "2026-02-02 0 0 -240 -80.00 -40.00 -120.00: 1 0 0 0.00 -36.36, 2 -240 -240 -80.00 -3.64",
      "2026-02-09 -240 0 0 -80.00 0.00 -80.00: 2 -240 0 -80.00 0.00",
    ]
  })
}

test "time before the first closed week makes no adjustment" {
  with_server(() => {
    hotel = paid_with_saturday_pending()
    must_close("2026-02-09")
    _ = hotel.approved(hotel.kitchen, "2026-01-26T08:00", 8h)
    expect pay("2026-01-26").json_at("closed") == "false" and total_due("2026-01-26") == "160.00"
    expect has_no_statements("2026-02-16")

    _ = hotel.approved(hotel.kitchen, "2026-02-01T23:00", 61m)
    expect total_due("2026-01-26") == "180.00" and total_due("2026-02-16") == "0.50"
  })
}

// Chicago's week of 2 March 2026 is an hour short, and ends at 05:00 UTC.
test "the longest shift can adjust three weeks" {
  with_server(() => {
    hotel = open_hotel("2026-01-05", "60")
    expect set_calendar("America/Chicago").status() == 204
    set_rules("2026-01-05", `{"daily_threshold_minutes":null,"weekly_threshold_minutes":null}`)
    for week in ["2026-02-23", "2026-03-02", "2026-03-09"] { must_close(week) }
    _ = hotel.approved(hotel.kitchen, "2026-03-02T05:59", 168h)
    reply = pay("2026-03-16")
    expect [0, 1, 2].map(i => reply.json_at("statements.0.adjustments.{i}.gross"))
      == ["1.00", "10020.00", "59.00"]
  })
}

test "an approval that arrives together with two closings is paid once" {
  with_server(() => {
    hotel = paid_with_saturday_pending()
    first = each(0..3)
    outcomes = tasks.map_index(3, i => {
      outcome(if i == first { act(hotel.sam.client, "approve", 6) } else { close("2026-02-09") })
    })

    expect outcomes.sorted() == ["200", "201", "409 already_closed"]
    [carrier] = ["2026-02-09", "2026-02-16"].filter(week => not has_no_statements(week))
      else panic("one week carries it")
    expect total_due(carrier) == "240.00"
  })
}

test "asking for one employee gives just their statement, with its adjustments, open or closed" {
  with_server(() => {
    (hotel, ben) = open_hotel_with_ben()
    must_close("2026-02-02")
    _ = hotel.approved(hotel.kitchen, "2026-02-02T08:00", 8h)
    his = submit(ben, hotel.kitchen, at("2026-02-02T08:00"), 10h).int_at("id")
    expect act(hotel.sam.client, "approve", his).status() == 200
    _ = hotel.approved(hotel.kitchen, "2026-02-09T08:00", 4h)
    if each(false, true) { must_close("2026-02-09") }

    for (reader, employee_id, expected) in [
      (payroll(), 2, "2 240.00"),
      (hotel.ann.client, 2, "2 240.00"),
      (payroll(), 3, "3 220.00"),
      (ben.client, 3, "3 220.00"),
      (hotel.ann.client, 3, ""),
      (hotel.sam.client, 3, ""),
      (payroll(), 99, ""),
    ] {
      reply = reader.get("/reports/pay?week=2026-02-09&employee_id={employee_id}")
      statements = List.filled_by(reply.int_at("statements.size"), i => {
        fields_at(reply, "statements.{i}", ["employee_id", "total_due"])
      })

      expect statements.join(", ") == expected
    }
  })
}

test "a void clears a closed week's overtime report and warnings, but not its statement" {
  with_server(() => {
    (hotel, _) = open_hotel_with_ben()
    id = hotel.approved(hotel.kitchen, "2026-02-02T08:00", 10h)
    must_close("2026-02-02")
    warned = payroll().get("/reports/warnings?week=2026-02-02")
    expect fields_at(warned, "employees.0", ["employee_id", "warnings.0.level"]) == `2 "reached"`
    overtime = payroll().get("/reports/overtime?week=2026-02-02")
    expect fields_at(overtime, "employees.0", ["employee_id", "premium"]) == "2 20.00"

    expect act(payroll(), "void", id).status() == 200
    for report in ["warnings", "overtime"] {
      for week in ["2026-02-02", "2026-02-09"] {
        expect payroll().get("/reports/{report}?week={week}").json_at("employees") == "[]"
      }
    }

    expect total_due("2026-02-02") == "220.00" and total_due("2026-02-09") == "-220.00"
  })
}

// ## Rates and rules that reach back into closed weeks

test "a backdated rate adjusts each closed week, after what was already paid for it" {
  with_server(() => {
    hotel = saturday_approved_late()
    must_close("2026-02-09")
    expect set_rate(hotel.ann, "2026-02-02", "22").status() == 204
    expect total_due("2026-02-09") == "1040.00"
    expect fields_at(pay("2026-02-16"), "statements.0", ["lines", "gross", "total_due"])
      == "[] 0.00 184.00"
    expect adjustments_of(hotel.ann, "2026-02-16") == [
      "2026-02-02 0 0 0 96.00 8.00 104.00: 1 0 0 80.00 6.66, 2 0 0 16.00 1.34",
      "2026-02-09 0 0 0 80.00 0.00 80.00: 1 0 0 80.00 0.00",
    ]

    expect remove_rate(hotel.ann, "2026-02-02").status() == 204
    expect has_no_statements("2026-02-16")
  })
}

test "a rate or rules that are removed after they were paid are taken back" {
  with_server(() => {
    hotel = paid_with_saturday_pending()
    expect set_rate(hotel.ann, "2026-02-06", "25").status() == 204
    set_rules("2026-01-27", `{"daily_threshold_minutes":null,"weekly_threshold_minutes":2340}`)
    must_close("2026-02-09")
    must_close("2026-02-16")
    expect total_due("2026-02-09") == "52.50" and has_no_statements("2026-02-23")

    if each(true, false) {
      expect remove_rate(hotel.ann, "2026-02-06").status() == 204
      expect total_due("2026-02-23") == "-42.50"
    } else {
      expect remove_rules("2026-01-27").status() == 204
      expect total_due("2026-02-23") == "-12.50"
    }
  })
}

test "an adjustment has the odd cent of the whole week, and follows new thresholds" {
  with_server(() => {
    (hotel, ben) = (five_days_in_kitchen(), hire("ben"))
    expect set_rate(ben, "2026-01-05", "15.25").status() == 204
    ids = [2, 3].map(
      day => submit(ben, hotel.kitchen, at("2026-02-0{day}T08:00"), 243m).int_at("id")
    )
    expect act(hotel.sam.client, "approve", ids[0]).status() == 200
    must_close("2026-02-02")
    expect pay("2026-02-02", ben.client).json_at("statements.0.gross") == "61.76"

    expect act(hotel.sam.client, "approve", ids[1]).status() == 200
    his: List<Text> = ["2026-02-02 243 0 0 61.77 0.00 61.77: 1 243 0 61.77 0.00"]
    expect adjustments_of(ben, "2026-02-09") == his

    set_rules("2026-02-02", `{"daily_threshold_minutes":420,"weekly_threshold_minutes":2400}`)
    expect adjustments_of(ben, "2026-02-09") == his
    expect adjustments_of(hotel.ann, "2026-02-09")
      == ["2026-02-02 -300 300 0 0.00 50.00 50.00: 1 0 300 0.00 50.00"]
  })
}

test "a change to any one of the terms of overtime makes an adjustment" {
  with_server(() => {
    hotel = five_days_in_kitchen()
    _ = hotel.approved(hotel.bar, "2026-02-07T08:00", 9h)
    must_close("2026-02-02")
    for (terms, due) in [
      (
        `"daily_threshold_minutes":420,"weekly_threshold_minutes":2400,"daily_multiplier":1.5`,
        "0.00",
      ),
      (`"daily_threshold_minutes":480,"weekly_threshold_minutes":null`, "-80.00"),
      (
        `"daily_threshold_minutes":480,"weekly_threshold_minutes":2400,"daily_multiplier":2`,
        "10.00",
      ),
      (
        `"daily_threshold_minutes":480,"weekly_threshold_minutes":2400,"daily_multiplier":1.5,`
          + `"weekly_multiplier":2`,
        "80.00",
      ),
    ] {
      set_rules("2026-01-05", "\{{terms}}")
      expect total_due("2026-02-09") == due
    }
  })
}

// ## In the labor cost

fn second_week_costs(readers: [TestClient]) -> List<Text> {
  readers.map(reader => labor_cost("2026-02-09", "2026-02-09", reader).json_at("overall.total"))
}

test "an adjustment counts in the labor cost of the week that carries it, open or closed" {
  with_server(() => {
    _ = saturday_approved_late()
    report = labor_cost("2026-02-02", "2026-02-16")
    totals = ["by_week.0.total", "by_week.1.total", "by_week.2.total", "overall.total"]
    expect fields_at(report, "departments.0", totals) == "800.00 866.67 0.00 1666.67"
    expect fields_at(report, "departments.1", totals) == "0.00 173.33 0.00 173.33"
    expect report.json_at("by_week.1")
      == `{"minutes":2400,"base":800.00,"premium":0.00,"total":1040.00,`
        + `"adjustment":{"minutes":480,"base":160.00,"premium":80.00}}`
    expect report.json_at("overall.adjustment") == report.json_at("by_week.1.adjustment")

    must_close("2026-02-09")
    expect labor_cost("2026-02-02", "2026-02-16").body == report.body
  })
}

test "a supervisor's labor cost has their own adjustments, even for someone who has left" {
  with_server(() => {
    (hotel, sue, bea) = (paid_with_saturday_pending(), hire("sue"), hire("bea"))
    appoint(sue, hotel.kitchen)
    appoint(bea, hotel.bar)
    readers = [sue.client, bea.client, hotel.ann.client]
    expect act(payroll(), "void", 5).status() == 200
    expect second_week_costs(readers) == ["-160.00", "0.00", "0.00"]

    for id in 1..=4 { expect act(payroll(), "void", id).status() == 200 }
    expect act(bea.client, "approve", 6).status() == 200
    expect second_week_costs(readers) == ["-800.00", "160.00", "0.00"]
    expect pay("2026-02-09", sue.client).json_at("statements") == "[]"

    must_close("2026-02-09")
    expect second_week_costs(readers) == ["-800.00", "160.00", "0.00"]
    expect pay("2026-02-09", sue.client).json_at("statements") == "[]"
  })
}

test "when someone's only shift moves to another department, both supervisors see their part" {
  with_server(() => {
    (hotel, sue, bea) = (open_hotel("2026-01-05", "20"), hire("sue"), hire("bea"))
    appoint(sue, hotel.kitchen)
    appoint(bea, hotel.bar)
    id = hotel.approved(hotel.kitchen, "2026-02-02T08:00", 8h)
    must_close("2026-02-02")
    expect act(payroll(), "void", id).status() == 200
    _ = hotel.approved(hotel.bar, "2026-02-02T08:00", 8h)

    seen = [sue.client, bea.client, hotel.sam.client].map(reader => {
      report = labor_cost("2026-02-09", "2026-02-09", reader)
      fields_at(report, "overall.adjustment", ["minutes", "base"])
    })

    expect seen == ["-480 -160.00", "480 160.00", "0 0.00"]
  })
}

test "a department's costs and adjustments go with it to its new supervisor" {
  with_server(() => {
    (hotel, ben) = open_hotel_with_ben()
    _ = hotel.approved(hotel.kitchen, "2026-02-02T08:00", 8h)
    must_close("2026-02-02")
    _ = hotel.approved(hotel.bar, "2026-02-03T08:00", 10h)
    appoint(ben, hotel.kitchen)
    for id in [hotel.kitchen, hotel.desk] {
      expect payroll().delete("/departments/{id}/supervisors/{hotel.sam.id}").status() == 204
    }

    totals = ["0.total", "1.total", "2.total", "3.total"]
    for (reader, department, expected) in [
      (ben.client, "Kitchen", "0.00 160.00 8.89 0.00"),
      (hotel.sam.client, "Bar", "0.00 0.00 211.11 0.00"),
    ] {
      report = labor_cost("2026-01-26", "2026-02-16", reader)
      expect report.int_at("departments.size") == 1 and report.int_at("weeks.size") == 4
      expect report.text_at("departments.0.name") == department
      expect fields_at(report, "by_week", totals) == expected
    }
  })
}
