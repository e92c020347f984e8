// The report of who is near a threshold, or past it.
import server/scenarios
import ./helpers/hotels { open_hotel }
import ./helpers/requests { act, appoint, at, hire, payroll, set_calendar }
import ./helpers/server { with_server }

with scenarios

test "a pending shift is warned of, to the employee, payroll and the supervisors who share them" {
  with_server(() => {
    (hotel, sue, bo) = (open_hotel(), hire("sue"), hire("bo"))
    appoint(sue, hotel.desk)
    _ = hotel.approved(hotel.kitchen, "2027-03-01T00:00", 6h)
    path = "/reports/warnings"
    expect payroll().get(path).json_at("employees") == "[]"

    _ = hotel.pending(hotel.bar, "2027-03-01T12:00", 1h)
    expect payroll().get(path).text_at("employees.0.warnings.0.level") == "approaching"
    expect sue.client.get(path).json_at("employees") == "[]"

    late = hotel.pending(hotel.desk, "2027-03-01T18:00", 2h)
    for client in [hotel.ann.client, sue.client, payroll()] {
      report = client.get(path)
      expect report.text_at("employees.0.name") == "ann"
      expect report.json_at("employees.0.warnings")
        == `[{"kind":"daily","date":"2027-03-01","level":"expected","threshold_minutes":480,`
          + `"approved_minutes":360,"projected_minutes":540}]`
    }

    expect bo.client.get(path).json_at("employees") == "[]"
    _ = act(sue.client, "reject", late)
    expect sue.client.get(path).json_at("employees") == "[]"
    expect payroll().get(path).int_at("employees.0.warnings.0.projected_minutes") == 420
    expect payroll().get("{path}?week=2026-01-01").text_at("code") == "no_overtime_rules"
  })
}

test "a day is over, and a new week begins, at the employer's midnight" {
  with_server(() => {
    hotel = open_hotel()
    expect set_calendar("America/Chicago").status() == 204
    _ = hotel.pending(hotel.bar, "2027-03-06T15:00", 450m)
    _ = hotel.pending(hotel.bar, "2027-03-07T15:00", 450m)

    // Midnight in Chicago is 06:00 in UTC.
    scenarios.move_clock(at("2027-03-07T05:59") - Clock.now())
    expect hotel.ann.client.get("/reports/warnings").int_at("employees.0.warnings.size") == 2
    scenarios.move_clock(1m)
    report = hotel.ann.client.get("/reports/warnings")
    expect report.int_at("employees.0.warnings.size") == 1
    expect report.text_at("employees.0.warnings.0.date") == "2027-03-07"

    for (now, week) in [("2027-03-08T05:59", "2027-03-01"), ("2027-03-08T06:00", "2027-03-08")] {
      scenarios.move_clock(at(now) - Clock.now())
      for name in ["pay", "overtime", "warnings"] {
        expect hotel.ann.client.get("/reports/{name}").text_at("week") == week
      }
    }
  })
}
