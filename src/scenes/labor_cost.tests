// The labor cost of open weeks. adjustments.tests has what it carries for closed ones.
import server/scenarios
import ./helpers/hotels { open_hotel }
import ./helpers/requests { appoint, hire, labor_cost, payroll, set_calendar }
import ./helpers/server { with_server }

with scenarios

const no_adjustment: Str = `"adjustment":{"minutes":0,"base":0.00,"premium":0.00}}`

test "labor cost has a row for each department and a column for each week" {
  with_server(() => {
    hotel = open_hotel()
    hotel.work_six_days()
    _ = hotel.approved(hotel.bar, "2027-02-15T09:00", 1h)
    _ = hotel.pending(hotel.bar, "2027-02-08T09:00", 1h)

    report = labor_cost("2027-02-03", "2027-02-15")
    expect report.json_at("weeks") == `["2027-02-01","2027-02-08","2027-02-15"]`
    totals = ["departments.0.", "departments.1.", "departments.2.", ""].map(row => {
      ["by_week.0", "by_week.1", "by_week.2", "overall"]
        .map(cell => report.json_at("{row}{cell}.total"))
        .join(" ")
    })

    expect totals == [
      "780.00 0.00 0.00 780.00",
      "520.00 0.00 30.00 550.00",
      "260.00 0.00 0.00 260.00",
      "1560.00 0.00 30.00 1590.00",
    ]
    expect report.json_at("overall")
      == `{"minutes":2940,"base":1470.00,"premium":120.00,"total":1590.00,` + no_adjustment
  })
}

test "a supervisor sees only their department's cost, which counts the hours of the others" {
  with_server(() => {
    (hotel, sue) = (open_hotel(), hire("sue"))
    appoint(sue, hotel.kitchen)
    hotel.work_six_days()

    week = "2027-02-01"
    report = labor_cost(week, week, sue.client)
    expect report.int_at("departments.size") == 1
    expect report.json_at("overall")
      == `{"minutes":1440,"base":720.00,"premium":60.00,"total":780.00,` + no_adjustment
    expect labor_cost(week, week, hotel.ann.client).json_at("departments") == "[]"

    _ = payroll().delete("/departments/{hotel.kitchen}/supervisors/{sue.id}")
    expect labor_cost(week, week, sue.client).json_at("overall.total") == "0.00"
  })
}

test "labor cost covers from a day to a leap year" {
  with_server(() => {
    expect labor_cost("2027-02-01", "2027-02-01").text_at("code") == "no_calendar"
    _ = set_calendar()
    expect labor_cost("2028-01-01", "2028-12-31").int_at("weeks.size") == 53
    for day in ["2000-01-01", "2999-12-31"] {
      expect labor_cost(day, day).int_at("weeks.size") == 1
    }

    for (from, to) in [
      ("2028-01-01", "2029-01-01"),
      ("2027-02-02", "2027-02-01"),
      ("9999-12-31", "9999-12-31"),
    ] {
      expect labor_cost(from, to).status() == 400
    }

    expect payroll().get("/reports/labor-cost?from=2027-02-01").status() == 400
  })
}
