// The report of who caused the overtime.
import server/scenarios
import ./helpers/hotels { open_hotel }
import ./helpers/requests { add_department, appoint, hire, payroll }
import ./helpers/server { with_server }

with scenarios

test "the overtime report shows each department's part, to those who share the employee" {
  with_server(() => {
    (hotel, sue, spa) = (open_hotel(), hire("sue"), add_department("Spa"))
    appoint(sue, spa)
    hotel.work_six_days()
    _ = hotel.pending(spa, "2027-02-07T09:00", 8h)
    _ = hotel.approved(hotel.bar, "2027-02-08T09:00", 8h)

    path = "/reports/overtime?week=2027-02-01"
    expect payroll().get("/reports/overtime?week=2027-02-08").json_at("employees") == "[]"
    expect sue.client.get(path).json_at("employees") == "[]"

    appoint(sue, hotel.kitchen)
    report = sue.client.get(path)
    expect report.body == payroll().get(path).body
    expect report.int_at("employees.0.overtime_minutes") == 480
    expect report.json_at("employees.0.premium") == "120.00"
    expect [0, 1, 2].map(i => report.json_at("employees.0.departments.{i}")) == [
      `{"department_id":1,"minutes":1440,"overtime_minutes":0,"premium":60.00}`,
      `{"department_id":2,"minutes":960,"overtime_minutes":0,"premium":40.00}`,
      `{"department_id":3,"minutes":480,"overtime_minutes":480,"premium":20.00}`,
    ]
  })
}
