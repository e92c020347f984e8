// The employer that most scenes are about, at several points in its story.
import ./requests {
  Person, act, add_department, appoint, at, fields_at, hire, must_close, pay, set_calendar,
  set_rate, set_rules, submit,
}

// Sam supervises all three departments. Overtime begins after 8 hours in a day or 40 in a week, and
// weeks start on Monday in UTC.
pub data Hotel { ann: Person, sam: Person, kitchen: Int, bar: Int, desk: Int }

// The rules and Ann's rate both begin on `since`.
pub fn open_hotel(since: Str = "2027-01-04", rate: Str = "30") -> Hotel {
  set_up(hire("ann"), hire("sam"), since, rate)
}

fn set_up(take ann: Person, take sam: Person, since: Str, rate: Str) -> Hotel {
  ids = ["Kitchen", "Bar", "Desk"].map(name => add_department(name))
  for id in ids { appoint(sam, id) }
  expect set_calendar().status() == 204
  set_rules(since)
  expect set_rate(ann, since, rate).status() == 204
  Hotel { ann, sam, kitchen: ids[0], bar: ids[1], desk: ids[2] }
}

// Submits a shift of Ann's, and returns its id.
pub fn Hotel.pending(self, department_id: Int, start: Str, length: Duration) -> Int {
  submit(@ann, department_id, at(start), length).int_at("id")
}

pub fn Hotel.approved(self, department_id: Int, start: Str, length: Duration) -> Int {
  id = @pending(department_id, start, length)
  expect act(@sam.client, "approve", id).status() == 200
  id
}

// Returns the regular, daily and weekly minutes of Ann's week, and her gross pay.
pub fn Hotel.statement(self, week: Str) -> Text {
  fields = ["regular_minutes", "daily_overtime_minutes", "weekly_overtime_minutes", "gross"]
  fields_at(pay(week, @ann.client), "statements.0", fields)
}

// Ann works three days in the kitchen, two at the bar, and then Saturday at the desk.
pub fn Hotel.work_six_days(self) {
  for i, id in [@kitchen, @kitchen, @kitchen, @bar, @bar, @desk] {
    _ = @approved(id, "2027-02-0{i + 1}T09:00", 8h)
  }
}

// ## February 2026, whose weeks have ended and so can be closed

// Ann, Ben and Sam are accounts 2, 3 and 4. Ann and Ben both earn 20.00.
pub fn open_hotel_with_ben() -> (Hotel, Person) {
  (ann, ben, sam) = (hire("ann"), hire("ben"), hire("sam"))
  expect set_rate(ben, "2026-01-05", "20").status() == 204
  (set_up(ann, sam, "2026-01-05", "20"), ben)
}

// Ann earns 20.00, and works in the kitchen from Monday 2 February 2026 to Friday. Those are shifts
// 1 to 5.
pub fn five_days_in_kitchen() -> Hotel {
  hotel = open_hotel("2026-01-05", "20")
  for day in 2..=6 {
    _ = hotel.approved(hotel.kitchen, "2026-02-0{day}T08:00", 8h)
  }

  hotel
}

// The reports that closing that week fixes for good. Accounts 2 and 3 are Ann and Sam.
pub const first_week_reports: List<Str> = [
  "/reports/pay?week=2026-02-02",
  "/reports/pay?week=2026-02-02&employee_id=2",
  "/reports/pay?week=2026-02-02&employee_id=3",
  "/reports/labor-cost?from=2026-02-02&to=2026-02-02",
]

// Ann's five days have been paid, at 800.00. Shift 6 is hers at the bar on the 7th, and is pending.
pub fn paid_with_saturday_pending() -> Hotel {
  hotel = five_days_in_kitchen()
  expect hotel.pending(hotel.bar, "2026-02-07T08:00", 8h) == 6
  must_close("2026-02-02")
  hotel
}

// Saturday is then approved, and Ann works another five days in the kitchen.
pub fn saturday_approved_late() -> Hotel {
  hotel = paid_with_saturday_pending()
  expect act(hotel.sam.client, "approve", 6).status() == 200
  for day in 9..=13 {
    _ = hotel.approved(hotel.kitchen, "2026-02-{day.zero_pad(2)}T08:00", 8h)
  }

  hotel
}
