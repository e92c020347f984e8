// The tables, and whose their rows are. database.stet has their columns.
part of access

pub type Accounts {}

Accounts is tables.OfMember {
  name = "account"
  member_column = "id"
}

// This allows an `Id<Accounts>`, which a change needs if it replies with a row's text.
pub Accounts is row_ids.Table {
  Key = Int
  fn column() -> row_ids.Column { Accounts.whole().ids_in("id") }
}

pub type Departments {}
pub data Department is Json, Row { id: Id<Departments>, name: Text }

Departments is tables.Unowned {
  name = "department"
  Public = Department
}

pub Departments is row_ids.Table {
  Key = Int
  fn column() -> row_ids.Column { Departments.whole().ids_in("id") }
}

pub type Supervisors {}
Supervisors is tables.Shared { name = "supervisor" }

pub type Calendars {}
Calendars is tables.Shared { name = "calendar" }

pub type OvertimeRules {}
OvertimeRules is tables.Shared { name = "overtime_rules" }

pub type Rates {}

Rates is tables.OfMember {
  name = "wage_rate"
  member_column = "employee_id"
}

pub type Shifts {}

Shifts is tables.Shared {
  name = "shift"
  fixed = ["employee_id", "department_id", "starts_at", "ends_at"]
}

pub type ClosedWeeks {}
ClosedWeeks is tables.Shared { name = "closed_week" }

pub type RecordedPay {}
RecordedPay is tables.Shared { name = "recorded_pay" }

pub type RecordedNames {}
RecordedNames is tables.Shared { name = "recorded_name" }

pub type RecordedCosts {}
RecordedCosts is tables.Shared { name = "recorded_cost" }

pub type ShiftChanges {}
ShiftChanges is tables.Shared { name = "shift_change" }

pub type RatesAtClosing {}
RatesAtClosing is tables.Shared { name = "rate_at_closing" }

pub type RulesAtClosing {}
RulesAtClosing is tables.Shared { name = "rules_at_closing" }
