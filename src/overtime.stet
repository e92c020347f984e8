// An employee's entry in the report of who caused the overtime.
import ./pricing { Money }
import ./timesheets { PaidWeek }

pub data Overtime {
  employee_id: Int,
  name: Text,
  overtime_minutes: Int,
  premium: Money,
  departments: List<Share>,
}

pub data Share { department_id: Int, minutes: Int, overtime_minutes: Int, premium: Money }

pub fn Overtime.of(paid: PaidWeek, name: Str) -> Overtime {
  // It shows the employee's overtime and premium, and each department's own part of them.
  claim result.employee_id == paid.employee_id and result.premium == paid.pay.premium
  claim result.overtime_minutes == pricing.overtime_in(paid.lines)
  claim result.departments.size == paid.pay.charges.size
  claim every i, charge in paid.pay.charges {
    share = result.departments[i]
    (share.department_id, share.minutes, share.overtime_minutes, share.premium)
      == (charge.department_id, charge.minutes, charge.overtime_minutes, charge.premium)
  }

  // The parts add up.
  claim result.departments.sum(share => share.premium.units) == result.premium.units
  claim result.departments.sum(share => share.overtime_minutes) == result.overtime_minutes

  Overtime {
    employee_id: paid.employee_id,
    name,
    overtime_minutes: paid.pay.charges.sum(charge => charge.overtime_minutes),
    premium: paid.pay.premium,
    departments: paid.pay.charges.map(charge => Share {
      department_id: charge.department_id,
      minutes: charge.minutes,
      overtime_minutes: charge.overtime_minutes,
      premium: charge.premium,
    }),
  }
}
