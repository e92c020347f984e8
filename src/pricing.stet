// Prices one employee's week, and charges it to the departments that they worked for.
//
// All of a minute's pay at the plain rate is its base. What overtime adds to that is its premium.
import decimal
import json { Json }
import ./classify { Classified }

pub type Money = Decimal(2)
pub type HourlyRate = Money where 0.01 <= it <= 100_000

// What an overtime minute pays, as a multiple of the rate. Time and a half is 1.5.
pub type Factor = Decimal(2)
pub type Multiplier = Factor where 1 <= it <= 10
pub data Multipliers { daily: Multiplier, weekly: Multiplier }

pub data Line { time: Classified, rate: HourlyRate }

// `overtime_minutes` is the overtime that happened to fall in the department's shifts. It has no
// effect on the charge.
pub data Charge is Json {
  department_id: Int,
  minutes: Int,
  overtime_minutes: Int,
  base: Money,
  premium: Money,
}

pub type Pay {
  pub readonly base: Money,
  pub readonly premium: Money,
  pub readonly gross: Money,
  pub readonly charges: List<Charge>,
}
  // The departments' charges add up to gross pay, to the cent.
  claim @gross.units == @base.units + @premium.units
  claim @charges.sum(charge => charge.base.units) == @base.units
  claim @charges.sum(charge => charge.premium.units) == @premium.units

// ## Exact amounts
// A minute's pay is seldom a whole number of cents. So amounts are added up in parts of a cent, and
// are rounded once for the week.

const parts_per_cent = 60 * 100  // A rate is for 60 minutes, and a multiplier is in hundredths.

fn Line.base_parts(self) -> Int { @time.stint.minutes * @rate.units * 100 }

fn Line.premium_parts(self, multipliers: Multipliers) -> Int {
  daily = @time.daily_overtime * (multipliers.daily.units - 100)
  weekly = @time.weekly_overtime * (multipliers.weekly.units - 100)
  (daily + weekly) * @rate.units
}

fn to_nearest_cent(parts: Int) -> Money {
  Money.units((parts + parts_per_cent / 2).floor_div(parts_per_cent))
}

// Rounds amounts in parts to cents that add up to their rounded total. Each is rounded down, and
// the cents that remain go one each to the largest fractions, and in a tie to the earliest.
fn round_together(amounts: [Int]) -> List<Int> {
  claim result.size == amounts.size
  claim -3000 < result.sum() * 6000 - amounts.sum() <= 3000
  claim every i, each in result { (each * 6000 - amounts[i]).abs() < 6000 }

  fractions = amounts.map(parts => parts.floor_mod(parts_per_cent))
  inexact = List.filled_by(amounts.size, i => i).filter(i => fractions[i] > 0)
  largest_first = inexact.sorted_by(i => -fractions[i])

  var cents = amounts.map(parts => parts.floor_div(parts_per_cent))
  odd_cents = to_nearest_cent(amounts.sum()).units - cents.sum()
  spec floors = cents
  for given, at in largest_first[..odd_cents] {
    invariant cents.size == amounts.size and cents.sum() == floors.sum() + given
    invariant every later in given..largest_first.size {
      cents[largest_first[later]] == floors[largest_first[later]]
    }

    cents[at] += 1
  }

  cents
}

// ## The rules, for claims

// In sixtieths of a cent.
pub spec fn exact_base(lines: [Line]) -> Int {
  lines.sum(line => line.time.stint.minutes * line.rate.units)
}

// In 6,000ths of a cent.
spec fn exact_premium(lines: [Line], multipliers: Multipliers) -> Int {
  lines.sum(
    line => line.rate.units * (
      line.time.daily_overtime * (multipliers.daily.units - 100)
        + line.time.weekly_overtime * (multipliers.weekly.units - 100)
    )
  )
}

// In 6,000ths of a cent.
spec fn exact_pay(lines: [Line], multipliers: Multipliers) -> Int {
  100 * exact_base(lines) + exact_premium(lines, multipliers)
}

pub spec fn minutes_in(lines: [Line]) -> Int { lines.sum(line => line.time.stint.minutes) }

pub spec fn overtime_in(lines: [Line]) -> Int {
  lines.sum(line => line.time.daily_overtime + line.time.weekly_overtime)
}

spec fn minutes_for(lines: [Line], department_id: Int) -> Int {
  lines.sum(line => {
    if line.time.stint.department_id == department_id { line.time.stint.minutes } else { 0 }
  })
}

// In sixtieths of a cent.
spec fn exact_base_for(lines: [Line], department_id: Int) -> Int {
  lines.sum(line => {
    stint = line.time.stint
    if stint.department_id == department_id { stint.minutes * line.rate.units } else { 0 }
  })
}

spec fn overtime_for(lines: [Line], department_id: Int) -> Int {
  lines.sum(line => {
    time = line.time
    if time.stint.department_id == department_id {
      time.daily_overtime + time.weekly_overtime
    } else {
      0
    }
  })
}

// ## Charging

data Usage { department_id: Int, minutes: Int = 0, overtime_minutes: Int = 0, base_parts: Int = 0 }

spec fn Usage.is_tally_of(self, lines: [Line]) -> Bool {
  @minutes == minutes_for(lines, @department_id)
    and @overtime_minutes == overtime_for(lines, @department_id)
    and @base_parts == 100 * exact_base_for(lines, @department_id)
}

// The departments are in the order of their ids, so that who gets an odd cent doesn't depend on who
// came first in the week.
fn usage_by_department(lines: [Line]) -> List<Usage> {
  claim result.sum(usage => usage.minutes) == minutes_in(lines)
  claim result.sum(usage => usage.base_parts) == 100 * exact_base(lines)
  claim result.sum(usage => usage.overtime_minutes) == overtime_in(lines)
  claim every usage in result { usage.is_tally_of(lines) }
  claim every i in 1..result.size { result[i - 1].department_id < result[i].department_id }

  var usages = Map<Int, Usage>()
  for at, line in lines {
    invariant usages.values().sum(usage => usage.minutes) == minutes_in(lines[..at])
    invariant usages.values().sum(usage => usage.base_parts) == 100 * exact_base(lines[..at])
    invariant usages.values().sum(usage => usage.overtime_minutes) == overtime_in(lines[..at])
    invariant every id: Int {
      if usages.get(id) is some(usage) {
        usage.department_id == id and usage.is_tally_of(lines[..at])
      } else {
        minutes_for(lines[..at], id) == 0
          and overtime_for(lines[..at], id) == 0
          and exact_base_for(lines[..at], id) == 0
      }
    }

    department_id = line.time.stint.department_id
    edit usage = usages.get_or_insert(department_id, Usage { department_id })
    usage.minutes += line.time.stint.minutes
    usage.overtime_minutes += line.time.daily_overtime + line.time.weekly_overtime
    usage.base_parts += line.base_parts()
  }

  usages.values().sorted_by(usage => usage.department_id)
}

// Each department pays for its own minutes at the plain rate, and for a share of the premium that
// follows its minutes.
pub fn price(lines: [Line], multipliers: Multipliers) -> Pay {
  require lines.any(line => line.time.stint.minutes > 0)

  // Gross pay and the base are each the exact amount, to the nearest cent.
  claim -3000 < result.gross.units * 6000 - exact_pay(lines, multipliers) <= 3000
  claim -30 < result.base.units * 60 - exact_base(lines) <= 30

  // The premium is less than a cent from what overtime adds, so rounding alone never makes one.
  claim (result.premium.units * 6000 - exact_premium(lines, multipliers)).abs() < 6000

  // Every minute is charged, and each charge has all of its department's minutes.
  claim result.charges.sum(charge => charge.minutes) == minutes_in(lines)
  claim every charge in result.charges {
    charge.minutes == minutes_for(lines, charge.department_id)
  }

  // No department is charged twice.
  claim every i in 1..result.charges.size {
    result.charges[i - 1].department_id < result.charges[i].department_id
  }

  // A charge shows the overtime that fell in its department, and none is left out.
  claim result.charges.sum(charge => charge.overtime_minutes) == overtime_in(lines)
  claim every charge in result.charges {
    charge.overtime_minutes == overtime_for(lines, charge.department_id)
  }

  // A department's base is less than a cent from what its own minutes cost.
  claim every charge in result.charges {
    (charge.base.units * 60 - exact_base_for(lines, charge.department_id)).abs() < 60
  }

  // A department's part of the premium is less than a cent from its share of the minutes.
  claim every charge in result.charges {
    (charge.premium.units * minutes_in(lines) - result.premium.units * charge.minutes).abs()
      < minutes_in(lines)
  }

  // Overtime never lowers anyone's pay, and no department makes money from it.
  claim result.gross >= result.base
  claim every charge in result.charges { charge.base >= 0 and charge.premium >= 0 }

  var base_parts = 0, premium_parts = 0
  for at, line in lines {
    invariant base_parts == 100 * exact_base(lines[..at])
    invariant premium_parts == exact_premium(lines[..at], multipliers) and premium_parts >= 0

    base_parts += line.base_parts()
    premium_parts += line.premium_parts(multipliers)
  }

  (base, gross) = (to_nearest_cent(base_parts), to_nearest_cent(base_parts + premium_parts))
  premium = gross - base
  usages = usage_by_department(lines)
  bases = round_together(usages.map(usage => usage.base_parts))
  premiums = decimal.split_by_weights(premium.units, usages.map(usage => usage.minutes))
    else panic("some department has a minute")

  charges = List.filled_by(usages.size, i => Charge {
    department_id: usages[i].department_id,
    minutes: usages[i].minutes,
    overtime_minutes: usages[i].overtime_minutes,
    base: Money.units(bases[i]),
    premium: Money.units(premiums[i]),
  })

  Pay { base, premium, gross, charges }
}
