import ./classify { Day, Stint, Thresholds }

const time_and_a_half = Multipliers { daily: 1.5, weekly: 1.5 }

// Takes each stint as its department, day and minutes.
fn pay_for(
  worked: [(Int, Day, Size)],
  rate: HourlyRate,
  multipliers: Multipliers = time_and_a_half,
) -> Pay {
  stints = worked.map(((department_id, day, minutes)) => {
    Stint { shift_id: 1, department_id, day, start: 0, minutes }
  })

  classified = classify.classify(stints, Thresholds { daily: 480, weekly: 2400 })
  price(classified.map(time => Line { time, rate }), multipliers)
}

fn Pay.bills(self) -> List<Text> {
  @charges.map(charge => "{charge.department_id}: {charge.base} + {charge.premium}")
}

test "the last department of the week doesn't get the whole overtime bill" {
  pay = pay_for([(1, 0, 480), (1, 1, 480), (1, 2, 480), (2, 3, 480), (2, 4, 480), (3, 5, 480)], 30)
  expect pay.gross == 1560
  expect pay.bills() == ["1: 720.00 + 60.00", "2: 480.00 + 40.00", "3: 240.00 + 20.00"]
  expect pay.charges.map(charge => charge.overtime_minutes) == [0, 0, 480]
}

test "each kind of overtime has its own multiplier" {
  pay = pay_for(
    [(1, 0, 540), (1, 1, 480), (1, 2, 480), (1, 3, 480), (1, 4, 480), (1, 5, 120)],
    10,
    Multipliers { daily: 2, weekly: 1.25 },
  )
  expect pay.bills() == ["1: 430.00 + 15.00"]
}

test "the week is rounded once, and half a cent goes to the employee" {
  expect pay_for([(1, 0, 1), (2, 1, 1), (3, 2, 1)], 10).gross == 0.50
  expect pay_for([(1, 0, 1)], 0.30).gross == 0.01
  expect pay_for([(1, 0, 1)], 0.29).gross == 0
}

test "in a tie, an odd cent goes to the lowest id, whoever came first" {
  expect pay_for([(3, 0, 200), (1, 0, 200), (2, 0, 200)], 10).bills()
    == ["1: 33.34 + 3.34", "2: 33.33 + 3.33", "3: 33.33 + 3.33"]
}

test "after a raise, each department pays the rate of the days that it used" {
  stints =
    [0, 1].map(i => Stint { shift_id: i, department_id: i + 1, day: i, start: 0, minutes: 60 })
  times = classify.classify(stints, Thresholds { daily: none, weekly: 60 })
  pay = price(
    [Line { time: times[0], rate: 20 }, Line { time: times[1], rate: 40 }],
    time_and_a_half,
  )
  expect pay.bills() == ["1: 20.00 + 10.00", "2: 40.00 + 10.00"]
}

// The first department's minutes cost exactly 150.00, and the others' 19.0625 each.
test "no odd cent goes to a department whose own minutes cost whole cents" {
  pay = pay_for([(1, 0, 480), (2, 1, 61), (3, 2, 61)], 18.75)
  expect pay.gross == 188.13
  expect pay.bills() == ["1: 150.00 + 0.00", "2: 19.07 + 0.00", "3: 19.06 + 0.00"]
}

// At 0.01 an hour, a minute costs a sixtieth of a cent.
test "a base's odd cents go one each to the largest fractions, however small the department" {
  expect pay_for(
    [(1, 0, 459), (2, 1, 40), (3, 2, 40), (4, 3, 59), (5, 4, 40), (6, 5, 1)],
    0.01,
  ).charges.map(charge => charge.base.units) == [7, 1, 1, 1, 1, 0]
  expect pay_for([(3, 0, 31), (2, 1, 30), (1, 2, 30)], 0.01).charges
      .map(charge => charge.base.units)
    == [1, 0, 1]
}

// The exact amounts are 129.625, 137.8125 and 126.19375.
test "gross pay is the exact pay to the nearest cent, however the base was rounded" {
  expect pay_for([(1, 0, 500)], 15.25).gross == 129.63
  expect pay_for([(1, 0, 510)], 15.75).gross == 137.81

  pay = pay_for([(1, 0, 491)], 15.25)
  expect "{pay.base} + {pay.premium} = {pay.gross}" == "124.80 + 1.39 = 126.19"
}

test "a week with no rest, at the highest rate and multiplier, is priced exactly" {
  worked: List<(Int, Day, Size)> = List.filled_by(7, day => (day, day, 1440))
  pay = pay_for(worked, 100_000, Multipliers { daily: 10, weekly: 10 })
  expect pay.gross == Money.units((40 + 128 * 10) * 100_000 * 100)
}

type FewDepartments = Int where 1 <= it <= 3
type StintMinutes = Int where 1 <= it <= 700
type Worked = List<(FewDepartments, Day, StintMinutes)> where not it.is_empty()

test "no charge depends on the order in which departments were served" (
  worked: Worked,
  rate: HourlyRate,
  multipliers: Multipliers,
) {
  forward: List<(Int, Day, Size)> = worked.map(((id, day, minutes)) => (id, day, minutes))
  expect pay_for(forward, rate, multipliers).bills()
    == pay_for(forward.reversed(), rate, multipliers).bills()
}
