const eight_and_forty = Thresholds { daily: 480, weekly: 2400 }

fn stint_of(day: Day, minutes: Size) -> Stint {
  Stint { shift_id: 1, department_id: 1, day, start: 0, minutes }
}

// Returns the regular, daily and weekly minutes of a week that has one stint a day.
fn totals(days: [Size], thresholds: Thresholds) -> (Int, Int, Int) {
  lines = classify(List.filled_by(days.size, day => stint_of(day, days[day])), thresholds)
  (
    lines.sum(line => line.regular),
    lines.sum(line => line.daily_overtime),
    lines.sum(line => line.weekly_overtime),
  )
}

test "overtime begins with the first minute past a threshold" {
  expect totals([], eight_and_forty) == (0, 0, 0)
  expect totals([480, 480, 480, 480, 480], eight_and_forty) == (2400, 0, 0)
  expect totals([481], eight_and_forty) == (480, 1, 0)
  expect totals([480, 480, 480, 480, 480, 1], eight_and_forty) == (2400, 0, 1)
}

test "daily overtime doesn't count toward the week" {
  expect totals([720, 720, 720, 720], eight_and_forty) == (1920, 960, 0)
  expect totals([600, 600, 600, 600, 600, 600], eight_and_forty) == (2400, 720, 480)
}

test "either threshold can be left out" {
  days: List<Size> = [600, 600, 600, 600, 600, 600]
  expect totals(days, Thresholds { daily: none, weekly: 2400 }) == (2400, 0, 1200)
  expect totals(days, Thresholds { daily: 480, weekly: none }) == (2880, 720, 0)
  expect totals(days, Thresholds { daily: none, weekly: none }) == (3600, 0, 0)
}

type Few = Int where 0 <= it <= 30

test "it agrees with classifying one minute at a time" (
  worked: List<(Day, Few)>,
  daily: Few?,
  weekly: Few?,
) {
  stints = worked.sorted_by(((day, _)) => day).map(((day, minutes)) => stint_of(day, minutes))
  lines = classify(stints, Thresholds { daily, weekly })

  var days_of_minutes = List<Int>(), paid_regular = 0
  for i, stint in stints {
    var expected = Classified { stint, regular: 0, daily_overtime: 0, weekly_overtime: 0 }
    for _ in 0..stint.minutes {
      days_of_minutes.push(stint.day)
      if daily is some(limit) and days_of_minutes.count(day => day == stint.day) > limit {
        expected.daily_overtime += 1
      } else if weekly == some(paid_regular) {
        expected.weekly_overtime += 1
      } else {
        expected.regular += 1
        paid_regular += 1
      }
    }

    expect lines[i] == expected
  }
}
