const week = Date.parse("2026-02-02") else panic("that's a date")

// Takes the three classes of minutes, and each charge's figures in the order of its fields.
fn entry(minutes: (Int, Int, Int), charged: [(Int, Int, Int, Money, Money)]) -> Entry {
  charges = charged.map(((department_id, used, overtime_minutes, base, premium)) => {
    Charge { department_id, minutes: used, overtime_minutes, base, premium }
  })

  (base, premium) = (charges.sum(charge => charge.base), charges.sum(charge => charge.premium))
  Entry {
    week,
    regular_minutes: minutes.0,
    daily_overtime_minutes: minutes.1,
    weekly_overtime_minutes: minutes.2,
    base,
    premium,
    gross: base + premium,
    charges,
  }
}

fn five_days() -> Entry { entry((2400, 0, 0), [(1, 2400, 0, 800, 0)]) }

test "an adjustment is the week now, less its pay and its earlier adjustments" {
  late = entry((0, 0, 480), [(1, 0, 0, 0, 66.67), (2, 480, 480, 160, 13.33)])
  six_days = entry((2400, 0, 480), [(1, 2400, 0, 800, 66.67), (2, 480, 480, 160, 13.33)])
  expect adjustment(six_days, [five_days()]) == late
  expect adjustment(six_days, [five_days(), late]).is_empty()

  raised = entry((2400, 0, 480), [(1, 2400, 0, 880, 73.33), (2, 480, 480, 176, 14.67)])
  expect adjustment(raised, [five_days(), late])
    == entry((0, 0, 0), [(1, 0, 0, 80, 6.66), (2, 0, 0, 16, 1.34)])
}

test "a week may have had no pay when it was closed, or have none now" {
  expect adjustment(five_days(), []) == five_days()
  expect adjustment(Entry.empty(week), [five_days()])
    == entry((-2400, 0, 0), [(1, -2400, 0, -800, 0)])
  expect adjustment(Entry.empty(week), []).is_empty()
}

test "charges are in the order of their departments, without those that haven't changed" {
  paid = entry((120, 0, 0), [(1, 60, 0, 20, 0), (2, 60, 0, 20, 0)])
  now = entry((120, 0, 0), [(2, 60, 0, 20, 0), (3, 60, 0, 20, 0)])
  moved = adjustment(now, [paid])
  expect moved == entry((0, 0, 0), [(1, -60, 0, -20, 0), (3, 60, 0, 20, 0)])
  expect not moved.is_empty()
}

test "an adjustment that only moves overtime, and no money, isn't empty" {
  paid = entry((60, 60, 0), [(1, 60, 0, 20, 5), (2, 60, 60, 20, 5)])
  other_class = adjustment(entry((60, 0, 60), [(1, 60, 0, 20, 5), (2, 60, 60, 20, 5)]), [paid])
  expect other_class == entry((0, -60, 60), []) and not other_class.is_empty()

  other_department = adjustment(entry((60, 60, 0), [(1, 60, 60, 20, 5), (2, 60, 0, 20, 5)]), [paid])
  expect other_department == entry((0, 0, 0), [(1, 0, 60, 0, 0), (2, 0, -60, 0, 0)])
}
