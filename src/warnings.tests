import ./weeks { Calendar }

fn date(text: Str) -> Date { Date.parse(text) else panic("that's a date") }

fn eight_and_forty() -> Rules {
  Rules {
    effective_on: date("2027-01-04"),
    daily_threshold_minutes: 480,
    weekly_threshold_minutes: 2400,
    daily_multiplier: 1.5,
    weekly_multiplier: 1.5,
    daily_warning_minutes: 60,
    weekly_warning_minutes: 240,
  }
}

// Takes the minutes of each day from Monday the 1st, and how many of those days are approved.
fn warned(
  days: [Int],
  approved: Size,
  today: Str = "2027-02-08",
  rules: Rules = eight_and_forty(),
) -> List<Text> {
  week = (Calendar.of("UTC", :monday) else panic("that's a zone")).week_of(date("2027-02-01"))
  spans = List.filled_by(days.size, day => {
    start = week.midnights[day]
    Span {
      shift_id: day,
      department_id: 1,
      is_approved: day < approved,
      start,
      end: start + days[day],
    }
  })

  for_week(week, spans, rules, date(today)).map(each => {
    "{each.kind} {each.level} {each.approved_minutes} {each.projected_minutes}"
  })
}

test "a week is warned of from the margin on, and pending shifts count" {
  expect warned([480, 480, 480, 480, 239], 4).is_empty()
  expect warned([480, 480, 480, 480, 240], 4) == ["weekly approaching 1920 2160"]
  expect warned([480, 480, 480, 480, 480], 5) == ["weekly approaching 2400 2400"]
  expect warned([480, 480, 480, 480, 480, 1], 5) == ["weekly expected 2400 2401"]
  expect warned([480, 480, 480, 480, 480, 1], 6) == ["weekly reached 2401 2401"]
}

test "long days don't bring the weekly threshold any nearer" {
  expect warned([900, 900, 900], 2)
    == ["daily reached 900 900", "daily reached 900 900", "daily expected 0 900"]
}

test "a day is only approaching its threshold until it's over" {
  expect warned([419], 0, "2027-02-01").is_empty()
  expect warned([420], 0, "2027-02-01") == ["daily approaching 0 420"]
  expect warned([420], 0, "2027-02-02").is_empty()
}

test "a day off is never warned of, nor a threshold that's turned off" {
  wide = Rules { ..eight_and_forty(), daily_warning_minutes: 1440 }
  expect warned([1], 0, "2027-02-01", wide) == ["daily approaching 0 1"]

  off = Rules { ..wide, daily_threshold_minutes: none, weekly_threshold_minutes: none }
  expect warned([1440, 1440], 2, "2027-02-01", off).is_empty()
}
