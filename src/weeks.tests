fn calendar_of(time_zone: Str, first_weekday: Weekday = :monday) -> Calendar {
  Calendar.of(time_zone, first_weekday) else panic("that's a time zone")
}

fn date(text: Str) -> Date { Date.parse(text) else panic("that's a date") }
fn moment(text: Str) -> Moment { time.parse(text) else panic("that's a time") }

// Returns the dates and minutes that a shift has in a week.
fn cut(week: Week, start: Str, end: Str) -> List<Text> {
  span = Span {
    shift_id: 1,
    department_id: 1,
    is_approved: true,
    start: minute_of(moment(start)),
    end: minute_of(moment(end)),
  }

  week.stints_of(span).map(stint => "{week.date(stint.day)} {stint.minutes}")
}

expect Calendar.of("Mars/Olympus", :monday) is none

test "a week starts on the chosen weekday" {
  wednesday = date("2027-03-03")
  expect calendar_of("UTC", :monday).week_of(wednesday).first_day == date("2027-03-01")
  expect calendar_of("UTC", :sunday).week_of(wednesday).first_day == date("2027-02-28")
  expect calendar_of("UTC", :wednesday).week_of(wednesday).first_day == wednesday
  expect calendar_of("UTC", :thursday).week_of(wednesday).first_day == date("2027-02-25")
}

test "a night shift is cut at local midnight, and at the end of the week" {
  calendar = calendar_of("America/New_York")
  (first, second) = (calendar.week_of(date("2027-02-01")), calendar.week_of(date("2027-02-08")))
  expect cut(first, "2027-02-02T03:00:00Z", "2027-02-02T11:00:00Z")
    == ["2027-02-01 120", "2027-02-02 360"]

  (start, end) = ("2027-02-07T22:00:00-05:00", "2027-02-08T06:00:00-05:00")
  expect cut(first, start, end) == ["2027-02-07 120"]
  expect cut(second, start, end) == ["2027-02-08 360"]
}

test "when the clocks change, a day has the minutes that really passed" {
  calendar = calendar_of("America/New_York")
  (spring, fall) = (calendar.week_of(date("2027-03-14")), calendar.week_of(date("2027-11-07")))
  expect cut(spring, "2027-03-14T00:00:00-05:00", "2027-03-15T00:00:00-04:00")
    == ["2027-03-14 1380"]
  expect cut(fall, "2027-11-07T00:00:00-04:00", "2027-11-08T00:00:00-05:00") == ["2027-11-07 1500"]
}

// Samoa skipped 2011-12-30, São Paulo skipped a midnight, and St. John's went back across one.
test "weeks follow one another with no gap, and each moment is in the week of its date" {
  calendar = calendar_of(
    each("Pacific/Apia", "America/Sao_Paulo", "America/St_Johns", "Australia/Lord_Howe"),
    each(Weekday.all),
  )
  year = calendar.weeks_through(date("2010-10-01"), date("2012-01-31"))
  for i in 1..year.size { expect year[i - 1].ends_at() == year[i].starts_at() }
  for week in year {
    for later in [0m, 1m, 30m, 61m] {
      expect calendar.week_of(calendar.date_at(week.starts_at() + later)) == week
    }
  }
}

test "only whole minutes in the accepted years are work times" {
  expect is_work_time(moment("2000-01-01T00:00:00Z"))
    and is_work_time(moment("2999-12-31T23:59:00Z"))
  expect not is_work_time(
    moment(
      each(
        "1999-12-31T23:59:00Z",
        "3000-01-01T00:00:00Z",
        "2027-03-01T09:00:30Z",
        "2027-03-01T09:00:00.001Z",
      )
    )
  )
}
