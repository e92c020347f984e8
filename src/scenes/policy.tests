// Setting the calendar and the overtime rules.
import tasks
import server/scenarios { anonymous }
import ./helpers/hotels { open_hotel }
import ./helpers/requests {
  eight_and_forty, fields_at, has_no_statements, hire, must_close, payroll, remove_rules,
  set_calendar, set_rules, total_due,
}
import ./helpers/server { with_server }

with scenarios

// ## The calendar

test "payroll sets the calendar" {
  with_server(() => {
    ann = hire("ann")
    expect ann.client.get("/calendar").status() == 404
    expect set_calendar("Mars/Olympus").text_at("field") == "time_zone"
    expect set_calendar().status() == 204
    expect set_calendar("America/Chicago", "sunday").status() == 204

    chosen = ann.client.get("/calendar").body
    expect chosen == `{"time_zone":"America/Chicago","week_starts_on":"sunday"}`
    expect ann.client.put("/calendar", chosen).status() == 403
  })
}

// The access test can't try this route, since its set-up approves a shift.
test "nobody but payroll changes the calendar, even while it's free to change" {
  with_server(() => {
    hotel = open_hotel()
    before = payroll().get("/calendar").body
    other = `{"time_zone":"Asia/Tokyo","week_starts_on":"friday"}`
    callers = [anonymous(), hotel.ann.client, hotel.sam.client]
    expect callers.map(client => client.put("/calendar", other).status()) == [401, 403, 403]
    expect payroll().get("/calendar").body == before
    expect hire("clerk", "payroll").client.put("/calendar", other).status() == 204
    expect payroll().get("/calendar").body == other
  })
}

// ## Overtime rules

test "payroll sets overtime rules, and replaces those of the same date" {
  with_server(() => {
    ann = hire("ann")
    expect ann.client.put("/overtime-rules/2027-01-04", eight_and_forty).status() == 403
    set_rules("2027-01-04")
    set_rules("2027-01-04", `{"daily_threshold_minutes":null,"weekly_threshold_minutes":2100}`)
    listed = ann.client.get("/overtime-rules")
    expect listed.int_at("items.size") == 1
    expect listed.json_at("items.0.daily_threshold_minutes") == "null"
    expect listed.int_at("items.0.weekly_threshold_minutes") == 2100
    expect listed.json_at("items.0.weekly_multiplier") == "1.50"
  })
}

test "overtime rules that are incomplete or out of range are refused" {
  with_server(() => {
    for body in [
      `{"weekly_threshold_minutes":2400}`,
      `{"daily_threshold_minutes":480}`,
      `{"daily_threshold_minutes":0,"weekly_threshold_minutes":2400}`,
      `{"daily_threshold_minutes":480,"weekly_threshold_minutes":10081}`,
      `{"daily_threshold_minutes":480,"weekly_threshold_minutes":2400,"daily_multiplier":0.99}`,
      `{"daily_threshold_minutes":480,"weekly_threshold_minutes":2400,"daily_multiplier":1.555}`,
      `{"daily_threshold_minutes":480,"weekly_threshold_minutes":2400,"daily_multiplier":null}`,
      `{"daily_threshold_minutes":480,"weekly_threshold_minutes":2400,"daily_warning_minutes":null}`,
    ] {
      expect payroll().put("/overtime-rules/2027-01-04", body).status() == 400
    }

    expect payroll().put("/overtime-rules/1999-12-31", eight_and_forty).status() == 404
  })
}

// ## Terms that new rules leave out

// Ann has worked from 08:00 to 18:00 on 2 February 2026, at 20.00.
fn double_time_for_a_long_day() {
  hotel = open_hotel("2026-01-05", "20")
  set_rules(
    "2026-01-05",
    `{"daily_threshold_minutes":480,"weekly_threshold_minutes":2400,`
      + `"daily_multiplier":2,"daily_warning_minutes":30}`,
  )
  _ = hotel.approved(hotel.kitchen, "2026-02-02T08:00", 10h)
  expect total_due("2026-02-02") == "240.00"
}

// What new rules may leave out, with its default and another value.
table Term               | usual: Str | other: Str {
  daily_multiplier       | "1.50"     | "2.00"
  weekly_multiplier      | "1.50"     | "1.00"
  daily_warning_minutes  | "60"       | "0"
  weekly_warning_minutes | "240"      | "90"
}

// Each entry's two multipliers and two margins, oldest first.
fn listed_terms() -> List<Text> {
  reply = payroll().get("/overtime-rules")
  names = Term.all.map(term => term.name)
  List.filled_by(reply.int_at("items.size"), i => fields_at(reply, "items.{i}", names))
}

test "new rules with only the thresholds keep double time, even once the older rules are gone" {
  with_server(() => {
    double_time_for_a_long_day()
    set_rules("2026-02-02", `{"daily_threshold_minutes":480,"weekly_threshold_minutes":2250}`)
    expect total_due("2026-02-02") == "240.00" and listed_terms()[1] == "2.00 1.50 30 240"

    expect remove_rules("2026-01-05").status() == 204
    expect total_due("2026-02-02") == "240.00" and listed_terms() == ["2.00 1.50 30 240"]

    set_rules(
      "2026-02-02",
      `{"daily_threshold_minutes":480,"weekly_threshold_minutes":2250,"daily_multiplier":1.5}`,
    )
    expect total_due("2026-02-02") == "220.00" and listed_terms() == ["1.50 1.50 30 240"]
  })
}

test "entering the same thresholds again adjusts nothing, and the earliest rules get the defaults" {
  with_server(() => {
    double_time_for_a_long_day()
    must_close("2026-02-02")
    set_rules("2026-01-05")
    expect has_no_statements("2026-02-09")

    set_rules("2025-12-01")
    expect listed_terms() == ["1.50 1.50 60 240", "2.00 1.50 30 240"]
  })
}

type RulesDay = Int where 4 <= it <= 7
type Sent = left_out | usual | other
type RulesEdit = set(RulesDay, [Sent; 4]) | remove(RulesDay)

test "whatever was entered or removed before, new rules only change the terms that they name" (
  edits: [RulesEdit; 10],
) {
  with_server(() => {
    var entries = Map<Int, List<Text>>()
    for each_edit in edits {
      match each_edit {
        :set(day, sent) => {
          latest = entries.keys().filter(earlier => earlier <= day).max()
          var terms = entries.get(latest else 0) else Term.all.map(term => "{term.usual}")
          var body = `{"daily_threshold_minutes":480,"weekly_threshold_minutes":null`
          for i, term in Term.all {
            if sent[i] == :left_out { continue }
            terms[i] = if sent[i] == :usual { term.usual } else { term.other }
            body.add(",\"{term.name}\":{terms[i]}")
          }

          set_rules("2027-01-0{day}", "{body}}")
          entries[day] = terms
        }
        :remove(day) => {
          _ = remove_rules("2027-01-0{day}")
          _ = entries.swap_remove(day)
        }
      }

      expect listed_terms() == entries.keys().sorted().map(day => entries[day].join(" "))
    }
  })
}

test "clerks who each change one term at once keep one another's" {
  with_server(() => {
    _ = tasks.map(
      Term.all,
      term => set_rules(
        "2027-01-04",
        eight_and_forty.replace("}", ",\"{term.name}\":{term.other}}"),
      ),
    )
    expect listed_terms() == ["2.00 1.00 0 90"]
  })
}
