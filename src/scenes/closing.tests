// When a week can be closed, and that its record never changes.
import sql
import tasks
import time
import server/scenarios { anonymous }
import ./helpers/hotels {
  first_week_reports, five_days_in_kitchen, open_hotel, open_hotel_with_ben,
  paid_with_saturday_pending, saturday_approved_late,
}
import ./helpers/requests {
  act, appoint, at, close, fields_at, has_no_statements, hire, must_close, outcome, pay, payroll,
  remove_rate, remove_rules, set_calendar, set_rate, set_rules, shown_to, total_due,
}
import ./helpers/server { refusal_of, with_database_before, with_server }

with scenarios

test "payroll closes a week by any of its dates, and anyone signed in can list those" {
  with_server(() => {
    (hotel, clerk) = (open_hotel(), hire("clerk", "payroll"))
    expect hotel.ann.client.get("/closed-weeks").json_at("items") == "[]"
    callers = [anonymous(), hotel.ann.client, hotel.sam.client]
    expect callers.map(client => close("2026-02-02", client).status()) == [401, 403, 403]
    for body in [`{}`, `{"week":"2026-02-30"}`, `{"week":"1999-12-31"}`] {
      expect payroll().post("/closed-weeks", body).status() == 400
    }

    before = Clock.now()
    (first, second) = (close("2026-02-02"), close("2026-02-15", clerk.client))
    expect first.status() == 201 and second.status() == 201
    expect second.text_at("week") == "2026-02-09" and second.int_at("closed_by") == clerk.id
    expect time.parse(second.text_at("closed_at")) is some(moment)
      and before <= moment <= Clock.now()

    expect hotel.ann.client.get("/closed-weeks").json_at("items") == "[{first.body},{second.body}]"
    next = hotel.ann.client.get("/closed-weeks?limit=1").text_at("next")
    expect hotel.ann.client.get("/closed-weeks?after={next}").json_at("items") == "[{second.body}]"
    expect anonymous().get("/closed-weeks").status() == 401
  })
}

test "a closing is refused with the first code that applies" {
  with_server(() => {
    expect outcome(close("2027-03-01")) == "409 no_calendar"
    expect set_calendar().status() == 204
    for (week, answer) in [
      ("2027-03-01", "409 not_ended"),
      ("2026-02-02", "201"),
      ("2026-02-04", "409 already_closed"),
      ("2026-02-16", "409 out_of_order"),
      ("2026-01-26", "409 out_of_order"),
      ("2027-03-01", "409 not_ended"),
      ("2026-02-15", "201"),
      ("2026-02-02", "409 already_closed"),
      ("2026-02-01", "409 out_of_order"),
    ] {
      expect outcome(close(week)) == answer
    }
  })
}

test "a week can be closed from the employer's midnight, and then the calendar can't change" {
  with_server(() => {
    expect set_calendar("America/Chicago").status() == 204
    scenarios.move_clock(at("2027-03-08T05:59") - Clock.now())
    expect outcome(close("2027-03-01")) == "409 not_ended"
    scenarios.move_clock(1m)
    expect outcome(close("2027-03-01")) == "201"
    expect outcome(set_calendar()) == "409 calendar_in_use"
    expect set_calendar("America/Chicago").status() == 204
  })
}

test "of two first closings at once, just one happens" {
  with_server(() => {
    expect set_calendar().status() == 204
    (other, code) = each(("2026-02-03", "already_closed"), ("2026-02-16", "out_of_order"))
    outcomes = tasks.map_index(2, i => outcome(close(if i == 0 { "2026-02-02" } else { other })))
    expect outcomes.sorted() == ["201", "409 {code}"]
  })
}

test "a closing that arrives with a new calendar goes by the calendar that's kept" {
  with_server(() => {
    expect set_calendar().status() == 204
    first = each(0..2)
    replies = tasks.map_index(2, i => {
      if i == first { close("2026-02-04") } else { set_calendar("UTC", "sunday") }
    })

    expect ["2026-02-01 204", "2026-02-02 409 calendar_in_use"].has(
      "{replies[first].text_at("week")} {outcome(replies[1 - first])}"
    )
  })
}

test "the database itself refuses to reopen a week, or to skip one" {
  with_server(() => {
    expect set_calendar().status() == 204 and close("2026-02-02").status() == 201
    expect refusal_of("delete from closed_week").contains("closed_week_is_kept")
    expect refusal_of("update closed_week set week = week + 7")
      .contains("closed_week_is_not_edited")
    expect refusal_of("insert into closed_week values ('2026-02-16', now(), 1)")
      .contains("weeks_close_in_order")
  })
}

test "a closing's key gives the same reply again, and is no use for another week or person" {
  with_server(() => {
    (hotel, _) = open_hotel_with_ben()
    clerk = payroll().with_header("idempotency-key", "k")
    (first, again) = (close("2026-02-02", clerk), close("2026-02-02", clerk))
    expect first.status() == 201 and again.status() == 201 and again.body == first.body
    expect outcome(close("2026-02-09", clerk)) == "409 key_reused"
    expect close("2026-02-02", hotel.ann.client.with_header("idempotency-key", "k")).status() == 403
    expect payroll().get("/closed-weeks").json_at("items") == "[{first.body}]"
  })
}

test "a closing whose reply is lost can be retried, and records the week once" {
  with_server(() => {
    _ = saturday_approved_late()
    clerk = payroll().with_header("idempotency-key", "k")
    _ = simulate(only: [:lost_reply], () => close("2026-02-09", clerk))
    expect close("2026-02-09", clerk).status() == 201
    expect total_due("2026-02-09") == "1040.00" and has_no_statements("2026-02-16")
  })
}

// ## A closed week's record

test "closing a week changes nothing in its reports but `closed`, and nor does anything later" {
  with_server(() => {
    (hotel, sue, bo) = (five_days_in_kitchen(), hire("sue"), hire("bo"))
    appoint(sue, hotel.bar)
    _ = hotel.approved(hotel.bar, "2026-02-07T08:00", 601m)
    late = hotel.pending(hotel.desk, "2026-02-08T08:00", 8h)
    readers = [payroll(), hotel.ann.client, hotel.sam.client, sue.client, bo.client]
    before = shown_to(readers, first_week_reports)
      .map(shown => shown.replace(`"closed":false`, `"closed":true`))

    must_close("2026-02-02")
    expect shown_to(readers, first_week_reports) == before

    expect act(hotel.sam.client, "approve", late).status() == 200
    expect act(payroll(), "void", 1).status() == 200
    expect set_rate(hotel.ann, "2026-02-03", "31").status() == 204
    set_rules("2026-02-02", `{"daily_threshold_minutes":60,"weekly_threshold_minutes":null}`)
    expect shown_to(readers, first_week_reports) == before

    must_close("2026-02-09")
    expect shown_to(readers, first_week_reports) == before
  })
}

test "a database from before weeks could be closed has none closed, and its shifts can be adjusted" {
  old: Sql = """
    insert into calendar (time_zone, week_starts_on) values ('UTC', 'monday');
    insert into overtime_rules values ('2026-01-05', 480, 2400, 1.5, 1.5, 60, 240);
    insert into account (name, role) values ('ann', 'employee');
    insert into wage_rate values (2, '2026-01-05', 20);
    insert into department (name) values ('Kitchen');
    insert into supervisor values (1, 1);
    insert into shift (employee_id, department_id, starts_at, ends_at)
    values (2, 1, '2026-02-02 08:00Z', '2026-02-02 16:00Z');
    update shift set status = 'approved', decided_by = 1
    """
  with_database_before("create table closed_week", [old], () => {
    expect payroll().get("/closed-weeks").json_at("items") == "[]"
    expect pay("2026-02-02").json_at("closed") == "false"
    must_close("2026-02-02")
    expect act(payroll(), "void", 1).status() == 200
    expect total_due("2026-02-02") == "160.00" and total_due("2026-02-09") == "-160.00"
  })
}

test "the database itself refuses to change a closed week's record" {
  with_server(() => {
    _ = five_days_in_kitchen()
    must_close("2026-02-02")
    expect refusal_of("update recorded_pay set employee_id = 3")
      .contains("recorded_pay_is_not_edited")
    expect refusal_of("delete from recorded_pay").contains("recorded_pay_is_kept")
    expect refusal_of("update recorded_cost set department_id = 2")
      .contains("recorded_cost_is_not_edited")
    expect refusal_of("delete from recorded_cost").contains("recorded_cost_is_kept")
    expect refusal_of("update recorded_name set name = 'bo'")
      .contains("recorded_name_is_not_edited")
    expect refusal_of("delete from recorded_name").contains("recorded_name_is_kept")
  })
}

test "a closed week outlasts its shifts, its rate, its rules and a restart" {
  with_server(() => {
    hotel = paid_with_saturday_pending()
    paid = pay("2026-02-02")
    for id in 1..=5 { expect act(payroll(), "void", id).status() == 200 }
    expect remove_rate(hotel.ann, "2026-01-05").status() == 204
    expect remove_rules("2026-01-05").status() == 204
    expect outcome(set_calendar("America/Chicago")) == "409 calendar_in_use"

    scenarios.kill()
    scenarios.start([])
    expect pay("2026-02-02").body == paid.body
    expect fields_at(paid, "statements.0", ["lines.4.hourly_rate", "gross"]) == "20.00 800.00"
    expect total_due("2026-02-09") == "-800.00"
    must_close("2026-02-09")
    expect total_due("2026-02-09") == "-800.00" and has_no_statements("2026-02-16")
  })
}
