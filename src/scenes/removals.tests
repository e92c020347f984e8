// Removing rates and rules, which mustn't leave an approved minute that can't be priced.
import tasks
import server/scenarios { anonymous }
import ./helpers/hotels { open_hotel }
import ./helpers/requests {
  act, add_department, appoint, hire, outcome, pay, payroll, remove_rate, remove_rules,
  set_calendar, set_rate, set_rules,
}
import ./helpers/server { with_server }

with scenarios

test "payroll removes a rate with the wrong date, and the raise before it then holds" {
  with_server(() => {
    hotel = open_hotel("2026-01-05", "20")
    for person in [hotel.ann, hotel.sam] {
      expect set_rate(person, "2026-06-01", "22").status() == 204
    }

    expect set_rate(hotel.ann, "2026-05-04", "24").status() == 204
    _ = hotel.approved(hotel.kitchen, "2026-06-01T08:00", 8h)
    expect hotel.statement("2026-06-01") == "480 0 0 176.00"

    path = "/accounts/{hotel.ann.id}/rates"
    expect hotel.ann.client.delete("{path}/2026-06-01").status() == 403
    expect remove_rate(hotel.ann, "2026-06-01").status() == 204
    expect hotel.statement("2026-06-01") == "480 0 0 192.00"
    expect payroll().get(path).int_at("items.size") == 2
    expect remove_rate(hotel.ann, "2026-06-01").status() == 404
    expect payroll().get("/accounts/{hotel.sam.id}/rates").int_at("items.size") == 1
  })
}

test "an approved shift's last rate can't be removed, but a pending or voided one's can" {
  with_server(() => {
    hotel = open_hotel("2026-01-05", "20")
    expect set_rate(hotel.ann, "2026-05-04", "24").status() == 204
    approved = hotel.approved(hotel.kitchen, "2026-06-01T08:00", 8h)
    pending = hotel.pending(hotel.kitchen, "2026-06-02T08:00", 8h)
    expect remove_rate(hotel.ann, "2026-01-05").status() == 204
    expect outcome(remove_rate(hotel.ann, "2026-05-04")) == "409 rate_in_use"
    listed = payroll().get("/accounts/{hotel.ann.id}/rates")
    expect listed.text_at("items.0.effective_on") == "2026-05-04"

    expect act(payroll(), "void", approved).status() == 200
    expect remove_rate(hotel.ann, "2026-05-04").status() == 204
    expect outcome(act(hotel.sam.client, "approve", pending)) == "409 no_rate"
  })
}

test "payroll removes overtime rules, and the earlier ones then hold" {
  with_server(() => {
    hotel = open_hotel("2026-01-05", "20")
    set_rules("2026-03-02", `{"daily_threshold_minutes":null,"weekly_threshold_minutes":2400}`)
    _ = hotel.approved(hotel.kitchen, "2026-03-02T08:00", 10h)
    expect hotel.statement("2026-03-02") == "600 0 0 200.00"
    expect remove_rules("2026-03-02").status() == 204
    expect hotel.statement("2026-03-02") == "480 120 0 220.00"
  })
}

test "the only rules on the first day of an approved shift's week can't be removed" {
  with_server(() => {
    hotel = open_hotel("2026-01-05", "20")
    set_rules("2026-02-03")
    _ = hotel.approved(hotel.kitchen, "2026-02-04T08:00", 8h)
    expect outcome(remove_rules("2026-01-05")) == "409 rules_in_use"
    expect payroll().get("/overtime-rules").int_at("items.size") == 2
    expect remove_rules("2026-02-03").status() == 204
  })
}

// In UTC the shift is all on Monday the 9th. In Chicago its first minute is in the week before.
test "a removal is refused for one minute, by the employer's calendar" {
  with_server(() => {
    hotel = open_hotel("2026-01-05", "20")
    expect set_calendar("America/Chicago").status() == 204
    _ = hotel.approved(hotel.kitchen, "2026-02-09T05:59", 8h)
    set_rules("2026-02-09")
    expect set_rate(hotel.ann, "2026-02-09", "60").status() == 204
    expect outcome(remove_rules("2026-01-05")) == "409 rules_in_use"
    expect outcome(remove_rate(hotel.ann, "2026-01-05")) == "409 rate_in_use"

    set_rules("2026-02-02")
    expect set_rate(hotel.ann, "2026-02-08", "60").status() == 204
    expect remove_rules("2026-01-05").status() == 204
    expect remove_rate(hotel.ann, "2026-01-05").status() == 204
    expect hotel.statement("2026-02-08") == "1 0 0 1.00"
  })
}

test "a removal needs payroll and the exact date, but no calendar" {
  with_server(() => {
    (ann, sam, clerk) = (hire("ann"), hire("sam"), hire("clerk", "payroll"))
    appoint(sam, add_department("Kitchen"))
    set_rules("2026-01-05")
    expect set_rate(ann, "2026-01-05", "20").status() == 204
    callers = [anonymous(), ann.client, sam.client, clerk.client]
    for (path, for_payroll) in [
      ("/accounts/99/rates/2026-01-05", 404),
      ("/accounts/{sam.id}/rates/2026-01-05", 404),
      ("/accounts/{ann.id}/rates/2026-01-06", 404),
      ("/accounts/{ann.id}/rates/1999-12-31", 404),
      ("/accounts/{ann.id}/rates/2026-01-05", 204),
      ("/overtime-rules/2026-01-06", 404),
      ("/overtime-rules/2026-02-30", 404),
      ("/overtime-rules/2026-01-05", 204),
    ] {
      expect callers.map(client => outcome(client.delete(path))).join(" ")
        == "401 403 403 {for_payroll}"
    }
  })
}

test "an approval and the removal of what would price it can't both get through" {
  with_server(() => {
    hotel = open_hotel()
    id = hotel.pending(hotel.kitchen, "2027-02-01T09:00", 8h)
    (path, in_use, missing) = each(
      ("/accounts/2/rates/2027-01-04", "rate_in_use", "no_rate"),
      ("/overtime-rules/2027-01-04", "rules_in_use", "no_overtime_rules"),
    )
    first = each(0..2)
    outcomes = tasks.map_index(2, i => {
      outcome(
        if i == first { act(hotel.sam.client, "approve", id) } else { payroll().delete(path) }
      )
    })

    expect ["200, 409 {in_use}", "204, 409 {missing}"].has(outcomes.sorted().join(", "))
    expect pay("2027-02-01").status() == 200
  })
}
