// Approving, rejecting and voiding shifts.
import tasks
import server/scenarios
import ./helpers/hotels { open_hotel }
import ./helpers/requests {
  act, add_department, appoint, at, hire, overtaken, payroll, set_calendar, set_rate, set_rules,
  submit,
}
import ./helpers/server { refusal_of, with_server }

with scenarios

test "only a supervisor of its department decides a shift, and never their own" {
  with_server(() => {
    (hotel, sue) = (open_hotel(), hire("sue"))
    appoint(sue, hotel.bar)
    appoint(hotel.ann, hotel.kitchen)
    id = hotel.pending(hotel.kitchen, "2027-02-01T09:00", 8h)
    for action in ["approve", "reject"] {
      expect act(hotel.ann.client, action, id).status() == 403
      expect act(payroll(), action, id).status() == 403
      expect act(sue.client, action, id).status() == 404
    }

    expect act(hotel.sam.client, "approve", id).int_at("decided_by") == hotel.sam.id
    expect act(hotel.sam.client, "reject", id).text_at("code") == "not_pending"
    expect hotel.ann.client.delete("/shifts/{id}").text_at("code") == "not_pending"
  })
}

test "a supervisor sees who submits shifts to their department, but not their rates" {
  with_server(() => {
    hotel = open_hotel()
    expect not hotel.sam.client.get("/accounts").body.contains("ann")
    _ = hotel.pending(hotel.kitchen, "2027-02-01T09:00", 8h)
    expect hotel.sam.client.get("/accounts").text_at("items.0.name") == "ann"
    expect hotel.sam.client.get("/accounts/{hotel.ann.id}/rates").status() == 404
  })
}

test "a supervisor who's removed while their approval is arriving doesn't decide the shift" {
  with_server(() => {
    hotel = open_hotel()
    id = hotel.pending(hotel.kitchen, "2027-02-01T09:00", 8h)
    reply = overtaken(hotel.sam.client, "POST", "/shifts/{id}/approve", () => {
      payroll().delete("/departments/{hotel.kitchen}/supervisors/{hotel.sam.id}")
    })

    expect reply.status() == 404
    expect hotel.ann.client.get("/shifts/{id}").text_at("status") == "pending"
  })
}

test "a shift is approved only once it has ended and can be priced" {
  with_server(() => {
    (ann, sam, kitchen) = (hire("ann"), hire("sam"), add_department("Kitchen"))
    appoint(sam, kitchen)
    running = submit(ann, kitchen, at("2027-03-01T08:00"), 2h).int_at("id")
    expect act(sam.client, "approve", running).text_at("code") == "not_ended"

    // In Chicago this starts on Wednesday the 3rd.
    id = submit(ann, kitchen, at("2027-02-04T02:00"), 8h).int_at("id")
    expect act(sam.client, "approve", id).text_at("code") == "no_calendar"
    expect set_calendar("America/Chicago").status() == 204
    set_rules("2027-02-02")
    expect act(sam.client, "approve", id).text_at("code") == "no_overtime_rules"
    set_rules("2027-02-01")
    expect set_rate(ann, "2027-02-04", "20").status() == 204
    expect act(sam.client, "approve", id).text_at("code") == "no_rate"
    expect set_rate(ann, "2027-02-03", "20").status() == 204
    expect act(sam.client, "approve", id).text_at("status") == "approved"

    expect set_calendar("America/Chicago").status() == 204
    expect set_calendar("America/Los_Angeles").text_at("code") == "calendar_in_use"
  })
}

test "a rejected or voided shift frees its time for a corrected one" {
  with_server(() => {
    hotel = open_hotel()
    first = hotel.pending(hotel.kitchen, "2027-02-01T09:00", 10h)
    expect act(payroll(), "void", first).text_at("code") == "not_approved"
    expect act(hotel.sam.client, "reject", first).text_at("status") == "rejected"

    second = hotel.approved(hotel.kitchen, "2027-02-01T09:00", 9h)
    expect submit(hotel.ann, hotel.bar, at("2027-02-01T09:00"), 8h).text_at("code") == "overlap"
    expect act(hotel.sam.client, "void", second).status() == 403
    expect act(payroll(), "void", second).int_at("voided_by") == 1
    expect act(hotel.sam.client, "approve", second).text_at("code") == "not_pending"
    _ = hotel.approved(hotel.kitchen, "2027-02-01T09:00", 8h)
  })
}

test "of an approval, a rejection and a withdrawal at once, just one happens" {
  with_server(() => {
    hotel = open_hotel()
    id = hotel.pending(hotel.kitchen, "2027-02-01T09:00", 8h)
    first = each(0..3)
    statuses = tasks.map_index(3, i => match (i + first) % 3 {
      0 => act(hotel.sam.client, "approve", id).status()
      1 => act(hotel.sam.client, "reject", id).status()
      else => hotel.ann.client.delete("/shifts/{id}").status()
    })

    expect statuses.sorted() == [200, 409, 409] or statuses.sorted() == [204, 404, 404]
  })
}

// In Chicago the shift starts a day before Ann's first rate, so it couldn't be priced.
test "an approval and a new calendar can't both get through" {
  with_server(() => {
    hotel = open_hotel()
    id = hotel.pending(hotel.kitchen, "2027-01-04T01:00", 8h)
    first = each(0..2)
    statuses = tasks.map_index(2, i => {
      if i == first { return act(hotel.sam.client, "approve", id).status() }
      set_calendar("America/Chicago").status()
    })

    expect statuses.sorted() == [200, 409] or statuses.sorted() == [204, 409]
  })
}

test "the database itself refuses a wrong decision" {
  with_server(() => {
    hotel = open_hotel()
    appoint(hotel.ann, hotel.kitchen)
    _ = hotel.approved(hotel.kitchen, "2027-02-01T09:00", 8h)
    _ = hotel.pending(hotel.kitchen, "2027-02-02T09:00", 8h)
    expect refusal_of("update shift set status = 'approved', decided_by = employee_id where id = 2")
      .contains("decided_by_another")
    expect refusal_of("update shift set status = 'approved', decided_by = 1 where id = 2")
      .contains("decided_by_supervisor")
    expect refusal_of("update shift set status = 'rejected' where id = 1")
      .contains("shift_moves_forward")
    expect refusal_of("delete from shift where id = 1").contains("decided_shift_is_kept")
  })
}

test "the database refuses a shift that skips its approval, or changes on the way" {
  with_server(() => {
    hotel = open_hotel()
    _ = hotel.approved(hotel.kitchen, "2027-02-01T09:00", 8h)
    _ = hotel.pending(hotel.kitchen, "2027-02-02T09:00", 8h)
    expect refusal_of("""
      insert into shift (employee_id, department_id, starts_at, ends_at, status, decided_by)
      values (2, 1, '2027-02-03 09:00Z', '2027-02-03 17:00Z', 'approved', 1)
      """)
      .contains("shift_begins_pending")

    // Account 3 is Sam, who may approve it as it is.
    expect refusal_of(
      "update shift set status = 'approved', decided_by = 3, employee_id = 1 where id = 2"
    ).contains("shift_is_not_edited")
    expect refusal_of(
      "update shift set status = 'approved', decided_by = 3, department_id = 2 where id = 2"
    ).contains("shift_is_not_edited")
    expect refusal_of(
      "update shift set status = 'approved', decided_by = 3, starts_at = '2027-02-02 08:00Z' where id = 2"
    ).contains("shift_is_not_edited")
    expect refusal_of(
      "update shift set status = 'approved', decided_by = 3, ends_at = '2027-02-02 18:00Z' where id = 2"
    ).contains("shift_is_not_edited")
    expect refusal_of(
      "update shift set status = 'voided', voided_by = 1, decided_by = 1 where id = 1"
    ).contains("shift_is_not_edited")
    expect act(hotel.sam.client, "approve", 2).status() == 200
  })
}
