// What a colleague can learn.
//
// Each of these plays a scene twice, with different pay for Ann. It then calls every route,
// including any that's added later, and fails if an outsider's replies differ by a byte.
import server/scenarios { Reply, anonymous }
import server/two_worlds
import ./helpers/hotels { Hotel, open_hotel }
import ./helpers/requests {
  Person, act, add_department, appoint, at, hire, must_close, set_rate, submit,
}
import ./helpers/server { with_server }

with scenarios

// Ann and Bo both have overtime in the kitchen in one week, and Bo has a shift pending.
fn hire_colleague(hotel: Hotel, edit worlds: two_worlds.Worlds) -> Person {
  bo = hire("bo")
  expect set_rate(bo, "2027-01-04", "25").status() == 204
  _ = hotel.approved(hotel.kitchen, "2027-02-01T09:00", 10h)
  worked = submit(bo, hotel.kitchen, at("2027-02-01T09:00"), 9h).int_at("id")
  expect act(hotel.sam.client, "approve", worked).status() == 200
  expect submit(bo, hotel.bar, at("2027-02-02T09:00"), 9h).status() == 201

  // These need a date, or two inputs that agree.
  worlds.also_get([
    "/accounts/{hotel.ann.id}/rates?limit=1",
    "/reports/pay?week=2027-02-01",
    "/reports/pay?week=2027-02-01&employee_id={hotel.ann.id}",
    "/reports/labor-cost?from=2027-02-01&to=2027-02-07",
    "/reports/overtime?week=2027-02-01",
    "/reports/warnings?week=2027-02-01",
  ])
  bo
}

// Sue supervises a department that Ann has asked to work for, but that hasn't been charged.
test "no reply to a colleague, or to another department's supervisor, depends on Ann's rate" {
  set_time_limit(5m)
  two_worlds.run(with_server, worlds => {
    (hotel, sue, spa) = (open_hotel(), hire("sue"), add_department("Spa"))
    bo = hire_colleague(hotel, edit worlds)
    appoint(sue, spa)
    _ = hotel.pending(spa, "2027-02-03T09:00", 9h)
    _ = worlds.secretly_either(
      owner: hotel.ann.client,
      outsiders: [bo.client, sue.client, anonymous()],
      () => set_rate(hotel.ann, "2027-01-04", "11.11"),
      () => set_rate(hotel.ann, "2027-02-01", "99.99"),
    )
  })
}

test "no reply to a colleague depends on which of Ann's shifts are paid" {
  set_time_limit(5m)
  two_worlds.run(with_server, worlds => {
    hotel = open_hotel()
    bo = hire_colleague(hotel, edit worlds)
    id = hotel.pending(hotel.bar, "2027-02-02T09:00", 12h)
    _ = worlds.secretly(
      owner: hotel.ann.client,
      outsiders: [bo.client],
      () => act(hotel.sam.client, "approve", id),
    )
  })
}

test "no reply to a colleague depends on whether someone has a rate" {
  set_time_limit(5m)
  two_worlds.run(with_server, worlds => {
    (hotel, cy) = (open_hotel(), hire("cy"))
    bo = hire_colleague(hotel, edit worlds)
    expect submit(cy, hotel.kitchen, at("2027-02-01T09:00"), 9h).status() == 201
    _ = worlds.secretly(
      owner: cy.client,
      outsiders: [bo.client],
      () => set_rate(cy, "2027-01-04", "11.11"),
    )
  })
}

fn pay_and_correct(person: Person, rate: Str) -> Reply {
  expect set_rate(person, "2027-01-04", rate).status() == 204
  must_close("2027-02-01")
  set_rate(person, "2027-01-04", "30")
}

// The secret rate is in a closed week's own pay, in a recorded adjustment and in one that's owed.
test "no reply to a colleague, or to another department's supervisor, depends on Ann's adjustments" {
  set_time_limit(5m)
  two_worlds.run(with_server, worlds => {
    (hotel, sue, spa) = (open_hotel(), hire("sue"), add_department("Spa"))
    bo = hire_colleague(hotel, edit worlds)
    appoint(sue, spa)
    _ = hotel.approved(hotel.kitchen, "2027-01-25T09:00", 10h)
    must_close("2027-01-25")
    worlds.also_get([
      "/reports/pay?week=2027-02-08",
      "/reports/pay?week=2027-02-08&employee_id={hotel.ann.id}",
      "/reports/labor-cost?from=2027-01-25&to=2027-02-08",
    ])
    _ = worlds.secretly_either(
      owner: hotel.ann.client,
      outsiders: [bo.client, sue.client],
      () => pay_and_correct(hotel.ann, "11.11"),
      () => pay_and_correct(hotel.ann, "99.99"),
    )
  })
}
