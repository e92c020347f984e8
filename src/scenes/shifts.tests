// Submitting, listing and withdrawing shifts.
import sql
import tasks
import server/scenarios
import ./helpers/hotels { open_hotel }
import ./helpers/requests { Person, add_department, appoint, at, hire, payroll, submit }
import ./helpers/server { with_server }

with scenarios

test "a shift is seen by its employee, its department's supervisors and payroll" {
  with_server(() => {
    (ann, sam, sue) = (hire("ann"), hire("sam"), hire("sue"))
    (kitchen, bar) = (add_department("Kitchen"), add_department("Bar"))
    appoint(sam, kitchen)
    appoint(sue, bar)
    id = submit(ann, kitchen, at("2027-02-01T09:00"), 8h).int_at("id")

    for client in [ann.client, sam.client, payroll()] {
      expect client.get("/shifts/{id}").text_at("status") == "pending"
      expect client.get("/shifts?status=pending&employee_id={ann.id}").int_at("items.size") == 1
    }

    for filter in ["status=approved", "employee_id={sam.id}", "department_id={bar}"] {
      expect payroll().get("/shifts?{filter}").int_at("items.size") == 0
    }

    expect sue.client.get("/shifts/{id}").status() == 404
    expect sue.client.get("/shifts").int_at("items.size") == 0
    expect sam.client.delete("/shifts/{id}").status() == 404
    expect ann.client.delete("/shifts/{id}").status() == 204
    expect ann.client.get("/shifts/{id}").status() == 404
  })
}

test "a supervisor's pages have their own shifts and their departments', once each and newest first" {
  with_server(() => {
    (hotel, spa) = (open_hotel(), add_department("Spa"))
    for person in [hotel.sam, hotel.ann] {
      for i, id in [hotel.kitchen, spa, hotel.bar] {
        expect submit(person, id, at("2027-02-0{i + 1}T09:00"), 8h).status() == 201
      }
    }

    var ids = List<Int>(), page = hotel.sam.client.get("/shifts?limit=1")
    loop {
      ids.push(page.int_at("items.0.id"))
      if not page.contains("next") { break }
      page = hotel.sam.client.get("/shifts?limit=1&after={page.text_at("next")}")
    }

    expect ids == [6, 3, 2, 4, 1]
  })
}

test "a shift needs a department, whole minutes and a possible length" {
  with_server(() => {
    (ann, kitchen, nine) = (hire("ann"), add_department("Kitchen"), at("2027-02-01T09:00"))
    expect submit(ann, 99, nine, 8h).text_at("field") == "department_id"
    expect submit(ann, kitchen, nine + 30s, 8h).status() == 400
    expect submit(ann, kitchen, at("1999-12-31T09:00"), 8h).status() == 400
    for length in [0m, -1h, 90s, 168h + 1m] {
      expect submit(ann, kitchen, nine, length).status() == 400
    }

    expect submit(ann, kitchen, nine, 168h).status() == 201
  })
}

test "nobody works the same minute twice, even for two departments at once" {
  with_server(() => {
    (ann, bo, nine) = (hire("ann"), hire("bo"), at("2027-02-01T09:00"))
    ids = [add_department("Kitchen"), add_department("Bar"), add_department("Desk")]
    statuses = tasks.map_index(3, i => submit(ann, ids[i], nine, 8h).status())
    expect statuses.sorted() == [201, 409, 409]

    expect submit(ann, ids[0], nine + 479m, 1h).text_at("code") == "overlap"
    expect submit(ann, ids[0], nine + 480m, 1h).status() == 201
    expect submit(bo, ids[0], nine, 8h).status() == 201
  })
}

test "a retry gets the same shift, even if a reply is lost" {
  with_server(() => {
    (hired, kitchen, nine) = (hire("ann"), add_department("Kitchen"), at("2027-02-01T09:00"))
    ann = Person { id: hired.id, client: hired.client.with_header("idempotency-key", "k") }
    _ = simulate(only: [:lost_reply], () => submit(ann, kitchen, nine, 8h))
    expect submit(ann, kitchen, nine, 8h).status() == 201
    expect ann.client.get("/shifts").int_at("items.size") == 1
  })
}

test "an employee can have 1,000 shifts waiting, and no more" {
  waiting: Sql = """
    insert into department (name) values ('Kitchen');
    insert into shift (employee_id, department_id, starts_at, ends_at)
    select 1, 1, to_timestamp(1700000040 + n * 60), to_timestamp(1700000100 + n * 60)
    from generate_series(1, 999) n
    """
  with_server(inserts: [waiting], () => {
    admin = Person { id: 1, client: payroll() }
    expect submit(admin, 1, at("2027-02-01T09:00"), 8h).status() == 201
    expect submit(admin, 1, at("2027-02-02T09:00"), 8h).text_at("code") == "too_many_pending"
  })
}
