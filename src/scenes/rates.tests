// Entering wage rates, and who may list them.
import server/scenarios
import ./helpers/requests { hire, payroll, set_rate }
import ./helpers/server { with_server }

with scenarios

test "payroll enters rates, which only it and the employee can see" {
  with_server(() => {
    (ann, bo) = (hire("ann"), hire("bo"))
    for rate in ["19", "20.25"] { expect set_rate(ann, "2027-01-04", rate).status() == 204 }
    for rate in ["0", "-1", "20.001", "100000.01"] {
      expect set_rate(ann, "2027-01-04", rate).status() == 400
    }

    path = "/accounts/{ann.id}/rates"
    entered = `[{"employee_id":2,"effective_on":"2027-01-04","hourly_rate":20.25}]`
    expect ann.client.get(path).json_at("items") == entered
    expect payroll().get(path).json_at("items") == entered
    expect bo.client.get(path).status() == 404
    expect ann.client.put("{path}/2027-01-04", `{"hourly_rate":99}`).status() == 403
    expect payroll().put("/accounts/99/rates/2027-01-04", `{"hourly_rate":9}`).status() == 404
  })
}
