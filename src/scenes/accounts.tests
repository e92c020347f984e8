// Accounts, and the tokens that sign them in.
import server/scenarios { anonymous }
import ./helpers/requests { hire, overtaken, payroll, with_token }
import ./helpers/server { with_server }

with scenarios

test "only payroll hands out tokens, and a new token ends the last one" {
  with_server(() => {
    ann = hire("ann")
    path = "/accounts/{ann.id}/token"
    expect anonymous().post(path, "").status() == 401
    expect ann.client.post(path, "").status() == 403
    expect payroll().post(path, "").status() == 201
    expect ann.client.post(path, "").status() == 401
  })
}

test "an employee sees only their own account, until their token is revoked" {
  with_server(() => {
    ann = hire("ann")
    expect payroll().get("/accounts").int_at("items.size") == 2
    expect ann.client.get("/accounts").json_at("items")
      == `[{"id":2,"name":"ann","role":"employee"}]`
    expect payroll().delete("/accounts/{ann.id}/token").status() == 204
    expect ann.client.get("/accounts").status() == 401
  })
}

test "a clerk whose token is revoked can't get another by holding a request open" {
  with_server(() => {
    clerk = hire("clerk", "payroll")
    path = "/accounts/{clerk.id}/token"
    reply = overtaken(clerk.client, "POST", path, () => payroll().delete(path))
    expect reply.status() == 401
  })
}

// This finds each route by itself, including any that's added later.
test "no route answers a token that was revoked or replaced while its request was arriving" {
  with_server(() => {
    token_path = "/accounts/{hire("clerk", "payroll").id}/token"
    ending = each("DELETE", "POST")
    routes = scenarios.served_routes().filter(((_, pattern)) => pattern != "/healthz")
    expect not routes.is_empty()

    answered = routes.filter(((method, pattern)) => {
      clerk = with_token("clerk", payroll().post(token_path, "").text_at("token"))
      path = scenarios.fill_in_path(pattern, ["1"])[0]
      overtaken(clerk, method, path, () => payroll().call(ending, token_path, "")).status() != 401
    })

    expect answered == []
  })
}
