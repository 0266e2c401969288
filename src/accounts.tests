import keys
import tasks
import server/scenarios { Reply, TestClient, anonymous, fill_in_path, served_routes, wait }
import ./helpers {
  Person, add_person, admin, credit, outcome, waive, with_equal_holdbacks, with_request,
  with_server,
}

with scenarios
with Keys, keys.KeyChecks = helpers.test_keys()

test "only the admin adds accounts" {
  with_server(() => {
    body = `{"name":"Bo","role":"agent"}`
    expect anonymous().post("/accounts", body).status() == 401
    expect add_person("ann", "agent").client.post("/accounts", body).status() == 403
    expect add_person("cy", "coordinator").client.post("/accounts", body).status() == 403
    expect admin().post("/accounts", body).status() == 201
  })
}

test "an account needs a name and a known role" {
  with_server(() => {
    expect admin().post("/accounts", `{"name":" ","role":"agent"}`).status() == 400
    expect admin().post("/accounts", `{"name":"Bo","role":"admin"}`).status() == 400
  })
}

test "coordinators can look people up, and agents can't" {
  with_server(() => {
    (ann, cy) = (add_person("ann", "agent"), add_person("cy", "coordinator"))
    expect cy.client.get("/accounts").json_at("items.0") == `{"id":1,"name":"ann","role":"agent"}`
    expect admin().get("/accounts").int_at("items.size") == 2
    expect ann.client.get("/accounts").status() == 403
  })
}

test "a new token ends the last one" {
  with_server(() => {
    cy = add_person("cy", "coordinator")
    expect cy.client.post("/accounts/{cy.id}/token", "").status() == 403
    token = admin().post("/accounts/{cy.id}/token", "").text_at("token")
    expect cy.client.get("/accounts").status() == 401
    expect helpers.with_token("cy", token).get("/accounts").status() == 200
    expect admin().post("/accounts/99/token", "").status() == 404
  })
}

test "a new token leaves its agent's offer open, and the old one can't withdraw it" {
  with_equal_holdbacks(sale => {
    expect sale.offer(sale.seller, [credit([2], 300)]).int_at("number") == 2
    expect admin().post("/accounts/{sale.seller.id}/token", "").status() == 201
    expect outcome(sale.post(sale.seller, "amendments/2/withdraw")) == "401"
    expect sale.get("amendments/2").text_at("status") == "offered"
    expect outcome(sale.sign(sale.buyer, 2)) == "204" and sale.totals() == (300, 0)
  })
}

// Has `person` begin a request, and finish it just after the admin has replaced their token.
fn outlast_token(person: Person, send: concurrent fn(TestClient) -> Reply) -> Reply {
  (reply, replaced) = tasks.all(
    () => send(person.client.with_slow_body(2s)),
    () => {
      wait(1s)
      admin().post("/accounts/{person.id}/token", "")
    },
  )

  expect replaced.status() == 201
  reply
}

test "an agent who is shut out can't sign by a request that they'd already begun" {
  with_request(sale => {
    _ = sale.offer(sale.seller, [waive(1)])
    reply = outlast_token(sale.buyer, client => client.post("{sale.path}/amendments/1/sign", "\{}"))
    expect reply.status() == 401
    expect sale.get("amendments/1").text_at("status") == "offered"
  })
}

test "no route serves a token that was replaced while its request was arriving" {
  with_request(sale => {
    for (method, pattern) in served_routes() {
      if pattern == "/healthz" { continue }

      id = sale.coordinator.id
      token = admin().post("/accounts/{id}/token", "").text_at("token")
      coordinator = Person { id, client: helpers.with_token("cy", token) }
      path = fill_in_path(pattern, ["1"])[0]
      reply = outlast_token(coordinator, client => client.call(method, path, "\{}"))

      // The admin's routes refuse a coordinator as soon as they see the token.
      is_admins = method == "POST" and pattern.starts_with("/accounts")
      expect (method, pattern, reply.status())
        == (method, pattern, if is_admins { 403 } else { 401 })
    }
  })
}
