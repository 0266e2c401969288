import keys
import server/scenarios { anonymous }
import ./helpers { add_person, admin, with_server }

with scenarios
with Keys, keys.KeyChecks = helpers.test_keys()

test "only the admin adds accounts" {
  with_server(() => {
    body = `{"name":"Bo","role":"agent"}`
    expect anonymous().post("/accounts", body).status() == 401
    expect add_person("ann", "agent").client.post("/accounts", body).status() == 403
    expect add_person("cy", "coordinator").client.post("/accounts", body).status() == 403
    expect admin().post("/accounts", body).status() == 201
  })
}

test "an account needs a name and a known role" {
  with_server(() => {
    expect admin().post("/accounts", `{"name":" ","role":"agent"}`).status() == 400
    expect admin().post("/accounts", `{"name":"Bo","role":"admin"}`).status() == 400
  })
}

test "coordinators can look people up, and agents can't" {
  with_server(() => {
    (ann, cy) = (add_person("ann", "agent"), add_person("cy", "coordinator"))
    expect cy.client.get("/accounts").json_at("items.0") == `{"id":1,"name":"ann","role":"agent"}`
    expect admin().get("/accounts").int_at("items.size") == 2
    expect ann.client.get("/accounts").status() == 403
  })
}

test "a new token ends the last one" {
  with_server(() => {
    cy = add_person("cy", "coordinator")
    expect cy.client.post("/accounts/{cy.id}/token", "").status() == 403
    token = admin().post("/accounts/{cy.id}/token", "").text_at("token")
    expect cy.client.get("/accounts").status() == 401
    expect helpers.with_token("cy", token).get("/accounts").status() == 200
    expect admin().post("/accounts/99/token", "").status() == 404
  })
}
