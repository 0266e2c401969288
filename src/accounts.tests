import keys
import server/scenarios { anonymous }
import ./helpers { add_person, admin, with_server }

with scenarios
with Keys, keys.KeyChecks = helpers.test_keys()

test "only the admin adds accounts" {
  with_server(() => {
    body = `{"name":"Bo","role":"agent"}`
    expect anonymous().post("/accounts", body).status() == 401
    expect add_person("ann", "agent").client.post("/accounts", body).status() == 403
    expect add_person("cy", "coordinator").client.post("/accounts", body).status() == 403
    expect admin().post("/accounts", body).status() == 201
  })
}

test "an account needs a name and a known role" {
  with_server(() => {
    expect admin().post("/accounts", `{"name":" ","role":"agent"}`).status() == 400
    expect admin().post("/accounts", `{"name":"Bo","role":"admin"}`).status() == 400
  })
}
