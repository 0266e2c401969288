import keys
import server/scenarios
import ./helpers { Sale, add_person, admin, deal_body, with_server }

with scenarios
with Keys, keys.KeyChecks = helpers.test_keys()

test "only a deal's three people see it" {
  with_server(() => {
    (sale, other) = (Sale("elm"), Sale("oak"))
    for person in [sale.buyer, sale.seller, sale.coordinator] {
      expect person.client.get(sale.path).text_at("address") == "1 elm Street"
      expect person.client.get("/deals").int_at("items.size") == 1
      expect person.client.get(other.path).status() == 404
    }

    expect admin().get(sale.path).status() == 404
    expect admin().get("/deals").status() == 403
  })
}

test "the office opens a deal, with two different agents and a coordinator" {
  with_server(() => {
    (ann, bo) = (add_person("ann", "agent"), add_person("bo", "agent"))
    cy = add_person("cy", "coordinator")
    expect ann.client.post("/deals", deal_body("1 Elm", ann.id, bo.id, cy.id)).status() == 403
    expect admin().post("/deals", deal_body("1 Elm", ann.id, bo.id, cy.id)).status() == 201

    expect cy.client.post("/deals", deal_body("1 Elm", ann.id, ann.id, cy.id)).status() == 400
    for (body, field) in [
      (deal_body("1 Elm", cy.id, bo.id, cy.id), "buyer_agent_id"),
      (deal_body("1 Elm", ann.id, 99, cy.id), "seller_agent_id"),
      (deal_body("1 Elm", ann.id, bo.id, ann.id), "coordinator_id"),
    ] {
      reply = cy.client.post("/deals", body)
      expect reply.status() == 400 and reply.text_at("field") == field
    }
  })
}
