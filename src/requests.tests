import keys
import server/scenarios
import ./helpers { Sale, outcome, with_server }

with scenarios
with Keys, keys.KeyChecks = helpers.test_keys()

test "the buyer's agent lists defects, which are numbered in order" {
  with_server(() => {
    sale = Sale()
    expect sale.request_four().json_at("lines") == "[1,2,3,4]"
    expect sale.request_one().json_at("lines") == "[5]"

    listed = sale.get("defects")
    expect listed.int_at("items.size") == 5
    expect listed.text_at("items.0.trade") == "electrical"
    expect listed.json_at("items.4.trade") == "null"

    expect outcome(sale.request_one(by: sale.seller)) == "403"
    expect outcome(sale.request_one(by: sale.coordinator)) == "403"
  })
}

test "a misspelled trade is refused, and isn't taken to mean that no license is needed" {
  with_server(() => {
    sale = Sale()
    for body in [
      `{"defects":[{"description":"Leak","trade":"plumber"}]}`,
      `{"defects":[{"description":"Leak","trades":"plumbing"}]}`,
      `{"defects":[{"description":""}]}`,
      `{"defects":[]}`,
    ] {
      expect outcome(sale.post(sale.buyer, "defects", body)) == "400"
    }
  })
}

test "a deal has up to 200 defects, counting those that were dropped" {
  with_server(() => {
    sale = Sale()
    defects = List.filled(200, `{"description":"Crack"}`).join(",")
    expect sale.post(sale.buyer, "defects", "\{\"defects\":[{defects}]}").int_at("lines.199") == 200
    expect outcome(sale.request_one()) == "over_quota"

    expect outcome(sale.drop_line(200)) == "204"
    expect outcome(sale.request_one()) == "over_quota"
  })
}
