// What the database can't store is refused as the body is read, and the refusal names its field.
import keys
import server/scenarios { checkpoint }
import ./helpers { bad_field, receipt, with_two_repairs }

with scenarios
with Keys, keys.KeyChecks = helpers.test_keys()

test "a NUL or the year 0000 is pointed out, and never gets to the database" {
  with_two_repairs(sale => {
    since = checkpoint()
    described = `{"defects":[{"description":"a\u0000b"}]}`
    expect bad_field(sale.post(sale.buyer, "defects", described)) == "defects[0].description"

    named = receipt([2]).replace("Ace Home Services", `a\u0000b`)
    expect bad_field(sale.post(sale.seller, "receipts", named)) == "contractor"

    dated = `{"closing_on":"0000-01-01"}`
    expect bad_field(sale.coordinator.client.patch(sale.path, dated)) == "closing_on"
    expect not since.was_logged("postgres")
  })
}
