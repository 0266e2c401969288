// The database's own rules, which also hold against other programs.
import keys
import server/scenarios
import ./helpers { is_refused, repair, waive, with_request }

with scenarios
with Keys, keys.KeyChecks = helpers.test_keys()

test "an amendment needs two signers to be agreed, and is then final" {
  with_request(sale => {
    sale.agree([repair(1)])
    _ = sale.offer(sale.seller, [waive(2)])

    expect is_refused("update amendment set status = 'agreed' where number = 2")
    expect is_refused("""
      update amendment
      set status = 'agreed', buyer_signed_by = seller_signed_by, buyer_signed_at = now()
      where number = 2
      """)
    expect is_refused("update amendment set terms = '[]' where number = 2")
    expect is_refused("update amendment set offered_by = 'buyer' where number = 1")
    expect is_refused("delete from amendment where number = 1")
    expect not is_refused("update amendment set status = 'declined' where number = 2")
  })
}

test "a closed deal can't be reopened or added to" {
  with_request(sale => {
    sale.agree([waive(1), waive(2), waive(3), waive(4)])
    expect not is_refused("insert into defect values (1, 5, 'Crack', null, now())")
    sale.agree([waive(5)])
    expect sale.close().status() == 204

    expect is_refused("update deal set closed_at = null")
    expect is_refused("insert into defect values (1, 6, 'Crack', null, now())")
  })
}
