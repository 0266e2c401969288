# Reviews

## 2027-01-09, of 67c374d (after drops)
**No bug found.** All of this was tried on the built program, with Postgres:
- 500 random histories across two copies, with drops, fallbacks, concessions and replaced agents. A
  model written for this review agreed on what was accepted, and on the statement after each step.
- Eight races, 100 times each across two copies: a drop against a signing, an offer, a change of sides
  and another drop; closing against a request and a receipt; two `PATCH`es; and one key sent twice.
- 2,340 writes retried by `Idempotency-Key` while the server was killed and its database connections
  were cut. None was lost or doubled.
- Strangers and wrong callers, odd line numbers, amounts, dates, texts and paging, and README.md's example.
- A deal stored by the build before drops. It answered as before, took drops and closed, and the old
  build then refused to start.
- A deal with 200 lines, 199 amendments, 500 receipts, 200 walkthroughs and 198 concessions. Reading
  or closing it took about 0.2 s at most.

### For the owner to decide
Each was seen, follows from README.md or NOTES.md, and could hurt a user. The worst are first.
1. **The coordinator alone can make the seller pay for a finished repair.** An electrical repair with a
   $400 fallback had its receipt, was found done, and counted as repaired. The coordinator voided the
   receipt and at once closed on 400/0, with the walkthrough still saying done. Closing is final, and
   the seller's agent had no turn to file the receipt again.
2. **So can the buyer's word, if the repair needs no trade.** Such a repair needs no receipt, so a seller
   may file none. The buyer's agent found it done, and then not done, and the deal closed with its $400
   fallback. Only a receipt would have stopped that.
3. **A second chance is due as soon as it's signed.** A repair was found not done. Both sides then signed
   "repair it, or else credit $5,000". The earlier walkthrough made that due at once, and the deal
   closed on 5000/0 with no new one. Should a new term wait for a new walkthrough?
4. **A seller can both repair and pay.** The seller offered $900 in place of a repair, and then filed the
   electrician's receipt. The buyer's agent recorded no walkthrough, signed, and got the credit.
5. **The admin can sign for a side.** A token that the admin issued for the seller's agent signed a $9,000
   credit. The amendment shows only that agent, whose own token had stopped working.
6. **Any receipt of the right trade blocks a fallback.** One with the license "none 0", for work 90 days
   before the request, made a due fallback `disputed`, and closing got `repair_open`. The coordinator
   can void it, but the seller's agent can file another.
7. **A line with a signed repair, credit or holdback can't be dropped.** It gets `already_agreed`, though
   the ticket makes no exception. This is NOTES.md's open question, and SPEC.md supports the refusal.
8. **Quotas can strand a deal.** Once both sides had made 100 offers, an open repair with no fallback
   could be neither amended nor dropped, so the deal couldn't close without the work. And once the
   seller's agent had filed 500 receipts, the coordinator couldn't file one, even after voiding another.
9. **A deal can be closed for good before the buyer has asked for anything.** A new deal closed on 0/0,
   months before its closing day, and the buyer's request then got `closed`.
10. **The agent who wrote the buyer's request can become the seller's agent,** even after declining the
    seller's offer, since neither counts as acting for a side.
11. **An open offer for just a dropped line holds up closing,** with `amendment_open`, though it can never
    be signed. The ticket asks both that it stay open and that a dropped line never block closing. The
    deal closed once the buyer's agent declined it.
12. **Another program's inserts can spoil a deal.** A defect that skipped a number made the statement a
    500. A drop of a credited line was taken, and the credit still counted.
