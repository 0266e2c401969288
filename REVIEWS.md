# Reviews

## 2027-01-09, of f6f83b6 (the same code, where the review below didn't look)
**No bug found.** All of this was tried on the built program, with Postgres:
- Deals stored by three still older builds (9e16240, 3eecef3 and 869556e), among them one with 150
  offers from one side and one whose agents were swapped. Each answered as before, and the open ones
  took further changes. Each old build then refused to start.
- A `pg_dump` and restore, and then a database role with another time zone, date style and client
  encoding. The answers were the same. Fourteen forbidden writes by `psql` were all refused.
- Four copies starting at once on an empty schema, the database cut off and brought back, and a closing
  held up by another program's lock. A write that got a 503 left nothing behind.
- 730 deals taken to closing by up to 100 callers at once, with no request failing. 60 requests at once
  for one deal's 200 lines. 2,400 statements read during writes, each of which added up.
- Writes to a deal near its quotas while others were busy (0.7 s at most), 100 reads of it at once
  (130 MB), and paging through 50,000 deals.
- About 900 texts of quotes, backslashes, `NULL` and control characters, which were read back as sent.
  Duplicate keys, exponents and deep nesting in JSON, odd `PATCH` bodies, and a second id in the query.
- One `Idempotency-Key` across lines, deals, callers, a new token and an upgrade.

### For the owner to decide
These are beside the twelve below, which still stand. Each was seen, and none breaks a rule in
README.md or NOTES.md. The worst are first.
1. **The seller's agent can be moved across, and drop the buyer's whole request.** They declined the
   buyer's offer of a $9,000 credit, which doesn't count as acting. The coordinator then made them the
   buyer's agent. They dropped all four lines, and the deal closed on 0/0. This is gap 10 below the other
   way round, and a drop needs no second signature. Should declining count as acting?
2. **Replacing a stolen token leaves its offer open.** The seller's agent's token offered a $90,000
   credit, and the admin replaced that token. The buyer's agent then signed, and the credit counted.
   Replacing the agent on the deal withdraws an offer, but shutting them out doesn't.
3. **A repair that's found done is due while its receipt is on the way.** An electrical repair was found
   done, with no receipt yet, and the deal closed with its $400 fallback. The receipt then got `closed`.
   A roof repair cost its $5,000 fallback too, though it was found done and had a general contractor's
   receipt, which was taken with a 201. Should "done" with no receipt wait for a concession?
4. **An old "done" passes later work unseen.** An electrical repair was found done with no receipt, was
   credited $900, and was then made a repair again. The electrician's receipt made it `repaired` at once,
   and the deal closed on 0/0 with no new walkthrough. This is gap 3 below, at the buyer's cost.
5. **Closing checks the totals, and not what they're for.** Two repairs each had a $500 holdback as a
   fallback. The coordinator read that line 1 was due. A new walkthrough found line 1 done and line 2 not
   done, and closing on 0/500 still got 204. The escrow holder could be told the wrong repair.
6. **The buyer's agent can stall closing by recording no walkthrough.** With the electrician's receipt in,
   closing got `repair_open` both with the fallback and without it. Nobody else can record a walkthrough,
   so the seller's ways out are to pay for finished work, or to have that agent replaced.
7. **An `Idempotency-Key` lasts a day, which README.md doesn't say.** With a key's expiry moved back by a
   day in the database, a retried request added its defect again. Nothing notices a defect that's there
   twice: in another deal, one copy ended as repaired and the other as a $900 credit.
8. **A closed deal can't be handed on.** `PATCH` gets `closed`, and the admin can't list or read deals. So
   once its three people have left, the office can read it only by issuing a token in one of their names.
9. **Some input is ignored without warning.** Signing with a body that said $900 got 204, and agreed to the
   offer's $300. Dropping line 3 with the body `{"line": 2}` dropped line 3. And `GET /deals?close=false`,
   misspelled, listed a closed deal.
10. **`/healthz` says `ok` while the database is unreachable,** and reads and writes get 503. A monitor
    that relies on it wouldn't notice.

## 2027-01-09, of 67c374d (after drops)
**No bug found.** All of this was tried on the built program, with Postgres:
- 500 random histories across two copies, with drops, fallbacks, concessions and replaced agents. A
  model written for this review agreed on what was accepted, and on the statement after each step.
- Eight races, 100 times each across two copies: a drop against a signing, an offer, a change of sides
  and another drop; closing against a request and a receipt; two `PATCH`es; and one key sent twice.
- 2,340 writes retried by `Idempotency-Key` while the server was killed and its database connections
  were cut. None was lost or doubled.
- Strangers and wrong callers, odd line numbers, amounts, dates, texts and paging, and README.md's example.
- A deal stored by the build before drops. It answered as before, took drops and closed, and the old
  build then refused to start.
- A deal with 200 lines, 199 amendments, 500 receipts, 200 walkthroughs and 198 concessions. Reading
  or closing it took about 0.2 s at most.

### For the owner to decide
Each was seen, follows from README.md or NOTES.md, and could hurt a user. The worst are first.
1. **The coordinator alone can make the seller pay for a finished repair.** An electrical repair with a
   $400 fallback had its receipt, was found done, and counted as repaired. The coordinator voided the
   receipt and at once closed on 400/0, with the walkthrough still saying done. Closing is final, and
   the seller's agent had no turn to file the receipt again.
2. **So can the buyer's word, if the repair needs no trade.** Such a repair needs no receipt, so a seller
   may file none. The buyer's agent found it done, and then not done, and the deal closed with its $400
   fallback. Only a receipt would have stopped that.
3. **A second chance is due as soon as it's signed.** A repair was found not done. Both sides then signed
   "repair it, or else credit $5,000". The earlier walkthrough made that due at once, and the deal
   closed on 5000/0 with no new one. Should a new term wait for a new walkthrough?
4. **A seller can both repair and pay.** The seller offered $900 in place of a repair, and then filed the
   electrician's receipt. The buyer's agent recorded no walkthrough, signed, and got the credit.
5. **The admin can sign for a side.** A token that the admin issued for the seller's agent signed a $9,000
   credit. The amendment shows only that agent, whose own token had stopped working.
6. **Any receipt of the right trade blocks a fallback.** One with the license "none 0", for work 90 days
   before the request, made a due fallback `disputed`, and closing got `repair_open`. The coordinator
   can void it, but the seller's agent can file another.
7. **A line with a signed repair, credit or holdback can't be dropped.** It gets `already_agreed`, though
   the ticket makes no exception. This is NOTES.md's open question, and SPEC.md supports the refusal.
8. **Quotas can strand a deal.** Once both sides had made 100 offers, an open repair with no fallback
   could be neither amended nor dropped, so the deal couldn't close without the work. And once the
   seller's agent had filed 500 receipts, the coordinator couldn't file one, even after voiding another.
9. **A deal can be closed for good before the buyer has asked for anything.** A new deal closed on 0/0,
   months before its closing day, and the buyer's request then got `closed`.
10. **The agent who wrote the buyer's request can become the seller's agent,** even after declining the
    seller's offer, since neither counts as acting for a side.
11. **An open offer for just a dropped line holds up closing,** with `amendment_open`, though it can never
    be signed. The ticket asks both that it stay open and that a dropped line never block closing. The
    deal closed once the buyer's agent declined it.
12. **Another program's inserts can spoil a deal.** A defect that skipped a number made the statement a
    500. A drop of a credited line was taken, and the credit still counted.
