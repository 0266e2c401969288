# Notes

## Open questions
None.

## Rules that must always hold
1. Nothing that I owe or am owed changes unless both sides have signed the same amendment. A fallback
   is signed for with its repair.
2. By the time a deal closes, each defect has ended as repaired, credited, covered by held money or
   waived, and never as two of these.
3. A repair that needs a licensed trade stays open without that trade's receipt, unless an amendment
   replaces it or closing applies its fallback.
4. The seller never pays for a defect that counts as repaired.
5. The coordinator's figures are the agreed ones. Each sum counts once, however many lines it's for.
   One that was replaced doesn't count, and a fallback costs the seller only if it's due at closing.
6. Unless the seller has conceded it, a repair never costs its fallback while a receipt stands for it,
   or if it was last found done.
7. Only a walkthrough made under a term decides that term.
8. No new receipt counts for a repair with a license that has no digit, or with work done over 90 days
   before the request.
9. Only the buyer's agent can drop a line, and it then never keeps the deal from closing.
10. A closed deal has the totals that the coordinator closed on. Nothing in it changes, and no upgrade
    changes what it owes.
11. Only a deal's two agents and its coordinator can see it or act on it.
12. What's on file is what was sent, in the name of whoever sent it, and is never rewritten or removed.
    That includes each drop, each voiding and each change to the deal's details.
13. Neither side can take away the other's chance to make an offer.
14. Nobody who is on file as having acted for one side of my deal is ever moved to the other.

Rules 6, 7 and 12 have exceptions for what older builds stored, which README.md gives under
Upgrading.

## Other rules
### People
- One agent can't act for both sides of a deal at the same time.
- Replacing an agent withdraws their open offer. What they've already agreed or recorded stands.
  If they retry a saved write with its `Idempotency-Key`, they get `already_done`, and not its reply.
- A token that's replaced stops working at once, even for a request that's still arriving. Only one
  whose transaction had already begun can still finish.
- The admin can issue anyone's token, and so act as them.

### The request and its amendments
- A line that both sides have waived can be dropped too.
- If a line shares a credit or a holdback with others, an amendment that names it has to name those
  too, and the old sum is dropped whole.
- A repair or a waiver is for one line. A credit or a holdback may be for several, and is from $0.01
  to $100,000,000.
- An amendment can't be offered or signed while one of its lines counts as repaired. Until then, even a
  repair whose receipt is in may be credited. So a seller who offers a credit and then has the work done
  has to withdraw that offer, or the buyer can still sign it.

### Receipts, walkthroughs and concessions
- Each can name only lines whose agreed term is a repair. Any other requested line, even a dropped one,
  gets `not_a_repair`.
- A receipt can't be dated after today's date in the furthest-ahead time zone.
- A walkthrough doesn't void a receipt, so a contractor who comes back to finish needs no new one.
- The latest amendment or walkthrough is the one with the highest number, whatever its time says.

### Closing
- The closing day is only for information. Nothing expires, and a deal may close before or after it.
- What becomes of held money after closing is left to the escrow holder.

### The order of refusals
- A blank text, a NUL, the year 0000 and a license with no digit are refused as the body is read. So
  that 400 comes before any 403 or 409 by the deal's rules.
- A concession is refused for its body (400), then as `closed`, then for who sent it (403), then as
  `over_quota`, and only then for its lines.

### Quotas
- A deal can have 200 defects, 200 walkthroughs and 500 receipts. Each side can make 100 offers,
  whatever becomes of them, and can still sign or decline the other's after that.
- A full quota stays full, even for an agent who replaces another, and the seller's agent and the
  coordinator share the receipts.
- If both sides use up their offers with a line still hanging, the deal can't close, unless that line
  is undecided and gets dropped, or is a repair that gets finished or whose fallback comes due.

### Other programs
- Other programs aren't to add rows to the database. It takes a row that skips a number, and that
  deal's file then gets 500s until the gap is filled.
