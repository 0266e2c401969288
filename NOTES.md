# Notes

## Open questions
None.

## Rules that must always hold
1. Nothing that I owe or am owed changes unless both sides have signed the same amendment. A fallback
   is signed for with its repair.
2. Each defect ends as repaired, credited, covered by held money or waived, and never as two of
   these. The seller never pays for a defect that counts as repaired.
3. A repair that needs a licensed trade stays open without that trade's receipt, unless an amendment
   replaces it or closing applies its fallback.
4. The coordinator's figures are the agreed ones: one credit for several lines counts once, and a
   credit that was replaced doesn't count.
5. A deal doesn't close with a defect left hanging, and nothing in it changes once it has closed.
6. Only a deal's two agents and its coordinator can see it or act on it.
7. What's on file is what was sent, in the name of whoever sent it, and is never rewritten or removed.
8. Neither side can take away the other's chance to make an offer.
9. Nobody who is on file as having requested, offered, answered, filed, voided, inspected, conceded or
   dropped anything for one side of my deal is ever moved to the other.
10. No new receipt counts for a repair with a license that has no digit, or with work done over 90
    days before the request.
11. Every change to a deal's details, and every voiding, stays on file in the name of whoever made
    it. That leaves out what a build with no revisions did.
12. A fallback costs the seller exactly what both sides signed for, once, and only if it's due when
    the deal closes. A repair that counts as repaired costs nothing.
13. While a receipt stands for my repair, the buyer's word alone never turns it into money.
14. After closing, the statement's totals are the ones that the coordinator closed on, and each defect
    is in exactly one place.
15. A line that I've dropped never keeps my deal from closing.
16. Only the buyer's agent can drop a line, and the file always shows who did.
17. A repair that was last found done never costs its fallback unless the seller conceded it. That
    leaves out a deal that an older build closed.
18. Only a walkthrough made under a term decides that term. That leaves out a term that was signed
    under an older build.
19. No upgrade changes what a closed deal owes.

## Other rules
- A side's agent signs for it. Buyers, sellers and contractors have no accounts.
- One agent can't act for both sides of a deal at the same time.
- An agent who has acted for both sides of an old deal may stay where they are. Once they're taken
  off it, they can't return to either side.
- One amendment is open at a time. A new one, from either side, has to name it, and ends it.
- The seller refuses a line by offering to have it waived, and it's waived only once the buyer's side
  signs. A line that no signed amendment names stays undecided, unless the buyer's agent drops it.
- A line that both sides have waived can be dropped too, since nothing is owed for it.
- A receipt, a walkthrough or a concession that names a dropped line gets `not_a_repair`.
- An amendment changes only the lines that it names. If one of them shares a credit or a holdback
  with others, it has to name those too, and the old sum is dropped whole.
- A repair or a waiver is for one line. A credit or a holdback may be for several, and is from $0.01
  to $100,000,000.
- An amendment can't be offered or signed while one of its lines counts as repaired.
- A repair may be credited after its receipt is in, until the buyer's walkthrough finds it done. So a
  seller who offers a credit and then has the work done has to withdraw that offer, or the buyer can
  still sign it.
- Only what both sides have signed for is held back. An open repair turns into money only by an
  amendment, or at closing by a fallback that's due. Any other open repair keeps the deal from closing.
- A concession is for the terms that are in force when it's filed. An offer that's open then and is
  signed later starts unconceded, even if it repeats a term word for word.
- A concession is refused for its body (400), then as `closed`, then for who sent it (403), then as
  `over_quota`, and only then for its lines.
- What becomes of held money after closing is left to the escrow holder.
- The buyer's side says, in the request, which repairs need a licensed trade.
- A repair that needs no licensed trade needs no receipt. Every repair needs the buyer's walkthrough.
- A receipt or a walkthrough can name only lines whose agreed term is a repair. A receipt goes on
  counting if the line is amended and later becomes a repair again.
- Until closing, a later walkthrough or a voided receipt can reopen a repair. A walkthrough doesn't
  void a receipt, so a contractor who comes back to finish needs no new one.
- The latest amendment or walkthrough is the one with the highest number, whatever its time says.
- A license with no digit, a NUL and the year 0000 are refused as the body is read, as a blank text
  is. So that 400 comes before any 403 or 409 by the deal's rules.
- A receipt can't be dated after today's date in the furthest-ahead time zone.
- The buyer's agent may add defects until closing. None is edited or removed, so a mistaken one is
  dropped or waived by amendment, and requested again.
- The closing day is only for information. Nothing expires, and a deal may close before or after it.
- A deal can't close while an amendment is open. That includes one that names a dropped line and so
  can't be signed, which the buyer's agent can always end alone, by declining or withdrawing it.
- Replacing an agent withdraws their open offer. What they've already agreed or recorded stands.
  If they retry a saved write with its `Idempotency-Key`, they get `already_done`, and not its reply.
- A token that's replaced stops working at once, even for a request that's still arriving. Only one
  whose transaction had already begun can still finish.
- The admin can't read a deal with the admin's token, but can issue anyone's token.
- A deal can have 200 defects, 200 walkthroughs and 500 receipts. Each side can make 100 offers,
  whatever becomes of them, and can still sign or decline the other's after that.
- If both sides use up their offers with a line still hanging, the deal can't close, unless that line
  is undecided and gets dropped, or is a repair that gets finished or whose fallback comes due.
- A full quota of receipts, walkthroughs or concessions stays full, even for an agent who replaces
  another, and the seller's agent and the coordinator share the receipts. A repair that's left open has
  to be amended, unless its fallback is due.
- Deals are numbered in order, so the office can tell from a new one's id how many there are.
- Other programs aren't to add rows to the database. It takes a row that skips a number, and that
  deal's file then gets 500s until the gap is filled.
