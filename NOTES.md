# Notes

## Open questions
SPEC.md leaves these open. Each has the answer that the service gives today.

- **Who signs for a side?** Its agent does. Buyers, sellers and contractors have no accounts.
- **How much is held back for an unfinished repair?** Only what both sides have signed for. The
  service doesn't turn an open repair into money by itself, since that would change an obligation
  without an amendment. The deal can't close until the repair is finished or amended.
- **Is a refused line waived?** Only once the buyer's side signs. The seller refuses a line by
  offering to have it waived, and a line that no signed amendment names stays undecided.
- **Who says that a repair needs a licensed trade?** The buyer's side, in the request. The service
  records a contractor's license number, but doesn't look it up.
- **May a repair be credited once its receipt is in?** Yes, until the buyer's walkthrough finds it
  done. So a seller who offers a credit and then has the work done has to withdraw that offer, or
  the buyer can still sign it. The alternative is for a receipt to end such an offer.
- **What becomes of held money after closing?** That's left to the escrow holder.
- **What if both sides use up their 100 offers with a line still hanging?** The deal can't close,
  unless the line is a repair that gets finished. Neither side can bring that about alone.
- **What if someone fills a deal with receipts or walkthroughs?** No more can be added, even by an
  agent who replaces them, and the seller's agent and the coordinator share the receipts. A repair
  that's left open then has to be amended. The alternative is to let the admin raise a deal's quotas.
- **Will other programs add rows to the database?** It's assumed that they won't. The database takes
  a row that skips a number, and that deal's file then gets 500s until the gap is filled. It could
  be made to refuse one.
- **May the office know how many deals there are?** Yes. Deals are numbered in order, so a new one's
  id tells that.

## Rules that must always hold
1. Nothing that I owe or am owed changes unless both sides have signed the same amendment.
2. Each defect ends as repaired, credited, covered by held money or waived, and never as two of
   these. The seller never pays for a defect that counts as repaired.
3. A repair that needs a licensed trade stays open without that trade's receipt.
4. The coordinator's figures are the agreed ones: one credit for several lines counts once, and a
   credit that was replaced doesn't count.
5. A deal doesn't close with a defect left hanging, and nothing in it changes once it has closed.
6. Only a deal's two agents and its coordinator can see it or act on it.
7. What's on file is what was sent, in the name of whoever sent it, and is never rewritten or removed.
8. Neither side can take away the other's chance to make an offer.
9. Nobody who has acted for one side of my deal is ever moved to the other.
10. No new receipt counts for a repair with a license that has no digit, or with work done over 90
    days before the request.
11. Every change to a deal's details, and every voiding, stays on file in the name of whoever made
    it. Builds from before revisions kept neither.

## Other rules
- One agent can't act for both sides of a deal at the same time.
- Requesting a defect, declining an offer and voiding a receipt don't count as acting for a side.
- An agent who has acted for both sides of an old deal may stay where they are. Once they're taken
  off it, they can't return to either side.
- One amendment is open at a time. A new one, from either side, has to name it, and ends it.
- Who declined an offer isn't kept.
- An amendment changes only the lines that it names. If one of them shares a credit or a holdback
  with others, it has to name those too, and the old sum is dropped whole.
- A repair or a waiver is for one line. A credit or a holdback may be for several, and is from $0.01
  to $100,000,000.
- An amendment can't be offered or signed while one of its lines counts as repaired.
- A repair that needs no licensed trade needs no receipt. Every repair needs the buyer's walkthrough.
- A receipt or a walkthrough can name only lines whose agreed term is a repair. It goes on counting
  if the line is amended and later becomes a repair again.
- Until closing, a later walkthrough or a voided receipt can reopen a repair. A walkthrough doesn't
  void a receipt, so a contractor who comes back to finish needs no new one.
- The latest amendment or walkthrough is the one with the highest number, whatever its time says.
- A license with no digit, a NUL and the year 0000 are refused as the body is read, as a blank text
  is. So that 400 comes before any 403 or 409 by the deal's rules.
- A receipt can't be dated after today's date in the furthest-ahead time zone.
- The buyer's agent may add defects until closing. None is edited or removed, so a mistaken one is
  waived by amendment, and requested again.
- The closing day is only for information. Nothing expires, and a deal may close before or after it.
- A deal can't close while an amendment is open.
- Replacing an agent withdraws their open offer. What they've already agreed or recorded stands.
  If they retry a saved write with its `Idempotency-Key`, they get `already_done`, and not its reply.
- A token that's replaced stops working at once, even for a request that's still arriving. Only one
  whose transaction had already begun can still finish.
- The admin can't read a deal with the admin's token, but can issue anyone's token.
- A deal can have 200 defects, 200 walkthroughs and 500 receipts. Each side can make 100 offers,
  whatever becomes of them, and can still sign or decline the other's after that.
