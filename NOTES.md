# Notes

## Open questions
SPEC.md leaves these open. Each has the answer that the service gives today.

- **Who signs for a side?** Its agent does. Buyers, sellers and contractors have no accounts.
- **How much is held back for an unfinished repair?** Only what both sides have signed for. The
  service doesn't turn an open repair into money by itself, since that would change an obligation
  without an amendment. The deal can't close until the repair is finished or amended.
- **Is a refused line waived?** Only once the buyer's side signs. The seller refuses a line by
  offering to have it waived, and a line that no signed amendment names stays undecided.
- **Who says that a repair needs a licensed trade?** The buyer's side, in the request. The service
  records a contractor's license number, but doesn't look it up.
- **What becomes of held money after closing?** That's left to the escrow holder.

## Rules that must always hold
1. Nothing that I owe or am owed changes unless both sides have signed the same amendment.
2. Each defect ends as repaired, credited, covered by held money or waived, and never as two of
   these. The seller never pays twice for one defect.
3. A repair that needs a licensed trade stays open without that trade's receipt.
4. The coordinator's figures are the agreed ones: one credit for several lines counts once, and a
   credit that was replaced doesn't count.
5. A deal doesn't close with a defect left hanging, and nothing in it changes once it has closed.
6. Only a deal's two agents and its coordinator can see it or act on it.
