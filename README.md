# Repairs Before Closing Day

A brokerage's HTTP service, on Postgres, that follows a home inspection's repair requests to closing
day. The buyer's agent lists the defects, and the two agents exchange numbered amendments until both
sign one. Receipts and the buyer's walkthrough then show what was done. Unfinished work becomes a
credit or held money, by a fallback that was agreed with the repair or by a further amendment. The
closing coordinator gets the open repairs, the credits and the money to hold back. NOTES.md has the
finer rules.

## Running it
`stet build` writes the program to tmp/main. It needs Postgres 14 or later, and creates its tables.

    export ADMIN_TOKEN=$(openssl rand -hex 16)
    DATABASE_URL=postgres://user:password@localhost/repairs tmp/main

It listens on 127.0.0.1:8080, unless you set `HOST` and `PORT`. To try it on a development database
that needs no setting up, run `kit/bin/with-database tmp/main`.

When you upgrade, stop the older build's copies first. One that has no `awaiting_receipt` would go on
charging for work that was found done. One that has no drops would let the agents sign a term for a
dropped line, which would then count. One that has no fallbacks would let an agent sign an offer
without seeing them, and one that has no revisions would go on changing deals and voiding receipts
with no record of who did it. None of them will start on a database that this one has used.

## An example
With the server running on an empty database, and the same `ADMIN_TOKEN` set:

```sh
get() { curl -s "127.0.0.1:8080$2" -H "Authorization: Bearer $1"; }
post() { curl -s "127.0.0.1:8080$2" -H "Authorization: Bearer $1" --json "${3:-}"; }
token() { sed 's/.*"token":"\([^"]*\)".*/\1/'; }

buyer=$(post $ADMIN_TOKEN /accounts '{"name": "Ann", "role": "agent"}' | token)
seller=$(post $ADMIN_TOKEN /accounts '{"name": "Bo", "role": "agent"}' | token)
closer=$(post $ADMIN_TOKEN /accounts '{"name": "Cy", "role": "coordinator"}' | token)
post $closer /deals '{"address": "12 Elm Street", "closing_on": "2027-03-31",
  "buyer_agent_id": 1, "seller_agent_id": 2, "coordinator_id": 3}'

post $buyer /deals/1/defects '{"defects": [
  {"description": "Double-tapped breaker", "trade": "electrical"},
  {"description": "Water heater leaks", "trade": "plumbing"},
  {"description": "Torn screen"}, {"description": "Gate sags"}, {"description": "Worn carpet"}]}'

# The seller will make two repairs, or else have $1,800 held back for the second. They offer one
# credit for two more lines, and refuse the last.
post $seller /deals/1/amendments '{"terms": [
  {"remedy": "repair", "lines": [1]},
  {"remedy": "repair", "lines": [2], "fallback": {"remedy": "holdback", "amount": 1800}},
  {"remedy": "credit", "lines": [3, 4], "amount": 250}, {"remedy": "waive", "lines": [5]}]}'
post $buyer /deals/1/amendments/1/sign

# The breaker is fixed, but the water heater isn't, so its fallback is due.
post $seller /deals/1/receipts '{"contractor": "Bright Electric", "trade": "electrical",
  "license": "E-40117", "invoice": "2291", "completed_on": "'$(date -u +%F)'", "lines": [1]}'
post $buyer /deals/1/walkthroughs '{"done": [1], "not_done": [2], "note": "The pan is still wet."}'

get $closer /deals/1/statement
post $closer /deals/1/close '{"credit_total": 250, "holdback_total": 1800}'
```

The statement is:

```json
{"undecided": [],
 "open_repairs": [{"line": 2, "description": "Water heater leaks", "trade": "plumbing",
   "needs_receipt": true, "walkthrough": "not_done",
   "fallback": {"remedy": "holdback", "amount": 1800.00, "status": "due"}}],
 "repaired": [1], "waived": [5],
 "credits": [{"amendment": 1, "lines": [3, 4], "amount": 250.00, "fallback": false}],
 "holdbacks": [], "credit_total": 250.00, "holdback_total": 0.00,
 "at_closing": {"credit_total": 250.00, "holdback_total": 1800.00},
 "open_amendment": null, "closed_at": null}
```

While a repair is open, its entry says whether it `needs_receipt`, and whether the `walkthrough`
found it `done` or `not_done`, or it's `not_seen`. Once the deal has closed, line 2 is in
`holdbacks` instead, with `"fallback": true`, and the two totals are those of `at_closing`.

A walkthrough counts only for the terms in force when it's recorded. A line's new term starts
`not_seen`, even if it repeats the old one or was already on offer. Other lines keep their findings, and
receipts go on counting. For a term that was signed under an older build, earlier walkthroughs count too.

## Dropping a line
The buyer's agent can take a line back by `POST /deals/:id/defects/:line/drop`, with no body and no
amendment. The line is in `waived` at once, and for good, so a repair that's wanted after all has to
be requested as a new line. `GET /defects` still lists it, and it counts toward the 200. Each line
there has `dropped_by` and `dropped_at`, which are null unless it was dropped.

A drop gets the first of these that applies: `closed`, 403, 404 for an unknown line, `already_dropped`
and `already_agreed`. That last is for a line with a signed repair, credit or holdback, which only an
amendment can waive.

Offering or signing an amendment that names a dropped line gets `already_dropped`, if no other refusal
applies. An offer that's open stays open, so it has to be countered, declined or withdrawn before closing.

## Fallbacks
A repair term may have a `fallback`, which is a `credit` or a `holdback`. It counts once both sides
sign, and goes when a signed amendment replaces that term. An open repair's `fallback` is null if it
has none. Otherwise its `status` is the first of these that applies:

| Status | When |
|-|-|
| `due` | The seller has conceded it |
| `awaiting_walkthrough` | No walkthrough has named the line under its present term |
| `awaiting_receipt` | The latest walkthrough found it done |
| `disputed` | A receipt names the line, isn't void, and is of its trade if it needs one |
| `due` | Otherwise |

A due repair stays open until closing, so the seller can still finish it and owe nothing.
`at_closing` is the two totals plus the fallbacks that are due, and closing applies those with no
further signature. Any other open repair gets `repair_open`. Credits and holdbacks are listed in the
order of their amendments, and then of their terms.

Closing checks only the two totals, and not which repairs they're for. So give the escrow holder the
statement as it reads after closing.

A deal that an older build closed keeps the statement that it closed on, which may charge for a repair
that was found done but had no receipt, or rest on a walkthrough of an earlier term.

A concession, such as `{"lines": [1, 2]}`, can't be taken back, but is only for the terms then in
force. It doesn't lapse when the repair is finished. A finished repair costs nothing, but if a later
walkthrough or a voided receipt reopens it, its fallback is due again, even while a receipt stands.

If a line can't be conceded, nothing is filed, and the first such line gets the first of
`no_such_line`, `not_a_repair`, `already_repaired`, `no_fallback` and `already_conceded` that applies.
A deal can have 200 concessions. Each is listed with its `number`, `lines`, `conceded_by` and
`conceded_at`.

## Routes
| Route | Who | What it does |
|-|-|-|
| `POST /accounts` | Admin | Adds an `agent` or a `coordinator`, and shows their token once |
| `POST /accounts/:id/token` | Admin | Replaces a token, which also shuts out someone who has left. It doesn't withdraw that account's open offers |
| `GET /accounts` | Admin, coordinators | Lists the accounts |
| `POST /deals` | Admin, coordinators | Opens a deal |
| `GET /deals` | Agents, coordinators | Lists the caller's deals. `?closed=false` leaves out closed ones |
| `GET /healthz` | Anyone | Gets 200, or 503 while the database is unreachable. It follows a change within five seconds |

Those two lists come 100 at a time, so pass a reply's `next` as `?after=`. The other routes are under
`/deals/:id`, and are a 404 to all but that deal's three people.

| Route | Who | What it does |
|-|-|-|
| `GET` the deal, `/defects`, `/amendments`, `/amendments/:n`, `/receipts`, `/walkthroughs`, `/concessions`, `/statement` | All three | Shows it |
| `PATCH` the deal | Coordinator | Changes the address, the closing day or the people |
| `GET /revisions` | All three | Lists those changes, oldest first, and is paged in the same way |
| `POST /defects` | Buyer's agent | Adds lines to the request |
| `POST /defects/:line/drop` | Buyer's agent | Takes a line back |
| `POST /amendments` | Either agent | Offers and signs terms. A counteroffer has `"counters": n` |
| `POST /amendments/:n/sign`, `/decline` | The other agent | Answers the open amendment |
| `POST /amendments/:n/withdraw` | The agent who offered it | Takes it back |
| `POST /receipts`, `/receipts/:n/void` | Seller's agent, coordinator | Files a receipt, or voids it |
| `POST /walkthroughs` | Buyer's agent | Records which repairs are done |
| `POST /concessions` | Seller's agent | Accepts that repairs are unfinished, so their fallbacks are due |
| `POST /close` | Coordinator | Closes the deal, on the two totals of the statement's `at_closing` |

A `trade` is one of asbestos, chimney, electrical, gas, general_contracting, hvac, lead, mold,
pest_control, plumbing, pool, radon, roofing, septic, structural and well. Amounts are in dollars,
exact to the cent. A refusal has an `error` sentence, and one by a deal's rules is a 409 with a
`code`. To retry a write safely, send it with an `Idempotency-Key` header. A key lasts a day, and a
retry after that is a new write. No text can have a NUL, and no date the year 0000. Either gets a 400
that names its `field`.

Signing, declining, withdrawing, voiding, dropping and replacing a token take no body. Each accepts an
empty one or `{}`. Any other gets a 400, before any refusal by the deal's rules, and changes nothing.

A `PATCH` that changes something adds a revision, with its `number`, `revised_by`, `revised_at`, and
the deal's details `before` and `after`. They have no quota.

A `PATCH` can't put an account on one side once it has acted for the other in that deal, and gets
`changed_sides` if no other refusal applies. Acting is requesting or dropping a line, signing or
declining any amendment, whatever became of it, filing or voiding a receipt, recording a walkthrough or
conceding. Time off the deal doesn't clear it. A defect shows `requested_by`, and an amendment shows
`declined_by`, which is null unless it was declined. Where an older build didn't record who acted, the
field is null, and that act counts for nobody.

A new receipt's `license` must have a digit from 0 to 9, though licenses aren't looked up. Its
`completed_on` can't be more than 90 days before the UTC date on which any of its lines was
requested. Otherwise it gets a 400 that names that `field`. A receipt that's already on file counts,
whatever its license or date. A void one shows `voided_by`, which is null if an older build voided it.

## What's proved, and what's tested
These are proved of the code in src/rules/, for every deal. A deal's *file* is all that's on record for
it, and an *action* is one change to that, such as an offer or a drop.

Amendments:
- The obligations are exactly the terms that both sides signed and haven't since replaced. Only
  signing changes them, and that takes the agent of the side that didn't make the offer.
- Each signature names the account that gave it. When an amendment is agreed, its two signers are
  the deal's two agents, who are different accounts.
- An amendment's terms and signatures never change, and no obligation ends unless each of its lines
  gets a new one.
- An offer ends only when it's signed, countered, declined or withdrawn, or its agent is replaced.
- Nobody but a side's own agent can use up that side's offers.

What's on file:
- A defect, a receipt, a walkthrough or a concession is filed as it was sent, in its sender's name.
  Voiding marks just the receipt that was named, with who voided it. Nothing else changes or removes any
  of them.
- Declining an offer records who declined it.
- No action adds a receipt that names a trade without a digit in its license, or whose work is dated
  over 90 days before one of its lines was requested.
- Each change to a deal's details makes one revision, which has both versions and names who made it,
  and nothing else makes one. Numbering, storing and listing them is only tested.

Dropped lines:
- Only the buyer's agent can drop a line, and only if no repair, credit or holdback is in force for it.
  The drop is filed in their name. No action undoes it, or makes anything owed for that line.
- A line that's dropped in that way is waived on the statement, and doesn't keep the deal from closing.
  An open offer that names it does, as any open offer would.

The statement and closing:
- Each defect is in exactly one place: undecided, an open repair, repaired, waived, one credit or one
  holdback. Its signed term decides which, or its fallback does if that was due when the deal closed.
  With no signed term, it's waived if it was dropped, and is otherwise undecided.
- Signing makes each line of the amendment `not_seen`, and a walkthrough makes each line that it names
  `done` or `not_done`. Nothing else changes a line's finding.
- An agreed repair counts as repaired just when its finding is `done` and, if it needs a trade, it has
  a receipt of that trade's that isn't void. An open repair says which of those it lacks.
- No defect is credited, held for or waived while it counts as repaired. But until closing, a later
  walkthrough or a voided receipt can reopen the repair.
- A defect that's credited, held for or waived can't count as repaired, unless both sides sign to make
  it a repair.
- An open repair shows the fallback that was signed for, with the status in the table above. A
  concession is for the terms in force when it's filed, and a term that's signed later starts
  unconceded.
- A fallback becomes a credit or a holdback only at closing, and never for a repair that counts as
  repaired. Nor does it for a repair that has a receipt, unless the seller has conceded it. A void
  receipt doesn't count, and neither does one that lacks the trade which the repair needs.
- A repair that was last found done never costs its fallback unless the seller has conceded that term.
  That leaves out deals that an older build closed. Telling those from the rest is only tested.
- Each sum on the statement has the lines and the amount that were signed for, and says whether it's
  a fallback. The two totals count each credit and holdback that's in force once, and `at_closing`
  adds each due fallback once. The order of the sums is only tested.
- A deal closes only when no amendment is open and every defect has ended or has a due fallback, and
  only on `at_closing`. Its statement then has those totals, and no action changes it.

Who may do what:
- An action is accepted just when its caller's part in the deal, the quotas and the deal's state allow
  it. One that's refused changes nothing. That doesn't mean that every deal can close, since the
  quotas can run out with a line still hanging.
- Each action that an agent takes leaves them on file as having acted for their side, for good. No
  action puts an account on one side once it's on file as having acted for the other.

These are proved of the routes:
- Each route that changes a deal's file takes its action for the signed-in account, with the number
  and the body that its handler was given, and doesn't succeed unless that action did. For `PATCH`,
  applying the body is only tested.
- No route takes any action on a file in the name of anyone but the account that it let in.
- Apart from opening a deal and the admin's two account routes, no route writes to the database but
  through `storage.change`, or the library's own record of idempotency keys.

The proofs cover one action at a time, on a file in memory, once its request has been read. These are
only tested: signing in, keeping deals apart, requests that arrive together, who may use the routes
that aren't under a deal, that the people put on a deal have the right roles, the times that are
recorded (from which the 90 days count), which refusal is sent, and all of the HTTP, JSON and SQL,
which includes loading and saving a file, and showing who dropped a line. The tests:
- compare generated histories with a plain model. They have up to six defects, and also revise the
  deal, replace and bring back people, set the clock back and crash the server.
- play a scene with and without a deal, and compare all that an outside agent and coordinator are
  sent. That leaves out timing, and a new deal's id, which tells how many deals there are.
- replace a token while a request is arriving, on every route.
- put a NUL in every text of every route's body, and the year 0000 in every date.
- send every `POST` bodies that it has no use for.
- open deals as older builds stored them.
- watch `/healthz` while the database refuses connections, falls silent and comes back.
- race requests within one server and across two, retry an offer after crashes, and fill a deal to
  every quota.

These are checked at run time:
- The form of each request, and of each row as it's read.
- What the proofs take for granted of a file, each time that it's loaded: its lists are numbered in
  order with no gap, only the last amendment is open, that one is signed by its side's present
  agent, no concession is for an open or a future amendment, and no amendment comes after a future
  walkthrough. A file that fails gets a 500.
- The database's own rules, which also hold against other programs' inserts, updates and deletes.
  An amendment starts open, keeps its terms and its first signature, is agreed only in the names of
  the deal's two agents, and is then final. No defect, drop, amendment, receipt, walkthrough,
  concession or revision is deleted. A defect, a drop, a walkthrough, a concession or a revision never
  changes, and a receipt only by being voided once. A drop is of a line that was requested. Nothing in
  a closed deal is added, changed or deleted. The database doesn't check that a deal was ready to
  close, that nothing is owed for a dropped line, that a new row is true, or that another program's
  change to a deal or voiding says who made it.
