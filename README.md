# Repairs Before Closing Day

This is an HTTP service for a real estate brokerage. It follows the repairs that a buyer asks for after
a home inspection, and tells the closing coordinator which are still open, what the seller credits the
buyer, and how much money to hold back. It keeps its data in Postgres.

Each sale is a *deal* with three people: the buyer's agent, the seller's agent and a coordinator. An
agent signs for their side, so buyers, sellers and contractors need no accounts. A deal goes like this:

1. The buyer's agent lists the defects, each on a numbered *line*.
2. The agents exchange numbered *amendments* until both sign one. Its *terms* say which lines are to be
   repaired, credited, covered by held money or waived.
3. Contractors' receipts and the buyer's walkthrough show which repairs were made.
4. An unfinished repair becomes money, by a *fallback* that was agreed with it or by a further amendment.
5. The coordinator reads the deal's *statement*, and closes the deal on its totals.

## Running it
Build the program, choose a token for the admin, and start it on a development database that needs no
setting up:

    stet build
    export ADMIN_TOKEN=$(openssl rand -hex 16)
    kit/bin/with-database tmp/main &

For real use it needs Postgres 14 or later, in which it creates its own tables:

    DATABASE_URL=postgres://user:password@localhost/repairs tmp/main

It listens on 127.0.0.1:8080, unless you set `HOST` and `PORT`. If an older build has used the database,
read [Upgrading](#upgrading) first.

## An example
This takes one deal from its request to its closing. Run it in the same shell, once the server has
started on an empty database.

```sh
get() { curl -s "127.0.0.1:8080$2" -H "Authorization: Bearer $1"; }
post() { curl -s "127.0.0.1:8080$2" -H "Authorization: Bearer $1" --json "${3:-}"; }
token() { sed 's/.*"token":"\([^"]*\)".*/\1/'; }

buyer=$(post $ADMIN_TOKEN /accounts '{"name": "Ann", "role": "agent"}' | token)
seller=$(post $ADMIN_TOKEN /accounts '{"name": "Bo", "role": "agent"}' | token)
closer=$(post $ADMIN_TOKEN /accounts '{"name": "Cy", "role": "coordinator"}' | token)
post $closer /deals '{"address": "12 Elm Street", "closing_on": "2027-03-31",
  "buyer_agent_id": 1, "seller_agent_id": 2, "coordinator_id": 3}'

post $buyer /deals/1/defects '{"defects": [
  {"description": "Double-tapped breaker", "trade": "electrical"},
  {"description": "Water heater leaks", "trade": "plumbing"},
  {"description": "Torn screen"}, {"description": "Gate sags"}, {"description": "Worn carpet"}]}'

# The seller will make two repairs, or else have $1,800 held back for the second. They offer one
# credit for two more lines, and refuse the last.
post $seller /deals/1/amendments '{"terms": [
  {"remedy": "repair", "lines": [1]},
  {"remedy": "repair", "lines": [2], "fallback": {"remedy": "holdback", "amount": 1800}},
  {"remedy": "credit", "lines": [3, 4], "amount": 250}, {"remedy": "waive", "lines": [5]}]}'
post $buyer /deals/1/amendments/1/sign

# The breaker is fixed, but the water heater isn't, so its fallback is due.
post $seller /deals/1/receipts '{"contractor": "Bright Electric", "trade": "electrical",
  "license": "E-40117", "invoice": "2291", "completed_on": "'$(date -u +%F)'", "lines": [1]}'
post $buyer /deals/1/walkthroughs '{"done": [1], "not_done": [2], "note": "The pan is still wet."}'

get $closer /deals/1/statement
post $closer /deals/1/close '{"credit_total": 250, "holdback_total": 1800}'
```

The statement is:

```json
{"undecided": [],
 "open_repairs": [{"line": 2, "description": "Water heater leaks", "trade": "plumbing",
   "needs_receipt": true, "walkthrough": "not_done",
   "fallback": {"remedy": "holdback", "amount": 1800.00, "status": "due"}}],
 "repaired": [1], "waived": [5],
 "credits": [{"amendment": 1, "lines": [3, 4], "amount": 250.00, "fallback": false}],
 "holdbacks": [], "credit_total": 250.00, "holdback_total": 0.00,
 "at_closing": {"credit_total": 250.00, "holdback_total": 1800.00},
 "open_amendment": null, "closed_at": null}
```

Once the deal has closed, line 2 is in `holdbacks` instead, with `"fallback": true`, and the two totals
are those of `at_closing`. When you're done, `kill %1` stops the server.

## Routes
A caller sends their token in an `Authorization: Bearer` header.

| Route | Who | What it does |
|-|-|-|
| `POST /accounts` | Admin | Adds an `agent` or a `coordinator`, and shows their token once |
| `POST /accounts/:id/token` | Admin | Replaces a token, which also shuts out someone who has left. It doesn't withdraw that account's open offers |
| `GET /accounts` | Admin, coordinators | Lists the accounts |
| `POST /deals` | Admin, coordinators | Opens a deal |
| `GET /deals` | Agents, coordinators | Lists the caller's deals. `?closed=false` leaves out closed ones |
| `GET /healthz` | Anyone | Gets 200, or 503 while the database is unreachable. It follows a change within five seconds |

Those two lists come 100 at a time, so pass a reply's `next` as `?after=`. The other routes are under
`/deals/:id`, and are a 404 to all but that deal's three people.

| Route | Who | What it does |
|-|-|-|
| `GET` the deal, `/defects`, `/amendments`, `/amendments/:n`, `/receipts`, `/walkthroughs`, `/concessions`, `/statement` | All three | Shows it |
| `PATCH` the deal | Coordinator | Changes the address, the closing day or the people |
| `GET /revisions` | All three | Lists those changes, oldest first, and is paged in the same way |
| `POST /defects` | Buyer's agent | Adds lines to the request |
| `POST /defects/:line/drop` | Buyer's agent | Takes a line back |
| `POST /amendments` | Either agent | Offers and signs terms. A counteroffer has `"counters": n` |
| `POST /amendments/:n/sign`, `/decline` | The other agent | Answers the open amendment |
| `POST /amendments/:n/withdraw` | The agent who offered it | Takes it back |
| `POST /receipts`, `/receipts/:n/void` | Seller's agent, coordinator | Files a receipt, or voids it |
| `POST /walkthroughs` | Buyer's agent | Records which repairs are done |
| `POST /concessions` | Seller's agent | Accepts that repairs are unfinished, so their fallbacks are due |
| `POST /close` | Coordinator | Closes the deal, on the two totals of the statement's `at_closing` |

Bodies are JSON, and amounts are in dollars, exact to the cent. A refusal has an `error` sentence, and
one by a deal's rules is a 409 with a `code`. No text can have a NUL, and no date the year 0000. Either
gets a 400 that names its `field`.

Signing, declining, withdrawing, voiding, dropping and replacing a token take no body. Each accepts an
empty one or `{}`. Any other gets a 400, before any refusal by the deal's rules, and changes nothing.

To retry a write safely, send it with an `Idempotency-Key` header. A key lasts a day, and a retry after
that is a new write.

## The rules of a deal
NOTES.md has the quotas and the finer points.

### The request
The buyer's agent may add defects until closing. Each shows who it was `requested_by`, and has a `trade`
if its repair needs a licensed one. The trades are asbestos, chimney, electrical, gas,
general_contracting, hvac, lead, mold, pest_control, plumbing, pool, radon, roofing, septic, structural
and well.

The buyer's agent can also *drop* a line, which takes no amendment. The line is in `waived` at once, and
for good, so a repair that's wanted after all has to be requested as a new line. `GET /defects` still
lists it, and it counts toward a deal's 200 defects. Each line there has `dropped_by` and `dropped_at`,
which are null unless it was dropped.

A drop gets the first of these that applies: `closed`, 403, 404 for an unknown line, `already_dropped`
and `already_agreed`. That last is for a line with a signed repair, credit or holdback, which only an
amendment can waive.

### Amendments
A term's `remedy` is `repair`, `credit`, `holdback` or `waive`. The seller refuses a line by offering to
have it waived. An amendment changes nothing until the other side signs it, and then changes only the
lines that it names. A line that no signed amendment names is undecided, unless it was dropped.

One amendment is open at a time. A new one, from either side, has to name it in `counters`, and ends it.
An amendment's `declined_by` is null unless it was declined.

Offering or signing an amendment that names a dropped line gets `already_dropped`, if no other refusal
applies. An offer that's open stays open, so it has to be countered, declined or withdrawn before closing.

### Receipts and walkthroughs
A repair is finished, and counts as repaired, when the buyer's latest walkthrough of it found it done
and, if it needs a trade, a receipt of that trade's names it. Until then, its entry on the statement says
whether it `needs_receipt`, and whether the `walkthrough` found it `done` or `not_done`, or it's
`not_seen`.

A new receipt's `license` must have a digit from 0 to 9, though licenses aren't looked up. Its
`completed_on` can't be more than 90 days before the UTC date on which any of its lines was requested.
Otherwise it gets a 400 that names that `field`. A receipt that's voided stays on file, shows who it was
`voided_by`, and no longer counts.

A walkthrough counts only for the terms in force when it's recorded. A line's new term starts
`not_seen`, even if it repeats the old one or was already on offer. Other lines keep their findings, and
receipts go on counting.

### Fallbacks and concessions
A repair term may have a `fallback`, which is a `credit` or a `holdback`. It counts once both sides
sign, and goes when a signed amendment replaces that term. An open repair's `fallback` is null if it
has none. Otherwise its `status` is the first of these that applies:

| Status | When |
|-|-|
| `due` | The seller has conceded it |
| `awaiting_walkthrough` | No walkthrough has named the line under its present term |
| `awaiting_receipt` | The latest walkthrough found it done |
| `disputed` | A receipt names the line, isn't void, and is of its trade if it needs one |
| `due` | Otherwise |

A due repair stays open until closing, so the seller can still finish it and owe nothing.

By a *concession*, such as `{"lines": [1, 2]}`, the seller's agent accepts that those repairs are
unfinished. It can't be taken back, but is only for the terms then in force, and not for an offer that's
still open. A finished repair costs nothing, but its concession doesn't lapse. So if a later walkthrough
or a voided receipt reopens the repair, its fallback is due again, even while a receipt stands.

If a line can't be conceded, nothing is filed, and the first such line gets the first of
`no_such_line`, `not_a_repair`, `already_repaired`, `no_fallback` and `already_conceded` that applies.
A deal can have 200 concessions. Each is listed with its `number`, `lines`, `conceded_by` and
`conceded_at`.

### Closing
The statement's `at_closing` is its two totals plus the fallbacks that are due, and closing applies
those with no further signature. Any other open repair gets `repair_open`. A deal also can't close while
a line is undecided or an amendment is open. Credits and holdbacks are listed in the order of their
amendments, and then of their terms.

Closing checks only the two totals, and not which repairs they're for. So give the escrow holder the
statement as it reads after closing.

### Changing a deal's details or people
A `PATCH` that changes something adds a revision, with its `number`, `revised_by`, `revised_at`, and
the deal's details `before` and `after`. They have no quota.

A `PATCH` can't put an account on one side once it has acted for the other in that deal, and gets
`changed_sides` if no other refusal applies. Acting is requesting or dropping a line, offering, signing
or declining any amendment, whatever became of it, filing or voiding a receipt, recording a walkthrough
or conceding. Time off the deal doesn't clear it.

## What's proved, and what's tested
A deal's *file* is all that's on record for it, and an *action* is one change to that, such as an offer
or a drop. The proofs cover one action at a time, on a file in memory, once its request has been read.
`stet prove --thorough` checks them, and `stet test --thorough --scripts` runs the tests.

### Proved of the rules
These hold of the code in src/rules/, for every deal.

Amendments:
- The obligations are exactly the terms that both sides signed and haven't since replaced. Only
  signing changes them, and that takes the agent of the side that didn't make the offer.
- Each signature names the account that gave it. When an amendment is agreed, its two signers are
  the deal's two agents, who are different accounts.
- An amendment's terms and signatures never change, and no obligation ends unless each of its lines
  gets a new one.
- An offer ends only when it's signed, countered, declined or withdrawn, or its agent is replaced.
- Nobody but a side's own agent can use up that side's offers.

What's on file:
- A defect, a receipt, a walkthrough or a concession is filed as it was sent, in its sender's name.
  Voiding marks just the receipt that was named, with who voided it. Nothing else changes or removes any
  of them.
- Declining an offer records who declined it.
- No action adds a receipt that names a trade without a digit in its license, or whose work is dated
  over 90 days before one of its lines was requested.
- Each change to a deal's details makes one revision, which has both versions and names who made it,
  and nothing else makes one. Numbering, storing and listing them is only tested.

Dropped lines:
- Only the buyer's agent can drop a line, and only if no repair, credit or holdback is in force for it.
  The drop is filed in their name. No action undoes it, or makes anything owed for that line.
- A line that's dropped in that way is waived on the statement, and doesn't keep the deal from closing.
  An open offer that names it does, as any open offer would.

The statement and closing:
- Each defect is in exactly one place: undecided, an open repair, repaired, waived, one credit or one
  holdback. Its signed term decides which, or its fallback does if that was due when the deal closed.
  With no signed term, it's waived if it was dropped, and is otherwise undecided.
- Signing makes each line of the amendment `not_seen`, and a walkthrough makes each line that it names
  `done` or `not_done`. Nothing else changes a line's finding.
- An agreed repair counts as repaired just when its finding is `done` and, if it needs a trade, it has
  a receipt of that trade's that isn't void. An open repair says which of those it lacks.
- No defect is credited, held for or waived while it counts as repaired. But until closing, a later
  walkthrough or a voided receipt can reopen the repair.
- A defect that's credited, held for or waived can't count as repaired, unless both sides sign to make
  it a repair.
- An open repair shows the fallback that was signed for, with the status in the table above. A
  concession is for the terms in force when it's filed, and a term that's signed later starts
  unconceded.
- A fallback becomes a credit or a holdback only at closing, and never for a repair that counts as
  repaired. Nor does it for a repair that has a receipt, unless the seller has conceded it. A void
  receipt doesn't count, and neither does one that lacks the trade which the repair needs.
- A repair that was last found done never costs its fallback unless the seller has conceded that term.
  That leaves out a deal that closed before this was the rule (see [Upgrading](#upgrading)).
- Each sum on the statement has the lines and the amount that were signed for, and says whether it's
  a fallback. The two totals count each credit and holdback that's in force once, and `at_closing`
  adds each due fallback once. The order of the sums is only tested.
- A deal closes only when no amendment is open and every defect has ended or has a due fallback, and
  only on `at_closing`. Its statement then has those totals, and no action changes it.

Who may do what:
- An action is accepted just when its caller's part in the deal, the quotas and the deal's state allow
  it. One that's refused changes nothing. That doesn't mean that every deal can close, since the
  quotas can run out with a line still hanging.
- Each action that an agent takes leaves them on file as having acted for their side, for good. No
  action puts an account on one side once it's on file as having acted for the other.

### Proved of the routes
- Each route that changes a deal's file takes its action for the signed-in account, with the number
  and the body that its handler was given, and doesn't succeed unless that action did. For `PATCH`,
  applying the body is only tested.
- No route takes any action on a file in the name of anyone but the account that it let in.
- Apart from opening a deal and the admin's two account routes, no route writes to the database but
  through `storage.change`, or the library's own record of idempotency keys.

### Only tested
- All of the HTTP, JSON and SQL is only tested. That includes loading and saving a file, and showing who
  dropped a line.
- So are signing in, keeping deals apart, who may use the routes that aren't under a deal, and that the
  people put on a deal have the right roles.
- So are requests that arrive together, which refusal is sent, and the times that are recorded, from
  which the 90 days count.

The tests go through the rules one by one, and they also:
- compare generated histories with a plain model. They have up to six defects, and also revise the
  deal, replace and bring back people, set the clock back and crash the server.
- play a scene with and without a deal, and compare all that an outside agent and coordinator are
  sent. That leaves out timing, and a new deal's id, which tells how many deals there are.
- replace a token while a request is arriving, on every route.
- put a NUL in every text of every route's body, and the year 0000 in every date.
- send every `POST` bodies that it has no use for.
- watch `/healthz` while the database refuses connections, falls silent and comes back.
- race requests within one server and across two, retry an offer after crashes, and fill a deal to
  every quota.

### Checked as it runs
- The form of each request is checked, and so is that of each row as it's read.
- Each time that a file is loaded, what the proofs take for granted is checked: its lists are numbered
  in order with no gap, only the last amendment is open, that one is signed by its side's present agent,
  no concession is for an open or a future amendment, and no amendment comes after a future walkthrough.
  A file that fails gets a 500.
- The database has its own rules, which also hold against other programs' inserts, updates and deletes.
  An amendment starts open, keeps its terms and its first signature, is agreed only in the names of
  the deal's two agents, and is then final. No defect, drop, amendment, receipt, walkthrough,
  concession or revision is deleted. A defect, a drop, a walkthrough, a concession or a revision never
  changes, and a receipt only by being voided once. A drop is of a line that was requested. Nothing in
  a closed deal is added, changed or deleted. The database doesn't check that a deal was ready to
  close, that nothing is owed for a dropped line, that a new row is true, or that another program's
  change to a deal or voiding says who made it.

## Upgrading
Stop the older build's copies before you start this one. A build in this table won't start on a database
that this one has used, but a copy that's still running would break today's rules:

| A build that has no | Would |
|-|-|
| `awaiting_receipt` | Go on charging for work that was found done |
| Drops | Let the agents sign a term for a dropped line, which would then count |
| Fallbacks | Let an agent sign an offer without seeing them |
| Revisions | Go on changing deals and voiding receipts with no record of who did it |

What an older build stored isn't rewritten, so it has these exceptions to the rules above:
- A deal that closed before there was `awaiting_receipt` keeps the statement that it closed on. That may
  charge for a repair that was found done but had no receipt, or rest on a walkthrough of an earlier term.
- For a term that was signed before then, earlier walkthroughs count too.
- A receipt that's already on file counts, whatever its license or date.
- Where a build didn't record who acted, `requested_by`, `declined_by` or `voided_by` is null, and that
  act counts for nobody. A change to a deal that was made before there were revisions isn't listed.
- An agent who has already acted for both sides of a deal may stay where they are. Once they're taken
  off it, they can't return to either side.

Opening deals as older builds stored them, and telling those from the rest, is only tested.
