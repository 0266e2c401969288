// Runs generated histories on the server and on a plain model, which is written from the spec and
// NOTES.md. The model keeps each line's current terms, where the server works them out afresh.
import json { Json }
import keys
import server/scenarios { Reply, kill, move_clock, start }
import ./helpers { Person, Sale, add_person, with_server }
import ./rules/amendment { Remedy, Status, Term, Usd }
import ./rules/deal { Deal }
import ./rules/defect { Line, NewDefect, Trade }

with scenarios
with Keys, keys.KeyChecks = helpers.test_keys()

// ## Steps

// A history has few lines and trades, so that its steps often meet.
const most_lines = 6

type Agent = buyer | seller
type Keeper = seller | coordinator
type Seat = buyer | seller | coordinator
type Contractor = electrician | plumber | handyman

// Who has to repair each of some new defects. Anyone may make a handyman's repair.
type Needs = List<Contractor> where 1 <= it.size <= 4

// What an offer says about one line. Lines with the same kind of money share one sum.
type Choice =
  | repair
  | repair_or_credit
  | repair_or_holdback
  | unnamed
  | waive
  | credit
  | other_credit
  | holdback

type Choices = [Choice; most_lines]

type Finding = done | not_done | not_seen
type Findings = [Finding; most_lines]

// It counts round the lines, the receipts or the agents that there are.
type Pick = Int where 0 <= it < most_lines

// Most lists of lines would be refused, so a step usually keeps just the agreed repairs.
type Scope = repairs | any_lines

// How a deal's address and closing day differ from the ones that it was opened with.
data Details { is_moved: Bool = false, is_postponed: Bool = false }

type Step =
  | request(Needs)
  | drop(Seat, Pick)
  | drop_undecided(Pick)
  | agree(Choices)
  | offer(Agent, Choices)
  | sign(Agent)
  | decline(Agent)
  | withdraw(Agent)
  | receipt(Keeper, [Bool; most_lines], Scope, Contractor)
  | void(Keeper, Pick)
  | walk(Findings, Scope)
  | concede([Bool; most_lines], Scope)
  | concede_one(Pick)
  | finish(Pick)
  | settle(Choice)
  | revise(Details)
  | replace(Seat)
  | swap_agents
  | bring_back(Agent, Pick)
  | close
  | set_clock_back
  | crash

type Steps = List<Step> where it.size <= 30

// ## The model

// `amendment` and `choice` together say which sum a line is part of.
data ModelLine {
  needs: Contractor,
  requested_by: Int,
  choice: Choice = :unnamed,
  amendment: Int = 0,
  finding: Finding = :not_seen,
  is_conceded: Bool = false,
  dropped_by: Int? = none,
  is_paid: Bool = false,  // Closing has applied its fallback.
}

data ModelOffer { by: Agent, choices: List<Choice> }
data ModelAmendment { status: Status, buyer_id: Int?, seller_id: Int?, declined_by: Int? = none }
data ModelReceipt { lines: List<Int>, contractor: Contractor, by: Int, voided_by: Int? = none }
data ModelWalkthrough { done: List<Int>, not_done: List<Int>, recorded_by: Int }
data ModelConcession { number: Int, lines: List<Int>, conceded_by: Int }
data ModelRevision { number: Int, revised_by: Int, before: Deal, after: Deal }

data Totals { credit_total: Usd, holdback_total: Usd }

data Model {
  details: Details = Details {},
  lines: List<ModelLine> = [],
  amendments: List<ModelAmendment> = [],
  open: ModelOffer? = none,
  receipts: List<ModelReceipt> = [],
  walkthroughs: List<ModelWalkthrough> = [],
  concessions: List<ModelConcession> = [],
  revisions: List<ModelRevision> = [],
  agents: List<Person>,              // All who have been on the deal.
  acted: Set<(Int, Agent)> = Set(),  // Each account that has acted, and for which side.
  is_closed: Bool = false,
}

fn is_money(choice: Choice) -> Bool { choice is :credit | :other_credit | :holdback }
fn has_fallback(choice: Choice) -> Bool { choice is :repair_or_credit | :repair_or_holdback }

// Each sum is different, so that a total shows which were counted.
fn cents_for(amendment: Int, choice: Choice) -> Int { amendment * 1001 + Int(choice) * 7 }
fn fallback_cents(amendment: Int, line: Int) -> Int { amendment * 100_003 + line * 53 }

fn Model.numbers(self) -> List<Int> { List.filled_by(@lines.size, at => at + 1) }

fn Model.is_repair(self, line: Int) -> Bool {
  @lines.get(line - 1) is some(found) and (found.choice is :repair or has_fallback(found.choice))
}

fn Model.lacks_receipt(self, line: Int) -> Bool {
  needs = @lines[line - 1].needs
  needs is not :handyman
    and not @receipts.any(
      each => each.contractor == needs and each.lines.has(line) and each.voided_by is none
    )
}

fn Model.is_repaired(self, line: Int) -> Bool {
  @is_repair(line) and @lines[line - 1].finding is :done and not @lacks_receipt(line)
}

// It's none unless the line is an unfinished repair that has a fallback.
fn Model.fallback_status(self, line: Int) -> Text? {
  found = try @lines.get(line - 1)
  if not has_fallback(found.choice) or @is_repaired(line) { return none }
  if found.is_conceded { return "due" }
  if found.finding is :not_seen { return "awaiting_walkthrough" }
  if found.finding is :done { return "awaiting_receipt" }

  for each in @receipts {
    is_of_its_trade = found.needs is :handyman or each.contractor == found.needs
    if each.lines.has(line) and each.voided_by is none and is_of_its_trade { return "disputed" }
  }

  "due"
}

fn Model.is_due(self, line: Int) -> Bool { @fallback_status(line) == "due" }

// Returns the code that a concession of this line is refused with.
fn Model.cannot_concede(self, line: Int) -> Text? {
  found = @lines.get(line - 1) else return "no_such_line"
  if not @is_repair(line) { return "not_a_repair" }
  if @is_repaired(line) { return "already_repaired" }
  if not has_fallback(found.choice) { return "no_fallback" }
  if found.is_conceded { return "already_conceded" }
  none
}

// Returns how a drop of this line is answered. Only an amendment can end what's owed for it.
fn Model.answer_to_drop(self, by: Seat, line: Int) -> Text {
  if @is_closed { return "closed" }
  if by is not :buyer { return "403" }
  found = @lines.get(line - 1) else return "404"
  if found.dropped_by is not none { return "already_dropped" }
  if found.choice is :unnamed | :waive { "204" } else { "already_agreed" }
}

fn Model.share_a_sum(self, a: Int, b: Int) -> Bool {
  is_money(@lines[a].choice)
    and @lines[a].choice == @lines[b].choice
    and @lines[a].amendment == @lines[b].amendment
}

// An offer has no choices for the lines that were requested after it.
fn Model.allows(self, choices: [Choice]) -> Bool {
  for at, choice in choices {
    if choice is :unnamed { continue }
    if @is_repaired(at + 1) or @lines[at].dropped_by is not none { return false }
    for other in 0..choices.size {
      if @share_a_sum(at, other) and choices[other] is :unnamed { return false }
    }
  }

  not @is_closed and choices.any(choice => choice is not :unnamed)
}

fn Model.total(self, kinds: [Choice]) -> Usd {
  sums = @lines
    .filter(line => kinds.has(line.choice))
    .map(line => cents_for(line.amendment, line.choice))

  Usd.units(Set.of(sums).keys().sum())
}

fn Model.fallbacks(self, kind: Choice, counts: fn(Int) -> Bool) -> Usd {
  lines = @numbers().filter(line => @lines[line - 1].choice == kind and counts(line))
  Usd.units(lines.sum(line => fallback_cents(@lines[line - 1].amendment, line)))
}

// The credits and the holdbacks, with the fallbacks of the lines that count.
fn Model.totals_with(self, counts: fn(Int) -> Bool) -> Totals {
  Totals {
    credit_total: @total([:credit, :other_credit]) + @fallbacks(:repair_or_credit, counts),
    holdback_total: @total([:holdback]) + @fallbacks(:repair_or_holdback, counts),
  }
}

fn Model.totals(self) -> Totals { @totals_with(line => @lines[line - 1].is_paid) }
fn Model.at_closing(self) -> Totals { @totals_with(line => @is_due(line)) }

fn Model.state(self, line: Int) -> Str {
  match @lines[line - 1].choice {
    :unnamed => "undecided"
    :repair_or_credit if @lines[line - 1].is_paid => "credits"
    :repair_or_holdback if @lines[line - 1].is_paid => "holdbacks"
    :repair | :repair_or_credit | :repair_or_holdback => if @is_repaired(line) {
      "repaired"
    } else {
      "open_repairs"
    }
    :waive => "waived"
    :credit | :other_credit => "credits"
    :holdback => "holdbacks"
  }
}

fn Model.blocks_closing(self, line: Int) -> Bool {
  @state(line) is "undecided" | "open_repairs" and not @is_due(line)
}

fn Model.add_signature(edit self, by: Agent, id: Int) {
  edit latest = @amendments[@amendments.size - 1]
  if by is :buyer { latest.buyer_id = id } else { latest.seller_id = id }
  @acted.add((id, by))
}

fn Model.end_offer(edit self, status: Status) {
  if @open.take() is not none { @amendments[@amendments.size - 1].status = status }
}

// ## Taking a step on both

fn fallback_remedy(choice: Choice) -> Remedy {
  if choice is :repair_or_credit { :credit } else { :holdback }
}

fn terms_of(number: Int, choices: [Choice]) -> List<Term> {
  var terms = List<Term>()
  for at, choice in choices {
    if choice is :repair { terms.push(helpers.repair(at + 1)) }
    if choice is :waive { terms.push(helpers.waive(at + 1)) }
    if has_fallback(choice) {
      amount = Usd.units(fallback_cents(number, at + 1))
      terms.push(helpers.repair_or(at + 1, fallback_remedy(choice), amount))
    }
  }

  for kind in Choice.all.filter(is_money) {
    var lines = List<Line>()
    for at, choice in choices {
      if choice == kind { lines.push(at + 1) }
    }

    if lines.is_empty() { continue }
    amount = Usd.units(cents_for(number, kind))
    terms.push(Term { remedy: if kind is :holdback { :holdback } else { :credit }, lines, amount })
  }

  terms
}

fn person(sale: Sale, agent: Agent) -> Person {
  if agent is :buyer { sale.buyer } else { sale.seller }
}

fn keeper(sale: Sale, by: Keeper) -> Person {
  if by is :seller { sale.seller } else { sale.coordinator }
}

fn trade_of(contractor: Contractor) -> Trade? {
  match contractor {
    :electrician => :electrical
    :plumber => :plumbing
    :handyman => none
  }
}

// Returns `is_allowed`, which the server has to agree with.
fn accepted(reply: Reply, is_allowed: Bool) -> Bool {
  expect reply.status() < 500 and (reply.status() < 300) == is_allowed
  is_allowed
}

fn Model.lines_where(self, scope: Scope, is_named: fn(Int) -> Bool) -> List<Int> {
  List
    .filled_by(most_lines, at => at + 1)
    .filter(line => is_named(line - 1) and (scope is :any_lines or @is_repair(line)))
}

fn Model.takes_evidence(self, lines: [Int]) -> Bool {
  not @is_closed and not lines.is_empty() and lines.all(line => @is_repair(line))
}

fn deal_body(details: Details, people: Sale) -> Text {
  address = if details.is_moved { "99 Oak Avenue" } else { "1 elm Street" }
  body = helpers.deal_body(address, people.buyer.id, people.seller.id, people.coordinator.id)
  if details.is_postponed { body.replace("2027-03-31", "2027-04-15") } else { body }
}

// Has the coordinator give the deal these details, and the people of `next`.
fn Model.revise(edit self, edit sale: Sale, details: Details, next: Sale) {
  (before, after) = (deal_body(@details, sale), deal_body(details, next))
  is_allowed = not @is_closed
    and next.buyer.id != next.seller.id
    and not @acted.has((next.buyer.id, :seller))
    and not @acted.has((next.seller.id, :buyer))

  if not accepted(sale.coordinator.client.patch(sale.path, after), is_allowed) { return }

  @details = details
  if after != before {
    @revisions.push(ModelRevision {
      number: @revisions.size + 1,
      revised_by: sale.coordinator.id,
      before: json.decode<Deal>(before),
      after: json.decode<Deal>(after),
    })
  }

  if @open is some(open) and person(next, open.by).id != person(sale, open.by).id {
    @end_offer(:withdrawn)
  }

  for was in [sale.buyer, sale.seller, sale.coordinator] {
    stays = [next.buyer.id, next.seller.id, next.coordinator.id].has(was.id)
    expect was.client.get("{sale.path}/statement").status() == if stays { 200 } else { 404 }
  }

  sale = next
}

fn Model.take_step(edit self, edit sale: Sale, step: Step) {
  match step {
    :request(needs) => {
      fitting = needs.first_items(most_lines - @lines.size)
      defects = fitting.map(each => NewDefect { description: "Crack", trade: trade_of(each) })
      if accepted(sale.request(defects), not @is_closed and not fitting.is_empty()) {
        for each in fitting {
          @lines.push(ModelLine { needs: each, requested_by: sale.buyer.id })
        }

        @acted.add((sale.buyer.id, :buyer))
      }
    }
    :drop(by, pick) => {
      sender = match by {
        :buyer => sale.buyer
        :seller => sale.seller
        :coordinator => sale.coordinator
      }

      expected = @answer_to_drop(by, pick + 1)
      expect helpers.outcome(sale.drop_line(pick + 1, by: sender)) == expected
      if expected == "204" {
        @lines[pick].choice = :waive
        @lines[pick].dropped_by = sender.id
        @acted.add((sender.id, :buyer))
      }
    }
    :drop_undecided(pick) => {
      undecided = @numbers().filter(line => @state(line) == "undecided")
      if undecided.is_empty() { return }
      @take_step(edit sale, :drop(:buyer, undecided[pick % undecided.size] - 1))
    }
    :agree(choices) => {
      @take_step(edit sale, :offer(:seller, choices))
      @take_step(edit sale, :sign(:buyer))
    }
    :offer(by, for_any_line) => {
      choices = copy for_any_line[..@lines.size]
      counters = @open.map(_ => @amendments.size)
      reply = sale.offer(person(sale, by), terms_of(@amendments.size + 1, choices), counters)
      if accepted(reply, @allows(choices)) {
        @end_offer(:countered)
        @amendments.push(ModelAmendment { status: :offered, buyer_id: none, seller_id: none })
        @add_signature(by, person(sale, by).id)
        @open = ModelOffer { by, choices }
      }
    }
    :sign(by) => {
      is_allowed = @open is some(open) and open.by != by and @allows(open.choices)
      if accepted(sale.sign(person(sale, by), @amendments.size), is_allowed)
          and @open is some(open) {
        for at, choice in open.choices {
          if choice is :unnamed { continue }
          @lines[at].choice = choice
          @lines[at].amendment = @amendments.size
          @lines[at].is_conceded = false
          @lines[at].finding = :not_seen
        }

        @add_signature(by, person(sale, by).id)
        @end_offer(:agreed)
      }
    }
    :decline(by) => {
      reply = sale.post(person(sale, by), "amendments/{@amendments.size}/decline")
      if accepted(reply, @open is some(open) and open.by != by) {
        @end_offer(:declined)
        @amendments[@amendments.size - 1].declined_by = person(sale, by).id
        @acted.add((person(sale, by).id, by))
      }
    }
    :withdraw(by) => {
      reply = sale.post(person(sale, by), "amendments/{@amendments.size}/withdraw")
      if accepted(reply, @open is some(open) and open.by == by) { @end_offer(:withdrawn) }
    }
    :receipt(by, named, scope, contractor) => {
      lines = @lines_where(scope, at => named[at])
      reply = sale.post(keeper(sale, by), "receipts", helpers.receipt(lines, trade_of(contractor)))
      if accepted(reply, @takes_evidence(lines)) {
        @receipts.push(ModelReceipt { lines, contractor, by: keeper(sale, by).id })
        if by is :seller { @acted.add((sale.seller.id, :seller)) }
      }
    }
    :void(by, pick) => {
      at = pick % (@receipts.size + 1)  // It may be one past the last.
      reply = sale.post(keeper(sale, by), "receipts/{at + 1}/void")
      if accepted(
        reply,
        not @is_closed and at < @receipts.size and @receipts[at].voided_by is none,
      ) {
        @receipts[at].voided_by = keeper(sale, by).id
        if by is :seller { @acted.add((sale.seller.id, :seller)) }
      }
    }
    :walk(findings, scope) => {
      done = @lines_where(scope, at => findings[at] is :done)
      not_done = @lines_where(scope, at => findings[at] is :not_done)
      if accepted(sale.walk(done, not_done), @takes_evidence(done + not_done)) {
        for line in done + not_done { @lines[line - 1].finding = findings[line - 1] }
        @walkthroughs.push(ModelWalkthrough { done, not_done, recorded_by: sale.buyer.id })
        @acted.add((sale.buyer.id, :buyer))
      }
    }
    :concede(named, scope) => {
      lines = @lines_where(scope, at => named[at]).reversed()
      refusals = lines.filter_map(line => @cannot_concede(line))
      expected: Text = if lines.is_empty() {
        "400"
      } else if @is_closed {
        "closed"
      } else {
        refusals.first() else "201"
      }

      expect helpers.outcome(sale.concede(lines)) == expected
      if expected == "201" {
        for line in lines { @lines[line - 1].is_conceded = true }
        number = @concessions.size + 1
        @concessions.push(ModelConcession { number, lines, conceded_by: sale.seller.id })
        @acted.add((sale.seller.id, :seller))
      }
    }
    :concede_one(pick) => {
      open = @numbers().filter(line => @fallback_status(line) is not none)
      if open.is_empty() { return }
      var named = [false; most_lines]
      named[open[pick % open.size] - 1] = true
      @take_step(edit sale, :concede(named, :any_lines))
    }
    :finish(pick) => {
      at = pick % @lines.size
      var named = [false; most_lines], findings: Findings = [:not_seen; most_lines]
      named[at] = true
      findings[at] = :done
      @take_step(edit sale, :receipt(:seller, named, :any_lines, @lines[at].needs))
      @take_step(edit sale, :walk(findings, :any_lines))
    }
    :settle(choice) => {
      var choices: Choices = [:unnamed; most_lines]
      for line in @numbers() {
        if @blocks_closing(line) { choices[line - 1] = choice }
      }

      @take_step(edit sale, :agree(choices))
    }
    :revise(details) => @revise(edit sale, details, copy sale)
    :replace(seat) => {
      new = add_person("newcomer", if seat is :coordinator { "coordinator" } else { "agent" })
      if seat is not :coordinator { @agents.push(new) }
      @revise(edit sale, @details, match seat {
        :buyer => Sale { ..copy sale, buyer: new }
        :seller => Sale { ..copy sale, seller: new }
        :coordinator => Sale { ..copy sale, coordinator: new }
      })
    }
    :swap_agents =>
      @revise(edit sale, @details, Sale { ..copy sale, buyer: sale.seller, seller: sale.buyer })
    :bring_back(side, pick) => {
      former = @agents[pick % @agents.size]
      @revise(edit sale, @details, match side {
        :buyer => Sale { ..copy sale, buyer: former }
        :seller => Sale { ..copy sale, seller: former }
      })
    }
    :close => {
      is_blocked = @numbers().any(line => @blocks_closing(line))
      totals = @at_closing()
      if accepted(
        sale.close(totals.credit_total, totals.holdback_total),
        not @is_closed and @open is none and not is_blocked,
      ) {
        for line in @numbers() { @lines[line - 1].is_paid = @is_due(line) }
        @is_closed = true
      }
    }
    :set_clock_back => move_clock(-10m)
    :crash => {
      kill()
      start([])
    }
  }
}

// ## Comparing them

data ShownLine { line: Int }
data ShownFallback { remedy: Remedy, amount: Usd, status: Text }

data ShownRepair {
  line: Int,
  trade: Trade?,
  needs_receipt: Bool,
  walkthrough: Finding,
  fallback: ShownFallback?,
}

data ShownSum { amendment: Int, lines: List<Int>, amount: Usd, fallback: Bool }

data Shown {
  undecided: List<ShownLine>,
  open_repairs: List<ShownRepair>,
  repaired: List<Int>,
  waived: List<Int>,
  credits: List<ShownSum>,
  holdbacks: List<ShownSum>,
  credit_total: Usd,
  holdback_total: Usd,
  at_closing: Totals,
  open_amendment: Int?,
}

Shown is Json

fn Model.compare(self, sale: Sale) {
  shown = json.decode<Shown>(sale.get("statement").body)
  for (state, lines) in [
    ("undecided", shown.undecided.map(each => each.line)),
    ("open_repairs", shown.open_repairs.map(each => each.line)),
    ("repaired", copy shown.repaired),
    ("waived", copy shown.waived),
    ("credits", shown.credits.flat_map(each => each.lines)),
    ("holdbacks", shown.holdbacks.flat_map(each => each.lines)),
  ] {
    expect lines.sorted() == @numbers().filter(line => @state(line) == state)
  }

  for open in shown.open_repairs {
    modeled = @lines[open.line - 1]
    expect open.trade == trade_of(modeled.needs)
    expect open.needs_receipt == @lacks_receipt(open.line)
    expect open.walkthrough == modeled.finding
    expect open.fallback == @fallback_status(open.line).map(status => ShownFallback {
      remedy: fallback_remedy(modeled.choice),
      amount: Usd.units(fallback_cents(modeled.amendment, open.line)),
      status,
    })
  }

  for sum in shown.credits + shown.holdbacks {
    for line in sum.lines {
      modeled = @lines[line - 1]
      expect sum.amendment == modeled.amendment and sum.fallback == modeled.is_paid
      expect sum.amount.units
        == if modeled.is_paid {
          fallback_cents(sum.amendment, line)
        } else {
          cents_for(sum.amendment, modeled.choice)
        }
    }
  }

  // An offer's terms are its repairs by line, and then its sums by kind.
  for sums in [shown.credits, shown.holdbacks] {
    expect sums
      .map(each => {
        place = if each.fallback {
          each.lines[0]
        } else {
          most_lines + Int(@lines[each.lines[0] - 1].choice)
        }

        (each.amendment, place)
      })
      .is_sorted()
  }

  totals = @totals()
  expect shown.credit_total == totals.credit_total and shown.holdback_total == totals.holdback_total
  expect shown.credits.sum(each => each.amount) == totals.credit_total
  expect shown.holdbacks.sum(each => each.amount) == totals.holdback_total
  expect shown.at_closing == @at_closing()
  expect shown.open_amendment == @open.map(_ => @amendments.size)
}

data ShownSigner is Json { account_id: Int }

data ShownAmendment is Json {
  status: Status,
  buyer_signature: ShownSigner?,
  seller_signature: ShownSigner?,
  declined_by: Int?,
}

data ShownDefect is Json { trade: Trade?, requested_by: Int, dropped_by: Int?, dropped_at: Moment? }

data ShownReceipt is Json {
  trade: Trade?,
  lines: List<Int>,
  filed_by: Int,
  voided_by: Int?,
  voided_at: Moment?,
}

ModelWalkthrough is Json
ModelConcession is Json
ModelRevision is Json

fn listed<T: Json + Owned>(sale: Sale, part: Str) -> List<T> {
  json.decode<List<T>>(sale.get(part).json_at("items"))
}

// The statement doesn't show all that's on file.
fn Model.compare_records(self, sale: Sale) {
  defects = listed<ShownDefect>(sale, "defects")
  expect defects.map(each => (each.trade, each.requested_by, each.dropped_by))
    == @lines.map(each => (trade_of(each.needs), each.requested_by, each.dropped_by))
  expect defects.all(each => (each.dropped_at is none) == (each.dropped_by is none))
  expect @amendments == listed<ShownAmendment>(sale, "amendments").map(each => ModelAmendment {
    status: each.status,
    buyer_id: each.buyer_signature?.account_id,
    seller_id: each.seller_signature?.account_id,
    declined_by: each.declined_by,
  })

  receipts = listed<ShownReceipt>(sale, "receipts")
  expect receipts.map(each => (each.trade, each.lines, each.filed_by, each.voided_by))
    == @receipts.map(each => (trade_of(each.contractor), each.lines, each.by, each.voided_by))
  expect receipts.all(each => (each.voided_at is none) == (each.voided_by is none))
  expect listed<ModelWalkthrough>(sale, "walkthroughs") == @walkthroughs
  expect listed<ModelConcession>(sale, "concessions") == @concessions
  expect listed<ModelRevision>(sale, "revisions") == @revisions
}

test "the server agrees with a plain model" (needs: Needs, first: Choices, steps: Steps) {
  set_time_limit(120s)
  with_server(() => {
    var sale = Sale(), model = Model { agents: [sale.buyer, sale.seller] }
    opening: List<Step> = [:request(needs), :agree(first)]
    ending: List<Step> = [:close, :withdraw(:buyer), :withdraw(:seller), :settle(:holdback), :close]
    for step in opening + steps + ending {
      model.take_step(edit sale, step)
      model.compare(sale)
    }

    model.compare_records(sale)

    // No history here uses up a quota, so the two sides can always get to closing.
    expect model.is_closed
  })
}
