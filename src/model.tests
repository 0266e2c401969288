// Runs generated histories on the server and on a plain model, which is written from the spec and
// NOTES.md. The model keeps each line's current terms, where the server works them out afresh.
import json { Json }
import keys
import server/scenarios { Reply, kill, start }
import ./helpers { Person, Sale, with_request }
import ./rules/amendment { Term, Usd }
import ./rules/defect { Line, Trade }

with scenarios
with Keys, keys.KeyChecks = helpers.test_keys()

// ## Steps

// The lines are those of `request_four`.
type Number = Int where 1 <= it <= 4
type Agent = buyer | seller
type Contractor = electrician | plumber | handyman

// What an offer says about one line. Lines with the same kind of money share one sum.
type Choice = repair | unnamed | waive | credit | other_credit | holdback
type Choices = [Choice; 4]

type Step =
  | agree(Choices)
  | offer(Agent, Choices)
  | sign(Agent)
  | decline(Agent)
  | withdraw(Agent)
  | receipt(Number, Contractor)
  | void_last_receipt
  | found(Number, Bool)
  | finish(Number)
  | close
  | crash

type Steps = List<Step> where it.size <= 30

// ## The model

// `amendment` and `choice` together say which sum a line is part of.
data ModelLine { choice: Choice = :unnamed, amendment: Int = 0, is_seen_done: Bool = false }
data ModelOffer { by: Agent, choices: Choices }
data ModelReceipt { line: Number, contractor: Contractor, is_void: Bool = false }

data Model {
  lines: List<ModelLine> = List.filled(4, ModelLine {}),
  amendments: Int = 0,
  open: ModelOffer? = none,
  receipts: List<ModelReceipt> = [],
  is_closed: Bool = false,
}

fn is_money(choice: Choice) -> Bool { choice is :credit | :other_credit | :holdback }

// Each sum is different, so that a total shows which were counted.
fn cents_for(amendment: Int, choice: Choice) -> Int { amendment * 1001 + Int(choice) * 7 }

fn needed_for(line: Number) -> Contractor? {
  match line {
    1 => :electrician
    2 => :plumber
    else => none
  }
}

fn Model.is_repaired(self, line: Number) -> Bool {
  if @lines[line - 1].choice is not :repair or not @lines[line - 1].is_seen_done { return false }
  needed = needed_for(line) else return true
  @receipts.has(ModelReceipt { line, contractor: needed })
}

fn Model.share_a_sum(self, a: Int, b: Int) -> Bool {
  is_money(@lines[a].choice)
    and @lines[a].choice == @lines[b].choice
    and @lines[a].amendment == @lines[b].amendment
}

fn Model.allows(self, choices: Choices) -> Bool {
  for at, choice in choices {
    if choice is :unnamed { continue }
    if @is_repaired(at + 1) { return false }
    for other in 0..4 {
      if @share_a_sum(at, other) and choices[other] is :unnamed { return false }
    }
  }

  not @is_closed and choices.any(choice => choice is not :unnamed)
}

fn Model.total(self, kinds: [Choice]) -> Usd {
  sums = @lines
    .filter(line => kinds.has(line.choice))
    .map(line => cents_for(line.amendment, line.choice))

  Usd.units(Set.of(sums).keys().sum())
}

fn Model.credits(self) -> Usd { @total([:credit, :other_credit]) }
fn Model.held(self) -> Usd { @total([:holdback]) }

fn Model.state(self, line: Number) -> Str {
  match @lines[line - 1].choice {
    :unnamed => "undecided"
    :repair => if @is_repaired(line) { "repaired" } else { "open_repairs" }
    :waive => "waived"
    :credit | :other_credit => "credits"
    :holdback => "holdbacks"
  }
}

// ## Taking a step on both

fn terms_of(number: Int, choices: Choices) -> List<Term> {
  var terms = List<Term>()
  for at, choice in choices {
    if choice is :repair { terms.push(helpers.repair(at + 1)) }
    if choice is :waive { terms.push(helpers.waive(at + 1)) }
  }

  for kind in Choice.all.filter(is_money) {
    var lines = List<Line>()
    for at, choice in choices {
      if choice == kind { lines.push(at + 1) }
    }

    if lines.is_empty() { continue }
    amount = Usd.units(cents_for(number, kind))
    terms.push(Term { remedy: if kind is :holdback { :holdback } else { :credit }, lines, amount })
  }

  terms
}

fn person(sale: Sale, agent: Agent) -> Person {
  if agent is :buyer { sale.buyer } else { sale.seller }
}

fn trade_of(contractor: Contractor) -> Trade? {
  match contractor {
    :electrician => :electrical
    :plumber => :plumbing
    :handyman => none
  }
}

// Returns `is_allowed`, which the server has to agree with.
fn accepted(reply: Reply, is_allowed: Bool) -> Bool {
  expect reply.status() < 500 and (reply.status() < 300) == is_allowed
  is_allowed
}

fn Model.take_step(edit self, sale: Sale, step: Step) {
  match step {
    :agree(choices) => {
      @take_step(sale, :offer(:seller, choices))
      @take_step(sale, :sign(:buyer))
    }
    :offer(by, choices) => {
      counters = @open.map(_ => @amendments)
      reply = sale.offer(person(sale, by), terms_of(@amendments + 1, choices), counters)
      if accepted(reply, @allows(choices)) {
        @amendments += 1
        @open = ModelOffer { by, choices }
      }
    }
    :sign(by) => {
      is_allowed = @open is some(open) and open.by != by and @allows(open.choices)
      if accepted(sale.sign(person(sale, by), @amendments), is_allowed)
          and @open.take() is some(open) {
        for at, choice in open.choices {
          if choice is :unnamed { continue }
          @lines[at].choice = choice
          @lines[at].amendment = @amendments
        }
      }
    }
    :decline(by) => {
      reply = sale.post(person(sale, by), "amendments/{@amendments}/decline")
      if accepted(reply, @open is some(open) and open.by != by) { @open = none }
    }
    :withdraw(by) => {
      reply = sale.post(person(sale, by), "amendments/{@amendments}/withdraw")
      if accepted(reply, @open is some(open) and open.by == by) { @open = none }
    }
    :receipt(line, contractor) => {
      reply = sale.post(sale.seller, "receipts", helpers.receipt([line], trade_of(contractor)))
      if accepted(reply, not @is_closed and @lines[line - 1].choice is :repair) {
        @receipts.push(ModelReceipt { line, contractor })
      }
    }
    :void_last_receipt => {
      reply = sale.post(sale.coordinator, "receipts/{@receipts.size}/void")
      if accepted(reply, not @is_closed and @receipts.last() is some(last) and not last.is_void) {
        @receipts[@receipts.size - 1].is_void = true
      }
    }
    :found(line, is_done) => {
      reply = if is_done { sale.walk(done: [line]) } else { sale.walk(not_done: [line]) }
      if accepted(reply, not @is_closed and @lines[line - 1].choice is :repair) {
        @lines[line - 1].is_seen_done = is_done
      }
    }
    :finish(line) => {
      @take_step(sale, :receipt(line, needed_for(line) else :handyman))
      @take_step(sale, :found(line, true))
    }
    :close => {
      have_ended = [1, 2, 3, 4].all(line => @state(line) is not "undecided" | "open_repairs")
      if accepted(
        sale.close(@credits(), @held()),
        not @is_closed and @open is none and have_ended,
      ) {
        @is_closed = true
      }
    }
    :crash => {
      kill()
      start([])
    }
  }
}

// ## Comparing them

data ShownLine { line: Int }
data ShownSum { lines: List<Int>, amount: Usd }

data Shown {
  undecided: List<ShownLine>,
  open_repairs: List<ShownLine>,
  repaired: List<Int>,
  waived: List<Int>,
  credits: List<ShownSum>,
  holdbacks: List<ShownSum>,
  credit_total: Usd,
  holdback_total: Usd,
  open_amendment: Int?,
}

Shown is Json

fn Model.compare(self, sale: Sale) {
  shown = json.decode<Shown>(sale.get("statement").body)
  for (state, lines) in [
    ("undecided", shown.undecided.map(each => each.line)),
    ("open_repairs", shown.open_repairs.map(each => each.line)),
    ("repaired", copy shown.repaired),
    ("waived", copy shown.waived),
    ("credits", shown.credits.flat_map(each => each.lines)),
    ("holdbacks", shown.holdbacks.flat_map(each => each.lines)),
  ] {
    expect lines.sorted() == [1, 2, 3, 4].filter(line => @state(line) == state)
  }

  expect shown.credit_total == @credits() and shown.holdback_total == @held()
  expect shown.credits.sum(each => each.amount) == @credits()
  expect shown.holdbacks.sum(each => each.amount) == @held()
  expect shown.open_amendment == @open.map(_ => @amendments)
}

test "the server agrees with a plain model" (first: Choices, steps: Steps) {
  set_time_limit(120s)
  with_request(sale => {
    var model = Model {}
    for step in [Step.agree(first)] + steps + [:close] {
      model.take_step(sale, step)
      model.compare(sale)
    }
  })
}
