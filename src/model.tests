// Runs generated histories on the server and on a plain model, which is written from the spec and
// NOTES.md. The model keeps each line's current terms, where the server works them out afresh.
import json { Json }
import keys
import server/scenarios { Reply, kill, start }
import ./helpers { Person, Sale, with_server }
import ./rules/amendment { Term, Usd }
import ./rules/defect { Line, NewDefect, Trade }

with scenarios
with Keys, keys.KeyChecks = helpers.test_keys()

// ## Steps

// A history has few lines and trades, so that its steps often meet.
const most_lines = 6

type Agent = buyer | seller
type Contractor = electrician | plumber | handyman

// Who has to repair each of some new defects. Anyone may make a handyman's repair.
type Needs = List<Contractor> where 1 <= it.size <= 4

// What an offer says about one line. Lines with the same kind of money share one sum.
type Choice = repair | unnamed | waive | credit | other_credit | holdback
type Choices = [Choice; most_lines]

type Finding = done | not_done | not_seen
type Findings = [Finding; most_lines]

// It counts round the lines or the receipts that there are.
type Pick = Int where 0 <= it < most_lines

// Most lists of lines would be refused, so a step usually keeps just the agreed repairs.
type Scope = repairs | any_lines

type Step =
  | request(Needs)
  | agree(Choices)
  | offer(Agent, Choices)
  | sign(Agent)
  | decline(Agent)
  | withdraw(Agent)
  | receipt([Bool; most_lines], Scope, Contractor)
  | void(Pick)
  | walk(Findings, Scope)
  | finish(Pick)
  | settle(Choice)
  | close
  | crash

type Steps = List<Step> where it.size <= 30

// ## The model

// `amendment` and `choice` together say which sum a line is part of.
data ModelLine {
  needs: Contractor,
  choice: Choice = :unnamed,
  amendment: Int = 0,
  finding: Finding = :not_seen,
}

data ModelOffer { by: Agent, choices: List<Choice> }
data ModelReceipt { lines: List<Int>, contractor: Contractor, is_void: Bool = false }

data Model {
  lines: List<ModelLine> = [],
  amendments: Int = 0,
  open: ModelOffer? = none,
  receipts: List<ModelReceipt> = [],
  is_closed: Bool = false,
}

fn is_money(choice: Choice) -> Bool { choice is :credit | :other_credit | :holdback }

// Each sum is different, so that a total shows which were counted.
fn cents_for(amendment: Int, choice: Choice) -> Int { amendment * 1001 + Int(choice) * 7 }

fn Model.numbers(self) -> List<Int> { List.filled_by(@lines.size, at => at + 1) }

fn Model.is_repair(self, line: Int) -> Bool { @lines.get(line - 1)?.choice == :repair }

fn Model.lacks_receipt(self, line: Int) -> Bool {
  needs = @lines[line - 1].needs
  needs is not :handyman
    and not @receipts.any(
      each => each.contractor == needs and each.lines.has(line) and not each.is_void
    )
}

fn Model.is_repaired(self, line: Int) -> Bool {
  @is_repair(line) and @lines[line - 1].finding is :done and not @lacks_receipt(line)
}

fn Model.share_a_sum(self, a: Int, b: Int) -> Bool {
  is_money(@lines[a].choice)
    and @lines[a].choice == @lines[b].choice
    and @lines[a].amendment == @lines[b].amendment
}

// An offer has no choices for the lines that were requested after it.
fn Model.allows(self, choices: [Choice]) -> Bool {
  for at, choice in choices {
    if choice is :unnamed { continue }
    if @is_repaired(at + 1) { return false }
    for other in 0..choices.size {
      if @share_a_sum(at, other) and choices[other] is :unnamed { return false }
    }
  }

  not @is_closed and choices.any(choice => choice is not :unnamed)
}

fn Model.total(self, kinds: [Choice]) -> Usd {
  sums = @lines
    .filter(line => kinds.has(line.choice))
    .map(line => cents_for(line.amendment, line.choice))

  Usd.units(Set.of(sums).keys().sum())
}

fn Model.credits(self) -> Usd { @total([:credit, :other_credit]) }
fn Model.held(self) -> Usd { @total([:holdback]) }

fn Model.state(self, line: Int) -> Str {
  match @lines[line - 1].choice {
    :unnamed => "undecided"
    :repair => if @is_repaired(line) { "repaired" } else { "open_repairs" }
    :waive => "waived"
    :credit | :other_credit => "credits"
    :holdback => "holdbacks"
  }
}

fn Model.has_ended(self, line: Int) -> Bool { @state(line) is not "undecided" | "open_repairs" }

// ## Taking a step on both

fn terms_of(number: Int, choices: [Choice]) -> List<Term> {
  var terms = List<Term>()
  for at, choice in choices {
    if choice is :repair { terms.push(helpers.repair(at + 1)) }
    if choice is :waive { terms.push(helpers.waive(at + 1)) }
  }

  for kind in Choice.all.filter(is_money) {
    var lines = List<Line>()
    for at, choice in choices {
      if choice == kind { lines.push(at + 1) }
    }

    if lines.is_empty() { continue }
    amount = Usd.units(cents_for(number, kind))
    terms.push(Term { remedy: if kind is :holdback { :holdback } else { :credit }, lines, amount })
  }

  terms
}

fn person(sale: Sale, agent: Agent) -> Person {
  if agent is :buyer { sale.buyer } else { sale.seller }
}

fn trade_of(contractor: Contractor) -> Trade? {
  match contractor {
    :electrician => :electrical
    :plumber => :plumbing
    :handyman => none
  }
}

// Returns `is_allowed`, which the server has to agree with.
fn accepted(reply: Reply, is_allowed: Bool) -> Bool {
  expect reply.status() < 500 and (reply.status() < 300) == is_allowed
  is_allowed
}

fn Model.lines_where(self, scope: Scope, is_named: fn(Int) -> Bool) -> List<Int> {
  List
    .filled_by(most_lines, at => at + 1)
    .filter(line => is_named(line - 1) and (scope is :any_lines or @is_repair(line)))
}

fn Model.takes_evidence(self, lines: [Int]) -> Bool {
  not @is_closed and not lines.is_empty() and lines.all(line => @is_repair(line))
}

fn Model.take_step(edit self, sale: Sale, step: Step) {
  match step {
    :request(needs) => {
      fitting = needs.first_items(most_lines - @lines.size)
      defects = fitting.map(each => NewDefect { description: "Crack", trade: trade_of(each) })
      reply = sale.post(sale.buyer, "defects", json.object().put("defects", defects).finish())
      if accepted(reply, not @is_closed and not fitting.is_empty()) {
        for each in fitting { @lines.push(ModelLine { needs: each }) }
      }
    }
    :agree(choices) => {
      @take_step(sale, :offer(:seller, choices))
      @take_step(sale, :sign(:buyer))
    }
    :offer(by, for_any_line) => {
      choices = copy for_any_line[..@lines.size]
      counters = @open.map(_ => @amendments)
      reply = sale.offer(person(sale, by), terms_of(@amendments + 1, choices), counters)
      if accepted(reply, @allows(choices)) {
        @amendments += 1
        @open = ModelOffer { by, choices }
      }
    }
    :sign(by) => {
      is_allowed = @open is some(open) and open.by != by and @allows(open.choices)
      if accepted(sale.sign(person(sale, by), @amendments), is_allowed)
          and @open.take() is some(open) {
        for at, choice in open.choices {
          if choice is :unnamed { continue }
          @lines[at].choice = choice
          @lines[at].amendment = @amendments
        }
      }
    }
    :decline(by) => {
      reply = sale.post(person(sale, by), "amendments/{@amendments}/decline")
      if accepted(reply, @open is some(open) and open.by != by) { @open = none }
    }
    :withdraw(by) => {
      reply = sale.post(person(sale, by), "amendments/{@amendments}/withdraw")
      if accepted(reply, @open is some(open) and open.by == by) { @open = none }
    }
    :receipt(named, scope, contractor) => {
      lines = @lines_where(scope, at => named[at])
      reply = sale.post(sale.seller, "receipts", helpers.receipt(lines, trade_of(contractor)))
      if accepted(reply, @takes_evidence(lines)) {
        @receipts.push(ModelReceipt { lines, contractor })
      }
    }
    :void(pick) => {
      at = pick % (@receipts.size + 1)  // It may be one past the last.
      reply = sale.post(sale.coordinator, "receipts/{at + 1}/void")
      if accepted(reply, not @is_closed and @receipts.get(at)?.is_void == false) {
        @receipts[at].is_void = true
      }
    }
    :walk(findings, scope) => {
      done = @lines_where(scope, at => findings[at] is :done)
      not_done = @lines_where(scope, at => findings[at] is :not_done)
      if accepted(sale.walk(done, not_done), @takes_evidence(done + not_done)) {
        for line in done + not_done { @lines[line - 1].finding = findings[line - 1] }
      }
    }
    :finish(pick) => {
      at = pick % @lines.size
      var named = [false; most_lines], findings: Findings = [:not_seen; most_lines]
      named[at] = true
      findings[at] = :done
      @take_step(sale, :receipt(named, :any_lines, @lines[at].needs))
      @take_step(sale, :walk(findings, :any_lines))
    }
    :settle(choice) => {
      var choices: Choices = [:unnamed; most_lines]
      for line in @numbers() {
        if not @has_ended(line) { choices[line - 1] = choice }
      }

      @take_step(sale, :agree(choices))
    }
    :close => {
      have_ended = @numbers().all(line => @has_ended(line))
      if accepted(
        sale.close(@credits(), @held()),
        not @is_closed and @open is none and have_ended,
      ) {
        @is_closed = true
      }
    }
    :crash => {
      kill()
      start([])
    }
  }
}

// ## Comparing them

data ShownLine { line: Int }
data ShownRepair { line: Int, trade: Trade?, needs_receipt: Bool, walkthrough: Finding }
data ShownSum { amendment: Int, lines: List<Int>, amount: Usd }

data Shown {
  undecided: List<ShownLine>,
  open_repairs: List<ShownRepair>,
  repaired: List<Int>,
  waived: List<Int>,
  credits: List<ShownSum>,
  holdbacks: List<ShownSum>,
  credit_total: Usd,
  holdback_total: Usd,
  open_amendment: Int?,
}

Shown is Json

fn Model.compare(self, sale: Sale) {
  shown = json.decode<Shown>(sale.get("statement").body)
  for (state, lines) in [
    ("undecided", shown.undecided.map(each => each.line)),
    ("open_repairs", shown.open_repairs.map(each => each.line)),
    ("repaired", copy shown.repaired),
    ("waived", copy shown.waived),
    ("credits", shown.credits.flat_map(each => each.lines)),
    ("holdbacks", shown.holdbacks.flat_map(each => each.lines)),
  ] {
    expect lines.sorted() == @numbers().filter(line => @state(line) == state)
  }

  for open in shown.open_repairs {
    expect open.trade == trade_of(@lines[open.line - 1].needs)
    expect open.needs_receipt == @lacks_receipt(open.line)
    expect open.walkthrough == @lines[open.line - 1].finding
  }

  for sum in shown.credits + shown.holdbacks {
    for line in sum.lines {
      expect sum.amendment == @lines[line - 1].amendment
      expect sum.amount.units == cents_for(sum.amendment, @lines[line - 1].choice)
    }
  }

  expect shown.credit_total == @credits() and shown.holdback_total == @held()
  expect shown.credits.sum(each => each.amount) == @credits()
  expect shown.holdbacks.sum(each => each.amount) == @held()
  expect shown.open_amendment == @open.map(_ => @amendments)
}

test "the server agrees with a plain model" (needs: Needs, first: Choices, steps: Steps) {
  set_time_limit(120s)
  with_server(() => {
    sale = Sale()
    var model = Model {}
    opening: List<Step> = [:request(needs), :agree(first)]
    ending: List<Step> = [:close, :withdraw(:buyer), :withdraw(:seller), :settle(:holdback), :close]
    for step in opening + steps + ending {
      model.take_step(sale, step)
      model.compare(sale)
    }

    // No history here uses up a quota, so the two sides can always get to closing.
    expect model.is_closed
  })
}
