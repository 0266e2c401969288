// What the two sides have agreed. It's worked out from the amendments each time, and never stored,
// so there's nothing else that could change it.
import json { Json }
import ./amendment { Amendment, Remedy, Term, touches }
import ./defect { Line }

// A term that's in force, and the number of the amendment that it's from. If `is_fallback`, it's
// the money that takes the place of that amendment's repair at closing.
pub data Obligation { amendment: Int, term: Term, is_fallback: Bool = false }

pub fn Obligation.covers(self, line: Line) -> Bool { @term.lines.has(line) }

// Each amendment that both sides signed replaces the earlier terms that it touches.
pub spec fn in_force(amendments: [Amendment]) -> [Obligation] {
  // No line is under two obligations.
  claim every line: Line { result.count(each => each.covers(line)) <= 1 }

  // Each obligation is, word for word, a term that both sides signed, and that no amendment which
  // they signed later has touched.
  claim every each in result {
    any at, source in amendments {
      source.is_signed_by_both()
        and source.number == each.amendment
        and source.terms.has(each.term)
        and stands_after(amendments, at, each.term)
    }
  }

  // And every such term is an obligation.
  claim every at, source in amendments {
    every term in source.terms {
      if source.is_signed_by_both() and stands_after(amendments, at, term) {
        result.has(Obligation { amendment: source.number, term })
      }
    }
  }

  claim every each in result { not each.is_fallback }

  last = amendments.last() else return []
  earlier = in_force(amendments[..amendments.size - 1])
  if not last.is_signed_by_both() { return earlier }

  kept = earlier.filter(each => not touches(last.terms, each.term))
  added = last.terms.map(term => Obligation { amendment: last.number, term })
  prove every line: Line { (kept + added).count(each => each.covers(line)) <= 1 } by {
    prove added.count(each => each.covers(line)) <= 1
    prove kept.count(each => each.covers(line)) <= 1
    prove if amendment.names(last.terms, line) { kept.count(each => each.covers(line)) == 0 }
    prove if not amendment.names(last.terms, line) { added.count(each => each.covers(line)) == 0 }
  }

  kept + added
}

spec fn stands_after(amendments: [Amendment], at: Int, term: Term) -> Bool {
  every later_at, later in amendments {
    if later_at > at and later.is_signed_by_both() {
      every line in term.lines {
        every other in later.terms { not other.lines.has(line) }
      }
    }
  }
}

pub fn agreed(amendments: [Amendment]) -> List<Obligation> {
  claim result == in_force(amendments)

  var obligations = List<Obligation>()
  for next in amendments {
    if not next.is_signed_by_both() { continue }
    obligations.retain(each => not touches(next.terms, each.term))
    obligations.append(next.terms.map(term => Obligation { amendment: next.number, term }))
  }

  obligations
}

// Returns what's been agreed for a line, or none if it's undecided.
pub fn of_line(obligations: [Obligation], line: Line) -> read Obligation? {
  obligations.first_where(each => each.covers(line))
}

pub fn remedy(obligations: [Obligation], line: Line) -> Remedy? {
  of_line(obligations, line)?.term.remedy
}

// Returns a line that `terms` would leave with nothing, by replacing just part of a credit or a
// holdback. Nobody could say what the rest of that sum was worth.
pub fn left_behind(obligations: [Obligation], terms: [Term]) -> Line? {
  claim (result is none) == replaces_whole(obligations, terms)

  for each in obligations {
    if not touches(terms, each.term) { continue }
    for line in each.term.lines {
      if not amendment.names(terms, line) { return line }
    }
  }

  none
}

pub spec fn replaces_whole(obligations: [Obligation], terms: [Term]) -> Bool {
  every each in obligations {
    if touches(terms, each.term) {
      every line in each.term.lines { amendment.names(terms, line) }
    }
  }
}

// The total of the credits or of the holdbacks.
pub spec fn cents(obligations: [Obligation], remedy: Remedy) -> Int {
  obligations.sum(each => {
    if each.term.remedy == remedy and each.term.amount is some(amount) { amount.units } else { 0 }
  })
}
