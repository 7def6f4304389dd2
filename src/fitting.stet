// Chooses multipliers for a few terms, and a constant, so that they add up to a target.
import ../share/formula { Formula, Number }

const max_slack = 40

// Part of a sum, and what it comes to.
pub data Term { formula: Formula, value: Int }

pub fn Term.times(self, other: Term) -> Term {
  Term { formula: :product(@formula, other.formula), value: @value * other.value }
}

// Returns `kept` as it is, plus each of `terms` at least once, plus whatever is left. None of the
// numbers that it adds is in `avoided`.
pub fn fit(kept: [Term], terms: [Term], target: Number, avoided: Set<Int>) -> Formula? {
  require every term in terms { term.value > 0 }

  var spare = Int(target)
  for term in kept + terms {
    if term.value > spare { return none }
    spare -= term.value
  }

  largest_first = terms.sorted_by(term => -term.value)
  for slack in 0..max_slack {
    added = share_out(spare, largest_first, slack)
    if added.any(part => part.constants().any(constant => avoided.has(constant))) { continue }
    return sum_of(kept.map(term => term.formula) + added)
  }

  none
}

// Works as giving change does, but takes `slack` fewer of each term than would fit, which leads to
// different numbers.
fn share_out(spare: Int, terms: [Term], slack: Int) -> List<Formula> {
  var parts = List<Formula>(), left = spare
  for term in terms {
    extra = max(0, left / term.value - slack)
    left -= extra * term.value
    parts.push(if extra == 0 { term.formula } else { :product(term.formula, :number(extra + 1)) })
  }

  if left > 0 { parts.push(:number(left)) }
  parts
}

fn sum_of(parts: [Formula]) -> Formula? {
  var sum = try parts.first()
  for part in parts[1..] { sum = :sum(sum, part) }
  sum
}
