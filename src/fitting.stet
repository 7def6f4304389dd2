// Chooses multipliers for a few terms, and a constant, so that they add up to a target.
import ../share/formula { Formula, Number }

const max_slack = 40

// Part of a sum, and what it comes to.
pub data Term { formula: Formula, value: Int }

pub fn Term.times(self, other: Term) -> Term {
  Term { formula: :product(@formula, other.formula), value: @value * other.value }
}

// Returns `kept` as it is, plus each of `terms` at least once, plus whatever is left. None of the
// numbers that it adds is in `avoided`.
pub fn fit(kept: [Term], terms: [Term], target: Number, avoided: Set<Int>) -> Formula? {
  require every term in terms { term.value > 0 }

  // A lone clue is fitted if any of its 40 largest multipliers would do.
  spec is_lone_clue = kept.is_empty() and terms.size == 1 and terms[0].formula is :clue(_)
  claim if is_lone_clue and can_fit(terms[0].value, target, avoided) {
    result is some(formula)
      and is_plain_fit(formula, terms[0], target)
      and every number: Int { not (formula.has_written(number) and avoided.has(number)) }
  }

  var spare = Int(target)
  for done, term in kept + terms {
    invariant if is_lone_clue {
      spare == target - if done == 0 { 0 } else { terms[0].value }
    }

    if term.value > spare { return none }
    spare -= term.value
  }

  largest_first = terms.sorted_by(term => -term.value)
  prove if is_lone_clue { spare / terms[0].value == target / terms[0].value - 1 }
  for slack in 0..max_slack {
    invariant if is_lone_clue {
      every tried in 0..slack { not would_do(tried, terms[0].value, target, avoided) }
    }

    added = share_out(spare, largest_first, slack)
    if added.any(part => part.constants().any(constant => avoided.has(constant))) { continue }
    return sum_of(kept.map(term => term.formula) + added)
  }

  none
}

// Works as giving change does, but takes `slack` fewer of each term than would fit, which leads to
// different numbers.
fn share_out(spare: Int, terms: [Term], slack: Int) -> List<Formula> {
  claim if terms is [only] and only.value > 0 and spare / only.value > slack >= 0 {
    taken = spare / only.value - slack
    rest = spare - taken * only.value
    result.size == (if rest > 0 { 2 } else { 1 })
      and is_multiple(result[0], only, taken + 1)
      and if rest > 0 { result[1] is :number(constant) and constant == rest }
  }

  var parts = List<Formula>(), left = spare
  for done, term in terms {
    invariant parts.size == done and if done == 0 { left == spare }
    invariant if done == 1 and terms[0].value > 0 and spare / terms[0].value > slack >= 0 {
      taken = spare / terms[0].value - slack
      left == spare - taken * terms[0].value and is_multiple(parts[0], terms[0], taken + 1)
    }

    extra = max(0, left / term.value - slack)
    left -= extra * term.value
    parts.push(if extra == 0 { term.formula } else { :product(term.formula, :number(extra + 1)) })
  }

  if left > 0 { parts.push(:number(left)) }
  parts
}

fn sum_of(parts: [Formula]) -> Formula? {
  claim if parts.size == 1 { result == parts[0] }
  claim if parts.size == 2 { result == Formula.sum(parts[0], parts[1]) }

  var sum = try parts.first()
  for part in parts[1..] { sum = :sum(sum, part) }
  sum
}

// ## For the claims above

pub spec fn can_fit(value: Int, target: Int, avoided: Set<Int>) -> Bool {
  any slack in 0..40 { would_do(slack, value, target, avoided) }
}

spec fn would_do(slack: Int, value: Int, target: Int, avoided: Set<Int>) -> Bool {
  if value < 2 { return false }
  times = target / value - slack
  rest = target - times * value
  2 <= times <= 999_999
    and 0 <= rest <= min(target / 2, 999_999)
    and not avoided.has(times)
    and not avoided.has(rest)
}

// Whether it's the term times one constant, perhaps plus another, with neither over half the
// target.
pub spec fn is_plain_fit(formula: Formula, term: Term, target: Int) -> Bool {
  match formula {
    :product(factor, :number(times)) =>
      factor == term.formula and term.value * times == target and times <= target / 2
    :sum(:product(factor, :number(times)), :number(rest)) => factor == term.formula
      and term.value * times + rest == target
      and max(times, rest) <= target / 2
    else => false
  }
}

spec fn is_multiple(part: Formula, term: Term, times: Int) -> Bool {
  part is :product(factor, :number(multiplier)) and factor == term.formula and multiplier == times
}
