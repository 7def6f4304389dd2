// Proposes formulas for a stop from the clues that remain. The search only suggests candidates, and
// the same check that guards publishing decides which are offered.
part proofs/proposals

import ../share/course { Course, answers_before, hides_answers, is_right, needs_its_clues }
import ../share/formula { Formula, Reading, look_up }
import ../share/formula_parser
import ../share/grid { Grid }
import ./fitting { Term }

const max_proposals = 3
const max_clues_combined = 6

// `earliest_stop` is the position of the first stop that it needs a clue from. Seekers may have
// left that stop without noting it.
pub data Proposal { formula: Formula, keeps_old_terms: Bool, earliest_stop: Size }

// The best come first. If part of a wrong formula can be kept, the first one keeps it.
// Like a formula that she types, they hide `published_answers` as well as the draft's.
pub fn for_stop(course: Course, position: Size, published_answers: [Reading]) -> List<Proposal> {
  require position < course.stops.size
  claim every proposal in result { is_right(proposal.formula, course.stops, position) }
  claim every proposal in result {
    hides_answers(proposal.formula, course.stops)
      and proposal.formula.hides(published_answers)
      and needs_its_clues(proposal.formula, course.stops[position].grid)
      and every number: Int {
        if proposal.formula.has_written(number) { 2 * number <= course.stops[position].grid }
      }
  }

  claim result.size <= 3
  claim if has_plain_repair(course, position, secrets_of(course, published_answers)) {
    result.size >= 1
  }

  secrets = secrets_of(course, published_answers)
  kept = surviving_terms(course, position)
    .filter(term => keeps_secrets(term.formula, course.stops[position].grid, secrets))
  var found = if kept.is_empty() { List<Proposal>() } else { best(course, position, secrets, kept) }
  found.truncate(1)
  for fresh in best(course, position, secrets, []) {
    is_new = not found.any(other => other.formula.text() == fresh.formula.text())
    if is_new and found.size < max_proposals { found.push(fresh) }
  }

  found
}

// Whether some clue that's left could lead to the stop by itself, as in "A × 218 + 1011".
spec fn has_plain_repair(course: Course, position: Size, secrets: Set<Int>) -> Bool {
  require position < course.stops.size

  any answer in answers_before(course.stops, position) {
    is_enough(answer, course, position, secrets)
  }
}

// No letter that's handed out is longer than this, or shared by two clues.
spec fn is_enough(answer: Reading, course: Course, position: Size, secrets: Set<Int>) -> Bool {
  require position < course.stops.size

  answer.letter.size <= 12
    and look_up(answers_before(course.stops, position), answer.letter) == answer.number
    and fitting.can_fit(answer.number, course.stops[position].grid, secrets)
}

// The plainest repair would write a lost answer in place of its letter, or add one huge constant.
// The first shows seekers an answer, and the second shows them roughly where the stop is.
fn keeps_secrets(formula: Formula, target: Grid, secrets: Set<Int>) -> Bool {
  claim result
    == (needs_its_clues(formula, target) and every number: Int {
      if formula.has_written(number) { 2 * number <= target and not secrets.has(number) }
    })

  formula.constants().all(constant => not secrets.has(constant) and constant <= target / 2)
    and formula.value_without_clues() != target
}

fn secrets_of(course: Course, published_answers: [Reading]) -> Set<Int> {
  claim every number: Int {
    result.has(number)
      == (is_answer(number, course) or any answer in published_answers { answer.number == number })
  }

  Set.of((course.all_answers() + published_answers).map(answer => Int(answer.number)))
}

spec fn is_answer(number: Int, course: Course) -> Bool {
  any stop in course.stops {
    any plaque in stop.plaques {
      any clue in plaque.clues { clue.answer == number }
    }
  }
}

// Every acceptable formula that the search finds beginning with `kept`, the best first.
fn best(course: Course, position: Size, secrets: Set<Int>, kept: [Term]) -> List<Proposal> {
  claim every proposal in result {
    is_right(proposal.formula, course.stops, position)
      and keeps_secrets(proposal.formula, course.stops[position].grid, secrets)
  }

  claim if kept.is_empty() and has_plain_repair(course, position, secrets) { result.size >= 1 }

  // The nearest clues are tried together. If that finds too few, the rest are tried one by one.
  clues = usable_clues(course, position, kept)
  split = max(0, clues.size - max_clues_combined)
  near = shapes(clues[split..])
  far = clues[..split].reversed().map(clue => List.filled(1, clue))

  target = course.stops[position].grid
  var found = List<Proposal>()
  candidates = near + far
  prove every clue in clues {
    any terms in candidates { terms.size == 1 and terms[0] == clue }
  }

  for i, terms in candidates {
    invariant if kept.is_empty() and found.is_empty() {
      every tried in candidates[..i] { not is_sure(tried, course, position, secrets) }
    }

    if i >= near.size and found.size >= max_proposals { break }
    formula = fitting.fit(kept, terms, target, secrets) else continue
    prove if kept.is_empty() and is_sure(terms, course, position, secrets) {
      is_acceptable(formula, course, position)
    } by {
      plain_fit_is_acceptable(formula, terms, course, position, secrets)
    }

    if formula_parser.is_too_long(formula.text()) { continue }
    if is_right(formula, course.stops, position) and keeps_secrets(formula, target, secrets) {
      earliest_stop = first_stop_used(formula, course)
      found.push(Proposal { formula, keeps_old_terms: not kept.is_empty(), earliest_stop })
    }
  }

  found.sort_by(rank)
  found
}

// Not sending seekers back matters most. After that, more clues and smaller constants make a stop
// harder to guess.
fn rank(proposal: Proposal) -> (Int, Int, Int) {
  formula = proposal.formula
  (-proposal.earliest_stop, -formula.letters().size, formula.constants().max() else 0)
}

fn first_stop_used(formula: Formula, course: Course) -> Size {
  letters = formula.letters()
  course.stops.find_where(stop => stop.answers().any(answer => letters.has(answer.letter)))
    else panic("a right formula uses a clue")
}

// The parts of a wrong formula's sum that have clues in them, and can still be worked out.
fn surviving_terms(course: Course, position: Size) -> List<Term> {
  present = course.formulas.get(course.stops[position].id) else return []
  if is_right(present, course.stops, position) { return [] }

  answers = answers_before(course.stops, position)
  with_clues = summands(present).filter(formula => not formula.letters().is_empty())
  with_clues.filter_map(term => {
    // She saves a proposal from its text, which has fewer brackets and so may overflow sooner.
    formula = formula_parser.parse(term.text()) catch _ { return none }
    Term { formula, value: try formula.value(answers) }
  })
}

fn summands(formula: Formula) -> List<Formula> {
  if formula is :sum(left, right) { summands(left) + summands(right) } else { [formula] }
}

// The clues that could be added, in walking order. An answer of 0 or 1 would hide nothing.
fn usable_clues(course: Course, position: Size, kept: [Term]) -> List<Term> {
  require position < course.stops.size
  claim every answer in answers_before(course.stops, position) {
    if kept.is_empty() and 1 < answer.number <= course.stops[position].grid {
      result.has(Term { formula: :clue(answer.letter), value: answer.number })
    }
  }

  (used, target) = (kept.flat_map(term => term.formula.letters()), course.stops[position].grid)
  answers = answers_before(course.stops, position)
  usable = answers.filter(it => 1 < it.number <= target and not used.has(it.letter))
  usable.map(it => Term { formula: :clue(it.letter), value: it.number })
}

// The ways to combine up to three clues, before they're given multipliers.
fn shapes(clues: [Term]) -> List<List<Term>> {
  claim every clue in clues {
    any shape in result { shape.size == 1 and shape[0] == clue }
  }

  var found: List<List<Term>> = [[]]
  for i, first in clues {
    found.push([first])
    for j in i + 1..clues.size {
      product = first.times(clues[j])
      found.push([first, clues[j]])
      found.push([product])
      for third in clues { found.push([product, third]) }
      for third in clues[j + 1..] { found.push([first, clues[j], third]) }
    }
  }

  found
}
