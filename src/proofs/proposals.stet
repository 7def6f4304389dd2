// Why the search can't miss a repair that needs only one clue.
part of proposals

import ../../share/course { meets_the_rules }

// Whether this candidate is bound to give a proposal.
spec fn is_sure(terms: [Term], course: Course, position: Size, secrets: Set<Int>) -> Bool {
  require position < course.stops.size

  terms.size == 1
    and terms[0].formula is :clue(letter)
    and 0 <= terms[0].value <= 999_999
    and is_enough(Reading { letter, number: terms[0].value }, course, position, secrets)
}

spec fn is_acceptable(formula: Formula, course: Course, position: Size) -> Bool {
  require position < course.stops.size

  meets_the_rules(formula, course.stops, position)
    and formula.fits(answers_before(course.stops, position))
    and needs_its_clues(formula, course.stops[position].grid)
    and formula.size_limit() <= 60
    and every number: Int {
      if formula.has_written(number) { 2 * number <= course.stops[position].grid }
    }
}

proof fn plain_fit_is_acceptable(
  formula: Formula,
  terms: [Term],
  course: Course,
  position: Size,
  secrets: Set<Int>,
) {
  require position < course.stops.size and is_sure(terms, course, position, secrets)
  require fitting.is_plain_fit(formula, terms[0], course.stops[position].grid)
  claim is_acceptable(formula, course, position)
}
