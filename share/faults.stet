// Tells a setter why a formula isn't right, or can't be saved.
import ./course { Course, answers_before, hides_answers, is_right, needs_its_clues }
import ./formula { Formula, Reading, look_up }
import ./grid

// Returns none if the formula is right for the stop at `position`.
pub fn explain(formula: Formula, course: Course, position: Size) -> Text? {
  require position < course.stops.size
  claim (result is none) == is_right(formula, course.stops, position)

  if is_right(formula, course.stops, position) { return none }

  (answers, letters) = (answers_before(course.stops, position), formula.letters())
  if letters.is_empty() { return "Use at least one clue, or there's nothing to find." }
  if letters.first_where(letter => look_up(answers, letter) is none) is some(letter) {
    return explain_clue(letter, course)
  }

  target = course.stops[position].grid
  value = formula.value(answers) else return "That comes to far more than any grid number."
  if value == target {
    return "That has the grid number written in it, which gives the stop away."
  }

  gap = if value < target { "{target - value} short of" } else { "{value - target} more than" }
  "That comes to {value}, which is {gap} {grid.text(target)}."
}

// Returns none if she may save the formula for the stop at `position` in her draft. It has to hide
// `published_answers` too, since the draft may have dropped one that seekers were asked for.
pub fn refusal(
  formula: Formula,
  draft: Course,
  position: Size,
  published_answers: [Reading],
) -> Text? {
  require position < draft.stops.size
  claim (result is none)
    == (is_right(formula, draft.stops, position)
      and hides_answers(formula, draft.stops)
      and formula.hides(published_answers)
      and needs_its_clues(formula, draft.stops[position].grid))

  if explain(formula, draft, position) is some(fault) { return fault }

  (written, answers) = (formula.constants(), draft.all_answers() + published_answers)
  if answers.first_where(answer => written.has(answer.number)) is some(shown) {
    return "That has {shown.number} written in it, which gives away the answer to clue {shown.letter}."
  }

  if formula.value_without_clues() == draft.stops[position].grid {
    return "That gives the grid number with every clue as 0, so it needs no plaque."
  }

  none
}

fn explain_clue(letter: Str, course: Course) -> Text {
  plaques = course.plaques()
  plaque = plaques.first_where(plaque => plaque.clues.any(clue => clue.letter == letter))
    else return "There's no clue {letter}."

  if plaque.is_gone {
    return "Clue {letter} was on “{plaque.name}”, which is gone."
  }

  if course.stops.first_where(stop => stop.is_closed and stop.plaques.has(plaque)) is some(stop) {
    return "Clue {letter} is at {stop.name}, which is closed."
  }

  "Clue {letter} isn't at an earlier stop, so seekers won't have it yet."
}
