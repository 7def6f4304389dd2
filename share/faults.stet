// Tells a setter why a formula isn't right.
import ./course { Course, answers_before, is_right }
import ./formula { Formula, look_up }
import ./grid

// Returns none if the formula is right for the stop at `position`.
pub fn explain(formula: Formula, course: Course, position: Size) -> Text? {
  require position < course.stops.size
  claim (result is none) == is_right(formula, course.stops, position)

  if is_right(formula, course.stops, position) { return none }

  (answers, letters) = (answers_before(course.stops, position), formula.letters())
  if letters.is_empty() { return "Use at least one clue, or there's nothing to find." }
  if letters.first_where(letter => look_up(answers, letter) is none) is some(letter) {
    return explain_clue(letter, course)
  }

  target = course.stops[position].grid
  value = formula.value(answers) else return "That comes to far more than any grid number."
  if value == target {
    return "That has the grid number written in it, which gives the stop away."
  }

  gap = if value < target { "{target - value} short of" } else { "{value - target} more than" }
  "That comes to {value}, which is {gap} {grid.text(target)}."
}

fn explain_clue(letter: Str, course: Course) -> Text {
  plaques = course.plaques()
  plaque = plaques.first_where(plaque => plaque.clues.any(clue => clue.letter == letter))
    else return "There's no clue {letter}."

  if plaque.is_gone {
    return "Clue {letter} was on “{plaque.name}”, which is gone."
  }

  "Clue {letter} isn't at an earlier stop, so seekers won't have it yet."
}
