// What the loss of a plaque, or the closing of a stop, does to a published course.
part proofs/withdrawal

import ../share/course { Course, Stop, is_closing, is_marking }
import ../share/formula { Formula }
import ./letters { are_distinct }

pub fn without_plaque(course: Course, plaque_id: Str) -> Course {
  claim is_marking(course.stops, result.stops, plaque_id, true)
  claim result.is_sound() and result.stop_ids() == course.stop_ids()
  claim if course.is_sound() and are_distinct(course.stops) {
    is_withdrawal(course, result, plaque_id)
  }

  var marked = copy course
  marked.set_gone(plaque_id, true)
  prove every stop_id, formula in course.formulas {
    if course.is_sound()
        and are_distinct(course.stops)
        and leads_to(formula, marked.stops, stop_id) returns is_kept {
      is_kept == not needs_plaque(formula, course.stops, plaque_id)
    }
  } by {
    survives_unless_needed(formula, course.stops, marked.stops, plaque_id, stop_id)
  }

  marked.without_wrong_formulas()
}

// The formulas that needed the plaque have gone, and all the others are just as they were.
pub spec fn is_withdrawal(was: Course, now: Course, plaque_id: Str) -> Bool {
  every stop_id: Text {
    if was.formulas.get(stop_id) is some(formula)
        and not needs_plaque(formula, was.stops, plaque_id) {
      now.formulas.get(stop_id) == formula
    } else {
      not now.formulas.has(stop_id)
    }
  }
}

// This goes by the plaque's id, and pays no heed to whether it's marked as gone.
spec fn needs_plaque(formula: Formula, stops: [Stop], plaque_id: Str) -> Bool {
  any letter: Text {
    formula.uses_letter(letter) and is_on_plaque(letter, stops, plaque_id)
  }
}

spec fn is_on_plaque(letter: Text, stops: [Stop], plaque_id: Str) -> Bool {
  any stop in stops {
    any plaque in stop.plaques {
      plaque.id == plaque_id and any clue in plaque.clues { clue.letter == letter }
    }
  }
}

pub fn without_stop(course: Course, closed_id: Str) -> Course {
  claim is_closing(course.stops, result.stops, closed_id, true)
  claim result.is_sound() and result.stop_ids() == course.stop_ids()
  claim if course.is_sound() and are_distinct(course.stops) {
    is_diversion(course, result, closed_id)
  }

  var closed = copy course
  closed.set_closed(closed_id, true)
  prove every stop_id, formula in course.formulas {
    if course.is_sound()
        and are_distinct(course.stops)
        and leads_to(formula, closed.stops, stop_id) returns is_kept {
      is_kept == (stop_id != closed_id and not needs_stop(formula, course.stops, closed_id))
    }
  } by {
    survives_closing(formula, course.stops, closed.stops, closed_id, stop_id)
  }

  closed.without_wrong_formulas()
}

// The stop's own formula has gone, with those that used its clues. All the others are as they were.
pub spec fn is_diversion(was: Course, now: Course, closed_id: Str) -> Bool {
  every stop_id: Text {
    if was.formulas.get(stop_id) is some(formula)
        and stop_id != closed_id
        and not needs_stop(formula, was.stops, closed_id) {
      now.formulas.get(stop_id) == formula
    } else {
      not now.formulas.has(stop_id)
    }
  }
}

spec fn needs_stop(formula: Formula, stops: [Stop], stop_id: Str) -> Bool {
  any letter: Text {
    formula.uses_letter(letter) and is_at_stop(letter, stops, stop_id)
  }
}

spec fn is_at_stop(letter: Text, stops: [Stop], stop_id: Str) -> Bool {
  any stop in stops {
    stop.id == stop_id and any plaque in stop.plaques {
      any clue in plaque.clues { clue.letter == letter }
    }
  }
}

// Every published course meets these conditions, so this holds after any later publishing too.
pub proof fn nothing_gone_is_used(course: Course, stop_id: Text, letter: Text) {
  require course.is_sound() and are_distinct(course.stops)
  require course.formulas.get(stop_id)?.uses_letter(letter) == true
  claim every stop in course.stops {
    every plaque in stop.plaques {
      if plaque.is_gone or stop.is_closed {
        every clue in plaque.clues { clue.letter != letter }
      }
    }
  }

  names_one_clue(course.stops, letter)
  if course.formulas.get(stop_id) is some(formula)
      and course.stops.find_where(stop => stop.id == stop_id) is some(position) {
    reads_its_letters(formula, answers_before(course.stops, position))
  }
}
