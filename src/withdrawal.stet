// What it does to a published trail when a plaque goes or a stop is closed.
part proofs/withdrawal

import ../share/course { Course, Landmark, Stop, is_marking }
import ../share/formula { Formula }
import ./edition { Edition }
import ./letters { among_stops, are_distinct }

pub fn after_loss(edition: Edition, lost: Landmark) -> Edition {
  claim is_loss(edition, result, lost) and result.keeps_route(edition)
  claim every letter: Text {
    among_stops(result.course.stops, letter) == among_stops(edition.course.stops, letter)
  }

  course = without(edition.course, lost)
  proof letters.marking_keeps_letters(edition.course.stops, course.stops, lost, true)
  var withdrawn = edition.published_formulas()
  withdrawn.retain((stop_id, _) => not course.formulas.has(stop_id))
  Edition { ..edition, course, withdrawn }
}

// Seekers lose that landmark and the formulas that need it, and nothing else changes for them.
pub spec fn is_loss(was: Edition, now: Edition, lost: Landmark) -> Bool {
  is_marking(was.course.stops, now.course.stops, lost, true)
    and identical(now, Edition { ..was, course: now.course, withdrawn: now.withdrawn })
    and now.course.is_sound()
    and if was.course.is_sound() and are_distinct(was.course.stops) {
      is_withdrawal(was.course, now.course, lost)
    }
}

fn without(course: Course, lost: Landmark) -> Course {
  claim is_marking(course.stops, result.stops, lost, true)
  claim result.is_sound() and result.stop_ids() == course.stop_ids()
  claim if course.is_sound() and are_distinct(course.stops) { is_withdrawal(course, result, lost) }

  var marked = copy course
  marked.set_lost(lost, true)
  prove every stop_id, formula in course.formulas {
    if course.is_sound()
        and are_distinct(course.stops)
        and leads_to(formula, marked.stops, stop_id) returns is_kept {
      is_kept == not needs(formula, stop_id, course.stops, lost)
    }
  } by {
    survives_unless_needed(formula, course.stops, marked.stops, lost, stop_id)
  }

  marked.without_wrong_formulas()
}

// The formulas that needed the landmark have gone, and all the others are just as they were.
spec fn is_withdrawal(was: Course, now: Course, lost: Landmark) -> Bool {
  every stop_id: Text {
    if was.formulas.get(stop_id) is some(formula) and not needs(formula, stop_id, was.stops, lost) {
      now.formulas.get(stop_id) == formula
    } else {
      not now.formulas.has(stop_id)
    }
  }
}

// A formula needs the stop that it leads to, and the plaque and the stop of each of its clues. This
// goes by their ids, and pays no heed to whether they're marked as lost.
spec fn needs(formula: Formula, stop_id: Text, stops: [Stop], landmark: Landmark) -> Bool {
  landmark == :stop(stop_id) or any letter: Text {
    formula.uses_letter(letter) and is_found_at(letter, stops, landmark)
  }
}

spec fn is_found_at(letter: Text, stops: [Stop], landmark: Landmark) -> Bool {
  any stop in stops {
    any plaque in stop.plaques {
      (landmark == :stop(stop.id) or landmark == :plaque(plaque.id))
        and any clue in plaque.clues { clue.letter == letter }
    }
  }
}

// Every published course meets these conditions, so this holds after any later publishing too.
pub proof fn nothing_gone_is_used(course: Course, stop_id: Text, letter: Text) {
  require course.is_sound() and are_distinct(course.stops)
  require course.formulas.get(stop_id)?.uses_letter(letter) == true
  claim every stop in course.stops {
    every plaque in stop.plaques {
      if plaque.is_gone or stop.is_closed {
        every clue in plaque.clues { clue.letter != letter }
      }
    }
  }

  names_one_clue(course.stops, letter)
  if course.formulas.get(stop_id) is some(formula)
      and course.stops.find_where(stop => stop.id == stop_id) is some(position) {
    reads_its_letters(formula, answers_before(course.stops, position))
  }
}
