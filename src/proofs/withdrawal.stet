// Why a lost plaque or a closed stop breaks the formulas that need it, and no others.
part of withdrawal

import ../../share/course { Clue, Plaque, answers_before, is_right, leads_to }
import ../../share/formula { Reading, look_up, reads_its_letters }
import ../letters { among_clues, among_plaques }

proof fn survives_unless_needed(
  formula: Formula,
  was: [Stop],
  now: [Stop],
  lost: Landmark,
  stop_id: Text,
) {
  require are_distinct(was) and is_marking(was, now, lost, true)
  require leads_to(formula, was, stop_id)
  claim leads_to(formula, now, stop_id) == not needs(formula, stop_id, was, lost)

  if was.find_where(stop => stop.id == stop_id) is some(position) {
    prove now.find_where(stop => stop.id == stop_id) == position
    (before, after) = (answers_before(was, position), answers_before(now, position))
    prove every letter: Text {
      look_up(after, letter)
        == if is_found_at(letter, was, lost) { none } else { look_up(before, letter) }
    } by {
      loses_only_its_answers(letter, was, now, lost, position)
    }

    reads_its_letters(formula, after)
    reads_no_others(formula, before, after)
  }
}

proof fn loses_only_its_answers(
  letter: Text,
  was: [Stop],
  now: [Stop],
  lost: Landmark,
  position: Size,
) {
  require are_distinct(was) and is_marking(was, now, lost, true) and position < was.size
  claim look_up(answers_before(now, position), letter)
    == if is_found_at(letter, was, lost) {
      none
    } else {
      look_up(answers_before(was, position), letter)
    }

  names_one_clue(was, letter)
  (before, after) = (answers_before(was, position), answers_before(now, position))
  prove every reading in after {
    reading.letter != letter or (before.has(reading) and not is_found_at(letter, was, lost))
  }

  prove every reading in before {
    reading.letter != letter or after.has(reading) or is_found_at(letter, was, lost)
  }
}

proof fn reads_no_others(formula: Formula, before: [Reading], after: [Reading]) {
  claim if every letter: Text {
    if formula.uses_letter(letter) { look_up(before, letter) == look_up(after, letter) }
  } {
    formula.uses_only(before) == formula.uses_only(after)
      and formula.exact_value(before) == formula.exact_value(after)
      and formula.fits(before) == formula.fits(after)
  }

  if formula is :sum(left, right) | :product(left, right) {
    reads_no_others(left, before, after)
    reads_no_others(right, before, after)
  }

  if formula is :clue(own) { prove formula.uses_letter(own) }
}

// ## From a count of one to a single clue

proof fn names_one_clue(stops: [Stop], letter: Text) {
  require are_distinct(stops)
  claim every stop in stops {
    every plaque in stop.plaques {
      every clue in plaque.clues { clue.letter != letter or is_alone(clue, plaque, stop, stops) }
    }
  }

  has_one_place(stops, letter)
}

spec fn is_alone(own: Clue, own_plaque: Plaque, own_stop: Stop, stops: [Stop]) -> Bool {
  every stop in stops {
    every plaque in stop.plaques {
      every clue in plaque.clues {
        if clue.letter == own.letter { clue == own and plaque == own_plaque and stop == own_stop }
      }
    }
  }
}

proof fn has_one_place(stops: [Stop], letter: Text) {
  require among_stops(stops, letter) <= 1
  claim at_most_one(stops, stop => among_plaques(stop.plaques, letter) > 0)
  claim every stop in stops { has_one_clue(stop.plaques, letter) }

  only_one_counts(stops, stop => among_plaques(stop.plaques, letter))
  prove every stop in stops { has_one_clue(stop.plaques, letter) } by {
    only_one_counts(stop.plaques, plaque => among_clues(plaque.clues, letter))
    prove every plaque in stop.plaques {
      at_most_one(plaque.clues, clue => clue.letter == letter)
    } by {
      only_one_counts(plaque.clues, clue => Int(clue.letter == letter))
    }
  }
}

spec fn has_one_clue(plaques: [Plaque], letter: Text) -> Bool {
  at_most_one(plaques, plaque => among_clues(plaque.clues, letter) > 0)
    and every plaque in plaques { at_most_one(plaque.clues, clue => clue.letter == letter) }
}

spec fn at_most_one<T: Exact>(items: [T], passes: fn(T) -> Bool) -> Bool {
  every i, item in items {
    every j, other in items { i == j or not (passes(item) and passes(other)) }
  }
}

proof fn only_one_counts<T: Exact>(items: [T], amount: fn(T) -> Int) {
  require items.sum(amount) <= 1 and every item in items { amount(item) >= 0 }
  claim at_most_one(items, item => amount(item) > 0)

  if items.size > 0 { only_one_counts(items[..items.size - 1], amount) }
}
