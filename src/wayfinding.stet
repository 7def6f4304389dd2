// Where a seeker goes next. They may have missed a stop, which was closed or not yet there when
// they passed. `reached` always has the positions in the course of the stops that they have.
part proofs/wayfinding

import ../share/course { Course, Stop }
import ../share/formula { Formula }

// The position of their next stop, or none if they've finished.
pub fn next_stop(course: Course, reached: [Size]) -> Size? {
  claim if result is some(next) {
    next_by_the_rules(course, reached) == Int(next)
  } else {
    next_by_the_rules(course, reached) is none
  }

  // They're never sent to a closed stop, or to one that they have, or to a sum that they can't do.
  claim if result is some(next) {
    next < course.stops.size
      and not course.stops[next].is_closed
      and not reached.has(next)
      and if course.is_sound() and course.formulas.get(course.stops[next].id) is some(formula) {
        has_all_clues(formula, course, reached)
      }
  }

  start = try open_ahead(course, reached).first()
  proof is_first(start, course.stops.size, at => is_open_ahead(course, reached, at))
  next = first_within_reach(course, reached, start)
  proof needs_no_other_stop(course, reached, next)
  next
}

// allow(deep-input): each level is at an earlier stop, and a trail has up to 30.
fn first_within_reach(course: Course, reached: [Size], position: Size) -> Size {
  require position < course.stops.size
  decreases position
  claim terminates
  claim result <= position and result == followed_back(course, reached, position)
  claim result == position or not (course.stops[result].is_closed or reached.has(result))
  claim every earlier in 0..result { not is_needed(course, reached, result, earlier) }

  earliest = needed_first(course, reached, position).first() else return position
  proof is_first(earliest, position, at => is_needed(course, reached, position, at))
  first_within_reach(course, reached, earliest)
}

// The open stops after the furthest that they've reached.
pub fn open_ahead(course: Course, reached: [Size]) -> List<Size> {
  claim every position: Size {
    result.has(position) == is_open_ahead(course, reached, position)
  }

  claim result.size
    == range_list(0, course.stops.size).count(at => is_open_ahead(course, reached, at))
  claim every position in result { result[0] <= position }

  var found = List<Size>()
  for position, stop in course.stops {
    if not stop.is_closed and not is_behind(reached, position) { found.push(position) }
  }

  found
}

pub fn is_behind(reached: [Size], position: Size) -> Bool {
  reached.any(other => other >= position)
}

// Whether a stop that's behind them is one that they haven't reached.
pub fn has_missed_any(reached: [Size]) -> Bool { is_behind(reached, reached.size) }

// Whether they'll have to go back, now or later, if the course stays as it is.
pub fn will_go_back(course: Course, reached: [Size]) -> Bool {
  stops_due(course, reached).any(position => is_behind(reached, position))
}

// Whether they'd have to go back for a clue in this formula, if it led to the stop at `position`.
pub fn is_sent_back_by(formula: Formula, position: Size, course: Course, reached: [Size]) -> Bool {
  require position < course.stops.size

  lacking(formula, course.stops[..position], reached).any(needed => is_behind(reached, needed))
    and stops_due(course, reached).has(position)
}

// Every stop that they have yet to unlock, if the course stays as it is.
fn stops_due(course: Course, reached: [Size]) -> Set<Size> {
  var due = Set.of(open_ahead(course, reached))
  for position in reverse 0..course.stops.size {
    if not due.has(position) { continue }
    for needed in needed_first(course, reached, position) { due.add(needed) }
  }

  due
}

// The stops that they have to reach before they can work out the formula for this one.
fn needed_first(course: Course, reached: [Size], position: Size) -> List<Size> {
  require position < course.stops.size
  claim every earlier: Size {
    result.has(earlier) == is_needed(course, reached, position, earlier)
  }

  claim every earlier in result { result[0] <= earlier }

  formula = course.formulas.get(course.stops[position].id) else return []
  lacking(formula, course.stops[..position], reached)
}

// The stops that they haven't reached and whose clues the formula uses, in order.
fn lacking(formula: Formula, stops: [Stop], reached: [Size]) -> List<Size> {
  claim every position: Size {
    result.has(position)
      == (position < stops.size
        and not reached.has(position)
        and draws_on(formula, stops[position]))
  }

  claim every position in result { result[0] <= position }

  letters = formula.letters()
  var found = List<Size>()
  for position, stop in stops {
    if not reached.has(position) and has_any(stop, letters) { found.push(position) }
  }

  found
}

// This copies no answers, since it runs for each missed stop at each step back.
fn has_any(stop: Stop, letters: [Text]) -> Bool {
  claim result == any letter in letters { offers(stop, letter) }

  not stop.is_closed and stop.plaques.any(plaque => {
    not plaque.is_gone and plaque.clues.any(clue => letters.has(clue.letter))
  })
}

// ## For the claims above

// Whether this clue can still be read at the stop.
pub spec fn offers(stop: Stop, letter: Text) -> Bool {
  not stop.is_closed and any plaque in stop.plaques {
    not plaque.is_gone and any clue in plaque.clues { clue.letter == letter }
  }
}

spec fn draws_on(formula: Formula, stop: Stop) -> Bool {
  any letter: Text { formula.uses_letter(letter) and offers(stop, letter) }
}

pub spec fn has_all_clues(formula: Formula, course: Course, reached: [Size]) -> Bool {
  every letter: Text {
    if formula.uses_letter(letter) {
      any position, stop in course.stops { reached.has(position) and offers(stop, letter) }
    }
  }
}

pub spec fn is_open_ahead(course: Course, reached: [Size], position: Int) -> Bool {
  0 <= position < course.stops.size
    and not course.stops[position].is_closed
    and every earlier in reached { earlier < position }
}

// Whether the formula for the stop at `start` uses a clue at that earlier one, which they lack.
spec fn is_needed(course: Course, reached: [Size], start: Int, earlier: Int) -> Bool {
  0 <= earlier < start < course.stops.size
    and not reached.has(Size(earlier))
    and course.formulas.get(course.stops[start].id) is some(formula)
    and draws_on(formula, course.stops[earlier])
}

// Where it ends if they go from `start` to the earliest stop that's needed, and so on from there.
spec fn followed_back(course: Course, reached: [Size], start: Int) -> Int {
  decreases max(0, start)

  earliest = range_list(0, start).first_where(earlier => is_needed(course, reached, start, earlier))
    else return start
  followed_back(course, reached, earliest)
}

// What NOTES.md says that their next stop is.
pub spec fn next_by_the_rules(course: Course, reached: [Size]) -> Int? {
  positions = range_list(0, course.stops.size)
  followed_back(
    course,
    reached,
    try positions.first_where(at => is_open_ahead(course, reached, at)),
  )
}
