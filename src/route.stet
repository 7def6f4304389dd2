// The part of a published course that a seeker may see. None of these types can hold an answer.
part proofs/route

import ../share/course { Clue, Plaque, Question, Stop }
import ../share/formula { Formula, Number }
import ../share/grid { Grid }
import ./digit_sums
import ./edition { Edition, Repair, Version }
import ./walk { Walk }
import ./wayfinding

pub data ShownClue { key letter: Text, question: Question, digit_sum: Int? }
pub data ShownPlaque { key id: Text, name: Text, is_gone: Bool, clues: List<ShownClue> }

pub data ShownStop {
  key id: Text,
  name: Text,
  grid: Grid,
  directions: Text,
  plaques: List<ShownPlaque>,
  is_closed: Bool,
}

// `repair` is there if the formula has changed since this seeker set out.
pub data Puzzle { formula: Formula, repair: Repair? }
pub type Ahead = puzzle(Puzzle) | awaiting_repair | finished

// What a seeker may know of their next stop, besides its formula. Their page sends `serial` back
// with a number, since a stop's id could give away its name. `has_changed` says that it isn't the
// stop that they were last given, and `stops_left` counts the open ones after their furthest.
pub data Heading { serial: Size, is_back: Bool, has_changed: Bool, stops_left: Size }

// `stops` are in the order that they were reached, and `heading` is none at the finish. Formulas
// that are behind the seeker are left out. Beside its stop's number, one that has been repaired
// could give away an answer that they never found.
pub data Route { stops: List<ShownStop>, ahead: Ahead, heading: Heading? }

pub fn Route.plaques(self) -> List<ShownPlaque> { @stops.flat_map(stop => stop.plaques) }
pub fn Route.clues(self) -> List<ShownClue> { @plaques().flat_map(plaque => plaque.clues) }

pub fn so_far(edition: Edition, walk: Walk, with_sums: Bool = false) -> Route {
  claim result.stops.size == walk.reached()
  claim every i, shown in result.stops {
    shown.id == edition.stops_reached(walk)[i] and any stop in edition.course.stops {
      shown.id == stop.id and shown.grid == stop.grid and shown.is_closed == stop.is_closed
    }
  }

  // Each clue has the sum that's due for its published answer, and none otherwise.
  claim every i, position in edition.positions_reached(walk) {
    has_due_sums(result.stops[i], edition.course.stops[position], with_sums)
  }

  // The formula that's shown is the one that's published for the next stop.
  claim if next_stop(edition, walk) is some(next) {
    match result.ahead {
      :puzzle(puzzle) => edition.course.formulas.get(next.id) == puzzle.formula
      :awaiting_repair => not edition.course.formulas.has(next.id)
      :finished => false
    }
  } else {
    result.ahead is :finished
  }

  // It leads to an open stop, and each of its clues can still be read at a stop that they're shown.
  claim if edition.course.is_sound() and result.ahead is :puzzle(puzzle) {
    next_stop(edition, walk)?.is_closed == false and every letter: Text {
      if puzzle.formula.uses_letter(letter) {
        any stop in result.stops { can_read(stop, letter) }
      }
    }
  }

  stops = edition.positions_reached(walk).map(at => shown_stop(edition.course.stops[at], with_sums))
  Route { stops, ahead: ahead(edition, walk), heading: heading(edition, walk) }
}

spec fn can_read(stop: ShownStop, letter: Text) -> Bool {
  not stop.is_closed and any plaque in stop.plaques {
    not plaque.is_gone and any clue in plaque.clues { clue.letter == letter }
  }
}

spec fn has_due_sums(shown: ShownStop, stop: Stop, with_sums: Bool) -> Bool {
  shown.plaques.size == stop.plaques.size and every j, plaque in stop.plaques {
    clues = shown.plaques[j].clues
    clues.size == plaque.clues.size and every k, clue in plaque.clues {
      clues[k].letter == clue.letter
        and clues[k].digit_sum == due_sum(stop, plaque, clue.answer, with_sums)
        and clues[k].digit_sum != Int(clue.answer)
    }
  }
}

// All that NOTES.md lets a seeker know of an answer at a stop that they've reached.
spec fn due_sum(stop: Stop, plaque: Plaque, answer: Number, with_sums: Bool) -> Int? {
  if not with_sums or stop.is_closed or plaque.is_gone or answer <= 9 { return none }
  digit_sums.sum_of_digits(answer)
}

// This is the whole stop, so it's not for sending.
pub fn next_stop(edition: Edition, walk: Walk) -> read Stop? {
  from edition

  edition.course.stops[try wayfinding.next_stop(edition.course, edition.positions_reached(walk))]
}

pub fn heading(edition: Edition, walk: Walk) -> Heading? {
  claim (result is none) == (next_stop(edition, walk) is none)
  claim if result is some(found) {
    edition.ids_by_serial()[found.serial] == next_stop(edition, walk)?.id
      and found.has_changed == (found.serial != walk.given())
  }

  (course, reached) = (edition.course, edition.positions_reached(walk))
  next = try wayfinding.next_stop(course, reached)
  serial = edition.ids_by_serial().find(course.stops[next].id) else panic("every stop has a serial")
  Heading {
    serial,
    is_back: wayfinding.is_behind(reached, next),
    has_changed: serial != walk.given(),
    stops_left: wayfinding.open_ahead(course, reached).size,
  }
}

// The version of each clue that they can see. Its count is only compared with their notes, and
// isn't sent to them.
pub fn versions_so_far(edition: Edition, walk: Walk) -> Map<Text, Version> {
  claim every letter: Text {
    result.get(letter)
      == if so_far(edition, walk).clues().any(clue => clue.letter == letter) {
        some(edition.version_of(letter))
      } else {
        none
      }
  }

  version_of_each(edition, so_far(edition, walk).clues())
}

fn version_of_each(edition: Edition, clues: [ShownClue]) -> Map<Text, Version> {
  claim every letter: Text {
    result.get(letter)
      == if clues.any(clue => clue.letter == letter) {
        some(edition.version_of(letter))
      } else {
        none
      }
  }

  var versions = Map<Text, Version>()
  for clue in clues { versions[clue.letter] = edition.version_of(clue.letter) }

  versions
}

fn shown_stop(stop: Stop, with_sums: Bool) -> ShownStop {
  claim has_due_sums(result, stop, with_sums)
  claim every letter: Text {
    if wayfinding.offers(stop, letter) { can_read(result, letter) }
  }

  Stop { id, name, grid, directions, plaques, is_closed } = stop
  shown = plaques.map(plaque => shown_plaque(plaque, with_sums and not is_closed))
  ShownStop { id, name, grid, directions, plaques: shown, is_closed }
}

fn shown_plaque(plaque: Plaque, with_sums: Bool) -> ShownPlaque {
  clues = plaque.clues.map(clue => ShownClue {
    letter: clue.letter,
    question: clue.question,
    digit_sum: if with_sums and not plaque.is_gone {
      digit_sums.hint_for(clue.answer)
    } else {
      none
    },
  })

  ShownPlaque { id: plaque.id, name: plaque.name, is_gone: plaque.is_gone, clues }
}

fn ahead(edition: Edition, walk: Walk) -> Ahead {
  next = next_stop(edition, walk) else return :finished
  formula = edition.course.formulas.get(next.id) else return :awaiting_repair
  match edition.repairs.get(next.id) {
    some(repair) if repair.at >= walk.arrivals[0] => :puzzle(Puzzle { formula, repair })
    else => :puzzle(Puzzle { formula, repair: none })
  }
}

// Every change to an edition keeps its route, so none takes a stop or a finish, or gives a stop.
pub proof fn keeps_progress(was: Edition, now: Edition, walk: Walk) {
  require now.keeps_route(was)
  claim if was.stops_reached(walk) returns before and now.stops_reached(walk) returns after {
    before == after
  }

  claim if now.course.has_distinct_ids()
      and was.course.stops.last() is some(last)
      and was.stops_reached(walk) returns before
      and before.has(last.id)
      and next_stop(now, walk) returns next {
    next is none
  }
}

// ## What's proved about secrets

// Whatever an answer is changed to, a seeker is shown the same with digit sums off.
pub fn hides_answers(edition: Edition, walk: Walk, at: (Size, Size, Size), other: Number) -> Bool {
  claim result

  (stop, plaque, clue) = at
  var changed = copy edition
  changed.course.stops[stop].plaques[plaque].clues[clue].answer = other
  (shown, twin) = (so_far(edition, walk), so_far(changed, walk))
  proof answers_look_alike(edition, changed, walk)
  prove look_alike(edition, changed, walk, false)  // so secrecy.stet covers this change too
  proof hides_all_at_once(edition, changed, walk, false)
  shown == twin
}

// The same goes, with sums on or off, if a stop that they haven't reached gets another name, place,
// directions and plaques. If it's behind them, it keeps its clues' letters, since those may send
// them back to it.
pub fn hides_other_stops(
  edition: Edition,
  walk: Walk,
  position: Size,
  other: Stop,
  with_sums: Bool,
) -> Bool {
  require position < edition.course.stops.size
  require other.id == edition.course.stops[position].id
  require other.is_closed == edition.course.stops[position].is_closed
  proved require edition.positions_reached(walk) returns _
    and not edition.positions_reached(walk).has(position)
    and ((every earlier in edition.positions_reached(walk) { earlier < position })
      or every letter: Text {
        wayfinding.offers(other, letter)
          == wayfinding.offers(edition.course.stops[position], letter)
      })

  claim result

  var changed = copy edition
  changed.course.stops[position] = other
  (shown, twin) = (so_far(edition, walk, with_sums), so_far(changed, walk, with_sums))
  proof same_way_looks_alike(edition, changed, walk, with_sums)
  prove look_alike(edition, changed, walk, with_sums)  // so secrecy.stet covers this change too
  proof hides_all_at_once(edition, changed, walk, with_sums)
  shown == twin
}

// Whether two editions differ only in what's hidden from this seeker: any of the answers, all of
// the stops that they haven't reached, and every formula and repair but the next. Their heading
// isn't hidden, and nor is it that the answer to a clue that they can see has changed, nor a
// digit sum that's due to them.
pub spec fn look_alike(one: Edition, other: Edition, walk: Walk, with_sums: Bool) -> Bool {
  opaque

  has_place(one, walk)
    and has_place(other, walk)
    and one.positions_reached(walk) == other.positions_reached(walk)
    and (every i in one.positions_reached(walk) { is_seen_alike(one, other, i, with_sums) })
    and heading(one, walk) == heading(other, walk)
    and if next_stop(one, walk) is some(stop) and next_stop(other, walk) is some(twin) {
      one.course.formulas.get(stop.id) == other.course.formulas.get(twin.id)
        and one.repairs.get(stop.id) == other.repairs.get(twin.id)
    }
}

// Whether the edition has the stops that the walk names, as it does for any walk that's saved.
spec fn has_place(edition: Edition, walk: Walk) -> Bool {
  edition.positions_reached(walk) returns _
    and heading(edition, walk) returns _
    and next_stop(edition, walk) returns _
}

spec fn is_seen_alike(one: Edition, other: Edition, position: Size, with_sums: Bool) -> Bool {
  one.course.stops.get(position) is some(stop)
    and other.course.stops.get(position) is some(twin)
    and same_but_answers(stop, twin)
    and same_sums(stop, twin, with_sums)
    and every plaque in stop.plaques {
      every clue in plaque.clues { one.version_of(clue.letter) == other.version_of(clue.letter) }
    }
}

spec fn same_but_answers(stop: Stop, other: Stop) -> Bool {
  other == Stop { ..stop, plaques: other.plaques }
    and other.plaques.size == stop.plaques.size
    and every j, plaque in stop.plaques {
      clues = other.plaques[j].clues
      other.plaques[j] == Plaque { ..plaque, clues }
        and clues.size == plaque.clues.size
        and every k, clue in plaque.clues { clues[k] == Clue { ..clue, answer: clues[k].answer } }
    }
}

spec fn same_sums(stop: Stop, other: Stop, with_sums: Bool) -> Bool {
  every j, plaque in stop.plaques {
    every k, clue in plaque.clues {
      due_sum(stop, plaque, clue.answer, with_sums)
        == due_sum(stop, plaque, other.plaques[j].clues[k].answer, with_sums)
    }
  }
}
