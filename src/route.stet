// The part of a published course that a seeker may see. None of these types can hold an answer.
// The proof that they give nothing else away is in secrecy.stet.
import ../share/course { Plaque, Question, Stop }
import ../share/formula { Formula, Number }
import ../share/grid { Grid }
import ../share/staleness { Version }
import ./digit_sums
import ./edition { Edition, Repair }
import ./walk { Walk }
import ./wayfinding

pub data ShownClue { key letter: Text, question: Question, digit_sum: Int? }
pub data ShownPlaque { key id: Text, name: Text, is_gone: Bool, clues: List<ShownClue> }

pub data ShownStop {
  key id: Text,
  name: Text,
  grid: Grid,
  directions: Text,
  plaques: List<ShownPlaque>,
  is_closed: Bool,
}

// `repair` is there if the formula has changed since this seeker set out.
pub data Puzzle { formula: Formula, repair: Repair? }
pub type Ahead = puzzle(Puzzle) | awaiting_repair | finished

// What a seeker may know of their next stop, besides its formula. Their page sends `serial` back
// with a number, since a stop's id could give away its name. `has_changed` says that it isn't the
// stop that they were last given, and `stops_left` counts the open ones after their furthest.
pub data Heading { serial: Size, is_back: Bool, has_changed: Bool, stops_left: Size }

// `stops` are in the order that they were reached, and `heading` is none at the finish. Formulas
// that are behind the seeker are left out. Beside its stop's number, one that has been repaired
// could give away an answer that they never found.
pub data Route { stops: List<ShownStop>, ahead: Ahead, heading: Heading? }

pub fn Route.plaques(self) -> List<ShownPlaque> { @stops.flat_map(stop => stop.plaques) }
pub fn Route.clues(self) -> List<ShownClue> { @plaques().flat_map(plaque => plaque.clues) }

pub fn so_far(edition: Edition, walk: Walk, with_sums: Bool = false) -> Route {
  claim result.stops.size == walk.reached()
  claim every i, shown in result.stops {
    shown.id == edition.stops_reached(walk)[i] and any stop in edition.course.stops {
      shown.id == stop.id and shown.grid == stop.grid and shown.is_closed == stop.is_closed
    }
  }

  // Each clue has the sum that's due for its published answer, and none otherwise.
  claim every i, position in edition.positions_reached(walk) {
    has_due_sums(result.stops[i], edition.course.stops[position], with_sums)
  }

  // The formula that's shown is the one that's published for the next stop.
  claim if next_stop(edition, walk) is some(next) {
    match result.ahead {
      :puzzle(puzzle) => edition.course.formulas.get(next.id) == puzzle.formula
      :awaiting_repair => not edition.course.formulas.has(next.id)
      :finished => false
    }
  } else {
    result.ahead is :finished
  }

  // It leads to an open stop, and each of its clues can still be read at a stop that they're shown.
  claim if edition.course.is_sound() and result.ahead is :puzzle(puzzle) {
    next_stop(edition, walk)?.is_closed == false and every letter: Text {
      if puzzle.formula.uses_letter(letter) {
        any stop in result.stops { can_read(stop, letter) }
      }
    }
  }

  stops = edition.positions_reached(walk).map(at => shown_stop(edition.course.stops[at], with_sums))
  Route { stops, ahead: ahead(edition, walk), heading: heading(edition, walk) }
}

spec fn can_read(stop: ShownStop, letter: Text) -> Bool {
  not stop.is_closed and any plaque in stop.plaques {
    not plaque.is_gone and any clue in plaque.clues { clue.letter == letter }
  }
}

spec fn has_due_sums(shown: ShownStop, stop: Stop, with_sums: Bool) -> Bool {
  shown.plaques.size == stop.plaques.size and every j, plaque in stop.plaques {
    clues = shown.plaques[j].clues
    clues.size == plaque.clues.size and every k, clue in plaque.clues {
      clues[k].letter == clue.letter
        and clues[k].digit_sum == due_sum(stop, plaque, clue.answer, with_sums)
        and clues[k].digit_sum != Int(clue.answer)
    }
  }
}

// All that NOTES.md lets a seeker know of an answer at a stop that they've reached.
pub spec fn due_sum(stop: Stop, plaque: Plaque, answer: Number, with_sums: Bool) -> Int? {
  if not with_sums or stop.is_closed or plaque.is_gone or answer <= 9 { return none }
  digit_sums.sum_of_digits(answer)
}

// This is the whole stop, so it's not for sending.
pub fn next_stop(edition: Edition, walk: Walk) -> read Stop? {
  from edition

  edition.course.stops[try wayfinding.next_stop(edition.course, edition.positions_reached(walk))]
}

pub fn heading(edition: Edition, walk: Walk) -> Heading? {
  claim (result is none) == (next_stop(edition, walk) is none)
  claim if result is some(found) {
    edition.ids_by_serial()[found.serial] == next_stop(edition, walk)?.id
      and found.has_changed == (found.serial != walk.given())
  }

  (course, reached) = (edition.course, edition.positions_reached(walk))
  next = try wayfinding.next_stop(course, reached)
  serial = edition.ids_by_serial().find(course.stops[next].id) else panic("every stop has a serial")
  Heading {
    serial,
    is_back: wayfinding.is_behind(reached, next),
    has_changed: serial != walk.given(),
    stops_left: wayfinding.open_ahead(course, reached).size,
  }
}

// The version of each clue that they can see. Its count is only compared with their notes, and
// isn't sent to them.
pub fn versions_so_far(edition: Edition, walk: Walk) -> Map<Text, Version> {
  claim every letter: Text {
    result.get(letter)
      == if so_far(edition, walk).clues().any(clue => clue.letter == letter) {
        some(edition.version_of(letter))
      } else {
        none
      }
  }

  version_of_each(edition, so_far(edition, walk).clues())
}

fn version_of_each(edition: Edition, clues: [ShownClue]) -> Map<Text, Version> {
  claim every letter: Text {
    result.get(letter)
      == if clues.any(clue => clue.letter == letter) {
        some(edition.version_of(letter))
      } else {
        none
      }
  }

  var versions = Map<Text, Version>()
  for clue in clues { versions[clue.letter] = edition.version_of(clue.letter) }

  versions
}

// This is `pub` for the lemmas in proofs/secrecy.stet.
pub fn shown_stop(stop: Stop, with_sums: Bool) -> ShownStop {
  claim has_due_sums(result, stop, with_sums)
  claim every letter: Text {
    if wayfinding.offers(stop, letter) { can_read(result, letter) }
  }

  Stop { id, name, grid, directions, plaques, is_closed } = stop
  shown = plaques.map(plaque => shown_plaque(plaque, with_sums and not is_closed))
  ShownStop { id, name, grid, directions, plaques: shown, is_closed }
}

fn shown_plaque(plaque: Plaque, with_sums: Bool) -> ShownPlaque {
  clues = plaque.clues.map(clue => ShownClue {
    letter: clue.letter,
    question: clue.question,
    digit_sum: if with_sums and not plaque.is_gone {
      digit_sums.hint_for(clue.answer)
    } else {
      none
    },
  })

  ShownPlaque { id: plaque.id, name: plaque.name, is_gone: plaque.is_gone, clues }
}

fn ahead(edition: Edition, walk: Walk) -> Ahead {
  next = next_stop(edition, walk) else return :finished
  formula = edition.course.formulas.get(next.id) else return :awaiting_repair
  match edition.repairs.get(next.id) {
    some(repair) if repair.at >= walk.arrivals[0] => :puzzle(Puzzle { formula, repair })
    else => :puzzle(Puzzle { formula, repair: none })
  }
}

// Every change to an edition keeps its route, so none takes a stop or a finish, or gives a stop.
pub proof fn keeps_progress(was: Edition, now: Edition, walk: Walk) {
  require now.keeps_route(was)
  claim if was.stops_reached(walk) returns before and now.stops_reached(walk) returns after {
    before == after
  }

  claim if now.course.has_distinct_ids()
      and was.course.stops.last() is some(last)
      and was.stops_reached(walk) returns before
      and before.has(last.id)
      and next_stop(now, walk) returns next {
    next is none
  }
}
