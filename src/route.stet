// The part of a published course that a seeker may see. None of these types can hold an answer.
import ../share/course { Clue, Plaque, Stop }
import ../share/formula { Formula, Number }
import ../share/grid { Grid }
import ./state { Edition, Repair }
import ./walk { Walk }

pub data ShownClue { key letter: Text, question: Text }
pub data ShownPlaque { key id: Text, name: Text, is_gone: Bool, clues: List<ShownClue> }

pub data ShownStop {
  key id: Text,
  name: Text,
  grid: Grid,
  directions: Text,
  plaques: List<ShownPlaque>,
  is_closed: Bool,
}

// `repair` is there if the formula has changed since this seeker set out.
pub data Puzzle { formula: Formula, repair: Repair? }
pub type Ahead = puzzle(Puzzle) | awaiting_repair | finished

// Formulas that are behind the seeker are left out. Beside its stop's number, one that has been
// repaired could give away an answer that they never found.
pub data Route { stops: List<ShownStop>, ahead: Ahead }

pub fn Route.plaques(self) -> List<ShownPlaque> { @stops.flat_map(stop => stop.plaques) }
pub fn Route.clues(self) -> List<ShownClue> { @plaques().flat_map(plaque => plaque.clues) }

pub fn so_far(edition: Edition, walk: Walk) -> Route {
  require walk.reached() <= edition.course.stops.size
  claim result.stops.size == walk.reached()
  claim every i, shown in result.stops {
    shown.id == edition.course.stops[i].id and shown.grid == edition.course.stops[i].grid
  }

  // The formula that's shown is the one that's published for the next stop.
  claim if edition.course.stops.get(walk.reached()) is some(next) {
    match result.ahead {
      :puzzle(puzzle) => edition.course.formulas.get(next.id) == puzzle.formula
      :awaiting_repair => not edition.course.formulas.has(next.id)
      :finished => false
    }
  } else {
    result.ahead is :finished
  }

  stops = edition.course.stops[..walk.reached()].map(shown_stop)
  Route { stops, ahead: ahead(edition, walk) }
}

// How often the answer to each clue that they can see has changed. This is only compared with their
// notes, and isn't sent to them.
pub fn changes_so_far(edition: Edition, walk: Walk) -> Map<Text, Int> {
  require walk.reached() <= edition.course.stops.size

  claim every letter: Text {
    result.get(letter)
      == if so_far(edition, walk).clues().any(clue => clue.letter == letter) {
        some(edition.changes_to(letter))
      } else {
        none
      }
  }

  var changes = Map<Text, Int>()
  for clue in so_far(edition, walk).clues() {
    changes[clue.letter] = edition.changes_to(clue.letter)
  }

  changes
}

fn shown_stop(stop: Stop) -> ShownStop {
  Stop { id, name, grid, directions, plaques, is_closed } = stop
  ShownStop { id, name, grid, directions, plaques: plaques.map(shown_plaque), is_closed }
}

fn shown_plaque(plaque: Plaque) -> ShownPlaque {
  clues = plaque.clues.map(clue => ShownClue { letter: clue.letter, question: clue.question })
  ShownPlaque { id: plaque.id, name: plaque.name, is_gone: plaque.is_gone, clues }
}

fn ahead(edition: Edition, walk: Walk) -> Ahead {
  next = edition.course.stops.get(walk.reached()) else return :finished
  formula = edition.course.formulas.get(next.id) else return :awaiting_repair
  match edition.repairs.get(next.id) {
    some(repair) if repair.at >= walk.arrivals[0] => :puzzle(Puzzle { formula, repair })
    else => :puzzle(Puzzle { formula, repair: none })
  }
}

// ## What's proved about secrets

// Whatever an answer is changed to, a seeker is shown the same.
pub fn hides_answers(edition: Edition, walk: Walk, at: (Size, Size, Size), other: Number) -> Bool {
  require walk.reached() <= edition.course.stops.size
  claim result

  (stop, plaque, clue) = at
  var changed = copy edition
  changed.course.stops[stop].plaques[plaque].clues[clue].answer = other
  prove look_alike(edition, changed, walk.reached())  // so secrecy.stet covers this change too
  so_far(changed, walk) == so_far(edition, walk)
}

// The same goes if a stop that they haven't reached gets another name, place, directions and
// plaques.
pub fn hides_later_stops(edition: Edition, walk: Walk, position: Size, other: Stop) -> Bool {
  require walk.reached() <= position < edition.course.stops.size
  claim result

  var changed = copy edition
  changed.course.stops[position] = Stop { ..other, id: edition.course.stops[position].id }
  prove look_alike(edition, changed, walk.reached())  // so secrecy.stet covers this change too
  so_far(changed, walk) == so_far(edition, walk)
}

// Whether two editions differ only in what's hidden from someone who has reached this many stops:
// any of the answers, all of the later stops, and every formula and repair but the next. That the
// answer to a clue that they can see has changed isn't hidden.
pub spec fn look_alike(one: Edition, other: Edition, reached: Int) -> Bool {
  (stops, others) = (one.course.stops, other.course.stops)
  0 <= reached <= stops.size
    and stops.size == others.size
    and (every i in 0..reached { same_but_answers(stops[i], others[i]) })
    and (every stop in stops[..reached] {
      every plaque in stop.plaques {
        every clue in plaque.clues { one.changes_to(clue.letter) == other.changes_to(clue.letter) }
      }
    })
    and if reached < stops.size {
      one.course.formulas.get(stops[reached].id) == other.course.formulas.get(others[reached].id)
        and one.repairs.get(stops[reached].id) == other.repairs.get(others[reached].id)
    }
}

spec fn same_but_answers(stop: Stop, other: Stop) -> Bool {
  other == Stop { ..stop, plaques: other.plaques }
    and other.plaques.size == stop.plaques.size
    and every j, plaque in stop.plaques {
      clues = other.plaques[j].clues
      other.plaques[j] == Plaque { ..plaque, clues }
        and clues.size == plaque.clues.size
        and every k, clue in plaque.clues { clues[k] == Clue { ..clue, answer: clues[k].answer } }
    }
}

pub proof fn hides_all_at_once(one: Edition, other: Edition, walk: Walk) {
  require look_alike(one, other, walk.reached())
  claim identical(so_far(one, walk), so_far(other, walk))
  claim changes_so_far(one, walk) == changes_so_far(other, walk)

  prove every stop in so_far(one, walk).stops {
    every plaque in stop.plaques {
      every clue in plaque.clues { one.changes_to(clue.letter) == other.changes_to(clue.letter) }
    }
  }

  prove every clue in so_far(one, walk).clues() {
    one.changes_to(clue.letter) == other.changes_to(clue.letter)
  }
}
