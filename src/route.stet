// The part of a published course that a seeker may see. None of these types can hold an answer.
import ../share/course { Plaque, Stop }
import ../share/formula { Formula, Number }
import ../share/grid { Grid }
import ./state { Edition, Repair }
import ./walk { Walk }

pub data ShownClue { key letter: Text, question: Text }
pub data ShownPlaque { key id: Text, name: Text, is_gone: Bool, clues: List<ShownClue> }

pub data ShownStop {
  key id: Text,
  name: Text,
  grid: Grid,
  directions: Text,
  plaques: List<ShownPlaque>,
}

// `repair` is there if the formula has changed since this seeker set out.
pub data Puzzle { formula: Formula, repair: Repair? }
pub type Ahead = puzzle(Puzzle) | awaiting_repair | finished

// Formulas that are behind the seeker are left out. Beside its stop's number, one that has been
// repaired could give away an answer that they never found.
pub data Route { stops: List<ShownStop>, ahead: Ahead }

pub fn Route.plaques(self) -> List<ShownPlaque> { @stops.flat_map(stop => stop.plaques) }

pub fn so_far(edition: Edition, walk: Walk) -> Route {
  require walk.reached() <= edition.course.stops.size
  claim result.stops.size == walk.reached()

  stops = edition.course.stops[..walk.reached()].map(shown_stop)
  Route { stops, ahead: ahead(edition, walk) }
}

fn shown_stop(stop: Stop) -> ShownStop {
  Stop { id, name, grid, directions, plaques } = stop
  ShownStop { id, name, grid, directions, plaques: plaques.map(shown_plaque) }
}

fn shown_plaque(plaque: Plaque) -> ShownPlaque {
  clues = plaque.clues.map(clue => ShownClue { letter: clue.letter, question: clue.question })
  ShownPlaque { id: plaque.id, name: plaque.name, is_gone: plaque.is_gone, clues }
}

fn ahead(edition: Edition, walk: Walk) -> Ahead {
  next = edition.course.stops.get(walk.reached()) else return :finished
  formula = edition.course.formulas.get(next.id) else return :awaiting_repair
  match edition.repairs.get(next.id) {
    some(repair) if repair.at >= walk.arrivals[0] => :puzzle(Puzzle { formula, repair })
    else => :puzzle(Puzzle { formula, repair: none })
  }
}

// ## What's proved about secrets

// Whatever an answer is changed to, a seeker is shown the same.
pub fn hides_answers(edition: Edition, walk: Walk, at: (Size, Size, Size), other: Number) -> Bool {
  require walk.reached() <= edition.course.stops.size
  claim result

  (stop, plaque, clue) = at
  var changed = copy edition
  changed.course.stops[stop].plaques[plaque].clues[clue].answer = other
  so_far(changed, walk) == so_far(edition, walk)
}

// The same goes if a stop that they haven't reached gets another name, place, directions and
// plaques.
pub fn hides_later_stops(edition: Edition, walk: Walk, position: Size, other: Stop) -> Bool {
  require walk.reached() <= position < edition.course.stops.size
  claim result

  var changed = copy edition
  changed.course.stops[position] = Stop { ..other, id: edition.course.stops[position].id }
  so_far(changed, walk) == so_far(edition, walk)
}
