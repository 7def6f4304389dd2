// A course is a trail's stops, plaques, clues and formulas. This file says when a formula is right.
// The server holds every published course to that, and the setter's page uses it as she types.
import ./formula { Formula, Number, Reading }
import ./grid { Grid }

pub type Name = Text
  where not it.is_blank() and it.char_count() <= 80, "Enter a name of up to 80 characters."

pub type Directions = Text where it.char_count() <= 600, "Keep the directions to 600 characters."

pub type Question = Text
  where not it.is_blank() and it.char_count() <= 200, "Enter a question of up to 200 characters."

pub data Clue { key letter: Text, question: Question, answer: Number }
pub data Plaque { key id: Text, name: Name, clues: List<Clue>, is_gone: Bool = false }

pub data Stop {
  key id: Text,
  name: Name,
  grid: Grid,
  directions: Directions,
  plaques: List<Plaque> = [],
  is_closed: Bool = false,
}

// Each formula is under the id of the stop that it leads to.
pub data Course { stops: List<Stop> = [], formulas: Map<Text, Formula> = Map() }

// What seekers can lose, by its id. A lost plaque has gone, and a lost stop is closed.
pub type Landmark = plaque(Text) | stop(Text)

// The answers that someone can still read at this stop.
pub fn Stop.answers(self) -> List<Reading> {
  if @is_closed { return [] }
  @plaques.filter(plaque => not plaque.is_gone).flat_map(plaque => plaque.answers())
}

pub fn Plaque.answers(self) -> List<Reading> {
  @clues.map(clue => Reading { letter: clue.letter, number: clue.answer })
}

// The answers that the formula for `stops[position]` may use.
pub fn answers_before(stops: [Stop], position: Size) -> List<Reading> {
  require position <= stops.size

  // Each one is the answer to a clue at an earlier, open stop, on a plaque that's still there.
  claim every reading in result {
    any stop in stops[..position] {
      not stop.is_closed and any plaque in stop.plaques {
        not plaque.is_gone and any clue in plaque.clues {
          clue.letter == reading.letter and clue.answer == reading.number
        }
      }
    }
  }

  // None of those is left out.
  claim every stop in stops[..position] {
    stop.is_closed or every plaque in stop.plaques {
      plaque.is_gone or every clue in plaque.clues {
        result.has(Reading { letter: clue.letter, number: clue.answer })
      }
    }
  }

  stops[..position].flat_map(stop => stop.answers())
}

// What NOTES.md asks of a formula for `stops[position]`.
pub spec fn meets_the_rules(formula: Formula, stops: [Stop], position: Size) -> Bool {
  require position < stops.size

  (answers, target) = (answers_before(stops, position), stops[position].grid)
  formula.uses_a_clue()
    and formula.uses_only(answers)
    and formula.exact_value(answers) == target
    and not formula.has_written(target)
}

// Whether the formula has none of these stops' answers written in it, even a lost one.
pub spec fn hides_answers(formula: Formula, stops: [Stop]) -> Bool {
  every stop in stops {
    every plaque in stop.plaques {
      every clue in plaque.clues { not formula.has_written(clue.answer) }
    }
  }
}

// Whether it would miss the stop if every clue were 0, as a letter with no reading is here.
pub spec fn needs_its_clues(formula: Formula, target: Grid) -> Bool {
  formula.exact_value([]) != target
}

pub fn is_right(formula: Formula, stops: [Stop], position: Size) -> Bool {
  require position < stops.size
  claim result
    == (meets_the_rules(formula, stops, position) and formula.fits(answers_before(stops, position)))

  target = Int(stops[position].grid)
  hides_target = not formula.letters().is_empty() and not formula.constants().has(target)
  hides_target and formula.value(answers_before(stops, position)) == target
}

pub fn leads_to(formula: Formula, stops: [Stop], stop_id: Str) -> Bool {
  stops.find_where(stop => stop.id == stop_id) is some(position)
    and not stops[position].is_closed
    and is_right(formula, stops, position)
}

// Whether all of its formulas are right, and lead to open stops. A stop may have none, as it does
// while it awaits repair.
pub fn Course.is_sound(self) -> Bool {
  // The store's rule and the code that keeps it both call this, so only this claim would notice a
  // mistake in it.
  claim if result {
    every stop_id, formula in @formulas {
      any position in 0..@stops.size {
        @stops[position].id == stop_id
          and not @stops[position].is_closed
          and meets_the_rules(formula, @stops, position)
      }
    }
  }

  @formulas.all((stop_id, formula) => leads_to(formula, @stops, stop_id))
}

pub fn Course.without_wrong_formulas(self) -> Course {
  claim result.is_sound() and result.stops == @stops

  // No right formula is lost, and none is added or changed.
  claim every stop_id, formula in @formulas {
    if leads_to(formula, @stops, stop_id) { result.formulas.get(stop_id) == formula }
  }

  claim every stop_id, formula in result.formulas { @formulas.get(stop_id) == formula }

  // So a course that's ready to publish can only lose a formula for its first stop, or for one
  // that's closed or already waiting.
  claim every published: Course? {
    if @is_ready(published) {
      every stop in @stops {
        stop.id == @stops[0].id
          or @has_closed(stop.id)
          or is_waiting(stop, published)
          or result.formulas.has(stop.id)
      }
    }
  }

  var formulas = copy @formulas
  formulas.retain((stop_id, formula) => leads_to(formula, @stops, stop_id))
  Course { stops: copy @stops, formulas }
}

// The positions of the stops that no right formula leads to. The first stop needs none, and
// nor does a closed one.
pub fn Course.unreachable_stops(self) -> List<Size> {
  claim every position: Size {
    result.has(position)
      == (0 < position < @stops.size
        and not @stops[position].is_closed
        and not (@formulas.get(@stops[position].id) is some(formula)
          and is_right(formula, @stops, position)))
  }

  var found = List<Size>()
  for position, stop in @stops {
    has_way_in = @formulas.get(stop.id) is some(formula) and is_right(formula, @stops, position)
    if position > 0 and not stop.is_closed and not has_way_in { found.push(position) }
  }

  found
}

// Whether seekers are waiting for a repair of the formula that leads to this stop.
fn is_waiting(stop: Stop, published: read Course?) -> Bool {
  published is some(course) and course.has_open(stop.id) and not course.formulas.has(stop.id)
}

// The position of the first stop that needs a right formula before this can replace `published`.
pub fn Course.holdup(self, published: read Course?) -> Size? {
  @unreachable_stops().first_where(position => not is_waiting(@stops[position], published))
}

// What NOTES.md asks of a draft that's to be published.
pub spec fn Course.is_ready(self, published: read Course?) -> Bool {
  @stops.size >= 2 and every later in 1..@stops.size {
    @stops[later].is_closed
      or (@formulas.get(@stops[later].id) is some(formula) and is_right(formula, @stops, later))
      or (published is some(course)
        and not course.formulas.has(@stops[later].id)
        and any stop in course.stops { stop.id == @stops[later].id and not stop.is_closed })
  }
}

// Returns why it can't be published yet, or none if it can.
pub fn Course.obstacle(self, published: read Course?) -> Text? {
  claim (result is none) == @is_ready(published)

  if @stops.size < 2 { return "A trail needs at least two stops." }
  @needs_a_formula(try @holdup(published))
}

pub fn Course.needs_a_formula(self, position: Size) -> Text {
  require position < @stops.size

  "Stop {position + 1}, {@stops[position].name}, needs a formula that works."
}

// The stops whose formula reads differently from the one in `earlier`. A new stop's isn't a repair.
pub fn Course.repaired_since(self, earlier: Course) -> List<Stop> {
  earlier_ids = earlier.stop_ids()
  @stops.filter(
    stop => earlier_ids.has(stop.id)
      and @formulas.get(stop.id)?.text() != earlier.formulas.get(stop.id)?.text()
  )
}

pub fn Course.stop_ids(self) -> List<Text> { @stops.map(stop => stop.id) }

pub fn Course.positions_of(self, stop_ids: [Text]) -> List<Size> {
  claim result.size == stop_ids.size
  claim every i, position in result {
    position < @stops.size
      and @stops[position].id == stop_ids[i]
      and every earlier in 0..position { @stops[earlier].id != stop_ids[i] }
  }

  stop_ids.map(id => @stops.find_where(stop => stop.id == id) else panic("a published stop stays"))
}

pub fn Course.is_end(self, stop_id: Str) -> Bool {
  @stops.first()?.id == stop_id or @stops.last()?.id == stop_id
}

pub fn Course.open_stops(self) -> Size { @stops.count(stop => not stop.is_closed) }

pub fn Course.has_open(self, stop_id: Str) -> Bool {
  @stops.any(stop => stop.id == stop_id and not stop.is_closed)
}

pub spec fn Course.has_closed(self, stop_id: Str) -> Bool {
  any stop in @stops { stop.id == stop_id and stop.is_closed }
}

pub fn Course.plaques(self) -> List<Plaque> { @stops.flat_map(stop => stop.plaques) }

// Every clue's answer, even one that's lost or at a closed stop.
pub fn Course.all_answers(self) -> List<Reading> {
  claim every formula: Formula { formula.hides(result) == hides_answers(formula, @stops) }
  claim every reading: Reading {
    result.has(reading) == any stop in @stops {
      any plaque in stop.plaques {
        any clue in plaque.clues {
          reading == Reading { letter: clue.letter, number: clue.answer }
        }
      }
    }
  }

  @plaques().flat_map(plaque => plaque.answers())
}

pub fn Course.plaque(self, id: Str) -> Plaque? { @plaques().first_where(plaque => plaque.id == id) }

pub fn Course.has_distinct_ids(self) -> Bool {
  ids = @stop_ids() + @stops.flat_map(stop => stop.plaques.map(plaque => plaque.id))
  Set.of(ids).size == ids.size
}

// How many formulas use a clue that's on this plaque, or at this stop.
pub fn Course.count_formulas_using(self, landmark: Landmark) -> Size {
  plaques = match landmark {
    :plaque(id) => @plaques().filter(plaque => plaque.id == id)
    :stop(id) => @stops.filter(stop => stop.id == id).flat_map(stop => stop.plaques)
  }

  letters = plaques.flat_map(plaque => plaque.clues.map(clue => clue.letter))
  @formulas.count((_, formula) => formula.letters().any(letter => letters.has(letter)))
}

// Does nothing if there's no such plaque or stop.
pub fn Course.set_lost(edit self, landmark: Landmark, is_lost: Bool) {
  claim identical(@formulas, old @formulas) and @stop_ids() == old @stop_ids()
  claim is_marking(old @stops, @stops, landmark, is_lost)

  @stops = @stops.map(stop => match landmark {
    :plaque(id) => Stop {
      ..stop,
      plaques: stop.plaques.map(it => if it.id == id {
        Plaque { ..it, is_gone: is_lost }
      } else {
        it
      }),
    }
    :stop(id) => if stop.id == id { Stop { ..stop, is_closed: is_lost } } else { stop }
  })
}

// Whether `now` is `was` with one landmark marked as lost or as back, and no other change.
pub spec fn is_marking(was: [Stop], now: [Stop], landmark: Landmark, is_lost: Bool) -> Bool {
  now.size == was.size and every i, stop in was {
    is_closed = if landmark == :stop(stop.id) { is_lost } else { stop.is_closed }
    now[i] == Stop { ..stop, plaques: now[i].plaques, is_closed }
      and now[i].plaques.size == stop.plaques.size
      and every j, plaque in stop.plaques {
        is_gone = if landmark == :plaque(plaque.id) { is_lost } else { plaque.is_gone }
        now[i].plaques[j] == Plaque { ..plaque, is_gone }
      }
  }
}
