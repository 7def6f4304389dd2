// A trail as it's published, and what each publishing carries over from the one before.
import ../share/course { Course, hides_answers }
import ../share/formula { Formula, Reading, look_up }
import ./walk { Walk }

pub type Message = Text where it.char_count() <= 200, "Keep the message to 200 characters."
pub data Repair { at: Moment, message: Message }

// The course that seekers walk. `repairs` has the latest change to each stop's formula, and
// `withdrawn` has the formulas that lost plaques and closed stops have taken out of the course. A
// later publishing may drop or change the answers that those used, so it keeps them in
// `withdrawn_answers`. All three go by stop id. `answer_changes` counts, by letter, the publishings
// that changed an answer, and `answer_stamps` has a random text from the latest of them. `added`
// has the ids of the stops that came after the first publishing, oldest first.
pub data Edition {
  course: Course,
  repairs: Map<Text, Repair> = Map(),
  withdrawn: Map<Text, Formula> = Map(),
  withdrawn_answers: Map<Text, List<Reading>> = Map(),
  answer_changes: Map<Text, Int> = Map(),
  answer_stamps: Map<Text, Text> = Map(),
  added: List<Text> = [],
}

// Which of its answers a clue has. A seeker's page is sent only the stamp, which says nothing of
// the answer or of how often it has changed. That's empty until the answer changes.
pub data Version { changes: Int, stamp: Text }

// A walk names its stops by their places in this list, which only ever grows at its end.
pub fn Edition.ids_by_serial(self) -> List<Text> {
  @course.stop_ids().filter(id => not @added.has(id)) + @added
}

// Whether it has the earlier edition's stops in their order, with the same serials and the same
// ends.
pub fn Edition.keeps_route(self, earlier: Edition) -> Bool {
  claim if @course.stop_ids() == earlier.course.stop_ids() and @added == earlier.added { result }

  (ids, earlier_ids) = (@course.stop_ids(), earlier.course.stop_ids())
  ids.filter(id => earlier_ids.has(id)) == earlier_ids
    and ids.first() == earlier_ids.first()
    and ids.last() == earlier_ids.last()
    and @ids_by_serial().starts_with(earlier.ids_by_serial())
}

// The ids of the stops that a seeker has reached, in that order.
pub fn Edition.stops_reached(self, walk: Walk) -> List<Text> {
  ids = @ids_by_serial()
  walk.serials().map(serial => ids[serial])
}

pub fn Edition.positions_reached(self, walk: Walk) -> List<Size> {
  @course.positions_of(@stops_reached(walk))
}

pub fn Edition.changes_to(self, letter: Str) -> Int { @answer_changes.get(letter) else 0 }
pub fn Edition.stamp_of(self, letter: Str) -> Text { @answer_stamps.get(letter) else "" }

pub fn Edition.version_of(self, letter: Str) -> Version {
  Version { changes: @changes_to(letter), stamp: @stamp_of(letter) }
}

// All the formulas that she last published, whether or not seekers still have them.
pub fn Edition.published_formulas(self) -> Map<Text, Formula> {
  var formulas = copy @course.formulas
  for stop_id, formula in @withdrawn { formulas[stop_id] = formula }
  formulas
}

// The answers that a new formula has to hide, besides those in the draft.
pub fn Edition.answers(self) -> List<Reading> {
  claim every formula: Formula { formula.hides(result) == hides_published(formula, self) }

  @course.all_answers() + @withdrawn_answers.values().flat_map(answers => answers)
}

pub spec fn hides_published(formula: Formula, edition: Edition) -> Bool {
  hides_answers(formula, edition.course.stops)
    and every _, answers in edition.withdrawn_answers { formula.hides(answers) }
}

// The answers that a waiting stop's formula used, as they were when it was withdrawn.
pub fn Edition.answers_used_by(self, stop_id: Str) -> List<Reading> {
  claim if @withdrawn_answers.get(stop_id) is some(kept) {
    result == kept
  } else {
    every stop in @course.stops {
      every plaque in stop.plaques {
        every clue in plaque.clues {
          @withdrawn.get(stop_id)?.uses_letter(clue.letter) == false
            or result.has(Reading { letter: clue.letter, number: clue.answer })
        }
      }
    }
  }

  if @withdrawn_answers.get(stop_id) is some(kept) { return kept }

  // The first release didn't keep a withdrawn formula, so that may have used any of them.
  letters_used = @withdrawn.get(stop_id)?.letters() else return @course.all_answers()
  @course.all_answers().filter(answer => letters_used.has(answer.letter))
}

// ## Publishing

pub fn next_edition(present: Edition?, course: Course, repair: Repair, stamp: Text) -> Edition {
  claim identical(result.course, course)
  claim if present is some(was) { result.keeps_route(was) }
  claim if present is some(was) { keeps_withdrawn(was, result) and counts_changes(was, result) }
  claim if present is some(was) { stamps_changes(was, result, stamp) }

  earlier = present else return Edition { course }
  var repairs = copy earlier.repairs
  for stop in course.repaired_since(earlier.course) { repairs[stop.id] = repair }

  var withdrawn = copy earlier.withdrawn
  withdrawn.retain((stop_id, _) => not course.formulas.has(stop_id))
  waiting = course.stop_ids()[1..].filter(stop_id => not course.formulas.has(stop_id))
  withdrawn_answers = Map.of(waiting, stop_id => (stop_id, earlier.answers_used_by(stop_id)))
  answer_changes = changes_after(earlier, earlier.course.all_answers(), course.all_answers())
  answer_stamps = stamps_after(earlier, course.all_answers(), answer_changes, stamp)
  earlier_ids = earlier.course.stop_ids()
  added = earlier.added + course.stop_ids().filter(stop_id => not earlier_ids.has(stop_id))
  edition = Edition {
    course,
    repairs,
    withdrawn,
    withdrawn_answers,
    answer_changes,
    answer_stamps,
    added,
  }

  if not edition.keeps_route(earlier) { panic("stops.stet only lets a new stop in between others") }
  edition
}

// The counts of clues that have been removed are dropped.
fn changes_after(earlier: Edition, before: [Reading], after: [Reading]) -> Map<Text, Int> {
  claim every answer in after {
    (result.get(answer.letter) else 0)
      == earlier.changes_to(answer.letter) + Int(is_changed(answer.letter, before, after))
  }

  var counts = copy earlier.answer_changes
  counts.retain((letter, _) => look_up(after, letter) is not none)
  for done, answer in after {
    invariant every later in after {
      is_counted = after[..done].any(it => it.letter == later.letter)
        and is_changed(later.letter, before, after)
      (counts.get(later.letter) else 0) == earlier.changes_to(later.letter) + Int(is_counted)
    }

    if is_changed(answer.letter, before, after) {
      counts[answer.letter] = earlier.changes_to(answer.letter) + 1
    }
  }

  counts
}

fn stamps_after(
  earlier: Edition,
  answers: [Reading],
  counts: Map<Text, Int>,
  stamp: Text,
) -> Map<Text, Text> {
  Map.of(answers, answer => {
    is_same = (counts.get(answer.letter) else 0) == earlier.changes_to(answer.letter)
    (answer.letter, if is_same { earlier.stamp_of(answer.letter) } else { stamp })
  })
}

fn is_changed(letter: Str, before: [Reading], after: [Reading]) -> Bool {
  look_up(before, letter) is some(was) and look_up(after, letter) != was
}

pub spec fn counts_changes(was: Edition, now: Edition) -> Bool {
  every letter: Text {
    if look_up(was.course.all_answers(), letter) is some(before)
        and look_up(now.course.all_answers(), letter) is some(after) {
      now.changes_to(letter) == was.changes_to(letter) + if before == after { 0 } else { 1 }
    }
  }
}

// Each clue whose answer has changed gets this publishing's stamp, and the others keep theirs.
pub spec fn stamps_changes(was: Edition, now: Edition, stamp: Text) -> Bool {
  every letter: Text {
    if look_up(was.course.all_answers(), letter) is some(before)
        and look_up(now.course.all_answers(), letter) is some(after) {
      now.stamp_of(letter) == if before == after { was.stamp_of(letter) } else { stamp }
    }
  }
}

// Each stop that still waits has its withdrawn formula, for a discard, and that formula's answers,
// so that no repair can show them. A stop that's repaired has neither.
pub spec fn keeps_withdrawn(was: Edition, now: Edition) -> Bool {
  every stop in now.course.stops[1..] {
    if now.course.formulas.has(stop.id) {
      not now.withdrawn.has(stop.id) and not now.withdrawn_answers.has(stop.id)
    } else {
      now.withdrawn.get(stop.id) == was.withdrawn.get(stop.id)
        and now.withdrawn_answers.get(stop.id) == was.answers_used_by(stop.id)
    }
  }
}
