// A trail as it's published, and what each publishing carries over from the one before.
import ../share/course { Course, hides_answers }
import ../share/formula { Formula, Reading, look_up }
import ../share/staleness { Version }
import ./walk { Walk }

pub type Message = Text where it.char_count() <= 200, "Keep the message to 200 characters."
pub data Repair { at: Moment, message: Message }

// The course that seekers walk. `repairs` has the latest change to each stop's formula, and
// `withdrawn` has the formulas that lost plaques and closed stops have taken out of the course. A
// later publishing may drop or change the answers that those used, so it keeps them in
// `withdrawn_answers`. All three go by stop id. `answer_changes` and `answer_stamps` are the two
// halves of each clue's Version, by letter, so use version_of and set_version. `added` has the ids
// of the stops that came after the first publishing, oldest first.
pub data Edition {
  course: Course,
  repairs: Map<Text, Repair> = Map(),
  withdrawn: Map<Text, Formula> = Map(),
  withdrawn_answers: Map<Text, List<Reading>> = Map(),
  answer_changes: Map<Text, Int> = Map(),
  answer_stamps: Map<Text, Text> = Map(),
  added: List<Text> = [],
}

// A walk names its stops by their places in this list, which only ever grows at its end.
pub fn Edition.ids_by_serial(self) -> List<Text> {
  @course.stop_ids().filter(id => not @added.has(id)) + @added
}

// Whether it has the earlier edition's stops in their order, with the same serials and the same
// ends.
pub fn Edition.keeps_route(self, earlier: Edition) -> Bool {
  claim if @course.stop_ids() == earlier.course.stop_ids() and @added == earlier.added { result }

  (ids, earlier_ids) = (@course.stop_ids(), earlier.course.stop_ids())
  ids.filter(id => earlier_ids.has(id)) == earlier_ids
    and ids.first() == earlier_ids.first()
    and ids.last() == earlier_ids.last()
    and @ids_by_serial().starts_with(earlier.ids_by_serial())
}

// The ids of the stops that a seeker has reached, in that order.
pub fn Edition.stops_reached(self, walk: Walk) -> List<Text> {
  ids = @ids_by_serial()
  walk.serials().map(serial => ids[serial])
}

pub fn Edition.positions_reached(self, walk: Walk) -> List<Size> {
  @course.positions_of(@stops_reached(walk))
}

pub fn Edition.version_of(self, letter: Str) -> Version {
  Version { changes: @answer_changes.get(letter) else 0, stamp: @answer_stamps.get(letter) else "" }
}

fn Edition.set_version(edit self, letter: Str, version: Version) {
  @answer_changes[letter] = version.changes
  @answer_stamps[letter] = version.stamp
}

// All the formulas that she last published, whether or not seekers still have them.
pub fn Edition.published_formulas(self) -> Map<Text, Formula> {
  var formulas = copy @course.formulas
  for stop_id, formula in @withdrawn { formulas[stop_id] = formula }
  formulas
}

// The answers that a new formula has to hide, besides those in the draft.
pub fn Edition.answers(self) -> List<Reading> {
  claim every formula: Formula { formula.hides(result) == hides_published(formula, self) }

  @course.all_answers() + @withdrawn_answers.values().flat_map(answers => answers)
}

pub spec fn hides_published(formula: Formula, edition: Edition) -> Bool {
  hides_answers(formula, edition.course.stops)
    and every _, answers in edition.withdrawn_answers { formula.hides(answers) }
}

// The answers that a waiting stop's formula used, as they were when it was withdrawn.
pub fn Edition.answers_used_by(self, stop_id: Str) -> List<Reading> {
  claim if @withdrawn_answers.get(stop_id) is some(kept) {
    result == kept
  } else {
    every stop in @course.stops {
      every plaque in stop.plaques {
        every clue in plaque.clues {
          @withdrawn.get(stop_id)?.uses_letter(clue.letter) == false
            or result.has(Reading { letter: clue.letter, number: clue.answer })
        }
      }
    }
  }

  if @withdrawn_answers.get(stop_id) is some(kept) { return kept }

  // The first release didn't keep a withdrawn formula, so that may have used any of them.
  letters_used = @withdrawn.get(stop_id)?.letters() else return @course.all_answers()
  @course.all_answers().filter(answer => letters_used.has(answer.letter))
}

// ## Publishing

pub fn next_edition(present: Edition?, course: Course, repair: Repair, stamp: Text) -> Edition {
  claim identical(result.course, course)
  claim if present is some(was) { result.keeps_route(was) }
  claim if present is some(was) { keeps_withdrawn(was, result) }
  claim if present is some(was) { marks_new_answers(was, result, stamp) }

  earlier = present else return Edition { course }
  var repairs = copy earlier.repairs
  for stop in course.repaired_since(earlier.course) { repairs[stop.id] = repair }

  var withdrawn = copy earlier.withdrawn
  withdrawn.retain((stop_id, _) => not course.formulas.has(stop_id))
  waiting = course.stop_ids()[1..].filter(stop_id => not course.formulas.has(stop_id))
  withdrawn_answers = Map.of(waiting, stop_id => (stop_id, earlier.answers_used_by(stop_id)))
  earlier_ids = earlier.course.stop_ids()
  added = earlier.added + course.stop_ids().filter(stop_id => not earlier_ids.has(stop_id))
  var edition = Edition { course, repairs, withdrawn, withdrawn_answers, added }
  edition.follow_versions(earlier, stamp)
  if not edition.keeps_route(earlier) { panic("stops.stet only lets a new stop in between others") }
  edition
}

// A clue that has been removed leaves no version behind.
fn Edition.follow_versions(edit self, earlier: Edition, stamp: Text) {
  claim marks_new_answers(earlier, self, stamp)
  claim identical(self, Edition {
    ..old self,
    answer_changes: @answer_changes,
    answer_stamps: @answer_stamps,
  })

  (before, after) = (earlier.course.all_answers(), @course.all_answers())
  for done, answer in after {
    invariant every seen in after[..done] { has_due_version(earlier, self, seen.letter, stamp) }

    letter = answer.letter
    is_changed = look_up(before, letter) is some(was) and look_up(after, letter) != was
    kept = earlier.version_of(letter)
    version = if is_changed { kept.next(stamp) } else { kept }
    if version != @version_of(letter) { @set_version(letter, version) }
  }
}

pub spec fn marks_new_answers(was: Edition, now: Edition, stamp: Text) -> Bool {
  every letter: Text { has_due_version(was, now, letter, stamp) }
}

// A clue whose answer has changed is counted, and gets this publishing's stamp. Any other keeps its
// version.
spec fn has_due_version(was: Edition, now: Edition, letter: Text, stamp: Text) -> Bool {
  if look_up(was.course.all_answers(), letter) is some(before)
      and look_up(now.course.all_answers(), letter) is some(after) {
    (earlier, later) = (was.version_of(letter), now.version_of(letter))
    if before == after {
      later == earlier
    } else {
      later.changes == earlier.changes + 1 and later.stamp == stamp
    }
  }
}

// Each stop that still waits has its withdrawn formula, for a discard, and that formula's answers,
// so that no repair can show them. A stop that's repaired has neither.
pub spec fn keeps_withdrawn(was: Edition, now: Edition) -> Bool {
  every stop in now.course.stops[1..] {
    if now.course.formulas.has(stop.id) {
      not now.withdrawn.has(stop.id) and not now.withdrawn_answers.has(stop.id)
    } else {
      now.withdrawn.get(stop.id) == was.withdrawn.get(stop.id)
        and now.withdrawn_answers.get(stop.id) == was.answers_used_by(stop.id)
    }
  }
}
