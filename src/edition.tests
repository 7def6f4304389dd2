import ../share/formula { Number }
import ../share/plain_courses { three_stops }
import ../share/staleness { AsTyped, Note }

// The release before stamps had counted two changes to B's answer.
fn counted_twice() -> Edition {
  Edition { course: three_stops(), answer_changes: Map.of(["B"], letter => (Text(letter), 2)) }
}

fn republished(earlier: Edition, answer_to_b: Number) -> Edition {
  var course = copy earlier.course
  course.stops[0].plaques[1].clues[0].answer = answer_to_b
  next_edition(earlier, course, Repair { at: Moment.epoch(), message: "" }, "new")
}

test "a note from before stamps goes by its count, through later publishings too" {
  changes_then = each(0..=2)
  note = Note { letter: "B", number: 12, question: "How many?", answer_changes: changes_then }
  expect note.is_stale(counted_twice().version_of("B")) == (changes_then < 2)
  expect note.is_stale(republished(counted_twice(), 12).version_of("B")) == (changes_then < 2)
  expect note.is_stale(republished(counted_twice(), 13).version_of("B"))
}

test "an answer that last changed before stamps doesn't make a new note stale" {
  version = republished(counted_twice(), 12).version_of("B")
  typed = AsTyped { at: Moment.epoch(), question: "How many?", stamp: "" }
  expect version == Version { changes: 2, stamp: "" }
  expect not Note("B", 12, typed, version).is_stale(version)
}
