// Why a note is stale, and so gets the warning that its clue has changed.
//
// A publishing that changes a clue's answer gives the clue its next Version. A note is stale if
// that came after the trail that its page had, whatever its number is. There are two ways to tell:
// - If the change came before the note was saved, the page sent another stamp with it.
// - If it came afterwards, the clue's count of changes has gone up since.
import calls
import ./course { Question }
import ./formula { Number }

// Which of its answers a clue has. A seeker's page is sent only the stamp, which is random, so it
// says nothing of the answer or of how often that has changed. It's empty until the answer changes.
pub data Version { changes: Int = 0, stamp: Text = "" }

pub fn Version.next(self, stamp: Text) -> Version { Version { changes: @changes + 1, stamp } }

// When a note was typed or confirmed, by the seeker's own device, and the clue as the page had it.
pub data AsTyped { at: Moment, question: Question, stamp: Text }

// The server asks this as it saves a note, and the page asks it of one that's still unsaved.
pub fn AsTyped.missed_a_change(self, stamp_now: Str) -> Bool { @stamp != stamp_now }

// A note as it's saved. `answer_changes` is the clue's count at that time. One that's rubbed out
// has no number, and is kept so that an earlier one can't arrive late and bring it back.
pub data Note {
  letter: Text,
  number: Number?,
  question: Text,
  answer_changes: Int = 0,
  missed_a_change: Bool = false,
  typed_at: Moment? = none,
}

pub fn Note.new(letter: Text, number: Number?, typed: AsTyped, version: Version) -> Note {
  Note {
    letter,
    number,
    question: typed.question,
    answer_changes: version.changes,
    missed_a_change: typed.missed_a_change(version.stamp),
    typed_at: typed.at,
  }
}

pub fn Note.is_stale(self, version: Version) -> Bool {
  @missed_a_change or @answer_changes != version.changes
}

// ## For older data and pages
//
// Counts came a release before stamps, and the data from then is read as it is:
// - An answer that last changed then has a count and an empty stamp. That's why a saved note goes
//   by the count, where a stamp would otherwise do, and why an Edition saves the two apart.
// - A note from then has no `typed_at`, and `missed_a_change` is false.

// A page from then sends no AsTyped, and is taken to have heard of no change that has a stamp. So
// it could never clear that warning, and is refused if it tries to confirm the note that's `saved`.
pub fn note_from_earlier_page(
  letter: Text,
  number: Number?,
  question: Text,
  version: Version,
  saved: Note?,
) -> Note {
  missed_a_change = version.stamp != ""
  if missed_a_change and saved is some(note) and note.number == number {
    fail calls.invalid("Reload this page to confirm that note.")
  }

  Note { letter, number, question, answer_changes: version.changes, missed_a_change }
}
