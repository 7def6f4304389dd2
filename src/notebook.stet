// The numbers that a seeker has read so far. A later formula or a repair may need them again.
import calls
import server/backend { User }
import server/private_rows { Private }
import ../share/formula { Number }
import ./access
import ./state { Note, State }

// A note is stale if its clue's answer has changed since it was made, whatever its number is.
pub data OwnNote { letter: Text, number: Number, question: Text, is_stale: Bool }

pub fn notes_on(db: State, user: User, id: Str) -> List<OwnNote> {
  changes = access.changes_so_far(db, user, id)
  access.own_notes(db, user, id).map(note => OwnNote {
    letter: note.letter,
    number: note.number,
    question: note.question,
    is_stale: changes.get(note.letter) is some(count) and count != note.answer_changes,
  })
}

// A note is never compared with the answer, since that would let a seeker guess one clue at a time.
// Noting the same number again confirms it.
export mutation write(user: User, edit db: State, id: Text, letter: Text, number: Number?) {
  clues = access.route_so_far(db, user, id).clues()
  clue = clues.first_where(clue => clue.letter == letter)
    else fail calls.not_found("That clue isn't at any stop that you've reached.")

  match number {
    some(noted) => db.notes.put((id, user.id, letter), Private(user.id, Note {
      letter,
      number: noted,
      question: clue.question,
      answer_changes: access.changes_so_far(db, user, id)[letter],
    }))
    none => db.notes.remove((id, user.id, letter))
  }
}
