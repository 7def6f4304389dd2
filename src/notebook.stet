// The numbers that a seeker has read so far. A later formula or a repair may need them again.
import calls
import server/backend { User }
import server/private_rows { Private }
import ../share/formula { Number }
import ../share/staleness { AsTyped, Note, note_from_earlier_page }
import ./access
import ./state { State }

// share/staleness.stet says when a note is stale.
pub data OwnNote { letter: Text, number: Number, question: Text, is_stale: Bool }

pub fn notes_on(db: State, user: User, id: Str) -> List<OwnNote> {
  versions = access.versions_so_far(db, user, id)
  noted = access.own_notes(db, user, id).filter(note => note.number is not none)
  noted.map(note => OwnNote {
    letter: note.letter,
    number: note.number else panic("those that are rubbed out have been left out"),
    question: note.question,
    is_stale: versions.get(note.letter) is some(version) and note.is_stale(version),
  })
}

pub fn stamps_on(db: State, user: User, id: Str) -> Map<Text, Text> {
  versions = access.versions_so_far(db, user, id)
  clues = access.route_so_far(db, user, id).clues()
  stamps = clues.map(clue => (clue.letter, versions[clue.letter].stamp))
  Map.of(stamps, entry => entry)
}

// When they last typed or rubbed out a note. Their page dates the next one after this, so a device
// whose clock is behind can still replace a note that it shows.
pub fn last_typed(db: State, user: User, id: Str) -> Moment? {
  access.own_notes(db, user, id).filter_map(note => note.typed_at).max()
}

// A note is never compared with the answer, since that would let a seeker guess one clue at a time.
// Noting the same number again confirms it. Notes can arrive late, twice or out of order, so the
// one that was typed last is kept. Only a page from an earlier release leaves out `typed`.
export mutation write(
  user: User,
  edit db: State,
  id: Text,
  letter: Text,
  number: Number?,
  typed: AsTyped? = none,
) {
  run in background  // so that a note that's being resent doesn't hold up a screen or an unlock

  spec was = old db.note(id, user.id, letter)
  spec is_overtaken = typed?.at is some(this) and was?.typed_at is some(other) and this < other

  // A page forgets a note once this succeeds, so that means that its number is saved.
  claim if succeeds {
    db.note(id, user.id, letter) is some(note) and note.number == number
  }

  claim if succeeds and not is_overtaken { db.note(id, user.id, letter)?.typed_at == typed?.at }
  claim if is_overtaken { identical(db.notes, old db.notes) }
  claim db.notes.differs_only_at(old db.notes, (id, user.id, letter))

  // No other note of a clue that they can see is refused, if its page is of this release.
  claim if typed is not none
      and not is_overtaken
      and access.route_so_far(old db, user, id) returns shown
      and shown.clues().any(clue => clue.letter == letter) {
    succeeds
  }

  // It's stale from the start just if its page had another stamp, whatever its number is. An
  // earlier release's page counts as having the empty one.
  claim if succeeds and not is_overtaken {
    db.note(id, user.id, letter) is some(note)
      and db.edition(id)?.version_of(letter) is some(version)
      and note.is_stale(version) == ((typed?.stamp else "") != version.stamp)
  }

  clues = access.route_so_far(db, user, id).clues()
  clue = clues.first_where(clue => clue.letter == letter)
    else fail calls.not_found("That clue isn't at any stop that you've reached.")

  version = access.versions_so_far(db, user, id)[letter]
  saved = access.own_note(db, user, id, letter)
  note = match typed {
    some(as_typed) => Note(letter, number, as_typed, version)
    none => note_from_earlier_page(letter, number, clue.question, version, saved)
  }

  if saved is some(kept) and is_later(kept, than: note) {
    if kept.number == number { return }
    fail calls.invalid("A later change to that note has been kept.")
  }

  db.notes.put((id, user.id, letter), Private(user.id, note))
}

fn is_later(note: Note, than: Note) -> Bool {
  (note.typed_at, than.typed_at) is (some(this), some(other)) and this > other
}
