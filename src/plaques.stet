// A setter's edits to the plaques in her draft, and to their clues.
import calls { Edit, Seen }
import server/backend { Tx, User }
import ../share/course { Clue, Course, Plaque }
import ../share/details { ClueDetails, PlaqueDetails, max_clues }
import ./access
import ./letters { among_clues, letter_at, ordinal }
import ./state { State }
import ./stops

const max_plaques = 8  // at one stop

export mutation add(
  user: User,
  edit db: State,
  edit tx: Tx,
  id: Text,
  stop_id: Text,
  details: PlaqueDetails,
) -> Text {
  var draft = access.own_draft(db, user, id)
  position = stops.position_of(draft.course, stop_id)
  if draft.course.stops[position].plaques.size >= max_plaques {
    fail calls.invalid("A stop can have up to {max_plaques} plaques.")
  }

  plaque_id = tx.new_id()
  clues = give_letters(details.clues, [], edit draft.letters_used)
  draft.course.stops[position].plaques.push(Plaque { id: plaque_id, name: details.name, clues })
  access.save_draft(edit db, user, id, draft)
  plaque_id
}

export mutation change(
  user: User,
  edit db: State,
  id: Text,
  plaque_id: Text,
  details: Edit<PlaqueDetails>,
) -> PlaqueDetails {
  var draft = access.own_draft(db, user, id)
  (position, index) = place_of(draft.course, plaque_id)
  saved = draft.course.stops[position].plaques[index]
  typed = details.over(PlaqueDetails(saved))
  clues = give_letters(typed.clues, saved.clues, edit draft.letters_used)
  changed = Plaque { ..saved, name: typed.name, clues }
  draft.course.stops[position].plaques[index] = changed
  access.save_draft(edit db, user, id, draft)
  PlaqueDetails(changed)
}

export mutation remove(user: User, edit db: State, id: Text, seen: Seen<Plaque>) {
  var draft = access.own_draft(db, user, id)
  (position, index) = place_of(draft.course, seen.value.id)
  saved = draft.course.stops[position].plaques.remove(index)
  seen.check_unchanged(saved)

  // Otherwise it would still be published, and she'd have no way to mark it as gone.
  if access.own_edition(db, user, id) is some(edition)
      and edition.course.plaque(saved.id)?.is_gone == false {
    fail calls.invalid("Seekers can see this plaque. Mark it as gone before you remove it.")
  }

  access.save_draft(edit db, user, id, draft)
}

pub fn find(course: Course, plaque_id: Str) -> Plaque {
  (position, index) = place_of(course, plaque_id)
  course.stops[position].plaques[index]
}

// The position of its stop, and its own among that stop's plaques.
fn place_of(course: Course, plaque_id: Str) -> (Size, Size) {
  for position, stop in course.stops {
    if stop.plaques.find_where(plaque => plaque.id == plaque_id) is some(index) {
      return (position, index)
    }
  }

  fail calls.not_found("That plaque has been removed.")
}

// A row keeps its letter only if that was already on this plaque, so no two clues can share one.
fn give_letters(rows: [ClueDetails], saved: [Clue], edit letters_used: Size) -> List<Clue> {
  claim if succeeds {
    are_kept_or_new(result, saved, old letters_used, letters_used)
  }

  if rows.is_empty() or rows.size > max_clues {
    fail calls.invalid("Give a plaque from 1 to {max_clues} clues.")
  }

  var clues = List<Clue>()
  for row in rows {
    invariant are_kept_or_new(clues, saved, old letters_used, letters_used)

    is_kept =
      saved.any(clue => clue.letter == row.id) and not clues.any(clue => clue.letter == row.id)
    letter = if is_kept { row.id } else { letter_at(letters_used) }
    if not is_kept { letters_used += 1 }
    clues.push(Clue { letter, question: row.question, answer: row.answer })
  }

  clues
}

// Whether each letter comes at most once from `saved`, and once from those just handed out.
spec fn are_kept_or_new(clues: [Clue], saved: [Clue], used_before: Int, used_now: Int) -> Bool {
  used_before <= used_now and every letter: Text {
    among_clues(clues, letter)
      <= among_clues(saved, letter) + if used_before < ordinal(letter) <= used_now { 1 } else { 0 }
  }
}
