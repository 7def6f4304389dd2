// Proves that a seeker's replies don't depend on what's hidden from them. Nothing runs this code.
part proofs/secrecy

import calls { CallError }
import error
import server/backend { Tx, User }
import ../share/course { Clue, Plaque, Stop }
import ../share/formula { Number }
import ../share/grid
import ../share/staleness { AsTyped }
import ./access
import ./edition { Edition }
import ./listing
import ./notebook
import ./reports
import ./route { due_sum, heading, next_stop, so_far }
import ./seeking
import ./state { State }
import ./walk { Walk }
import ./wayfinding

// ## What's hidden

// The drafts can differ in any way. So can the published course of a trail that the user hasn't
// started.
spec fn differ_only_in_secrets(db: State, other: State, user: User) -> Bool {
  identical(db.names, other.names)
    and identical(db.trails, other.trails)
    and identical(db.walks, other.walks)
    and identical(db.notes, other.notes)
    and identical(db.reports, other.reports)
    and every id: Text {
      if db.walks.row((id, user.id)) is some(walk) {
        db.edition(id) is some(one)
          and other.edition(id) is some(two)
          and look_alike(one, two, walk, db.shows_sums(id))
      }
    }
}

// Whether two editions differ only in what's hidden from this seeker: any of the answers, all of
// the stops that they haven't reached, and every formula and repair but the next. Their heading
// isn't hidden, and nor is it that the answer to a clue that they can see has changed, nor a
// digit sum that's due to them.
spec fn look_alike(one: Edition, other: Edition, walk: Walk, with_sums: Bool) -> Bool {
  opaque

  has_place(one, walk)
    and has_place(other, walk)
    and one.positions_reached(walk) == other.positions_reached(walk)
    and (every i in one.positions_reached(walk) { is_seen_alike(one, other, i, with_sums) })
    and heading(one, walk) == heading(other, walk)
    and if next_stop(one, walk) is some(stop) and next_stop(other, walk) is some(twin) {
      one.course.formulas.get(stop.id) == other.course.formulas.get(twin.id)
        and one.repairs.get(stop.id) == other.repairs.get(twin.id)
    }
}

// Whether the edition has the stops that the walk names, as it does for any walk that's saved.
spec fn has_place(edition: Edition, walk: Walk) -> Bool {
  edition.positions_reached(walk) returns _
    and heading(edition, walk) returns _
    and next_stop(edition, walk) returns _
}

spec fn is_seen_alike(one: Edition, other: Edition, position: Size, with_sums: Bool) -> Bool {
  one.course.stops.get(position) is some(stop)
    and other.course.stops.get(position) is some(twin)
    and same_but_answers(stop, twin)
    and same_sums(stop, twin, with_sums)
    and every plaque in stop.plaques {
      every clue in plaque.clues { one.version_of(clue.letter) == other.version_of(clue.letter) }
    }
}

spec fn same_but_answers(stop: Stop, other: Stop) -> Bool {
  other == Stop { ..stop, plaques: other.plaques }
    and other.plaques.size == stop.plaques.size
    and every j, plaque in stop.plaques {
      clues = other.plaques[j].clues
      other.plaques[j] == Plaque { ..plaque, clues }
        and clues.size == plaque.clues.size
        and every k, clue in plaque.clues { clues[k] == Clue { ..clue, answer: clues[k].answer } }
    }
}

spec fn same_sums(stop: Stop, other: Stop, with_sums: Bool) -> Bool {
  every j, plaque in stop.plaques {
    every k, clue in plaque.clues {
      due_sum(stop, plaque, clue.answer, with_sums)
        == due_sum(stop, plaque, other.plaques[j].clues[k].answer, with_sums)
    }
  }
}

// ## Two changes that this hides

// Whatever an answer is changed to, a seeker is shown the same with digit sums off.
pub fn changed_answer_is_hidden(
  edition: Edition,
  walk: Walk,
  at: (Size, Size, Size),
  other: Number,
) -> Bool {
  claim result

  (stop, plaque, clue) = at
  var changed = copy edition
  changed.course.stops[stop].plaques[plaque].clues[clue].answer = other
  (shown, twin) = (so_far(edition, walk), so_far(changed, walk))
  proof answers_look_alike(edition, changed, walk)
  prove look_alike(edition, changed, walk, false)  // so the proofs below cover this change
  proof hides_all_at_once(edition, changed, walk, false)
  shown == twin
}

// The same goes, with sums on or off, if a stop that they haven't reached gets another name, place,
// directions and plaques. If it's behind them, it keeps its clues' letters, since those may send
// them back to it.
pub fn changed_stop_is_hidden(
  edition: Edition,
  walk: Walk,
  position: Size,
  other: Stop,
  with_sums: Bool,
) -> Bool {
  require position < edition.course.stops.size
  require other.id == edition.course.stops[position].id
  require other.is_closed == edition.course.stops[position].is_closed
  proved require edition.positions_reached(walk) returns _
    and not edition.positions_reached(walk).has(position)
    and ((every earlier in edition.positions_reached(walk) { earlier < position })
      or every letter: Text {
        wayfinding.offers(other, letter)
          == wayfinding.offers(edition.course.stops[position], letter)
      })

  claim result

  var changed = copy edition
  changed.course.stops[position] = other
  (shown, twin) = (so_far(edition, walk, with_sums), so_far(changed, walk, with_sums))
  proof same_way_looks_alike(edition, changed, walk, with_sums)
  prove look_alike(edition, changed, walk, with_sums)  // so the proofs below cover this change
  proof hides_all_at_once(edition, changed, walk, with_sums)
  shown == twin
}

// ## Each reply
// Each function makes a real call twice, under two sets of secrets. Add one for each new export
// that a seeker uses.

type Outcome<T> = replied(T) | refused(CallError) | failed(error.Error)

fn outcome<T>(call: fn() -> T fails CallError | error.Error) -> Outcome<T> {
  reply = call() catch failure {
    return match failure {
      CallError(refusal) => :refused(refusal)
      error.Error(other) => :failed(other)
    }
  }

  :replied(reply)
}

pub fn outing_hides(db: State, other: State, user: User, id: Text) -> ProofOnly<Bool>
    fails nothing {
  proved require differ_only_in_secrets(db, other, user)
  claim result

  proof same_route(db, other, user, id)
  prove if access.heading(db, user, id) returns way
      and access.heading(other, user, id) returns twin {
    way == twin
  }

  prove if access.route_so_far(db, user, id) returns shown
      and access.route_so_far(other, user, id) returns twin {
    identical(shown, twin)
  }

  prove if notebook.notes_on(db, user, id) returns notes
      and notebook.notes_on(other, user, id) returns twin {
    identical(notes, twin)
  }

  prove if notebook.stamps_on(db, user, id) returns stamps
      and notebook.stamps_on(other, user, id) returns twin {
    identical(stamps, twin)
  }

  first = outcome(() => seeking.outing(user, db, id))
  second = outcome(() => seeking.outing(user, other, id))
  proof_only(identical(first, second))
}

pub fn open_trails_hides(
  db: State,
  other: State,
  user: User,
  search: Text,
  before: Text?,
) -> ProofOnly<Bool> fails nothing {
  proved require differ_only_in_secrets(db, other, user)
  claim result

  first = outcome(() => listing.open_trails(user, db, search, before))
  second = outcome(() => listing.open_trails(user, other, search, before))
  proof_only(identical(first, second))
}

pub fn my_walks_hides(db: State, other: State, user: User) -> ProofOnly<Bool> fails nothing {
  proved require differ_only_in_secrets(db, other, user)
  claim result

  prove every id: Text {
    if db.walks.row((id, user.id)) is some(walk) {
      db.edition(id) is some(one)
        and other.edition(id) is some(two)
        and show_alike(one, two, walk, db.shows_sums(id))
    }
  } by {
    same_route(db, other, user, id)
  }

  first = outcome(() => listing.my_walks(user, db))
  second = outcome(() => listing.my_walks(user, other))
  proof_only(identical(first, second))
}

pub fn start_hides(
  edit db: State,
  edit other: State,
  edit tx: Tx,
  user: User,
  id: Text,
) -> ProofOnly<Bool> fails nothing {
  proved require differ_only_in_secrets(db, other, user)
  claim result

  first = outcome(() => seeking.start(user, edit db, edit tx, id))
  second = outcome(() => seeking.start(user, edit other, edit tx, id))
  proof_only(identical(first, second))
}

// This and the next two also leave the two States alike, so no series of calls tells them apart.
pub fn wrong_number_hides(
  edit db: State,
  edit other: State,
  edit tx: Tx,
  user: User,
  id: Text,
  reached: Int,
  number: Text,
  toward: Int?,
) -> ProofOnly<Bool> fails nothing {
  proved require differ_only_in_secrets(db, other, user)
  proved require if grid.parse(number) is some(typed) {
    access.next_number(db, user, id) != typed and access.next_number(other, user, id) != typed
  }

  claim result

  proof same_route(db, other, user, id)
  first = outcome(() => seeking.try_number(user, edit db, edit tx, id, reached, number, toward))
  second = outcome(() => seeking.try_number(user, edit other, edit tx, id, reached, number, toward))
  proof_only(identical(first, second) and differ_only_in_secrets(db, other, user))
}

pub fn note_hides(
  edit db: State,
  edit other: State,
  user: User,
  id: Text,
  letter: Text,
  number: Number?,
  typed: AsTyped?,
) -> ProofOnly<Bool> fails nothing {
  proved require differ_only_in_secrets(db, other, user)
  claim result

  proof same_route(db, other, user, id)
  prove if access.route_so_far(db, user, id) returns shown
      and access.route_so_far(other, user, id) returns twin {
    identical(shown, twin)
  }

  prove if access.versions_so_far(db, user, id) returns versions
      and access.versions_so_far(other, user, id) returns twin {
    versions == twin
  }

  first = outcome(() => notebook.write(user, edit db, id, letter, number, typed))
  second = outcome(() => notebook.write(user, edit other, id, letter, number, typed))
  proof_only(identical(first, second) and differ_only_in_secrets(db, other, user))
}

pub fn report_hides(
  edit db: State,
  edit other: State,
  edit tx: Tx,
  user: User,
  id: Text,
  plaque_id: Text,
) -> ProofOnly<Bool> fails nothing {
  proved require differ_only_in_secrets(db, other, user)
  claim result

  proof same_route(db, other, user, id)
  first = outcome(() => reports.send(user, edit db, edit tx, id, plaque_id))
  second = outcome(() => reports.send(user, edit other, edit tx, id, plaque_id))
  proof_only(identical(first, second) and differ_only_in_secrets(db, other, user))
}
