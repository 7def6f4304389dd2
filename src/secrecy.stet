// Proves that a seeker's replies don't depend on what's hidden from them. Each function makes a
// real call twice, under two sets of secrets. Nothing runs this code. Add one for each new export
// that a seeker uses.
import calls { CallError }
import error
import server/backend { Tx, User }
import ../share/formula { Number }
import ../share/grid
import ./access
import ./listing
import ./notebook { AsTyped }
import ./reports
import ./route { look_alike }
import ./seeking
import ./state { State }

type Outcome<T> = replied(T) | refused(CallError) | failed(error.Error)

fn outcome<T>(call: fn() -> T fails CallError | error.Error) -> Outcome<T> {
  reply = call() catch failure {
    return match failure {
      CallError(refusal) => :refused(refusal)
      error.Error(other) => :failed(other)
    }
  }

  :replied(reply)
}

// The drafts can differ in any way. So can the published course of a trail that the user hasn't
// started.
spec fn differ_only_in_secrets(db: State, other: State, user: User) -> Bool {
  identical(db.names, other.names)
    and identical(db.trails, other.trails)
    and identical(db.walks, other.walks)
    and identical(db.notes, other.notes)
    and identical(db.reports, other.reports)
    and every id: Text {
      if db.walks.row((id, user.id)) is some(walk) {
        db.edition(id) is some(one)
          and other.edition(id) is some(two)
          and look_alike(one, two, walk, db.shows_sums(id))
      }
    }
}

pub fn outing_hides(db: State, other: State, user: User, id: Text) -> ProofOnly<Bool>
    fails nothing {
  proved require differ_only_in_secrets(db, other, user)
  claim result

  proof same_route(db, other, user, id)
  prove if access.heading(db, user, id) returns way
      and access.heading(other, user, id) returns twin {
    way == twin
  }

  prove if access.route_so_far(db, user, id) returns shown
      and access.route_so_far(other, user, id) returns twin {
    identical(shown, twin)
  }

  prove if notebook.notes_on(db, user, id) returns notes
      and notebook.notes_on(other, user, id) returns twin {
    identical(notes, twin)
  }

  prove if notebook.stamps_on(db, user, id) returns stamps
      and notebook.stamps_on(other, user, id) returns twin {
    identical(stamps, twin)
  }

  first = outcome(() => seeking.outing(user, db, id))
  second = outcome(() => seeking.outing(user, other, id))
  proof_only(identical(first, second))
}

pub fn open_trails_hides(
  db: State,
  other: State,
  user: User,
  search: Text,
  before: Text?,
) -> ProofOnly<Bool> fails nothing {
  proved require differ_only_in_secrets(db, other, user)
  claim result

  first = outcome(() => listing.open_trails(user, db, search, before))
  second = outcome(() => listing.open_trails(user, other, search, before))
  proof_only(identical(first, second))
}

pub fn my_walks_hides(db: State, other: State, user: User) -> ProofOnly<Bool> fails nothing {
  proved require differ_only_in_secrets(db, other, user)
  claim result

  prove every id: Text {
    if db.walks.row((id, user.id)) is some(walk) {
      db.edition(id) is some(one)
        and other.edition(id) is some(two)
        and route.show_alike(one, two, walk, db.shows_sums(id))
    }
  } by {
    same_route(db, other, user, id)
  }

  first = outcome(() => listing.my_walks(user, db))
  second = outcome(() => listing.my_walks(user, other))
  proof_only(identical(first, second))
}

pub fn start_hides(
  edit db: State,
  edit other: State,
  edit tx: Tx,
  user: User,
  id: Text,
) -> ProofOnly<Bool> fails nothing {
  proved require differ_only_in_secrets(db, other, user)
  claim result

  first = outcome(() => seeking.start(user, edit db, edit tx, id))
  second = outcome(() => seeking.start(user, edit other, edit tx, id))
  proof_only(identical(first, second))
}

// This and the next two also leave the two States alike, so no series of calls tells them apart.
pub fn wrong_number_hides(
  edit db: State,
  edit other: State,
  edit tx: Tx,
  user: User,
  id: Text,
  reached: Int,
  number: Text,
  toward: Int?,
) -> ProofOnly<Bool> fails nothing {
  proved require differ_only_in_secrets(db, other, user)
  proved require if grid.parse(number) is some(typed) {
    access.next_number(db, user, id) != typed and access.next_number(other, user, id) != typed
  }

  claim result

  proof same_route(db, other, user, id)
  first = outcome(() => seeking.try_number(user, edit db, edit tx, id, reached, number, toward))
  second = outcome(() => seeking.try_number(user, edit other, edit tx, id, reached, number, toward))
  proof_only(identical(first, second) and differ_only_in_secrets(db, other, user))
}

pub fn note_hides(
  edit db: State,
  edit other: State,
  user: User,
  id: Text,
  letter: Text,
  number: Number?,
  typed: AsTyped?,
) -> ProofOnly<Bool> fails nothing {
  proved require differ_only_in_secrets(db, other, user)
  claim result

  proof same_route(db, other, user, id)
  first = outcome(() => notebook.write(user, edit db, id, letter, number, typed))
  second = outcome(() => notebook.write(user, edit other, id, letter, number, typed))
  proof_only(identical(first, second) and differ_only_in_secrets(db, other, user))
}

pub fn report_hides(
  edit db: State,
  edit other: State,
  edit tx: Tx,
  user: User,
  id: Text,
  plaque_id: Text,
) -> ProofOnly<Bool> fails nothing {
  proved require differ_only_in_secrets(db, other, user)
  claim result

  proof same_route(db, other, user, id)
  first = outcome(() => reports.send(user, edit db, edit tx, id, plaque_id))
  second = outcome(() => reports.send(user, edit other, edit tx, id, plaque_id))
  proof_only(identical(first, second) and differ_only_in_secrets(db, other, user))
}

proof fn same_route(db: State, other: State, user: User, id: Text) {
  require differ_only_in_secrets(db, other, user)
  claim if db.walks.row((id, user.id)) is some(walk) {
    db.edition(id) is some(one)
      and other.edition(id) is some(two)
      and route.show_alike(one, two, walk, db.shows_sums(id))
  }

  if db.walks.row((id, user.id)) is some(walk)
      and db.edition(id) is some(one)
      and other.edition(id) is some(two) {
    route.hides_all_at_once(one, two, walk, db.shows_sums(id))
  }
}
