// Who may see and do what. Queries and mutations get their rows from these functions, and don't
// test the user themselves.
import calls
import server/backend { User }
import server/private_rows { Private }
import server/store
import ../share/formula { Reading }
import ../share/grid { Grid }
import ../share/staleness { Note, Version }
import ./edition { Edition }
import ./route { Heading, Route }
import ./state { Draft, State, Trail }
import ./walk { Walk }

// Returns none if the row is someone else's.
pub fn own<T>(user: User, stored: Private<T>) -> read T? {
  from stored

  claim if result is not none { stored.owner == user.id }

  stored.read(private_rows.read_as(user.id))
}

// A stranger can't tell a trail that's hidden from one that doesn't exist.
fn no_such_trail() -> calls.CallError { calls.not_found("There's no such trail.") }

// ## Setters

pub fn is_setter(user: User, trail: Trail) -> Bool { trail.setter_id == user.id }

pub spec fn has_set(db: State, user: User, id: Text) -> Bool {
  db.trails.row(id)?.setter_id == user.id
}

// The trails that the user has set, with their ids, newest first.
pub fn own_trails(db: State, user: User) -> List<(Text, Trail)> {
  db.trails.all_with_key(it => it.setter, user.id).reversed().to_list()
}

pub fn own_trail(db: State, user: User, id: Str) -> Trail {
  if db.trails.get(id) is some(trail) and is_setter(user, trail) { return trail }
  fail no_such_trail()
}

pub fn own_draft(db: State, user: User, id: Str) -> Draft {
  claim if succeeds { db.draft(id) is some(saved) and identical(result, saved) }
  claim if succeeds and db.is_valid() { result.has_unique_letters() }

  _ = own_trail(db, user, id)
  stored = db.drafts.get(id) else panic("a trail is created with its draft")
  own(user, stored) else panic("a draft is its setter's")
}

// Returns none if the trail has never been published.
pub fn own_edition(db: State, user: User, id: Str) -> Edition? {
  stored = try db.editions.get(id)
  own(user, stored) else fail no_such_trail()
}

pub fn published_answers(db: State, user: User, id: Str) -> List<Reading> {
  own_edition(db, user, id)?.answers() else []
}

pub fn save_draft(edit db: State, user: User, id: Str, draft: Draft) {
  proved require if db.is_valid() { draft.has_unique_letters() }
  proved require draft.letters_used >= (db.draft(id)?.letters_used else 0)

  // No new formula gives anything away. One that she already has isn't judged again.
  proved require every stop_id, formula in draft.course.formulas {
    db.has_formula(id, stop_id, formula) or any stop in draft.course.stops {
      stop.id == stop_id and db.keeps_secrets(id, formula, stop)
    }
  }

  claim if (old db).is_valid() { db.is_valid() }

  saved = own_draft(db, user, id)
  if draft == saved { return }
  db.drafts.put(id, Private(user.id, Draft { ..draft, revision: saved.revision + 1 }))
}

pub fn walks_for_setter(db: State, user: User, id: Str) -> List<((Text, Text), Walk)> {
  claim if succeeds {
    every row in result {
      row.0.0 == id and db.walks.row((id, row.0.1)) is some(walk) and identical(walk, row.1)
    }
  }

  claim if succeeds {
    every seeker_id: Text {
      if db.walks.row((id, seeker_id)) is some(walk) {
        any row in result { identical(row.1, walk) }
      }
    }
  }

  _ = own_trail(db, user, id)
  db.walks.all().under(id).to_list()
}

pub fn reports_to_setter(db: State, user: User, id: Str) -> List<((Text, Text, Text), Moment)> {
  _ = own_trail(db, user, id)
  db.reports.all().under(id).to_list()
}

// ## Seekers

// Newest first.
pub fn open_trails(db: State) -> store.Iter<Text, Trail, store.InMemory, store.ByIndex<Text>> {
  from db

  db.trails.all_with_key(it => it.status, "open").reversed()
}

pub fn started_trails(db: State, user: User) -> List<(Text, Trail)> {
  keys = db.walks.all_with_key(it => it.seeker, user.id).reversed().keys()
  db.trails.get_all(keys.map(((trail_id, _)) => trail_id))
}

// Anyone may see the cover of a trail that's open, or that they've started.
pub fn visible_trail(db: State, user: User, id: Str) -> Trail {
  trail = db.trails.get(id) else fail no_such_trail()
  if trail.status == :draft { fail no_such_trail() }
  if trail.status == :closed and own_walk(db, user, id) is none {
    fail calls.forbidden("This trail is closed to new seekers.")
  }

  trail
}

pub fn own_walk(db: State, user: User, id: Str) -> Walk? { db.walks.get((id, user.id)) }

pub fn started_walk(db: State, user: User, id: Str) -> Walk {
  own_walk(db, user, id) else fail calls.not_found("You haven't started that trail.")
}

pub fn own_notes(db: State, user: User, id: Str) -> List<Note> {
  db.notes.all().under((id, user.id)).values().filter_map(stored => copy own(user, stored))
}

pub fn own_note(db: State, user: User, id: Str, letter: Str) -> Note? {
  stored = try db.notes.get((id, user.id, letter))
  own(user, stored)
}

// This takes just the one table, which is how secrecy.stet can tell that it reads no other.
pub fn reported_among(
  reports: store.Table<(Text, Text, Text), Moment>,
  user: User,
  id: Str,
  plaque_ids: [Text],
) -> List<Text> {
  plaque_ids.filter(plaque_id => reports.has((id, plaque_id, user.id)))
}

// This opens the setter's row for a seeker. So main.stet lets only route_so_far, versions_so_far,
// heading and is_next_number call it, and they're a seeker's only ways into a published course.
fn from_edition<T: Owned>(db: State, id: Str, pick: fn(Edition) -> T) -> T {
  stored = db.editions.get(id) else panic("a trail that has been started stays published")
  pick(stored.read(private_rows.read_as(stored.owner)) else never)
}

pub fn route_so_far(db: State, user: User, id: Str) -> Route {
  claim if succeeds { db.walks.get((id, user.id))?.reached() == result.stops.size }

  walk = started_walk(db, user, id)
  with_sums = db.trails.get(id)?.shows_digit_sums == true
  from_edition(db, id, edition => route.so_far(edition, walk, with_sums))
}

pub fn versions_so_far(db: State, user: User, id: Str) -> Map<Text, Version> {
  walk = started_walk(db, user, id)
  from_edition(db, id, edition => route.versions_so_far(edition, walk))
}

// Returns none if they haven't started, or have finished.
pub fn heading(db: State, user: User, id: Str) -> Heading? {
  walk = try own_walk(db, user, id)
  from_edition(db, id, edition => route.heading(edition, walk))
}

// The published number of the seeker's next stop, if they've started and not finished.
pub spec fn next_number(db: State, user: User, id: Text) -> Grid? {
  walk = try db.walks.row((id, user.id))
  route.next_stop(try db.edition(id), walk)?.grid
}

pub spec fn next_serial(db: State, user: User, id: Text) -> Int? {
  walk = try db.walks.row((id, user.id))
  Int((try route.heading(try db.edition(id), walk)).serial)
}

pub fn is_next_number(db: State, user: User, id: Str, typed: Grid) -> Bool {
  claim succeeds == (db.reached(id, user.id) > 0)
  claim if succeeds { result == (next_number(db, user, id) == typed) }

  walk = started_walk(db, user, id)
  from_edition(db, id, edition => route.next_stop(edition, walk)?.grid == typed)
}
