// Who may see and do what. Queries and mutations get their rows from these functions, and don't
// test the user themselves.
import calls
import server/backend { User }
import server/private_rows { Private }
import ./state { Draft, Edition, State, Trail }

// Returns none if the row is someone else's.
pub fn own<T>(user: User, stored: Private<T>) -> read T? {
  from stored

  claim if result is not none { stored.owner == user.id }

  stored.read(private_rows.read_as(user.id))
}

// A stranger can't tell a trail that's hidden from one that doesn't exist.
fn no_such_trail() -> calls.CallError { calls.not_found("There's no such trail.") }

// ## Setters

// The trails that the user has set, with their ids, newest first.
pub fn own_trails(db: State, user: User) -> List<(Text, Trail)> {
  db.trails.all_with_key(it => it.setter, user.id).reversed().to_list()
}

pub fn own_trail(db: State, user: User, id: Str) -> Trail {
  if db.trails.get(id) is some(trail) and trail.setter_id == user.id { return trail }
  fail no_such_trail()
}

pub fn own_draft(db: State, user: User, id: Str) -> Draft {
  _ = own_trail(db, user, id)
  stored = db.drafts.get(id) else panic("a trail is created with its draft")
  own(user, stored) else panic("a draft is its setter's")
}

// Returns none if the trail has never been published.
pub fn own_edition(db: State, user: User, id: Str) -> Edition? {
  stored = try db.editions.get(id)
  own(user, stored) else fail no_such_trail()
}

pub fn save_draft(edit db: State, user: User, id: Str, draft: Draft) {
  saved = own_draft(db, user, id)
  if draft == saved { return }
  db.drafts.put(id, Private(user.id, Draft { ..draft, revision: saved.revision + 1 }))
}
