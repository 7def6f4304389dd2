// The trails that someone can choose from, and those that they've started.
import text_search
import server/backend { User }
import ./access
import ./account
import ./setting { Cover }
import ./state { State, Trail }

const page_size = 24

// `stops` counts the open ones. `reached` and `total` are the user's own progress, as in "stop 2 of
// 5". Until they start, they've reached none of the open stops.
pub data Listing {
  key id: Text,
  cover: Cover,
  setter: Text,
  is_mine: Bool,
  stops: Int,
  finishers: Int,
  reached: Int,
  total: Int,
}

// `next` is what to pass as `before` for the following page, if there is one.
pub data ListingPage { trails: List<Listing>, next: Text? }

pub fn describe(db: State, user: User, id: Str, trail: Trail) -> Listing {
  listing = before_starting(db, user, id, trail)
  reached = access.own_walk(db, user, id)?.reached() else return listing
  Listing { ..listing, reached, total: reached + (access.heading(db, user, id)?.stops_left else 0) }
}

fn before_starting(db: State, user: User, id: Str, trail: Trail) -> Listing {
  Listing {
    id,
    cover: Cover(trail),
    setter: account.name_of(db, trail.setter_id),
    is_mine: access.is_setter(user, trail),
    stops: trail.open_stops(),
    finishers: count_finishers(db, id, trail),
    reached: 0,
    total: trail.open_stops(),
  }
}

// Nobody walks on from the last stop, so it's the latest of all who have reached it.
fn count_finishers(db: State, id: Str, trail: Trail) -> Int {
  db.walks.count_by(it => it.latest, (id, trail.last_serial()))
}

// The open trails that the user hasn't started, newest first.
export query open_trails(user: User, db: State, search: Text, before: Text?) -> ListingPage {
  page = access.open_trails(db).page(before else "", page_size, (id, trail) => {
    is_match = text_search.contains("{trail.title} {trail.area}", search.trim())
    if not is_match or access.own_walk(db, user, id) is not none { return none }
    some(before_starting(db, user, id, trail))
  })

  ListingPage { trails: page.items, next: page.next }
}

// Those that are unfinished come first.
export query my_walks(user: User, db: State) -> List<Listing> {
  started = access.started_trails(db, user).map(((id, trail)) => describe(db, user, id, trail))
  started.sorted_by(trail => trail.reached == trail.total)
}
