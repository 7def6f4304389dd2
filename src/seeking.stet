// Starting a trail, and unlocking its stops.
import calls
import server/backend { Tx, User }
import ../share/grid
import ./access
import ./listing { Listing }
import ./notebook { OwnNote }
import ./route { Route }
import ./state { State, Status }
import ./walk { Verdict, Walk }

// `reported` has the ids of the plaques that this seeker has reported, and `stamps` has each
// clue's stamp by its letter, for their page to send back with a note.
pub data Progress {
  route: Route,
  arrivals: List<Moment>,
  notes: List<OwnNote>,
  last_typed: Moment?,
  stamps: Map<Text, Text>,
  reported: List<Text>,
}

// `progress` is none until they start.
pub data Outing { trail: Listing, progress: Progress? }

export query outing(user: User, db: State, id: Text) -> Outing {
  // secrecy.stet proves what the reply leaves out, and this is what it has.
  claim if succeeds and db.walks.row((id, user.id)) is some(walk) {
    db.edition(id) is some(edition)
      and result.progress?.route == route.so_far(edition, walk, db.shows_sums(id))
  }

  trail = listing.describe(db, user, id, access.visible_trail(db, user, id))
  Outing { trail, progress: progress_on(db, user, id) }
}

fn progress_on(db: State, user: User, id: Str) -> Progress? {
  arrivals = (try access.own_walk(db, user, id)).arrivals
  so_far = access.route_so_far(db, user, id)
  plaque_ids = so_far.plaques().map(plaque => plaque.id)
  reported = access.reported_among(db.reports, user, id, plaque_ids)
  Progress {
    route: so_far,
    arrivals,
    notes: notebook.notes_on(db, user, id),
    last_typed: notebook.last_typed(db, user, id),
    stamps: notebook.stamps_on(db, user, id),
    reported,
  }
}

// Starting again, as from a second device, leaves the walk where it is.
export mutation start(user: User, edit db: State, edit tx: Tx, id: Text) {
  claim db.walks.differs_only_at(old db.walks, (id, user.id))
  claim if old db.walks.row((id, user.id)) is some(walk) {
    db.walks.row((id, user.id)) == walk
  } else {
    succeeds == (db.trails.row(id)?.status == Status.open)
      and db.reached(id, user.id) == if succeeds { 1 } else { 0 }
      and if db.walks.row((id, user.id)) is some(walk) { walk.serial_at(0) == 0 }
  }

  if access.own_walk(db, user, id) is not none { return }
  _ = access.visible_trail(db, user, id)
  db.save_walk(id, user.id, Walk { arrivals: [tx.now] })
  give_next_stop(edit db, user, id)
}

// Remembers where they've been sent, so that they can be told if the route changes.
fn give_next_stop(edit db: State, user: User, id: Str) {
  var walk = access.started_walk(db, user, id)
  walk.head_for(access.heading(db, user, id)?.serial else return)
  db.save_walk(id, user.id, walk)
}

// `reached` is how many stops their screen showed, and `toward` is the serial in its heading, so
// that a number is never tried against a different stop from the one that they meant. A page from
// an earlier release sends no serial, and knows only the route as it was first published. A wrong
// number isn't a failure, since the miss has to be saved.
export mutation try_number(
  user: User,
  edit db: State,
  edit tx: Tx,
  id: Text,
  reached: Int,
  number: Text,
  toward: Int? = none,
) -> Verdict {
  spec next = access.next_number(old db, user, id)
  spec was = old db.walks.row((id, user.id))
  spec is_tried = reached == old db.reached(id, user.id)
    and was?.is_paused(old tx.now) == false
    and access.next_serial(old db, user, id) == (toward else reached)
    and grid.parse(number) is not none
  spec unlocks = is_tried and grid.parse(number) == next

  // The next stop is reached just when its own number is typed, and no other walk moves.
  claim db.reached(id, user.id) == old db.reached(id, user.id) + if unlocks { 1 } else { 0 }
  claim (succeeds and result is :unlocked) == unlocks
  claim db.walks.differs_only_at(old db.walks, (id, user.id))
  claim if unlocks and was is some(before) and db.edition(id) is some(edition) {
    db.walks.row((id, user.id)) is some(after)
      and route.next_stop(edition, before) is some(stop)
      and edition.stops_reached(after) == edition.stops_reached(before) + [stop.id]
  }

  // The stop that they're given next is no change of route.
  claim if unlocks and access.next_serial(db, user, id) is some(serial) {
    db.walks.row((id, user.id)) is some(after) and after.given() == serial
  }

  // No guess is free: a miss is saved, and nothing else clears the count or the pause.
  claim if not is_tried { db.walks.row((id, user.id)) == was }
  claim if is_tried and not unlocks {
    was is some(before)
      and db.walks.row((id, user.id)) is some(after)
      and if before.misses < 4 {
        after.misses == before.misses + 1
      } else {
        after.paused_until == tx.now + 5m
      }
  }

  var walk = access.started_walk(db, user, id)
  if reached != walk.reached() { fail calls.invalid("You're no longer at that stop.") }
  typed = grid.parse(number)
    else fail calls.invalid("Enter a grid number of up to six digits.", field: "number")
  heading =
    access.heading(db, user, id) else fail calls.invalid("You've already finished this trail.")
  if heading.serial != (toward else reached) {
    advice = if toward is none { " Reload this page to go on." } else { "" }
    fail calls.invalid("The route has changed, so that number wasn't tried.{advice}")
  }

  verdict = walk.attempt(heading.serial, access.is_next_number(db, user, id, typed), tx.now)
  db.save_walk(id, user.id, walk)
  if verdict is :unlocked { give_next_stop(edit db, user, id) }
  verdict
}
