// A setter's edits to the stops in her draft.
import calls { Edit, Seen }
import server/backend { Tx, User }
import ../share/course { Course, Directions, Name, Stop }
import ../share/details { StopDetails }
import ./access
import ./state { State, Status }

const max_stops = 30

pub fn position_of(course: Course, stop_id: Str) -> Size {
  course.stops.find_where(stop => stop.id == stop_id)
    else fail calls.not_found("That stop has been removed.")
}

// Seekers' walks refer to the stops that have been published, and go by their order.
fn check_unpublished(db: State, user: User, id: Str, stop_id: Str) {
  if access.own_edition(db, user, id)?.course.stop_ids().has(stop_id) == true {
    fail calls.invalid("That stop has been published, so it can't be moved or removed.")
  }
}

// The position just before that stop, or the end if `before_id` is none.
fn place_before(course: Course, status: Status, before_id: Text?) -> Size {
  claim if succeeds { result <= course.stops.size }

  position = if before_id is some(next_id) {
    position_of(course, next_id)
  } else {
    course.stops.size
  }

  if status != :draft and (position == 0 or position == course.stops.size) {
    fail calls.invalid(
      "This trail has been published, so a new stop has to go between the first and the last."
    )
  }

  position
}

export mutation add(
  user: User,
  edit db: State,
  edit tx: Tx,
  id: Text,
  details: StopDetails,
  before_id: Text? = none,
) -> Text {
  var draft = access.own_draft(db, user, id)
  if draft.course.stops.size >= max_stops {
    fail calls.invalid("A trail can have up to {max_stops} stops.")
  }

  position = place_before(draft.course, access.own_trail(db, user, id).status, before_id)
  stop_id = tx.new_id()
  draft.course.stops.insert(position, details.to_stop(stop_id, plaques: []))
  access.save_draft(edit db, user, id, draft)
  stop_id
}

export mutation change(
  user: User,
  edit db: State,
  id: Text,
  stop_id: Text,
  details: Edit<StopDetails>,
) -> StopDetails {
  var draft = access.own_draft(db, user, id)
  position = position_of(draft.course, stop_id)
  saved = draft.course.stops[position]
  typed = details.over(StopDetails(saved)).to_stop(stop_id, saved.plaques)
  changed = Stop { ..typed, is_closed: saved.is_closed }
  draft.course.stops[position] = changed
  access.save_draft(edit db, user, id, draft)
  StopDetails(changed)
}

// Puts a stop just before another, or last if `before_id` is none.
export mutation move(user: User, edit db: State, id: Text, stop_id: Text, before_id: Text?) {
  var draft = access.own_draft(db, user, id)
  check_unpublished(db, user, id, stop_id)
  stop = draft.course.stops.remove(position_of(draft.course, stop_id))
  position = place_before(draft.course, access.own_trail(db, user, id).status, before_id)
  draft.course.stops.insert(position, stop)
  access.save_draft(edit db, user, id, draft)
}

export mutation remove(user: User, edit db: State, id: Text, seen: Seen<Stop>) {
  var draft = access.own_draft(db, user, id)
  check_unpublished(db, user, id, seen.value.id)
  stop = draft.course.stops.remove(position_of(draft.course, seen.value.id))
  seen.check_unchanged(stop)
  _ = draft.course.formulas.swap_remove(stop.id)
  access.save_draft(edit db, user, id, draft)
}
