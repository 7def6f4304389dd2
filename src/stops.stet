// A setter's edits to the stops in her draft.
import calls { Edit, Seen }
import server/backend { Tx, User }
import ../share/course { Course, Directions, Name, Stop }
import ../share/grid { Grid, GridText }
import ../share/details { StopDetails }
import ./access
import ./state { Draft, State }

const max_stops = 30

pub fn position_of(course: Course, stop_id: Str) -> Size {
  course.stops.find_where(stop => stop.id == stop_id)
    else fail calls.not_found("That stop has been removed.")
}

// A seeker's progress is a count of stops, so it only keeps its meaning while they keep their
// order.
fn draft_to_reroute(db: State, user: User, id: Str) -> Draft {
  if access.own_trail(db, user, id).status != :draft {
    fail calls.invalid(
      "This trail has been published, so its stops can't be added to, removed or reordered."
    )
  }

  access.own_draft(db, user, id)
}

export mutation add(
  user: User,
  edit db: State,
  edit tx: Tx,
  id: Text,
  details: StopDetails,
) -> Text {
  var draft = draft_to_reroute(db, user, id)
  if draft.course.stops.size >= max_stops {
    fail calls.invalid("A trail can have up to {max_stops} stops.")
  }

  stop_id = tx.new_id()
  draft.course.stops.push(details.to_stop(stop_id, plaques: []))
  access.save_draft(edit db, user, id, draft)
  stop_id
}

export mutation change(
  user: User,
  edit db: State,
  id: Text,
  stop_id: Text,
  details: Edit<StopDetails>,
) -> StopDetails {
  var draft = access.own_draft(db, user, id)
  position = position_of(draft.course, stop_id)
  saved = draft.course.stops[position]
  changed = details.over(StopDetails(saved)).to_stop(stop_id, saved.plaques)
  draft.course.stops[position] = changed
  access.save_draft(edit db, user, id, draft)
  StopDetails(changed)
}

// Puts a stop just before another, or last if `before_id` is none.
export mutation move(user: User, edit db: State, id: Text, stop_id: Text, before_id: Text?) {
  var draft = draft_to_reroute(db, user, id)
  stop = draft.course.stops.remove(position_of(draft.course, stop_id))
  position = if before_id is some(next_id) {
    position_of(draft.course, next_id)
  } else {
    draft.course.stops.size
  }

  draft.course.stops.insert(position, stop)
  access.save_draft(edit db, user, id, draft)
}

export mutation remove(user: User, edit db: State, id: Text, seen: Seen<Stop>) {
  var draft = draft_to_reroute(db, user, id)
  stop = draft.course.stops.remove(position_of(draft.course, seen.value.id))
  seen.check_unchanged(stop)
  _ = draft.course.formulas.swap_remove(stop.id)
  access.save_draft(edit db, user, id, draft)
}
