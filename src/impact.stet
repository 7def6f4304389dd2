// What publishing a draft would do to the seekers who are underway.
import calls
import server/backend { User }
import ../share/course { Course }
import ../share/formula { Formula }
import ./access
import ./edition { Edition }
import ./route
import ./state { State }
import ./walk { Walk }
import ./wayfinding

// How many seekers have reached each list of stops. Those in one party all fare alike.
pub type Parties = Map<List<Text>, Int>

pub fn parties_on(db: State, user: User, id: Str) -> Parties {
  claim if succeeds {
    every stop_ids: List<Text> {
      result.has(stop_ids)
        == (db.edition(id) is some(edition) and any seeker_id: Text {
          db.walks.row((id, seeker_id)) is some(walk) and edition.stops_reached(walk) == stop_ids
        })
    }
  }

  edition = access.own_edition(db, user, id) else return Map()
  tally(edition, access.walks_for_setter(db, user, id))
}

fn tally(edition: Edition, walks: [((Text, Text), Walk)]) -> Parties {
  claim every row in walks { result.has(edition.stops_reached(row.1)) }
  claim every stop_ids, _ in result {
    any row in walks { edition.stops_reached(row.1) == stop_ids }
  }

  var parties = Map<List<Text>, Int>()
  for done, (_, walk) in walks {
    invariant every row in walks[..done] { parties.has(edition.stops_reached(row.1)) }
    invariant every stop_ids, _ in parties {
      any row in walks { edition.stops_reached(row.1) == stop_ids }
    }

    parties.get_or_insert(edition.stops_reached(walk), 0) += 1
  }

  parties
}

// Refuses a course that would take a seeker from a formula to a wait.
pub fn check_none_stranded(db: State, user: User, id: Str, now: Course) {
  claim if succeeds { not would_strand(db, id, now) }
  claim if access.has_set(db, user, id) and (db.editions.row(id)?.owner else user.id) == user.id {
    succeeds or would_strand(db, id, now)
  }

  was = access.own_edition(db, user, id)?.course else return
  position = first_wait(parties_on(db, user, id), was, now) else return
  fail calls.invalid(
    "Stop {position + 1}, {now.stops[position].name}, needs a formula that works, or a seeker who has one now would be left waiting."
  )
}

// The position in `now` of the first stop that a seeker who had a formula would have to wait for.
fn first_wait(parties: Parties, was: Course, now: Course) -> Size? {
  claim (result is none) == every stop_ids, _ in parties { not is_stranded(stop_ids, was, now) }

  with_formulas = parties.keys().filter(stop_ids => awaited(was, stop_ids) is none)
  with_formulas.filter_map(stop_ids => awaited(now, stop_ids)).min()
}

// The position of their next stop, if that has no formula.
fn awaited(course: Course, stop_ids: [Text]) -> Size? {
  next = try wayfinding.next_stop(course, course.positions_of(stop_ids))
  if course.formulas.has(course.stops[next].id) { none } else { next }
}

// How many would have to go back, now or later.
pub fn count_going_back(parties: Parties, draft: Course) -> Int {
  count_among(parties, draft, (course, reached) => wayfinding.will_go_back(course, reached))
}

pub fn count_sent_back_by(
  formula: Formula,
  position: Size,
  parties: Parties,
  draft: Course,
) -> Int {
  require position < draft.stops.size

  count_among(parties, draft, (course, reached) => {
    wayfinding.is_sent_back_by(formula, position, course, reached)
  })
}

// Most seekers have missed no stop, and then there are no formulas to check.
fn count_among(parties: Parties, draft: Course, goes_back: fn(Course, [Size]) -> Bool) -> Int {
  placed = parties.map((stop_ids, size) => (draft.positions_of(stop_ids), size))
  at_risk = placed.filter(((reached, _)) => wayfinding.has_missed_any(reached))
  if at_risk.is_empty() { return 0 }
  course = draft.without_wrong_formulas()
  at_risk.sum(((reached, size)) => if goes_back(course, reached) { size } else { 0 })
}

// ## For the claims on publishing

spec fn is_stranded(stop_ids: [Text], was: Course, now: Course) -> Bool {
  awaited(was, stop_ids) is none and awaited(now, stop_ids) is not none
}

pub spec fn would_strand(db: State, id: Text, now: Course) -> Bool {
  opaque

  db.edition(id) is some(was) and any seeker_id: Text {
    db.walks.row((id, seeker_id)) is some(walk)
      and is_stranded(was.stops_reached(walk), was.course, now)
  }
}

// If they were shown a formula, they aren't now told to wait. This goes by what they're sent.
pub spec fn keeps_a_formula(was: Edition, now: Edition, walk: Walk) -> Bool {
  opaque

  if route.so_far(was, walk) returns before and route.so_far(now, walk) returns after {
    before.ahead is not :puzzle(_) or after.ahead is not :awaiting_repair
  }
}

pub proof fn none_is_stranded(db: State, id: Text, now: Edition) {
  require not would_strand(db, id, now.course)
  require if db.edition(id) is some(was) { now.keeps_route(was) }
  claim every seeker_id: Text {
    if db.edition(id) is some(was) and db.walks.row((id, seeker_id)) is some(walk) {
      keeps_a_formula(was, now, walk)
    }
  } by {
    if db.edition(id) is some(was) and db.walks.row((id, seeker_id)) is some(walk) {
      prove not is_stranded(was.stops_reached(walk), was.course, now.course)
      route.keeps_progress(was, now, walk)
    }
  }
}
