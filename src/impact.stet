// What publishing a draft would do to the seekers who are underway.
import server/backend { User }
import ../share/course { Course }
import ../share/formula { Formula }
import ./access
import ./state { State }
import ./wayfinding

// How many seekers have reached each list of stops. Those in one party all fare alike.
pub type Parties = Map<List<Text>, Int>

pub fn parties_on(db: State, user: User, id: Str) -> Parties {
  claim if succeeds {
    every stop_ids: List<Text> {
      result.has(stop_ids)
        == (db.edition(id) is some(edition) and any seeker_id: Text {
          db.walks.row((id, seeker_id)) is some(walk) and edition.stops_reached(walk) == stop_ids
        })
    }
  }

  var parties = Map<List<Text>, Int>()
  edition = access.own_edition(db, user, id) else return parties
  for (_, walk) in access.walks_for_setter(db, user, id) {
    parties.get_or_insert(edition.stops_reached(walk), 0) += 1
  }

  parties
}

// The position in `now` of the first stop that a seeker who had a formula would have to wait for.
pub fn stranding(parties: Parties, was: Course, now: Course) -> Size? {
  claim (result is none) == every stop_ids, _ in parties { not is_stranded(stop_ids, was, now) }

  with_formulas = parties.keys().filter(stop_ids => awaited(was, stop_ids) is none)
  with_formulas.filter_map(stop_ids => awaited(now, stop_ids)).min()
}

pub spec fn is_stranded(stop_ids: [Text], was: Course, now: Course) -> Bool {
  awaited(was, stop_ids) is none and awaited(now, stop_ids) is not none
}

// The position of their next stop, if that has no formula.
fn awaited(course: Course, stop_ids: [Text]) -> Size? {
  next = try wayfinding.next_stop(course, course.positions_of(stop_ids))
  if course.formulas.has(course.stops[next].id) { none } else { next }
}

// How many would have to go back, now or later.
pub fn count_going_back(parties: Parties, draft: Course) -> Int {
  count_among(parties, draft, (course, reached) => wayfinding.will_go_back(course, reached))
}

pub fn count_sent_back_by(
  formula: Formula,
  position: Size,
  parties: Parties,
  draft: Course,
) -> Int {
  require position < draft.stops.size

  count_among(parties, draft, (course, reached) => {
    wayfinding.is_sent_back_by(formula, position, course, reached)
  })
}

// Most seekers have missed no stop, and then there are no formulas to check.
fn count_among(parties: Parties, draft: Course, goes_back: fn(Course, [Size]) -> Bool) -> Int {
  placed = parties.map((stop_ids, size) => (draft.positions_of(stop_ids), size))
  at_risk = placed.filter(((reached, _)) => wayfinding.has_missed_any(reached))
  if at_risk.is_empty() { return 0 }
  course = draft.without_wrong_formulas()
  at_risk.sum(((reached, size)) => if goes_back(course, reached) { size } else { 0 })
}
