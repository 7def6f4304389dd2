// How far each seeker has come, for a trail's setter.
import fields
import server/backend { User }
import ../share/course { Course }
import ./access
import ./account
import ./impact
import ./state { State }
import ./wayfinding

pub type Standing = walking | going_back | awaiting_repair | waiting_to_go_back | finished

// `stop` is the one that they reached most recently, and `next_stop` is blank once they've
// finished.
pub data Seeker {
  id: Text,
  name: Text,
  reached: Int,
  stop: Text,
  next_stop: Text,
  standing: Standing,
  arrived: Moment,
}

pub Seeker is fields.Fields

export query list(user: User, db: State, id: Text) -> List<Seeker> {
  claim if succeeds { access.has_set(db, user, id) }

  walks = access.walks_for_setter(db, user, id)
  edition = access.own_edition(db, user, id) else return []
  walks.map((((_, seeker_id), walk)) => {
    (course, reached) = (edition.course, edition.positions_reached(walk))
    next = wayfinding.next_stop(course, reached)
    Seeker {
      id: seeker_id,
      name: account.name_of(db, seeker_id),
      reached: walk.reached(),
      stop: course.stops[reached[walk.reached() - 1]].name,
      next_stop: if next is some(position) { course.stops[position].name } else { "" },
      standing: standing_of(course, reached, next),
      arrived: walk.arrivals[walk.reached() - 1],
    }
  })
}

fn standing_of(course: Course, reached: [Size], next: Size?) -> Standing {
  position = next else return :finished
  has_formula = course.formulas.has(course.stops[position].id)
  if wayfinding.is_behind(reached, position) {
    if has_formula { :going_back } else { :waiting_to_go_back }
  } else {
    if has_formula { :walking } else { :awaiting_repair }
  }
}

// How many would have to go back for a missed stop, now or later, if she published her draft.
export query count_going_back(user: User, db: State, id: Text) -> Int {
  claim if succeeds { access.has_set(db, user, id) }

  draft = access.own_draft(db, user, id)
  impact.count_going_back(impact.parties_on(db, user, id), draft.course)
}
