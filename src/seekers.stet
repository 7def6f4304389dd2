// How far each seeker has come, for a trail's setter.
import fields
import server/backend { User }
import ../share/course { Course }
import ./access
import ./account
import ./state { State }
import ./walk { Walk }

pub type Standing = walking | awaiting_repair | finished

pub data Seeker {
  id: Text,
  name: Text,
  reached: Int,
  stop: Text,
  standing: Standing,
  arrived: Moment,
}

pub Seeker is fields.Fields

export query list(user: User, db: State, id: Text) -> List<Seeker> {
  claim if succeeds { access.has_set(db, user, id) }

  walks = access.walks_for_setter(db, user, id)
  course = access.own_edition(db, user, id)?.course else return []
  walks.map((((_, seeker_id), walk)) => Seeker {
    id: seeker_id,
    name: account.name_of(db, seeker_id),
    reached: walk.reached(),
    stop: course.stops[walk.reached() - 1].name,
    standing: standing_of(walk, course),
    arrived: walk.arrivals[walk.reached() - 1],
  })
}

fn standing_of(walk: Walk, course: Course) -> Standing {
  next = course.stops.get(walk.reached()) else return :finished
  if course.formulas.has(next.id) { :walking } else { :awaiting_repair }
}
