// How far each seeker has come, for a trail's setter.
import fields
import server/backend { User }
import ./access
import ./account
import ./route
import ./state { Edition, State }
import ./walk { Walk }

pub type Standing = walking | awaiting_repair | finished

pub data Seeker {
  id: Text,
  name: Text,
  reached: Int,
  stop: Text,
  standing: Standing,
  arrived: Moment,
}

pub Seeker is fields.Fields

export query list(user: User, db: State, id: Text) -> List<Seeker> {
  claim if succeeds { access.has_set(db, user, id) }

  walks = access.walks_for_setter(db, user, id)
  edition = access.own_edition(db, user, id) else return []
  walks.map((((_, seeker_id), walk)) => Seeker {
    id: seeker_id,
    name: account.name_of(db, seeker_id),
    reached: walk.reached(),
    stop: edition.course.stops[edition.positions_reached(walk)[walk.reached() - 1]].name,
    standing: standing_of(walk, edition),
    arrived: walk.arrivals[walk.reached() - 1],
  })
}

fn standing_of(walk: Walk, edition: Edition) -> Standing {
  next = route.next_stop(edition, walk) else return :finished
  if edition.course.formulas.has(next.id) { :walking } else { :awaiting_repair }
}
