// A setter's trails, and what's on their covers.
import calls
import server/backend { Tx, User }
import ./access
import ./state { Area, State, Summary, Title, Trail }

const max_trails = 50

pub data Cover { title: Title, area: Area, summary: Summary }
pub data OwnTrail { key id: Text, cover: Cover }

pub fn Cover.new(trail: Trail) -> Cover {
  Cover { title: trail.title, area: trail.area, summary: trail.summary }
}

export query mine(user: User, db: State) -> List<OwnTrail> {
  access.own_trails(db, user).map(((id, trail)) => OwnTrail { id, cover: Cover(trail) })
}

export mutation create(user: User, edit db: State, edit tx: Tx, cover: Cover) -> Text {
  if access.own_trails(db, user).size >= max_trails {
    fail calls.invalid("You can set up to {max_trails} trails.")
  }

  id = tx.new_id()
  Cover { title, area, summary } = cover
  db.trails.insert(id, Trail { setter_id: user.id, title, area, summary })
  id
}
