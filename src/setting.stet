// A setter's trails, and what's on their covers.
import calls { Edit, Seen }
import server/backend { Tx, User }
import server/private_rows { Private }
import ../share/course { Course }
import ../share/formula { Reading }
import ./access
import ./reports
import ./state { Area, Draft, State, Status, Summary, Title, Trail }

const max_trails = 50

pub data Cover { title: Title, area: Area, summary: Summary, shows_digit_sums: Bool = false }

// `withdrawn` counts the formulas that seekers are missing until she publishes a repair.
pub data OwnTrail {
  key id: Text,
  cover: Cover,
  status: Status,
  withdrawn: Int,
  reported_plaques: Int,
}

// A trail as its setter sees it, answers and all. `course` is her draft.
pub data Workbench {
  id: Text,
  cover: Cover,
  status: Status,
  course: Course,
  revision: Int,
  published: Course?,
  published_answers: List<Reading>,
}

pub fn Cover.new(trail: Trail) -> Cover {
  Trail { title, area, summary, shows_digit_sums, .. } = trail
  Cover { title, area, summary, shows_digit_sums }
}

export query mine(user: User, db: State) -> List<OwnTrail> {
  access.own_trails(db, user).map(((id, trail)) => OwnTrail {
    id,
    cover: Cover(trail),
    status: trail.status,
    withdrawn: access.own_edition(db, user, id)?.course.unreachable_stops().size else 0,
    reported_plaques: reports.on_trail(db, user, id).size,
  })
}

export query workbench(user: User, db: State, id: Text) -> Workbench {
  claim if succeeds { access.has_set(db, user, id) }

  (trail, draft) = (access.own_trail(db, user, id), access.own_draft(db, user, id))
  Workbench {
    id,
    cover: Cover(trail),
    status: trail.status,
    course: draft.course,
    revision: draft.revision,
    published: access.own_edition(db, user, id)?.course,
    published_answers: access.published_answers(db, user, id),
  }
}

export mutation create(user: User, edit db: State, edit tx: Tx, cover: Cover) -> Text {
  add_trail(edit db, edit tx, user, cover, Draft {})
}

pub fn add_trail(edit db: State, edit tx: Tx, user: User, cover: Cover, draft: Draft) -> Text {
  if access.own_trails(db, user).size >= max_trails {
    fail calls.invalid("You can set up to {max_trails} trails.")
  }

  id = tx.new_id()
  Cover { title, area, summary, shows_digit_sums } = cover
  db.trails.insert(id, Trail { setter_id: user.id, title, area, summary, shows_digit_sums })
  db.drafts.insert(id, Private(user.id, draft))
  id
}

export mutation change_cover(user: User, edit db: State, id: Text, cover: Edit<Cover>) -> Cover {
  claim if succeeds { db.shows_sums(id) == result.shows_digit_sums }
  claim db.trails.differs_only_at(old db.trails, id)

  // So turning digit sums on or off changes nobody's stops, notes or tries.
  claim identical(db.walks, old db.walks) and identical(db.notes, old db.notes)
  claim identical(db.editions, old db.editions) and identical(db.drafts, old db.drafts)

  trail = access.own_trail(db, user, id)
  Cover { title, area, summary, shows_digit_sums } = cover.over(Cover(trail))
  db.trails.put(id, Trail { ..trail, title, area, summary, shows_digit_sums })
  Cover { title, area, summary, shows_digit_sums }
}

export mutation delete(user: User, edit db: State, id: Text, revision: Seen<Int>) {
  revision.check_unchanged(access.own_draft(db, user, id).revision)
  if db.editions.has(id) {
    fail calls.invalid("This trail has been published, so it can be closed but not deleted.")
  }

  db.trails.remove(id)
  db.drafts.remove(id)
}
