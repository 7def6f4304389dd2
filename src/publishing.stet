// Publishing a draft, discarding it, and opening or closing a trail to new seekers.
part publishing/losses

import calls { Seen }
import server/backend { Tx, User }
import ../share/course { Course, leads_to }
import ./access
import ./edition { Message, Repair, keeps_withdrawn, marks_new_answers, next_edition }
import ./impact
import ./state { Draft, State, Trail }

// `revision` is that of the draft that she was looking at, so she can't publish edits unseen.
export mutation publish(
  user: User,
  edit db: State,
  edit tx: Tx,
  id: Text,
  revision: Seen<Int>,
  message: Message = "",
) {
  claim db.editions.differs_only_at(old db.editions, id)
  claim if succeeds and old db.edition(id) is some(was) { db.edition(id)?.keeps_route(was) == true }

  // What's published is the draft that she saw, with just those of its formulas that are right.
  claim if succeeds {
    old db.draft(id) is some(seen)
      and seen.revision == revision.value
      and seen.course.is_ready((old db.edition(id))?.course)
      and db.edition(id) is some(published)
      and published.course.is_sound()
      and published.course.stops == seen.course.stops
      and (every stop_id, formula in published.course.formulas {
        seen.course.formulas.get(stop_id) == formula
      })
      and every stop_id, formula in seen.course.formulas {
        if leads_to(formula, seen.course.stops, stop_id) { published.course.formulas.has(stop_id) }
      }
  }

  // No open stop is left without a formula, unless seekers were already waiting for it.
  claim if succeeds and db.edition(id) is some(now) {
    every stop in now.course.stops {
      stop.id == now.course.stops[0].id
        or now.course.has_closed(stop.id)
        or now.course.formulas.has(stop.id)
        or (old db.edition(id) is some(was)
          and was.course.has_open(stop.id)
          and not was.course.formulas.has(stop.id))
    }
  }

  // Nor is a seeker who had a formula sent to a stop that has none.
  claim if succeeds and old db.edition(id) is some(was) and db.edition(id) is some(now) {
    every seeker_id: Text {
      if db.walks.row((id, seeker_id)) is some(walk) { impact.keeps_a_formula(was, now, walk) }
    }
  }

  // A stop that goes on waiting keeps its broken formula in her draft, and what was withdrawn.
  claim if succeeds and old db.edition(id) is some(was) {
    db.draft(id)?.course == (old db.draft(id))?.course
      and db.edition(id) is some(now)
      and keeps_withdrawn(was, now)
  }

  // A clue gets a new version just when its answer changes, which is what makes a note of it stale.
  claim if succeeds and old db.edition(id) is some(was) {
    db.edition(id) is some(now) and any given: Text { marks_new_answers(was, now, given) }
  }

  claim if succeeds {
    db.trails.row(id)?.open_stops() == db.edition(id)?.course.open_stops()
  }

  // A setter whose draft is ready isn't refused, unless it would leave such a seeker waiting.
  claim if access.has_set(old db, user, id)
      and (old db.editions.row(id)?.owner else user.id) == user.id
      and old db.draft(id) is some(ready)
      and ready.revision == revision.value
      and ready.course.is_ready((old db.edition(id))?.course)
      and not impact.would_strand(old db, id, ready.course.without_wrong_formulas()) {
    succeeds
  }

  (trail, draft) = (access.own_trail(db, user, id), access.own_draft(db, user, id))
  revision.check_unchanged(draft.revision)
  present = access.own_edition(db, user, id)
  if draft.course.obstacle(present?.course) is some(obstacle) { fail calls.invalid(obstacle) }

  course = draft.course.without_wrong_formulas()
  impact.check_none_stranded(db, user, id, course)

  // An id's first 14 digits give the time, and the rest are random.
  stamp = Text(tx.new_id()[14..])
  edition = next_edition(present, course, Repair { at: tx.now, message }, stamp)
  proof impact.none_is_stranded(db, id, edition)
  spec next = edition
  db.save_edition(id, user.id, edition)
  prove db.edition(id) is some(saved) and identical(saved, next)
  prove if old db.edition(id) is some(was) {
    keeps_withdrawn(was, next) and marks_new_answers(was, next, stamp)
  }

  // A stop that was moved to the front may still have a formula. After a first publishing the first
  // stop is fixed, and her broken formulas are kept to repair from.
  if present is none {
    access.save_draft(edit db, user, id, Draft { ..draft, course })
  }

  if trail.status == :draft {
    db.trails.put(id, Trail { ..trail, status: :open, published_stops: course.stops.size })
  }

  count_on_cover(edit db, user, id, course)
}

fn count_on_cover(edit db: State, user: User, id: Str, course: Course) {
  claim identical(db.editions, old db.editions) and identical(db.drafts, old db.drafts)

  trail = access.own_trail(db, user, id)
  if trail.open_stops() == course.open_stops() { return }
  db.trails.put(id, Trail { ..trail, stops_gained: course.open_stops() - trail.published_stops })
}

// A plaque that has gone stays gone, and a closed stop stays closed. The formulas that they broke
// are there to be repaired again.
export mutation discard_changes(user: User, edit db: State, id: Text, revision: Seen<Int>) {
  draft = access.own_draft(db, user, id)
  revision.check_unchanged(draft.revision)
  edition = access.own_edition(db, user, id) else fail calls.invalid("Publish this trail first.")
  course = Course { stops: edition.course.stops, formulas: edition.published_formulas() }
  access.save_draft(edit db, user, id, Draft { ..draft, course })
}

export mutation set_open(user: User, edit db: State, id: Text, is_open: Bool) {
  trail = access.own_trail(db, user, id)
  if trail.status == :draft { fail calls.invalid("Publish this trail first.") }
  db.trails.put(id, Trail { ..trail, status: if is_open { :open } else { :closed } })
}
