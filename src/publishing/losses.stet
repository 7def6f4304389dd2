// Marking a plaque as gone or a stop as closed, and bringing either back. A loss takes effect at
// once, since no published formula may need what's lost. Those that did are withdrawn, and stay in
// the draft for the repair to start from. A return reaches seekers when it's published.
//
// This is a part, and not a module, because open tabs call these as publishing/mark_gone and so on.
part of publishing

import /share/course { Landmark, is_marking }
import ../letters
import ../plaques
import ../reports
import ../stops
import ../withdrawal { after_loss, is_loss }

export mutation mark_gone(user: User, edit db: State, id: Text, plaque_id: Text) {
  claim db.editions.differs_only_at(old db.editions, id)
  claim if succeeds and (old db).is_valid() { db.is_valid() }
  claim if succeeds { is_lost_in_draft(old db, db, id, :plaque(plaque_id)) }
  claim if old db.edition(id) is none { db.edition(id) is none }
  claim if succeeds and old db.edition(id) is some(was) {
    db.edition(id) is some(now) and is_loss(was, now, :plaque(plaque_id)) and now.keeps_route(was)
  }

  set_lost_in_draft(edit db, user, id, :plaque(plaque_id), true)
  reports.clear(edit db, user, id, plaque_id)

  edition = access.own_edition(db, user, id) else return
  prove if (old db).is_valid() { db.is_valid() }
  prove if db.is_valid() { db.has_unique_letters(id) }
  db.save_edition(id, user.id, after_loss(edition, :plaque(plaque_id)))
}

export mutation mark_back(user: User, edit db: State, id: Text, plaque_id: Text) {
  set_lost_in_draft(edit db, user, id, :plaque(plaque_id), false)
}

// The stop's own formula is withdrawn with those that use its clues, so it's there in her draft
// when she reopens the stop, even after a discard.
export mutation close_stop(user: User, edit db: State, id: Text, stop_id: Text) {
  claim db.editions.differs_only_at(old db.editions, id)
  claim if succeeds and (old db).is_valid() { db.is_valid() }
  claim if succeeds { is_lost_in_draft(old db, db, id, :stop(stop_id)) }
  claim if succeeds {
    old db.edition(id) is some(was)
      and db.edition(id) is some(now)
      and not was.course.is_end(stop_id)
      and is_loss(was, now, :stop(stop_id))
      and db.trails.row(id)?.open_stops() == now.course.open_stops()
  }

  set_lost_in_draft(edit db, user, id, :stop(stop_id), true)
  edition = access.own_edition(db, user, id) else fail calls.invalid("Publish this trail first.")
  if not edition.course.stop_ids().has(stop_id) {
    fail calls.invalid("That stop hasn't been published, so it can be removed but not closed.")
  }

  if edition.course.is_end(stop_id) {
    fail calls.invalid("The first and last stops can't be closed.")
  }

  reduced = after_loss(edition, :stop(stop_id))
  count_on_cover(edit db, user, id, reduced.course)
  db.save_edition(id, user.id, reduced)
}

export mutation reopen_stop(user: User, edit db: State, id: Text, stop_id: Text) {
  set_lost_in_draft(edit db, user, id, :stop(stop_id), false)
}

fn set_lost_in_draft(edit db: State, user: User, id: Str, landmark: Landmark, is_lost: Bool) {
  claim if succeeds and (old db).is_valid() { db.is_valid() }

  var draft = access.own_draft(db, user, id)
  check_exists(draft.course, landmark)
  spec was = draft.course
  draft.course.set_lost(landmark, is_lost)
  proof letters.marking_keeps_letters(was.stops, draft.course.stops, landmark, is_lost)
  access.save_draft(edit db, user, id, draft)
}

fn check_exists(course: Course, landmark: Landmark) {
  match landmark {
    :plaque(id) => _ = plaques.find(course, id)
    :stop(id) => _ = stops.position_of(course, id)
  }
}

// A loss is marked in the draft too, so that her next publishing doesn't undo it.
spec fn is_lost_in_draft(was: State, now: State, id: Text, lost: Landmark) -> Bool {
  was.draft(id) is some(before)
    and now.draft(id) is some(after)
    and is_marking(before.course.stops, after.course.stops, lost, true)
}
