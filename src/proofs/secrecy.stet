// Why editions that look alike show a seeker the same, and why a change to a secret leaves them so.
part of secrecy

import ../../share/course { Course }
import ../route { shown_stop, versions_so_far }

proof fn same_route(db: State, other: State, user: User, id: Text) {
  require differ_only_in_secrets(db, other, user)
  claim if db.walks.row((id, user.id)) is some(walk) {
    db.edition(id) is some(one)
      and other.edition(id) is some(two)
      and show_alike(one, two, walk, db.shows_sums(id))
  }

  if db.walks.row((id, user.id)) is some(walk)
      and db.edition(id) is some(one)
      and other.edition(id) is some(two) {
    hides_all_at_once(one, two, walk, db.shows_sums(id))
  }
}

// Whether all that's read from them for this seeker is the same.
spec fn show_alike(one: Edition, other: Edition, walk: Walk, with_sums: Bool) -> Bool {
  (if heading(one, walk) returns way and heading(other, walk) returns twin { way == twin })
    and (if so_far(one, walk, with_sums) returns shown
        and so_far(other, walk, with_sums) returns twin {
          identical(shown, twin)
        })
    and if versions_so_far(one, walk) returns versions
        and versions_so_far(other, walk) returns twin {
          versions == twin
        }
}

proof fn hides_all_at_once(one: Edition, other: Edition, walk: Walk, with_sums: Bool) {
  require look_alike(one, other, walk, with_sums)
  claim show_alike(one, other, walk, with_sums)

  prove has_place(one, walk) by { unfold look_alike(one, other, walk, with_sums) 1 }

  if so_far(one, walk, with_sums) returns shown and so_far(other, walk, with_sums) returns twin {
    prove every i, position in one.positions_reached(walk) {
      identical(shown.stops[i], twin.stops[i])
    } by {
      same_shown_stop(one.course.stops[position], other.course.stops[position], with_sums)
    }

    prove identical(shown.stops, twin.stops)
    prove identical(shown.ahead, twin.ahead)
  }

  if so_far(one, walk) returns shown and so_far(other, walk) returns twin {
    prove identical(shown.stops, twin.stops)
    prove identical(shown.ahead, twin.ahead)
    prove identical(shown, twin)
    prove every stop in shown.stops {
      every plaque in stop.plaques {
        every clue in plaque.clues { one.version_of(clue.letter) == other.version_of(clue.letter) }
      }
    }

    if shown.clues() returns clues {
      prove every clue in clues { one.version_of(clue.letter) == other.version_of(clue.letter) }
    }
  }

  if versions_so_far(one, walk) returns versions and versions_so_far(other, walk) returns twin {
    prove so_far(one, walk) returns _ and so_far(other, walk) returns _
    prove so_far(one, walk).clues() == so_far(other, walk).clues()
    prove every letter: Text { versions.get(letter) == twin.get(letter) }
  }
}

proof fn same_shown_stop(stop: Stop, other: Stop, with_sums: Bool) {
  require same_but_answers(stop, other) and same_sums(stop, other, with_sums)
  claim if shown_stop(stop, with_sums) returns shown and shown_stop(other, with_sums) returns twin {
    identical(shown, twin)
  }
}

proof fn answers_look_alike(one: Edition, other: Edition, walk: Walk) {
  require so_far(one, walk) returns _ and so_far(other, walk) returns _
  require identical(other, Edition {
    ..one,
    course: Course { ..one.course, stops: other.course.stops },
  })

  require one.course.stops.size == other.course.stops.size
  require every i, stop in one.course.stops { same_but_answers(stop, other.course.stops[i]) }
  claim look_alike(one, other, walk, false)

  prove every i in 0..one.course.stops.size {
    every letter: Text {
      wayfinding.offers(one.course.stops[i], letter)
        == wayfinding.offers(other.course.stops[i], letter)
    }
  } by {
    same_offers(one.course.stops[i], other.course.stops[i], letter)
  }

  same_way_looks_alike(one, other, walk, false)
}

proof fn same_offers(stop: Stop, other: Stop, letter: Text) {
  require same_but_answers(stop, other)
  claim wayfinding.offers(stop, letter) == wayfinding.offers(other, letter)
}

proof fn same_way_looks_alike(one: Edition, other: Edition, walk: Walk, with_sums: Bool) {
  require so_far(one, walk, with_sums) returns _ and so_far(other, walk, with_sums) returns _
  require identical(other, Edition { ..one, course: other.course })
  require wayfinding.lead_alike(one.course, other.course, one.positions_reached(walk))
  require every i in one.positions_reached(walk) {
    same_but_answers(one.course.stops[i], other.course.stops[i])
      and same_sums(one.course.stops[i], other.course.stops[i], with_sums)
  }

  claim look_alike(one, other, walk, with_sums)

  if one.positions_reached(walk) returns reached
      and other.positions_reached(walk) returns also_reached {
    prove one.course.stop_ids() == other.course.stop_ids()
    prove one.ids_by_serial() == other.ids_by_serial()
    prove one.stops_reached(walk) == other.stops_reached(walk)
    prove reached == also_reached
    wayfinding.same_next_stop(one.course, other.course, reached)
    prove every i in reached { is_seen_alike(one, other, i, with_sums) }
    prove next_stop(one, walk)?.id == next_stop(other, walk)?.id
    prove heading(one, walk) == heading(other, walk)
  }
}
