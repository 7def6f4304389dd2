// Why a seeker has all the clues for their next formula, and why the way there gives no secret
// away.
part of wayfinding

import ../../share/course { answers_before }
import ../../share/formula { look_up, reads_its_letters }

proof fn is_first(found: Int, size: Int, passes: fn(Int) -> Bool) {
  require 0 <= found < size and passes(found) and every at in 0..found { not passes(at) }
  claim range_list(0, size).first_where(passes) == found

  prove range_list(0, size)[found] == found
}

proof fn needs_no_other_stop(course: Course, reached: [Size], next: Size) {
  require next < course.stops.size
  require every earlier in 0..next { not is_needed(course, reached, next, earlier) }
  claim if course.is_sound() and course.formulas.get(course.stops[next].id) is some(formula) {
    has_all_clues(formula, course, reached)
  }

  if course.is_sound()
      and course.formulas.get(course.stops[next].id) is some(formula)
      and course.stops.find_where(stop => stop.id == course.stops[next].id) is some(position) {
    answers = answers_before(course.stops, position)
    prove position <= next and formula.uses_only(answers)
    reads_its_letters(formula, answers)
    prove every letter: Text {
      if formula.uses_letter(letter) {
        any earlier in 0..next { offers(course.stops[earlier], letter) }
      }
    }

    prove every letter: Text {
      every earlier in 0..next {
        if formula.uses_letter(letter) and offers(course.stops[earlier], letter) {
          reached.has(Size(earlier))
        }
      }
    } by {
      prove not is_needed(course, reached, next, earlier)
    }
  }
}

// Whether two courses have the same route and formulas, and the same clues at each missed stop.
pub spec fn lead_alike(one: Course, other: Course, reached: [Size]) -> Bool {
  identical(one.formulas, other.formulas)
    and one.stops.size == other.stops.size
    and every i in 0..one.stops.size {
      one.stops[i].id == other.stops[i].id
        and one.stops[i].is_closed == other.stops[i].is_closed
        and (reached.has(Size(i))
          or (every earlier in reached { earlier < i })
          or every letter: Text {
            offers(one.stops[i], letter) == offers(other.stops[i], letter)
          })
    }
}

pub proof fn same_next_stop(one: Course, other: Course, reached: [Size]) {
  require lead_alike(one, other, reached)
  claim next_by_the_rules(one, reached) == next_by_the_rules(other, reached)
  claim range_list(0, one.stops.size).count(at => is_open_ahead(one, reached, at))
    == range_list(0, other.stops.size).count(at => is_open_ahead(other, reached, at))

  prove every at in 0..one.stops.size {
    is_open_ahead(one, reached, at) == is_open_ahead(other, reached, at)
  }

  if range_list(0, one.stops.size).first_where(at => is_open_ahead(one, reached, at))
      is some(start) {
    prove range_list(0, one.stops.size).first_where(at => is_open_ahead(other, reached, at))
      == start
    same_way_back(one, other, reached, start)
  }
}

proof fn same_way_back(one: Course, other: Course, reached: [Size], start: Int) {
  require lead_alike(one, other, reached) and 0 <= start < one.stops.size
  require every earlier in 0..start { not is_open_ahead(one, reached, earlier) }
  decreases start
  claim followed_back(one, reached, start) == followed_back(other, reached, start)

  prove every earlier in 0..start {
    is_needed(one, reached, start, earlier) == is_needed(other, reached, start, earlier)
  }

  found = range_list(0, start).first_where(earlier => is_needed(one, reached, start, earlier))
  prove found
    == range_list(0, start).first_where(earlier => is_needed(other, reached, start, earlier))
  if found is some(earliest) { same_way_back(one, other, reached, earliest) }
}
