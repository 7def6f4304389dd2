import ./faults
import ./plain_courses { formula_from, plaque_with, stop_with, three_stops }

test "a course whose formulas are right is sound, and every stop can be reached" {
  expect three_stops().is_sound() and three_stops().unreachable_stops().is_empty()
  expect Course {}.is_sound() and Course {}.unreachable_stops().is_empty()
}

test "a plaque that goes breaks just the formulas that use it" {
  var course = three_stops()
  course.stops[0].plaques[1].is_gone = true
  expect not course.is_sound() and course.unreachable_stops() == [1]
  expect course.without_wrong_formulas().formulas.keys() == ["beacon"]

  course.stops[0].plaques[0].is_gone = true
  expect course.unreachable_stops() == [1, 2]
}

test "so does a new answer, a new grid number or a new order" {
  var (answered, moved, reordered) = (three_stops(), three_stops(), three_stops())
  answered.stops[1].plaques[0].clues[1].answer = 35
  moved.stops[1].grid = 412_378
  reordered.stops.swap(1, 2)
  expect answered.unreachable_stops() == [2]
  expect moved.unreachable_stops() == [1]
  expect reordered.unreachable_stops() == [1]
}

fn fault_at_chapel(course: Course, text: Str) -> Text? {
  faults.explain(formula_from(text), course, 1)
}

test "a setter is told what's wrong with a formula" {
  var course = three_stops()
  expect fault_at_chapel(course, "A * 218 + 1011") is none
  expect fault_at_chapel(course, "A * 218")
    == "That comes to 411366, which is 1011 short of 412 377."
  expect fault_at_chapel(course, "A * 219")
    == "That comes to 413253, which is 876 more than 412 377."
  expect fault_at_chapel(course, "A*A*A*A*A*A") == "That comes to far more than any grid number."
  expect fault_at_chapel(course, "412000 + 377")
    == "Use at least one clue, or there's nothing to find."
  expect fault_at_chapel(course, "A * 0 + 412377")
    == "That has the grid number written in it, which gives the stop away."
  expect fault_at_chapel(course, "C * 214 + 1283")
    == "Clue C isn't at an earlier stop, so seekers won't have it yet."
  expect fault_at_chapel(course, "Z") == "There's no clue Z."

  course.stops[0].plaques[0].is_gone = true
  expect fault_at_chapel(course, "A * 218 + 1011") == "Clue A was on “bell”, which is gone."
}

fn refusal_at_chapel(text: Str, published_answers: [Reading] = []) -> Text? {
  faults.refusal(formula_from(text), three_stops(), 1, published_answers)
}

test "a right formula is refused if it shows an answer, or needs no clue" {
  expect refusal_at_chapel("A * 218 + 1011") is none
  expect refusal_at_chapel("A * 218 + 1011", [Reading { letter: "E", number: 1011 }])
    == "That has 1011 written in it, which gives away the answer to clue E."
  expect refusal_at_chapel("A * 218 + (977 + 34)")
    == "That has 34 written in it, which gives away the answer to clue D."
  expect refusal_at_chapel(each("(B * 0 + 3) * 137459", "0 * (A + 999999 * 999999) + 412376 + 1"))
    == "That gives the grid number with every clue as 0, so it needs no plaque."
}

fn with_chapel_closed() -> Course {
  var course = three_stops()
  course.stops[1].is_closed = true
  course
}

test "a closed stop needs no formula, and breaks those that use its clues" {
  var course = with_chapel_closed()
  expect course.unreachable_stops() == [2] and course.without_wrong_formulas().formulas.is_empty()
  expect faults.explain(course.formulas["beacon"], course, 2)
    == "Clue C is at chapel, which is closed."

  course.formulas["beacon"] = formula_from("A * 220 + 241")
  expect course.obstacle(three_stops()) is none
  expect course.without_wrong_formulas().formulas.keys() == ["beacon"]
}

test "a closed stop's answers stay secret" {
  expect faults.refusal(formula_from("A * 220 + 207 + 34"), with_chapel_closed(), 2, [])
    == "That has 34 written in it, which gives away the answer to clue D."
}

test "a stop that's reopened or new can't be left waiting, as one that seekers already have can" {
  draft = Course { stops: three_stops().stops }
  expect draft.obstacle(draft) is none

  (closed, absent) = (with_chapel_closed().stops, draft.stops.filter(stop => stop.id != "chapel"))
  expect draft.obstacle(Course { stops: each(closed, absent) })
    == "Stop 2, chapel, needs a formula that works."
}
