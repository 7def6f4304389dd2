import ../share/course { formula_from, plaque_with, stop_with }

const clue_letters = ["A", "B", "C", "D", "E", "F"]

// Each stop has one clue, which is A at the first. `sums` has the letters of each later stop's
// formula, or "" if that's withdrawn. Where a seeker goes doesn't depend on the arithmetic.
fn course_with(sums: [Text], closed: [Size] = []) -> Course {
  var course = Course {}
  for position, sum in [Text("")] + sums {
    letter = clue_letters[position]
    stop = stop_with(letter, 1, [plaque_with("sign {letter}", [(letter, 7)])])
    course.stops.push(Stop { ..stop, is_closed: closed.has(position) })
    if sum != "" { course.formulas[letter] = formula_from(sum) }
  }

  course
}

test "the next stop is the first open one after the furthest, whatever was missed" {
  course = course_with(["", "", "A", "D"], closed: [1, 2])
  expect next_stop(course, [0]) == 3 and open_ahead(course, [0]) == [3, 4]
  expect next_stop(course, [0, 2]) == 3
  expect next_stop(course_with(["A", "A", "A", "D"]), [0, 3, 1]) == 4
}

test "a formula sends them to the earliest stop that it needs, whose own formula may do the same" {
  course = course_with(["A", "B", "A", "A", "D + C"])
  expect next_stop(course, [0, 4]) == 1
  expect next_stop(course, [0, 4, 1]) == 2
  expect next_stop(course, [0, 4, 1, 2]) == 3
  expect next_stop(course, [0, 4, 1, 2, 3]) == 5
}

test "a withdrawn formula sends nobody back, but they may be sent back to one" {
  expect next_stop(course_with(["A", "A", ""]), [0, 2]) == 3
  expect next_stop(course_with(["A", "", "A", "C + D"]), [0, 3]) == 2
}

test "the last stop is the end, even if its formula now needs a stop that they missed" {
  expect next_stop(course_with(["A", "B"]), [0, 2]) is none
}
