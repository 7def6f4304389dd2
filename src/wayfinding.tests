import ../share/plain_courses { formula_from, plaque_with, stop_with }

const clue_letters = ["A", "B", "C", "D", "E", "F"]

// Each stop has one clue, which is A at the first. `sums` has the letters of each later stop's
// formula, or "" if that's withdrawn. Where a seeker goes doesn't depend on the arithmetic.
fn course_with(sums: [Text], closed: [Size] = []) -> Course {
  var course = Course {}
  for position, sum in [Text("")] + sums {
    letter = clue_letters[position]
    stop = stop_with(letter, 1, [plaque_with("sign {letter}", [(letter, 7)])])
    course.stops.push(Stop { ..stop, is_closed: closed.has(position) })
    if sum != "" { course.formulas[letter] = formula_from(sum) }
  }

  course
}

test "the next stop is the first open one after the furthest, whatever was missed" {
  course = course_with(["", "", "A", "D"], closed: [1, 2])
  expect next_stop(course, [0]) == 3 and open_ahead(course, [0]) == [3, 4]
  expect next_stop(course, [0, 2]) == 3
  expect next_stop(course_with(["A", "A", "A", "D"]), [0, 3, 1]) == 4
}

test "a formula sends them to the earliest stop that it needs, whose own formula may do the same" {
  course = course_with(["A", "B", "A", "A", "D + C"])
  expect next_stop(course, [0, 4]) == 1
  expect next_stop(course, [0, 4, 1]) == 2
  expect next_stop(course, [0, 4, 1, 2]) == 3
  expect next_stop(course, [0, 4, 1, 2, 3]) == 5
}

test "a withdrawn formula sends nobody back, but they may be sent back to one" {
  expect next_stop(course_with(["A", "A", ""]), [0, 2]) == 3
  expect next_stop(course_with(["A", "", "A", "C + D"]), [0, 3]) == 2
}

// Each middle stop is closed or not, and was reached or missed. Each formula uses A and up to two
// other clues, from earlier stops that are open, unless it's withdrawn.
test "the stops that are due are those that walking on would unlock" (
  is_closed: (Bool, Bool, Bool, Bool),
  is_reached: (Bool, Bool, Bool, Bool),
  picks: [u8; 15],
) {
  middle: List<Size> = [1, 2, 3, 4]
  closed = middle.filter(at => [is_closed.0, is_closed.1, is_closed.2, is_closed.3][at - 1])
  reached = [Size(0)]
    + middle.filter(at => [is_reached.0, is_reached.1, is_reached.2, is_reached.3][at - 1])
  sums = List.filled_by(5, leg => {
    if closed.has(leg + 1) or picks[3 * leg] % 5 == 4 { return Text("") }
    used = [picks[3 * leg + 1], picks[3 * leg + 2]].map(pick => Size(Int(pick) % (leg + 1)))
    (["A"] + used.filter(at => not closed.has(at)).map(at => clue_letters[at])).join(" + ")
  })

  course = course_with(sums, closed)
  var walked = copy reached, has_gone_back = false
  while next_stop(course, walked) is some(next) {
    expect not closed.has(next) and not walked.has(next)
    for at, letter in clue_letters { expect walked.has(at) or not sums[next - 1].contains(letter) }
    if walked.any(at => at > next) { has_gone_back = true }
    walked.push(next)
  }

  expect walked.last() == 5
  expect Set.of(walked[reached.size..]) == stops_due(course, reached)
  expect will_go_back(course, reached) == has_gone_back
  expect has_missed_any(reached) or not has_gone_back
}

test "a formula only sends back those who will come to it, and lack a stop that's behind them" {
  course = course_with(["A", "A", "A", "A", "A"])
  (by_b, by_e) = (formula_from("B"), formula_from("E"))
  expect is_sent_back_by(by_b, 5, course, [0, 3]) and not is_sent_back_by(by_e, 5, course, [0, 3])
  expect not is_sent_back_by(by_b, each(Size(2), 3), course, [0, 3])
  expect is_sent_back_by(by_b, 2, course_with(["A", "A", "A", "A", "C"]), [0, 3])
  expect not is_sent_back_by(by_b, 4, course, [0, 5])
}

test "the last stop is the end, even if its formula now needs a stop that they missed" {
  expect next_stop(course_with(["A", "B"]), [0, 2]) is none
}
