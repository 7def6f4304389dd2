import ../share/course { Plaque }
import ../share/plain_courses { formula_from, plaque_with, stop_with, three_stops }
import ../share/faults
import ../share/formula { Number }

fn texts_for(course: Course, position: Size) -> List<Text> {
  for_stop(course, position, []).map(proposal => proposal.formula.text())
}

fn two_stops(answers: [Number], target: Grid) -> Course {
  var clues = List<(Text, Number)>()
  for i, answer in answers { clues.push(("A".repeat(i + 1), answer)) }
  Course {
    stops: [stop_with("start", 1, [plaque_with("sign", clues)]), stop_with("end", target, [])],
  }
}

// 415381 - 1921 × 19 - 34 × 43 = 377420, which is 12 × 31451 + 8.
test "the first repair keeps the terms that still work" {
  var course = three_stops()
  course.stops[0].plaques[0].is_gone = true
  repairs = for_stop(course, 2, [])
  expect repairs[0].formula.text() == "C × 19 + D × 43 + B × 31451 + 8"
  expect repairs.map(repair => repair.keeps_old_terms) == [true, false, false]

  // B is back at the quay, and the others use only the chapel's clues.
  expect repairs.map(repair => repair.earliest_stop) == [0, 1, 1]
}

test "a term whose multiplier is also an answer is dropped, and the others are still kept" {
  var course = three_stops()
  course.stops[0].plaques[0].is_gone = true
  course.stops[0].plaques[1].clues[0].answer = 43
  repair = for_stop(course, 2, [])[0]
  expect repair.keeps_old_terms and repair.formula.text().starts_with("C × 19 + ")
}

test "a new formula uses the stop just before, if that has clues" {
  var course = three_stops()
  course.formulas = Map()
  expect for_stop(course, 2, []).map(proposal => proposal.earliest_stop) == [1, 1, 1]
  course.stops[1].plaques[0].is_gone = true
  expect for_stop(course, 2, []).map(proposal => proposal.earliest_stop) == [0, 0, 0]
}

test "a lost answer isn't written into its repair" {
  var course = three_stops()
  course.stops[0].plaques[1] = Plaque { ..plaque_with("bench", [("B", 1011)]), is_gone: true }
  course.formulas["chapel"] = formula_from("A * 218 + B")
  expect texts_for(course, 1) == ["A × 217 + 2898"]
}

// This could be saved before such formulas were refused.
test "a repair doesn't build on terms that would give the stop with no clue" {
  var course = three_stops()
  course.formulas["chapel"] = formula_from("(A * 0 + 3) * 137459 + E * 0")
  repairs = for_stop(course, 1, [])
  expect repairs.size == 3 and repairs.all(repair => not repair.keeps_old_terms)
}

test "nothing is proposed if no clue can hide the stop" {
  expect texts_for(three_stops(), 0).is_empty()
  expect texts_for(two_stops([], 412_377), 1).is_empty()
  expect texts_for(two_stops([0, 1, 412_378], 412_377), 1).is_empty()
}

test "clues that are too large don't crowd out one that would do" {
  answers: List<Number> = [7, 1901, 1902, 1903, 1904, 1905, 1906]
  expect texts_for(two_stops(answers, 1_003), 1) == ["A × 143 + 2"]
}

type Year = Int where 1000 <= it <= 2027
type Count = Int where 2 <= it <= 60
type FarGrid = Int where 20_000 <= it <= 999_999

test "any one ordinary clue is enough for a repair" (year: Year, count: Count, target: FarGrid) {
  expect not texts_for(two_stops([each(Int(year), Int(count))], target), 1).is_empty()
}

// These are small, so that a multiplier often equals an answer.
type Few = Int where 2 <= it <= 9

test "the first repair keeps each term that still works and shows no answer" (
  answers: (Few, Few, Few),
  multipliers: (Few, Few),
) {
  (b, c, spare) = answers
  terms: List<(Text, Int)> = [("AA", multipliers.0), ("AAA", multipliers.1)]
  written = terms.map(((letter, multiplier)) => Text("{letter} × {multiplier}"))
  target = 1887 * 200 + b * multipliers.0 + c * multipliers.1
  var course = two_stops([1887, b, c, spare], Grid(target))
  course.formulas["end"] = formula_from("A × 200 + {written.join(" + ")}")
  _ = course.stops[0].plaques[0].clues.remove(0)

  repair = texts_for(course, 1)[0].split_text(" + ").list()
  for i, (_, multiplier) in terms {
    expect repair.has(written[i]) == not [b, c, spare].any(answer => answer == multiplier)
  }
}

// This works the written sum out by itself, without the parser or Formula.value.
fn by_hand(text: Str) -> Int {
  var total = 0
  for term in text.split_text(" + ") {
    var product = 1
    for factor in term.split_text(" × ") { product *= factor.to_int() else panic("not a number") }
    total += product
  }

  total
}

test "each proposal comes out right by hand, and can be saved" (
  a: Number,
  b: Year,
  c: Count,
  target: Grid,
) {
  course = two_stops([a, b, c], target)
  for proposal in for_stop(course, 1, []) {
    expect by_hand(proposal.formula.text(course.stops[0].answers())) == target
    expect is_right(formula_from(proposal.formula.text()), course.stops, 1)
  }
}

fn expect_savable_repairs(course: Course) {
  for proposal in for_stop(course, 1, []) {
    expect faults.refusal(formula_from(proposal.formula.text()), course, 1, []) is none
  }
}

// A is 1887, so two large factors overflow. 12 is an answer, and three thirds make the grid number.
table Factor | text: Str {
  large      | "A*A*A"
  small      | "B"
  lost       | "E"
  zero       | "0"
  answer     | "12"
  third      | "137459"
  three      | "(B*0+3)"
}

type Factors = List<Factor> where 1 <= it.size <= 3

test "whatever a broken formula multiplies, its repairs can be saved as they're written" (
  factors: Factors,
) {
  product = (factors + [each(Factor.zero, :third)]).map(factor => Text(factor.text))
  var course = three_stops()
  course.formulas["chapel"] = formula_from("E + {product.join("*(")}{")".repeat(factors.size)}")
  expect_savable_repairs(course)
}

test "a term isn't kept if it overflows once it's written without its brackets" {
  var course = three_stops()
  course.formulas["chapel"] = formula_from("A * (A * (A * (A * (A * (A * 0))))) + A * 218 + E")
  expect_savable_repairs(course)
  expect texts_for(course, 1)[0] == "A × 218 + B × 84 + 3"
}

test "the largest course gets proposals, though every number up to 961 is an answer" {
  var course = Course {}, answer = 2
  for stop_number in 0..30 {
    var plaques = List<Plaque>()
    for _ in 0..8 {
      plaques.push(
        plaque_with("sign", List.filled_by(4, i => (Text("N{answer + i}"), Number(answer + i))))
      )
      answer += 4
    }

    course.stops.push(stop_with("stop {stop_number}", 412_000 + stop_number, plaques))
  }

  expect for_stop(course, each(1, 29), []).size == 3
}
