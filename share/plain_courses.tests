// Courses as plain values, for tests that need no server.
import ./course { Clue, Course, Name, Plaque, Stop }
import ./formula { Formula, Number }
import ./formula_parser { parse }
import ./grid { Grid }

// A plaque's id is also its name.
pub fn plaque_with(name: Name, answers: [(Text, Number)]) -> Plaque {
  clues = answers.map(((letter, answer)) => Clue { letter, question: "How many?", answer })
  Plaque { id: name, name, clues }
}

pub fn stop_with(name: Name, grid: Grid, plaques: List<Plaque>) -> Stop {
  Stop { id: name, name, grid, directions: "", plaques }
}

// 1887 × 218 + 12 × 84 + 3 = 412377, and 1887 × 200 + 1921 × 19 + 34 × 43 + 20 = 415381.
pub fn three_stops() -> Course {
  var course = Course {
    stops: [
      stop_with("quay", 409_375, [
        plaque_with("bell", [("A", 1887)]),
        plaque_with("bench", [("B", 12)]),
      ]),
      stop_with("chapel", 412_377, [plaque_with("tablet", [("C", 1921), ("D", 34)])]),
      stop_with("beacon", 415_381, []),
    ],
  }

  course.formulas["chapel"] = formula_from("A * 218 + B * 84 + 3")
  course.formulas["beacon"] = formula_from("A * 200 + C * 19 + D * 43 + 20")
  course
}

pub fn formula_from(text: Str) -> Formula {
  parse(text) catch refusal { panic("{refusal.reason}") }
}
