// A made-up trail that a new setter can copy into a draft of her own, to try a repair on.
import server/backend { Tx, User }
import ../share/course { Clue, Course, Name, Plaque, Question, Stop }
import ../share/formula { Number }
import ../share/formula_parser
import ./letters
import ./setting { Cover }
import ./state { Draft, State }

export mutation copy_to_draft(user: User, edit db: State, edit tx: Tx) -> Text {
  setting.add_trail(edit db, edit tx, user, cover, example_draft())
}

fn example_draft() -> Draft {
  claim result.has_unique_letters()

  course = example_course()
  letters_used = course.plaques().sum(plaque => plaque.clues.size)
  if not letters.check_unique(course.stops, letters_used) { panic("the example has a typo") }
  Draft { course, letters_used }
}

const cover = Cover {
  title: "Bells and Beacons",
  area: "Saltmouth",
  summary: "An example, set in a made-up harbor town. It's an easy hour on cobbles, with one climb at the end.",
}

const formulas: List<(Text, Text)> = [
  ("chapel", "A * 218 + B * 84 + 3"),
  ("ropewalk", "(C + D) * 209 + E * 198 + 4"),
  ("customs", "F * 200 + G * H * 3 + A + 626"),
  ("beacon", "I * 214 + J * K * 3 + 30"),
]

fn example_course() -> Course {
  var course = Course { stops }
  for (stop_id, text) in formulas {
    course.formulas[stop_id] = formula_parser.parse(text) catch _ {
      panic("the example has a typo")
    }
  }

  course
}

fn plaque(name: Name, clues: [(Text, Question, Number)]) -> Plaque {
  Plaque {
    id: name,
    name,
    clues: clues.map(((letter, question, answer)) => Clue { letter, question, answer }),
  }
}

const stops: List<Stop> = [
  Stop {
    id: "quay",
    name: "Old Quay",
    grid: 409_375,
    directions: "Start at the seaward end, past the lobster pots.",
    plaques: [
      plaque("Fog bell", [("A", "In what year was it cast?", 1887)]),
      plaque("Lifeboat bench", [("B", "How many of the Marigold's crew were saved?", 12)]),
    ],
  },
  Stop {
    id: "chapel",
    name: "Sailors' Chapel",
    grid: 412_377,
    directions: "Take Net Lane uphill. Everything you need is outside the porch.",
    plaques: [
      plaque("Slate tablet", [
        ("C", "In what year was it unveiled?", 1921),
        ("D", "How many names does it list?", 34),
      ]),
      plaque("Sundial", [("E", "How many words are in its motto?", 9)]),
    ],
  },
  Stop {
    id: "ropewalk",
    name: "The Ropewalk",
    grid: 410_381,
    directions: "Follow the long tarred shed to its north door.",
    plaques: [
      plaque("Blue plaque", [
        ("F", "When did the works open?", 1794),
        ("G", "How many yards long was the shed?", 305),
      ]),
      plaque("Milestone", [("H", "How many miles is it to the city?", 58)]),
    ],
  },
  Stop {
    id: "customs",
    name: "Customs House",
    grid: 414_383,
    directions: "Cross the footbridge, and look low down beside the steps.",
    plaques: [
      plaque("Flood marker", [
        ("I", "Which year has the highest line?", 1953),
        ("J", "How many feet did the water rise?", 17),
      ]),
      plaque("Coat of arms", [("K", "How many ships are on the shield?", 8)]),
    ],
  },
  Stop {
    id: "beacon",
    name: "The Beacon",
    grid: 418_380,
    directions: "Climb the cliff path. You can see the whole walk from the top.",
  },
]
