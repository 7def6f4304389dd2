// These tests break each rule on purpose. The mutations never do, so nothing else would notice if a
// rule were weakened or removed.
import ../share/course { Clue }
import ../share/plain_courses { formula_from, plaque_with, stop_with, three_stops }

// Returns whether the rules let `user_id` make this edit, starting from a State in which Ann has
// published one trail, and Bo has reached its second stop and reported a plaque.
fn is_allowed(user_id: Str, role: Int = 0, make_edit: fn(edit State)) -> Bool {
  var before = State {}
  before.trails.insert("quay", trail_by("ann"))
  force_draft(edit before, three_stops())
  force_publish(edit before, three_stops())
  force_walk(edit before, "bo", 2)
  before.reports.put(("quay", "bell", "bo"), Moment.epoch())
  var after = copy before, tx = saved_state.fake_tx(user_id, Moment.epoch(), role)
  make_edit(edit after)
  saved_state.run_rules(before, after, edit tx)
  tx.broken_rule is none  // It's an Error, whose text() is the rule's message, or else its name.
}

test "only staff can set someone else's name" {
  expect is_allowed("ann", current => current.names.put("ann", "Ann"))
  expect not is_allowed("bo", current => current.names.put("ann", "Ann"))
  expect is_allowed("bo", Role.staff.rank(), current => current.names.put("ann", "Ann"))
}

fn trail_by(setter_id: Str) -> Trail {
  Trail { setter_id, title: "Quay", area: "Town", summary: "" }
}

test "only its setter can change a trail" {
  expect is_allowed("bo", current => current.trails.put("park", trail_by("bo")))
  expect not is_allowed("bo", current => current.trails.put("park", trail_by("ann")))
  expect not is_allowed(each("ann", "bo"), current => current.trails.put("quay", trail_by("bo")))
  expect not is_allowed("bo", Role.admin.rank(), current => current.trails.remove("quay"))
}

fn force_draft(edit current: State, course: Course, letters_used: Size = 5) {
  current.drafts.put("quay", Private("ann", Draft { course, letters_used }))
}

fn may_draft(change: fn(edit Course)) -> Bool {
  var course = three_stops()
  change(edit course)
  is_allowed("ann", current => force_draft(edit current, course))
}

test "only its setter can change a draft" {
  edited = Draft { course: three_stops(), revision: 1, letters_used: 5 }
  draft = Private(each("ann", "bo"), edited)
  expect is_allowed("ann", current => current.drafts.put("quay", Private("ann", edited)))
  expect not is_allowed("bo", current => current.drafts.put("quay", draft))
}

fn force_publish(edit current: State, course: Course) {
  current.editions.put("quay", Private("ann", Edition { course }))
}

fn may_publish(user_id: Str, change: fn(edit Course)) -> Bool {
  var course = three_stops()
  change(edit course)
  is_allowed(user_id, current => force_publish(edit current, course))
}

test "only its setter can publish a trail" {
  expect may_publish("ann", course => course.stops[0].name = "Pier")
  expect not may_publish("bo", course => course.stops[0].name = "Pier")
  taken_over = Private("bo", Edition { course: three_stops() })
  expect not is_allowed("bo", current => current.editions.put("quay", taken_over))
}

test "every published formula is right" {
  expect may_publish("ann", course => course.formulas["chapel"] = formula_from("A * 218 + 1011"))
  expect may_publish("ann", course => course.formulas = Map())
  expect not may_publish(
    "ann",
    course => course.formulas["chapel"] = formula_from("A * 218 + 1010"),
  )
  expect not may_publish(
    "ann",
    course => course.formulas["chapel"] = formula_from("C * 214 + 1283"),
  )
  expect not may_publish("ann", course => course.stops[0].plaques[1].is_gone = true)
}

test "a published formula uses a clue, and doesn't have its stop's number written in it" {
  giveaway = formula_from(each("412000 + 377", "A * 0 + 412377", "(412377 + B * 0) * 1"))
  expect not may_publish("ann", course => course.formulas["chapel"] = giveaway)
}

// It comes after all the other clues, so it can't affect a formula.
fn add_clue(edit course: Course, letter: Text) {
  course.stops[1].plaques[0].clues.push(Clue { letter, question: "How many?", answer: 7 })
}

// A to D are in use, E was on a clue that has been removed, and F is the next to be handed out.
test "each letter belongs to one clue alone" {
  letter = each("A", "D", "E", "F", "AA")
  expect may_draft(course => add_clue(edit course, letter)) == (letter == "E")
  expect may_publish("ann", course => add_clue(edit course, letter)) == (letter == "E")
}

test "a letter isn't handed out again" {
  expect is_allowed("ann", current => force_draft(edit current, three_stops(), letters_used: 6))
  expect not is_allowed("ann", current => force_draft(edit current, three_stops(), letters_used: 4))
}

test "no two stops or plaques share an id" {
  expect may_draft(course => course.stops[2].plaques.push(plaque_with("gate", [])))
  expect not may_draft(course => course.stops[2].plaques.push(plaque_with("bell", [])))
  expect not may_draft(course => course.stops[2].id = "chapel")
}

test "a plaque that's gone from the draft is gone for seekers" {
  expect not may_draft(course => course.set_lost(:plaque("tablet"), true))
  expect not may_draft(course => course.stops[1].plaques.clear())

  var lost = Course { stops: three_stops().stops }
  lost.set_lost(:plaque("tablet"), true)
  expect is_allowed("ann", current => {
    force_draft(edit current, lost)
    force_publish(edit current, lost)
  })

  expect not may_publish("ann", course => course.stops[2].plaques.push(plaque_with("gate", [])))
}

fn may_close(stop_id: Str) -> Bool {
  var closed = Course { stops: three_stops().stops }
  closed.set_lost(:stop(stop_id), true)
  is_allowed("ann", current => {
    force_draft(edit current, closed)
    force_publish(edit current, closed)
  })
}

test "a stop that's closed in the draft is closed for seekers" {
  expect may_close("chapel") and not may_draft(course => course.set_lost(:stop("chapel"), true))
}

test "a trail's first and last stops are open" { expect not may_close(each("quay", "beacon")) }

test "no published formula leads to a closed stop, or uses its clues" {
  kept = each("chapel", "beacon", "neither")
  is_sound = may_publish("ann", course => {
    course.set_lost(:stop("chapel"), true)
    course.formulas.retain((stop_id, _) => stop_id == kept)
  })

  expect is_sound == (kept == "neither")
}

fn may_add(position: Size, added: List<Text>) -> Bool {
  var course = three_stops()
  course.stops.insert(position, stop_with("market", 411_376, []))
  is_allowed("ann", current => current.editions.put("quay", Private("ann", Edition {
    course,
    added,
  })))
}

test "a new stop goes between the first and the last, and takes no other stop's serial" {
  position = each(0..=3)
  expect may_add(Size(position), ["market"]) == (0 < position < 3)
  expect not may_add(Size(position), [])
}

test "a published trail keeps its stops, in their order" {
  stops = three_stops().stops
  rerouted = Course { stops: each(stops.reversed(), [stops[0], stops[1]], stops + [stops[0]]) }
  expect not may_publish("ann", course => course = rerouted)
  expect not is_allowed("ann", current => current.editions.remove("quay"))
}

fn force_walk(edit current: State, seeker_id: Str, reached: Size) {
  current.walks.put(("quay", seeker_id), Walk { arrivals: List.filled(reached, Moment.epoch()) })
}

test "only a seeker can change their walk" {
  expect is_allowed("bo", current => force_walk(edit current, "bo", 3))
  expect not is_allowed(each("ann", "cy"), current => force_walk(edit current, "bo", 3))
}

test "a walk only goes forward, a stop at a time" {
  expect is_allowed("cy", current => force_walk(edit current, "cy", 1))
  expect not is_allowed("cy", current => force_walk(edit current, "cy", 2))
  expect not is_allowed("bo", current => force_walk(edit current, "bo", 1))
  expect not is_allowed("bo", current => current.walks.remove(("quay", "bo")))
}

test "a walk keeps the stops that it has reached" {
  step = each(0..3)
  turned = Walk {
    arrivals: List.filled(2, Moment.epoch()),
    turns: Map.of([Size(step)], it => (it, Size(5))),
  }

  expect is_allowed("bo", current => current.walks.put(("quay", "bo"), turned)) == (step == 2)
}

test "only a seeker can change their notes" {
  note = Private("bo", Note { letter: "A", number: 1, question: "How many?" })
  expect is_allowed("bo", current => current.notes.put(("quay", "bo", "A"), note))
  expect not is_allowed("ann", current => current.notes.put(("quay", "bo", "A"), note))
  expect not is_allowed("bo", current => current.notes.put(("quay", "cy", "A"), note))
}

test "a private row is owned by whoever saves it" {
  draft = Private("bo", Draft { course: three_stops(), letters_used: 5 })
  edition = Private("bo", Edition { course: three_stops() })
  note = Private("cy", Note { letter: "A", number: 1, question: "How many?" })
  expect not is_allowed("ann", current => current.drafts.put("quay", draft))
  expect not is_allowed("ann", current => current.editions.put("quay", edition))
  expect not is_allowed("bo", current => current.notes.put(("quay", "bo", "A"), note))
}

test "a report is made by its seeker, and cleared by the setter" {
  expect is_allowed("bo", current => current.reports.put(("quay", "bench", "bo"), Moment.epoch()))
  expect not is_allowed(
    "cy",
    current => current.reports.put(("quay", "bench", "bo"), Moment.epoch()),
  )
  expect is_allowed("ann", current => current.reports.remove(("quay", "bell", "bo")))
  expect not is_allowed("cy", current => current.reports.remove(("quay", "bell", "bo")))
}
