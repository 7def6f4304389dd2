// Plays generated actions on the server and on a plain model of NOTES.md. After every one, it
// compares the setter's draft, and what each seeker is shown. The model shares no code with the
// server.
import calls { Edit, Seen }
import server/scenarios { TestClient, kill, start }
import ../share/details { PlaqueDetails, StopDetails, formula_text }
import ../share/formula { Number }
import ./account { joined }
import ./fixtures { Harbor, published }
import ./formulas
import ./main { play }
import ./notebook
import ./plaques
import ./publishing
import ./seeking { ahead_of }
import ./stops

with scenarios

type Sign = bell | bench | tablet
type Leg = to_chapel | to_beacon
type Seeker = bo | cy
type Jotting = published_answer | drafted_answer | blank
type Guess = published_number | drafted_number

type Action =
  | lose(Sign)
  | bring_back(Sign)
  | remove(Sign)
  | change_answer(Sign)
  | move_stop(Leg)
  | take_proposals
  | publish
  | repair_and_publish
  | discard
  | guess(Seeker, Guess)
  | note(Seeker, Sign, Jotting)
  | crash

type Actions = List<Action> where it.size <= 20

data ModelClue { sign: Sign, stop: Int, letter: Text, answer: Int, is_gone: Bool = false }

// Leg 0 leads to the second stop, and leg 1 to the third.
data ModelLeg { number: Int, formula: Text? }
data ModelCourse { clues: List<ModelClue>, legs: List<ModelLeg> }
data ModelWalk { reached: Int, misses: Int = 0 }
data ModelNote { seeker: Seeker, letter: Text, number: Int, is_stale: Bool = false }

// `last_used` has the clues that each leg's last published formula used, as they were then.
data Model {
  draft: ModelCourse,
  shown: ModelCourse,
  last_published: List<ModelLeg>,
  last_used: List<List<ModelClue>>,
  walks: List<ModelWalk>,
  notes: List<ModelNote> = [],
}

const harbor = ModelCourse {
  clues: [
    ModelClue { sign: :bell, stop: 0, letter: "A", answer: 1887 },
    ModelClue { sign: :bench, stop: 0, letter: "B", answer: 12 },
    ModelClue { sign: :tablet, stop: 1, letter: "C", answer: 1921 },
    ModelClue { sign: :tablet, stop: 1, letter: "D", answer: 34 },
  ],
  legs: [
    ModelLeg { number: 412_377, formula: "A × 218 + B × 84 + 3" },
    ModelLeg { number: 415_381, formula: "A × 200 + C × 19 + D × 43 + 20" },
  ],
}

fn ModelCourse.readable(self, leg: Int) -> List<ModelClue> {
  @clues.filter(clue => clue.stop <= leg and not clue.is_gone)
}

// Works the formula out as a seeker would, from the plaques that they can find.
fn ModelCourse.can_walk(self, leg: Int) -> Bool {
  formula = @legs[leg].formula else return false
  var total = 0
  for term in formula.split_text(" + ") {
    var product = 1
    for factor in term.split_text(" × ") {
      read_out = @readable(leg).first_where(clue => clue.letter == factor)?.answer
      product *= read_out else (factor.to_int() else return false)
    }

    total += product
  }

  total == @legs[leg].number
}

fn ModelCourse.answer(self, letter: Str) -> Int? {
  @clues.first_where(clue => clue.letter == letter)?.answer
}

fn ModelCourse.used_by(self, leg: Int) -> List<ModelClue> {
  @clues.filter(clue => @legs[leg].formula?.contains(clue.letter) == true)
}

fn ModelCourse.mark(edit self, sign: Sign, is_gone: Bool) {
  for edit clue in @clues {
    if clue.sign == sign { clue.is_gone = is_gone }
  }
}

fn id_of(trail: Harbor, sign: Sign) -> Text { [trail.bell, trail.bench, trail.tablet][Int(sign)] }

fn act(edit model: Model, trail: Harbor, seekers: [TestClient], action: Action) {
  (ann, id, bench) = (trail.setter, trail.id, trail.workbench())
  match action {
    :lose(sign) | :bring_back(sign) | :remove(sign) | :change_answer(sign)
        if not model.draft.clues.any(clue => clue.sign == sign) => {
      expect trail.lose(id_of(trail, sign)) fails e and e.kind is :not_found
    }
    :lose(sign) => {
      trail.lose(id_of(trail, sign))
      model.draft.mark(sign, true)
      model.shown.mark(sign, true)
      for leg in 0..2 {
        if not model.shown.can_walk(leg) { model.shown.legs[leg].formula = none }
      }
    }
    :bring_back(sign) => {
      ann.send(Server.publishing.mark_back(id, id_of(trail, sign)))
      model.draft.mark(sign, false)
    }
    :remove(sign) => {
      removing = Server.plaques.remove(id, Seen.of(plaques.find(bench.course, id_of(trail, sign))))
      if model.shown.clues.any(clue => clue.sign == sign and not clue.is_gone) {
        expect ann.send(removing) fails e and e.kind is :invalid
      } else {
        ann.send(removing)
        model.draft.clues.retain(clue => clue.sign != sign)
      }
    }
    :change_answer(sign) => {
      was = PlaqueDetails(plaques.find(bench.course, id_of(trail, sign)))
      var now = copy was
      for edit clue in now.clues { clue.answer += 1 }
      _ = ann.send(Server.plaques.change(id, id_of(trail, sign), Edit.of(was, now)))
      for edit clue in model.draft.clues {
        if clue.sign == sign { clue.answer += 1 }
      }
    }
    :move_stop(leg) => {
      model.draft.legs[Int(leg)].number += 1001
      stop = bench.course.stops[Int(leg) + 1]
      moved = StopDetails { ..StopDetails(stop), grid: "{model.draft.legs[Int(leg)].number}" }
      _ = ann.send(Server.stops.change(id, stop.id, Edit.of(StopDetails(stop), moved)))
    }
    :take_proposals => take_proposals(edit model, trail)
    :publish => try_publishing(edit model, trail)
    :repair_and_publish => {
      take_proposals(edit model, trail)
      try_publishing(edit model, trail)
    }
    :discard => {
      trail.discard()
      model.draft = ModelCourse { clues: model.shown.clues, legs: model.last_published }
    }
    :guess(seeker, kind) => guess(edit model, trail, seekers[Int(seeker)], seeker, kind)
    :note(seeker, sign, jotting) =>
      note(edit model, trail, seekers[Int(seeker)], seeker, sign, jotting)
    :crash => {
      kill()
      start([])
    }
  }
}

fn take_proposals(edit model: Model, trail: Harbor) {
  for leg, stop_id in [trail.chapel, trail.beacon] {
    if model.draft.can_walk(leg) { continue }
    suggestions = trail.setter.send(Server.formulas.suggest(trail.id, stop_id))
    expect suggestions.is_empty() == model.draft.readable(leg).is_empty()
    first = suggestions.first() else continue
    trail.set_formula(stop_id, first.text)
    model.draft.legs[leg].formula = first.text
    expect model.draft.can_walk(leg)
  }
}

fn try_publishing(edit model: Model, trail: Harbor) {
  for leg, name in ["Stop 2, Sailors' Chapel", "Stop 3, The Beacon"] {
    if not model.draft.can_walk(leg) and model.shown.legs[leg].formula is not none {
      expect trail.publish() fails e and e.message == "{name}, needs a formula that works."
      return
    }
  }

  trail.publish()
  for edit noted in model.notes {
    (was, now) = (model.shown.answer(noted.letter), model.draft.answer(noted.letter))
    if now is not none and now != was { noted.is_stale = true }
  }

  model.shown = model.draft
  for leg, drafted in model.draft.legs {
    if model.draft.can_walk(leg) {
      model.last_published[leg] = drafted
      model.last_used[leg] = model.draft.used_by(leg)
    } else {
      model.shown.legs[leg].formula = none
      model.last_published[leg].number = drafted.number
    }
  }
}

// A scene is over long before a pause is.
fn guess(edit model: Model, trail: Harbor, client: TestClient, seeker: Seeker, kind: Guess) {
  edit walk = model.walks[Int(seeker)]
  leg = walk.reached - 1
  if leg == 2 { return }
  right = model.shown.legs[leg].number
  typed = if kind is :drafted_number { model.draft.legs[leg].number } else { right }
  unlocks = typed == right and walk.misses < 5
  expect (trail.try_number(client, "{typed}") is :unlocked) == unlocks
  if unlocks { walk = ModelWalk { reached: walk.reached + 1 } } else { walk.misses += 1 }
}

// Notes the sign's first clue, if they can see it.
fn note(
  edit model: Model,
  trail: Harbor,
  client: TestClient,
  seeker: Seeker,
  sign: Sign,
  jotting: Jotting,
) {
  reached = model.walks[Int(seeker)].reached
  clue = copy model.shown.clues.first_where(it => it.sign == sign and it.stop < reached) else return
  number: Int? = match jotting {
    :published_answer => clue.answer
    :drafted_answer => model.draft.answer(clue.letter)
    :blank => none
  }

  client.send(Server.notebook.write(trail.id, clue.letter, number.map(it => Number(it))))
  model.notes.retain(it => it.seeker != seeker or it.letter != clue.letter)
  if number is some(noted) {
    model.notes.push(ModelNote { seeker, letter: clue.letter, number: noted })
  }
}

// A note of a clue that has been removed is no longer shown, so it has no warning.
fn compare_notes(model: Model, trail: Harbor, client: TestClient, seeker: Seeker) {
  notes = client.send(Server.seeking.outing(trail.id)).progress?.notes else panic("they've started")
  own = model.notes.filter(it => it.seeker == seeker).sorted_by(it => it.letter)
  expect notes.map(it => (it.letter, Int(it.number), it.is_stale)) == own.map(
    it => (it.letter, it.number, it.is_stale and model.shown.answer(it.letter) is not none)
  )
}

fn compare(shown: ModelCourse, reached: Int, trail: Harbor, seeker: TestClient) {
  route = trail.route_of(seeker)
  expect route.stops[1..].map(stop => Int(stop.grid))
    == shown.legs[..reached - 1].map(leg => leg.number)
  expect route.plaques().flat_map(plaque => plaque.clues.map(clue => (clue.letter, plaque.is_gone)))
    == shown.clues.filter(clue => clue.stop < reached).map(clue => (clue.letter, clue.is_gone))
  expect ahead_of(trail, seeker)
    == if reached == 3 {
      "finished"
    } else {
      shown.legs[reached - 1].formula else "awaiting repair"
    }
}

// Nothing that she has entered is lost or changed, unless she asked for that.
fn compare_draft(draft: ModelCourse, trail: Harbor) {
  course = trail.workbench().course
  expect course.stops[1..].map(stop => (Int(stop.grid), formula_text(course, stop.id)))
    == draft.legs.map(leg => (leg.number, Text(leg.formula else "")))
  expect course.plaques()
      .flat_map(it => it.clues.map(clue => (clue.letter, Int(clue.answer), it.is_gone)))
    == draft.clues.map(clue => (clue.letter, clue.answer, clue.is_gone))
}

// These are what her formulas and proposals have to hide, besides the answers in her draft.
fn compare_answers(model: Model, trail: Harbor) {
  clues = model.shown.clues + model.last_used[0] + model.last_used[1]
  expect Set.of(trail.workbench().published_answers.map(it => (it.letter, Int(it.number))))
    == Set.of(clues.map(clue => (clue.letter, clue.answer)))
}

fn play_both(actions: [Action]) {
  play(() => {
    trail = published(joined("ann"))
    seekers = [trail.seeker("bo", 1), trail.seeker("cy", 2)]
    walks: List<ModelWalk> = [ModelWalk { reached: 1 }, ModelWalk { reached: 2 }]
    var model = Model {
      draft: harbor,
      shown: harbor,
      last_published: harbor.legs,
      last_used: [harbor.used_by(0), harbor.used_by(1)],
      walks,
    }

    for action in actions {
      act(edit model, trail, seekers, action)
      compare_draft(model.draft, trail)
      compare_answers(model, trail)
      for i, seeker in seekers {
        compare(model.shown, model.walks[i].reached, trail, seeker)
        compare_notes(model, trail, seeker, Seeker.all[i])
      }
    }
  })
}

test "the setter and her seekers see what a plain model says, whatever she does" (
  actions: Actions,
) {
  set_time_limit(3m)
  noting: List<Action> = [
    :note(:bo, :bench, :published_answer), :note(:cy, :bell, :published_answer),
    :note(:cy, :tablet, :published_answer),
  ]
  play_both(noting + actions + [each(Action.repair_and_publish, :publish, :discard)])
}

test "a lost plaque stays gone through an edit or a discard, and the publishing after it" {
  play_both([:lose(:bench), each(Action.change_answer(:bench), :discard), :repair_and_publish])
}

test "a stop's new number isn't right until it's published, even if a plaque goes meanwhile" {
  play_both([
    :move_stop(:to_chapel),
    :lose(:tablet),
    :guess(:bo, :drafted_number),
    :repair_and_publish,
    :guess(:bo, :drafted_number),
  ])
}

test "a discard goes back to the formulas that were last published, through any losses since" {
  play_both([:lose(:bench), :repair_and_publish, :lose(:tablet), :lose(:bell), :discard])
}

test "a stop waits through several publishings, even if it moves or a repair of it breaks" {
  play_both([
    :lose(:bench),
    :take_proposals,
    :lose(:bell),
    :move_stop(:to_chapel),
    :change_answer(:bell),
    :repair_and_publish,
    :guess(:bo, :drafted_number),
    :remove(:bell),
    :publish,
    :discard,
  ])
}

test "a warning outlasts other publishings and losses, and comes back if the answer changes again" {
  play_both([
    :change_answer(:bench),
    :note(:bo, :bench, :drafted_answer),
    :note(:cy, :bench, :published_answer),
    :repair_and_publish,
    :note(:cy, :bench, :published_answer),
    :lose(:tablet),
    :repair_and_publish,
    :change_answer(:bench),
    :repair_and_publish,
    :note(:bo, :bench, :blank),
    :lose(:bench),
    :remove(:bench),
    :publish,
  ])
}
