// Plays generated actions on the server and on a plain model of NOTES.md. After every one, it
// compares the setter's draft, and what each seeker is shown. The model shares no code with the
// server.
import calls { Edit, Seen }
import server/scenarios { TestClient, kill, start }
import ../share/details { PlaqueDetails, StopDetails, formula_text }
import ../share/formula { Number }
import ../share/staleness { AsTyped }
import ./account { joined }
import ./fixtures/harbor { Harbor, published_harbor }
import ./fixtures/test_trail { TestTrail, plaque_of }
import ./formulas
import ./main { play }
import ./notebook
import ./plaques
import ./publishing
import ./seekers
import ./stops

with scenarios

// The market and the inn aren't on the trail until she adds them.
table Place | title: Str        | number: Int {
  quay      | "Old Quay"        | 409_375
  chapel    | "Sailors' Chapel" | 412_377
  beacon    | "The Beacon"      | 415_381
  market    | "Fish Market"     | 511_376
  inn       | "The Inn"         | 616_382
}

table Sign | title: Str {
  bell     | "Fog bell"
  bench    | "Bench"
  tablet   | "Tablet"
  scales   | "Scales"
  board    | "Board"
}

table NewPlace | place: Place | sign: Sign | answer: Number {
  market       | :market      | :scales    | 1902
  inn          | :inn         | :board     | 1750
}

type Seeker = bo | cy
type Jotting = published_answer | drafted_answer | blank
type Guess = published_number | drafted_number | number_of(Place)

type Diversion =
  | close(Place)
  | reopen(Place)
  | add(NewPlace, before: Place)
  | reorder(Place, before: Place)
  | drop(Place)
  | rewrite(Place)

type Action =
  | lose(Sign)
  | bring_back(Sign)
  | remove(Sign)
  | change_answer(Sign)
  | move_stop(Place)
  | divert(Diversion)
  | take_proposals
  | publish
  | repair_and_publish
  | discard
  | switch_sums
  | guess(Seeker, Guess)
  | note(Seeker, Sign, Jotting)
  | note_offline(Seeker, Sign, Jotting)
  | send_notes
  | crash

type Actions = List<Action> where it.size <= 20

data ModelClue { sign: Sign, place: Place, letter: Text, answer: Int, is_gone: Bool = false }
data ModelStop { place: Place, number: Int, formula: Text? = none, is_closed: Bool = false }
data ModelCourse { clues: List<ModelClue>, stops: List<ModelStop> }
data ModelWalk { reached: List<Place>, given: Place?, misses: Int = 0 }

data ModelNote {
  seeker: Seeker,
  letter: Text,
  number: Int?,
  typed: AsTyped,
  is_stale: Bool = false,
}

// A stop's last published formula, and the clues that it used, as they were then.
data LastFormula { text: Text?, used: List<ModelClue> }

data Model {
  draft: ModelCourse,
  shown: ModelCourse,
  last_published: Map<Place, LastFormula>,
  walks: List<ModelWalk>,
  notes: List<ModelNote> = [],
  unsent: List<ModelNote> = [],
  letters_used: Int = 4,
  shows_sums: Bool = false,
}

const first_course = ModelCourse {
  clues: [
    ModelClue { sign: :bell, place: :quay, letter: "A", answer: 1887 },
    ModelClue { sign: :bench, place: :quay, letter: "B", answer: 12 },
    ModelClue { sign: :tablet, place: :chapel, letter: "C", answer: 1921 },
    ModelClue { sign: :tablet, place: :chapel, letter: "D", answer: 34 },
  ],
  stops: [
    ModelStop { place: :quay, number: 409_375 },
    ModelStop { place: :chapel, number: 412_377, formula: "A × 218 + B × 84 + 3" },
    ModelStop { place: :beacon, number: 415_381, formula: "A × 200 + C × 19 + D × 43 + 20" },
  ],
}

fn ModelCourse.find(self, place: Place) -> Size? { @stops.find_where(stop => stop.place == place) }
fn ModelCourse.at(self, place: Place) -> Size { @find(place) else panic("it's on the trail") }

fn ModelCourse.clues_at(self, places: [Place]) -> List<ModelClue> {
  places.flat_map(place => @clues.filter(clue => clue.place == place))
}

fn ModelCourse.readable(self, at: Size) -> List<ModelClue> {
  open = @stops[..at].filter(stop => not stop.is_closed).map(stop => stop.place)
  @clues_at(open).filter(clue => not clue.is_gone)
}

// Works the formula out as a seeker would, from the plaques that they can find.
fn ModelCourse.can_walk(self, at: Size) -> Bool {
  formula = @stops[at].formula else return false
  var total = 0
  for term in formula.split_text(" + ") {
    var product = 1
    for factor in term.split_text(" × ") {
      read_out = @readable(at).first_where(clue => clue.letter == factor)?.answer
      product *= read_out else (factor.to_int() else return false)
    }

    total += product
  }

  total == @stops[at].number and not @stops[at].is_closed
}

fn ModelCourse.withdraw_wrong(edit self) {
  for at in 0..@stops.size {
    if not @can_walk(at) { @stops[at].formula = none }
  }
}

fn ModelCourse.answer(self, letter: Str) -> Int? {
  @clues.first_where(clue => clue.letter == letter)?.answer
}

fn ModelCourse.used_by(self, stop: ModelStop) -> List<ModelClue> {
  @clues.filter(clue => stop.formula?.contains(clue.letter) == true)
}

fn ModelCourse.last_formula(self, stop: ModelStop) -> LastFormula {
  LastFormula { text: stop.formula, used: @used_by(stop) }
}

fn ModelCourse.mark(edit self, sign: Sign, is_gone: Bool) {
  for edit clue in @clues {
    if clue.sign == sign { clue.is_gone = is_gone }
  }
}

fn ModelCourse.after_furthest(self, reached: [Place]) -> List<ModelStop> {
  furthest = @stops.find_last_where(stop => reached.has(stop.place)) else panic("they've started")
  @stops[furthest + 1..].filter(stop => not stop.is_closed)
}

fn ModelCourse.next(self, reached: [Place]) -> ModelStop? {
  var next = try @after_furthest(reached).first()
  loop {
    needed = @used_by(next).map(clue => clue.place).filter(place => not reached.has(place))
    next = @stops.first_where(stop => needed.has(stop.place)) else return next
  }
}

fn ModelCourse.is_going_back(self, reached: [Place]) -> Bool {
  @next(reached) != @after_furthest(reached).first()
}

// Walks on to the end.
fn ModelCourse.will_go_back(self, reached: List<Place>) -> Bool {
  var walked = copy reached
  while @next(walked) is some(stop) {
    if @is_going_back(walked) { return true }
    walked.push(stop.place)
  }

  false
}

fn id_of(harbor: Harbor, sign: Sign) -> Text {
  drafted =
    harbor.trail.workbench().course.plaques().first_where(plaque => plaque.name == sign.title)
  [harbor.bell, harbor.bench, harbor.tablet].get(Int(sign)) else (drafted?.id else "no such plaque")
}

fn stop_id_of(trail: TestTrail, place: Place) -> Text {
  trail.workbench().course.stops.first_where(stop => stop.name == place.title)?.id
    else "no such stop"
}

fn act(edit model: Model, harbor: Harbor, seekers: [TestClient], action: Action) {
  trail = harbor.trail
  (ann, id, bench) = (trail.setter, trail.id, trail.workbench())
  match action {
    :lose(sign) | :bring_back(sign) | :remove(sign) | :change_answer(sign)
        if not model.draft.clues.any(clue => clue.sign == sign) => {
      expect trail.lose(id_of(harbor, sign)) fails e and e.kind is :not_found
    }
    :lose(sign) => {
      trail.lose(id_of(harbor, sign))
      model.draft.mark(sign, true)
      model.shown.mark(sign, true)
      model.shown.withdraw_wrong()
    }
    :bring_back(sign) => {
      ann.send(Server.publishing.mark_back(id, id_of(harbor, sign)))
      model.draft.mark(sign, false)
    }
    :remove(sign) => {
      removing = Server.plaques.remove(id, Seen.of(plaques.find(bench.course, id_of(harbor, sign))))
      if model.shown.clues.any(clue => clue.sign == sign and not clue.is_gone) {
        expect ann.send(removing) fails e and e.kind is :invalid
      } else {
        ann.send(removing)
        model.draft.clues.retain(clue => clue.sign != sign)
      }
    }
    :change_answer(sign) => {
      was = PlaqueDetails(plaques.find(bench.course, id_of(harbor, sign)))
      var now = copy was
      for edit clue in now.clues { clue.answer += 1 }
      _ = ann.send(Server.plaques.change(id, id_of(harbor, sign), Edit.of(was, now)))
      for edit clue in model.draft.clues {
        if clue.sign == sign { clue.answer += 1 }
      }
    }
    :move_stop(place) => {
      at = model.draft.find(place) else return
      model.draft.stops[at].number += 1001
      stop = bench.course.stops[at]
      moved = StopDetails { ..StopDetails(stop), grid: "{model.draft.stops[at].number}" }
      _ = ann.send(Server.stops.change(id, stop.id, Edit.of(StopDetails(stop), moved)))
    }
    :divert(diversion) => divert(edit model, trail, diversion)
    :take_proposals => take_proposals(edit model, trail)
    :publish => try_publishing(edit model, trail)
    :repair_and_publish => {
      take_proposals(edit model, trail)
      try_publishing(edit model, trail)
    }
    :discard => {
      trail.discard()
      model.draft = model.shown
      for edit stop in model.draft.stops { stop.formula = model.last_published[stop.place].text }
    }
    :switch_sums => {
      model.shows_sums = not model.shows_sums
      trail.show_digit_sums(model.shows_sums)
    }
    :guess(seeker, kind) => guess(edit model, trail, seekers[Int(seeker)], seeker, kind)
    :note(seeker, sign, jotting) | :note_offline(seeker, sign, jotting) => {
      noted = type_note(model, trail, seekers[Int(seeker)], seeker, sign, jotting) else return
      if action is :note(_, _, _) {
        send_note(edit model, trail, seekers[Int(seeker)], noted)
      } else {
        model.unsent.push(noted)
      }
    }
    :send_notes => {
      while model.unsent.pop() is some(noted) {
        send_note(edit model, trail, seekers[Int(noted.seeker)], noted)
      }
    }
    :crash => {
      kill()
      start([])
    }
  }
}

// Expects the call to be refused unless it's allowed, and returns whether it was made.
fn is_done(is_allowed: Bool, call: fn() fails calls.CallError) -> Bool {
  if is_allowed { call() } else { expect call() fails e and e.kind is :invalid | :not_found }
  is_allowed
}

fn divert(edit model: Model, trail: TestTrail, diversion: Diversion) {
  (ann, id) = (trail.setter, trail.id)
  match diversion {
    :close(place) => {
      may_close = model.shown.find(place) is not none and place is not :quay | :beacon
      if not is_done(may_close, () => trail.close(stop_id_of(trail, place))) { return }
      model.draft.stops[model.draft.at(place)].is_closed = true
      model.shown.stops[model.shown.at(place)].is_closed = true
      model.shown.withdraw_wrong()
    }
    :reopen(place) => {
      at = model.draft.find(place) else return
      trail.reopen(stop_id_of(trail, place))
      model.draft.stops[at].is_closed = false
    }
    :add(new, before) => add(edit model, trail, new, before)
    :reorder(place, before) => {
      may_move = is_new(model, place) and may_go_before(model, before) and before != place
      moving = Server.stops.move(id, stop_id_of(trail, place), stop_id_of(trail, before))
      if not is_done(may_move, () => ann.send(moving)) { return }
      stop = model.draft.stops.remove(model.draft.at(place))
      model.draft.stops.insert(model.draft.at(before), stop)
    }
    :drop(place) => {
      at = model.draft.find(place) else return
      removing = Server.stops.remove(id, Seen.of(trail.workbench().course.stops[at]))
      if not is_done(is_new(model, place), () => ann.send(removing)) { return }
      _ = model.draft.stops.remove(at)
      model.draft.clues.retain(clue => clue.place != place)
    }
    :rewrite(place) => take_proposal(edit model, trail, model.draft.find(place) else return)
  }
}

fn is_new(model: Model, place: Place) -> Bool {
  model.draft.find(place) is not none and model.shown.find(place) is none
}

fn may_go_before(model: Model, place: Place) -> Bool {
  model.draft.find(place) is not none and place != :quay
}

fn add(edit model: Model, trail: TestTrail, new: NewPlace, before: Place) {
  (ann, place) = (trail.setter, new.place)
  if model.draft.find(place) is not none { return }
  details = test_trail.place(place.title, "{place.number}")
  adding = Server.stops.add(trail.id, details, stop_id_of(trail, before))
  if not is_done(may_go_before(model, before), () => { _ = ann.send(adding) }) { return }

  plaque = plaque_of(new.sign.title, [("Year", new.answer)])
  _ = ann.send(Server.plaques.add(trail.id, stop_id_of(trail, place), plaque))
  letter = "{Char(u8('A' + model.letters_used))}"
  model.letters_used += 1
  model.draft.stops.insert(model.draft.at(before), ModelStop { place, number: place.number })
  model.draft.clues.push(ModelClue { sign: new.sign, place, letter, answer: new.answer })
}

fn take_proposals(edit model: Model, trail: TestTrail) {
  for at in 1..model.draft.stops.size {
    if not model.draft.can_walk(at) { take_proposal(edit model, trail, at) }
  }
}

fn take_proposal(edit model: Model, trail: TestTrail, at: Size) {
  if model.draft.stops[at].is_closed { return }
  stop_id = stop_id_of(trail, model.draft.stops[at].place)
  suggestions = trail.setter.send(Server.formulas.suggest(trail.id, stop_id))
  expect suggestions.is_empty() == model.draft.readable(at).is_empty()
  first = suggestions.first() else return
  trail.set_formula(stop_id, first.text)
  model.draft.stops[at].formula = first.text
  expect model.draft.can_walk(at)
}

// Why her draft can't be published as `now`, if it can't.
fn refusal(model: Model, now: ModelCourse) -> Text? {
  for at, stop in now.stops {
    is_waiting = model.shown.stops.any(
      it => it.place == stop.place and not it.is_closed and it.formula is none
    )
    if at > 0 and not stop.is_closed and stop.formula is none and not is_waiting {
      return "Stop {at + 1}, {stop.place.title}, needs a formula that works."
    }
  }

  with_formulas = model.walks.filter(walk => model.shown.next(walk.reached)?.formula is not none)
  for at, stop in now.stops {
    if stop.formula is none and with_formulas.any(walk => now.next(walk.reached) == stop) {
      return "Stop {at + 1}, {stop.place.title}, needs a formula that works, or a seeker who has one now would be left waiting."
    }
  }

  none
}

fn try_publishing(edit model: Model, trail: TestTrail) {
  var now = copy model.draft
  now.withdraw_wrong()
  expect trail.setter.send(Server.seekers.count_going_back(trail.id))
    == model.walks.count(walk => now.will_go_back(walk.reached))
  if refusal(model, now) is some(reason) {
    expect trail.publish() fails e and e.message == reason
    return
  }

  trail.publish()
  mark_stale(edit model.notes, model.shown, now)
  mark_stale(edit model.unsent, model.shown, now)
  for stop in now.stops {
    if stop.formula is not none { model.last_published[stop.place] = now.last_formula(stop) }
  }

  model.shown = now
}

fn mark_stale(edit notes: List<ModelNote>, was: ModelCourse, now: ModelCourse) {
  for edit noted in notes {
    answer = now.answer(noted.letter)
    if answer is not none and answer != was.answer(noted.letter) { noted.is_stale = true }
  }
}

// A scene is over long before a pause is.
fn guess(edit model: Model, trail: TestTrail, client: TestClient, seeker: Seeker, kind: Guess) {
  edit walk = model.walks[Int(seeker)]
  next = model.shown.next(walk.reached) else return
  typed = match kind {
    :published_number => next.number
    :drafted_number => model.draft.stops[model.draft.at(next.place)].number
    :number_of(place) => place.number
  }

  unlocks = typed == next.number and walk.misses < 5
  expect (trail.try_number(client, "{typed}") is :unlocked) == unlocks
  if unlocks {
    reached = walk.reached + [next.place]
    walk = ModelWalk { reached, given: model.shown.next(reached)?.place }
  } else {
    walk.misses += 1
  }
}

// A note of the sign's first clue, if they can see it.
fn type_note(
  model: Model,
  trail: TestTrail,
  client: TestClient,
  seeker: Seeker,
  sign: Sign,
  jotting: Jotting,
) -> ModelNote? {
  reached = model.walks[Int(seeker)].reached
  clue = copy model.shown.clues.first_where(it => it.sign == sign and reached.has(it.place))
    else return none
  number: Int? = match jotting {
    :published_answer => clue.answer
    :drafted_answer => model.draft.answer(clue.letter)
    :blank => none
  }

  progress = trail.progress_of(client)
  latest = (model.notes + model.unsent).map(it => it.typed.at).max() else Clock.now()
  typed = AsTyped { at: latest + 1s, question: "What?", stamp: progress.stamps[clue.letter] }
  ModelNote { seeker, letter: clue.letter, number, typed }
}

fn send_note(edit model: Model, trail: TestTrail, client: TestClient, noted: ModelNote) {
  (seeker, letter, number) = (noted.seeker, noted.letter, noted.number.map(it => Number(it)))
  sending = Server.notebook.write(trail.id, letter, number, noted.typed)
  later = copy model.notes.first_where(
    it => it.seeker == seeker and it.letter == letter and it.typed.at > noted.typed.at
  )
  is_taken =
    model.shown.answer(letter) is not none and (later is none or later?.number == noted.number)
  if is_done(is_taken, () => client.send(sending)) and later is none {
    model.notes.retain(it => it.seeker != seeker or it.letter != letter)
    model.notes.push(noted)
  }
}

// A note of a clue that has been removed is no longer shown, so it has no warning.
fn compare_notes(model: Model, trail: TestTrail, client: TestClient, seeker: Seeker) {
  notes = trail.progress_of(client).notes
  own = model.notes
    .filter(it => it.seeker == seeker and it.number is not none)
    .sorted_by(it => it.letter)
  expect notes.map(it => (it.letter, some(Int(it.number)), it.is_stale)) == own.map(
    it => (it.letter, it.number, it.is_stale and model.shown.answer(it.letter) is not none)
  )
}

fn compare(shown: ModelCourse, walk: ModelWalk, trail: TestTrail, seeker: TestClient) {
  (route, reached) = (trail.route_of(seeker), walk.reached)
  expect route.stops.map(stop => (stop.name, Int(stop.grid), stop.is_closed))
    == reached
      .map(place => shown.stops[shown.at(place)])
      .map(stop => (Text(stop.place.title), stop.number, stop.is_closed))
  expect route.plaques().flat_map(plaque => plaque.clues.map(clue => (clue.letter, plaque.is_gone)))
    == shown.clues_at(reached).map(clue => (clue.letter, clue.is_gone))

  next = shown.next(reached)
  total = reached.size + shown.after_furthest(reached).size
  changed = if next?.place != walk.given { ", changed" } else { "" }
  back = if shown.is_going_back(reached) { ", back" } else { "" }
  ahead = if next is some(stop) { stop.formula else "awaiting repair" } else { "finished" }
  expect trail.state_of(seeker) == "{reached.size} of {total}{changed}{back}: {ahead}"
}

fn compare_sums(model: Model, walk: ModelWalk, trail: TestTrail, seeker: TestClient) {
  readable = model.shown.readable(model.shown.stops.size)
  expected = model.shown.clues_at(walk.reached).map(clue => {
    digits = "{clue.answer}"
    has_sum = model.shows_sums and readable.has(clue) and digits.size > 1
    if has_sum { some(digits.bytes.sum(digit => Int(digit - '0'))) } else { none }
  })

  expect trail.route_of(seeker).clues().map(clue => clue.digit_sum) == expected
}

fn compare_cover(model: Model, trail: TestTrail) {
  cover = trail.listing_for(trail.setter)
  expect cover.stops == model.shown.stops.count(stop => not stop.is_closed)
  expect cover.finishers == model.walks.count(walk => walk.reached.has(:beacon))
}

// Nothing that she has entered is lost or changed, unless she asked for that.
fn compare_draft(draft: ModelCourse, trail: TestTrail) {
  course = trail.workbench().course
  expect course.stops.map(stop => (Int(stop.grid), formula_text(course, stop.id), stop.is_closed))
    == draft.stops.map(stop => (stop.number, Text(stop.formula else ""), stop.is_closed))
  expect course.plaques()
      .flat_map(it => it.clues.map(clue => (clue.letter, Int(clue.answer), it.is_gone)))
    == draft.clues_at(draft.stops.map(stop => stop.place))
      .map(clue => (clue.letter, clue.answer, clue.is_gone))
}

// These are what her formulas and proposals have to hide, besides the answers in her draft.
fn compare_answers(model: Model, trail: TestTrail) {
  clues = model.shown.clues + model.last_published.values().flat_map(formula => formula.used)
  expect Set.of(trail.workbench().published_answers.map(it => (it.letter, Int(it.number))))
    == Set.of(clues.map(clue => (clue.letter, clue.answer)))
}

fn play_both(actions: [Action]) {
  play(() => {
    harbor = published_harbor(joined("ann"))
    trail = harbor.trail
    clients = [trail.seeker("bo", 1), trail.seeker("cy", 2)]
    var model = Model {
      draft: first_course,
      shown: first_course,
      last_published: Map.of(
        first_course.stops,
        stop => (stop.place, first_course.last_formula(stop)),
      ),
      walks: [
        ModelWalk { reached: [:quay], given: Place.chapel },
        ModelWalk { reached: [:quay, :chapel], given: Place.beacon },
      ],
    }

    for action in actions {
      act(edit model, harbor, clients, action)
      compare_draft(model.draft, trail)
      compare_answers(model, trail)
      compare_cover(model, trail)
      for i, seeker in clients {
        compare(model.shown, model.walks[i], trail, seeker)
        compare_notes(model, trail, seeker, Seeker.all[i])
        compare_sums(model, model.walks[i], trail, seeker)
      }
    }
  })
}

test "the setter and her seekers see what a plain model says, whatever she does" (
  actions: Actions,
) {
  set_time_limit(3m)
  noting: List<Action> = [
    :note(:bo, :bench, :published_answer),
    :note(:cy, :bell, :published_answer),
    :note(:cy, :tablet, :published_answer),
    :note_offline(:bo, :bell, :published_answer),
    :note_offline(:cy, :bench, :drafted_answer),
  ]
  play_both(noting + actions + [each(Action.repair_and_publish, :publish, :discard), :send_notes])
}

test "a lost plaque stays gone through an edit or a discard, and the publishing after it" {
  play_both([:lose(:bench), each(Action.change_answer(:bench), :discard), :repair_and_publish])
}

test "a stop's new number isn't right until it's published, even if a plaque goes meanwhile" {
  play_both([
    :move_stop(:chapel),
    :lose(:tablet),
    :guess(:bo, :drafted_number),
    :repair_and_publish,
    :guess(:bo, :drafted_number),
  ])
}

test "a discard goes back to the formulas that were last published, through any losses since" {
  play_both([:lose(:bench), :repair_and_publish, :lose(:tablet), :lose(:bell), :discard])
}

test "a stop waits through several publishings, even if it moves or a repair of it breaks" {
  play_both([
    :lose(:bench),
    :take_proposals,
    :lose(:bell),
    :move_stop(:chapel),
    :change_answer(:bell),
    :repair_and_publish,
    :guess(:bo, :drafted_number),
    :remove(:bell),
    :publish,
    :discard,
  ])
}

test "a warning outlasts other publishings and losses, and comes back if the answer changes again" {
  play_both([
    :change_answer(:bench),
    :note(:bo, :bench, :drafted_answer),
    :note(:cy, :bench, :published_answer),
    :repair_and_publish,
    :note(:cy, :bench, :published_answer),
    :lose(:tablet),
    :repair_and_publish,
    :change_answer(:bench),
    :repair_and_publish,
    :note(:bo, :bench, :blank),
    :lose(:bench),
    :remove(:bench),
    :publish,
  ])
}

test "a note that's sent late counts from when it was typed, and gives way to a later one" {
  play_both([
    :note_offline(:bo, :bench, :published_answer),
    :note_offline(:bo, :bell, :published_answer),
    :note_offline(:cy, :tablet, :published_answer),
    :change_answer(:bench),
    :note_offline(:cy, :bench, :drafted_answer),
    :repair_and_publish,
    :note(:bo, :bell, each(Jotting.blank, :published_answer)),
    :lose(:tablet),
    :remove(:tablet),
    :repair_and_publish,
    :send_notes,
  ])
}

type Rounds = List<(Diversion, Action, Seeker?)> where it.size <= 5

// Cy misses both new stops, and her formula needs the inn, whose own needs the market.
const two_missed: List<Action> = [
  :divert(:add(:market, before: :chapel)),
  :divert(:add(:inn, before: :chapel)),
  :repair_and_publish,
  :divert(:close(:chapel)),
  :repair_and_publish,
]

test "they still do as she closes, reopens and adds stops, and they walk on" (rounds: Rounds) {
  set_time_limit(3m)
  played = rounds.flat_map(((diversion, action, walker)) => {
    var round: List<Action> = [:divert(diversion), action, :repair_and_publish]
    if walker is some(seeker) { round.push(:guess(seeker, :published_number)) }
    round
  })

  play_both(two_missed[..each(3, 5)] + [Action.switch_sums] + played)
}

test "a seeker goes back for two stops in turn, and only the next one's number unlocks anything" {
  onward = List.filled(3, Action.guess(:cy, :published_number))
  play_both(two_missed + [Action.guess(:cy, :number_of(each(Place.all)))] + onward)
}

test "a closed stop's formula and its answers outlast other publishings, until it reopens" {
  play_both([
    :divert(:close(:chapel)),
    :lose(:bench),
    :remove(:bench),
    :change_answer(:bell),
    :repair_and_publish,
    :discard,
    :divert(:reopen(:chapel)),
    :publish,
    :repair_and_publish,
  ])
}

test "digit sums follow what's published, and switching them disturbs no note, stop or pause" {
  misses = List.filled(5, Action.guess(:bo, :number_of(:inn)))
  play_both(
    misses + [
      Action.note(:cy, :bench, :published_answer),
      :switch_sums,
      :guess(:bo, :published_number),
      :change_answer(:bench),
      :lose(:bell),
      :repair_and_publish,
      :switch_sums,
      :guess(:bo, :published_number),
      :switch_sums,
      :bring_back(:bell),
      :change_answer(:bell),
      :divert(:close(:chapel)),
      each(Action.repair_and_publish, :discard),
    ]
  )
}
