// Closing, reopening and adding stops while people are walking.
import server/scenarios { TestClient }
import ../share/details { formula_text }
import ./account { joined }
import ./fixtures { Harbor, drafted, published_example }
import ./formulas
import ./listing { Listing }
import ./main { play }
import ./notebook
import ./publishing
import ./reports
import ./seeking { ahead_of }

with scenarios

pub const to_chapel = "A × 218 + B × 84 + 3"
pub const to_ropewalk = "(C + D) × 209 + E × 198 + 4"
pub const to_customs = "F × 200 + G × H × 3 + A + 626"
pub const to_beacon = "I × 214 + J × K × 3 + 30"
pub const past_chapel = "A × 217 + B × 75 + 2"

// The example, with Bo at the Old Quay, Cy at the Chapel, Di at the Ropewalk and Ed finished.
pub data Walkers { trail: Harbor, bo: TestClient, cy: TestClient, di: TestClient, ed: TestClient }

pub fn underway() -> Walkers {
  trail = published_example(joined("ann"))
  Walkers {
    trail,
    bo: walker(trail, "bo", []),
    cy: walker(trail, "cy", ["412377"]),
    di: walker(trail, "di", ["412377", "410381"]),
    ed: walker(trail, "ed", ["412377", "410381", "414383", "418380"]),
  }
}

pub fn walker(trail: Harbor, name: Str, numbers: [Text]) -> TestClient {
  seeker = trail.seeker(name)
  for number in numbers { expect trail.try_number(seeker, number) == :unlocked }
  seeker
}

fn cover_for(trail: Harbor, person: TestClient) -> Listing {
  person.send(Server.seeking.outing(trail.id)).trail
}

// Their progress, their notices and what's ahead of them.
pub fn state_of(trail: Harbor, seeker: TestClient) -> Text {
  (cover, heading) = (cover_for(trail, seeker), trail.route_of(seeker).heading)
  changed = if heading?.has_changed == true { ", changed" } else { "" }
  back = if heading?.is_back == true { ", back" } else { "" }
  "{cover.reached} of {cover.total}{changed}{back}: {ahead_of(trail, seeker)}"
}

fn names_for(trail: Harbor, seeker: TestClient) -> List<Text> {
  trail.route_of(seeker).stops.map(stop => stop.name)
}

// Whether any of these is anywhere in what they're sent.
fn is_sent(trail: Harbor, seeker: TestClient, words: [Text]) -> Bool {
  reply = seeker.post_call(Server.seeking.outing(trail.id))
  words.any(word => reply.contains(word))
}

fn live_formulas(trail: Harbor) -> List<Text> {
  course = trail.workbench().published else return []
  course.stops[1..].map(stop => formula_text(course, stop.id))
}

// ## Closing and reopening

test "closing a stop takes effect at once, and outlasts a discard" {
  play(() => {
    Walkers { trail, bo, cy, di, ed } = underway()
    cy.send(Server.notebook.write(trail.id, "C", 1921))
    trail.close("chapel")
    if each(false, true) { trail.discard() }

    expect live_formulas(trail) == ["", "", to_customs, to_beacon]
    expect trail.workbench().course.stops[1].is_closed and cover_for(trail, trail.setter).stops == 4
    expect [bo, cy, di, ed].map(it => state_of(trail, it)) == [
      "1 of 4, changed: awaiting repair",
      "2 of 5: awaiting repair",
      "3 of 5: {to_customs}",
      "5 of 5: finished",
    ]

    chapel: List<Text> = ["hapel", "412377", "Net Lane", "Sundial", "motto"]
    expect not is_sent(trail, bo, chapel) and chapel.all(word => is_sent(trail, cy, [word]))
    expect trail.route_of(cy).stops.map(stop => stop.is_closed) == [false, true]
    expect cy.send(Server.seeking.outing(trail.id)).progress?.notes.map(it => it.letter) == ["C"]

    expect trail.try_number(bo, "412377") == :wrong(4)
    expect state_of(trail, bo) == "1 of 4, changed: awaiting repair"
    expect trail.try_number(bo, "410381") == :unlocked
    expect state_of(trail, bo) == "2 of 4: {to_customs}" and not is_sent(trail, bo, chapel)
    expect names_for(trail, bo) == ["Old Quay", "The Ropewalk"]
  })
}

test "a repair can't use a closed stop's clues, or show its answers" {
  play(() => {
    Walkers { trail, bo, cy, .. } = underway()
    trail.close("chapel")
    proposals = trail.setter.send(Server.formulas.suggest(trail.id, "ropewalk"))
    expect proposals.size == 3
    expect proposals.all(it => not ["C", "D", "E"].any(letter => it.text.contains(letter)))
    expect trail.set_formula("ropewalk", "(C + D) × 209 + 1786") fails e
      and e.message == "Clue C is at Sailors' Chapel, which is closed."
    expect trail.set_formula("ropewalk", "A × 217 + B × 34 + 494") fails e
      and e.message == "That has 34 written in it, which gives away the answer to clue D."

    trail.set_formula("ropewalk", past_chapel)
    trail.publish()
    expect state_of(trail, bo) == "1 of 4, changed: {past_chapel}"
    expect state_of(trail, cy) == "2 of 5: {past_chapel}"
  })
}

test "a stop reopens when that's published, and someone who has passed it goes on without it" {
  play(() => {
    Walkers { trail, bo, .. } = underway()
    trail.close("chapel")
    trail.set_formula("ropewalk", past_chapel)
    trail.publish()
    expect trail.try_number(bo, "410381") == :unlocked
    trail.reopen("chapel")
    flo = trail.seeker("flo")
    expect state_of(trail, flo) == "1 of 4: {past_chapel}"

    trail.publish()
    expect state_of(trail, trail.seeker("gus")) == "1 of 5: {to_chapel}"
    expect state_of(trail, flo) == "1 of 5, changed: {to_chapel}"
    expect state_of(trail, bo) == "2 of 4: {to_customs}"
    expect bo.send(Server.notebook.write(trail.id, "C", 1921)) fails e and e.kind is :not_found
    expect bo.send(Server.reports.send(trail.id, "Sundial")) fails e and e.kind is :not_found

    for number in ["414383", "418380"] { expect trail.try_number(bo, number) == :unlocked }
    expect state_of(trail, bo) == "4 of 4: finished" and cover_for(trail, bo).finishers == 2
  })
}

test "a discard undoes a reopening, and a reopened stop needs a right formula" {
  play(() => {
    Walkers { trail, bo, .. } = underway()
    trail.close("chapel")
    trail.reopen("chapel")
    trail.discard()
    expect trail.workbench().course.stops[1].is_closed

    trail.lose(trail.bench)
    trail.publish()
    trail.reopen("chapel")
    expect trail.publish() fails e
      and e.message == "Stop 2, Sailors' Chapel, needs a formula that works."
    trail.set_formula("chapel", "A × 218 + 1011")
    trail.publish()

    // That's the stop that Bo was given at the start, so his notice has gone.
    expect state_of(trail, bo) == "1 of 5: A × 218 + 1011"
    expect live_formulas(trail) == ["A × 218 + 1011", to_ropewalk, to_customs, to_beacon]
  })
}

test "a number for the old route costs no try, and a change of route clears no misses or pause" {
  play(() => {
    Walkers { trail, bo, cy, .. } = underway()
    for _ in 0..4 { _ = trail.try_number(bo, "1") }
    for _ in 0..5 { _ = trail.try_number(cy, "1") }

    // A page from before this release sends no serial.
    toward = each(trail.route_of(bo).heading.map(it => Int(it.serial)), none)
    trail.close("chapel")
    for number in ["412377", "410381"] {
      expect bo.send(Server.seeking.try_number(trail.id, 1, number, toward)) fails e
        and e.message == "The route has changed, so that number wasn't tried."
    }

    expect trail.try_number(bo, "1") == :wrong(0)
    expect trail.try_number(cy, "410381") == :paused(5)
  })
}

test "only its setter can close or reopen a stop, and only one that's in the middle" {
  play(() => {
    Walkers { trail, bo, cy, di, .. } = underway()
    for end in ["quay", "beacon"] {
      expect trail.close(end) fails e and e.message == "The first and last stops can't be closed."
    }

    expect bo.send(Server.publishing.close_stop(trail.id, "chapel")) fails e
      and e.kind is :not_found
    for middle in ["chapel", "ropewalk", "customs"] { trail.close(middle) }
    expect bo.send(Server.publishing.reopen_stop(trail.id, "chapel")) fails e
      and e.kind is :not_found
    expect cover_for(trail, bo).stops == 2
    expect [bo, cy, di].map(it => state_of(trail, it)) == [
      "1 of 2, changed: awaiting repair",
      "2 of 3, changed: awaiting repair",
      "3 of 4, changed: awaiting repair",
    ]

    trail.set_formula("beacon", "A × 221 + 1353")
    trail.publish()
    expect [bo, cy, di].all(it => ahead_of(trail, it) == "A × 221 + 1353")

    draft = drafted(trail.setter)
    expect draft.close(draft.chapel) fails e and e.message == "Publish this trail first."
  })
}
