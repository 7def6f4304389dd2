// Closing, reopening and adding stops while people are walking.
import calls { Edit, Seen }
import server/scenarios { TestClient, kill, start, stored_rows }
import ../share/details { StopDetails, formula_text }
import ./account { joined }
import ./fixtures/example_trail {
  Walkers, add_market, customs_by_market, past_chapel, publish_market, published_example, to_beacon,
  to_chapel, to_customs, to_market, to_ropewalk, underway,
}
import ./fixtures/harbor { drafted_harbor }
import ./fixtures/test_trail { TestTrail, place, typed_at }
import ./formulas
import ./main { play }
import ./notebook
import ./publishing
import ./reports
import ./seeking
import ./stops

with scenarios

fn names_for(trail: TestTrail, seeker: TestClient) -> List<Text> {
  trail.route_of(seeker).stops.map(stop => stop.name)
}

// Whether any of these is anywhere in what they're sent.
fn is_sent(trail: TestTrail, seeker: TestClient, words: [Text]) -> Bool {
  reply = seeker.post_call(Server.seeking.outing(trail.id))
  words.any(word => reply.contains(word))
}

// ## Closing and reopening

test "closing a stop takes effect at once, and outlasts a discard" {
  play(() => {
    Walkers { trail, bo, cy, di, ed } = underway()
    trail.save_note(cy, "C", 1921)
    trail.close("chapel")
    if each(false, true) { trail.discard() }

    expect trail.live_formulas() == ["", "", to_customs, to_beacon]
    expect trail.workbench().course.stops[1].is_closed
      and trail.listing_for(trail.setter).stops == 4
    expect [bo, cy, di, ed].map(it => trail.state_of(it)) == [
      "1 of 4, changed: awaiting repair",
      "2 of 5: awaiting repair",
      "3 of 5: {to_customs}",
      "5 of 5: finished",
    ]

    chapel: List<Text> = ["hapel", "412377", "Net Lane", "Sundial", "motto"]
    expect not is_sent(trail, bo, chapel) and chapel.all(word => is_sent(trail, cy, [word]))
    expect trail.route_of(cy).stops.map(stop => stop.is_closed) == [false, true]
    expect trail.saved_notes(cy) == ["C = 1921"]

    expect trail.try_number(bo, "412377") == :wrong(4)
    expect trail.state_of(bo) == "1 of 4, changed: awaiting repair"
    expect trail.try_number(bo, "410381") == :unlocked
    expect trail.state_of(bo) == "2 of 4: {to_customs}" and not is_sent(trail, bo, chapel)
    expect names_for(trail, bo) == ["Old Quay", "The Ropewalk"]
  })
}

test "a repair can't use a closed stop's clues, or show its answers" {
  play(() => {
    Walkers { trail, bo, cy, .. } = underway()
    trail.close("chapel")
    proposals = trail.setter.send(Server.formulas.suggest(trail.id, "ropewalk"))
    expect proposals.size == 3
    expect proposals.all(it => not ["C", "D", "E"].any(letter => it.text.contains(letter)))
    expect trail.set_formula("ropewalk", "(C + D) × 209 + 1786") fails e
      and e.message == "Clue C is at Sailors' Chapel, which is closed."
    expect trail.set_formula("ropewalk", "A × 217 + B × 34 + 494") fails e
      and e.message == "That has 34 written in it, which gives away the answer to clue D."

    trail.set_formula("ropewalk", past_chapel)
    trail.publish()
    expect trail.state_of(bo) == "1 of 4, changed: {past_chapel}"
    expect trail.state_of(cy) == "2 of 5: {past_chapel}"
  })
}

test "a stop reopens when that's published, and someone who has passed it goes on without it" {
  play(() => {
    Walkers { trail, bo, .. } = underway()
    trail.close("chapel")
    trail.set_formula("ropewalk", past_chapel)
    trail.publish()
    expect trail.try_number(bo, "410381") == :unlocked
    trail.reopen("chapel")
    flo = trail.seeker("flo")
    expect trail.state_of(flo) == "1 of 4: {past_chapel}"

    trail.publish()
    expect trail.state_of(trail.seeker("gus")) == "1 of 5: {to_chapel}"
    expect trail.state_of(flo) == "1 of 5, changed: {to_chapel}"
    expect trail.state_of(bo) == "2 of 4: {to_customs}"
    noting = Server.notebook.write(trail.id, "C", 1921, typed_at(Clock.now()))
    expect bo.send(noting) fails e and e.kind is :not_found
    expect bo.send(Server.reports.send(trail.id, "Sundial")) fails e and e.kind is :not_found

    for number in ["414383", "418380"] { expect trail.try_number(bo, number) == :unlocked }
    expect trail.state_of(bo) == "4 of 4: finished" and trail.listing_for(bo).finishers == 2
  })
}

test "a discard undoes a reopening, and a reopened stop needs a right formula" {
  play(() => {
    Walkers { trail, bo, .. } = underway()
    trail.close("chapel")
    trail.reopen("chapel")
    trail.discard()
    expect trail.workbench().course.stops[1].is_closed

    trail.lose("Lifeboat bench")
    trail.publish()
    trail.reopen("chapel")
    expect trail.publish() fails e
      and e.message == "Stop 2, Sailors' Chapel, needs a formula that works."
    trail.set_formula("chapel", "A × 218 + 1011")
    trail.publish()

    // That's the stop that Bo was given at the start, so his notice has gone.
    expect trail.state_of(bo) == "1 of 5: A × 218 + 1011"
    expect trail.live_formulas() == ["A × 218 + 1011", to_ropewalk, to_customs, to_beacon]
  })
}

test "a formula that needs a lost plaque at a closed stop is back only when both are" {
  play(() => {
    Walkers { trail, cy, .. } = underway()
    is_lost_first = each(true, false)
    if is_lost_first { trail.lose("Sundial") }
    trail.close("chapel")
    if not is_lost_first { trail.lose("Sundial") }
    expect trail.live_formulas() == ["", "", to_customs, to_beacon]

    trail.reopen("chapel")
    trail.publish()
    expect trail.live_formulas() == [to_chapel, "", to_customs, to_beacon]
    expect trail.ahead_of(cy) == "awaiting repair"

    trail.setter.send(Server.publishing.mark_back(trail.id, "Sundial"))
    trail.publish()
    expect trail.route_of(cy).ahead is :puzzle(puzzle)
      and puzzle.formula.text() == to_ropewalk
      and puzzle.repair is not none
  })
}

test "editing a closed stop doesn't reopen it" {
  play(() => {
    trail = published_example(joined("ann"))
    trail.close("chapel")
    was = StopDetails(trail.workbench().course.stops[1])
    fenced = StopDetails { ..was, directions: "It's fenced off until May." }
    _ = trail.setter.send(Server.stops.change(trail.id, "chapel", Edit.of(was, fenced)))
    trail.publish()
    expect trail.state_of(trail.seeker("bo")) == "1 of 4: awaiting repair"
  })
}

test "a number for the old route costs no try, and a change of route clears no misses or pause" {
  play(() => {
    Walkers { trail, bo, cy, .. } = underway()
    for _ in 0..4 { _ = trail.try_number(bo, "1") }
    for _ in 0..5 { _ = trail.try_number(cy, "1") }

    // A page from before this release sends no serial.
    toward = each(trail.route_of(bo).heading.map(it => Int(it.serial)), none)
    advice = if toward is none { " Reload this page to go on." } else { "" }
    trail.close("chapel")
    for number in ["412377", "410381"] {
      expect bo.send(Server.seeking.try_number(trail.id, 1, number, toward)) fails e
        and e.message == "The route has changed, so that number wasn't tried.{advice}"
    }

    expect trail.try_number(bo, "1") == :wrong(0)
    expect trail.try_number(cy, "410381") == :paused(5)
  })
}

test "only its setter can close or reopen a stop, and only one that's in the middle" {
  play(() => {
    Walkers { trail, bo, cy, di, .. } = underway()
    for end in ["quay", "beacon"] {
      expect trail.close(end) fails e and e.message == "The first and last stops can't be closed."
    }

    expect bo.send(Server.publishing.close_stop(trail.id, "chapel")) fails e
      and e.kind is :not_found
    for middle in ["chapel", "ropewalk", "customs"] { trail.close(middle) }
    expect bo.send(Server.publishing.reopen_stop(trail.id, "chapel")) fails e
      and e.kind is :not_found
    expect trail.listing_for(bo).stops == 2
    expect [bo, cy, di].map(it => trail.state_of(it)) == [
      "1 of 2, changed: awaiting repair",
      "2 of 3, changed: awaiting repair",
      "3 of 4, changed: awaiting repair",
    ]

    trail.set_formula("beacon", "A × 221 + 1353")
    trail.publish()
    expect [bo, cy, di].all(it => trail.ahead_of(it) == "A × 221 + 1353")

    draft = drafted_harbor(trail.setter)
    expect draft.trail.close(draft.chapel) fails e and e.message == "Publish this trail first."
  })
}

// ## Adding

test "a new stop is next for those who haven't passed it, and hidden from those who have" {
  play(() => {
    Walkers { trail, bo, cy, di, ed } = underway()
    market = add_market(trail)
    expect trail.publish() fails e
      and e.message == "Stop 2, Fish Market, needs a formula that works."
    trail.set_formula(market, to_market)
    expect trail.state_of(bo) == "1 of 5: {to_chapel}"

    trail.publish()
    cover = trail.listing_for(trail.setter)
    expect cover.stops == 6 and cover.finishers == 1
    expect [bo, cy, di, ed].map(it => trail.state_of(it)) == [
      "1 of 6, changed: {to_market}",
      "2 of 5: {to_ropewalk}",
      "3 of 5: {to_customs}",
      "5 of 5: finished",
    ]

    secrets: List<Text> = [market, "Fish", "411376", "scales", "stamped"]
    expect [bo, cy, di, ed].all(it => not is_sent(trail, it, secrets))
    expect trail.route_of(bo).ahead is :puzzle(puzzle) and puzzle.repair is none
    expect trail.try_number(cy, "411376") == :wrong(4)
    expect trail.try_number(bo, "411376") == :unlocked
    expect trail.state_of(bo) == "2 of 6: {to_chapel}" and is_sent(trail, bo, secrets)

    // He now has as many stops as Ed finished with.
    for number in ["412377", "410381", "414383"] { _ = trail.try_number(bo, number) }
    expect trail.state_of(bo) == "5 of 6: {to_beacon}" and trail.listing_for(bo).finishers == 1
  })
}

test "a formula that needs a missed stop's clue sends a seeker back, when they come to it" {
  play(() => {
    Walkers { trail, cy, di, ed, .. } = underway()
    _ = publish_market(trail)
    trail.set_formula("customs", customs_by_market)
    trail.publish()
    kill()
    start([])
    expect [cy, di, ed].map(it => trail.state_of(it))
      == ["2 of 5: {to_ropewalk}", "3 of 5, changed, back: {to_market}", "5 of 5: finished"]
    expect not is_sent(trail, di, ["Fish", "411376", "scales", "stamped"])

    expect trail.try_number(di, "414383") == :wrong(4)
    expect trail.try_number(di, "411376") == :unlocked
    expect trail.state_of(di) == "4 of 6: {customs_by_market}"
    expect trail.try_number(di, "414383") == :unlocked
    expect names_for(trail, di)
      == ["Old Quay", "Sailors' Chapel", "The Ropewalk", "Fish Market", "Customs House"]

    // Cy is given the way back as she unlocks the Ropewalk, so for her that's no change.
    expect trail.try_number(cy, "410381") == :unlocked
    expect trail.state_of(cy) == "3 of 5, back: {to_market}"
  })
}

test "publishing is refused if it would take a seeker from a formula to a wait" {
  play(() => {
    Walkers { trail, bo, cy, di, .. } = underway()
    market = publish_market(trail)
    trail.lose("Fog bell")
    expect trail.live_formulas() == ["", "", to_ropewalk, "", to_beacon]
    trail.set_formula("ropewalk", "L × 215 + 1451")
    expect trail.publish() fails e
      and e.message
        == "Stop 2, Fish Market, needs a formula that works, or a seeker who has one now would be left waiting."
    expect trail.state_of(cy) == "2 of 5: {to_ropewalk}"

    trail.set_formula(market, "B × 34281 + 4")
    trail.publish()
    expect [bo, cy, di].map(it => trail.state_of(it)) == [
      "1 of 6, changed: B × 34281 + 4",
      "2 of 5, changed, back: B × 34281 + 4",
      "3 of 5: awaiting repair",
    ]
  })
}

test "it isn't refused for a seeker who is waiting already, or who would only wait later" {
  play(() => {
    Walkers { trail, cy, di, .. } = underway()
    _ = publish_market(trail)
    trail.lose("Fog bell")
    trail.set_formula("customs", customs_by_market)
    trail.publish()
    expect trail.state_of(cy) == "2 of 5: {to_ropewalk}"
    expect trail.state_of(di) == "3 of 5, changed, back: awaiting repair"
    expect trail.try_number(di, "411376") == :unlocked
  })
}

test "a new stop can go anywhere between the ends, and be moved or removed until it's published" {
  play(() => {
    trail = published_example(joined("ann"))
    (ann, id, before) = (trail.setter, trail.id, trail.workbench().course)
    market = add_market(trail)
    between =
      "This trail has been published, so a new stop has to go between the first and the last."
    for end in [some(Text("quay")), none] {
      expect ann.send(Server.stops.add(id, place("Inn", "416 382"), end)) fails e
        and e.message == between
      expect ann.send(Server.stops.move(id, market, end)) fails e and e.message == between
    }

    fixed = "That stop has been published, so it can't be moved or removed."
    expect ann.send(Server.stops.move(id, "chapel", market)) fails e and e.message == fixed
    expect ann.send(Server.stops.remove(id, Seen.of(before.stops[1]))) fails e
      and e.message == fixed
    expect trail.close(market) fails e and e.message.ends_with("can be removed but not closed.")

    ann.send(Server.stops.move(id, market, "ropewalk"))
    expect trail.drafted_names()[1..4] == ["Sailors' Chapel", "Fish Market", "The Ropewalk"]
    if each(true, false) {
      trail.discard()
    } else {
      ann.send(Server.stops.remove(id, Seen.of(trail.workbench().course.stops[2])))
    }

    expect trail.workbench().course == before
    published_market = ann.send(Server.stops.add(id, place("Fish Market", "411 376"), "chapel"))
    trail.set_formula(published_market, to_market)
    trail.publish()
    expect ann.send(Server.stops.move(id, published_market, "ropewalk")) fails e
      and e.message == fixed
  })
}

test "a stop that hasn't been published can't be closed, and stays open in her draft" {
  play(() => {
    Walkers { trail, .. } = underway()
    market = add_market(trail)
    expect trail.close(market) fails e
      and e.message == "That stop hasn't been published, so it can be removed but not closed."
    expect trail.workbench().course.has_open(market)
  })
}

test "a closed stop counts toward the limit of 30" {
  play(() => {
    trail = published_example(joined("ann"))
    trail.close("chapel")
    adding = Server.stops.add(trail.id, place("Inn", "416 382"), "beacon")
    for _ in 5..30 { _ = trail.setter.send(adding) }
    expect trail.setter.send(adding) fails e and e.message == "A trail can have up to 30 stops."
  })
}

// An earlier release's walks are read with no turns. So the scenes here start from just such rows.
test "a walk that has never been diverted is saved as it always was" {
  play(() => {
    _ = underway()
    expect stored_rows("walks").count(row => row.value.contains(`"turns":{}`)) == 4
  })
}
