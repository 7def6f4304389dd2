import test_tabs { css, role }
import server/scenarios { kill, start, wait }
import ../share/plain_courses { formula_from, three_stops }
import ../share/details { formula_text }
import ./account { joined }
import ./edition { Edition }
import ./fixtures/example_trail { Walkers, published_example, to_chapel, underway, without_sundial }
import ./fixtures/harbor {
  Harbor, drafted_harbor, harbor_cover, harbor_to_beacon, harbor_to_chapel, published_harbor,
}
import ./fixtures/test_trail { TestTrail, place, plaque_of }
import ./formulas
import ./main { play }
import ./setting
import ./stops

with scenarios

test "a trail is published only when every stop after the first can be reached" {
  play(() => {
    ann = joined("ann")
    empty = ann.send(Server.setting.create(harbor_cover))
    expect ann.send(Server.publishing.publish(empty, Seen.of(0))) fails e
      and e.message == "A trail needs at least two stops."
    expect ann.send(Server.publishing.set_open(empty, true)) fails e
      and e.message == "Publish this trail first."

    Harbor { trail, tablet, .. } = drafted_harbor(ann)
    trail.lose(tablet)
    expect trail.publish() fails e
      and e.message == "Stop 3, The Beacon, needs a formula that works."
    expect trail.live_formulas().is_empty()
    ann.send(Server.publishing.mark_back(trail.id, tablet))
    trail.publish()
    expect trail.live_formulas() == [harbor_to_chapel, harbor_to_beacon]
  })
}

test "a lost plaque withdraws just the formulas that need it, until a repair is published" {
  play(() => {
    Harbor { trail, chapel, bench, .. } = published_harbor(joined("ann"))
    trail.lose(bench)
    expect trail.live_formulas() == ["", harbor_to_beacon]

    suggestions = trail.setter.send(Server.formulas.suggest(trail.id, chapel))
    expect suggestions.map(it => it.working) == ["1887 × 218 + 1011"]
    trail.set_formula(chapel, suggestions[0].text)
    expect trail.live_formulas() == ["", harbor_to_beacon]
    trail.publish()
    expect trail.live_formulas() == ["A × 218 + 1011", harbor_to_beacon]
  })
}

test "a repair isn't published if its own plaque has gone since" {
  play(() => {
    Harbor { trail, chapel, bell, bench, .. } = published_harbor(joined("ann"))
    trail.lose(bench)
    trail.set_formula(chapel, "A * 218 + 1011")
    stale = Seen.of(trail.workbench().revision)
    trail.lose(bell)
    expect trail.setter.send(Server.publishing.publish(trail.id, stale)) fails e
      and e.code == "changed_elsewhere"
    trail.publish()
    expect trail.live_formulas() == ["", ""]
  })
}

test "a stop that has become the first is published without its old formula" {
  play(() => {
    Harbor { trail, beacon, .. } = drafted_harbor(joined("ann"))
    trail.setter.send(Server.stops.remove(trail.id, Seen.of(trail.workbench().course.stops[0])))
    trail.set_formula(beacon, "C * 216 + 445")
    trail.publish()
    expect trail.live_formulas() == ["C × 216 + 445"]
    expect trail.workbench().published?.formulas.keys() == [beacon]
    expect trail.workbench().published == trail.workbench().course
  })
}

test "nothing that seekers are walking can be taken from under them" {
  play(() => {
    Harbor { trail, quay, .. } = published_harbor(joined("ann"))
    (ann, id, shown) = (trail.setter, trail.id, trail.workbench())
    fixed = "That stop has been published, so it can't be moved or removed."
    expect ann.send(Server.stops.add(id, place("Inn", "416 382"))) fails e
      and e.message.ends_with("a new stop has to go between the first and the last.")
    expect ann.send(Server.stops.move(id, quay, none)) fails e and e.message == fixed
    expect ann.send(Server.stops.remove(id, Seen.of(shown.course.stops[2]))) fails e
      and e.message == fixed
    expect ann.send(Server.setting.delete(id, Seen.of(shown.revision))) fails e
      and e.message.ends_with("closed but not deleted.")
    expect ann.send(Server.plaques.remove(id, Seen.of(shown.course.plaques()[0]))) fails e
      and e.message.ends_with("Mark it as gone before you remove it.")
  })
}

test "a repair's message can have up to 200 characters" with test_tabs {
  play(() => {
    Walkers { trail, bo, .. } = underway()
    trail.lose("Lifeboat bench")
    trail.set_formula("chapel", "A × 218 + 1011")
    tab = trail.setter.open_tab("/set/{trail.id}")
    tab.click("Publish repair")
    tab.type("Message to seekers", "m".repeat(201))
    tab.click("Publish now")
    expect tab.is_visible("Keep the message to 200 characters.")
    expect trail.ahead_of(bo) == "awaiting repair"

    tab.type("Message to seekers", "m".repeat(200))
    tab.click("Publish now")
    phone = bo.open_tab("/trails/{trail.id}")
    expect phone.texts(css(".formula")) == ["A × 218 + 1011"]
    expect phone.is_visible("“{"m".repeat(200)}”")
  })
}

// An export's address comes from its module, so moving one would break the tabs that are open.
test "losses and returns are at the addresses that earlier pages call" {
  play(() => {
    trail = published_example(joined("ann"))
    for (name, field, lost) in [
      ("mark_gone", "plaque_id", "Sundial"),
      ("close_stop", "stop_id", "chapel"),
      ("mark_back", "plaque_id", "Sundial"),
      ("reopen_stop", "stop_id", "chapel"),
    ] {
      revision = trail.workbench().revision
      _ = trail.setter.post(
        "/_calls/publishing/{name}",
        "\{\"id\":\"{trail.id}\",\"{field}\":\"{lost}\"}",
      )
      expect trail.workbench().revision == revision + 1
    }
  })
}

// ## While some stops wait

test "one repair is published while other stops have none, and their seekers go on waiting" {
  play(() => {
    trail = published_example(joined("ann"))
    (bo, cy) = (trail.seeker("bo", 1), trail.seeker("cy", 2))
    for plaque_id in ["Fog bell", "Lifeboat bench", "Sundial"] { trail.lose(plaque_id) }
    trail.set_formula("ropewalk", without_sundial)
    trail.publish("The sundial has gone.")
    expect trail.route_of(cy).ahead is :puzzle(puzzle)
      and puzzle.formula.text() == without_sundial
      and puzzle.repair?.message == "The sundial has gone."
    expect trail.ahead_of(bo) == "awaiting repair"
    expect trail.try_number(bo, "412377") == :unlocked
    expect trail.setter.send(Server.setting.mine()).map(it => it.withdrawn) == [2]
  })
}

fn drafted_to_chapel(trail: TestTrail) -> Text { formula_text(trail.workbench().course, "chapel") }

// The Chapel is left waiting, and the bench is in neither the draft nor the published trail.
fn publish_without_bench(trail: TestTrail) {
  for plaque_id in ["Lifeboat bench", "Sundial"] { trail.lose(plaque_id) }
  trail.remove("Lifeboat bench")
  trail.set_formula("ropewalk", without_sundial)
  trail.publish()
}

test "a stop that's left waiting keeps its broken formula, through a discard too" {
  play(() => {
    trail = published_example(joined("ann"))
    bo = trail.seeker("bo")
    publish_without_bench(trail)
    expect drafted_to_chapel(trail) == to_chapel
    trail.set_formula("chapel", "A × 217 + 2898")
    trail.discard()
    expect drafted_to_chapel(trail) == to_chapel

    trail.set_formula("chapel", "A × 218 + 1011")
    trail.publish()
    expect trail.ahead_of(bo) == "A × 218 + 1011"
  })
}

fn refuses_12(trail: TestTrail) -> Bool {
  trail.set_formula("chapel", "A × 218 + 12 × 84 + 3") catch e {
    return e.message == "That has 12 written in it, which gives away the answer to clue B."
  }

  false
}

test "a withdrawn formula's answers count until its own repair is published" {
  play(() => {
    trail = published_example(joined("ann"))
    publish_without_bench(trail)
    expect refuses_12(trail)
    trail.set_formula("ropewalk", "(C + D) × 208 + 3741")
    trail.publish()
    trail.lose("Milestone")
    kill()
    start([])
    trail.discard()
    trail.set_formula("chapel", "A × 218 + 1011")
    expect refuses_12(trail)
    trail.publish()
    expect not refuses_12(trail)
  })
}

test "nor is one of them proposed, though its plaque was removed and that was published" {
  play(() => {
    trail = published_example(joined("ann"))
    post = plaque_of("Post", [("Height", 1011)])
    post_id = trail.setter.send(Server.plaques.add(trail.id, "quay", post))
    trail.set_formula("chapel", "A × 218 + L")
    trail.publish()
    for plaque_id in [post_id, "Lifeboat bench"] {
      trail.lose(plaque_id)
      trail.remove(plaque_id)
    }

    trail.publish()
    suggestions = trail.setter.send(Server.formulas.suggest(trail.id, "chapel"))
    expect suggestions.map(it => it.text) == ["A × 217 + 2898"]

    // The withdrawn formula didn't use B, so its 12 no longer counts.
    expect not refuses_12(trail)
  })
}

test "a stop that's waiting in an earlier release's data has its answers kept too" {
  lost = after_loss(Edition { course: three_stops() }, :plaque("bench"))
  var earlier = Edition { course: lost.course }
  var course = copy earlier.course
  _ = course.stops[0].plaques.pop()
  repair = Repair { at: Moment.epoch(), message: "" }
  kept = next_edition(earlier, course, repair, "stamp").answers_used_by("chapel")
  expect kept.map(it => Int(it.number)) == [1887, 12, 1921, 34]

  earlier.withdrawn["chapel"] = formula_from("A * 218 + B * 84 + 3")
  used = next_edition(earlier, course, repair, "stamp").answers_used_by("chapel")
  expect used.map(it => Int(it.number)) == [1887, 12]
}

test "publishing is refused if it would take a formula that seekers have" {
  play(() => {
    trail = published_example(joined("ann"))
    trail.lose("Sundial")
    trail.set_first_answer("Flood marker", 1954)
    expect trail.publish() fails e
      and e.message == "Stop 5, The Beacon, needs a formula that works."
  })
}

// ## Through the page

test "a setter publishes a trail, loses a plaque and publishes the repair" with test_tabs {
  play(() => {
    trail = drafted_harbor(joined("ann")).trail
    tab = trail.setter.open_tab("/set/{trail.id}")
    tab.click("Publish")
    tab.click("Publish now")
    expect tab.is_visible("Seekers have the latest version.")
      and not tab.is_visible(role(:button, "Add a stop"))

    tab.click("Mark Bench as gone")
    expect tab.is_visible(
      "1 formula will be withdrawn from seekers now, and you'll be offered repairs."
    )
    tab.click("Yes, it's gone")
    expect tab.is_visible("1 formula is withdrawn until you publish a repair.")
    expect tab.is_disabled("Publish repair")
    expect trail.setter.open_tab("/set").is_visible("1 formula to repair")

    tab.click("Use A × 218 + 1011")
    tab.click("Publish repair")
    expect tab.texts(css("dialog .formula")) == ["A × 218 + 1011"]
    expect tab.count(css(".still-waiting")) == 0
    tab.click("Publish now")
    expect tab.is_visible("Seekers have the latest version.")
    expect trail.live_formulas() == ["A × 218 + 1011", harbor_to_beacon]
  })
}

test "the dialog names the stops that will still be waiting" with test_tabs {
  play(() => {
    trail = published_example(joined("ann"))
    bo = trail.seeker("bo", 1).open_tab("/trails/{trail.id}")
    cy = trail.seeker("cy", 2).open_tab("/trails/{trail.id}")
    for plaque_id in ["Fog bell", "Lifeboat bench", "Sundial"] { trail.lose(plaque_id) }
    trail.set_formula("ropewalk", without_sundial)
    tab = trail.setter.open_tab("/set/{trail.id}")
    tab.click("Publish repair")
    expect tab.texts(css("dialog .formula")) == [without_sundial]
    expect tab.texts(css(".still-waiting li")) == ["Sailors' Chapel", "Customs House"]
    tab.type("Message to seekers", "The sundial has gone.")
    tab.click("Publish now")
    expect tab.is_visible("2 formulas are withdrawn until you publish a repair.")
    expect tab.texts(css(".leg.broken > .formula")) == [to_chapel, "F × 200 + G × H × 3 + A + 626"]
    expect tab.is_disabled("Publish repair") and not tab.is_visible("Discard changes")

    wait(5s)
    expect cy.texts(css(".formula")) == [without_sundial]
      and cy.is_visible("“The sundial has gone.”")
    expect bo.has_text(css(".way-on"), "is repairing this formula")
  })
}

test "the page points to the stop that holds up publishing, and not to one that can wait"
    with test_tabs {
  play(() => {
    trail = published_example(joined("ann"))
    trail.lose("Sundial")
    trail.set_first_answer("Flood marker", 1954)
    tab = trail.setter.open_tab("/set/{trail.id}")
    expect tab.is_disabled("Publish repair")
    tab.click("Stop 5, The Beacon, needs a formula that works.")
    expect tab.is_focused(css("#to-stop-5"))
  })
}

test "the page says why a trail with one stop can't be published" with test_tabs {
  play(() => {
    ann = joined("ann")
    id = ann.send(Server.setting.create(harbor_cover))
    _ = ann.send(Server.stops.add(id, place("Old Quay", "409 375")))
    tab = ann.open_tab("/set/{id}")
    expect tab.texts(css(".publish-bar p")) == ["A trail needs at least two stops."]
    expect tab.is_disabled("Publish") and tab.count(css(".publish-bar .link")) == 0
  })
}

test "a plaque that was marked by mistake comes back with its formulas" with test_tabs {
  play(() => {
    Harbor { trail, bell, .. } = published_harbor(joined("ann"))
    trail.lose(bell)
    tab = trail.setter.open_tab("/set/{trail.id}")
    expect tab.is_visible("2 formulas are withdrawn until you publish a repair.")
    tab.click("Fog bell is back")
    tab.click("Publish repair")
    tab.click("Publish now")
    expect trail.live_formulas() == [harbor_to_chapel, harbor_to_beacon]
  })
}

test "changes that haven't been published can be discarded" with test_tabs {
  play(() => {
    Harbor { trail, chapel, .. } = published_harbor(joined("ann"))
    trail.set_formula(chapel, "A * 218 + 1011")
    tab = trail.setter.open_tab("/set/{trail.id}")
    expect tab.is_visible("Seekers can't see your latest changes yet.")
    tab.click("Discard changes")
    tab.click("Discard")
    expect tab.texts(css(".formula")) == [harbor_to_chapel, harbor_to_beacon]
  })
}

test "a withdrawn formula outlasts a discard, even if a repair had taken its place" with test_tabs {
  play(() => {
    Harbor { trail, bell, .. } = published_harbor(joined("ann"))
    trail.lose(bell)
    tab = trail.setter.open_tab("/set/{trail.id}")
    tab.click("Use B × 34364 + 9")
    tab.click("Discard changes")
    tab.click("Discard")
    expect tab.texts(css(".leg > .formula")) == [harbor_to_chapel, harbor_to_beacon]
    expect trail.live_formulas() == ["", ""] and not tab.is_visible("Discard changes")

    tab.click("Fog bell is back")
    trail.publish()
    expect trail.live_formulas() == [harbor_to_chapel, harbor_to_beacon]
  })
}

test "a setter closes a trail, and reopens it" with test_tabs {
  play(() => {
    trail = published_harbor(joined("ann")).trail
    (tab, other) = (trail.setter.open_tab("/set/{trail.id}"), joined("bo").open_tab("/"))
    tab.click("Cover")
    tab.click("Close trail")
    trail.publish()  // Publishing doesn't reopen it.
    other.visit("/trails/{trail.id}")
    expect other.is_visible("This trail is closed to new seekers.")
    tab.click("Reopen trail")
    other.reload()
    expect other.is_visible("Start walking")
  })
}

test "the notice of a broken formula leads to it from any tab" with test_tabs {
  play(() => {
    Harbor { trail, tablet, .. } = published_harbor(joined("ann"))
    trail.lose(tablet)
    tab = trail.setter.open_tab("/set/{trail.id}?tab=seekers")
    tab.click("Stop 3, The Beacon, needs a formula that works.")
    expect tab.is_focused(css("#to-stop-3"))
  })
}
