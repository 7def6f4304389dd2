import test_tabs { css }
import server/scenarios { TestClient, anonymous, becomes_true, wait }
import ./account { joined }
import ./fixtures/example_trail { published_example }
import ./fixtures/harbor { Harbor, drafted_harbor, published_harbor }
import ./main { play }
import ./publishing

with scenarios

test "only the next stop's own number unlocks it" {
  play(() => {
    trail = published_harbor(joined("ann")).trail
    bo = trail.seeker("bo")
    expect trail.ahead_of(bo) == "A × 218 + B × 84 + 3"
    expect trail.try_number(bo, "409375") == :wrong(4)
    expect trail.try_number(bo, "415381") == :wrong(3)
    expect bo.send(Server.seeking.try_number(trail.id, 2, "415381")) fails e
      and e.message == "You're no longer at that stop."
    expect trail.route_of(bo).stops.map(stop => stop.name) == ["Old Quay"]

    expect trail.try_number(bo, "412 377") == :unlocked
    expect trail.try_number(bo, "412 377") == :wrong(4)
    expect trail.try_number(bo, "415381") == :unlocked
    expect trail.ahead_of(bo) == "finished"
    expect trail.try_number(bo, "415381") fails e
      and e.message == "You've already finished this trail."
  })
}

test "after five misses even the right number has to wait five minutes, and starting again is no way round" {
  play(() => {
    trail = published_harbor(joined("ann")).trail
    bo = trail.seeker("bo")
    for left in reverse 0..5 { expect trail.try_number(bo, "1") == :wrong(left) }
    bo.send(Server.seeking.start(trail.id))
    expect trail.try_number(bo, "412377") == :paused(5)
    wait(290s)
    expect trail.try_number(bo, "412377") == :paused(1)
    wait(10s)
    expect trail.try_number(bo, "1") == :wrong(4)
    expect trail.try_number(bo, "412377") == :unlocked
  })
}

test "a repair leaves every seeker where they were" {
  play(() => {
    Harbor { trail, chapel, beacon, bell, .. } = published_harbor(joined("ann"))
    seekers = [trail.seeker("bo", 1), trail.seeker("cy", 2), trail.seeker("di", 3)]
    trail.lose(bell)
    trail.set_formula(chapel, "B * 34364 + 9")
    trail.set_formula(beacon, "C * 216 + 445")
    expect seekers.map(it => trail.ahead_of(it))
      == ["awaiting repair", "awaiting repair", "finished"]
    trail.publish()
    expect seekers.map(it => trail.ahead_of(it)) == ["B × 34364 + 9", "C × 216 + 445", "finished"]
    expect seekers.map(it => trail.route_of(it).stops.size) == [1, 2, 3]
  })
}

test "a seeker is told of a repair when they come to its formula, and not before" {
  play(() => {
    Harbor { trail, beacon, tablet, .. } = published_harbor(joined("ann"))
    bo = trail.seeker("bo")
    trail.lose(tablet)
    trail.set_formula(beacon, "A * 220 + 241")
    trail.publish("Sorry!")
    expect trail.route_of(bo).ahead is :puzzle(first) and first.repair is none
    wait(1m)
    _ = trail.try_number(bo, "412377")
    expect trail.route_of(bo).ahead is :puzzle(second) and second.repair?.message == "Sorry!"
  })
}

test "a seeker who read a plaque before it went can still use their number" {
  play(() => {
    Harbor { trail, bell, .. } = published_harbor(joined("ann"))
    bo = trail.seeker("bo")
    trail.lose(bell)
    expect trail.try_number(bo, "412377") == :unlocked
  })
}

test "only an open trail can be started, but closing it stops nobody who has" {
  play(() => {
    (trail, cy) = (drafted_harbor(joined("ann")).trail, joined("cy"))
    starting = Server.seeking.start(trail.id)
    expect cy.send(starting) fails e and e.kind is :not_found
    trail.publish()
    expect anonymous().send(starting) fails e and e.kind is :signed_out
    expect cy.send(Server.seeking.try_number(trail.id, 1, "412377")) fails e
      and e.message == "You haven't started that trail."

    bo = trail.seeker("bo")
    trail.setter.send(Server.publishing.set_open(trail.id, false))
    expect cy.send(starting) fails e and e.message == "This trail is closed to new seekers."
    expect cy.send(Server.listing.open_trails("", none)).trails.is_empty()
    expect trail.try_number(bo, "412377") == :unlocked
  })
}

// ## Through the page

test "a seeker walks a trail from its cover to its end" with test_tabs {
  play(() => {
    _ = published_harbor(joined("ann"))
    tab = joined("bo").open_tab("/")
    tab.click("Harbor Lights")
    expect not tab.has_text(css("body"), "Old Quay")
    tab.click("Start walking")
    expect tab.is_visible("Stop 1 of 3") and tab.texts(css(".stop h2")) == ["Old Quay"]
    expect tab.texts(css(".question")) == ["Year cast", "Crew saved"]
    expect tab.texts(css(".formula")) == ["A × 218 + B × 84 + 3"]

    for (typed, reply) in [
      ("north", "Enter a grid number of up to six digits."),
      ("412376", "That isn't it. You have 4 tries left before a short pause."),
      ("412,377", "That's it! Stop 2 is unlocked."),
    ] {
      tab.type("Your result", typed)
      tab.click("Unlock")
      expect tab.is_visible(reply)
    }

    expect tab.texts(css(".grid-number")) == ["Grid 412 377", "Grid 409 375"]
    expect tab.texts(css(".waymark")) == ["2", "1"] and tab.value("Your result") == ""
    expect tab.texts(css(".pin")) == ["1", "2"]
    expect tab.texts(css(".legs li")) == ["1 to 2: 400 m northeast"]
    expect tab.texts(css(".bearing")) == ["From Old Quay, it's 400 m northeast."]
    wait(12m)
    tab.type("Your result", "415381")
    tab.click("Unlock")
    expect tab.is_visible("You unlocked all 3 stops in 12 min. Here's where it ends.")
  })
}

test "an open page shows a repair once it's published, and a later seeker isn't told of it"
    with test_tabs {
  play(() => {
    Harbor { trail, chapel, bench, .. } = published_harbor(joined("ann"))
    tab = trail.seeker("bo").open_tab("/trails/{trail.id}")
    trail.lose(bench)
    trail.set_formula(chapel, "A * 218 + 1011")
    wait(15s)
    expect tab.has_text(css(".way-on"), "ann is repairing this formula")
      and tab.count(css(".formula")) == 0
    expect tab.texts(css(".plaque.gone h3")) == ["Bench"]

    trail.publish("The bench was washed away.")
    expect becomes_true(15s, () => tab.texts(css(".formula")) == ["A × 218 + 1011"])
    expect tab.is_visible("“The bench was washed away.”") and tab.count(css(".repair-notice")) == 1
    expect trail.seeker("cy").open_tab("/trails/{trail.id}").count(css(".repair-notice")) == 0
  })
}

test "a repair's age keeps up with the clock, and its date only shows once it's pointed at"
    with test_tabs {
  play(() => {
    trail = published_example(joined("ann"))
    bo = trail.seeker("bo")
    trail.set_formula("chapel", "A × 218 + 1011")
    trail.publish()
    tab = bo.open_tab("/trails/{trail.id}")
    expect tab.attribute(css("time"), "title") is none and tab.texts(css("time")) == ["now"]
    wait(190s)
    expect tab.texts(css("time")) == ["3 minutes ago"]
    tab.hover(css("time"))
    expect tab.attribute(css("time"), "title")?.starts_with("Mar 1, 2027, 9:00") == true
  })
}
