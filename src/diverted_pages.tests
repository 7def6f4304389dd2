// What the pages show of a trail that's diverted.
import test_tabs { css }
import server/scenarios { wait }
import ./diversions { Walkers, customs_by_market, publish_market, to_market, underway }
import ./main { play }
import ./notebook

with scenarios, test_tabs

const changed = "The route has changed, so your next stop is a different one. You keep all of your stops and notes."

const go_back =
  "You need to go back for a clue, at a stop that wasn't on the route when you passed."

// ## Seekers

test "open pages show a closing at once, and only those who had reached the stop see it" {
  play(() => {
    Walkers { trail, bo, cy, .. } = underway()
    cy.send(Server.notebook.write(trail.id, "C", 1921))
    (before, at) = (bo.open_tab("/trails/{trail.id}"), cy.open_tab("/trails/{trail.id}"))
    trail.close("chapel")
    wait(15s)
    expect at.is_visible("Stop 2 of 5") and at.count(css(".route-notice")) == 0
    expect at.texts(css(".closed h2")) == ["Sailors' Chapel"]
      and at.texts(css(".stop-mark")) == ["Closed"]
    expect at.texts(css(".legs li")) == ["1 to 2: 400 m northeast", "Stop 2: Closed"]
    expect at.value("Your number for C") == "1921" and at.count(css(".formula")) == 0

    expect before.is_visible("Stop 1 of 4") and before.texts(css(".route-notice")) == [changed]
    expect before.has_text(css(".way-on"), "ann is repairing this formula")
    before.type("Your result", "412377")
    before.click("Unlock")
    expect before.is_visible("That isn't it. You have 4 tries left before a short pause.")
    before.type("Your result", "410381")
    before.click("Unlock")
    expect before.is_visible("Stop 2 of 4") and before.count(css(".route-notice")) == 0
    expect before.texts(css(".stop h2")) == ["The Ropewalk", "Old Quay"]
    expect not before.screen().contains("Chapel")

    expect bo.open_tab("/").texts(css(".standing")) == ["At stop 2 of 4"]
    expect cy.open_tab("/").texts(css(".standing")) == ["At stop 2 of 5"]
    expect trail.setter.open_tab("/").texts(css(".standing .badge")) == ["4 stops", "1 finished"]
  })
}

test "a number from a page that hasn't caught up isn't tried" {
  play(() => {
    Walkers { trail, bo, .. } = underway()
    for _ in 0..4 { _ = trail.try_number(bo, "1") }
    tab = bo.open_tab("/trails/{trail.id}")
    tab.type("Your result", "412377")
    tab.set_network(:offline)
    tab.click("Unlock")
    trail.close("chapel")
    tab.set_network(:ok)
    wait(20s)
    expect tab.is_visible("The route has changed, so that number wasn't tried.")
    expect trail.try_number(bo, "410381") == :unlocked
  })
}

test "a seeker who is sent back has her stops numbered and mapped as she reached them" {
  play(() => {
    Walkers { trail, di, ed, .. } = underway()
    _ = publish_market(trail)
    trail.set_formula("customs", customs_by_market)
    trail.publish()
    tab = di.open_tab("/trails/{trail.id}")
    expect tab.is_visible("Stop 3 of 5") and tab.texts(css(".route-notice")) == [changed, go_back]
    expect tab.texts(css(".formula")) == [to_market] and not tab.screen().contains("Fish")

    tab.type("Your result", "411376")
    tab.click("Unlock")
    expect tab.is_visible("Stop 4 of 6") and tab.count(css(".route-notice")) == 0
    expect tab.texts(css(".formula")) == [customs_by_market]
    expect tab.texts(css(".stop h2"))
      == ["Fish Market", "The Ropewalk", "Sailors' Chapel", "Old Quay"]
    expect tab.texts(css(".waymark")) == ["4", "3", "2", "1"]
    expect tab.texts(css(".legs li"))[2] == "3 to 4: 500 m south"

    expect ed.open_tab("/").texts(css(".standing")) == ["Finished"]
    expect ed.open_tab("/trails/{trail.id}").is_visible("Stop 5 of 5")
  })
}
