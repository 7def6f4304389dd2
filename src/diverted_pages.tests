// What the pages show of a trail that's diverted.
import test_tabs { css }
import server/scenarios { wait }
import ./account { joined }
import ./example
import ./fixtures/example_trail {
  Walkers, add_market, customs_by_market, past_chapel, publish_market, published_example, to_chapel,
  to_market, underway,
}
import ./formulas
import ./main { play }

with scenarios, test_tabs

const changed = "The route has changed, so your next stop is a different one. You keep all of your stops and notes."

const go_back =
  "You need to go back for a clue, at a stop that wasn't on the route when you passed."

// ## Seekers

test "open pages show a closing at once, and only those who had reached the stop see it" {
  play(() => {
    Walkers { trail, bo, cy, .. } = underway()
    trail.save_note(cy, "C", 1921)
    (before, at) = (bo.open_tab("/trails/{trail.id}"), cy.open_tab("/trails/{trail.id}"))
    trail.close("chapel")
    wait(15s)
    expect at.is_visible("Stop 2 of 5") and at.count(css(".route-notice")) == 0
    expect at.texts(css(".closed h2")) == ["Sailors' Chapel"]
      and at.texts(css(".stop-mark")) == ["Closed"]
    expect at.texts(css(".legs li")) == ["1 to 2: 400 m northeast", "Stop 2: Closed"]
    expect at.value("Your number for C") == "1921" and at.count(css(".formula")) == 0

    expect before.is_visible("Stop 1 of 4") and before.texts(css(".route-notice")) == [changed]
    expect before.has_text(css(".way-on"), "ann is repairing this formula")
    before.type("Your result", "412377")
    before.click("Unlock")
    expect before.is_visible("That isn't it. You have 4 tries left before a short pause.")
    before.type("Your result", "410381")
    before.click("Unlock")
    expect before.is_visible("Stop 2 of 4") and before.count(css(".route-notice")) == 0
    expect before.texts(css(".stop h2")) == ["The Ropewalk", "Old Quay"]
    expect not before.screen().contains("Chapel")

    expect bo.open_tab("/").texts(css(".standing")) == ["At stop 2 of 4"]
    expect cy.open_tab("/").texts(css(".standing")) == ["At stop 2 of 5"]
    expect trail.setter.open_tab("/").texts(css(".standing .badge")) == ["4 stops", "1 finished"]
  })
}

test "a number from a page that hasn't caught up isn't tried" {
  play(() => {
    Walkers { trail, bo, .. } = underway()
    for _ in 0..4 { _ = trail.try_number(bo, "1") }
    tab = bo.open_tab("/trails/{trail.id}")
    tab.type("Your result", "412377")
    tab.set_network(:offline)
    tab.click("Unlock")
    trail.close("chapel")
    tab.set_network(:ok)
    wait(20s)
    expect tab.is_visible("The route has changed, so that number wasn't tried.")
    expect trail.try_number(bo, "410381") == :unlocked
  })
}

test "a seeker who is sent back has her stops numbered and mapped as she reached them" {
  play(() => {
    Walkers { trail, di, ed, .. } = underway()
    _ = publish_market(trail)
    trail.set_formula("customs", customs_by_market)
    trail.publish()
    tab = di.open_tab("/trails/{trail.id}")
    expect tab.is_visible("Stop 3 of 5") and tab.texts(css(".route-notice")) == [changed, go_back]
    expect tab.texts(css(".formula")) == [to_market] and not tab.screen().contains("Fish")

    tab.type("Your result", "411376")
    tab.click("Unlock")
    expect tab.is_visible("Stop 4 of 6") and tab.count(css(".route-notice")) == 0
    expect tab.texts(css(".formula")) == [customs_by_market]
    expect tab.texts(css(".stop h2"))
      == ["Fish Market", "The Ropewalk", "Sailors' Chapel", "Old Quay"]
    expect tab.texts(css(".waymark")) == ["4", "3", "2", "1"]
    expect tab.texts(css(".legs li"))[2] == "3 to 4: 500 m south"

    expect ed.open_tab("/").texts(css(".standing")) == ["Finished"]
    expect ed.open_tab("/trails/{trail.id}").is_visible("Stop 5 of 5")
  })
}

// ## The setter

test "she closes a stop, repairs the way round it, and reopens it" {
  play(() => {
    Walkers { trail, bo, .. } = underway()
    tab = trail.setter.open_tab("/set/{trail.id}")
    expect not tab.is_visible("Close Old Quay") and not tab.is_visible("Close The Beacon")
    tab.click("Close Sailors' Chapel")
    expect tab.is_visible(
      "Seekers will go round it at once. 1 formula will be withdrawn, and you'll be offered repairs."
    )
    expect trail.ahead_of(bo) == to_chapel
    tab.click("Close stop")
    expect tab.texts(css(".closed h2")) == ["Sailors' Chapel"]
      and tab.texts(css(".closed .pin")) == ["2"]
    expect tab.texts(css(".legs li")) == [
      "1 to 3: 600 m north",
      "3 to 4: 400 m northeast",
      "4 to 5: 500 m southeast",
      "Stop 2: Closed",
    ]
    expect tab.texts(css(".leg-title")) == ["To stop 3", "To stop 4", "To stop 5"]
    expect tab.is_visible("Clue C is at Sailors' Chapel, which is closed.")
    expect tab.is_visible("1 formula is withdrawn until you publish a repair.")

    tab.click("Use {past_chapel}")
    tab.click("Publish repair")
    expect tab.count(css(".still-waiting")) == 0
    tab.click("Publish now")
    expect tab.is_visible("Seekers have the latest version.") and trail.ahead_of(bo) == past_chapel

    tab.click("Reopen Sailors' Chapel")
    expect tab.texts(css(".stop-mark")) == ["Reopens when you publish"]
    expect tab.texts(css(".unpublished .pin")) == ["2"] and trail.ahead_of(bo) == past_chapel
    tab.click("Publish")
    expect tab.texts(css(".route-changes li")) == ["Reopens Sailors' Chapel"]
    tab.click("Publish now")
    expect tab.count(css(".stop-mark")) == 0 and trail.ahead_of(bo) == to_chapel
  })
}

test "before a loss or a closing, she's told how many formulas seekers still have that use it" {
  play(() => {
    Walkers { trail, .. } = underway()
    tab = trail.setter.open_tab("/set/{trail.id}")
    tab.click("Mark Fog bell as gone")
    expect tab.is_visible(
      "2 formulas will be withdrawn from seekers now, and you'll be offered repairs."
    )
    tab.click("Yes, it's gone")
    tab.click("Mark Lifeboat bench as gone")
    expect tab.is_visible("No published formula uses it. Seekers will see that it's gone.")
    tab.click("Yes, it's gone")
    tab.click("Close The Ropewalk")
    expect tab.is_visible("Seekers will go round it at once. No published formula uses its clues.")

    unpublished = trail.setter.open_tab("/set/{trail.setter.send(Server.example.copy_to_draft())}")
    unpublished.click("Mark Fog bell as gone")
    expect unpublished.is_visible("You'll be offered a new formula for each one that uses it.")
  })
}

test "she adds a stop to a published trail, moves it and removes it" {
  play(() => {
    trail = published_example(joined("ann"))
    tab = trail.setter.open_tab("/set/{trail.id}")
    expect not tab.is_visible("Add a stop before Old Quay") and not tab.is_visible("Order of stops")
    tab.click("Add a stop before Sailors' Chapel")
    tab.type("Name", "Fish Market")
    tab.type("Grid number", "411 376")
    tab.click("Add stop")
    expect tab.texts(css(".stop h2"))[..3] == ["Old Quay", "Fish Market", "Sailors' Chapel"]
    expect tab.texts(css(".stop-mark")) == ["Not published yet"]
    expect tab.texts(css(".unpublished .pin")) == ["2"]
    expect tab.is_disabled("Publish")
      and tab.is_visible("Stop 2, Fish Market, needs a formula that works.")
    expect not tab.is_visible("Close Fish Market") and not tab.is_visible("Remove Sailors' Chapel")

    tab.focus("Move Fish Market")
    for key in ["space", "down", "space"] { tab.press(key) }
    expect tab.texts(css(".stop h2"))[..3] == ["Old Quay", "Sailors' Chapel", "Fish Market"]
    tab.focus("Move The Ropewalk")
    for key in ["space", "down", "space"] { tab.press(key) }
    expect tab.is_visible("That stop has been published, so it can't be moved or removed.")

    tab.click("Remove Fish Market")
    tab.click("Remove")
    expect tab.is_visible("Seekers have the latest version.")
  })
}

test "the dialog names a new stop, and counts the unfinished seekers who would have to go back" {
  play(() => {
    Walkers { trail, .. } = underway()
    market = add_market(trail)
    trail.set_formula(market, to_market)
    tab = trail.setter.open_tab("/set/{trail.id}")
    tab.click("Publish")
    expect tab.texts(css(".route-changes li")) == ["Adds Fish Market"]
    expect tab.is_visible("0 seekers would have to go back for a missed stop, now or later.")
    tab.click("Publish now")

    trail.set_formula("customs", customs_by_market)
    tab.reload()
    tab.click("Publish")
    expect tab.count(css(".route-changes")) == 0
    expect tab.is_visible("2 seekers would have to go back for a missed stop, now or later.")
  })
}

test "the dialog says which stop needs a formula, if a seeker would be left waiting for it" {
  play(() => {
    Walkers { trail, .. } = underway()
    _ = publish_market(trail)
    trail.lose("Fog bell")
    trail.set_formula("ropewalk", "L × 215 + 1451")
    tab = trail.setter.open_tab("/set/{trail.id}")
    tab.click("Publish repair")
    tab.click("Publish now")
    expect tab.has_text(css("dialog"), "Stop 2, Fish Market, needs a formula that works")
  })
}

test "a proposal says if it would send anyone back for a missed stop" {
  play(() => {
    Walkers { trail, cy, .. } = underway()
    _ = publish_market(trail)
    trail.close("chapel")
    expect cy.send(Server.formulas.suggest(trail.id, "ropewalk")) fails e and e.kind is :not_found

    // Cy missed the market and has the Ropewalk ahead of her. Di and Ed are past it.
    proposals = trail.setter.send(Server.formulas.suggest(trail.id, "ropewalk"))
    expect proposals.all(it => it.sent_back == Int(it.text.contains("L")))
    tab = trail.setter.open_tab("/set/{trail.id}")
    expect tab.texts(css(".suggestions .badge.danger"))[0]
      == "Sends 1 seeker back for a missed stop"
    expect not tab.is_visible("No going back")

    trail.lose(trail.workbench().course.stops[1].plaques[0].id)
    expect trail.setter.send(Server.formulas.suggest(trail.id, "ropewalk")).map(it => it.sent_back)
      == [0, 0, 0]
  })
}

test "her list has each seeker's latest and next stop, and who is going back or waiting" {
  play(() => {
    Walkers { trail, di, .. } = underway()
    _ = publish_market(trail)
    trail.set_formula("customs", customs_by_market)
    trail.publish()
    trail.lose("Sundial")
    tab = trail.setter.open_tab("/set/{trail.id}?tab=seekers")
    expect tab.texts(css("tbody tr")) == [
      "ed 5 The Beacon Finished now",
      "di 3 The Ropewalk Fish Market Going back now",
      "cy 2 Sailors' Chapel The Ropewalk Awaiting repair now",
      "bo 1 Old Quay Fish Market Walking now",
    ]

    trail.lose("Fog bell")
    tab.reload()
    expect tab.texts(css("tbody tr"))[1] == "di 3 The Ropewalk Fish Market Waiting to go back now"
    _ = trail.try_number(di, "411376")
    tab.reload()
    expect tab.texts(css("tbody tr"))[0] == "di 4 Fish Market Customs House Walking now"
  })
}
