import test_tabs { css }
import server/scenarios { kill, start }
import ../share/formula { Number }
import ./account { joined }
import ./fixtures/example_trail { published_example }
import ./fixtures/harbor { Harbor, drafted_harbor }
import ./fixtures/test_trail { TestTrail, plaque_of }
import ./main { play }
import ./plaques

with scenarios

test "the server refuses a formula that's unreadable, inexact or uses a later clue" {
  play(() => {
    Harbor { trail, quay, chapel, .. } = drafted_harbor(joined("ann"))
    expect trail.set_formula(chapel, "A * 219 - 876") fails e
      and e.message == "A formula can only add and multiply."
    expect trail.set_formula(chapel, "A * 218 + 1010") fails e
      and e.message == "That comes to 412376, which is 1 short of 412 377."
    expect trail.set_formula(chapel, "C * 214 + 1283") fails e
      and e.message.starts_with("Clue C isn't at an earlier stop")
    expect trail.set_formula(quay, "A * 216 + 1783") fails e
      and e.message.starts_with("Clue A isn't at an earlier stop")
    expect formula_text(trail.workbench().course, chapel) == "A × 218 + B × 84 + 3"
  })
}

test "a formula as long and deep as they come is still there after a restart" {
  play(() => {
    Harbor { trail, chapel, .. } = drafted_harbor(joined("ann"))
    longest: Text = "A × 218{" × 1".repeat(25)} + 1011"
    trail.set_formula(chapel, longest)
    kill()
    start([])
    expect formula_text(trail.workbench().course, chapel) == longest
  })
}

test "a lost answer isn't written into its repair, though its plaque has been removed" {
  play(() => {
    Harbor { trail, quay, chapel, .. } = drafted_harbor(joined("ann"))
    post = plaque_of("Post", [("Height", 1011)])
    post_id = trail.setter.send(Server.plaques.add(trail.id, quay, post))
    trail.set_formula(chapel, "A * 218 + E")
    trail.publish()
    trail.lose(post_id)
    trail.remove(post_id)
    suggestions = trail.setter.send(Server.formulas.suggest(trail.id, chapel))
    expect suggestions.size == 3 and suggestions.all(it => not it.text.contains("1011"))
  })
}

const shows_b = "That has 12 written in it, which gives away the answer to clue B."
const needs_no_plaque = "That gives the grid number with every clue as 0, so it needs no plaque."

test "a formula with a lost answer in it is refused, even once its plaque is removed" {
  play(() => {
    trail = published_example(joined("ann"))
    trail.lose("Lifeboat bench")
    expect trail.set_formula("chapel", "A × 218 + 12 × 84 + 3") fails e and e.message == shows_b
    trail.remove("Lifeboat bench")
    expect trail.set_formula("chapel", "A × 218 + 12 × 84 + 3") fails e and e.message == shows_b
    trail.set_formula("chapel", "A × 218 + 1011")
    expect formula_text(trail.workbench().course, "chapel") == "A × 218 + 1011"
  })
}

test "so is one that needs no plaque, or shows an answer that's still there" {
  play(() => {
    trail = published_example(joined("ann"))
    expect trail.set_formula("chapel", "A × 0 + 412376 + 1") fails e
      and e.message == needs_no_plaque
    expect trail.set_formula("chapel", "1887 × 218 + B × 84 + 3") fails e
      and e.message == "That has 1887 written in it, which gives away the answer to clue A."
    expect trail.set_formula("chapel", "A × 218 + 1003 + 8") fails e
      and e.message == "That has 8 written in it, which gives away the answer to clue K."
    trail.set_formula("chapel", "412000 + B × 31 + 5")
    expect formula_text(trail.workbench().course, "chapel") == "412000 + B × 31 + 5"
  })
}

test "a saved formula stays valid when a later answer matches a number in it" with test_tabs {
  play(() => {
    trail = published_example(joined("ann"))
    formulas_before = trail.workbench().course.formulas
    _ = trail.setter.send(Server.plaques.add(trail.id, "customs", plaque_of("Door", [
      ("Bolts", 3),
    ])))
    tab = trail.setter.open_tab("/set/{trail.id}")
    expect tab.count(css(".outcome.success")) == 4
    tab.click("Publish")
    tab.click("Publish now")
    expect tab.is_visible("Seekers have the latest version.")
    expect trail.workbench().published?.formulas == formulas_before
  })
}

test "a formula is checked as it's typed" with test_tabs {
  play(() => {
    trail = drafted_harbor(joined("ann")).trail
    tab = trail.setter.open_tab("/set/{trail.id}")
    tab.click("Write the formula for Sailors' Chapel")
    expect tab.texts(css(".usable-clues .badge")) == ["A = 1887", "B = 12"]
    tab.type("Formula", "(a + b) * 217")
    expect tab.texts(css("dialog .outcome"))
      == ["That comes to 412083, which is 294 short of 412 377."]
    tab.type("Formula", "(a + b) * 217 + 294")
    tab.click("Save formula")
    expect tab.texts(css(".formula")) == ["(A + B) × 217 + 294", "A × 200 + C × 19 + D × 43 + 20"]
    expect tab.texts(css(".outcome"))
      == ["(1887 + 12) × 217 + 294 = 412377", "1887 × 200 + 1921 × 19 + 34 × 43 + 20 = 415381"]
  })
}

test "she's told as she types that a formula gives something away" with test_tabs {
  play(() => {
    trail = published_example(joined("ann"))
    trail.lose("Lifeboat bench")
    trail.remove("Lifeboat bench")
    tab = trail.setter.open_tab("/set/{trail.id}")
    tab.click("Write the formula for Sailors' Chapel")
    tab.type("Formula", "A * 218 + 12 * 84 + 3")
    expect tab.texts(css("dialog .outcome")) == [shows_b]
    tab.type("Formula", "A * 0 + 412376 + 1")
    expect tab.texts(css("dialog .outcome")) == [needs_no_plaque]
    tab.type("Formula", "A * 218 + 1011")
    expect tab.texts(css("dialog .outcome")) == ["1887 × 218 + 1011 = 412377"]
  })
}

test "a broken formula gets proposals, which say whether seekers would have to go back"
    with test_tabs {
  play(() => {
    Harbor { trail, bell, bench, .. } = drafted_harbor(joined("ann"))
    trail.lose(bell)
    tab = trail.setter.open_tab("/set/{trail.id}")
    expect tab.texts(css("#to-stop-3 .outcome")) == ["Clue A was on “Fog bell”, which is gone."]
    expect tab.texts(css("#to-stop-3 .badge")) == [
      "Keeps part of your formula",
      "Needs a clue from back at Old Quay",
      "No going back",
      "No going back",
    ]
    tab.click("Use C × 19 + D × 43 + B × 31451 + 8")
    expect tab.texts(css("#to-stop-3 .outcome"))
      == ["1921 × 19 + 34 × 43 + 12 × 31451 + 8 = 415381"]

    trail.lose(bench)
    tab.reload()
    expect tab.has_text(css("#to-stop-2"), "Add a plaque at an earlier one.")
  })
}

fn saved_as(trail: TestTrail, stop_id: Str, typed: Text) -> Text {
  trail.set_formula(stop_id, typed)
  formula_text(trail.workbench().course, stop_id)
}

test "an x between a clue and a number or a bracket is a times sign, with no space before it" {
  play(() => {
    trail = published_example(joined("ann"))
    for typed in ["Ax218+1011", "ax218+1011", "AX218+1011", "Ax 218+1011"] {
      expect saved_as(trail, "chapel", typed) == "A × 218 + 1011"
    }

    expect saved_as(trail, "chapel", "Ax(200+18)+1011") == "A × (200 + 18) + 1011"
    expect saved_as(trail, "chapel", "Ax218+Bx84+3") == "A × 218 + B × 84 + 3"
    expect trail.set_formula("chapel", "A218+1011") fails e
      and e.message == "Put + or × between one part and the next."
    expect trail.set_formula("chapel", "AxB+389733") fails e and e.message == "There's no clue AXB."
  })
}

test "a clue whose letters end in X can be multiplied either way" {
  play(() => {
    trail = published_example(joined("ann"))

    // The example has 11 clues, and AX is the 50th.
    for i in 0..10 {
      clues: List<(Text, Number)> = [
        ("One", 5000),
        ("Two", 5000),
        ("Three", if i == 9 { 1900 } else { 5000 }),
        ("Four", 5000),
      ]
      stop_id = if i < 6 { "chapel" } else { "ropewalk" }
      _ = trail.setter.send(Server.plaques.add(trail.id, stop_id, plaque_of("Sign {i}", clues)))
    }

    expect saved_as(trail, "customs", each("AX × 218 + 183", "AXx218+183")) == "AX × 218 + 183"
  })
}
