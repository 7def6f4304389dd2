import test_tabs { css }
import server/scenarios
import ../share/formula { Number }
import ./account { joined }
import ./fixtures/harbor { Harbor, drafted_harbor }
import ./fixtures/test_trail { TestTrail, plaque_of }
import ./main { play }

with scenarios

fn letters_in(trail: TestTrail) -> List<Text> {
  trail.workbench().course.plaques().flat_map(plaque => plaque.clues.map(clue => clue.letter))
}

test "a clue keeps its letter, and no letter is taken over or used again" {
  play(() => {
    Harbor { trail, chapel, tablet, .. } = drafted_harbor(joined("ann"))
    was = PlaqueDetails(find(trail.workbench().course, tablet))
    rows = ["D", "A"].map(id => ClueDetails { id, question: "How many?", answer: 5 })
    _ = trail.setter.send(Server.plaques.change(trail.id, tablet, Edit.of(was, PlaqueDetails {
      ..was,
      clues: rows,
    })))

    expect letters_in(trail) == ["A", "B", "D", "E"]

    trail.setter.send(
      Server.plaques.remove(trail.id, Seen.of(find(trail.workbench().course, tablet)))
    )
    _ = trail.setter.send(Server.plaques.add(trail.id, chapel, plaque_of("Gate", [("Bars", 7)])))
    expect letters_in(trail) == ["A", "B", "F"]
  })
}

test "a plaque has 1 to 4 clues, and a stop has up to 8 plaques" {
  play(() => {
    Harbor { trail, beacon, .. } = drafted_harbor(joined("ann"))
    for count in [0, 5] {
      details = plaque_of("Gate", List.filled_by(count, i => (Text("Question {i}"), Number(7))))
      expect trail.setter.send(Server.plaques.add(trail.id, beacon, details)) fails e
        and e.message == "Give a plaque from 1 to 4 clues."
    }

    adding = Server.plaques.add(trail.id, beacon, plaque_of("Gate", [("Bars", 7)]))
    for _ in 0..8 { _ = trail.setter.send(adding) }
    expect trail.setter.send(adding) fails e and e.message == "A stop can have up to 8 plaques."
  })
}

test "a setter adds a plaque with two clues, edits it and removes it" with test_tabs {
  play(() => {
    trail = drafted_harbor(joined("ann")).trail
    tab = trail.setter.open_tab("/set/{trail.id}")
    tab.click("Add a plaque at The Beacon")
    tab.type("Plaque", "Gate")
    tab.type("Question 1", "Bars")
    tab.type("Answer 1", "-7")
    tab.click("Add a question")
    tab.type("Question 2", "Year")
    tab.type("Answer 2", "1953")
    tab.click("Add plaque")
    expect tab.is_visible("Enter a whole number from 0 to 999,999.")
    tab.type("Answer 1", "7")
    tab.click("Add plaque")
    expect tab.texts(css(".clue .letter")) == ["A", "B", "C", "D", "E", "F"]
    expect tab.texts(css(".answer")) == ["1887", "12", "1921", "34", "7", "1953"]

    tab.click("Edit Gate")
    tab.click("Remove question 1")
    tab.click("Save plaque")
    tab.click("Remove Tablet")
    tab.click("Remove")
    expect tab.texts(css(".clue .letter")) == ["A", "B", "F"]
    expect tab.texts(css(".question")) == ["Year cast", "Crew saved", "Year"]
  })
}
