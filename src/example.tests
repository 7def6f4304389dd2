import test_tabs { css, open_tab }
import server/scenarios
import ./account { join_by_form, joined }
import ./fixtures/note_fields { note }
import ./main { play }
import ./proposals

test "a setter copies the example, which is ready to publish" with scenarios, test_tabs {
  play(() => {
    tab = joined("ann").open_tab("/set")
    tab.click("Try an example")
    expect tab.count(css(".stop")) == 5 and tab.count(css(".outcome.success")) == 4
    expect not tab.is_disabled("Publish")
  })
}

test "README.md's example runs as it's shown" with scenarios, test_tabs {
  play(() => {
    tab = open_tab("/")
    join_by_form(tab, "ann")
    for button in ["Set", "Try an example", "Publish", "Publish now"] { tab.click(button) }
    for button in ["Open as a seeker", "Start walking"] { tab.click(button) }
    expect tab.texts(css(".stop h2")) == ["Old Quay"]
    expect tab.texts(css(".formula")) == ["A × 218 + B × 84 + 3"]

    for button in ["Back to setting it", "Mark Lifeboat bench as gone"] { tab.click(button) }
    expect tab.is_visible(
      "1 formula will be withdrawn from seekers now, and you'll be offered repairs."
    )
    for button in ["Yes, it's gone", "Use A × 218 + 1011", "Publish repair"] { tab.click(button) }
    tab.type("Message to seekers", "The bench has gone.")
    for button in ["Publish now", "Open as a seeker"] { tab.click(button) }
    expect tab.texts(css(".plaque.gone h3")) == ["Lifeboat bench"] and tab.is_visible("Gone")
    expect tab.texts(css(".formula")) == ["A × 218 + 1011"]
    expect tab.is_visible("“The bench has gone.”")

    note(tab, "A", "1887")
    expect tab.texts(css(".working")) == ["From your notes: 1887 × 218 + 1011 = 412377"]
    tab.type("Your result", "412377")
    tab.click("Unlock")
    expect tab.is_visible("That's it! Stop 2 is unlocked.")
    expect tab.texts(css(".stop h2")) == ["Sailors' Chapel", "Old Quay"]
  })
}

test "whichever two plaques go, the first proposals repair it, so long as the quay has one left" {
  var course = example_course()
  lost = [course.plaques()[each(0..8)].id, course.plaques()[each(2..8)].id]
  for plaque_id in lost { course.set_lost(:plaque(plaque_id), true) }

  expect course.obstacle(none) is not none

  for position in course.unreachable_stops() {
    repair = proposals.for_stop(course, position, example_course().all_answers())[0]
    course.formulas[course.stops[position].id] = repair.formula
  }

  expect course.obstacle(none) is none
}
