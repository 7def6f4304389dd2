import test_tabs { css }
import server/scenarios
import ./account { joined }
import ./main { play }
import ./proposals

test "a setter copies the example, which is ready to publish" with scenarios, test_tabs {
  play(() => {
    tab = joined("ann").open_tab("/set")
    tab.click("Try an example")
    expect tab.count(css(".stop")) == 5 and tab.count(css(".outcome.success")) == 4
    expect not tab.is_disabled("Publish")
  })
}

test "whichever two plaques go, the first proposals repair it, so long as the quay has one left" {
  var course = example_course()
  lost = [course.plaques()[each(0..8)].id, course.plaques()[each(2..8)].id]
  for plaque_id in lost { course.set_lost(:plaque(plaque_id), true) }

  expect course.obstacle(none) is not none

  for position in course.unreachable_stops() {
    repair = proposals.for_stop(course, position, example_course().all_answers())[0]
    course.formulas[course.stops[position].id] = repair.formula
  }

  expect course.obstacle(none) is none
}
