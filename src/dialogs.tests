// The dialogs that a setter types in.
import test_tabs { BrowserTab, css, role }
import server/scenarios { wait }
import server/scenarios
import ./account { joined }
import ./fixtures/example_trail { published_example }
import ./main { play }

with scenarios

// The backdrop counts as part of the dialog, so the point is given from the dialog's corner.
fn tap_outside(tab: BrowserTab) {
  tab.finger_down(css("dialog[open]"), -8.0, 40.0)
  tab.finger_up()
}

test "a tap outside a new stop's dialog keeps her typing, and Cancel adds no stop" with test_tabs {
  play(() => {
    trail = published_example(joined("ann"))
    tab = trail.setter.open_tab("/set/{trail.id}")
    tab.click("Add a stop before The Beacon")
    tab.type("Name", "Fish Market")
    tab.type("Directions", "By the slip")
    tap_outside(tab)
    expect tab.is_visible("A new stop")
    expect tab.value("Name") == "Fish Market" and tab.value("Directions") == "By the slip"

    tab.click("Cancel")
    expect not tab.is_visible("A new stop") and trail.workbench().course.stops.size == 5
  })
}

test "each dialog that she types in stays through a tap outside, and goes at Cancel or Escape"
    with test_tabs {
  set_time_limit(3m)
  play(() => {
    trail = published_example(joined("ann"))
    trail.set_formula("chapel", "A × 218 + 1011")
    before = trail.workbench()
    dialogs: List<(Text, Text, Text)> = [
      ("/set", "New trail", "Title"),
      ("/set/{trail.id}", "Add a stop before The Beacon", "Directions"),
      ("/set/{trail.id}", "Edit Old Quay", "Name"),
      ("/set/{trail.id}", "Add a plaque at Old Quay", "Question 1"),
      ("/set/{trail.id}", "Edit Fog bell", "Answer 1"),
      ("/set/{trail.id}", "Write the formula for The Beacon", "Formula"),
      ("/set/{trail.id}", "Publish", "Message to seekers"),
    ]

    tab = trail.setter.open_tab("/")
    for (address, button, field) in dialogs {
      tab.visit(address)
      for is_escaped in [false, true] {
        tab.click(button)
        tab.type(field, "7654")
        tap_outside(tab)
        expect tab.count(role(:dialog)) == 1 and tab.value(field) == "7654"
        if is_escaped { tab.press("escape") } else { tab.click("Cancel") }
        expect tab.count(role(:dialog)) == 0
        wait(1s)
      }
    }

    expect trail.workbench() == before
  })
}
