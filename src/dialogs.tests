// The dialogs that a setter types in.
import test_tabs { BrowserTab, css }
import server/scenarios
import ./account { joined }
import ./fixtures { published_example }
import ./main { play }

with scenarios

// The backdrop counts as part of the dialog, so the point is given from the dialog's corner.
fn tap_outside(tab: BrowserTab) {
  tab.finger_down(css("dialog[open]"), -8.0, 40.0)
  tab.finger_up()
}

test "a tap outside a new stop's dialog keeps her typing, and Cancel adds no stop" with test_tabs {
  play(() => {
    trail = published_example(joined("ann"))
    tab = trail.setter.open_tab("/set/{trail.id}")
    tab.click("Add a stop before The Beacon")
    tab.type("Name", "Fish Market")
    tab.type("Directions", "By the slip")
    tap_outside(tab)
    expect tab.is_visible("A new stop")
    expect tab.value("Name") == "Fish Market" and tab.value("Directions") == "By the slip"

    tab.click("Cancel")
    expect not tab.is_visible("A new stop") and trail.workbench().course.stops.size == 5
  })
}
