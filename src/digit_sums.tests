// The digit sums that a setter can give her seekers, to check their reading by.
import calls { Edit }
import test_tabs { css }
import server/scenarios { kill, start }
import ./account { joined }
import ./fixtures { Harbor, drafted, published_example }
import ./main { play }
import ./publishing
import ./setting { Cover }

with scenarios

// ## The setting

fn is_on(trail: Harbor) -> Bool { trail.workbench().cover.shows_digit_sums }

test "she turns digit sums on and off from the cover, which says what they cost" with test_tabs {
  play(() => {
    trail = published_example(joined("ann"))
    tab = trail.setter.open_tab("/set/{trail.id}?tab=cover")
    expect not tab.is_checked("Show digit sums")
    expect tab.has_text(css("form"), "makes the trail easier to guess from home")
    for is_wanted in [true, false] {
      tab.click("Show digit sums")
      tab.click("Save cover")
      tab.reload()
      expect is_on(trail) == is_wanted and tab.is_checked("Show digit sums") == is_wanted
    }
  })
}

test "a tick that she hasn't saved is put back after a reload, and changes nothing" with test_tabs {
  play(() => {
    trail = published_example(joined("ann"))
    tab = trail.setter.open_tab("/set/{trail.id}?tab=cover")
    tab.click("Show digit sums")
    tab.reload()
    expect tab.is_checked("Show digit sums") and not is_on(trail)
  })
}

test "a new trail has no digit sums, unless she asks for them" with test_tabs {
  play(() => {
    (ann, is_wanted) = (joined("ann"), each(false, true))
    tab = ann.open_tab("/set")
    tab.click("New trail")
    tab.type("Title", "Harbor Lights")
    tab.type("Town or area", "Saltmouth")
    if is_wanted { tab.click("Show digit sums") }
    tab.click("Create trail")
    expect ann.send(Server.setting.mine()).map(it => it.cover.shows_digit_sums) == [is_wanted]
  })
}

test "the setting outlasts her other changes, and a restart" {
  play(() => {
    trail = drafted(joined("ann"))
    trail.show_digit_sums(true)
    trail.publish()
    trail.close(trail.chapel)
    trail.discard()
    trail.setter.send(Server.publishing.set_open(trail.id, false))
    kill()
    start([])
    expect is_on(trail)
  })
}

test "a seeker can't change the setting" {
  play(() => {
    (trail, was_on) = (published_example(joined("ann")), each(false, true))
    trail.show_digit_sums(was_on)
    was = trail.workbench().cover
    switched = Edit.of(was, Cover { ..was, shows_digit_sums: not was_on })
    expect trail.seeker("bo").send(Server.setting.change_cover(trail.id, switched)) fails e
      and e.kind is :not_found
    expect is_on(trail) == was_on
  })
}

test "a cover that was opened earlier can't turn the digit sums off unseen" {
  play(() => {
    trail = published_example(joined("ann"))
    was = trail.workbench().cover
    trail.show_digit_sums(true)
    renamed = Edit.of(was, Cover { ..was, title: "Bells" })
    expect trail.setter.send(Server.setting.change_cover(trail.id, renamed)) fails _
    expect is_on(trail)
  })
}
