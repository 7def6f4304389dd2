// Notes and confirmations from a page that hasn't heard of a publishing.
import calls { Edit }
import test_tabs { css }
import server/scenarios { wait }
import ../share/details { PlaqueDetails }
import ./account { joined }
import ./fixtures/example_trail { publish_b_as_13, published_example }
import ./fixtures/note_fields { beside_b, fields, in_sum, marked, note, restore_signal, warnings }
import ./main { play }
import ./plaques

with scenarios

test "a note from a page that hadn't heard of a new answer gets the warning" with test_tabs {
  set_time_limit(2m)
  play(() => {
    trail = published_example(joined("ann"))
    bo = trail.seeker("bo")
    var tab = bo.open_tab("/trails/{trail.id}")
    (is_published_first, is_reloaded) = (each(true, false), each(false, true))
    tab.set_network(:offline)
    if is_published_first { publish_b_as_13(trail) }
    note(tab, "A", "1887")
    note(tab, "B", "12")
    if not is_published_first { publish_b_as_13(trail) }
    wait(10s)
    if is_reloaded { tab.close() }
    restore_signal("bo")
    if is_reloaded { tab = bo.open_tab("/trails/{trail.id}") }
    wait(10s)
    expect trail.saved_notes(bo) == ["A = 1887", "B = 12"] and warnings(tab) == [beside_b, in_sum]
    expect tab.texts(css(".working")) == ["From your notes: 1887 × 218 + 12 × 77 + 10 = 412300"]
  })
}

test "it gets it even if it's right, and a note from a page that's up to date doesn't"
    with test_tabs {
  play(() => {
    trail = published_example(joined("ann"))
    bo = trail.seeker("bo").open_tab("/trails/{trail.id}")
    cy = trail.seeker("cy").open_tab("/trails/{trail.id}")
    bo.set_network(:offline)
    publish_b_as_13(trail)
    wait(5s)
    note(bo, "B", "13")
    note(cy, "B", "12")
    bo.set_network(:ok)
    wait(10s)
    expect warnings(bo) == [beside_b, in_sum] and warnings(cy).is_empty()

    bo.click("It's still 13, for B")
    bo.reload()
    expect warnings(bo).is_empty() and fields(bo) == ["", "13"] and marked(bo).is_empty()
  })
}

test "a note counts from when it was typed, though its field is left later" with test_tabs {
  play(() => {
    trail = published_example(joined("ann"))
    tab = trail.seeker("bo").open_tab("/trails/{trail.id}")
    tab.type("Your number for B", "12")
    publish_b_as_13(trail)
    wait(5s)
    expect tab.texts(css(".formula")) == ["A × 218 + B × 77 + 10"]
    if each(true, false) { tab.press("enter") } else { tab.reload() }
    wait(5s)
    expect fields(tab) == ["", "12"] and warnings(tab) == [beside_b, in_sum]
  })
}

test "typing that leaves the number as it was isn't a confirmation, even if the tab is then hidden"
    with test_tabs {
  play(() => {
    trail = published_example(joined("ann"))
    tab = trail.seeker("bo").open_tab("/trails/{trail.id}")
    note(tab, "B", "12")
    publish_b_as_13(trail)
    wait(5s)
    note(tab, "B", each("13a", "12"))
    tab.hide()
    wait(5s)
    tab.show()
    expect fields(tab) == ["", "12"] and warnings(tab) == [beside_b, in_sum]
  })
}

test "a late note keeps the question that its page showed" with test_tabs {
  play(() => {
    trail = published_example(joined("ann"))
    tab = trail.seeker("bo").open_tab("/trails/{trail.id}")
    tab.set_network(:offline)
    was = PlaqueDetails(plaques.find(trail.workbench().course, "Fog bell"))
    var reworded = copy was
    reworded.clues[0].question = "Year hung"
    _ = trail.setter.send(Server.plaques.change(trail.id, "Fog bell", Edit.of(was, reworded)))
    trail.publish()
    note(tab, "A", "1887")
    tab.set_network(:ok)
    wait(10s)
    expect tab.is_visible("When you noted this, the question was “In what year was it cast?”.")
    expect warnings(tab).is_empty() and marked(tab).is_empty()
  })
}

type Step =
  | change_answer
  | publish_something_else
  | lose_signal
  | regain_signal
  | reopen
  | note(is_right: Bool)
  | confirm
  | mistype
  | pocket

type Steps = List<Step> where 8 <= it.size <= 14

// B's answer goes back and forth between 12 and 13. `changes` counts that, `heard` is the count
// that his page has had, and `noted` is the count that it had at his latest note or confirmation.
fn play_steps(steps: [Step]) {
  play(() => {
    trail = published_example(joined("ann"))
    bo = trail.seeker("bo")
    var tab = bo.open_tab("/trails/{trail.id}")
    var changes = 0, heard = 0, noted = 0, has_signal = true
    note(tab, "B", "12")
    for i, step in steps + [Step.regain_signal] {
      match step {
        :change_answer => {
          changes += 1
          trail.set_first_answer("Lifeboat bench", 12 + changes % 2)
          trail.set_formula("chapel", "A × 218 + 1011")
          trail.publish()
        }
        :publish_something_else => {
          trail.show_digit_sums(i % 2 == 0)
          trail.publish()
        }
        :lose_signal | :regain_signal => {
          has_signal = step is :regain_signal
          tab.set_network(if has_signal { :ok } else { :offline }, optional: true)
        }
        :reopen => {
          tab.close()
          restore_signal("bo")
          (tab, has_signal) = (bo.open_tab("/trails/{trail.id}"), true)
        }
        :note(is_right) => {
          note(tab, "B", "")
          note(tab, "B", "{12 + (changes + Int(not is_right)) % 2}")
          noted = heard
        }
        :mistype => note(tab, "B", "13a")
        :pocket => {
          tab.hide()
          wait(10s)
          tab.show()
        }
        :confirm => {
          if noted != heard { tab.click(css(".stop .alert button")) }
          noted = heard
        }
      }

      wait(10s)
      if has_signal { heard = changes }
      expect warnings(tab).has(beside_b) == (noted != heard)
    }
  })
}

test "a note has the warning just when the answer has changed since what its page had heard" (
  steps: Steps,
) with test_tabs {
  set_time_limit(5m)
  play_steps(steps)
}

test "that holds for a note or a confirmation at any point in an outage" with test_tabs {
  set_time_limit(5m)
  var outage: List<Step> = [:lose_signal, :change_answer, :publish_something_else, :change_answer]
  outage.insert(each(0..=4), each(Step.note(true), :confirm))
  play_steps([Step.change_answer] + outage)
}
