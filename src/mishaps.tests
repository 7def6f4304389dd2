// What happens when people act at once, replies get lost, and the server stops.
import calls { Seen }
import tasks
import test_tabs { BrowserTab, css }
import server/scenarios { TestClient, kill, start, wait }
import ./account { joined }
import ./fixtures/example_trail { publish_market, published_example }
import ./fixtures/harbor { Harbor, drafted_harbor, published_harbor }
import ./main { play }
import ./publishing
import ./seeking

with scenarios

test "a plaque goes just as a repair that uses it is published, and as a seeker unlocks a stop" {
  set_time_limit(3m)
  play(() => {
    simulate(only: [], () => {
      Harbor { trail, beacon, bell, tablet, .. } = published_harbor(joined("ann"))
      bo = trail.seeker("bo")
      trail.lose(tablet)
      trail.set_formula(beacon, "A * 220 + 241")
      publishing = Server.publishing.publish(trail.id, Seen.of(trail.workbench().revision))
      _ = tasks.map_index(3, i => match i {
        0 => trail.setter.post_call(publishing)
        1 => trail.setter.post_call(Server.publishing.mark_gone(trail.id, bell))
        else => bo.post_call(Server.seeking.try_number(trail.id, 1, "412377"))
      })

      expect trail.route_of(bo).stops.size == 2 and trail.ahead_of(bo) == "awaiting repair"
    })
  })
}

test "a stop closes just as one seeker unlocks it, and as another sets out" {
  set_time_limit(3m)
  play(() => {
    simulate(only: [], () => {
      Harbor { trail, chapel, .. } = published_harbor(joined("ann"))
      (bo, cy) = (trail.seeker("bo"), joined("cy"))
      replies = tasks.map_index(3, i => match i {
        0 => bo.post_call(Server.seeking.try_number(trail.id, 1, "412377", 1))
        1 => trail.setter.post_call(Server.publishing.close_stop(trail.id, chapel))
        else => cy.post_call(Server.seeking.start(trail.id))
      })

      // He either got there first or was told of the change, and it cost him no try.
      is_told = replies[0].contains("The route has changed")
      expect trail.route_of(bo).stops.size == if is_told { 1 } else { 2 }
      expect trail.route_of(bo).heading?.has_changed == is_told
      expect [bo, cy].all(seeker => trail.try_number(seeker, "412377") == :wrong(4))
    })
  })
}

test "a seeker unlocks a stop just as a formula that would strand them there is published" {
  set_time_limit(3m)
  play(() => {
    simulate(only: [], () => {
      trail = published_example(joined("ann"))
      bo = trail.seeker("bo", 2)
      _ = publish_market(trail)
      trail.lose("Fog bell")
      trail.set_formula("ropewalk", "L × 215 + 1451")
      publishing = Server.publishing.publish(trail.id, Seen.of(trail.workbench().revision))
      replies = tasks.map_index(2, i => match i {
        0 => trail.setter.post_call(publishing)
        else => bo.post_call(Server.seeking.try_number(trail.id, 2, "410381", 2))
      })

      // The publishing is refused if it comes first, so his number works either way.
      expect replies[1].contains("unlocked") and trail.route_of(bo).stops.size == 3
    })
  })
}

test "of eight guesses that are sent at once, only five are tried" {
  set_time_limit(3m)
  play(() => {
    simulate(only: [], () => {
      trail = published_harbor(joined("ann")).trail
      bo = trail.seeker("bo")
      verdicts = tasks.map_index(8, i => bo.send(Server.seeking.try_number(trail.id, 1, "{i + 1}")))
      expect verdicts.count(verdict => verdict is :wrong(_)) == 5
    })
  })
}

test "a miss and an unlock each count once, whatever the network does" with test_tabs {
  play(() => {
    trail = published_harbor(joined("ann")).trail
    tab = trail.seeker("bo").open_tab("/trails/{trail.id}")
    trouble = each(0..3)
    for (typed, shown) in [
      ("1", "That isn't it. You have 4 tries left before a short pause."),
      ("412377", "Stop 2 of 3"),
    ] {
      tab.type("Your result", typed)
      tab.set_network(match trouble {
        0 => :lost_request(1)
        1 => :lost_reply(1)
        else => :repeat(5s)
      })

      tab.click("Unlock")
      wait(45s)
      expect tab.is_visible(shown)
    }
  })
}

test "an unlock is saved once, even if the server crashes or its disk fails" {
  set_time_limit(3m)
  play(() => {
    trail = published_harbor(joined("ann")).trail
    bo = trail.seeker("bo")
    (same_call, unlocking) =
      (bo.with_header("idempotency-key", "k1"), Server.seeking.try_number(trail.id, 1, "412377"))
    _ = simulate(() => same_call.post_call(unlocking))
    expect same_call.send(unlocking) == :unlocked and trail.route_of(bo).stops.size == 2
  })
}

test "a restart in the middle of a repair loses neither the repair nor anyone's progress" {
  play(() => {
    Harbor { trail, beacon, tablet, .. } = published_harbor(joined("ann"))
    bo = trail.seeker("bo", 2)
    trail.lose(tablet)
    trail.set_formula(beacon, "A * 220 + 241")
    kill()
    start([])
    expect trail.ahead_of(bo) == "awaiting repair"
    trail.publish()
    expect trail.ahead_of(bo) == "A × 220 + 241"
  })
}

test "a result that was typed during a pause outlasts a repair, and works afterward"
    with test_tabs {
  play(() => {
    Harbor { trail, chapel, bench, .. } = published_harbor(joined("ann"))
    bo = trail.seeker("bo")
    for _ in 0..5 { _ = trail.try_number(bo, "1") }
    tab = bo.open_tab("/trails/{trail.id}")
    tab.type("Your result", "412377")
    tab.click("Unlock")
    expect tab.is_visible("That's too many tries for now. Try again in 5 minutes.")
    trail.lose(bench)
    trail.set_formula(chapel, "A * 218 + 1011")
    trail.publish()
    wait(5m)
    expect tab.texts(css(".formula")) == ["A × 218 + 1011"]
    tab.click("Unlock")
    expect tab.is_visible("Stop 2 of 3")
  })
}

// The labels of the text fields that Tab comes to.
fn fields_of(tab: BrowserTab) -> List<Text> {
  focused = css("input:focus:not([type=checkbox]), textarea:focus")
  var labels = Set<Text>()
  for _ in 0..25 {
    if tab.count(focused) == 1 { labels.add(tab.name_of(focused)) }
    tab.press("tab")
  }

  labels.keys()
}

fn open_form(person: TestClient, address: Str, button: Str?) -> BrowserTab {
  tab = person.open_tab(address)
  if button is some(label) { tab.click(label) }
  tab
}

test "whatever is being typed at a reload is put back or quoted" with test_tabs {
  set_time_limit(3m)
  play(() => {
    Harbor { trail, chapel, .. } = published_harbor(joined("ann"))
    trail.set_formula(chapel, "A * 218 + 1011")
    (ann, draft) = (trail.setter, drafted_harbor(trail.setter).trail)
    forms: List<(TestClient, Text, Text?)> = [
      (trail.seeker("bo", 2), "/trails/{trail.id}", none),
      (ann, "/set", "New trail"),
      (ann, "/set/{trail.id}", "Publish"),
      (ann, "/set/{trail.id}", "Add a stop before The Beacon"),
      (ann, "/set/{draft.id}?tab=cover", none),
      (ann, "/set/{draft.id}", "Add a stop"),
      (ann, "/set/{draft.id}", "Edit Old Quay"),
      (ann, "/set/{draft.id}", "Add a plaque at Old Quay"),
      (ann, "/set/{draft.id}", "Edit Tablet"),
      (ann, "/set/{draft.id}", "Write the formula for The Beacon"),
    ]

    (person, address, button) = forms[each(0..forms.size)]
    labels = fields_of(open_form(person, address, button))
    expect not labels.is_empty()
    for i, label in labels {
      tab = open_form(person, address, button)
      tab.type(label, "7654{i}")
      tab.reload()
      expect tab.screen().contains("7654{i}")
    }
  })
}

test "neither page breaks under random use, or spills off a phone" with test_tabs {
  set_time_limit(3m)
  play(() => {
    Harbor { trail, bell, .. } = published_harbor(joined("ann"))
    trail.lose(bell)
    for tab in [
      trail.setter.open_tab("/set/{trail.id}"),
      trail.seeker("bo", 2).open_tab("/trails/{trail.id}"),
    ] {
      tab.resize(360, 740)
      expect not tab.overflows_horizontally(css("html"))
      tab.run_random_steps(40)
    }
  })
}
