import test_tabs { css }
import server/scenarios
import ./account { joined }
import ./fixtures/harbor { Harbor, published_harbor }
import ./main { play }

with scenarios

test "a seeker reports two plaques, and the setter decides on each" with test_tabs {
  play(() => {
    trail = published_harbor(joined("ann")).trail
    bo = trail.seeker("bo")
    phone = bo.open_tab("/trails/{trail.id}")
    for name in ["Fog bell", "Bench"] {
      phone.click("I can't find {name}")
      phone.click("Tell the setter")
    }

    expect phone.texts(css(".plaque .badge")) == ["Reported", "Reported"]
    expect trail.seeker("cy").open_tab("/trails/{trail.id}").count(css(".plaque .badge")) == 0
    expect trail.ahead_of(bo) == "A × 218 + B × 84 + 3"

    tab = trail.setter.open_tab("/set")
    expect tab.is_visible("2 plaques reported")
    tab.click("Harbor Lights")
    tab.click("Fog bell is still there")
    expect tab.texts(css(".report p")) == ["bo couldn't find Bench at Old Quay."]
    tab.click(css(".report button", text: "Mark as gone"))
    tab.click("Yes, it's gone")
    expect tab.count(css(".report")) == 0 and trail.ahead_of(bo) == "awaiting repair"
  })
}

test "a plaque can't be reported if it's further on, or known to be gone" {
  play(() => {
    Harbor { trail, bench, tablet, .. } = published_harbor(joined("ann"))
    bo = trail.seeker("bo")
    trail.lose(bench)
    expect bo.send(Server.reports.send(trail.id, tablet)) fails e and e.kind is :not_found
    expect bo.send(Server.reports.send(trail.id, bench)) fails e
      and e.message == "The setter already knows that it's gone."
  })
}

test "only the setter dismisses reports, and only those that she has seen" {
  play(() => {
    Harbor { trail, bell, .. } = published_harbor(joined("ann"))
    (bo, reporting) = (trail.seeker("bo"), Server.reports.send(trail.id, bell))
    for _ in 0..2 { bo.send(reporting) }
    seen = trail.setter.send(Server.reports.list(trail.id))[0]
    expect seen.seekers == ["bo"]

    dismissing = Server.reports.dismiss(trail.id, Seen.of(seen))
    expect bo.send(dismissing) fails e and e.kind is :not_found
    trail.seeker("cy").send(reporting)
    expect trail.setter.send(dismissing) fails e and e.code == "changed_elsewhere"
  })
}
