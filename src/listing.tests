import test_tabs { css }
import server/scenarios
import ./account { joined }
import ./fixtures/harbor { drafted_harbor, published_harbor }
import ./main { play }

with scenarios

test "the first screen shows open trails, and each person's own progress" with test_tabs {
  play(() => {
    trail = published_harbor(joined("ann")).trail
    _ = drafted_harbor(trail.setter)
    (bo, cy) = (trail.seeker("bo", 2), trail.seeker("cy", 3))
    _ = trail.seeker("di", 2)
    expect bo.open_tab("/").texts(css(".standing")) == ["At stop 2 of 3"]
    expect bo.open_tab("/").count(css(".waymarks .reached")) == 2
    expect cy.open_tab("/").texts(css(".standing")) == ["Finished"]

    tab = joined("ed").open_tab("/")
    expect tab.is_visible("Saltmouth · set by ann")
    tab.type("Search trails", "SALT")
    expect tab.texts(css(".standing .badge")) == ["3 stops", "1 finished"]
    tab.type("Search trails", "Chapel")
    expect tab.is_visible("No new trail has that in its title or area.")
  })
}

test "older trails are on the next page, and a search starts from the newest" with test_tabs {
  play(() => {
    ann = joined("ann")
    for _ in 0..25 { _ = published_harbor(ann) }
    tab = ann.open_tab("/")
    tab.click("Older trails")
    expect tab.count(css(".trail-card")) == 1
    tab.type("Search trails", "harbor")
    expect tab.count(css(".trail-card")) == 24
  })
}
