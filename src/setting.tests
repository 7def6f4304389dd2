import test_tabs { css }
import server/scenarios { TestClient }
import ./account { joined }
import ./fixtures/harbor { harbor_cover }
import ./main { play }

with scenarios

test "a setter starts a trail, which only she has in her list" with test_tabs {
  play(() => {
    tab = joined("ann").open_tab("/set")
    tab.click("New trail")
    tab.type("Title", " ")
    tab.type("Town or area", "Saltmouth")
    tab.click("Create trail")
    expect tab.is_visible("Enter a title of up to 80 characters.")
    tab.type("Title", "Harbor Lights")
    tab.click("Create trail")
    expect tab.texts(css("h1")) == ["Harbor Lights"]
    tab.click("Set")
    expect tab.texts(css(".trail-card h3")) == ["Harbor Lights"]
    expect joined("bo").send(Server.setting.mine()).is_empty()
  })
}

test "nobody sets more than 50 trails" {
  play(() => {
    ann = joined("ann")
    for _ in 0..50 { _ = ann.send(Server.setting.create(harbor_cover)) }
    expect ann.send(Server.setting.create(harbor_cover)) fails e
      and e.message == "You can set up to 50 trails."
  })
}

test "a setter renames a draft, and then deletes it" with test_tabs {
  play(() => {
    ann = joined("ann")
    tab = ann.open_tab("/set/{ann.send(Server.setting.create(harbor_cover))}")
    tab.click("Cover")
    tab.type("Title", "Harbor Nights")
    tab.click("Save cover")
    expect tab.texts(css("h1")) == ["Harbor Nights"]
    tab.click("Delete trail")
    tab.click("Delete")
    expect tab.is_visible("You haven't set a trail yet.")
  })
}
