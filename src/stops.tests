import test_tabs { css }
import server/scenarios { TestClient }
import ./account { joined, signed_in }
import ./fixtures/harbor { harbor_cover }
import ./fixtures/test_trail { TestTrail, place }
import ./main { play }
import ./setting

with scenarios

test "a setter adds, moves, edits and removes stops" {
  play(() => {
    ann = joined("ann")
    id = ann.send(Server.setting.create(harbor_cover))
    trail = TestTrail { setter: ann, id }
    ids = ["Quay", "Chapel", "Beacon"].map(
      name => ann.send(Server.stops.add(id, place(name, "409375")))
    )
    ann.send(Server.stops.move(id, ids[2], ids[1]))
    expect trail.drafted_names() == ["Quay", "Beacon", "Chapel"]
    ann.send(Server.stops.move(id, ids[0], none))
    expect trail.drafted_names() == ["Beacon", "Chapel", "Quay"]

    renaming = Edit.of(place("Quay", "409 375"), place("Pier", "009375"))
    expect ann.send(Server.stops.change(id, ids[0], renaming)) == place("Pier", "009 375")
    ann.send(Server.stops.remove(id, Seen.of(trail.workbench().course.stops[1])))
    expect trail.drafted_names() == ["Beacon", "Pier"]
    expect ann.send(Server.stops.move(id, ids[0], ids[1])) fails e
      and e.message == "That stop has been removed."
    expect trail.drafted_names() == ["Beacon", "Pier"]
  })
}

test "a screen that's out of date can't overwrite or delete newer work" {
  play(() => {
    ann = joined("ann")
    (id, quay) = (ann.send(Server.setting.create(harbor_cover)), place("Quay", "409 375"))
    (trail, stop_id) = (TestTrail { setter: ann, id }, ann.send(Server.stops.add(id, quay)))
    stale = trail.workbench()
    _ = ann.send(Server.stops.change(id, stop_id, Edit.of(quay, place("Pier", "409 375"))))

    expect ann.send(
      Server.stops.change(id, stop_id, Edit.of(quay, place("Dock", "409 375")))
    ) fails _
    expect ann.send(Server.stops.remove(id, Seen.of(stale.course.stops[0]))) fails e
      and e.code == "changed_elsewhere"
    expect ann.send(Server.setting.delete(id, Seen.of(stale.revision))) fails e
      and e.code == "changed_elsewhere"
    expect trail.drafted_names() == ["Pier"]
  })
}

test "nobody else can open or edit a draft, and that includes an admin" {
  play(() => {
    id = joined("ann").send(Server.setting.create(harbor_cover))
    for other in [joined("bo"), signed_in("admin")] {
      expect other.send(Server.setting.workbench(id)) fails e and e.kind is :not_found
      expect other.send(Server.stops.add(id, place("Quay", "409 375"))) fails e
        and e.kind is :not_found
    }
  })
}

test "a trail has up to 30 stops" {
  play(() => {
    ann = joined("ann")
    adding =
      Server.stops.add(ann.send(Server.setting.create(harbor_cover)), place("Quay", "409 375"))
    for _ in 0..30 { _ = ann.send(adding) }
    expect ann.send(adding) fails e and e.message == "A trail can have up to 30 stops."
  })
}

test "a setter lays out her stops on the page" with test_tabs {
  play(() => {
    ann = joined("ann")
    tab = ann.open_tab("/set/{ann.send(Server.setting.create(harbor_cover))}")
    for (name, number) in [("Quay", "409375"), ("Chapel", "012 007")] {
      tab.click("Add a stop")
      tab.type("Name", name)
      tab.type("Grid number", "40937")
      tab.click("Add stop")
      expect tab.is_visible("Enter six digits, such as 412 377.")
      tab.type("Grid number", number)
      tab.click("Add stop")
    }

    expect tab.texts(css(".grid-number")) == ["Grid 409 375", "Grid 012 007"]
    tab.click("Edit Quay")
    tab.type("Name", "Pier")
    tab.click("Save stop")
    tab.focus("Move Pier")
    for key in ["space", "down", "space"] { tab.press(key) }
    expect tab.texts(css(".stop h2")) == ["Chapel", "Pier"]
    tab.click("Remove Chapel")
    tab.click("Remove")
    expect tab.texts(css(".stop h2")) == ["Pier"]
  })
}
