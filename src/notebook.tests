import calls { Edit }
import tasks
import test_tabs { BrowserTab, css }
import server/scenarios { TestClient, kill, start, wait }
import ../share/details { PlaqueDetails, StopDetails }
import ./account { joined }
import ./fixtures/example_trail {
  Walkers, draft_b_as_13, publish_b_as_13, published_example, underway,
}
import ./fixtures/harbor { Harbor, published_harbor }
import ./fixtures/note_fields { beside_b, in_sum, note, warnings }
import ./fixtures/test_trail { typed_at }
import ./main { play }
import ./plaques
import ./seeking { Outing }
import ./stops

with scenarios

test "notes are worked into the formula, right or wrong, and last through a repair" with test_tabs {
  play(() => {
    Harbor { trail, chapel, bench, .. } = published_harbor(joined("ann"))
    bo = trail.seeker("bo")
    tab = bo.open_tab("/trails/{trail.id}")
    expect tab.texts(css(".working")) == ["Note A, B to see the sum worked out."]
    note(tab, "A", "1887")
    note(tab, "B", "10")
    expect tab.texts(css(".working")) == ["From your notes: 1887 × 218 + 10 × 84 + 3 = 412209"]
    note(tab, "B", "twelve")
    expect tab.has_text(css("body"), "That wasn't noted.")
    note(tab, "B", "")
    expect tab.texts(css(".working")) == ["Note B to see the sum worked out."]

    trail.lose(bench)
    trail.set_formula(chapel, "A * 218 + 1011")
    trail.publish()
    phone = bo.open_tab("/trails/{trail.id}", browser: "phone")
    expect phone.texts(css(".working")) == ["From your notes: 1887 × 218 + 1011 = 412377"]
    expect phone.value("Your number for A") == "1887"
    expect trail.seeker("cy").open_tab("/trails/{trail.id}").value("Your number for A") == ""
  })
}

test "a note can be from 0 to 999,999, even if the worked sum is then too large" with test_tabs {
  play(() => {
    Walkers { trail, bo, .. } = underway()
    tab = bo.open_tab("/trails/{trail.id}")
    note(tab, "A", "1887")
    note(tab, "B", "0")
    expect tab.texts(css(".working")) == ["From your notes: 1887 × 218 + 0 × 84 + 3 = 411369"]
    note(tab, "B", "012")
    tab.reload()
    expect tab.value("Your number for B") == "12"

    trail.set_formula("chapel", "A × 218 + B × B × B × B × 0 + 1011")
    trail.publish()
    wait(5s)
    expect tab.texts(css(".working strong")) == ["412377"]
    note(tab, "B", "1000000")
    expect tab.has_text(css("body"), "That wasn't noted.")
      and tab.value("Your number for B") == "12"
    note(tab, "B", "999999")
    expect tab.texts(css(".working")) == ["Your notes come to far more than any grid number."]
  })
}

test "a note that's still being typed is kept if the tab is closed or reloaded" with test_tabs {
  play(() => {
    trail = published_harbor(joined("ann")).trail
    bo = trail.seeker("bo")
    tab = bo.open_tab("/trails/{trail.id}")
    note(tab, "B", "12")
    tab.type("Your number for A", "1887")
    tab.close()
    again = bo.open_tab("/trails/{trail.id}")
    expect again.value("Your number for A") == "1887" and again.value("Your number for B") == "12"
    expect not again.is_visible("Dismiss")

    again.type("Your number for A", "1888")
    again.reload()
    expect again.value("Your number for A") == "1888" and not again.is_visible("Dismiss")
  })
}

test "a seeker is warned if a question has changed since they noted it" with test_tabs {
  play(() => {
    Harbor { trail, bell, .. } = published_harbor(joined("ann"))
    tab = trail.seeker("bo").open_tab("/trails/{trail.id}")
    note(tab, "A", "1887")
    warning = "When you noted this, the question was “Year cast”."
    expect not tab.is_visible(warning)

    was = PlaqueDetails(plaques.find(trail.workbench().course, bell))
    var reworded = copy was
    reworded.clues[0].question = "Year hung"
    _ = trail.setter.send(Server.plaques.change(trail.id, bell, Edit.of(was, reworded)))
    trail.publish()
    tab.reload()
    expect tab.is_visible(warning) and tab.value("Your number for A") == "1887"
  })
}

test "everyone who noted a clue is warned once its new answer is published" with test_tabs {
  play(() => {
    trail = published_example(joined("ann"))
    bo = trail.seeker("bo", 1).open_tab("/trails/{trail.id}")
    cy = trail.seeker("cy", 2).open_tab("/trails/{trail.id}")
    note(bo, "A", "1887")
    note(bo, "B", "12")
    note(cy, "B", "13")
    draft_b_as_13(trail)
    wait(5s)
    expect warnings(bo).is_empty() and warnings(cy).is_empty()

    trail.publish()
    if each(false, true) {
      kill()
      start([])
      for tab in [bo, cy] { tab.reload() }
    }

    // Cy's formula doesn't use B.
    wait(5s)
    expect warnings(bo) == [beside_b, in_sum] and warnings(cy) == [beside_b]
    expect bo.value("Your number for B") == "12" and cy.value("Your number for B") == "13"
    expect bo.texts(css(".working")) == ["From your notes: 1887 × 218 + 12 × 77 + 10 = 412300"]
  })
}

test "that goes for a clue whose plaque has gone, too" with test_tabs {
  play(() => {
    Walkers { trail, bo, .. } = underway()
    tab = bo.open_tab("/trails/{trail.id}")
    note(tab, "B", "12")
    trail.lose("Lifeboat bench")
    trail.set_first_answer("Lifeboat bench", 13)
    wait(5s)
    expect warnings(tab).is_empty()
    trail.publish()
    wait(5s)
    expect warnings(tab) == [beside_b]
  })
}

test "a warning goes when the clue is noted again, or the same number is confirmed" with test_tabs {
  play(() => {
    trail = published_example(joined("ann"))
    bo = trail.seeker("bo", 1).open_tab("/trails/{trail.id}")
    cy = trail.seeker("cy", 2).open_tab("/trails/{trail.id}")
    note(bo, "A", "1887")
    note(bo, "B", "12")
    note(cy, "B", "13")
    publish_b_as_13(trail)
    wait(5s)
    note(bo, "B", "13")
    cy.click("It's still 13, for B")
    expect bo.texts(css(".working")) == ["From your notes: 1887 × 218 + 13 × 77 + 10 = 412377"]
    expect cy.value("Your number for B") == "13"
    di = trail.seeker("di").open_tab("/trails/{trail.id}")
    note(di, "B", "12")
    expect [bo, cy, di].all(tab => warnings(tab).is_empty())

    was = StopDetails(trail.workbench().course.stops[0])
    redirected = Edit.of(was, StopDetails { ..was, directions: "Start by the crane." })
    _ = trail.setter.send(Server.stops.change(trail.id, "quay", redirected))
    trail.publish()
    wait(5s)
    expect [bo, cy, di].all(
      tab => tab.is_visible("Start by the crane.") and warnings(tab).is_empty()
    )
  })
}

test "confirming straight after typing a new number doesn't put the old one back" with test_tabs {
  play(() => {
    trail = published_example(joined("ann"))
    tab = trail.seeker("bo").open_tab("/trails/{trail.id}")
    note(tab, "B", "12")
    publish_b_as_13(trail)
    tab.reload()
    tab.set_network(:late_request(2s))
    tab.type("Your number for B", "13")
    tab.click(css(".alert button"))
    wait(20s)
    expect tab.value("Your number for B") == "13" and warnings(tab).is_empty()
  })
}

test "the worked sum names each stale note that it uses" with test_tabs {
  play(() => {
    trail = published_example(joined("ann"))
    tab = trail.seeker("bo").open_tab("/trails/{trail.id}")
    note(tab, "A", "1887")
    note(tab, "B", "12")
    trail.set_first_answer("Fog bell", 1888)
    trail.set_first_answer("Lifeboat bench", 13)
    trail.set_formula("chapel", "A × 218 + B × 61")
    trail.set_formula("customs", "F × 200 + G × H × 3 + A + 625")
    trail.publish()
    tab.reload()
    expect tab.texts(css(".way-on .changed-clue"))
      == ["This uses clues A, B, which have changed since you noted them. Read them again."]
  })
}

test "a seeker can't tell how often an answer has changed, or that it has changed back" {
  play(() => {
    trail = published_example(joined("ann"))
    (bo, cy) = (trail.seeker("bo", 2), trail.seeker("cy", 2))
    trail.save_note(bo, "B", 12)
    outing = Server.seeking.outing(trail.id)
    with_no_note = cy.send(outing)
    publish_b_as_13(trail)
    warned = bo.send(outing)
    expect warned.progress?.notes.map(it => it.is_stale) == [true]

    trail.set_first_answer("Lifeboat bench", 12)
    trail.set_formula("chapel", "A × 218 + B × 84 + 3")
    trail.publish()
    (later, with_still_none) = (bo.send(outing), cy.send(outing))
    expect but_for_b(later) == but_for_b(warned)
    expect but_for_b(with_still_none) == but_for_b(with_no_note)

    // B's stamp is new each time, and doesn't begin with the time as an id does.
    stamps = [warned, later].map(it => it.progress?.stamps["B"] else "")
    expect stamps.all(stamp => stamp.size == 18) and stamps[0][..9] != stamps[1][..9]
  })
}

fn but_for_b(take outing: Outing) -> Outing {
  if edit outing.progress is some(progress) { progress.stamps["B"] = "" }
  outing
}

test "the note that was typed last is kept, and an earlier one that differs is refused" {
  play(() => {
    trail = published_harbor(joined("ann")).trail
    (bo, now, later) = (trail.seeker("bo"), Clock.now(), each(some(Number(1887)), none))
    bo.send(Server.notebook.write(trail.id, "A", 1837, typed_at(now)))
    bo.send(Server.notebook.write(trail.id, "A", later, typed_at(now + 1ms)))
    expect bo.send(Server.notebook.write(trail.id, "A", 1837, typed_at(now))) fails e
      and e.message == "A later change to that note has been kept."
    bo.send(Server.notebook.write(trail.id, "A", later, typed_at(now - 1h)))
    expect trail.progress_of(bo).notes.first()?.number == later
    expect trail.progress_of(bo).last_typed == now + 1ms

    // Another clue's time doesn't matter.
    bo.send(Server.notebook.write(trail.id, "B", 12, typed_at(now - 1h)))
    expect trail.saved_notes(bo).last() == "B = 12"
  })
}

test "of several notes of one clue that arrive at once, the one that was typed last is kept" {
  set_time_limit(3m)
  play(() => {
    simulate(only: [], () => {
      trail = published_harbor(joined("ann")).trail
      (bo, now) = (trail.seeker("bo"), Clock.now())
      _ = tasks.map_index(4, i => {
        bo.post_call(Server.notebook.write(trail.id, "A", Number(1880 + i), typed_at(now - 1s * i)))
      })

      expect trail.saved_notes(bo) == ["A = 1880"]
    })
  })
}

test "a clue that's further on is refused just as one that doesn't exist is" {
  play(() => {
    trail = published_harbor(joined("ann")).trail
    noting = Server.notebook.write(trail.id, each("C", "Z"), 1, typed_at(Clock.now()))
    expect trail.seeker("bo").send(noting) fails e
      and e.message == "That clue isn't at any stop that you've reached."
  })
}

test "someone who hasn't started a trail can't keep notes on it" {
  play(() => {
    trail = published_harbor(joined("ann")).trail
    expect joined("bo").send(Server.notebook.write(trail.id, "A", 1, typed_at(Clock.now()))) fails e
      and e.message == "You haven't started that trail."
  })
}

// ## Pages from an earlier release, which don't say when or how a note was typed

test "a page from an earlier release gets the warning for a changed clue, and is told to reload" {
  play(() => {
    trail = published_example(joined("ann"))
    bo = trail.seeker("bo")
    publish_b_as_13(trail)
    bo.send(Server.notebook.write(trail.id, "A", 1887))
    bo.send(Server.notebook.write(trail.id, "B", 13))
    expect trail.progress_of(bo).notes.map(it => it.is_stale) == [false, true]
    expect bo.send(Server.notebook.write(trail.id, "B", 13)) fails e
      and e.message == "Reload this page to confirm that note."
  })
}

test "its note replaces one that has a time, even a later one" {
  play(() => {
    trail = published_harbor(joined("ann")).trail
    (bo, saved) = (trail.seeker("bo"), each(some(Number(1887)), none))
    bo.send(Server.notebook.write(trail.id, "A", saved, typed_at(Clock.now() + 1h)))
    bo.send(Server.notebook.write(trail.id, "A", 1900))
    expect trail.saved_notes(bo) == ["A = 1900"]
  })
}

test "it can't note a clue that's further on, or a trail that hasn't been started" {
  play(() => {
    trail = published_harbor(joined("ann")).trail
    expect trail.seeker("bo").send(Server.notebook.write(trail.id, each("C", "Z"), 1)) fails e
      and e.message == "That clue isn't at any stop that you've reached."
    expect joined("cy").send(Server.notebook.write(trail.id, "A", 1)) fails e
      and e.message == "You haven't started that trail."
  })
}
