// Notes that are typed with a weak signal, or with none.
import test_tabs { BrowserTab, css, open_blank_tab, open_tab }
import server/scenarios { TestClient, wait }
import ./account { joined, sign_in_by_form }
import ./fixtures { Harbor, published_example }
import ./main { play }
import ./notebook { note }
import ./seeking

with scenarios

// What's in the fields for A and B.
fn fields(tab: BrowserTab) -> List<Text> {
  ["A", "B"].map(letter => tab.value("Your number for {letter}"))
}

// The letters of the clues whose notes are marked as unsaved.
fn marked(tab: BrowserTab) -> List<Text> { tab.texts(css(".clue:has(.unsaved) .letter")) }

fn saved(trail: Harbor, seeker: TestClient) -> List<Text> {
  notes = seeker.send(Server.seeking.outing(trail.id)).progress?.notes else panic("they've started")
  notes.map(it => "{it.letter} = {it.number}")
}

fn note_both_offline(trail: Harbor, seeker: TestClient) -> BrowserTab {
  tab = seeker.open_tab("/trails/{trail.id}")
  tab.set_network(:offline)
  note(tab, "A", "1887")
  note(tab, "B", "12")
  tab
}

// This is for a browser that has no page open.
fn restore_signal(browser: Str) { open_blank_tab(browser).set_network(:ok) }

test "notes that are typed with no signal stay in their fields, and are saved when it returns"
    with test_tabs {
  play(() => {
    trail = published_example(joined("ann"))
    bo = trail.seeker("bo")
    tab = note_both_offline(trail, bo)
    wait(10m)
    expect fields(tab) == ["1887", "12"] and marked(tab) == ["A", "B"]
    expect tab.texts(css(".unsaved")) == ["Unsaved", "Unsaved"] and saved(trail, bo).is_empty()

    tab.set_network(:ok)
    wait(5s)
    expect fields(tab) == ["1887", "12"] and marked(tab).is_empty()
    expect tab.texts(css(".working")) == ["From your notes: 1887 × 218 + 12 × 84 + 3 = 412377"]
    expect fields(bo.open_tab("/trails/{trail.id}", browser: "tablet")) == ["1887", "12"]
  })
}

test "unsaved notes last through a hidden tab's reload" with test_tabs {
  play(() => {
    trail = published_example(joined("ann"))
    bo = trail.seeker("bo")
    tab = note_both_offline(trail, bo)
    wait(5s)
    tab.hide()
    wait(10m)
    tab.set_network(:ok)
    tab.reload()
    tab.show()
    wait(5s)
    expect fields(tab) == ["1887", "12"] and saved(trail, bo) == ["A = 1887", "B = 12"]
    expect marked(tab).is_empty() and not tab.is_visible("Dismiss")
  })
}

test "unsaved notes last through a closed tab, and are saved from any screen" with test_tabs {
  play(() => {
    trail = published_example(joined("ann"))
    bo = trail.seeker("bo")
    tab = note_both_offline(trail, bo)
    wait(1m)
    tab.close()
    wait(each(1h, 72h))
    restore_signal("bo")
    again = bo.open_tab(each("/trails/{trail.id}", "/"))
    wait(5s)
    expect saved(trail, bo) == ["A = 1887", "B = 12"]
    again.visit("/trails/{trail.id}")
    expect fields(again) == ["1887", "12"]
  })
}

test "unsaved notes wait for their own seeker, if someone else signs in on the device"
    with test_tabs {
  play(() => {
    trail = published_example(joined("ann"))
    (bo, cy) = (trail.seeker("bo"), trail.seeker("cy"))
    tab = open_tab("/trails/{trail.id}", browser: "borrowed")
    sign_in_by_form(tab, "bo", "a-password")
    tab.set_network(:offline)
    note(tab, "A", "1887")
    note(tab, "B", "12")
    wait(1m)
    tab.click("Sign out")
    wait(1m)
    tab.close()
    restore_signal("borrowed")

    again = open_tab("/trails/{trail.id}", browser: "borrowed")
    sign_in_by_form(again, "cy", "a-password")
    wait(1m)
    expect fields(again) == ["", ""] and not again.screen().contains("1887")
    expect saved(trail, cy).is_empty() and saved(trail, bo).is_empty()

    again.click("Sign out")
    again.visit("/trails/{trail.id}")
    sign_in_by_form(again, "bo", "a-password")
    wait(5s)
    expect fields(again) == ["1887", "12"] and saved(trail, bo) == ["A = 1887", "B = 12"]
    expect saved(trail, cy).is_empty()
  })
}

test "a correction and a rubbing out wait for a signal too, and a mistake holds nothing up"
    with test_tabs {
  play(() => {
    trail = published_example(joined("ann"))
    bo = trail.seeker("bo")
    tab = bo.open_tab("/trails/{trail.id}")
    note(tab, "A", "1837")
    note(tab, "B", "12")
    tab.set_network(:offline)
    note(tab, "A", "1887")
    note(tab, "B", "")
    wait(1m)
    expect fields(tab) == ["1887", ""] and marked(tab) == ["A", "B"]
    expect tab.texts(css(".working")) == ["Note B to see the sum worked out."]
    tab.set_network(:ok)
    wait(5s)
    expect saved(trail, bo) == ["A = 1887"]

    note(tab, "B", "12a")
    expect tab.has_text(css("body"), "That wasn't noted. Every answer is a whole number")
    note(tab, "A", "1888")
    expect saved(trail, bo) == ["A = 1888"] and marked(tab).is_empty()
  })
}
