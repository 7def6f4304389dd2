// The digit sums that a setter can give her seekers, to check their reading by.
import calls { Edit }
import test_tabs { BrowserTab, css }
import server/scenarios { TestClient, kill, start, wait }
import ../share/formula { Number }
import ./account { joined }
import ./fixtures/example_trail { Walkers, draft_b_as_13, published_example, underway }
import ./fixtures/harbor { Harbor, drafted_harbor }
import ./fixtures/note_fields { beside_b, in_sum, note, warnings }
import ./fixtures/test_trail { TestTrail, plaque_of }
import ./main { play }
import ./plaques
import ./publishing
import ./seeking
import ./setting { Cover }

with scenarios

test "an answer's digits are added once" {
  expect [1887, 10, 19, 1000, 100_000, 999_999].map(it => hint_for(Number(it)))
    == [24, 1, 10, 1, 1, 54]
}

test "an answer with one digit has no sum" { expect hint_for(Number(each(0..10))) is none }

// ## The setting

fn is_on(trail: TestTrail) -> Bool { trail.workbench().cover.shows_digit_sums }

test "she turns digit sums on and off from the cover, which says what they cost" with test_tabs {
  play(() => {
    trail = published_example(joined("ann"))
    tab = trail.setter.open_tab("/set/{trail.id}?tab=cover")
    expect not tab.is_checked("Show digit sums")
    expect tab.has_text(css("form"), "makes the trail easier to guess from home")
    for is_wanted in [true, false] {
      tab.click("Show digit sums")
      tab.click("Save cover")
      tab.reload()
      expect is_on(trail) == is_wanted and tab.is_checked("Show digit sums") == is_wanted
    }
  })
}

test "a tick that she hasn't saved is put back after a reload, and changes nothing" with test_tabs {
  play(() => {
    trail = published_example(joined("ann"))
    tab = trail.setter.open_tab("/set/{trail.id}?tab=cover")
    tab.click("Show digit sums")
    tab.reload()
    expect tab.is_checked("Show digit sums") and not is_on(trail)
  })
}

test "a new trail has no digit sums, unless she asks for them" with test_tabs {
  play(() => {
    (ann, is_wanted) = (joined("ann"), each(false, true))
    tab = ann.open_tab("/set")
    tab.click("New trail")
    tab.type("Title", "Harbor Lights")
    tab.type("Town or area", "Saltmouth")
    if is_wanted { tab.click("Show digit sums") }
    tab.click("Create trail")
    expect ann.send(Server.setting.mine()).map(it => it.cover.shows_digit_sums) == [is_wanted]
  })
}

test "the setting outlasts her other changes, and a restart" {
  play(() => {
    Harbor { trail, chapel, .. } = drafted_harbor(joined("ann"))
    trail.show_digit_sums(true)
    trail.publish()
    trail.close(chapel)
    trail.discard()
    trail.setter.send(Server.publishing.set_open(trail.id, false))
    kill()
    start([])
    expect is_on(trail)
  })
}

test "a seeker can't change the setting" {
  play(() => {
    (trail, was_on) = (published_example(joined("ann")), each(false, true))
    trail.show_digit_sums(was_on)
    was = trail.workbench().cover
    switched = Edit.of(was, Cover { ..was, shows_digit_sums: not was_on })
    expect trail.seeker("bo").send(Server.setting.change_cover(trail.id, switched)) fails e
      and e.kind is :not_found
    expect is_on(trail) == was_on
  })
}

test "a cover that was opened earlier can't turn the digit sums off unseen" {
  play(() => {
    trail = published_example(joined("ann"))
    was = trail.workbench().cover
    trail.show_digit_sums(true)
    renamed = Edit.of(was, Cover { ..was, title: "Bells" })
    expect trail.setter.send(Server.setting.change_cover(trail.id, renamed)) fails _
    expect is_on(trail)
  })
}

// ## What seekers see

fn underway_with_sums() -> Walkers {
  walkers = underway()
  walkers.trail.show_digit_sums(true)
  walkers
}

fn sums_sent(trail: TestTrail, seeker: TestClient) -> Text {
  clues = trail.route_of(seeker).clues()
  clues.filter_map(clue => clue.digit_sum.map(sum => "{clue.letter} {sum}")).join(", ")
}

fn sums_on(tab: BrowserTab) -> List<Text> { tab.texts(css(".digit-sum")) }
fn lines(sums: [Int]) -> List<Text> { sums.map(sum => "Its digits add up to {sum}") }

test "sums come and go on an open page with the setting, and need no publishing" with test_tabs {
  play(() => {
    Walkers { trail, bo, .. } = underway()
    tab = bo.open_tab("/trails/{trail.id}")
    without_sums = tab.screen()
    expect not without_sums.contains("digits add up") and sums_sent(trail, bo) == ""

    trail.show_digit_sums(true)
    wait(5s)
    expect sums_on(tab) == lines([24, 3])
    trail.discard()
    wait(5s)
    expect sums_on(tab) == lines([24, 3])
    kill()
    start([])
    tab.reload()
    expect sums_on(tab) == lines([24, 3])

    trail.show_digit_sums(false)
    wait(5s)
    expect tab.screen() == without_sums and sums_sent(trail, bo) == ""
  })
}

test "a seeker has sums for the stops that they've reached, and no others" with test_tabs {
  play(() => {
    Walkers { trail, bo, di, .. } = underway_with_sums()
    expect sums_sent(trail, bo) == "A 24, B 3"
    expect sums_sent(trail, di) == "A 24, B 3, C 13, D 7, F 21, G 8, H 13"
    expect sums_on(di.open_tab("/trails/{trail.id}")) == lines([21, 8, 13, 13, 7, 24, 3])
  })
}

test "a seeker isn't shown a one-digit answer as its own sum" with test_tabs {
  play(() => {
    Walkers { trail, di, .. } = underway_with_sums()
    expect trail.route_of(di).clues().filter(it => it.digit_sum is none).map(it => it.letter)
      == ["E"]
    expect di.open_tab("/trails/{trail.id}")
      .texts(css(".question"))
      .has("How many words are in its motto?")
  })
}

test "a note that doesn't match the sum is saved and used like any other" with test_tabs {
  play(() => {
    Walkers { trail, bo, .. } = underway_with_sums()
    tab = bo.open_tab("/trails/{trail.id}")
    note(tab, "A", "1837")
    note(tab, "B", "12")
    tab.reload()
    expect tab.value("Your number for A") == "1837" and tab.count(css(".warning")) == 0
    expect sums_on(tab) == lines([24, 3])
    expect tab.texts(css(".working")) == ["From your notes: 1837 × 218 + 12 × 84 + 3 = 401477"]
    expect trail.try_number(bo, "401477") == :wrong(4)
  })
}

test "a changed answer gets its new sum when it's published" with test_tabs {
  play(() => {
    Walkers { trail, bo, .. } = underway_with_sums()
    tab = bo.open_tab("/trails/{trail.id}")
    note(tab, "B", "12")
    draft_b_as_13(trail)
    wait(5s)
    expect sums_on(tab) == lines([24, 3]) and warnings(tab).is_empty()
    trail.publish()
    wait(5s)
    expect sums_on(tab) == lines([24, 4]) and warnings(tab) == [beside_b, in_sum]
  })
}

test "a new plaque's clues get their sums when it's published" with test_tabs {
  play(() => {
    Walkers { trail, bo, .. } = underway_with_sums()
    crane = plaque_of("Crane", [("Pounds lifted", 1000), ("Year built", 1900)])
    _ = trail.setter.send(Server.plaques.add(trail.id, "quay", crane))
    expect sums_sent(trail, bo) == "A 24, B 3"
    trail.publish()
    expect sums_sent(trail, bo) == "A 24, B 3, L 1, M 10"
    expect sums_on(bo.open_tab("/trails/{trail.id}")) == lines([24, 3, 1, 10])
  })
}

test "a lost plaque's sum goes at once, and is back only when that's published" {
  play(() => {
    Walkers { trail, bo, .. } = underway_with_sums()
    trail.lose("Fog bell")
    expect sums_sent(trail, bo) == "B 3"
    trail.setter.send(Server.publishing.mark_back(trail.id, "Fog bell"))
    expect sums_sent(trail, bo) == "B 3"
    trail.publish()
    expect sums_sent(trail, bo) == "A 24, B 3"
  })
}

test "a closed stop's sums go at once, and its notes stay" {
  play(() => {
    Walkers { trail, di, .. } = underway_with_sums()
    trail.save_note(di, "F", 1794)
    trail.close("ropewalk")
    expect sums_sent(trail, di) == "A 24, B 3, C 13, D 7"
    expect trail.saved_notes(di) == ["F = 1794"]

    trail.reopen("ropewalk")
    expect sums_sent(trail, di) == "A 24, B 3, C 13, D 7"
    trail.publish()
    expect sums_sent(trail, di) == "A 24, B 3, C 13, D 7, F 21, G 8, H 13"
  })
}

test "each of her trails has its own setting" {
  play(() => {
    Walkers { trail, bo, .. } = underway_with_sums()
    second = published_example(trail.setter)
    bo.send(Server.seeking.start(second.id))
    expect sums_sent(second, bo) == "" and sums_sent(trail, bo) == "A 24, B 3"
  })
}

test "switching sums leaves a seeker's tries, and a note that they're typing" with test_tabs {
  play(() => {
    Walkers { trail, bo, .. } = underway()
    tab = bo.open_tab("/trails/{trail.id}")
    note(tab, "B", "12")
    expect trail.try_number(bo, "1") == :wrong(4)
    tab.type("Your number for A", "18")
    for i, has_sums in [true, false] {
      trail.show_digit_sums(has_sums)
      wait(5s)
      expect tab.value("Your number for A") == "18" and tab.value("Your number for B") == "12"
      expect trail.try_number(bo, "1") == :wrong(3 - i)
    }
  })
}
