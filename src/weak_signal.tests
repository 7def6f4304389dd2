// Notes that are typed with a weak signal, or with none.
import test_server { NetworkMode }
import test_tabs { BrowserTab, css, open_blank_tab, open_tab }
import server/scenarios { TestClient, kill, start, wait }
import ../share/formula { Number }
import ./account { joined, sign_in_by_form, signed_in }
import ./fixtures/example_trail { Walkers, published_example, underway }
import ./fixtures/note_fields { fields, marked, note, refused, restore_signal, warnings }
import ./fixtures/test_trail { TestTrail, typed_at }
import ./main { play }
import ./notebook

with scenarios

fn note_both_offline(trail: TestTrail, seeker: TestClient) -> BrowserTab {
  tab = seeker.open_tab("/trails/{trail.id}")
  tab.set_network(:offline)
  note(tab, "A", "1887")
  note(tab, "B", "12")
  tab
}

test "notes that are typed with no signal stay in their fields, and are saved when it returns"
    with test_tabs {
  set_time_limit(2m)
  play(() => {
    trail = published_example(joined("ann"))
    bo = trail.seeker("bo")
    tab = note_both_offline(trail, bo)
    wait(10m)
    expect fields(tab) == ["1887", "12"] and marked(tab) == ["A", "B"]
    expect tab.texts(css(".unsaved")) == ["Unsaved", "Unsaved"] and trail.saved_notes(bo).is_empty()

    tab.set_network(:ok)
    wait(5s)
    expect fields(tab) == ["1887", "12"] and marked(tab).is_empty()
    expect tab.texts(css(".working")) == ["From your notes: 1887 × 218 + 12 × 84 + 3 = 412377"]
    expect fields(bo.open_tab("/trails/{trail.id}", browser: "tablet")) == ["1887", "12"]
  })
}

test "unsaved notes last through a hidden tab's reload" with test_tabs {
  set_time_limit(2m)
  play(() => {
    trail = published_example(joined("ann"))
    bo = trail.seeker("bo")
    tab = note_both_offline(trail, bo)
    wait(5s)
    tab.hide()
    wait(10m)
    tab.set_network(:ok)
    tab.reload()
    tab.show()
    wait(5s)
    expect fields(tab) == ["1887", "12"] and trail.saved_notes(bo) == ["A = 1887", "B = 12"]
    expect marked(tab).is_empty() and not tab.is_visible("Dismiss")
  })
}

test "unsaved notes last through a closed tab, and are saved from any screen" with test_tabs {
  play(() => {
    trail = published_example(joined("ann"))
    bo = trail.seeker("bo")
    tab = note_both_offline(trail, bo)
    wait(1m)
    tab.close()
    wait(each(1h, 72h))
    restore_signal("bo")
    again = bo.open_tab(each("/trails/{trail.id}", "/"))
    wait(5s)
    expect trail.saved_notes(bo) == ["A = 1887", "B = 12"]
    again.visit("/trails/{trail.id}")
    expect fields(again) == ["1887", "12"]
  })
}

test "unsaved notes wait for their own seeker, if someone else signs in on the device"
    with test_tabs {
  play(() => {
    trail = published_example(joined("ann"))
    (bo, cy) = (trail.seeker("bo"), trail.seeker("cy"))
    tab = open_tab("/trails/{trail.id}", browser: "borrowed")
    sign_in_by_form(tab, "bo", "a-password")
    tab.set_network(:offline)
    note(tab, "A", "1887")
    note(tab, "B", "12")
    wait(1m)
    tab.click("Sign out")
    wait(1m)
    tab.close()
    restore_signal("borrowed")

    again = open_tab("/trails/{trail.id}", browser: "borrowed")
    sign_in_by_form(again, "cy", "a-password")
    wait(1m)
    expect fields(again) == ["", ""] and not again.screen().contains("1887")
    expect trail.saved_notes(cy).is_empty() and trail.saved_notes(bo).is_empty()

    again.click("Sign out")
    again.visit("/trails/{trail.id}")
    sign_in_by_form(again, "bo", "a-password")
    wait(5s)
    expect fields(again) == ["1887", "12"] and trail.saved_notes(bo) == ["A = 1887", "B = 12"]
    expect trail.saved_notes(cy).is_empty()
  })
}

test "a note outlasts a stopped server, or a line that loses every call or reply" with test_tabs {
  set_time_limit(2m)
  play(() => {
    trail = published_example(joined("ann"))
    bo = trail.seeker("bo")
    (tab, trouble) = (bo.open_tab("/trails/{trail.id}"), each(0..3))
    match trouble {
      0 => kill()
      1 => tab.set_network(:lost_request(test_server.every_time))
      else => tab.set_network(:lost_reply(test_server.every_time))
    }

    note(tab, "A", "1887")
    wait(10m)
    expect fields(tab) == ["1887", ""] and marked(tab) == ["A"]
    if trouble == 0 { start([]) } else { tab.set_network(:ok) }
    wait(1m)
    expect trail.saved_notes(bo) == ["A = 1887"]
      and marked(tab).is_empty()
      and refused(tab).is_empty()
  })
}

test "unsaved notes outlast his session, and aren't given to whoever signs in next" with test_tabs {
  play(() => {
    trail = published_example(joined("ann"))
    (bo, _) = (trail.seeker("bo"), trail.seeker("cy"))
    tab = open_tab("/trails/{trail.id}", browser: "borrowed")
    sign_in_by_form(tab, "bo", "a-password")
    tab.set_network(:offline)
    note(tab, "A", "1887")

    // This ends his other sessions.
    bo.send(Server.account.change_password("a-password", "a-password"))
    tab.set_network(:ok)
    wait(1m)
    name = each("bo", "cy")
    sign_in_by_form(tab, name, "a-password")
    wait(1m)
    expect trail.saved_notes(signed_in(name)) == if name == "bo" { ["A = 1887"] } else { [] }
    expect tab.screen().contains("1887") == (name == "bo")
  })
}

test "a correction and a rubbing out wait for a signal too, and a mistake holds nothing up"
    with test_tabs {
  play(() => {
    trail = published_example(joined("ann"))
    bo = trail.seeker("bo")
    tab = bo.open_tab("/trails/{trail.id}")
    note(tab, "A", "1837")
    note(tab, "B", "12")
    tab.set_network(:offline)
    note(tab, "A", "1887")
    note(tab, "B", "")
    wait(1m)
    expect fields(tab) == ["1887", ""] and marked(tab) == ["A", "B"]
    expect tab.texts(css(".working")) == ["Note B to see the sum worked out."]
    tab.set_network(:ok)
    wait(5s)
    expect trail.saved_notes(bo) == ["A = 1887"]

    note(tab, "B", "12a")
    expect tab.has_text(css("body"), "That wasn't noted. Every answer is a whole number")
    note(tab, "A", "1888")
    expect trail.saved_notes(bo) == ["A = 1888"] and marked(tab).is_empty()
  })
}

table Field | letter: Str {
  a         | "A"
  b         | "B"
}

table Signal   | mode: NetworkMode {
  good         | :ok
  gone         | :offline
  loses_call   | :lost_request(2)
  loses_reply  | :lost_reply(2)
  delays_call  | :late_request(20s)
  delays_reply | :late_reply(20s)
  repeats      | :repeat(20s)
}

type Mishap = nothing | short_wait | long_wait | pocketed | reloaded | closed | second_tab

// He types a number, or rubs one out, on some signal, and then something happens.
data Round { signal: Signal, field: Field, number: u8?, mishap: Mishap }
type Rounds = List<Round> where 4 <= it.size <= 6

// Returns the tab that he goes on in. A page can't be loaded with no signal.
fn suffer(mishap: Mishap, tab: BrowserTab, seeker: TestClient, signal: Signal) -> BrowserTab {
  address = tab.address()
  if mishap is :closed { tab.close() }
  if mishap is :reloaded | :closed | :second_tab and signal is :gone { restore_signal("bo") }
  match mishap {
    :nothing => {}
    :short_wait => wait(3s)
    :long_wait => wait(90s)
    :pocketed => {
      tab.hide()
      wait(90s)
      tab.show()
    }
    :reloaded => tab.reload()
    :closed | :second_tab => return seeker.open_tab(address)
  }

  tab
}

fn play_rounds(rounds: [Round]) {
  play(() => {
    trail = published_example(joined("ann"))
    bo = trail.seeker("bo")
    var tab = bo.open_tab("/trails/{trail.id}"), typed: List<Text> = ["", ""]
    for round in rounds {
      tab.set_network(round.signal.mode, optional: true)
      typed[Int(round.field)] = if round.number is some(number) { "{number}" } else { "" }
      note(tab, round.field.letter, typed[Int(round.field)])
      tab = suffer(round.mishap, tab, bo, round.signal)
      expect fields(tab) == typed
      for field in Field.all {
        expect marked(tab).has(field.letter) or saved_text(trail, bo, field) == typed[Int(field)]
      }
    }

    tab.set_network(:ok)
    wait(2m)
    expect fields(tab) == typed and marked(tab).is_empty() and not tab.is_visible("Dismiss")
    expect Field.all.map(field => saved_text(trail, bo, field)) == typed
  })
}

fn saved_text(trail: TestTrail, seeker: TestClient, field: Field) -> Text {
  trail.saved_notes(seeker).filter_map(it => it.strip_prefix("{field.letter} = ")).join("")
}

test "each field has what he last typed in it, saved or marked, whatever the signal and the tab do" (
  rounds: Rounds,
) with test_tabs {
  set_time_limit(5m)
  play_rounds(rounds)
}

test "that holds for each mishap on each signal" with test_tabs {
  set_time_limit(5m)
  signal = each(Signal.all)
  play_rounds(Mishap.all.map(mishap => Round {
    signal,
    field: :a,
    number: u8(Int(mishap)),
    mishap,
  }))
}

test "a note that's held up on its way doesn't undo what he types after a reload" with test_tabs {
  play_rounds([
    Round { signal: :delays_call, field: :a, number: 37, mishap: :reloaded },
    Round { signal: :good, field: :a, number: each(some(u8(87)), none), mishap: :nothing },
  ])
}

test "a note that isn't getting through holds up neither the next page nor an unlock"
    with test_tabs {
  play(() => {
    trail = published_example(joined("ann"))
    tab = trail.seeker("bo").open_tab("/trails/{trail.id}")
    tab.set_network(:lost_reply(test_server.every_time), only: "notebook/write")
    note(tab, "A", "1887")
    tab.reload()
    expect fields(tab) == ["1887", ""]
    tab.type("Your result", "412377")
    tab.click("Unlock")
    expect tab.is_visible("Stop 2 of 5")
  })
}

test "a number whose field hasn't been left is noted when the phone is pocketed" with test_tabs {
  play(() => {
    trail = published_example(joined("ann"))
    bo = trail.seeker("bo")
    tab = bo.open_tab("/trails/{trail.id}")
    tab.set_network(:offline)
    tab.type("Your number for A", "1887")
    tab.hide()
    wait(5s)
    tab.close()
    wait(72h)
    restore_signal("bo")
    again = bo.open_tab("/trails/{trail.id}")
    wait(5s)
    expect fields(again) == ["1887", ""] and trail.saved_notes(bo) == ["A = 1887"]
  })
}

test "of two devices' notes, the one that was typed later is kept, and he's shown the other"
    with test_tabs {
  play(() => {
    trail = published_example(joined("ann"))
    bo = trail.seeker("bo")
    (phone, tablet) =
      (bo.open_tab("/trails/{trail.id}"), bo.open_tab("/trails/{trail.id}", browser: "tablet"))
    phone.set_network(:offline)
    note(phone, "A", "1837")
    wait(1m)
    note(tablet, "A", "1887")
    note(tablet, "B", "21")
    wait(1m)
    note(phone, "B", "12")
    phone.set_network(:ok)
    wait(5s)
    expect trail.saved_notes(bo) == ["A = 1887", "B = 12"]
    expect [phone, tablet].all(tab => fields(tab) == ["1887", "12"] and marked(tab).is_empty())
    expect refused(tablet).is_empty()
      and refused(phone) == [
        "Your 1837 for A (“In what year was it cast?”) wasn't saved. A later change to that note has been kept.",
      ]

    note(phone, "A", "1837")
    expect trail.saved_notes(bo) == ["A = 1837", "B = 12"] and refused(phone).is_empty()
  })
}

test "he can replace a note from a device whose clock is ahead" with test_tabs {
  play(() => {
    trail = published_example(joined("ann"))
    bo = trail.seeker("bo")
    bo.send(
      Server.notebook.write(
        trail.id,
        "A",
        each(some(Number(1837)), none),
        typed_at(Clock.now() + 24h),
      )
    )
    tab = bo.open_tab("/trails/{trail.id}")
    for number in ["1887", "", "1888"] { note(tab, "A", number) }
    expect trail.saved_notes(bo) == ["A = 1888"] and refused(tab).is_empty()
  })
}

test "a note whose clue has been removed is shown until he dismisses it, and holds up no other"
    with test_tabs {
  play(() => {
    trail = published_example(joined("ann"))
    bo = trail.seeker("bo")
    tab = note_both_offline(trail, bo)
    trail.lose("Fog bell")
    trail.remove("Fog bell")
    trail.publish()
    tab.set_network(:ok)
    wait(5s)
    told: List<Text> = [
      "Your 1887 for A (“In what year was it cast?”) wasn't saved. That clue isn't at any stop that you've reached.",
    ]
    expect refused(tab) == told and trail.saved_notes(bo) == ["B = 12"]

    tab.close()
    again = bo.open_tab("/")
    wait(1s)
    expect refused(again) == told
    again.click("Dismiss the unsaved note for A")
    again.reload()
    expect refused(again).is_empty()
  })
}

test "he's told of a rubbing out whose clue has been removed, too" with test_tabs {
  play(() => {
    Walkers { trail, bo, .. } = underway()
    tab = bo.open_tab("/trails/{trail.id}")
    note(tab, "A", "1887")
    note(tab, "B", "12")
    tab.set_network(:offline)
    note(tab, "A", "")
    trail.lose("Fog bell")
    trail.remove("Fog bell")
    trail.publish()
    tab.set_network(:ok)
    wait(5s)
    expect refused(tab) == [
      "Your note for A (“In what year was it cast?”) wasn't rubbed out. That clue isn't at any stop that you've reached.",
    ]
    expect tab.value("Your number for B") == "12"
  })
}

test "a note is saved though its plaque has gone and its stop has closed meanwhile" with test_tabs {
  play(() => {
    Walkers { trail, cy, .. } = underway()
    tab = cy.open_tab("/trails/{trail.id}")
    tab.set_network(:offline)
    note(tab, "C", "1921")
    trail.lose("Slate tablet")
    trail.close("chapel")
    tab.set_network(:ok)
    wait(10s)
    tab.reload()
    expect tab.texts(css(".stop-mark")) == ["Closed"]
    expect tab.texts(css(".plaque.gone h3")) == ["Slate tablet"] and tab.is_visible("Gone")
    expect tab.value("Your number for C") == "1921" and trail.saved_notes(cy) == ["C = 1921"]
    expect marked(tab).is_empty() and warnings(tab).is_empty() and refused(tab).is_empty()
  })
}
