import calls { Edit, Seen }
import server/access_test { Customer }
import server/scenarios { Reply, TestClient, anonymous, checkpoint }
import server/two_worlds
import ../share/course { Name }
import ../share/details { StopDetails }
import ../share/formula { Number }
import ../share/grid
import ./account { joined, mailed_code, signed_in }
import ./fixtures/harbor { Harbor, drafted_harbor, harbor_cover, published_harbor }
import ./fixtures/test_trail { TestTrail, place, plaque_of, typed_at }
import ./formulas
import ./main { play }
import ./notebook
import ./people { invited }
import ./plaques
import ./publishing
import ./reports
import ./reset
import ./seeking
import ./setting { Cover }
import ./stops

// This fails if a user can see or change what's another's, or use what's only for staff. It finds
// each export by itself. What the app is meant to share is listed here.
test "each route keeps users apart" with scenarios {
  set_time_limit(5m)
  access_test.run(play, set_up_users, [
    :shared("/_calls/account/join"),
    :shared("/_calls/reset/*"),
    :shared_reply("/_calls/listing/open_trails"),
    :shared("/_calls/seeking/outing"),
    :shared_input("/_calls/seeking/start", "id"),
  ])
}

// The test above lets a `:shared` route send anything. This one plays a scene twice, changing only
// a secret, and fails if any route then sends an outsider something different.
test "only staff can tell what a member's email address is" with scenarios {
  set_time_limit(5m)
  two_worlds.run(play, worlds => {
    (admin, (bo, _)) = (signed_in("admin"), invited("bo"))
    _ = worlds.secretly_either(
      owner: admin,
      outsiders: [bo, anonymous()],
      () => admin.post_call(Server.people.invite("Ann", "ann@example.com", :member)),
      () => admin.post_call(Server.people.invite("Ann", "amy@example.com", :member)),
    )

    set_and_walk_a_trail(bo, "bo")
  })
}

test "a seeker can't tell what the answers are, what's further on, or what others have noted"
    with scenarios {
  set_time_limit(10m)
  two_worlds.run(play, worlds => {
    harbor = published_harbor(joined("ann"))
    trail = harbor.trail
    (bo, cy) = (trail.seeker("bo"), trail.seeker("cy"))
    _ = worlds.secretly_either(
      owner: trail.setter,
      outsiders: [bo],
      () => republish_with(harbor, cy, year: 1890, name: "Windmill"),
      () => republish_with(harbor, cy, year: 1905, name: "Boathouse"),
    )

    // The next stop is at 413 031 or 416 301, and the last at 415 807 or 419 107.
    for miss in ["413030", "416302", "415807"] { _ = trail.try_number(bo, miss) }
    try_the_rest(bo, harbor)
    reset_a_password(bo)
  })
}

// 1890 and 1809 have the same digit sum, and the answers at the next stop don't. The test above has
// sums off, and years whose sums differ.
test "with digit sums on, a seeker learns no more of an answer than its sum, and no sum further on"
    with scenarios {
  set_time_limit(10m)
  two_worlds.run(play, worlds => {
    harbor = published_harbor(joined("ann"))
    trail = harbor.trail
    trail.show_digit_sums(true)
    (bo, cy) = (trail.seeker("bo"), trail.seeker("cy"))
    _ = worlds.secretly_either(
      owner: trail.setter,
      outsiders: [bo],
      () => republish_with(harbor, cy, year: 1890, name: "Windmill"),
      () => republish_with(harbor, cy, year: 1809, name: "Boathouse"),
    )

    expect trail.route_of(bo).clues().filter_map(clue => clue.digit_sum) == [18, 3]
    bo.send(Server.notebook.write(trail.id, "A", 1890, typed_at(Clock.now())))
    _ = trail.try_number(bo, "413030")
    try_the_rest(bo, harbor)
    reset_a_password(bo)
  })
}

// Bo is at the second of four stops, and the formula for the third has been withdrawn.
test "a seeker who awaits a repair can't tell what's drafted, what was lost, or what's been repaired further on"
    with scenarios {
  set_time_limit(10m)
  two_worlds.run(play, worlds => {
    harbor = drafted_harbor(joined("ann"))
    trail = harbor.trail
    inn = trail.setter.send(Server.stops.add(trail.id, place("The Inn", "417 390")))
    trail.set_formula(inn, "A * 221 + 363")
    trail.publish()
    bo = trail.seeker("bo", 2)
    trail.save_note(bo, "C", 1900)
    _ = worlds.secretly_either(
      owner: trail.setter,
      outsiders: [bo],
      () => lose_tablet_after(harbor, inn, year: 1900, to_inn: "A * 221 + 363", draft: none),
      () => lose_tablet_after(
        harbor,
        inn,
        year: 1910,
        to_inn: "C * 218 + 1010",
        draft: "A * 220 + 241",
      ),
    )

    // The last of these is right in the second world, but it comes during a pause.
    for guess in ["415380", "417390", "3", "4", "5", "415381"] { _ = trail.try_number(bo, guess) }
    try_the_rest(bo, harbor)
    reset_a_password(bo)
  })
}

// Bo is at the Chapel. A stop is added behind him, and his formula needs its clue.
test "a seeker who is sent back can't tell what stop they missed, or what formula needs it"
    with scenarios {
  set_time_limit(10m)
  two_worlds.run(play, worlds => {
    harbor = published_harbor(joined("ann"))
    trail = harbor.trail
    bo = trail.seeker("bo", 2)
    added = trail.setter.send(Server.stops.add(trail.id, place("New", "411 376"), harbor.chapel))
    _ = worlds.secretly_either(
      owner: trail.setter,
      outsiders: [bo],
      () => send_back_to(harbor, added, "Fish Market", year: 1890, to_beacon: "E * 219 + 1471"),
      () => send_back_to(harbor, added, "Boathouse", year: 1905, to_beacon: "E * 218 + 91"),
    )

    expect trail.route_of(bo).heading?.is_back == true
    for miss in ["411376", "415381"] { _ = trail.try_number(bo, miss) }
    try_the_rest(bo, harbor)
    reset_a_password(bo)
  })
}

// The stop's formula is the same in both worlds, and its name, place and question aren't.
fn send_back_to(harbor: Harbor, stop_id: Str, name: Name, year: Number, to_beacon: Text) -> Reply {
  trail = harbor.trail
  trail.set_first_answer(harbor.bell, year)
  relocate(trail, 1, place(name, grid.text(year * 218 + 10)))
  _ = trail.setter.send(Server.plaques.add(trail.id, stop_id, plaque_of(name, [(name, year)])))
  trail.set_formula(stop_id, "A * 218 + 10")
  trail.set_formula(harbor.chapel, "B * 34364 + 9")
  trail.set_formula(harbor.beacon, to_beacon)
  trail.setter.post_call(Server.publishing.publish(trail.id, Seen.of(trail.workbench().revision)))
}

// Publishes a new answer on the tablet, a place for the beacon and a formula for the inn. Then it
// loses the tablet, and may draft a repair.
fn lose_tablet_after(harbor: Harbor, inn: Str, year: Number, to_inn: Text, draft: Text?) -> Reply {
  trail = harbor.trail
  trail.set_first_answer(harbor.tablet, year)
  relocate(trail, 2, place("The Beacon", grid.text(year * 217 + 911)))
  trail.set_formula(harbor.beacon, "C * 217 + 911")
  trail.set_formula(inn, to_inn)
  trail.publish("It's now {to_inn}.")
  lost = trail.setter.post_call(Server.publishing.mark_gone(trail.id, harbor.tablet))
  if draft is some(repair) { trail.set_formula(harbor.beacon, repair) }
  lost
}

// two_worlds can't make up arguments for these by itself.
fn try_the_rest(outsider: TestClient, harbor: Harbor) {
  trail = harbor.trail
  was = place("Windmill", "413 031")
  _ = outsider.post_call(Server.stops.add(trail.id, was))
  _ = outsider.post_call(Server.stops.change(trail.id, harbor.chapel, Edit.of(was, was)))
  guess = Edit.of(Text("A × 218 + B × 84 + 3"), Text("B + 413019"))
  _ = outsider.post_call(Server.formulas.set(trail.id, harbor.chapel, guess))
}

// Nor can it make up a mailed code. This is for a second account, so the first stays signed in.
fn reset_a_password(outsider: TestClient) {
  _ = joined("spare")
  since = checkpoint()
  outsider.send(Server.reset.send_link("spare@example.com"))
  outsider.send(Server.reset.set_password(mailed_code("spare", since), "another-password"))
}

// Changes all that's hidden from a seeker at the first stop, and leaves their formula as it is.
fn republish_with(harbor: Harbor, rival: TestClient, year: Number, name: Name) -> Reply {
  trail = harbor.trail
  trail.set_first_answer(harbor.bell, year)
  trail.set_first_answer(harbor.tablet, year + 1)
  relocate(trail, 1, place(name, grid.text(year * 218 + 1011)))
  relocate(trail, 2, place(name, grid.text(year * 220 + 7)))
  trail.set_formula(harbor.beacon, "A * 219 + {year + 7}")
  trail.save_note(rival, "A", year)
  trail.setter.post_call(
    Server.publishing.publish(trail.id, Seen.of(trail.workbench().revision), name)
  )
}

fn relocate(trail: TestTrail, position: Size, details: StopDetails) {
  stop = trail.workbench().course.stops[position]
  _ = trail.setter.send(Server.stops.change(trail.id, stop.id, Edit.of(StopDetails(stop), details)))
}

// List what a lower role may use after `except`, so that a route that's added later is refused too.
const only_for_admins = """
  /_calls/people/* except /_calls/people/list /_calls/people/invite /_calls/people/withdraw
  /_calls/people/set_disabled
  """

// This is called for each of two users, on one server. If the test can't make an export work, it
// prints a line to add here, and a release waits for that.
fn set_up_users(name: Str) -> Customer {
  (user, signed_out, admin) = (joined(name), joined("old-{name}"), signed_in("admin"))
  expect signed_out.post("/_calls/sign_out", "").status() == 204
  ((clerk, _), (leaver, leaver_id)) =
    (invited("clerk-{name}", :staff), invited("left-{name}", :staff))
  set_and_walk_a_trail(user, name)
  Customer {
    people: [user],
    staff: [copy admin, copy clerk],  // They may see every user's data.
    staff_only: ["/_calls/people/*"],
    refused: [(signed_out, "/_calls/account/my_name"), (clerk, only_for_admins)],
    leavers: [(leaver, admin.new_call(Server.people.set_disabled(leaver_id, true)))],
  }
}

// This sends one working request to each export that the test can't find one for.
fn set_and_walk_a_trail(user: TestClient, name: Name) {
  harbor = drafted_harbor(user)
  trail = harbor.trail
  _ = user.send(Server.setting.change_cover(trail.id, Edit.of(harbor_cover, Cover {
    ..harbor_cover,
    title: name,
  })))

  relocate(trail, 0, place(name, "409 375"))
  trail.set_first_answer(harbor.bell, 1887)
  trail.publish()
  trail.close(harbor.chapel)
  trail.reopen(harbor.chapel)
  trail.publish()
  trail.discard()
  user.send(Server.seeking.start(trail.id))
  user.send(Server.reports.send(trail.id, harbor.bell))
  _ = trail.try_number(user, "1")

  // The test repeats this request, and can't use it unless that changes a row. So it's rubbed out,
  // and at the same time, since a later rubbing out would be kept.
  typed = typed_at(Clock.now())
  user.send(Server.notebook.write(trail.id, "B", 7, typed))
  user.send(Server.notebook.write(trail.id, "B", none, typed))

  Harbor { trail: draft, chapel, beacon, .. } = drafted_harbor(user)
  user.send(Server.stops.move(draft.id, chapel, beacon))
  user.send(Server.plaques.remove(draft.id, Seen.of(draft.workbench().course.plaques()[2])))
  user.send(Server.stops.remove(draft.id, Seen.of(draft.workbench().course.stops[2])))
}
