// Who may change each table, and how.
part of state

fn name_rules(before: State, after: State, edit tx: saved_state.Tx) {
  only_own_name =
    after.names.all_changes(before.names, (member_id, _, _) => member_id == tx.user_id)
  tx.guard_rule(
    "only staff can set someone else's name",
    only_own_name or tx.role >= Role.staff.rank(),
  )
}

fn trail_rules(before: State, after: State, edit tx: saved_state.Tx) {
  only_own_trails = after.trails.all_old_rows(before.trails, trail => trail.setter_id == tx.user_id)
    and after.trails.all_new_values(before.trails, trail => trail.setter_id, id => id == tx.user_id)
  kept_own_trails = tx.keeps_rule("only its setter can change a trail", only_own_trails)
  proved require kept_own_trails
}

fn draft_rules(before: State, after: State, edit tx: saved_state.Tx) {
  only_own_drafts = after.drafts.all_changes(before.drafts, (id, _, _) => {
    before.is_setter(tx.user_id, id) or after.is_setter(tx.user_id, id)
  })

  kept_own_drafts = tx.keeps_rule("only its setter can change a draft", only_own_drafts)
  proved require kept_own_drafts

  none_reused = after.drafts.all_changes(before.drafts, (_, old_row, new_row) => {
    (some(was), some(now)) = (old_row, new_row) else return true
    opened(was).letters_used <= opened(now).letters_used
  })

  kept_letters = tx.keeps_rule("a letter isn't handed out again", none_reused)
  proved require kept_letters
}

fn edition_rules(before: State, after: State, edit tx: saved_state.Tx) {
  only_own_editions =
    after.editions.all_changes(before.editions, (id, _, _) => before.is_setter(tx.user_id, id))
  kept_own_editions = tx.keeps_rule("only its setter can publish a trail", only_own_editions)
  proved require kept_own_editions

  same_stops = after.editions.all_changes(before.editions, (_, old_row, new_row) => {
    was = old_row else return true
    now = new_row else return false
    opened(now).keeps_route(opened(was))
  })

  kept_stops = tx.keeps_rule("a published trail keeps its stops, in their order", same_stops)
  proved require kept_stops
}

fn walk_rules(before: State, after: State, edit tx: saved_state.Tx) {
  only_own_walks = after.walks.all_changes(before.walks, (key, _, _) => key.1 == tx.user_id)
  kept_own_walks = tx.keeps_rule("only a seeker can change their walk", only_own_walks)
  proved require kept_own_walks

  only_forward = after.walks.all_changes(before.walks, (_, old_walk, new_walk) => {
    walk = new_walk else return false
    was = old_walk?.reached() else 0
    was <= walk.reached() <= was + 1
  })

  kept_forward = tx.keeps_rule("a walk only goes forward, a stop at a time", only_forward)
  proved require kept_forward

  same_steps = after.walks.all_changes(before.walks, (_, old_walk, new_walk) => {
    (some(was), some(now)) = (old_walk, new_walk) else return true
    now.serials().starts_with(was.serials())
  })

  kept_steps = tx.keeps_rule("a walk keeps the stops that it has reached", same_steps)
  proved require kept_steps
}

fn note_rules(before: State, after: State, edit tx: saved_state.Tx) {
  only_own_notes = after.notes.all_changes(before.notes, (key, _, _) => key.1 == tx.user_id)
  kept_own_notes = tx.keeps_rule("only a seeker can change their notes", only_own_notes)
  proved require kept_own_notes
}

// With the rules above, this makes a course its setter's, and a note its seeker's.
fn private_row_rules(before: State, after: State, edit tx: saved_state.Tx) {
  all_owned = after.drafts.all_new_values(before.drafts, row => row.owner, id => id == tx.user_id)
    and after.editions.all_new_values(before.editions, row => row.owner, id => id == tx.user_id)
    and after.notes.all_new_values(before.notes, row => row.owner, id => id == tx.user_id)
  kept_owners = tx.keeps_rule("a private row is owned by whoever saves it", all_owned)
  proved require kept_owners
}

fn report_rules(before: State, after: State, edit tx: saved_state.Tx) {
  honest_reports = after.reports.all_changes(before.reports, (key, _, report) => {
    if report is none { before.is_setter(tx.user_id, key.0) } else { key.2 == tx.user_id }
  })

  kept_reports =
    tx.keeps_rule("a report is made by its seeker, and cleared by the setter", honest_reports)
  proved require kept_reports
}

fn State.is_setter(self, user_id: Str, trail_id: Str) -> Bool {
  @trails.get(trail_id) is some(trail) and trail.setter_id == user_id
}
