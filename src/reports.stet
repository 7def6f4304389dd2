// Seekers are the first to notice that a plaque has gone. A report tells the setter, and changes
// nothing until she decides.
import calls { Seen }
import server/backend { Tx, User }
import ./access
import ./account
import ./state { State }

pub data ReportedPlaque { key plaque_id: Text, seekers: List<Text> = [], latest: Moment }

export query list(user: User, db: State, id: Text) -> List<ReportedPlaque> {
  claim if succeeds { access.has_set(db, user, id) }

  on_trail(db, user, id)
}

pub fn on_trail(db: State, user: User, id: Str) -> List<ReportedPlaque> {
  var by_plaque = Map<Text, ReportedPlaque>()
  for ((_, plaque_id, seeker_id), at) in access.reports_to_setter(db, user, id) {
    edit reported = by_plaque.get_or_insert(plaque_id, ReportedPlaque { plaque_id, latest: at })
    reported.seekers.push(account.name_of(db, seeker_id))
    if at > reported.latest { reported.latest = at }
  }

  by_plaque.values()
}

export mutation send(user: User, edit db: State, edit tx: Tx, id: Text, plaque_id: Text) {
  plaques = access.route_so_far(db, user, id).plaques()
  plaque = plaques.first_where(plaque => plaque.id == plaque_id)
    else fail calls.not_found("That plaque isn't at any stop that you've reached.")
  if plaque.is_gone {
    fail calls.invalid("The setter already knows that it's gone.")
  }

  db.reports.put((id, plaque_id, user.id), tx.now)
}

export mutation dismiss(user: User, edit db: State, id: Text, seen: Seen<ReportedPlaque>) {
  reported = on_trail(db, user, id)
  saved = reported.first_where(it => it.plaque_id == seen.value.plaque_id) else return
  seen.check_unchanged(saved)
  clear(edit db, user, id, saved.plaque_id)
}

pub fn clear(edit db: State, user: User, id: Str, plaque_id: Str) {
  _ = access.own_trail(db, user, id)
  for (_, _, seeker_id) in db.reports.all().under((id, plaque_id)).keys() {
    db.reports.remove((id, plaque_id, seeker_id))
  }
}
