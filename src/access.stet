// Who may see and do what. Queries and mutations get their rows from these functions, and don't
// test the user themselves.
import calls
import server/backend { User }
import ./state { State, Trail }

// The trails that the user has set, with their ids, newest first.
pub fn own_trails(db: State, user: User) -> List<(Text, Trail)> {
  db.trails.all_with_key(it => it.setter, user.id).reversed().to_list()
}
