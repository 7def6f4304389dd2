// What's true of every draft and edition, whichever release saved it. These are guarded on each
// change and not proved, since they go by ids, and no proof can tell that the store's ids differ.
// The exception is the rule on letters, which `State.rules` also proves of every route.
part of state

// These look at a draft or an edition by itself.
fn course_invariants(before: State, after: State, edit checks: saved_state.Checks) {
  own_ids = all_saved(before.drafts, after.drafts, draft => draft.course.has_distinct_ids())
  checks.guard_rule("no two stops or plaques share an id", own_ids)

  open_ends = all_saved(before.editions, after.editions, edition => has_open_ends(edition.course))
  checks.guard_rule("a trail's first and last stops are open", open_ends)
}

// These compare a trail's draft with its edition.
fn trail_invariants(before: State, after: State, edit checks: saved_state.Checks) {
  own_letters = all_changed_trails(before, after, id => after.check_letters(id))
  checks.guard_rule("each letter belongs to one clue alone", own_letters)

  both_gone = all_changed_trails(before, after, id => after.courses_agree(id, shows_losses))
  checks.guard_rule("a plaque that's gone from the draft is gone for seekers", both_gone)

  both_closed = all_changed_trails(before, after, id => after.courses_agree(id, shows_closings))
  checks.guard_rule("a stop that's closed in the draft is closed for seekers", both_closed)
}

// Tests each row that was added or edited.
fn all_saved<T: Copy + Owned + Equal>(
  before: store.Table<Text, Private<T>>,
  after: store.Table<Text, Private<T>>,
  passes: fn(T) -> Bool,
) -> Bool {
  after.all_changes(before, (_, _, new_row) => passes(opened(new_row else return true)))
}

// Tests the id of each trail whose draft or edition has changed.
fn all_changed_trails(before: State, after: State, passes: fn(Text) -> Bool) -> Bool {
  after.drafts.all_changes(before.drafts, (id, _, _) => passes(id))
    and after.editions.all_changes(before.editions, (id, _, _) => passes(id))
}

fn has_open_ends(course: Course) -> Bool {
  course.stops.all(stop => not (stop.is_closed and course.is_end(stop.id)))
}

// This is true if the trail has been deleted, or has never been published.
fn State.courses_agree(self, trail_id: Str, agree: fn(Course, Course) -> Bool) -> Bool {
  (some(draft), some(edition)) = (@drafts.get(trail_id), @editions.get(trail_id)) else return true
  agree(opened(draft).course, opened(edition).course)
}

fn shows_losses(draft: Course, published: Course) -> Bool {
  still_there = Set.of(draft.plaques().filter(it => not it.is_gone).map(it => it.id))
  published.plaques().all(plaque => plaque.is_gone or still_there.has(plaque.id))
}

fn shows_closings(draft: Course, published: Course) -> Bool {
  draft.stops.all(stop => not (stop.is_closed and published.has_open(stop.id)))
}

// ## Letters

// The published course can become the draft again, so its letters count as handed out too.
pub spec fn State.has_unique_letters(self, trail_id: Text) -> Bool {
  draft = @draft(trail_id) else return @edition(trail_id) is none
  draft.has_unique_letters()
    and if @edition(trail_id) is some(edition) {
      letters.are_unique(edition.course.stops, draft.letters_used)
    }
}

pub spec fn State.is_valid(self) -> Bool {
  every trail_id: Text { @has_unique_letters(trail_id) }
}

pub proof fn new_state_is_valid() { claim State {}.is_valid() }

fn State.check_letters(self, trail_id: Str) -> Bool {
  claim result == @has_unique_letters(trail_id)

  stored = @drafts.get(trail_id) else return not @editions.has(trail_id)
  draft = opened(stored)
  if not letters.check_unique(draft.course.stops, draft.letters_used) { return false }
  published = @editions.get(trail_id) else return true
  letters.check_unique(opened(published).course.stops, draft.letters_used)
}
