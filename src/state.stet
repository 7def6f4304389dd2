// What the server saves, and the rules that it follows. Rows are held in memory, and each change is
// synced to a log on disk before the reply is sent.
import server/members
import server/private_rows { Private, read_as }
import server/saved_state
import server/store
import ../share/course { Course, Stop, hides_answers, needs_its_clues }
import ../share/formula { Formula, Number }
import ./edition { Edition, hides_published }
import ./letters
import ./roles { Role }
import ./walk { Walk }

// A form shows the message that follows each `where`.
pub type UserName = Text
  where not it.is_blank() and it.char_count() <= 100, "Enter a name of up to 100 characters."

pub type Title = Text
  where not it.is_blank() and it.char_count() <= 80, "Enter a title of up to 80 characters."

pub type Area = Text
  where not it.is_blank() and it.char_count() <= 80, "Enter a town or area of up to 80 characters."

pub type Summary = Text where it.char_count() <= 500, "Keep the summary to 500 characters."

// A closed trail takes no new seekers, but those who have started can go on.
pub type Status = draft | open | closed

// What's on a trail's cover. None of it is secret once the trail is open. `published_stops`
// counts the stops that it was first published with, and `stops_gained` is how many more are
// open now, which may be negative.
pub data Trail {
  setter_id: Text,
  title: Title,
  area: Area,
  summary: Summary,
  status: Status = :draft,
  published_stops: Size = 0,
  stops_gained: Int = 0,
  shows_digit_sums: Bool = false,
}

pub fn Trail.open_stops(self) -> Int { @published_stops + @stops_gained }

pub data TrailIndexes { setter: store.Index<Text>, status: store.Index<Text> }

pub TrailIndexes is store.Indexes<Text, Trail> {
  fn add_keys(edit self, _id: Text, trail: Trail) {
    @setter.add(trail.setter_id)
    @status.add(trail.status.name)
  }
}

// The course that a setter works on. `revision` goes up with each edit. Letters are handed out in
// order and never reused, so a seeker's old note can't end up under a new clue.
pub data Draft { course: Course = Course {}, revision: Int = 0, letters_used: Size = 0 }

pub spec fn Draft.has_unique_letters(self) -> Bool {
  letters.are_unique(@course.stops, @letters_used)
}

// `latest` is a trail's id, and the serial of the stop that the seeker reached most recently.
pub data WalkIndexes { seeker: store.Index<Text>, latest: store.Index<(Text, Int)> }

pub WalkIndexes is store.Indexes<(Text, Text), Walk> {
  fn add_keys(edit self, key: (Text, Text), walk: Walk) {
    (trail_id, seeker_id) = key
    @seeker.add(seeker_id)
    @latest.add((trail_id, walk.serial_at(walk.reached() - 1)))
  }
}

// What a seeker read for a clue, with the question that their page showed, and the clue's count of
// changes as the note was saved. `missed_a_change` says that their page hadn't heard of them all.
// `typed_at` is by their own device, and is none if an earlier release's page sent the note. One
// that's rubbed out has no number, and is kept so that an earlier one can't arrive late and bring
// it back.
pub data Note {
  letter: Text,
  number: Number?,
  question: Text,
  answer_changes: Int = 0,
  missed_a_change: Bool = false,
  typed_at: Moment? = none,
}

pub type State {
  // By user id. Show these to others, and not email addresses.
  pub names: store.Table<Text, UserName> = store.Table(),
  pub trails: store.Table<Text, Trail, store.InMemory, TrailIndexes> = store.Table(),  // by id

  // By trail id, and owned by the trail's setter. Only save_edition changes an edition.
  pub drafts: store.Table<Text, Private<Draft>> = store.Table(),
  pub readonly editions: store.Table<Text, Private<Edition>> = store.Table(),

  // By trail id and seeker id. Only save_walk changes it.
  pub readonly walks: store.Table<(Text, Text), Walk, store.InMemory, WalkIndexes> = store.Table(),

  // By trail id, seeker id and letter, and owned by the seeker.
  pub notes: store.Table<(Text, Text, Text), Private<Note>> = store.Table(),

  // When a seeker said that they couldn't find a plaque, by trail id, plaque id and seeker id.
  pub reports: store.Table<(Text, Text, Text), Moment> = store.Table(),
}

pub State is store.Tables

// main.stet lists the mutations that may call this and the next.
pub fn State.save_walk(edit self, trail_id: Str, seeker_id: Str, take walk: Walk) {
  @walks.put((trail_id, seeker_id), walk)
}

pub fn State.save_edition(edit self, trail_id: Str, setter_id: Str, take edition: Edition) {
  proved require if @is_valid() {
    @draft(trail_id) is some(draft) and letters.are_unique(edition.course.stops, draft.letters_used)
  }

  claim if (old self).is_valid() { @is_valid() }

  @editions.put(trail_id, Private(setter_id, edition))
}

// This and the next two let a claim look inside a private row. No code can call them.
pub spec fn State.draft(self, trail_id: Text) -> Draft? {
  stored = try @drafts.row(trail_id)
  stored.read(read_as(stored.owner))
}

pub spec fn State.edition(self, trail_id: Text) -> Edition? {
  stored = try @editions.row(trail_id)
  stored.read(read_as(stored.owner))
}

pub spec fn State.note(self, trail_id: Text, seeker_id: Text, letter: Text) -> Note? {
  stored = try @notes.row((trail_id, seeker_id, letter))
  stored.read(read_as(seeker_id))
}

// What NOTES.md asks of a formula as it's saved, besides being right.
pub spec fn State.keeps_secrets(self, trail_id: Text, formula: Formula, stop: Stop) -> Bool {
  needs_its_clues(formula, stop.grid)
    and (if @draft(trail_id) is some(draft) { hides_answers(formula, draft.course.stops) })
    and if @edition(trail_id) is some(edition) { hides_published(formula, edition) }
}

// Whether the stop already has this formula, in the draft or as it was last published.
pub spec fn State.has_formula(self, trail_id: Text, stop_id: Text, formula: Formula) -> Bool {
  @draft(trail_id)?.course.formulas.get(stop_id) == formula
    or @edition(trail_id)?.course.formulas.get(stop_id) == formula
    or @edition(trail_id)?.withdrawn.get(stop_id) == formula
}

pub spec fn State.shows_sums(self, trail_id: Text) -> Bool {
  @trails.row(trail_id)?.shows_digit_sums == true
}

// How many stops a seeker has reached, which is 0 until they start.
pub spec fn State.reached(self, trail_id: Text, seeker_id: Text) -> Int {
  @walks.row((trail_id, seeker_id))?.arrivals.size else 0
}

pub const database = saved_state.Database<State>.new()

// Users sign in with an email address that they've shown is theirs. Their session is in a cookie.
pub const store_options: saved_state.Options = saved_state.Options {
  members: members.Options {
    token_transport: :cookie,
    names: :confirmed_emails,
    // So that an admin who leaves can be removed by another. Any admin can then demote or disable
    // the rest, so say that in your README.
    top_role: Role.admin.rank(),
  },
}

pub State is saved_state.Stored {
  keeps_members = true
  keeps_jobs = true
  staff_role = Role.staff.rank()  // The lowest rank for an export that takes `Staff`.

  // This runs after every change, whichever mutation, job or sign-up made it. If a rule is broken,
  // nothing is saved. state.tests breaks each one on purpose.
  fn rules(before: State, after: State, edit tx: saved_state.Tx) {
    State { names, trails, drafts, editions, walks, notes, reports } = after

    only_own_name = names.all_changes(before.names, (member_id, _, _) => member_id == tx.user_id)
    tx.guard_rule(
      "only staff can set someone else's name",
      only_own_name or tx.role >= Role.staff.rank(),
    )

    only_own_trails = trails.all_old_rows(before.trails, trail => trail.setter_id == tx.user_id)
      and trails.all_new_values(before.trails, trail => trail.setter_id, id => id == tx.user_id)
    kept_own_trails = tx.keeps_rule("only its setter can change a trail", only_own_trails)
    proved require kept_own_trails

    only_own_drafts = drafts.all_changes(before.drafts, (id, _, _) => {
      before.is_setter(tx.user_id, id) or after.is_setter(tx.user_id, id)
    })

    kept_own_drafts = tx.keeps_rule("only its setter can change a draft", only_own_drafts)
    proved require kept_own_drafts

    none_reused = drafts.all_changes(before.drafts, (_, old_row, new_row) => {
      (some(was), some(now)) = (old_row, new_row) else return true
      (was.read(read_as(was.owner)) else never).letters_used
        <= (now.read(read_as(now.owner)) else never).letters_used
    })

    kept_letters = tx.keeps_rule("a letter isn't handed out again", none_reused)
    proved require kept_letters

    only_own_editions =
      editions.all_changes(before.editions, (id, _, _) => before.is_setter(tx.user_id, id))
    kept_own_editions = tx.keeps_rule("only its setter can publish a trail", only_own_editions)
    proved require kept_own_editions

    same_stops = editions.all_changes(before.editions, (_, old_row, new_row) => {
      was = old_row else return true
      now = new_row else return false
      (now.read(read_as(now.owner)) else never).keeps_route(was.read(read_as(was.owner)) else never)
    })

    kept_stops = tx.keeps_rule("a published trail keeps its stops, in their order", same_stops)
    proved require kept_stops

    only_own_walks = walks.all_changes(before.walks, (key, _, _) => key.1 == tx.user_id)
    kept_own_walks = tx.keeps_rule("only a seeker can change their walk", only_own_walks)
    proved require kept_own_walks

    only_forward = walks.all_changes(before.walks, (_, old_walk, new_walk) => {
      walk = new_walk else return false
      was = old_walk?.reached() else 0
      was <= walk.reached() <= was + 1
    })

    kept_forward = tx.keeps_rule("a walk only goes forward, a stop at a time", only_forward)
    proved require kept_forward

    same_steps = walks.all_changes(before.walks, (_, old_walk, new_walk) => {
      (some(was), some(now)) = (old_walk, new_walk) else return true
      now.serials().starts_with(was.serials())
    })

    kept_steps = tx.keeps_rule("a walk keeps the stops that it has reached", same_steps)
    proved require kept_steps

    only_own_notes = notes.all_changes(before.notes, (key, _, _) => key.1 == tx.user_id)
    kept_own_notes = tx.keeps_rule("only a seeker can change their notes", only_own_notes)
    proved require kept_own_notes

    // With the rules above, this makes a course its setter's, and a note its seeker's.
    all_owned = drafts.all_new_values(before.drafts, row => row.owner, id => id == tx.user_id)
      and editions.all_new_values(before.editions, row => row.owner, id => id == tx.user_id)
      and notes.all_new_values(before.notes, row => row.owner, id => id == tx.user_id)
    kept_owners = tx.keeps_rule("a private row is owned by whoever saves it", all_owned)
    proved require kept_owners

    honest_reports = reports.all_changes(before.reports, (key, _, report) => {
      if report is none { before.is_setter(tx.user_id, key.0) } else { key.2 == tx.user_id }
    })

    kept_reports =
      tx.keeps_rule("a report is made by its seeker, and cleared by the setter", honest_reports)
    proved require kept_reports

    // No route trips the guard on letters, below.
    if not tx.skips_proof {
      proved require if before.is_valid() { after.is_valid() }
    }
  }

  // A new release also tests these on the rows that it starts with.
  fn invariants(before: State, after: State, edit checks: saved_state.Checks) {
    all_sound = after.editions.all_changes(before.editions, (_, _, new_row) => {
      stored = new_row else return true
      stored.read(read_as(stored.owner)) is some(edition) and edition.course.is_sound()
    })

    kept_sound = checks.keeps_rule("every published formula is right", all_sound)
    proved require kept_sound

    own_letters = after.drafts.all_changes(before.drafts, (id, _, _) => after.check_letters(id))
      and after.editions.all_changes(before.editions, (id, _, _) => after.check_letters(id))
    checks.guard_rule("each letter belongs to one clue alone", own_letters)

    // No proof can tell that the store's ids differ, so this rule and the rest are only guarded.
    own_ids = after.drafts.all_changes(before.drafts, (_, _, new_row) => {
      stored = new_row else return true
      stored.read(read_as(stored.owner))?.course.has_distinct_ids() == true
    })

    checks.guard_rule("no two stops or plaques share an id", own_ids)

    in_step = after.drafts.all_changes(before.drafts, (id, _, _) => after.shows_losses(id))
      and after.editions.all_changes(before.editions, (id, _, _) => after.shows_losses(id))
    checks.guard_rule("a plaque that's gone from the draft is gone for seekers", in_step)

    both_closed = after.drafts.all_changes(before.drafts, (id, _, _) => after.shows_closings(id))
      and after.editions.all_changes(before.editions, (id, _, _) => after.shows_closings(id))
    checks.guard_rule("a stop that's closed in the draft is closed for seekers", both_closed)

    open_ends = after.editions.all_changes(before.editions, (_, _, new_row) => {
      stored = new_row else return true
      course = (stored.read(read_as(stored.owner)) else never).course
      course.stops.all(stop => not (stop.is_closed and course.is_end(stop.id)))
    })

    checks.guard_rule("a trail's first and last stops are open", open_ends)
  }
}

fn State.is_setter(self, user_id: Str, trail_id: Str) -> Bool {
  @trails.get(trail_id) is some(trail) and trail.setter_id == user_id
}

// The published course can become the draft again, so its letters count as handed out too.
pub spec fn State.has_unique_letters(self, trail_id: Text) -> Bool {
  draft = @draft(trail_id) else return @edition(trail_id) is none
  draft.has_unique_letters()
    and if @edition(trail_id) is some(edition) {
      letters.are_unique(edition.course.stops, draft.letters_used)
    }
}

pub spec fn State.is_valid(self) -> Bool {
  every trail_id: Text { @has_unique_letters(trail_id) }
}

pub proof fn new_state_is_valid() { claim State {}.is_valid() }

fn State.check_letters(self, trail_id: Str) -> Bool {
  claim result == @has_unique_letters(trail_id)

  stored = @drafts.get(trail_id) else return not @editions.has(trail_id)
  draft = stored.read(read_as(stored.owner)) else never
  if not letters.check_unique(draft.course.stops, draft.letters_used) { return false }
  published = @editions.get(trail_id) else return true
  edition = published.read(read_as(published.owner)) else never
  letters.check_unique(edition.course.stops, draft.letters_used)
}

fn State.shows_losses(self, trail_id: Str) -> Bool {
  (some(stored), some(published)) =
    (@drafts.get(trail_id), @editions.get(trail_id)) else return true
  draft = stored.read(read_as(stored.owner)) else never
  edition = published.read(read_as(published.owner)) else never
  still_there = Set.of(draft.course.plaques().filter(it => not it.is_gone).map(it => it.id))
  edition.course.plaques().all(plaque => plaque.is_gone or still_there.has(plaque.id))
}

fn State.shows_closings(self, trail_id: Str) -> Bool {
  (some(stored), some(published)) =
    (@drafts.get(trail_id), @editions.get(trail_id)) else return true
  draft = stored.read(read_as(stored.owner)) else never
  edition = published.read(read_as(published.owner)) else never
  draft.course.stops.all(stop => not (stop.is_closed and edition.course.has_open(stop.id)))
}
