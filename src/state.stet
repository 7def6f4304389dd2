// What the server saves. Rows are held in memory, and each change is synced to a log on disk before
// the reply is sent.
part state/rules, state/invariants

import server/members
import server/private_rows { Private, read_as }
import server/saved_state
import server/store
import ../share/course { Course, Stop, hides_answers, needs_its_clues }
import ../share/formula { Formula }
import ../share/staleness { Note }
import ./edition { Edition, hides_published }
import ./letters
import ./roles { Role }
import ./walk { Walk }

// A form shows the message that follows each `where`.
pub type UserName = Text
  where not it.is_blank() and it.char_count() <= 100, "Enter a name of up to 100 characters."

pub type Title = Text
  where not it.is_blank() and it.char_count() <= 80, "Enter a title of up to 80 characters."

pub type Area = Text
  where not it.is_blank() and it.char_count() <= 80, "Enter a town or area of up to 80 characters."

pub type Summary = Text where it.char_count() <= 500, "Keep the summary to 500 characters."

// A closed trail takes no new seekers, but those who have started can go on.
pub type Status = draft | open | closed

// What's on a trail's cover. None of it is secret once the trail is open. It has its own count of
// stops so that a list of trails needn't open their editions. `published_stops` is how many it was
// first published with, which never changes, since last_serial needs it. `stops_gained` is how many
// more are open now, which may be negative. It's kept as a difference so that its default, 0, is
// right for a trail that was saved before stops could be added or closed.
pub data Trail {
  setter_id: Text,
  title: Title,
  area: Area,
  summary: Summary,
  status: Status = :draft,
  published_stops: Size = 0,
  stops_gained: Int = 0,
  shows_digit_sums: Bool = false,
}

pub fn Trail.open_stops(self) -> Int { @published_stops + @stops_gained }

// The last stop's serial. The first publishing hands out serials in order, from 0. The last stop
// then stays last and keeps its own, and a stop that's added before it gets a higher one.
pub fn Trail.last_serial(self) -> Int { @published_stops - 1 }

pub data TrailIndexes { setter: store.Index<Text>, status: store.Index<Text> }

pub TrailIndexes is store.Indexes<Text, Trail> {
  fn add_keys(edit self, _id: Text, trail: Trail) {
    @setter.add(trail.setter_id)
    @status.add(trail.status.name)
  }
}

// The course that a setter works on. `revision` goes up with each edit. Letters are handed out in
// order and never reused, so a seeker's old note can't end up under a new clue.
pub data Draft { course: Course = Course {}, revision: Int = 0, letters_used: Size = 0 }

pub spec fn Draft.has_unique_letters(self) -> Bool {
  letters.are_unique(@course.stops, @letters_used)
}

// `latest` is a trail's id, and the serial of the stop that the seeker reached most recently.
pub data WalkIndexes { seeker: store.Index<Text>, latest: store.Index<(Text, Int)> }

pub WalkIndexes is store.Indexes<(Text, Text), Walk> {
  fn add_keys(edit self, key: (Text, Text), walk: Walk) {
    (trail_id, seeker_id) = key
    @seeker.add(seeker_id)
    @latest.add((trail_id, walk.serial_at(walk.reached() - 1)))
  }
}

pub type State {
  // By user id. Show these to others, and not email addresses.
  pub names: store.Table<Text, UserName> = store.Table(),
  pub trails: store.Table<Text, Trail, store.InMemory, TrailIndexes> = store.Table(),  // by id

  // By trail id, and owned by the trail's setter. Only save_edition changes an edition.
  pub drafts: store.Table<Text, Private<Draft>> = store.Table(),
  pub readonly editions: store.Table<Text, Private<Edition>> = store.Table(),

  // By trail id and seeker id. Only save_walk changes it.
  pub readonly walks: store.Table<(Text, Text), Walk, store.InMemory, WalkIndexes> = store.Table(),

  // By trail id, seeker id and letter, and owned by the seeker.
  pub notes: store.Table<(Text, Text, Text), Private<Note>> = store.Table(),

  // When a seeker said that they couldn't find a plaque, by trail id, plaque id and seeker id.
  pub reports: store.Table<(Text, Text, Text), Moment> = store.Table(),
}

pub State is store.Tables

// main.stet lists the mutations that may call this and the next.
pub fn State.save_walk(edit self, trail_id: Str, seeker_id: Str, take walk: Walk) {
  @walks.put((trail_id, seeker_id), walk)
}

pub fn State.save_edition(edit self, trail_id: Str, setter_id: Str, take edition: Edition) {
  proved require if @is_valid() {
    @draft(trail_id) is some(draft) and letters.are_unique(edition.course.stops, draft.letters_used)
  }

  claim if (old self).is_valid() { @is_valid() }

  @editions.put(trail_id, Private(setter_id, edition))
}

// This and the next two let a claim look inside a private row. No code can call them.
pub spec fn State.draft(self, trail_id: Text) -> Draft? { opened(try @drafts.row(trail_id)) }

pub spec fn State.edition(self, trail_id: Text) -> Edition? { opened(try @editions.row(trail_id)) }

pub spec fn State.note(self, trail_id: Text, seeker_id: Text, letter: Text) -> Note? {
  stored = try @notes.row((trail_id, seeker_id, letter))
  stored.read(read_as(seeker_id))
}

// What NOTES.md asks of a formula as it's saved, besides being right.
pub spec fn State.keeps_secrets(self, trail_id: Text, formula: Formula, stop: Stop) -> Bool {
  needs_its_clues(formula, stop.grid)
    and (if @draft(trail_id) is some(draft) { hides_answers(formula, draft.course.stops) })
    and if @edition(trail_id) is some(edition) { hides_published(formula, edition) }
}

// Whether the stop already has this formula, in the draft or as it was last published.
pub spec fn State.has_formula(self, trail_id: Text, stop_id: Text, formula: Formula) -> Bool {
  @draft(trail_id)?.course.formulas.get(stop_id) == formula
    or @edition(trail_id)?.course.formulas.get(stop_id) == formula
    or @edition(trail_id)?.withdrawn.get(stop_id) == formula
}

pub spec fn State.shows_sums(self, trail_id: Text) -> Bool {
  @trails.row(trail_id)?.shows_digit_sums == true
}

// How many stops a seeker has reached, which is 0 until they start.
pub spec fn State.reached(self, trail_id: Text, seeker_id: Text) -> Int {
  @walks.row((trail_id, seeker_id))?.arrivals.size else 0
}

pub const database = saved_state.Database<State>.new()

// Users sign in with an email address that they've shown is theirs. Their session is in a cookie.
pub const store_options: saved_state.Options = saved_state.Options {
  members: members.Options {
    token_transport: :cookie,
    names: :confirmed_emails,
    // So that an admin who leaves can be removed by another. Any admin can then demote or disable
    // the rest, so say that in your README.
    top_role: Role.admin.rank(),
  },
}

pub State is saved_state.Stored {
  keeps_members = true
  keeps_jobs = true
  staff_role = Role.staff.rank()  // The lowest rank for an export that takes `Staff`.

  // This runs after every change, whichever mutation, job or sign-up made it. If a rule is broken,
  // nothing is saved. state.tests breaks each one on purpose.
  fn rules(before: State, after: State, edit tx: saved_state.Tx) {
    // A new table won't compile until it's listed here, so give it its rules then.
    State { names: _, trails: _, drafts: _, editions: _, walks: _, notes: _, reports: _ } = after

    name_rules(before, after, edit tx)
    trail_rules(before, after, edit tx)
    draft_rules(before, after, edit tx)
    edition_rules(before, after, edit tx)
    walk_rules(before, after, edit tx)
    note_rules(before, after, edit tx)
    private_row_rules(before, after, edit tx)
    report_rules(before, after, edit tx)

    // No route trips the invariants' guard on letters.
    if not tx.skips_proof {
      proved require if before.is_valid() { after.is_valid() }
    }
  }

  // A new release also tests these on the rows that it starts with.
  fn invariants(before: State, after: State, edit checks: saved_state.Checks) {
    // This one stays here, since a helper's `proved require` only goes on to the routes if its
    // caller has one too.
    all_sound = all_saved(before.editions, after.editions, edition => edition.course.is_sound())
    kept_sound = checks.keeps_rule("every published formula is right", all_sound)
    proved require kept_sound

    course_invariants(before, after, edit checks)
    trail_invariants(before, after, edit checks)
  }
}

// Looks inside anyone's row. The claim in main.stet lets only `rules` and `invariants` call it.
fn opened<T>(stored: Private<T>) -> read T {
  from stored

  stored.read(read_as(stored.owner)) else never
}
