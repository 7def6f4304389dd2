// A seeker's notes, and the sum that they add up to.
import calls
import tab
import /share/formula { Formula, Number, Reading, look_up }
import /share/staleness { AsTyped }
import /src/notebook { OwnNote }
import /src/route { ShownClue }
import /src/seeking { Progress }
import ../trail_parts { Letter }
import ./unsaved_notes { Jotting }

// `progress` has their unsaved notes too.
pub view ClueWithNote(trail_id: Text, clue: ShownClue, progress: Progress) {
  live note = progress.notes.first_where(it => it.letter == clue.letter)
  live shown: Text = if @note is some(noted) { "{noted.number}" } else { "" }
  live is_unsaved = unsaved_notes.has(trail_id, clue.letter)

  // A note counts from its last keystroke, which may be long before its field is left.
  var last_key: AsTyped? = none

  fn as_of_now() -> AsTyped {
    at = unsaved_notes.next_time(progress)
    AsTyped { at, question: clue.question, stamp: progress.stamps[clue.letter] }
  }

  fn jot(number: Number?, typed: AsTyped) {
    unsaved_notes.add(Jotting { trail_id, letter: clue.letter, number, typed })
  }

  fn finish_typing(number: Number?) {
    typed = @last_key.take() else as_of_now()
    if number != @note?.number { jot(number, typed) }
  }

  // Hiding the tab counts as leaving the field, since a phone in a pocket may discard the tab.
  task finish_when_hidden {
    run while not tab.visible

    if @last_key is not none { Window.report_change("note-{clue.letter}") }
  }

  // A note is saved as its field is left. Until then, the page only keeps it if it's in a form.
  <form class="clue" key={clue.letter} on.input={@last_key = as_of_now()} on.submit={}>
    <Letter letter={clue.letter}/>
    <span class="question">
      {clue.question}
      if clue.digit_sum is some(sum) {
        <small class="digit-sum muted">"Its digits add up to {sum}"</small>
      }
    </span>
    <input
      id="note-{clue.letter}"
      aria-label="Your number for {clue.letter}"
      inputmode="numeric"
      autocomplete="off"
      placeholder="?"
      value={@shown}
      aria-description={if @is_unsaved { "Unsaved" }}
      on.change={finish_typing(read_note(value))}
    />
    if @is_unsaved { <small class="unsaved">"Unsaved"</small> }
  </form>
  if @note is some(OwnNote { number: noted, is_stale: true, .. }) {
    <div class="alert warning row">
      <span class="changed-clue">
        "Clue {clue.letter} has changed since you noted it. Read it again."
      </span>
      <button
        class="small end"
        aria-label="It's still {noted}, for {clue.letter}"
        on.click={jot(noted, as_of_now())}
      >
        "It's still {noted}"
      </button>
    </div>
  }
  if @note is some(note) and note.question != clue.question {
    <small class="warning">"When you noted this, the question was “{note.question}”."</small>
  }
}

// A blank field rubs the note out.
fn read_note(typed: Str) -> Number? {
  if typed.is_blank() { return none }
  if typed.trim().to_int() is some(whole) and Number.of(whole) is some(number) { return number }
  fail calls.invalid(
    "That wasn't noted. Every answer is a whole number under a million, in digits."
  )
}

// This works from the seeker's own notes, so it's only as right as they are.
pub view Working(formula: Formula, notes: [OwnNote]) {
  live readings = notes.map(note => Reading { letter: note.letter, number: note.number })
  live missing = formula.letters().filter(letter => look_up(@readings, letter) is none)
  live stale =
    formula.letters().filter(letter => notes.any(note => note.letter == letter and note.is_stale))

  <p class="working muted">
    if not @missing.is_empty() {
      "Note {@missing.join(", ")} to see the sum worked out."
    } else if formula.value(@readings) is some(value) {
      "From your notes: {formula.text(@readings)} = " <strong>"{value}"</strong>
    } else {
      "Your notes come to far more than any grid number."
    }
  </p>
  if not @stale.is_empty() {
    <p class="alert warning changed-clue">
      if @stale is [letter] {
        "This uses clue {letter}, which has changed since you noted it. Read it again."
      } else {
        "This uses clues {@stale.join(", ")}, which have changed since you noted them. Read them again."
      }
    </p>
  }
}
