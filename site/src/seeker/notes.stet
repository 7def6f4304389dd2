// A seeker's notes, and the sum that they add up to.
import calls
import /share/formula { Formula, Number, Reading, look_up }
import /src/notebook { OwnNote }
import /src/route { ShownClue }
import ../trail_parts { Letter }

pub view ClueWithNote(trail_id: Text, clue: ShownClue, notes: [OwnNote]) {
  live saved = notes.first_where(note => note.letter == clue.letter)
  live saving = Server.notebook.write.pending.last_where(
    call => call.args.id == trail_id and call.args.letter == clue.letter
  )
  live number: Number? = if @saving is some(call) { call.args.number } else { @saved?.number }
  live shown: Text = if @number is some(noted) { "{noted}" } else { "" }

  // A note is saved as its field is left. Until then, the page only keeps it if it's in a form.
  <form class="clue" key={clue.letter} on.submit={}>
    <Letter letter={clue.letter}/>
    <span class="question">
      {clue.question}
      if clue.digit_sum is some(sum) {
        <small class="digit-sum muted">"Its digits add up to {sum}"</small>
      }
    </span>
    <input
      aria-label="Your number for {clue.letter}"
      inputmode="numeric"
      autocomplete="off"
      placeholder="?"
      value={@shown}
      on.change={Server.notebook.write(trail_id, clue.letter, read_note(value))}
    />
  </form>
  if @saved?.is_stale == true and @number is some(noted) {
    <div class="alert warning row">
      <span class="changed-clue">
        "Clue {clue.letter} has changed since you noted it. Read it again."
      </span>
      <button
        class="small end"
        aria-label="It's still {noted}, for {clue.letter}"
        on.click={await Server.notebook.write(trail_id, clue.letter, noted)}
      >
        "It's still {noted}"
      </button>
    </div>
  }
  if @saved is some(note) and note.question != clue.question {
    <small class="warning">"When you noted this, the question was “{note.question}”."</small>
  }
}

// A blank field rubs the note out.
fn read_note(typed: Str) -> Number? {
  if typed.is_blank() { return none }
  if typed.trim().to_int() is some(whole) and Number.of(whole) is some(number) { return number }
  fail calls.invalid(
    "That wasn't noted. Every answer is a whole number under a million, in digits."
  )
}

// This works from the seeker's own notes, so it's only as right as they are.
pub view Working(formula: Formula, notes: [OwnNote]) {
  live readings = notes.map(note => Reading { letter: note.letter, number: note.number })
  live missing = formula.letters().filter(letter => look_up(@readings, letter) is none)
  live stale =
    formula.letters().filter(letter => notes.any(note => note.letter == letter and note.is_stale))

  <p class="working muted">
    if not @missing.is_empty() {
      "Note {@missing.join(", ")} to see the sum worked out."
    } else if formula.value(@readings) is some(value) {
      "From your notes: {formula.text(@readings)} = " <strong>"{value}"</strong>
    } else {
      "Your notes come to far more than any grid number."
    }
  </p>
  if not @stale.is_empty() {
    <p class="alert warning changed-clue">
      if @stale is [letter] {
        "This uses clue {letter}, which has changed since you noted it. Read it again."
      } else {
        "This uses clues {@stale.join(", ")}, which have changed since you noted them. Read them again."
      }
    </p>
  }
}
