// Notes that the server doesn't have yet. They wait on this device, for this account, and are sent
// from whichever screen is open.
import calls { SavedText }
import json { Json }
import typing
import /share/formula { Number }
import /share/staleness { AsTyped }
import /src/notebook { OwnNote }
import /src/seeking { Progress }

// A note as it was typed. One with no number rubs the note out.
pub data Jotting { trail_id: Text, letter: Text, number: Number?, typed: AsTyped }
Jotting is Json { is_saved = true }

fn Jotting.field(self) -> Text { "{@trail_id}/{@letter}" }

fn read_jotting(text: Str) -> Jotting {
  json.try_decode<Jotting>(text) else panic("the saver is only given jottings")
}

// Each of its texts is a Jotting's JSON. The server goes by when it was typed, and keeps no
// SavedText.
live saver = typing.saver("notes", send_delay: 0s)

// The server can't draw what's on the device. So the page leaves that out of its own first draw
// too, or it would drop what was typed while it loaded. RefusedNotes, which is on every screen,
// sets this.
var is_drawn = false

live waiting: List<Jotting> = @saver.edited_fields()
  .filter(field => @is_drawn and @saver.refusal(field) is none)
  .map(field => read_jotting(@saver.get(field, SavedText {})))

task send_notes {
  await @saver.keep_saving((_, change) => {
    Jotting { trail_id, letter, number, typed } = read_jotting(change.text)
    await Server.notebook.write(trail_id, letter, number, typed)
  })
}

pub fn add(jotting: Jotting) {
  @saver.set(jotting.field(), SavedText {}, json.encode(jotting))
}

// The time to give a note that's typed now. It's after all that this page knows of, even if the
// device's clock is behind.
pub fn next_time(progress: Progress) -> Moment {
  var time = Clock.now()
  if progress.last_typed is some(saved) { time = max(time, saved + 1ms) }
  for jotting in @waiting { time = max(time, jotting.typed.at + 1ms) }
  time
}

pub fn has(trail_id: Str, letter: Str) -> Bool {
  @waiting.any(jotting => jotting.trail_id == trail_id and jotting.letter == letter)
}

// Their notes as they will be once those that are waiting have been saved.
pub fn applied_to(trail_id: Str, progress: Progress) -> List<OwnNote> {
  var notes = progress.notes.filter(note => not has(trail_id, note.letter))
  for jotting in @waiting {
    if jotting.trail_id == trail_id and jotting.number is some(number) {
      notes.push(OwnNote {
        letter: jotting.letter,
        number,
        question: jotting.typed.question,
        is_stale: progress.stamps.get(jotting.letter) is some(stamp)
          and jotting.typed.missed_a_change(stamp),
      })
    }
  }

  notes
}

// A note that the server won't take stays on the device, and is shown until it's dismissed.
pub view RefusedNotes() {
  task mark_as_shown { await @saver.mark_status_as_shown() }

  task finish_first_draw {
    await next_draw()
    @is_drawn = true
  }

  if not @is_drawn { return }

  for refusal in @saver.refusals_elsewhere() key refusal.field {
    jotting = read_jotting(refusal.text)
    clue = "{jotting.letter} (“{jotting.typed.question}”)"
    <div class="alert warning row refused-note" role="alert">
      <span>
        if jotting.number is some(number) {
          "Your {number} for {clue} wasn't saved. {refusal.message}"
        } else {
          "Your note for {clue} wasn't rubbed out. {refusal.message}"
        }
      </span>
      <button
        class="small end"
        aria-label="Dismiss the unsaved note for {jotting.letter}"
        on.click={@saver.discard(refusal.field)}
      >
        "Dismiss"
      </button>
    </div>
  }
}
