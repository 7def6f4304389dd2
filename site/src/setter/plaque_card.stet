// A plaque as its setter sees it, with the answers and her buttons.
import calls
import icons { Icon }
import widgets/dialog
import /share/course { Plaque }
import /src/plaques
import /src/setting { Workbench }
import ../trail_parts { Letter, PlaqueFrame }
import ./plaque_dialogs { EditPlaqueDialog }

pub view PlaqueCard(bench: Workbench, plaque: Plaque) {
  var is_editing = false
  live is_in_use = bench.published is some(course) and course.plaque(plaque.id)?.is_gone == false

  <PlaqueFrame name={plaque.name} is_gone={plaque.is_gone}>
    view buttons() {
      <button
        class="ghost icon small"
        aria-label="Edit {plaque.name}"
        on.click={@is_editing = true}
      >
        <Icon name={icons.pencil}/>
      </button>
      if not @is_in_use { <RemovePlaque trail_id={bench.id} plaque={plaque}/> }
    }
    for clue in plaque.clues {
      <div class="clue">
        <Letter letter={clue.letter}/>
        <span class="question">{clue.question}</span>
        <strong class="answer">"{clue.answer}"</strong>
      </div>
    }
  </PlaqueFrame>
  if @is_editing {
    <EditPlaqueDialog trail_id={bench.id} plaque={plaque} on.close={@is_editing = false}/>
  }
}

view RemovePlaque(trail_id: Text, plaque: Plaque) {
  live decision = calls.deciding_on(plaque)

  <button
    class="ghost icon small"
    aria-label="Remove {plaque.name}"
    on.click={
      if await dialog.confirm(
        "Remove {plaque.name} and its clues?",
        accept: "Remove",
        is_destructive: true,
      ) {
        await Server.plaques.remove(trail_id, @decision.seen)
      }
    }
  >
    <Icon name={icons.trash_2}/>
  </button>
}
