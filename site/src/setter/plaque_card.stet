// A plaque as its setter sees it, with the answers and her buttons.
import calls
import icons { Icon }
import widgets/dialog
import /share/course { Course, Plaque }
import /src/plaques
import /src/publishing
import /src/setting { Workbench }
import ../trail_parts { Letter, PlaqueFrame }
import ./plaque_dialogs { EditPlaqueDialog }

pub view PlaqueCard(bench: Workbench, plaque: Plaque) {
  var is_editing = false
  live is_in_use = bench.published is some(course) and course.plaque(plaque.id)?.is_gone == false

  <PlaqueFrame name={plaque.name} is_gone={plaque.is_gone}>
    view buttons() {
      if plaque.is_gone {
        <button
          class="ghost small"
          aria-label="{plaque.name} is back"
          on.click={await Server.publishing.mark_back(bench.id, plaque.id)}
        >
          "It's back"
        </button>
      } else {
        <MarkGone bench={bench} plaque={plaque}/>
      }
      <button
        class="ghost icon small"
        aria-label="Edit {plaque.name}"
        on.click={@is_editing = true}
      >
        <Icon name={icons.pencil}/>
      </button>
      if not @is_in_use { <RemovePlaque trail_id={bench.id} plaque={plaque}/> }
    }
    for clue in plaque.clues {
      <div class="clue">
        <Letter letter={clue.letter}/>
        <span class="question">{clue.question}</span>
        <strong class="answer">"{clue.answer}"</strong>
      </div>
    }
  </PlaqueFrame>
  if @is_editing {
    <EditPlaqueDialog trail_id={bench.id} plaque={plaque} on.close={@is_editing = false}/>
  }
}

pub view MarkGone(bench: Workbench, plaque: Plaque) {
  <button
    class="small"
    aria-label="Mark {plaque.name} as gone"
    on.click={
      detail = effect_of_losing(plaque, bench.published)
      if await dialog.confirm("Has {plaque.name} gone?", detail, accept: "Yes, it's gone") {
        await Server.publishing.mark_gone(bench.id, plaque.id)
      }
    }
  >
    "Mark as gone"
  </button>
}

fn effect_of_losing(plaque: Plaque, published: Course?) -> Text {
  course = published else return "You'll be offered a new formula for each one that uses it."
  count = course.count_formulas_using(:plaque(plaque.id))
  if count == 0 {
    return "No published formula uses it. Seekers will see that it's gone."
  }

  "{count.with_noun("formula", "formulas")} will be withdrawn from seekers now, and you'll be offered repairs."
}

view RemovePlaque(trail_id: Text, plaque: Plaque) {
  live decision = calls.deciding_on(plaque)

  <button
    class="ghost icon small"
    aria-label="Remove {plaque.name}"
    on.click={
      if await dialog.confirm(
        "Remove {plaque.name} and its clues?",
        accept: "Remove",
        is_destructive: true,
      ) {
        await Server.plaques.remove(trail_id, @decision.seen)
      }
    }
  >
    <Icon name={icons.trash_2}/>
  </button>
}
