// The forms that add a plaque with its clues, and edit one.
import editing { Draft }
import icons { Icon }
import /share/course { Plaque, Stop }
import /share/details { PlaqueDetails, max_clues }
import /src/plaques
import ../layout { Field, FormButtons, FormDialog }

pub view NewPlaqueDialog(trail_id: Text, stop: Stop, on.close) {
  var draft = Draft<PlaqueDetails>.blank().preset((edit plaque) => plaque.clues.add().id.set("new"))

  <FormDialog title="A plaque at {stop.name}" on.close={on.close()}>
    <form
      edits={edit @draft}
      key={stop.id}
      on.submit={
        _ = await Server.plaques.add(trail_id, stop.id, form)
        on.close()
      }
    >
      <PlaqueFields plaque={edit @draft}/>
      <FormButtons submit="Add plaque" on.cancel={on.close()}/>
    </form>
  </FormDialog>
}

pub view EditPlaqueDialog(trail_id: Text, plaque: Plaque, on.close) {
  var draft = Draft.of(PlaqueDetails(plaque))

  <FormDialog title="Edit this plaque" on.close={on.close()}>
    <form
      edits={edit @draft}
      key={plaque.id}
      on.submit={
        await Server.plaques.change(trail_id, plaque.id, form)
        on.close()
      }
    >
      <PlaqueFields plaque={edit @draft}/>
      <FormButtons submit="Save plaque" on.cancel={on.close()}/>
    </form>
  </FormDialog>
}

view PlaqueFields(edit plaque: Draft<PlaqueDetails>) {
  <Field
    label="Plaque"
    hint="What seekers should look for, such as “Blue plaque by the door”."
    value={edit @plaque.name}
    required
  />
  for i, _clue in @plaque.clues {
    <div class="clue-fields">
      <Field label="Question {i + 1}" value={edit @plaque.clues[i].question} required/>
      <Field
        label="Answer {i + 1}"
        value={edit @plaque.clues[i].answer}
        inputmode="numeric"
        required
      />
      <button
        type="button"
        class="ghost icon"
        aria-label="Remove question {i + 1}"
        disabled={@plaque.clues.size == 1}
        on.click={_ = @plaque.clues.remove(i)}
      >
        <Icon name={icons.x}/>
      </button>
    </div>
  }
  <div class="row">
    if @plaque.clues.size < max_clues {
      <button
        type="button"
        class="small"
        on.click={@plaque.clues.add().id.set("new {Random.below(1 << 50)}")}
      >
        "Add a question"
      </button>
    }
    <small class="muted">"Only you can see the answers."</small>
  </div>
}
