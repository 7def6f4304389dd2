// The formula that leads to a stop. If it's missing or wrong, others are proposed in its place.
import calls { Edit }
import editing { Draft }
import icons { Icon }
import /share/course { Stop, answers_before }
import /share/details { formula_text }
import /share/faults
import /share/formula_parser
import /src/formulas { Suggestion }
import /src/setting { Workbench }
import ../layout { Field, FormButtons, FormDialog }
import ../trail_parts { FormulaText }

pub view FormulaBox(bench: Workbench, stop: Stop, position: Size) {
  var is_editing = false
  live text = formula_text(bench.course, stop.id)
  live outcome = try_out(@text, bench, position, is_saved: true)

  <div class="leg" class.broken={@outcome is :wrong(_)} id="to-stop-{position + 1}" tabindex="-1">
    <div class="row">
      <span class="leg-title"><Icon name={icons.arrow_down}/>"To stop {position + 1}"</span>
      <button
        class="ghost small end"
        aria-label="Write the formula for {stop.name}"
        on.click={@is_editing = true}
      >
        if @outcome is :right(_) { "Change" } else { "Write my own" }
      </button>
    </div>
    if not @text.is_empty() { <FormulaText text={@text}/> }
    <OutcomeText outcome={@outcome}/>
    if @outcome is not :right(_) {
      <Suggestions
        trail_id={bench.id}
        stop={stop}
        on.choose={_ = await Server.formulas.set(bench.id, stop.id, Edit.of(@text, value))}
      />
    }
  </div>
  if @is_editing {
    <FormulaDialog bench={bench} stop={stop} position={position} on.close={@is_editing = false}/>
  }
}

view FormulaDialog(bench: Workbench, stop: Stop, position: Size, on.close) {
  var draft = Draft.of(formula_text(bench.course, stop.id))
  live answers = answers_before(bench.course.stops, position)

  <FormDialog title="The formula for {stop.name}" on.close={on.close()}>
    <form
      edits={edit @draft}
      key={stop.id}
      on.submit={
        await Server.formulas.set(bench.id, stop.id, form)
        on.close()
      }
    >
      <p class="row usable-clues">
        for answer in @answers key answer.letter {
          <span class="badge">"{answer.letter} = {answer.number}"</span>
        }
      </p>
      <Field
        label="Formula"
        hint="Make {stop.grid} from those clues, with whole numbers, +, * and brackets."
        value={edit @draft}
        autocomplete="off"
        required
      />
      <div role="status">
        <OutcomeText outcome={try_out(@draft.text(), bench, position, is_saved: false)}/>
      </div>
      <Suggestions trail_id={bench.id} stop={stop} on.choose={@draft.set(value)}/>
      <FormButtons submit="Save formula" on.cancel={on.close()}/>
    </form>
  </FormDialog>
}

type Outcome = blank | right(working: Text) | wrong(fault: Text)

// A formula that's already saved only has to be right.
fn try_out(text: Str, bench: Workbench, position: Size, is_saved: Bool) -> Outcome {
  if text.is_blank() { return :blank }
  formula = formula_parser.parse(text) catch unreadable { return :wrong(unreadable.reason) }
  course = bench.course
  fault = if is_saved {
    faults.explain(formula, course, position)
  } else {
    faults.refusal(formula, course, position, bench.published_answers)
  }

  if fault is some(reason) { return :wrong(reason) }
  :right("{formula.text(answers_before(course.stops, position))} = {course.stops[position].grid}")
}

view OutcomeText(outcome: Outcome) {
  match outcome {
    :blank => <p class="outcome muted">"There's no formula yet."</p>
    :right(working) => <p class="outcome success"><Icon name={icons.check}/>{working}</p>
    :wrong(fault) => <p class="outcome danger"><Icon name={icons.triangle_alert}/>{fault}</p>
  }
}

view Suggestions(trail_id: Text, stop: Stop, on.choose: Text) {
  live found = Server.formulas.suggest(trail_id, stop.id)

  suggestions = @found else return

  if suggestions.is_empty() {
    <p class="alert warning">
      "No formula was found in the clues before this stop. Add a plaque at an earlier one."
    </p>
  } else {
    <ul class="suggestions" aria-label="Proposed formulas">
      for suggestion in suggestions {
        <li>
          <div>
            <FormulaText text={suggestion.text}/>
            <small class="muted">"{suggestion.working} = {stop.grid}"</small>
            <Merits suggestion={suggestion}/>
          </div>
          <button
            type="button"
            aria-label="Use {suggestion.text}"
            on.click={await on.choose(suggestion.text)}
          >
            "Use"
          </button>
        </li>
      }
    </ul>
  }
}

view Merits(suggestion: Suggestion) {
  <p class="row">
    if suggestion.keeps_old_terms {
      <span class="badge primary">"Keeps part of your formula"</span>
    }
    if suggestion.sent_back > 0 {
      <span class="badge danger">
        "Sends {suggestion.sent_back.with_noun("seeker", "seekers")} back for a missed stop"
      </span>
    }
    if suggestion.back_to is some(name) {
      <span class="badge warning">"Needs a clue from back at {name}"</span>
    } else if suggestion.sent_back == 0 {
      <span class="badge">"No going back"</span>
    }
  </p>
}
