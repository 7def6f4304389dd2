// A stop that the seeker has unlocked.
import widgets/dialog
import /src/reports
import /src/route { ShownPlaque, ShownStop }
import /src/seeking { Progress }
import ../sketch { Mark, step_between }
import ../trail_parts { PlaqueFrame, StopHeading }
import ./notes { ClueWithNote }

pub view ReachedStop(trail_id: Text, progress: Progress, stop: ShownStop, number: Int) {
  <article class="card stack stop">
    <StopHeading number={number} name={stop.name} grid_number={stop.grid} mark={mark_of(stop)}/>
    if progress.route.stops.get(number - 2) is some(previous) {
      <p class="bearing">
        "From {previous.name}, it's {step_between(previous.grid, stop.grid).text()}."
      </p>
    }
    if not stop.directions.is_blank() { <p class="directions">{stop.directions}</p> }
    for plaque in stop.plaques {
      <PlaqueFrame name={plaque.name} is_gone={plaque.is_gone}>
        view buttons() {
          if progress.reported.has(plaque.id) {
            <span class="badge warning">"Reported"</span>
          } else if not plaque.is_gone {
            <ReportButton trail_id={trail_id} plaque={plaque}/>
          }
        }
        for clue in plaque.clues {
          <ClueWithNote trail_id={trail_id} clue={clue} progress={progress}/>
        }
      </PlaqueFrame>
    }
  </article>
}

pub fn mark_of(stop: ShownStop) -> Mark? {
  if stop.is_closed { Mark.closed } else { none }
}

view ReportButton(trail_id: Text, plaque: ShownPlaque) {
  <button
    class="ghost small"
    aria-label="I can't find {plaque.name}"
    on.click={
      detail = "If it has gone, the setter can give you a formula that doesn't need it."
      if await dialog.confirm("Can't find {plaque.name}?", detail, accept: "Tell the setter") {
        await Server.reports.send(trail_id, plaque.id)
      }
    }
  >
    "I can't find it"
  </button>
}
