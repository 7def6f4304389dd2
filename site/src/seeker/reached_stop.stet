// A stop that the seeker has unlocked.
import /src/route { ShownStop }
import /src/seeking { Progress }
import ../trail_parts { PlaqueFrame, StopHeading }
import ./notes { ClueWithNote }

pub view ReachedStop(trail_id: Text, progress: Progress, stop: ShownStop, number: Int) {
  <article class="card stack stop">
    <StopHeading number={number} name={stop.name} grid_number={stop.grid}/>
    if not stop.directions.is_blank() { <p class="directions">{stop.directions}</p> }
    for plaque in stop.plaques {
      <PlaqueFrame name={plaque.name} is_gone={plaque.is_gone}>
        for clue in plaque.clues {
          <ClueWithNote trail_id={trail_id} clue={clue} notes={progress.notes}/>
        }
      </PlaqueFrame>
    }
  </article>
}
