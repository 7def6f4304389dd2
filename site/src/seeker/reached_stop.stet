// A stop that the seeker has unlocked.
import /src/route { ShownStop }
import ../trail_parts { Letter, PlaqueFrame, StopHeading }

pub view ReachedStop(stop: ShownStop, number: Int) {
  <article class="card stack stop">
    <StopHeading number={number} name={stop.name} grid_number={stop.grid}/>
    if not stop.directions.is_blank() { <p class="directions">{stop.directions}</p> }
    for plaque in stop.plaques {
      <PlaqueFrame name={plaque.name} is_gone={plaque.is_gone}>
        for clue in plaque.clues {
          <div class="clue">
            <Letter letter={clue.letter}/><span class="question">{clue.question}</span>
          </div>
        }
      </PlaqueFrame>
    }
  </article>
}
