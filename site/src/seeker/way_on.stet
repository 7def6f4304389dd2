// What's ahead of a seeker: the next formula and the place to type its result, or the finish.
import calls
import icons { Icon }
import widgets/toasts
import /src/edition { Repair }
import /src/listing { Listing }
import /src/route { Heading }
import /src/seeking { Progress }
import /src/walk { Verdict }
import ../layout { Field }
import ../trail_parts { FormulaText, TimeAgo }
import ./notes { Working }

pub view WayOn(trail: Listing, progress: Progress, heading: Heading) {
  live reached = progress.route.stops.size

  <div class="card stack way-on">
    <h2><Icon name={icons.lock}/>"Where is stop {@reached + 1}?"</h2>
    <div class="stack" aria-live="polite">
      if heading.has_changed {
        <p class="alert warning route-notice">
          "The route has changed, so your next stop is a different one. You keep all of your stops and notes."
        </p>
      }
      if heading.is_back {
        <p class="alert warning route-notice">
          "You need to go back for a clue, at a stop that wasn't on the route when you passed."
        </p>
      }
      if progress.route.ahead is :puzzle(puzzle) {
        if puzzle.repair is some(repair) { <RepairNotice repair={repair} setter={trail.setter}/> }
        <FormulaText text={puzzle.formula.text()}/>
        <Working formula={puzzle.formula} notes={progress.notes}/>
      } else {
        <p class="alert warning">
          "A plaque has gone or a stop has closed, so {trail.setter} is repairing this formula. The new one will appear here, and your progress is safe. If you already have the number, you can use it."
        </p>
      }
    </div>
    <form class="unlock" on.submit={await try_number(trail.id, @reached, heading.serial, form)}>
      <Field label="Your result" name="number" inputmode="numeric" autocomplete="off" required/>
      <button class="primary">"Unlock"</button>
    </form>
  </div>
}

fn try_number(trail_id: Text, reached: Int, toward: Int, number: Text) {
  verdict = await Server.seeking.try_number(trail_id, reached, number, toward)
  if complaint_about(verdict) is some(complaint) { fail calls.invalid(complaint, field: "number") }
  toasts.show("That's it! Stop {reached + 1} is unlocked.", kind: :success)
  Window.focus("progress")
}

fn complaint_about(verdict: Verdict) -> Text? {
  match verdict {
    :unlocked => none
    :wrong(0) => "That isn't it. Have another look at the plaques, and try again in a few minutes."
    :wrong(left) =>
      "That isn't it. You have {left.with_noun("try", "tries")} left before a short pause."
    :paused(minutes) =>
      "That's too many tries for now. Try again in {minutes.with_noun("minute", "minutes")}."
  }
}

view RepairNotice(repair: Repair, setter: Str) {
  <div class="alert success repair-notice">
    <p>"{setter} has repaired this formula · " <TimeAgo at={repair.at}/></p>
    if not repair.message.is_blank() { <p>"“{repair.message}”"</p> }
  </div>
}

pub view Finish(trail: Listing, arrivals: [Moment]) {
  <div class="card finish">
    <Icon name={icons.flag}/>
    <h2>"You've solved the trail"</h2>
    if (arrivals.first(), arrivals.last()) is (some(first), some(last)) {
      <p>
        "You unlocked all {trail.total} stops in {time_taken(last - first)}. Here's where it ends."
      </p>
    }
  </div>
}

fn time_taken(time: Duration) -> Text {
  minutes = max(1, time.ms() / 60_000)
  if minutes < 60 { return "{minutes} min" }
  if minutes < 48 * 60 { return "{minutes / 60} h {minutes % 60} min" }
  "{minutes / (24 * 60)} days"
}

expect [5s, 59m, 60m, 135m, 80h].map(time_taken)
  == ["1 min", "59 min", "1 h 0 min", "2 h 15 min", "3 days"]
