// Says how the draft differs from what seekers have, and what to do about that.
import calls
import icons { Icon }
import widgets/dialog
import widgets/toasts
import /share/course { Course, Stop }
import /share/details { formula_text }
import /src/publishing
import /src/seekers
import /src/setting { Workbench }
import ../layout { FormButtons, FormDialog, LongField }
import ../trail_parts { FormulaText }

type Stage = unpublished | repairing(withdrawn: Int) | edited | up_to_date

fn stage_of(published: Course?, has_changes: Bool) -> Stage {
  withdrawn = published?.unreachable_stops().size else return :unpublished
  if withdrawn > 0 { return :repairing(withdrawn) }
  if has_changes { :edited } else { :up_to_date }
}

// `on.show` asks for the formula that leads to the stop at that position.
pub view PublishBar(bench: Workbench, on.show: Size) {
  var is_publishing = false
  live obstacle = bench.course.obstacle(bench.published)

  // Her draft keeps the formulas that are withdrawn, and those aren't changes.
  live has_changes = bench.published != bench.course.without_wrong_formulas()
  live stage = stage_of(bench.published, @has_changes)

  // A stop that holds up publishing comes first. If none does, it's one that can be left waiting.
  live to_repair = if @obstacle is none {
    bench.course.unreachable_stops().first()
  } else {
    bench.course.holdup(bench.published)
  }

  <div class="card publish-bar" class.urgent={@stage is :repairing(_)}>
    <div role="status">
      <strong>
        match @stage {
          :unpublished => "Only you can see this trail."
          :repairing(
            count
          ) => "{count.with_noun("formula is", "formulas are")} withdrawn until you publish a repair."
          :edited => "Seekers can't see your latest changes yet."
          :up_to_date => "Seekers have the latest version."
        }
      </strong>
      if @to_repair is some(position) {
        <p>
          <button class="link" on.click={on.show(position)}>
            {bench.course.needs_a_formula(position)}
          </button>
        </p>
      } else if @obstacle is some(text) {
        <p>{text}</p>
      }
    </div>
    if bench.published is not none and @has_changes {
      <DiscardButton bench={bench}/>
    }
    if @stage is not :up_to_date {
      <button
        class="primary"
        disabled={@obstacle is not none or not @has_changes}
        on.click={@is_publishing = true}
      >
        <Icon name={icons.send}/>
        if @stage is :repairing(_) { "Publish repair" } else { "Publish" }
      </button>
    } else if bench.status == :open {
      <a class="button" href="/trails/{bench.id}">"Open as a seeker"</a>
    }
  </div>
  if @is_publishing {
    <PublishDialog bench={bench} on.close={@is_publishing = false}/>
  }
}

view DiscardButton(bench: Workbench) {
  live decision = calls.deciding_on(bench.revision)

  <button
    class="ghost"
    on.click={
      if await dialog.confirm(
        "Discard the changes that you haven't published?",
        accept: "Discard",
        is_destructive: true,
      ) {
        await Server.publishing.discard_changes(bench.id, @decision.seen)
      }
    }
  >
    "Discard changes"
  </button>
}

view PublishDialog(bench: Workbench, on.close) {
  live decision = calls.deciding_on(bench.revision)
  live repaired = if bench.published is some(earlier) {
    bench.course.without_wrong_formulas().repaired_since(earlier)
  } else {
    List<Stop>()
  }

  live waiting = bench.course.unreachable_stops().map(position => bench.course.stops[position].name)

  <FormDialog title="Publish {bench.cover.title}" on.close={on.close()}>
    <form
      on.submit={
        await Server.publishing.publish(bench.id, @decision.seen, form)
        toasts.show("Published.", kind: :success)
        on.close()
      }
    >
      <p>
        if bench.published is none {
          "Anyone will be able to start this trail. You can go on correcting it, and add or close stops between the first and the last, but you won't be able to remove or reorder its stops."
        } else {
          "Seekers who are underway will see this at once. They keep every stop that they've unlocked."
        }
      </p>
      if bench.published is some(earlier) { <RouteChanges bench={bench} published={earlier}/> }
      for stop in @repaired {
        <div>
          <small class="muted">"To {stop.name}"</small>
          <FormulaText text={formula_text(bench.course, stop.id)}/>
        </div>
      }
      <div hidden={@repaired.is_empty()}>
        <LongField
          label="Message to seekers"
          name="message"
          hint="This is optional. It's shown with each of those formulas, so don't name a stop in it."
        />
      </div>
      if not @waiting.is_empty() {
        <div class="alert warning still-waiting">
          <p>"Seekers will still be waiting for a formula to:"</p>
          <ul>
            for i, name in @waiting key i { <li>{name}</li> }
          </ul>
        </div>
      }
      <FormButtons submit="Publish now" on.cancel={on.close()}/>
    </form>
  </FormDialog>
}

view RouteChanges(bench: Workbench, published: Course) {
  live going_back = Server.seekers.count_going_back(bench.id)
  live opening =
    bench.course.stops.filter(stop => not (stop.is_closed or published.has_open(stop.id)))

  if not @opening.is_empty() {
    <ul class="route-changes">
      for stop in @opening {
        <li>
          if published.stop_ids().has(stop.id) { "Reopens {stop.name}" } else { "Adds {stop.name}" }
        </li>
      }
    </ul>
  }
  if @going_back is some(count) and (count > 0 or not @opening.is_empty()) {
    <p class="going-back" class.alert={count > 0} class.warning={count > 0}>
      "{count.with_noun("seeker", "seekers")} would have to go back for a missed stop, now or later."
    </p>
  }
}
