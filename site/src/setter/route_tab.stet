// The draft's stops in order, with the formula that leads to each.
import calls
import icons { Icon }
import extra/sortable { Sortable }
import widgets/dialog
import /share/course { Course, Stop }
import /src/publishing
import /src/setting { Workbench }
import /src/stops
import ../sketch { Mark, Pin }
import ../sketch_map { SketchMap }
import ../trail_parts { StopHeading }
import ./formula_box { FormulaBox }
import ./plaque_card { PlaqueCard }
import ./plaque_dialogs { NewPlaqueDialog }
import ./stop_dialogs { EditStopDialog, NewStopDialog }

// allow(old-index): a position is only used for drawing, and the handlers go by ids.
pub view RouteTab(bench: Workbench) {
  var is_adding = false
  live can_reorder = bench.course.stops.any(stop => not is_published(stop, bench.published))

  <div class="with-aside">
    <div class="stack">
      if bench.course.stops.is_empty() {
        <p class="empty">
          "Begin with the place where seekers set out. They're given that one, and work out the rest."
        </p>
      }
      for position, stop in bench.course.stops {
        if position > 0 and bench.status != :draft {
          <AddStopBefore trail_id={bench.id} next={stop}/>
        }
        if position > 0 and not stop.is_closed {
          <FormulaBox bench={bench} stop={stop} position={position}/>
        }
        <StopCard bench={bench} stop={stop} position={position}/>
      }
      if bench.status == :draft {
        <button on.click={@is_adding = true}><Icon name={icons.map_pin_plus}/>"Add a stop"</button>
      }
    </div>
    <aside class="stack">
      <SketchMap
        title="The route"
        pins={bench.course.stops.map(stop => Pin {
          grid: stop.grid,
          mark: mark_of(stop, bench.published),
          is_bypassed: stop.is_closed,
        })}
      />
      if @can_reorder and bench.course.stops.size > 1 { <StopOrder bench={bench}/> }
    </aside>
  </div>
  if @is_adding {
    <NewStopDialog trail_id={bench.id} before_id={none} on.close={@is_adding = false}/>
  }
}

view AddStopBefore(trail_id: Text, next: Stop) {
  var is_adding = false

  <button
    class="ghost small add-between"
    aria-label="Add a stop before {next.name}"
    on.click={@is_adding = true}
  >
    <Icon name={icons.map_pin_plus}/>"Add a stop here"
  </button>
  if @is_adding {
    <NewStopDialog trail_id={trail_id} before_id={next.id} on.close={@is_adding = false}/>
  }
}

fn is_published(stop: Stop, published: Course?) -> Bool {
  published is some(course) and course.stop_ids().has(stop.id)
}

// Before a first publishing no stop is marked, since they're all alike.
pub fn mark_of(stop: Stop, published: Course?) -> Mark? {
  course = try published
  if stop.is_closed { return Mark.closed }
  if course.has_open(stop.id) { return none }
  if is_published(stop, published) { Mark.reopened } else { Mark.added }
}

view StopCard(bench: Workbench, stop: Stop, position: Size) {
  var is_editing = false
  var is_adding_plaque = false

  <article class="card stack stop">
    <StopHeading
      number={position + 1}
      name={stop.name}
      grid_number={stop.grid}
      mark={mark_of(stop, bench.published)}
    >
      <button class="ghost icon" aria-label="Edit {stop.name}" on.click={@is_editing = true}>
        <Icon name={icons.pencil}/>
      </button>
      if not is_published(stop, bench.published) {
        <RemoveStop trail_id={bench.id} stop={stop}/>
      } else if stop.is_closed {
        <button
          class="small"
          aria-label="Reopen {stop.name}"
          on.click={await Server.publishing.reopen_stop(bench.id, stop.id)}
        >
          "Reopen"
        </button>
      } else if not bench.course.is_end(stop.id) {
        <CloseStop bench={bench} stop={stop}/>
      }
    </StopHeading>
    if not stop.directions.is_blank() { <p class="directions">{stop.directions}</p> }
    for plaque in stop.plaques { <PlaqueCard bench={bench} plaque={plaque}/> }
    <button
      class="ghost small"
      aria-label="Add a plaque at {stop.name}"
      on.click={@is_adding_plaque = true}
    >
      <Icon name={icons.plus}/>"Add a plaque"
    </button>
  </article>
  if @is_adding_plaque {
    <NewPlaqueDialog trail_id={bench.id} stop={stop} on.close={@is_adding_plaque = false}/>
  }
  if @is_editing {
    <EditStopDialog trail_id={bench.id} stop={stop} on.close={@is_editing = false}/>
  }
}

view CloseStop(bench: Workbench, stop: Stop) {
  <button
    class="small"
    aria-label="Close {stop.name}"
    on.click={
      detail = effect_of_closing(stop, bench.published else return)
      if await dialog.confirm("Close {stop.name}?", detail, accept: "Close stop") {
        await Server.publishing.close_stop(bench.id, stop.id)
      }
    }
  >
    "Close"
  </button>
}

fn effect_of_closing(stop: Stop, published: Course) -> Text {
  count = published.count_formulas_using(:stop(stop.id))
  if count == 0 {
    return "Seekers will go round it at once. No published formula uses its clues."
  }

  "Seekers will go round it at once. {count.with_noun("formula", "formulas")} will be withdrawn, and you'll be offered repairs."
}

view RemoveStop(trail_id: Text, stop: Stop) {
  live decision = calls.deciding_on(stop)

  <button
    class="ghost icon"
    aria-label="Remove {stop.name}"
    on.click={
      if await dialog.confirm(
        "Remove {stop.name} and its plaques?",
        accept: "Remove",
        is_destructive: true,
      ) {
        await Server.stops.remove(trail_id, @decision.seen)
      }
    }
  >
    <Icon name={icons.trash_2}/>
  </button>
}

view StopOrder(bench: Workbench) {
  // A stop stays where it was dropped while the move is being saved.
  live shown = {
    var order = copy bench.course.stops
    for call in Server.stops.move.pending {
      put_before(edit order, call.args.stop_id, call.args.before_id)
    }

    order
  }

  <div class="card stack">
    <h2>"Order of stops"</h2>
    <Sortable
      items={@shown}
      id={stop => stop.id}
      name={stop => stop.name}
      label="Order of stops"
      on.move={Server.stops.move(bench.id, value.id, value.before)}
    >
      view row(stop) { {stop.name} }
    </Sortable>
    <small class="muted">
      if bench.status == :draft {
        "Drag to reorder. A stop can't be moved once it's published."
      } else {
        "Drag a stop that isn't published yet to anywhere between the first and the last."
      }
    </small>
  </div>
}

fn put_before(edit order: List<Stop>, stop_id: Str, before_id: Text?) {
  moved = order.remove(order.find_where(stop => stop.id == stop_id) else return)
  order.insert(order.find_where(stop => before_id == stop.id) else order.size, moved)
}
