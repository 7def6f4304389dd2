// A trail as a seeker sees it: its cover until they start, and then their walk so far.
import icons { Icon }
import /src/listing { Listing }
import /src/seeking { Progress }
import ../layout { Shell }
import ../sketch { Pin }
import ../sketch_map { SketchMap }
import ./reached_stop { ReachedStop, mark_of }
import ./unsaved_notes
import ./way_on { Finish, WayOn }

view TrailScreen(id: Text) at "/trails/{id}" in Shell {
  live outing = await Server.seeking.outing(id)
  live trail = @outing.trail

  <title>{@trail.cover.title}</title>
  <header>
    <hgroup>
      <h1>{@trail.cover.title}</h1>
      <p>"{@trail.cover.area} · set by {@trail.setter}"</p>
    </hgroup>
    if @trail.is_mine { <a class="button" href="/set/{id}">"Back to setting it"</a> }
  </header>
  if @outing.progress is some(progress) {
    <WalkSoFar
      trail={@trail}
      progress={Progress { ..progress, notes: unsaved_notes.applied_to(id, progress) }}
    />
  } else {
    <Invitation trail={@trail}/>
  }
}

view Invitation(trail: Listing) {
  <div class="card stack invitation">
    if not trail.cover.summary.is_blank() { <p class="directions">{trail.cover.summary}</p> }
    <HowToPlay/>
    <div class="row">
      <button class="primary" on.click={await Server.seeking.start(trail.id)}>
        <Icon name={icons.footprints}/>"Start walking"
      </button>
      <span class="muted">"There are {trail.stops} stops, and you'll be given the first."</span>
    </div>
  </div>
}

pub view HowToPlay() {
  <ol class="how-to-play">
    <li>
      <Icon name={icons.search}/>
      "Find the plaques at your stop, and note each number. You may need it again later."
    </li>
    <li>
      <Icon name={icons.calculator}/>
      "Put those into the formula to get the next stop's grid number."
    </li>
    <li><Icon name={icons.lock_open}/>"Type that in to unlock the stop, and walk on."</li>
  </ol>
}

view WalkSoFar(trail: Listing, progress: Progress) {
  live stops = progress.route.stops

  <div class="with-aside">
    <div class="stack">
      <label id="progress" class="standing" tabindex="-1">
        "Stop {@stops.size} of {trail.total}"
        <progress value={@stops.size} max={trail.total}></progress>
      </label>
      if progress.route.ahead is :finished { <Finish trail={trail} arrivals={progress.arrivals}/> }
      for from_last, stop in @stops.reversed() {
        if from_last == 1 { <h2 class="behind">"Behind you"</h2> }
        <ReachedStop
          trail_id={trail.id}
          progress={progress}
          stop={stop}
          number={@stops.size - from_last}
        />
        if from_last == 0 and progress.route.heading is some(heading) {
          <WayOn trail={trail} progress={progress} heading={heading}/>
        }
      }
    </div>
    <aside>
      <SketchMap
        title="Your walk so far"
        pins={@stops.map(stop => Pin { grid: stop.grid, mark: mark_of(stop) })}
      />
    </aside>
  </div>
}
