// The first screen has the trails that this person has started, and those that they could.
import icons { Icon }
import /src/listing { Listing }
import ../layout { Shell }

view Home(edit search: Text = "", edit before: Text? = none) at "/" in Shell {
  live started = await Server.listing.my_walks()
  live page = await Server.listing.open_trails(@search, @before)

  <header>
    <hgroup>
      <h1>"Walk a trail"</h1>
      <p>"Read the plaques and do the sum. It tells you where to go next."</p>
    </hgroup>
  </header>
  if not @started.is_empty() {
    <section aria-label="Your walks">
      <h2>"Your walks"</h2>
      <ul class="trail-cards">
        for trail in @started { <TrailCard trail={trail}/> }
      </ul>
    </section>
  }
  <section aria-label="Trails to try">
    <header>
      <h2>"Trails to try"</h2>
      <input
        type="search"
        aria-label="Search trails"
        placeholder="Title or town"
        value={edit @search}
        on.input={@before = none}
      />
    </header>
    if @page.trails.is_empty() {
      <div class="empty">
        if @search.is_blank() {
          <p>"There are no new trails just now."</p>
          <a href="/set">"Set one of your own"</a>
        } else {
          <p>"No new trail has that in its title or area."</p>
        }
      </div>
    }
    <ul class="trail-cards">
      for trail in @page.trails { <TrailCard trail={trail}/> }
    </ul>
    <nav class="row" aria-label="More trails">
      if @before is not none { <a href="/?search={@search}">"Newest trails"</a> }
      if @page.next is some(next) {
        <a href="/?search={@search}&before={next}" class="end">"Older trails"</a>
      }
    </nav>
  </section>
}

view TrailCard(trail: Listing) {
  <li class="card trail-card">
    <div class="waymarks" aria-hidden="true">
      for position in 0..trail.total { <span class.reached={position < trail.reached}></span> }
    </div>
    <h3><a href="/trails/{trail.id}">{trail.cover.title}</a></h3>
    <p class="muted">"{trail.cover.area} · set by {trail.setter}"</p>
    if trail.reached == 0 {
      <p class="summary">{trail.cover.summary}</p>
      <p class="row standing">
        <span class="badge primary">"{trail.stops} stops"</span>
        if trail.finishers > 0 { <span class="badge">"{trail.finishers} finished"</span> }
      </p>
    } else if trail.reached == trail.total {
      <p class="standing"><span class="badge success"><Icon name={icons.flag}/>"Finished"</span></p>
    } else {
      <p class="standing">
        <span class="badge primary">"At stop {trail.reached} of {trail.total}"</span>
      </p>
    }
  </li>
}
