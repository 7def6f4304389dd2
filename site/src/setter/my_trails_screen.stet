// The trails that this person has set, and the form for a new one.
import editing { Draft }
import icons { Icon }
import router
import /src/example
import /src/setting { Cover, OwnTrail }
import /src/state { Status }
import ../layout { FormButtons, FormDialog, Shell }
import ./cover_tab { CoverFields }

view MyTrails() at "/set" in Shell {
  live trails = await Server.setting.mine()
  var is_adding = false

  <title>"Trails you've set"</title>
  <header>
    <hgroup>
      <h1>"Trails you've set"</h1>
      <p>"Hide a walk in arithmetic, and keep it working when a plaque disappears."</p>
    </hgroup>
    <button class="primary" on.click={@is_adding = true}>
      <Icon name={icons.plus}/>"New trail"
    </button>
  </header>
  if @trails.is_empty() {
    <div class="empty">
      <p>"You haven't set a trail yet."</p>
      <button
        on.click={
          id = await Server.example.copy_to_draft()
          router.push("/set/{id}")
        }
      >
        "Try an example"
      </button>
    </div>
  }
  <ul class="trail-cards">
    for trail in @trails { <OwnTrailCard trail={trail}/> }
  </ul>
  if @is_adding { <NewTrailDialog on.close={@is_adding = false}/> }
}

view OwnTrailCard(trail: OwnTrail) {
  <li class="card trail-card">
    <h3><a href="/set/{trail.id}">{trail.cover.title}</a></h3>
    <p class="muted">{trail.cover.area}</p>
    <p class="row">
      <StatusBadge status={trail.status}/>
      if trail.reported_plaques > 0 {
        <span class="badge warning">
          "{trail.reported_plaques.with_noun("plaque", "plaques")} reported"
        </span>
      }
      if trail.withdrawn > 0 {
        <span class="badge danger">
          "{trail.withdrawn.with_noun("formula", "formulas")} to repair"
        </span>
      }
    </p>
  </li>
}

view NewTrailDialog(on.close) {
  var draft = Draft<Cover>.blank()

  <FormDialog title="A new trail" on.close={on.close()}>
    <form
      edits={edit @draft}
      key={1}
      on.submit={
        id = await Server.setting.create(form)
        router.push("/set/{id}")
      }
    >
      <CoverFields cover={edit @draft}/>
      <FormButtons submit="Create trail" on.cancel={on.close()}/>
    </form>
  </FormDialog>
}

pub view StatusBadge(status: Status) {
  match status {
    :draft => <span class="badge">"Draft"</span>
    :open => <span class="badge success">"Open"</span>
    :closed => <span class="badge">"Closed"</span>
  }
}
