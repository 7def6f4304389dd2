// The trails that this person has set, and the form for a new one.
import editing { Draft }
import icons { Icon }
import /src/setting { Cover, OwnTrail }
import ../layout { Field, FormButtons, FormDialog, Shell }

view MyTrails() at "/" in Shell {
  live trails = await Server.setting.mine()
  var is_adding = false

  <title>"Trails you've set"</title>
  <header>
    <hgroup>
      <h1>"Trails you've set"</h1>
      <p>"Hide a walk in arithmetic, and keep it working when a plaque disappears."</p>
    </hgroup>
    <button class="primary" on.click={@is_adding = true}>
      <Icon name={icons.plus}/>"New trail"
    </button>
  </header>
  if @trails.is_empty() {
    <p class="empty">"You haven't set a trail yet."</p>
  }
  <ul class="trail-cards">
    for trail in @trails { <OwnTrailCard trail={trail}/> }
  </ul>
  if @is_adding { <NewTrailDialog on.close={@is_adding = false}/> }
}

view OwnTrailCard(trail: OwnTrail) {
  <li class="card trail-card">
    <h3>{trail.cover.title}</h3>
    <p class="muted">{trail.cover.area}</p>
  </li>
}

view NewTrailDialog(on.close) {
  var draft = Draft<Cover>.blank()

  <FormDialog title="A new trail" on.close={on.close()}>
    <form
      edits={edit @draft}
      key={1}
      on.submit={
        _ = await Server.setting.create(form)
        on.close()
      }
    >
      <CoverFields cover={edit @draft}/>
      <FormButtons submit="Create trail" on.cancel={on.close()}/>
    </form>
  </FormDialog>
}

pub view CoverFields(edit cover: Draft<Cover>) {
  <Field label="Title" value={edit @cover.title} required/>
  <Field label="Town or area" value={edit @cover.area} required/>
  <div>
    <label>
      "Summary"
      <textarea value={edit @cover.summary}></textarea>
      <small>"Everyone can read this, so say what the walk is like, and not where it goes."</small>
    </label>
  </div>
}
