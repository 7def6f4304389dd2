// A trail's title, summary and digit sums, and closing or deleting it.
import calls
import editing { Draft }
import router
import widgets/dialog
import widgets/toasts
import /src/publishing
import /src/setting { Cover, Workbench }
import ../layout { CheckField, Field, LongField }

pub view CoverTab(bench: Workbench) {
  var draft = Draft.of(bench.cover)

  <div class="with-aside">
    <form
      class="card"
      edits={edit @draft}
      key={bench.id}
      on.submit={
        await Server.setting.change_cover(bench.id, form)
        toasts.show("The cover has been saved.", kind: :success)
      }
    >
      <CoverFields cover={edit @draft}/>
      <footer><button class="primary">"Save cover"</button></footer>
    </form>
    <aside class="card stack">
      if bench.status == :draft {
        <DeleteTrail bench={bench}/>
      } else {
        <OpenOrClose bench={bench}/>
      }
    </aside>
  </div>
}

pub view CoverFields(edit cover: Draft<Cover>) {
  <Field label="Title" value={edit @cover.title} required/>
  <Field label="Town or area" value={edit @cover.area} required/>
  <LongField
    label="Summary"
    hint="Everyone can read this, so say what the walk is like, and not where it goes."
    value={edit @cover.summary}
  />
  <CheckField
    label="Show digit sums"
    hint="Seekers can check what they've read against its digits' sum, but this makes the trail easier to guess from home. A one-digit answer has no sum, since that would give it away."
    checked={edit @cover.shows_digit_sums}
  />
}

view DeleteTrail(bench: Workbench) {
  live decision = calls.deciding_on(bench.revision)

  <h2>"This is a draft"</h2>
  <p class="muted">"Only you can see it. Once it's published, it can be closed but not deleted."</p>
  <button
    on.click={
      if await dialog.confirm(
        "Delete {bench.cover.title}?",
        accept: "Delete",
        is_destructive: true,
      ) {
        await Server.setting.delete(bench.id, @decision.seen)
        router.replace("/set")
      }
    }
  >
    "Delete trail"
  </button>
}

view OpenOrClose(bench: Workbench) {
  live is_open = bench.status == :open

  <h2>"This trail is {bench.status.name}"</h2>
  <p class="muted">
    "A closed trail isn't listed and takes no new seekers. Those who have started can still finish."
  </p>
  <button on.click={await Server.publishing.set_open(bench.id, not @is_open)}>
    if @is_open { "Close trail" } else { "Reopen trail" }
  </button>
}
