// The forms that add a stop and edit one.
import editing { Draft }
import /share/course { Stop }
import /share/details { StopDetails }
import /src/stops
import ../layout { Field, FormButtons, FormDialog, LongField }

// The stop goes last if `before_id` is none.
pub view NewStopDialog(trail_id: Text, before_id: Text?, on.close) {
  var draft = Draft<StopDetails>.blank()

  <FormDialog title="A new stop" on.close={on.close()}>
    <form
      edits={edit @draft}
      key={trail_id}
      on.submit={
        _ = await Server.stops.add(trail_id, form, before_id: before_id)
        on.close()
      }
    >
      <StopFields stop={edit @draft}/>
      <FormButtons submit="Add stop" on.cancel={on.close()}/>
    </form>
  </FormDialog>
}

pub view EditStopDialog(trail_id: Text, stop: Stop, on.close) {
  var draft = Draft.of(StopDetails(stop))

  <FormDialog title="Edit this stop" on.close={on.close()}>
    <form
      edits={edit @draft}
      key={stop.id}
      on.submit={
        await Server.stops.change(trail_id, stop.id, form)
        on.close()
      }
    >
      <StopFields stop={edit @draft}/>
      <FormButtons submit="Save stop" on.cancel={on.close()}/>
    </form>
  </FormDialog>
}

view StopFields(edit stop: Draft<StopDetails>) {
  <Field label="Name" value={edit @stop.name} required/>
  <Field
    label="Grid number"
    hint="Three digits east and then three north, as on a walking map."
    value={edit @stop.grid}
    inputmode="numeric"
    required
  />
  <LongField
    label="Directions"
    hint="Seekers read this when they unlock the stop. A grid square is 100 m wide, so say where to look."
    value={edit @stop.directions}
  />
}
