// Everyone who has started the trail, and where they are.
import extra/data_table { DataTable, column }
import /src/seekers { Standing }
import ../trail_parts { TimeAgo }

pub view SeekersTab(trail_id: Text) {
  live everyone = Server.seekers.list(trail_id)
  live columns = [
    column("name", "Seeker"),
    column("reached", "Stop"),
    column("stop", "Place"),
    column("next_stop", "Next"),
    column("standing", "Status", filter: true),
    column("arrived", "Unlocked"),
  ]
  live table = data_table.table(@everyone, seeker => seeker.id, @columns, default_sort: "-arrived")

  <DataTable table={@table} label="Seekers" empty="Nobody has started this trail yet.">
    view cell(seeker, field) {
      match field {
        "standing" => <StandingBadge standing={seeker.standing}/>
        "arrived" => <TimeAgo at={seeker.arrived}/>
        else => "{@table.cell_text(seeker, field)}"
      }
    }
  </DataTable>
}

view StandingBadge(standing: Standing) {
  match standing {
    :walking => <span class="badge">"Walking"</span>
    :going_back => <span class="badge warning">"Going back"</span>
    :waiting_to_go_back => <span class="badge danger">"Waiting to go back"</span>
    :awaiting_repair => <span class="badge danger">"Awaiting repair"</span>
    :finished => <span class="badge success">"Finished"</span>
  }
}
