// A plaque that seekers can't find, for the setter to decide on.
import calls
import icons { Icon }
import /src/reports { ReportedPlaque }
import /src/setting { Workbench }
import ../trail_parts { TimeAgo }
import ./plaque_card { MarkGone }

pub view Report(bench: Workbench, report: ReportedPlaque) {
  live decision = calls.deciding_on(report)

  plaque = bench.course.plaque(report.plaque_id) else return
  stop = bench.course.stops.first_where(stop => stop.plaques.has(plaque)) else return

  <div class="card report">
    <Icon name={icons.search_x}/>
    <div>
      <p>
        "{who(report.seekers)} couldn't find " <strong>{plaque.name}</strong> " at {stop.name}."
      </p>
      <small class="muted"><TimeAgo at={report.latest}/></small>
    </div>
    <button
      class="ghost small"
      aria-label="{plaque.name} is still there"
      on.click={await Server.reports.dismiss(bench.id, @decision.seen)}
    >
      "It's still there"
    </button>
    <MarkGone bench={bench} plaque={plaque}/>
  </div>
}

fn who(names: [Text]) -> Text {
  if names.size <= 2 { names.join(" and ") } else { "{names[0]} and {names.size - 1} others" }
}

expect who(["Bo"]) == "Bo" and who(["Bo", "Cy"]) == "Bo and Cy"
expect who(["Bo", "Cy", "Di"]) == "Bo and 2 others"
