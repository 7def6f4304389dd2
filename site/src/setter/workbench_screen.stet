// Where a setter builds one trail, and looks after it.
import widgets/tabs
import /src/reports
import /src/setting
import ../layout { Shell }
import ./cover_tab { CoverTab }
import ./my_trails_screen { StatusBadge }
import ./publish_bar { PublishBar }
import ./report { Report }
import ./route_tab { RouteTab }
import ./seekers_tab { SeekersTab }

table Tab | label: Str {
  route   | "Route"
  seekers | "Seekers"
  cover   | "Cover"
}

view WorkbenchScreen(id: Text, edit tab: Tab = :route) at "/set/{id}" in Shell {
  live bench = await Server.setting.workbench(id)
  live reported = await Server.reports.list(id)

  <title>{@bench.cover.title}</title>
  <header>
    <hgroup>
      <h1>{@bench.cover.title}</h1>
      <p class="row"><StatusBadge status={@bench.status}/>{@bench.cover.area}</p>
    </hgroup>
  </header>
  for report in @reported { <Report bench={@bench} report={report}/> }
  <PublishBar
    bench={@bench}
    on.show={
      @tab = :route
      Window.focus("to-stop-{value + 1}")
    }
  />
  <tabs.Tabs
    id="workbench"
    aria-label="This trail"
    items={Tab.all}
    selected={@tab}
    on.select={@tab = value}
  >
    view label(item) { {item.label} }
  </tabs.Tabs>
  <tabs.Panel id="workbench">
    match @tab {
      :route => <RouteTab bench={@bench}/>
      :seekers => <SeekersTab trail_id={id}/>
      :cover => <CoverTab bench={@bench}/>
    }
  </tabs.Panel>
}
