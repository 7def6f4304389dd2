// The pieces that a trail is drawn with, for setters and seekers alike.
import /share/grid { Grid }

// `children` are the buttons at its end.
pub view StopHeading(number: Int, name: Str, grid_number: Grid, children: view()) {
  <div class="stop-heading">
    <span class="waymark">"{number}"</span>
    <div>
      <h2>{name}</h2>
      <p class="grid-number">"Grid {grid.text(grid_number)}"</p>
    </div>
    children()
  </div>
}

pub view PlaqueFrame(name: Str, is_gone: Bool, buttons: view(), children: view()) {
  <div class="plaque" class.gone={is_gone}>
    <div class="plaque-heading">
      <h3>{name}</h3>
      if is_gone { <span class="badge danger">"Gone"</span> }
      <div class="row end">buttons()</div>
    </div>
    children()
  </div>
}

pub view Letter(letter: Str) { <b class="letter">{letter}</b> }
