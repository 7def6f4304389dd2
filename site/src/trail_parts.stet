// The pieces that a trail is drawn with, for setters and seekers alike.
import locale
import /share/grid { Grid }
import ./sketch { Mark }

// `children` are the buttons at its end.
pub view StopHeading(number: Int, name: Str, grid_number: Grid, mark: Mark?, children: view()) {
  <div class="stop-heading" class.closed={mark == Mark.closed}>
    <span class="waymark">"{number}"</span>
    <div>
      <h2>{name}</h2>
      <p class="grid-number">"Grid {grid.text(grid_number)}"</p>
      if mark is some(shown) {
        <span class="badge stop-mark {if shown is :closed { "danger" } else { "warning" }}">
          {shown.label}
        </span>
      }
    </div>
    children()
  </div>
}

pub view PlaqueFrame(name: Str, is_gone: Bool, buttons: view(), children: view()) {
  <div class="plaque" class.gone={is_gone}>
    <div class="plaque-heading">
      <h3>{name}</h3>
      if is_gone { <span class="badge danger">"Gone"</span> }
      <div class="row end">buttons()</div>
    </div>
    children()
  </div>
}

// Text such as "3 minutes ago". Its title waits until it's pointed at, since the server words that
// differently, and a page whose first draw doesn't match the server's drops what's been typed.
pub view TimeAgo(at: Moment) {
  var now = Clock.now()
  var is_pointed_at = false

  task keep_up {
    loop {
      await sleep(10s)
      @now = Clock.now()
    }
  }

  <time
    datetime="{at}"
    title={if @is_pointed_at { locale.date_time(at) }}
    on.pointerenter={@is_pointed_at = true}
  >
    // The device's clock may be behind the server's.
    {locale.relative_time(at, max(at, @now))}
  </time>
}

pub view Letter(letter: Str) { <b class="letter">{letter}</b> }

// A formula, with its letters drawn as they are beside their clues.
pub view FormulaText(text: Str) {
  <p class="formula">
    for i, run in runs_in(text) key i {
      if run.is_letter { <Letter letter={run.text}/> } else { {run.text} }
    }
  </p>
}

data Run { text: Text, is_letter: Bool }

fn runs_in(text: Str) -> List<Run> {
  var runs = List<Run>()
  for character in text.chars {
    is_letter = character is 'A'..='Z'
    if runs.last()?.is_letter != is_letter { runs.push(Run { text: "", is_letter }) }
    runs[runs.size - 1].text.push_char(character)
  }

  runs
}
