// A map of some stops on the grid. It's framed by those alone, so a seeker's map can't hint at
// where the trail goes next.
import ./sketch { Mark, Pin, Point, Sketch, size, step_between }

pub view SketchMap(title: Str, pins: [Pin]) {
  live map = Sketch(pins.map(pin => pin.grid))
  live path = List.filled_by(pins.size, i => i).filter(i => not pins[i].is_bypassed)

  start = @map.points.first() else return

  <div class="card stack sketch">
    <h2>{title}</h2>
    <svg viewBox="0 0 {size} {size}" role="img" aria-label="A sketch map of the stops">
      <Ruling through={start} gap={@map.scale * F64(@map.square)}/>
      for i in 1..@path.size {
        (from, to) = (@map.points[@path[i - 1]], @map.points[@path[i]])
        <line class="path" x1={from.x} y1={from.y} x2={to.x} y2={to.y}/>
      }
      for i, point in @map.points key i {
        mark = pins[i].mark
        <g class.closed={mark == Mark.closed} class.unpublished={mark is some(:added | :reopened)}>
          <circle cx={point.x} cy={point.y} r="12"/>
          <text class="pin" x={point.x} y={point.y}>"{i + 1}"</text>
        </g>
      }
      <text x="10" y="20">"N ↑"</text>
    </svg>
    <ul class="legs">
      for i in 1..@path.size {
        (from, to) = (@path[i - 1], @path[i])
        <li>
          <span class="muted">"{from + 1} to {to + 1}: "</span>
          {step_between(pins[from].grid, pins[to].grid).text()}
        </li>
      }
      for i, pin in pins key i {
        if pin.mark is some(mark) {
          <li class="marked"><span class="muted">"Stop {i + 1}: "</span>{mark.label}</li>
        }
      }
    </ul>
    side = if @map.square == 1 { "100 m" } else { "{@map.square / 10} km" }
    <small class="muted">"Each square is {side}. Distances are as the crow flies."</small>
  </div>
}

view Ruling(through: Point, gap: F64) {
  count = (size / gap).ceil().to_int_clamped(0, 100)

  for i in -count..=count {
    (x, y) = (through.x + F64(i) * gap, through.y + F64(i) * gap)
    <line x1={x} y1="0" x2={x} y2={size}/>
    <line x1="0" y1={y} x2={size} y2={y}/>
  }
}
