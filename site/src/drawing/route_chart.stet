// Routes against time. On the map a route doubles back over itself, and here it's spread out.
import ../rules/court { Spot, corner_spot, halfway_spot, last_spot }
import ../rules/finished_play { FinishedPlay }
import ../rules/play { Play }
import ../rules/route { Route, ticks_per_second }
import ../rules/vector { Vector }
import ../rules/visibility { clear_stretches }
import ./shapes { line_through }

const left = 70.0
const right = 590.0
const top = 22.0
const bottom = 152.0

const landmarks: List<(Spot, Text)> = [
  (halfway_spot, "Halfway"),
  (34, "Goal third"),
  (corner_spot, "Corner"),
  (last_spot, "Post"),
]

pub view RouteChart(played: FinishedPlay, time: F64) {
  <svg
    class="chart"
    viewBox="0 0 600 172"
    role="img"
    aria-label="How far along the lines each route was, through the play"
  >
    <Plot played={played}/>
    <path class="now" d="M {x_of(played.attack, time)} {top} V {bottom}"/>
  </svg>
}

// This is all that stays still during a replay.
view Plot(played: FinishedPlay) {
  attack = played.attack

  for (spot, name) in landmarks key spot {
    <path class="grid" d="M {left} {y_of(spot)} H {right}"/>
    <text x={left - 6.0} y={y_of(spot) + 4.0} text-anchor="end">{name}</text>
  }
  for second in 0..=attack.last_tick() / ticks_per_second by 10 {
    <text x={x_of(attack, F64(second * ticks_per_second))} y={bottom + 16.0} text-anchor="middle">
      "{second} s"
    </text>
  }
  for index, incident in attack.incidents key index {
    x = x_of(attack, F64(incident.tick))
    <text class="numeral" x={x} y={top - 7.0} text-anchor="middle">"{index + 1}"</text>
    <path class="bar" d="M {x} {top} V {bottom}"/>
    <path
      class="bar open"
      d={clear_stretches(incident).map(((from, to)) => bar_between(x, from, to)).join("")}
    />
  }
  <path class="route guide" d={line_of(attack, played.guide_run)}/>
  if played.better is some(route) { <path class="route suggested" d={line_of(attack, route)}/> }
  <path class="route own" d={line_of(attack, played.run)}/>
}

fn x_of(attack: Play, time: F64) -> F64 { left + (right - left) * time / F64(attack.last_tick()) }
fn y_of(spot: Spot) -> F64 { bottom - (bottom - top) * F64(spot) / F64(last_spot) }

// As on the map, a stretch goes halfway to the next spot at each end.
fn bar_between(x: F64, from: Spot, to: Spot) -> Text {
  half_a_spot = (y_of(0) - y_of(1)) / 2.0
  "M {x} {y_of(from) + half_a_spot} V {y_of(to) - half_a_spot} "
}

fn line_of(attack: Play, run: Route) -> Text {
  line_through(List.filled_by(run.stances.size, tick => Vector {
    x: x_of(attack, F64(tick)),
    y: y_of(run.stances[tick].spot),
  }))
}
