// Pieces of SVG that several drawings use.
import ../rules/vector { Vector }

pub fn coordinates(point: Vector) -> Text { "{point.x.to_fixed(1)} {point.y.to_fixed(1)}" }

pub fn line_through(points: [Vector]) -> Text {
  if points.is_empty() { "" } else { "M {points.map(coordinates).join(" L ")} " }
}

pub fn polygon(points: [Vector]) -> Text {
  if points.is_empty() { "" } else { "{line_through(points)}Z " }
}

pub view Burst(at: Vector, radius: F64) {
  live tips = List.filled_by(16, i => {
    at + Vector.facing(F64(i) * 22.5) * (if i % 2 == 0 { radius } else { radius * 0.45 })
  })

  <path
    class="burst"
    d={polygon(@tips)}
    fill="#fff"
    stroke="#ff3d2e"
    stroke-width={radius * 0.14}
    stroke-linejoin="round"
  />
}
