// The shapes of the web's threads.
import math

pub data Point { x: F64, y: F64 }

// A quadratic Bézier curve.
pub data Curve { from: Point, pull: Point, to: Point }

// The point that's this part of the way from one to the other, from 0 to 1.
pub fn between(from: Point, to: Point, part: F64) -> Point {
  Point { x: from.x + (to.x - from.x) * part, y: from.y + (to.y - from.y) * part }
}

// The middles of `count` steps along the curve, each with how far along it is.
fn Curve.steps(self, count: Int) -> List<(Point, F64)> {
  List.filled_by(count, step => {
    part = (F64(step) + 0.5) / F64(count)
    (between(between(@from, @pull, part), between(@pull, @to, part), part), part)
  })
}

// How far it is from end to end in a straight line.
fn Curve.span(self) -> F64 { (@to.x - @from.x).hypot(@to.y - @from.y) }

// The length of one wave, or from one cross to the next.
const spacing = 3.6
const wave_height = 0.6

fn Curve.repeats(self) -> Int {
  (@span() / spacing).round().to_int() else panic("it's finite")
}

fn waves(curve: Curve) -> Text {
  (across, down) = (curve.to.x - curve.from.x, curve.to.y - curve.from.y)
  points = curve.steps(8 * curve.repeats()).map(((at, part)) => {
    sway = wave_height * (math.tau * part * F64(curve.repeats())).sin() / curve.span()
    "{(at.x - sway * down).to_fixed(2)} {(at.y + sway * across).to_fixed(2)}"
  })

  "M{points.join("L")}"
}

fn crosses(curve: Curve) -> Text {
  curve.steps(curve.repeats())
    .map(((at, _)) => "M{at.x.to_fixed(2)} {at.y.to_fixed(2)}m-.8 -.8l1.6 1.6m0 -1.6l-1.6 1.6")
    .join("")
}

// It differs from a real answer's thread in its shape, and not only in its color.
pub view PencilLine(curve: Curve, met: Bool) {
  <path
    class="pencil-line {if met { "waves" } else { "crosses" }}"
    d={if met { waves(curve) } else { crosses(curve) }}
  />
}
