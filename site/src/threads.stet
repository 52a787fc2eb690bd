// Seats in a circle, and the threads between them, for the web and the ring and tangle cards.
import math
import ./answers { Pair }

pub data Point { x: F64, y: F64 }

// A quadratic Bézier curve.
pub data Curve { from: Point, pull: Point, to: Point }

// The point that's this part of the way from one to the other, from 0 to 1.
fn between(from: Point, to: Point, part: F64) -> Point {
  Point { x: from.x + (to.x - from.x) * part, y: from.y + (to.y - from.y) * part }
}

// Where a seat is in a circle that's centered in a square of side 100. The first is at the top.
pub fn seat(place: Int, count: Int, radius: F64) -> Point {
  angle = math.tau * F64(place) / F64(count)
  Point { x: 50.0 + radius * angle.sin(), y: 50.0 - radius * angle.cos() }
}

pub const web_radius = 39.0
pub const usual_bow = 0.25

// A thread bows toward the middle, so that it doesn't run behind the people between its ends.
pub fn curve_of(pair: Pair, count: Int, radius: F64, bow: F64) -> Curve {
  (from, to) = (seat(pair.low, count, radius), seat(pair.high, count, radius))
  Curve { from, pull: between(between(from, to, 0.5), Point { x: 50.0, y: 50.0 }, bow), to }
}

// Its caller gives it a class, and styles that.
pub view Thread(pair: Pair, count: Int, radius: F64 = web_radius, bow: F64 = usual_bow, ...path) {
  Curve { from, pull, to } = curve_of(pair, count, radius, bow)
  <path
    d="M{from.x} {from.y}Q{pull.x} {pull.y} {to.x} {to.y}"
    fill="none"
    data-pair="{pair.low} {pair.high}"
    ...
  />
}

// The middles of `count` steps along the curve, each with how far along it is.
fn Curve.steps(self, count: Int) -> List<(Point, F64)> {
  List.filled_by(count, step => {
    part = (F64(step) + 0.5) / F64(count)
    (between(between(@from, @pull, part), between(@pull, @to, part), part), part)
  })
}

// How far it is from end to end in a straight line.
fn Curve.span(self) -> F64 { (@to.x - @from.x).hypot(@to.y - @from.y) }

// The length of one wave, or from one cross to the next.
const spacing = 3.6
const wave_height = 0.6

fn Curve.repeats(self) -> Int {
  (@span() / spacing).round().to_int() else panic("it's finite")
}

fn waves(curve: Curve) -> Text {
  (across, down) = (curve.to.x - curve.from.x, curve.to.y - curve.from.y)
  points = curve.steps(8 * curve.repeats()).map(((at, part)) => {
    sway = wave_height * (math.tau * part * F64(curve.repeats())).sin() / curve.span()
    "{(at.x - sway * down).to_fixed(2)} {(at.y + sway * across).to_fixed(2)}"
  })

  "M{points.join("L")}"
}

fn crosses(curve: Curve) -> Text {
  curve.steps(curve.repeats())
    .map(((at, _)) => "M{at.x.to_fixed(2)} {at.y.to_fixed(2)}m-.8 -.8l1.6 1.6m0 -1.6l-1.6 1.6")
    .join("")
}

// It differs from a real answer's thread in its shape, and not only in its color.
pub view PencilLine(curve: Curve, met: Bool) {
  <path
    class="pencil-line {if met { "waves" } else { "crosses" }}"
    d={if met { waves(curve) } else { crosses(curve) }}
  />
}
