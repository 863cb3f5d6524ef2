// Path data for SVG, in micrometres. SVG's y goes down, so this is where the picture is turned
// over.
import ./geometry { Point }
import ./letter { Letter }
import ./track { Stretch, Track }
import ./vector { Vector }

pub fn through(points: [Vector]) -> Text { polyline(points.map(point => point.rounded())) }

pub fn round(corners: [Vector]) -> Text { through(corners) + "Z" }

pub fn along(track: Track, stretch: Stretch, lift: F64 = 0.0) -> Text {
  steps = if track.radius() is none { 1 } else { 48 }
  step = stretch.length() / F64(steps)
  through(List.filled_by(steps + 1, i => track.point(stretch.from + F64(i) * step, lift: lift)))
}

pub fn of_letters(letters: [Letter]) -> Text {
  letters.flat_map(letter => letter.strokes.map(stroke => polyline(stroke))).join("")
}

// A transform that moves the origin to a point.
pub fn move_to(point: Vector) -> Text { "translate({point.rounded().x} {-point.rounded().y})" }

fn polyline(points: [Point]) -> Text { "M" + points.map(point => "{point.x} {-point.y}").join("L") }

expect polyline([Point { x: 1, y: 2 }, Point { x: -3, y: -4 }]) == "M1 -2L-3 4"
