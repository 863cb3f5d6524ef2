// The measurements that can be typed. A field and any message about it both read their label, range
// and value from here.
import ./job { Job }
import ./parts { Part }
import ./vector { whole }

// The ranges are in micrometres or degrees.
pub table Measure | label: Str           | least: Int | most: Int {
  tallest         | "Tallest capitals"   | 300        | 6000
  diameter        | "Diameter"           | 15_000     | 60_000
  rim             | "Rim"                | 0          | 5000
  least_height    | "Minimum height"     | 300        | 6000
  clearance       | "Clearance"          | 0          | 2000
  cut_width       | "Width of cut"       | 50         | 500
  right           | "Right of centre"    | -30_000    | 30_000
  above           | "Above centre"       | -30_000    | 30_000
  width           | "Width"              | 500        | 60_000
  bar_length      | "Length"             | 500        | 60_000
  tilt            | "Tilt"               | -90        | 90
  guide_length    | "Length"             | 3000       | 95_000
  radius          | "Radius"             | 3000       | 30_000
  bearing         | "Angle from 12"      | -180       | 360
  held_size       | "Height of capitals" | 300        | 6000
}

pub fn Measure.is_angle(self) -> Bool { self is :tilt | :bearing }

// A value as a number of the unit that it's typed in, which is degrees or millimetres.
pub fn Measure.number_for(self, value: Int) -> F64 {
  if @is_angle() { F64(value) } else { (F64(value) / 1000.0).round_to(2) }
}

// The value of a typed number, to the nearest degree or 0.01 mm. It's none if that's out of range.
// A held height is never rounded, so holds.read_size reads those.
pub fn Measure.read(self, typed: F64) -> Int? {
  if not (@number_for(@least) <= typed <= @number_for(@most)) { return none }
  if @is_angle() { whole(typed) } else { whole(typed * 100.0) * 10 }
}

// A number as it's written in a field or a message.
pub fn Measure.write(self, number: F64) -> Text {
  if self == :held_size { number.to_fixed(2) } else { "{number}" }
}

pub fn Measure.range(self) -> Text {
  ends = "{@write(@number_for(@least))} to {@write(@number_for(@most))}"
  if self == :held_size { "{ends}, in steps of 0.05" } else { ends }
}

// One measurement of a part, or else of the whole job.
pub data Field { measure: Measure, part: Part? = none }

// This is in the unit that's typed. It's none for a blank height, or if the part has gone.
pub fn Field.number_in(self, job: Job) -> F64? { @measure.number_for(try @value_in(job)) }

fn Field.value_in(self, job: Job) -> Int? {
  match (@part, @measure) {
    (none, :tallest) => job.tallest
    (none, :diameter) => job.back.diameter
    (none, :rim) => job.back.rim
    (none, :least_height) => job.limits.least_height
    (none, :clearance) => job.limits.clearance
    (none, :cut_width) => job.limits.cut_width
    (some(:area(id)), :right) => (try job.area(id)).centre.x
    (some(:area(id)), :above) => (try job.area(id)).centre.y
    (some(:area(id)), :width) => (try job.area(id)).width
    (some(:area(id)), :bar_length) => (try job.area(id)).length
    (some(:area(id)), :tilt) => (try job.area(id)).tilt
    (some(:guide(id)), :guide_length) => (try job.guide(id)).length
    (some(:guide(id)), :held_size) => try job.hold_on(id)?.size
    (some(:guide(id)), _) => match ((try job.guide(id)).course, @measure) {
      (:straight(middle), :right) => middle.x
      (:straight(middle), :above) => middle.y
      (:arc(arc), :radius) => arc.radius
      (:arc(arc), :bearing) => arc.bearing
      else => none
    }
    else => none
  }
}

pub fn Field.is_in(self, job: Job) -> Bool {
  match @part {
    some(:area(id)) => job.area(id) is not none
    some(:guide(id)) => job.guide(id) is not none
    none => true
  }
}
