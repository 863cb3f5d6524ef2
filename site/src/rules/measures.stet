// The measurements that can be typed. A field and any message about it both read theirs from here.
import ./job { Job }
import ./parts { Part }

pub table Measure | label: Str {
  tallest         | "Tallest capitals"
  diameter        | "Diameter"
  rim             | "Rim"
  least_height    | "Minimum height"
  clearance       | "Clearance"
  cut_width       | "Width of cut"
  right           | "Right of centre"
  above           | "Above centre"
  width           | "Width"
  length          | "Length"
  tilt            | "Tilt"
  radius          | "Radius"
  bearing         | "Angle from 12"
  held_size       | "Height of capitals"
}

pub fn Measure.is_angle(self) -> Bool { self is :tilt | :bearing }

// One measurement of a part, or else of the whole job.
pub data Field { measure: Measure, part: Part? = none }

// This is in micrometres or degrees. It's none for a blank height, or if the part has gone.
pub fn Field.value_in(self, job: Job) -> Int? {
  match (@part, @measure) {
    (none, :tallest) => job.tallest
    (none, :diameter) => job.back.diameter
    (none, :rim) => job.back.rim
    (none, :least_height) => job.limits.least_height
    (none, :clearance) => job.limits.clearance
    (none, :cut_width) => job.limits.cut_width
    (some(:area(id)), :right) => (try job.area(id)).centre.x
    (some(:area(id)), :above) => (try job.area(id)).centre.y
    (some(:area(id)), :width) => (try job.area(id)).width
    (some(:area(id)), :length) => (try job.area(id)).length
    (some(:area(id)), :tilt) => (try job.area(id)).tilt
    (some(:guide(id)), :length) => (try job.guide(id)).length
    (some(:guide(id)), :held_size) => try job.hold_on(id)?.size
    (some(:guide(id)), _) => match ((try job.guide(id)).course, @measure) {
      (:straight(middle), :right) => middle.x
      (:straight(middle), :above) => middle.y
      (:arc(arc), :radius) => arc.radius
      (:arc(arc), :bearing) => arc.bearing
      else => none
    }
    else => none
  }
}

pub fn Field.is_in(self, job: Job) -> Bool {
  match @part {
    some(:area(id)) => job.area(id) is not none
    some(:guide(id)) => job.guide(id) is not none
    none => true
  }
}
