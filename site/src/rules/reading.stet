// The order in which someone would read the runs, going by where they lie on the metal.
import ./frame { Frame }
import ./geometry { Point }
import ./guide { Guide, row_tolerance }
import ./letter { Letter }
import ./proof { Run }

// The runs of one guide make a line. `ink` goes round its strokes, and `feet` round its feet.
data Placed { guide: Guide, points: List<Point>, ink: Frame, feet: Frame }

fn letters_on(runs: [Run], guide: Guide) -> List<Letter> {
  runs.filter(run => run.guide.id == guide.id).flat_map(run => run.letters)
}

fn points_on(runs: [Run], guide: Guide) -> List<Point> {
  letters_on(runs, guide).flat_map(letter => letter.points())
}

// How far a point is to the right of 12 or 6 o'clock, in millionths of a radian. That's at most a
// quarter turn either way, which is well within these limits.
fn angle_of(point: Point) -> Int {
  radians = F64(point.x).atan2(F64(point.y).abs())
  (radians * 1_000_000.0).floor().to_int_clamped(-2_000_000, 2_000_000)
}

// This is none for a line that has nothing to cut.
fn placed(runs: [Run], guide: Guide) -> Placed? {
  points = points_on(runs, guide)
  ink = try Frame.round(points)
  feet = try Frame.round(letters_on(runs, guide).map(letter => letter.foot))
  Placed { guide, points, ink, feet }
}

fn Placed.is_left_of(self, other: Placed) -> Bool { @ink.right < other.ink.left }
fn Placed.is_above(self, other: Placed) -> Bool { @ink.bottom > other.ink.top }

// Whether some of this line is as far round from the centre as some of the other.
fn Placed.reaches_angle_of(self, other: Placed) -> Bool {
  most = @points.map(angle_of).max() else return false
  most >= (other.points.map(angle_of).min() else return false)
}

// Words on a ring that share an angle are one over the other, even where the ring is steep.
fn Placed.is_beside(self, other: Placed) -> Bool {
  if not @is_left_of(other) and not other.is_left_of(self) { return false }
  if not @guide.is_in_ring_with(other.guide) { return true }
  not (@reaches_angle_of(other) and other.reaches_angle_of(self))
}

// Whether this line may come before one that's beside it. Where a ring climbs from one row to
// another, some would read along it and some from the top, so neither line may.
fn Placed.may_lead(self, other: Placed) -> Bool {
  is_ring = @guide.is_in_ring_with(other.guide)
  if @is_left_of(other) {
    not other.is_above(self) or (is_ring and @guide.is_in_row_with(other.guide))
  } else {
    @is_above(other) and not is_ring
  }
}

// Two guides that carry on from each other are read from the left, even where their circle climbs.
fn Placed.is_in_row_with(self, other: Placed) -> Bool {
  @guide.is_in_row_with(other.guide)
    and (@feet.right < other.feet.left or other.feet.right < @feet.left)
}

// Whether anyone would read this line before one that isn't beside it. Where people might differ,
// it's false both ways round, and the order of the guides decides.
fn Placed.is_read_before(self, other: Placed) -> Bool {
  if @is_in_row_with(other) { return @feet.right < other.feet.left }
  @is_above(other) or min(@ink.top - other.ink.top, @ink.bottom - other.ink.bottom) > row_tolerance
}

fn is_directly_over(letter: Letter, other: Letter) -> Bool {
  upper = letter.frame else return false
  lower = other.frame else return false
  upper.bottom > lower.top and upper.left <= lower.right and lower.left <= upper.right
}

// Whether one run may come before another. Each comes with its line.
fn may_precede(first: Run, first_line: Placed?, second: Run, second_line: Placed?) -> Bool {
  if first.guide.id == second.guide.id {
    return first.letters.all(a => second.letters.all(b => a.foot.x < b.foot.x))
  }

  if first_line is some(line) and second_line is some(later) {
    if line.is_beside(later) {
      if not line.may_lead(later) { return false }
    } else {
      if later.is_read_before(line) { return false }
      if line.is_in_row_with(later) { return true }
    }
  }

  not first.letters.any(a => second.letters.any(b => is_directly_over(b, a)))
}

pub spec fn is_in_order(runs: [Run], i: Int, j: Int) -> Bool {
  may_precede(runs[i], placed(runs, runs[i].guide), runs[j], placed(runs, runs[j].guide))
}

// The positions of two runs that would be read the wrong way round.
pub fn misread(runs: [Run]) -> (Int, Int)? {
  claim (result is none) == every j in 0..runs.size {
    every i in 0..j { is_in_order(runs, i, j) }
  }

  claim if result is none {
    every j in 0..runs.size {
      every i in 0..j { not is_plainly_misread(runs, runs[i], runs[j]) }
    }
  }

  claim if result is none {
    every j in 0..runs.size {
      every i in 0..j { not is_misread_across(runs, runs[i], runs[j]) }
    }
  }

  lines = runs.map(run => placed(runs, run.guide))
  for j in 0..runs.size {
    for i in 0..j {
      if not may_precede(runs[i], lines[i], runs[j], lines[j]) { return (i, j) }
    }
  }

  prove every i in 0..runs.size { placed(runs, runs[i].guide) returns _ }
  prove every j in 0..runs.size {
    every i in 0..j { is_in_order(runs, i, j) }
  }

  prove every j in 0..runs.size {
    every i in 0..j { not is_plainly_misread(runs, runs[i], runs[j]) }
  } by {
    order_is_safe(runs, i, j)
  }

  prove every j in 0..runs.size {
    every i in 0..j { not is_misread_across(runs, runs[i], runs[j]) }
  } by {
    order_is_safe_across(runs, i, j)
  }

  none
}

// What must never happen to two runs, whatever the rule above says. It speaks of the strokes
// themselves, and uses none of that code.
pub spec fn is_plainly_misread(runs: [Run], first: Run, second: Run) -> Bool {
  if first.guide.id == second.guide.id {
    return any a in first.letters {
      any b in second.letters { b.foot.x <= a.foot.x }
    }
  }

  is_covered = any a in first.letters {
    any b in second.letters {
      is_below(a.points(), b.points()) and overlap(a.points(), b.points())
    }
  }

  is_lower = is_below(ink_of(runs, first.guide.id), ink_of(runs, second.guide.id))
  (is_lower or is_covered) and not first.guide.is_in_row_with(second.guide)
}

// Nor must this happen to two lines, one of which lies wholly left of the other.
pub spec fn is_misread_across(runs: [Run], first: Run, second: Run) -> Bool {
  (ink, later) = (ink_of(runs, first.guide.id), ink_of(runs, second.guide.id))
  goes_back = is_left_of(later, ink)
  climbs = is_left_of(ink, later) and is_below(ink, later)
  if first.guide.is_in_ring_with(second.guide) {
    (goes_back or (climbs and not first.guide.is_in_row_with(second.guide)))
      and not (turns_as_far_as(ink, later) and turns_as_far_as(later, ink))
  } else {
    climbs or (goes_back and not is_below(later, ink))
  }
}

spec fn is_left_of(left: [Point], right: [Point]) -> Bool {
  not left.is_empty() and not right.is_empty() and not reaches_right_of(left, right)
}

spec fn turns_as_far_as(first: [Point], second: [Point]) -> Bool {
  any a in first {
    any b in second { angle_of(a) >= angle_of(b) }
  }
}

spec fn ink_of(runs: [Run], guide_id: Int) -> [Point] {
  runs
    .filter(run => run.guide.id == guide_id)
    .flat_map(run => run.letters)
    .flat_map(it => it.points())
}

spec fn is_below(lower: [Point], upper: [Point]) -> Bool {
  not lower.is_empty() and not upper.is_empty() and every a in lower {
    every b in upper { a.y < b.y }
  }
}

// Neither is wholly to the left of the other.
spec fn overlap(first: [Point], second: [Point]) -> Bool {
  reaches_right_of(first, second) and reaches_right_of(second, first)
}

spec fn reaches_right_of(first: [Point], second: [Point]) -> Bool {
  any a in first {
    any b in second { a.x >= b.x }
  }
}

// The rule keeps that from happening, since each frame is just large enough for its strokes.
proof fn order_is_safe(runs: [Run], i: Int, j: Int) {
  require 0 <= i < j < runs.size, is_in_order(runs, i, j)
  require placed(runs, runs[i].guide) returns _, placed(runs, runs[j].guide) returns _
  claim not is_plainly_misread(runs, runs[i], runs[j])

  (first, second) = (runs[i], runs[j])
  if first.guide.id == second.guide.id or first.guide.is_in_row_with(second.guide) { return }
  prove ink_of(runs, first.guide.id) == points_on(runs, first.guide)
  prove ink_of(runs, second.guide.id) == points_on(runs, second.guide)
  prove not is_below(points_on(runs, first.guide), points_on(runs, second.guide))
  prove every a in first.letters {
    every b in second.letters {
      not (is_below(a.points(), b.points()) and overlap(a.points(), b.points()))
    }
  } by {
    frames_show_cover(a, b)
  }
}

proof fn order_is_safe_across(runs: [Run], i: Int, j: Int) {
  require 0 <= i < j < runs.size, is_in_order(runs, i, j)
  require placed(runs, runs[i].guide) returns _, placed(runs, runs[j].guide) returns _
  claim not is_misread_across(runs, runs[i], runs[j])

  (first, second) = (runs[i].guide, runs[j].guide)
  prove ink_of(runs, first.id) == points_on(runs, first)
  prove ink_of(runs, second.id) == points_on(runs, second)
  placing_is_exact(runs, first, second)
  placing_is_exact(runs, second, first)
}

// Comparing two lines by their limits comes to the same as comparing all of their strokes.
proof fn placing_is_exact(runs: [Run], guide: Guide, other: Guide) {
  require placed(runs, guide) returns _, placed(runs, other) returns _

  spec ink = points_on(runs, guide)
  spec theirs = points_on(runs, other)
  claim if placed(runs, guide) is some(a) and placed(runs, other) is some(b) {
    a.is_left_of(b) == is_left_of(ink, theirs)
      and b.is_above(a) == is_below(ink, theirs)
      and a.reaches_angle_of(b) == turns_as_far_as(ink, theirs)
  } else {
    not is_left_of(ink, theirs)
  }
}

proof fn frames_show_cover(lower: Letter, upper: Letter) {
  claim if is_below(lower.points(), upper.points()) and overlap(lower.points(), upper.points()) {
    is_directly_over(upper, lower)
  }
}
