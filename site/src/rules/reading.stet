// The order in which someone would read the runs, going by where they lie on the metal.
import ./frame { Frame }
import ./geometry { Point }
import ./guide { Guide, row_tolerance }
import ./letter { Letter }
import ./proof { Run }

// The runs of one guide make a line. `ink` goes round its strokes, and `feet` round its feet.
data Placed { guide: Guide, ink: Frame, feet: Frame }

fn letters_on(runs: [Run], guide: Guide) -> List<Letter> {
  runs.filter(run => run.guide.id == guide.id).flat_map(run => run.letters)
}

pub fn points_on(runs: [Run], guide: Guide) -> List<Point> {
  letters_on(runs, guide).flat_map(letter => letter.points())
}

// This is none for a line that has nothing to cut.
fn placed(runs: [Run], guide: Guide) -> Placed? {
  ink = try Frame.round(points_on(runs, guide))
  Placed { guide, ink, feet: try Frame.round(letters_on(runs, guide).map(letter => letter.foot)) }
}

// Two guides that carry on from each other are read from the left, even where their circle climbs.
fn Placed.is_in_row_with(self, other: Placed) -> Bool {
  @guide.is_in_row_with(other.guide)
    and (@feet.right < other.feet.left or other.feet.right < @feet.left)
}

// Whether anyone would read this line before the other. Where people might differ, it's false both
// ways round, and the order of the guides decides.
fn Placed.is_read_before(self, other: Placed) -> Bool {
  if @is_in_row_with(other) { return @feet.right < other.feet.left }
  (ink, theirs) = (@ink, other.ink)
  if ink.bottom > theirs.top { return true }
  if min(ink.top - theirs.top, ink.bottom - theirs.bottom) > row_tolerance { return true }

  // A reader follows arcs as rings, one inside another, unless they're on opposite sides.
  if @guide.is_arc() and other.guide.is_arc() and not ink.right < 0 < theirs.left { return false }
  is_level = ink.top >= theirs.bottom
    and (theirs.top + theirs.bottom) - (ink.top + ink.bottom) <= row_tolerance
  is_level and ink.right < theirs.left
}

pub fn is_directly_over(letter: Letter, other: Letter) -> Bool {
  upper = letter.frame else return false
  lower = other.frame else return false
  upper.bottom > lower.top and upper.left <= lower.right and lower.left <= upper.right
}

// Whether one run may come before another. Each comes with its line.
fn may_precede(first: Run, first_line: Placed?, second: Run, second_line: Placed?) -> Bool {
  if first.guide.id == second.guide.id {
    return first.letters.all(a => second.letters.all(b => a.foot.x < b.foot.x))
  }

  line = first_line else return true
  later = second_line else return true
  if later.is_read_before(line) { return false }
  line.is_in_row_with(later)
    or not first.letters.any(a => second.letters.any(b => is_directly_over(b, a)))
}

pub spec fn is_in_order(runs: [Run], i: Int, j: Int) -> Bool {
  may_precede(runs[i], placed(runs, runs[i].guide), runs[j], placed(runs, runs[j].guide))
}

// The positions of two runs that would be read the wrong way round.
pub fn misread(runs: [Run]) -> (Int, Int)? {
  claim (result is none) == every j in 0..runs.size {
    every i in 0..j { is_in_order(runs, i, j) }
  }

  lines = runs.map(run => placed(runs, run.guide))
  for j in 0..runs.size {
    for i in 0..j {
      if not may_precede(runs[i], lines[i], runs[j], lines[j]) { return (i, j) }
    }
  }

  none
}
