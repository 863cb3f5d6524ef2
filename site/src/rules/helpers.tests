// Jobs and plain measurements that the tests of several rules share.
import ./alphabet { Glyph, Stroke, glyph_for, glyph_or_placeholder, is_letter_or_digit }
import ./back { Area, Back, Ends, Shape }
import ./geometry { Point }
import ./guide { Arc, Course, Guide }
import ./holds { HeldSize }
import ./job { Job, Style }
import ./letter { Letter }
import ./outlines { outlines }
import ./proof { Limits, Proof, Run }
import ./proposals { Proposal, choose, propose }
import ./reasons { Reason, why_nothing_fits }
import ./room { Room, survey }
import ./templates { Template }
import ./vector { Span, Vector }

pub fn rooms_for(job: Job) -> List<Room> { survey(job.back, job.guides, job.limits) }
pub fn proposals_for(job: Job) -> List<Proposal> { propose(job, rooms_for(job)) }

pub fn reason_for(job: Job) -> Reason {
  expect proposals_for(job).is_empty()
  why_nothing_fits(job, rooms_for(job))
}

pub fn reason(job: Job) -> Text { reason_for(job).text }

pub fn proof_for(job: Job) -> Proof {
  choose(proposals_for(job), job.style)?.proof else panic("it should fit")
}

// Each proposal's style, and the guide, the words and the height of each of its runs.
pub fn summaries(job: Job) -> List<Text> {
  proposals_for(job).map(proposal => {
    runs = proposal.proof.runs.map(run => "{run.guide.id} {run.text()} {run.size}")
    "{proposal.style.label}: {runs.join(" / ")}"
  })
}

pub fn arc(id: Int, radius: Int, bearing: Int, length: Int) -> Guide {
  Guide { id, course: :arc(Arc { radius, bearing }), length }
}

pub fn straight(id: Int, x: Int, y: Int, length: Int) -> Guide {
  Guide { id, course: :straight(Point { x, y }), length }
}

// The back with a 2 mm screw as its only area.
pub fn with_screw(back: Back, x: Int, y: Int) -> Back {
  Back { ..back, areas: [Area { id: 1, kind: :screw, centre: Point { x, y }, width: 2000 }] }
}

// Guide 1 is on the left, and 2 is on the right and this much higher.
pub fn side_by_side(dedication: Str, rise: Int = 1100) -> Job {
  guides = [straight(1, -6000, 0, 8000), straight(2, 6000, rise, 12_000)]
  Job { ..Template.bare.job(), dedication, guides }
}

// The display back, with its outer arc, which is guide 1, and its inner one, which is 2, moved.
pub fn display(dedication: Str, outer: Arc, inner: Arc) -> Job {
  var job = Job { ..Template.display.job(), dedication }
  (job.guides[0].course, job.guides[1].course) = (:arc(outer), :arc(inner))
  job
}

// Guide 1 is the upper arc, 2 and 3 are straight, and 4 is the lower arc.
pub fn solid(dedication: Str) -> Job { Job { ..Template.solid.job(), dedication } }

pub fn raised(take job: Job) -> Job { Job { ..job, raises_ordinals: true } }

// The job with its words in `from..to` held on a guide.
pub fn held(take job: Job, guide: Int, from: Size, to: Size, size: HeldSize? = none) -> Job {
  expect holds.hold(edit job, guide, from, to)
  if size is not none { holds.set_size(edit job, guide, size) }
  job
}

// Whether each character is in an ordinal's ending. This goes another way than the page does: it
// finds each run of letters and digits, and looks at how that ends.
pub fn plain_endings(typed: [Text]) -> List<Bool> {
  typed.chunks_by(character => is_letter_or_digit(character)).flat_map(run => {
    is_ordinal = run.size >= 3
      and run[run.size - 3].to_int() is not none
      and run.last_items(2).join("") is "st" | "nd" | "rd" | "th"
    List.filled_by(run.size, i => is_ordinal and i >= run.size - 2)
  })
}

// The share of its usual size at which a job is to cut each of these characters.
pub fn plain_scales(typed: [Text], job: Job) -> List<F64> {
  if not job.raises_ordinals { return List.filled(typed.size, 1.0) }
  plain_endings(typed).map(is_ending => if is_ending { 2.0 / 3.0 } else { 1.0 })
}

// Their measurements. What a raised letter loses in size, it gains in height above the baseline.
pub fn plain_glyphs(typed: [Text], job: Job) -> List<Glyph> {
  var glyphs = typed.map(glyph_or_placeholder)
  for i, scale in plain_scales(typed, job) {
    edit glyph = glyphs[i]
    lift = 100.0 * (1.0 - scale)
    (glyph.width, glyph.side_room) = (glyph.width * scale, glyph.side_room * scale)
    (glyph.top, glyph.bottom) = (lift + glyph.top * scale, lift + glyph.bottom * scale)
  }

  glyphs
}

// Points along a letter's strokes, at most 0.02 mm apart.
pub fn traced(letter: Letter) -> List<Vector> {
  letter.cuts().map(Span.of).flat_map(cut => {
    way = cut.to.minus(cut.from)
    steps = (way.length() / 20.0).to_int_clamped(0, 1000) + 1
    List.filled_by(steps + 1, i => cut.from.plus(way.times(F64(i) / F64(steps))))
  })
}

fn ink(line: [Run]) -> List<Vector> {
  line.flat_map(run => run.letters).flat_map(letter => letter.points()).map(Vector.of)
}

// Whether all of one line's strokes measure less than all of another's.
fn is_wholly_less(line: [Run], other: [Run], measure: fn(Vector) -> F64) -> Bool {
  (ink(line).map(measure).max() else panic("it has strokes"))
    < (ink(other).map(measure).min() else panic("it has strokes"))
}

// No words on an arc cross 3 o'clock, so their angles can be measured from there.
fn from_three(point: Vector) -> F64 { (point.bearing() - 90.0).floor_mod(360.0) }

// Whether the left line may come first, and whether the right one may. This is none if the rule for
// lines that lie side by side doesn't cover them.
pub fn plain_orders(left: [Run], right: [Run]) -> (Bool, Bool)? {
  if not is_wholly_less(left, right, it => it.x) { return none }
  is_higher = is_wholly_less(left, right, it => it.y)
  (:arc(first), :arc(other)) =
    (left[0].guide.course, right[0].guide.course) else return (not is_higher, is_higher)
  if first.is_lower() != other.is_lower() { return (not is_higher, is_higher) }

  are_apart = is_wholly_less(left, right, from_three) or is_wholly_less(right, left, from_three)
  if not are_apart { return none }
  (not is_higher or (first.radius - other.radius).abs() <= 1000, false)
}

// Each character that can be cut, which includes every letter with every accent that it can take.
pub fn all_characters() -> List<Text> {
  plain = outlines.map(outline => outline.0)
  marks = List.filled_by(0x30, i => Char.of(0x300 + i) else panic("it's a character"))
  accented = plain.flat_map(letter => marks.map(mark => "{letter}{mark}"))
  plain + accented.filter(character => glyph_for(character) is not none)
}

fn distance_between(a: Stroke, b: Stroke) -> F64 {
  var least = F64.infinity()
  for i in 1..a.size {
    for j in 1..b.size {
      way = Span { from: a[i - 1], to: a[i] }.way_to_span(Span { from: b[j - 1], to: b[j] })
      least = min(least, way.length())
    }
  }

  least
}

// The distances between the strokes of different parts, going only by the drawing. Strokes that are
// less than one unit apart in it make one part. `cut` has the same strokes, as they're to be cut.
pub fn gaps_between_parts(drawn: [Stroke], cut: [Stroke]) -> List<F64> {
  var parts = List.filled_by(drawn.size, i => i), gaps = List<F64>()
  for j in 0..drawn.size {
    for i in 0..j {
      if distance_between(drawn[i], drawn[j]) >= 1.0 { continue }
      (kept, merged) = (parts[i], parts[j])
      parts = parts.map(part => if part == merged { kept } else { part })
    }
  }

  for j in 0..drawn.size {
    for i in 0..j {
      if parts[i] != parts[j] { gaps.push(distance_between(cut[i], cut[j])) }
    }
  }

  gaps
}

// How far a point is outside an area as it's marked. This doesn't use the area's patches.
pub fn distance_from(area: Area, point: Vector) -> F64 {
  if area.ends == :square and area.shape == :straight { return distance_from_plate(area, point) }
  if area.ends == :square and area.shape == :curved { return distance_from_band(area, point) }
  centre = Vector.of(area.centre)
  half = F64(max(area.length - area.width, 0)) / 2.0
  nearest = match area.shape {
    :round => centre
    :straight => {
      tilt = F64(area.tilt).to_radians()
      along = Vector { x: tilt.cos(), y: -tilt.sin() }
      centre.plus(along.times(point.minus(centre).dot(along).clamp(-half, half)))
    }
    :curved => {
      most = half / max(centre.length(), 1.0)
      turn = point.dot(centre.turned_right()).atan2(point.dot(centre)).clamp(-most, most)
      centre.times(turn.cos()).plus(centre.turned_right().times(turn.sin()))
    }
  }

  point.minus(nearest).length() - F64(area.width) / 2.0
}

fn distance_from_plate(area: Area, point: Vector) -> F64 {
  (offset, tilt) = (point.minus(Vector.of(area.centre)), F64(area.tilt).to_radians())
  along = (offset.x * tilt.cos() - offset.y * tilt.sin()).abs() - F64(area.length) / 2.0
  across = (offset.x * tilt.sin() + offset.y * tilt.cos()).abs() - F64(area.width) / 2.0
  if along > 0.0 and across > 0.0 { along.hypot(across) } else { max(along, across) }
}

// The band lies between two circles and two radii of the back.
fn distance_from_band(area: Area, point: Vector) -> F64 {
  (centre, half) = (Vector.of(area.centre), F64(area.width) / 2.0)
  (inner, outer) = (max(centre.length() - half, 0.0), centre.length() + half)
  turn = point.dot(centre.turned_right()).atan2(point.dot(centre)).abs()
  past_end = turn - F64(area.length) / 2.0 / max(centre.length(), 1.0)
  if past_end <= 0.0 { return max(point.length() - outer, inner - point.length()) }
  along = point.length() * past_end.cos()
  (along - along.clamp(inner, outer)).hypot(point.length() * past_end.sin())
}
