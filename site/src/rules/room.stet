// Finds the free stretches of each guide. It walks along the guide in small steps, and measures at
// each how far a letter could reach on both sides before it met something.
import ./back { Back }
import ./guide { Guide, in_usual_order }
import ./proof { Limits }
import ./track { Stretch, Track }
import ./vector { Polygon, Span, Vector, whole }

const longest_step = 100.0
const reach_step = 20.0
const longest_reach = 6000.0

// Letters that reached further from an arc than this share of its radius would fan out badly.
const longest_reach_on_arc = 0.3

// This covers whatever lies between two steps, where the outside of an arc takes a longer stride.
const slack = longest_step / 2.0 * (1.0 + longest_reach_on_arc) + 5.0

pub type Room {
  pub readonly guide: Guide,
  pub readonly track: Track,
  pub readonly letter_gap: F64,  // The strokes of neighbouring letters have to be this far apart.
  // The search asks for stretches thousands of times, so they're listed for each step of reach.
  by_reach: List<List<Stretch>>,
}

// A protected patch, with its margin added.
data Obstacle { core: Polygon, radius: F64 }

data Surroundings { face_radius: F64, obstacles: List<Obstacle>, letter_gap: F64, line_gap: F64 }

// The room on each guide, in the guides' usual order.
pub fn survey(back: Back, guides: [Guide], limits: Limits) -> List<Room> {
  margin = F64(limits.margin()) + slack
  surroundings = Surroundings {
    face_radius: F64(back.face_radius()) - margin,
    obstacles: back.patches().map(patch => {
      Obstacle { core: Polygon.of(patch.core), radius: F64(patch.radius) + margin }
    }),
    letter_gap: F64(limits.letter_gap()),
    line_gap: F64(limits.clearance + limits.cut_width) + longest_step,
  }

  in_usual_order(guides).map(guide => {
    neighbours = guides.filter(other => other.id != guide.id).map(Track.of)
    measure(guide, neighbours, surroundings)
  })
}

// Where the room of the guide that has this id is among the rooms.
pub fn room_of(guide: Int, rooms: [Room]) -> Int {
  rooms.find_where(room => room.guide.id == guide) else panic("each guide has a room")
}

// The stretches on which letters can reach this far on each side of the guide.
pub fn Room.stretches(self, reach: F64) -> [Stretch] {
  @by_reach.get(whole((reach / reach_step).ceil())) else []
}

fn measure(guide: Guide, neighbours: [Track], surroundings: Surroundings) -> Room {
  track = Track.of(guide)
  steps = whole((track.extent.length() / longest_step).ceil())
  step = track.extent.length() / F64(steps)
  most = min(longest_reach, track.radius().map(it => it * longest_reach_on_arc) else longest_reach)
  reaches = List.filled_by(steps + 1, i => {
    position = track.extent.from + F64(i) * step
    (point, up) = (track.point(position), track.up(position))
    var reach = min(most, reach_to_rim(point, up, surroundings.face_radius))

    // Two guides share the space between them equally, so their lines can't meet.
    for other in neighbours {
      reach = min(reach, (other.distance_to(point) - surroundings.line_gap) / 2.0)
    }

    for obstacle in surroundings.obstacles { reach = obstacle.shorten(reach, point, up) }
    reach
  })

  levels = whole((max(reaches.max() else 0.0, 0.0) / reach_step).floor()) + 1
  by_reach = List.filled_by(levels, level => {
    stretches_with(F64(level) * reach_step, reaches, track.extent.from, step)
  })

  Room { guide, track, letter_gap: surroundings.letter_gap, by_reach }
}

// `reaches` were measured a step apart, going from `origin`.
fn stretches_with(reach: F64, reaches: [F64], origin: F64, step: F64) -> List<Stretch> {
  var found = List<Stretch>(), first = 0
  for i in 0..=reaches.size {
    if i < reaches.size and reaches[i] >= reach { continue }
    if i - 1 > first {
      found.push(Stretch { from: origin + F64(first) * step, to: origin + F64(i - 1) * step })
    }

    first = i + 1
  }

  found
}

fn reach_to_rim(point: Vector, up: Vector, radius: F64) -> F64 {
  if point.length() >= radius { return 0.0 }
  along = point.dot(up)
  (along * along + radius * radius - point.dot(point)).sqrt() - along.abs()
}

// As much of `reach` as keeps clear of this obstacle, found by halving.
fn Obstacle.shorten(self, reach: F64, point: Vector, up: Vector) -> F64 {
  if @core.is_further_than(reach + @radius, point) { return reach }
  distance = @core.distance_to(point) - @radius
  if distance >= reach { return reach }
  if distance <= 0.0 { return 0.0 }
  if @is_missed(reach, point, up) { return reach }
  var clear = distance, blocked = reach
  while blocked - clear > 5.0 {
    middle = (clear + blocked) / 2.0
    if @is_missed(middle, point, up) { clear = middle } else { blocked = middle }
  }

  clear
}

fn Obstacle.is_missed(self, reach: F64, point: Vector, up: Vector) -> Bool {
  across = Span { from: point.minus(up.times(reach)), to: point.plus(up.times(reach)) }
  @core.way_to_span(across).length() > @radius
}
