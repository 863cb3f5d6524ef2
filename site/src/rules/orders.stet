// Orders in which to fill the guides. Each is a list of places among the rooms, which come in the
// guides' usual order. search.stet says when each is tried.
import ./holds { Hold }
import ./proof { Run }
import ./reading { misread }
import ./room { Room, room_of }

pub fn usual(rooms: [Room], holds: [Hold]) -> List<Int> {
  with_holds_in_order(List.filled_by(rooms.size, i => i), rooms, holds)
}

// From the highest middle down. An arc drops away at the sides, so its line isn't always where its
// usual place suggests.
pub fn by_middles(rooms: [Room], holds: [Hold]) -> List<Int> {
  order = List.filled_by(rooms.size, i => i).sorted_by(i => -rooms[i].guide.middle().rounded().y)
  with_holds_in_order(order, rooms, holds)
}

// The held guides change places with each other, so that they come in the order of their words.
fn with_holds_in_order(take order: List<Int>, rooms: [Room], holds: [Hold]) -> List<Int> {
  held = holds.map(hold => room_of(hold.guide, rooms))
  var next = 0
  for edit room in order {
    if held.has(room) { (room, next) = (held[next], next + 1) }
  }

  order
}

// Three ways to mend an order in which these two runs would be misread. The later one's guide goes
// first, or one guide is left out, or the other is.
pub fn mending(order: [Int], earlier: Run, later: Run, rooms: [Room]) -> List<List<Int>> {
  first = order.find_where(i => rooms[i].guide == earlier.guide) else panic("it has a line")
  second = order.find_where(i => rooms[i].guide == later.guide) else panic("it has a line")
  var swapped = order.list()
  swapped[first..=second].rotate_right(1)
  [swapped, order.filter(i => i != order[first]), order.filter(i => i != order[second])]
}

// Each guide goes ahead of any that's more to its right than above it, since lines that lie side by
// side are read from the left. This is none if it's just the order of the rooms.
pub fn from_the_left(rooms: [Room]) -> List<Int>? {
  middles = rooms.map(room => room.guide.middle().rounded())
  var order = List<Int>()
  for i, middle in middles {
    place = order.find_where(it => middles[it].x - middle.x > (middles[it].y - middle.y).abs())
    order.insert(place else order.size, i)
  }

  if order.is_sorted() { none } else { order }
}

// Whether one line is read before another. Where they lie doesn't always settle that, and then the
// usual order of their guides does. So this asks more than the check, which would allow either.
pub fn is_read_first(line: [Run], other: [Run], rooms: [Room]) -> Bool {
  is_usual = room_of(line[0].guide.id, rooms) < room_of(other[0].guide.id, rooms)
  misread(line + other) is none and (is_usual or misread(other + line) is not none)
}

// Whether the lines on some guides are read in the order that they were filled, each compared with
// every other line. `is_wanted` picks those guides by their ids.
pub fn are_read_as_filled(runs: [Run], rooms: [Room], is_wanted: fn(Int) -> Bool) -> Bool {
  lines = runs.chunks_by(run => run.guide.id)
  for i, line in lines {
    for later in lines[i + 1..] {
      if not is_wanted(line[0].guide.id) and not is_wanted(later[0].guide.id) { continue }
      if not is_read_first(line, later, rooms) { return false }
    }
  }

  true
}
