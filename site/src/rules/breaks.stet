// Searches for line breaks and letter heights. Nothing here is trusted, since Proof.check has the
// last word on whatever it finds.
import ./alphabet { capital_height }
import ./guide { Guide }
import ./holds { Hold, in_turns }
import ./job { Job, Style }
import ./letter { size_to_part, size_to_raise }
import ./line { fit, try_out }
import ./proof { Limits, Run }
import ./reading { misread }
import ./room { Room }
import ./sharing { Offer, cheapest }
import ./words { Word }

// Heights are multiples of this many micrometres, which an engraver can set.
pub const size_step = 50

// The words in `from..to` fit one guide at every size from `least` to `most`. The guide is
// that of this `room`, and `slot` is its place in the order that the guides are being filled in.
pub data Candidate {
  room: Int,
  slot: Int,
  from: Int,
  to: Int,
  least: Int,
  most: Int,
  has_own_size: Bool = false,  // A held line that was given a height has it in every style.
}

// The least size at which these words can be cut.
pub fn least_size(words: [Word], limits: Limits) -> Int {
  max(size_for_minimum(words, limits), size_for_cut(words, limits))
}

// The least size at which the shortest of these letters reaches the engraver's minimum.
pub fn size_for_minimum(words: [Word], limits: Limits) -> Int {
  shortest = words.map(word => word.shortest_letter).min() else capital_height
  own_size = (limits.least_height * capital_height).ceil_div(shortest)
  line_size_for(words, own_size).round_up(size_step)
}

// The least size at which the cut blots none of these characters.
pub fn size_for_cut(words: [Word], limits: Limits) -> Int {
  narrowest = words.map(word => word.part_gap).min() else F64.infinity()
  open_size = line_size_for(words, limits.open_size())

  // Each letter that can be raised is in one piece.
  max(open_size, size_to_part(narrowest, limits.letter_gap())).round_up(size_step)
}

// The least size of a line in which even the raised letters have this size.
fn line_size_for(words: [Word], own_size: Int) -> Int {
  if words.any(word => word.has_raised()) { size_to_raise(own_size) } else { own_size }
}

// Every line that could be set, on every guide. None goes past a line break of the customer's.
pub fn candidates(words: [Word], rooms: [Room], job: Job) -> List<Candidate> {
  candidates_from(words, rooms, job.tallest, line => least_size(line, job.limits))
}

// The same, where each line may be as small as `least_for` says.
pub fn candidates_from(
  words: [Word],
  rooms: [Room],
  tallest: Int,
  least_for: fn([Word]) -> Int,
) -> List<Candidate> {
  var found = List<Candidate>()
  for slot, room in rooms {
    for from in 0..words.size {
      for to in from + 1..=words.size {
        least = least_for(words[from..to])
        most = largest_size(words[from..to], room, least, tallest) else break
        found.push(Candidate { room: slot, slot, from, to, least, most })
        if words[to - 1].ends_line() { break }
      }
    }
  }

  found
}

// The lines that could be set without bending any of the job's holds.
pub fn keeping_holds(
  candidates: [Candidate],
  words: [Word],
  rooms: [Room],
  job: Job,
) -> List<Candidate> {
  var kept = candidates.filter(it => it.keeps(job.holds, rooms))
  for hold in job.holds {
    size = hold.size else continue
    (from, to, slot) = (hold.from, hold.to, room_of(hold.guide, rooms))
    if size < least_size(words[from..to], job.limits) { continue }
    if try_out(words[from..to], size, rooms[slot]) is none { continue }
    kept.push(Candidate { room: slot, slot, from, to, least: size, most: size, has_own_size: true })
  }

  kept
}

// Whether the holds allow this line, at a size that's left to the style.
fn Candidate.keeps(self, holds: [Hold], rooms: [Room]) -> Bool {
  holds.all(hold => {
    if rooms[@room].guide.id != hold.guide { return not hold.overlaps(@from, @to) }
    (@from, @to) == (hold.from, hold.to) and hold.size is none
  })
}

pub fn largest_size(words: [Word], room: Room, least: Int, tallest: Int) -> Int? {
  if least > tallest or try_out(words, least, room) is none { return none }
  var fitting = least / size_step, too_large = tallest / size_step + 1
  while too_large - fitting > 1 {
    middle = (fitting + too_large) / 2
    if try_out(words, middle * size_step, room) is none {
      too_large = middle
    } else {
      fitting = middle
    }
  }

  fitting * size_step
}

// A way to share out the words among the rooms in `order`. A lower rank is better.
data Plan { order: List<Int>, lines: List<Candidate>, common_size: Int?, rank: (Int, F64) }

// Setting out more plans than this would make dragging slow.
const most_tries = 12

// The best layout in a style, or none if no way was found to fit the words in reading order and
// keep the job's holds. The candidates are all the lines that could be set if nothing were held.
pub fn lay_out(
  style: Style,
  words: [Word],
  rooms: [Room],
  candidates: [Candidate],
  job: Job,
) -> List<Run>? {
  unheld =
    search(style, words, rooms, candidates) else from_the_left(style, words, rooms, candidates)

  // A layout stays until a hold is made that it doesn't keep. A fresh search might not find it
  // again, since a hold can rule out the misread plans that led to it.
  hint = copy unheld?.plan.order
  var layout = copy unheld, so_far = Job { ..job, holds: [] }
  for turn in in_turns(job) {
    so_far.holds = job.holds.filter(hold => so_far.holds.has(hold) or turn.has(hold))
    if layout is some(found) and found.plan.lines.all(line => line.keeps(turn, rooms)) { continue }
    layout = search_held(style, words, rooms, candidates, so_far, hint)
  }

  layout?.runs
}

// `hint` is the order that's used with nothing held, which is still worth trying.
fn search_held(
  style: Style,
  words: [Word],
  rooms: [Room],
  candidates: [Candidate],
  job: Job,
  hint: List<Int>?,
) -> Layout? {
  kept = keeping_holds(candidates, words, rooms, job)
  if search(style, words, rooms, kept, holds: job.holds, hint: hint) is some(held) {
    // A hold mustn't force a line out of its turn.
    is_in_turn = are_in_turn(held.runs, rooms, id => job.hold_on(id) is not none)
    if hint == held.plan.order or is_in_turn { return held }
  }

  from_the_left(style, words, rooms, kept)
}

// Lines that lie side by side are read from the left, so the words may fit only if those guides are
// filled that way. Each goes ahead of any that's more to its right than above it.
fn from_the_left(style: Style, words: [Word], rooms: [Room], candidates: [Candidate]) -> Layout? {
  middles = rooms.map(room => room.guide.middle().rounded())
  var order = List<Int>()
  for i, middle in middles {
    place = order.find_where(it => middles[it].x - middle.x > (middles[it].y - middle.y).abs())
    order.insert(place else order.size, i)
  }

  if order.is_sorted() { return none }
  found = try plan(style, words, rooms, candidates, order)
  runs = try found.runs(words, rooms)
  if are_in_turn(runs, rooms, _ => true) { Layout { plan: found, runs } } else { none }
}

// Whether the lines on some guides come in their turn, even where the check would allow another.
fn are_in_turn(runs: [Run], rooms: [Room], is_wanted: fn(Int) -> Bool) -> Bool {
  lines = runs.chunks_by(run => run.guide.id).map(line => line.list())
  for i, line in lines {
    for later in lines[i + 1..] {
      if not is_wanted(line[0].guide.id) and not is_wanted(later[0].guide.id) { continue }
      if not is_read_first(line, later, rooms) { return false }
    }
  }

  true
}

// Whether one line is read before another. Where they lie doesn't always settle that, and then the
// usual order of their guides does.
pub fn is_read_first(line: List<Run>, other: List<Run>, rooms: [Room]) -> Bool {
  is_usual = room_of(line[0].guide.id, rooms) < room_of(other[0].guide.id, rooms)
  misread(line + other) is none and (is_usual or misread(other + line) is not none)
}

// The held guides change places with each other, so that they come in the order of their words.
pub fn with_holds_in_order(take order: List<Int>, rooms: [Room], holds: [Hold]) -> List<Int> {
  held = holds.map(hold => room_of(hold.guide, rooms))
  var next = 0
  for edit room in order {
    if held.has(room) { (room, next) = (held[next], next + 1) }
  }

  order
}

pub fn room_of(guide: Int, rooms: [Room]) -> Int {
  rooms.find_where(room => room.guide.id == guide) else panic("each guide has a room")
}

data Layout { plan: Plan, runs: List<Run> }

// A line isn't always where its guide's place in the order suggests, since an arc drops away at the
// sides. So if the usual order fails, this tries the guides by the heights of their middles. And if
// two lines would be misread, it tries their guides the other way round, and does without each.
fn search(
  style: Style,
  words: [Word],
  rooms: [Room],
  candidates: [Candidate],
  holds: [Hold] = [],
  hint: List<Int>? = none,
) -> Layout? {
  usual = List.filled_by(rooms.size, i => i)
  by_middles = usual.sorted_by(i => -rooms[i].guide.middle().rounded().y)
  var untried: List<List<Int>> = [with_holds_in_order(usual, rooms, holds)]
  if hint is some(order) { untried.push(order) }
  var tried = Set<List<Int>>(), plans = List<Plan>()
  for _ in 0..most_tries {
    for order in untried {
      if tried.has(order) { continue }
      tried.add(order)
      if plan(style, words, rooms, candidates, order) is some(found) { plans.push(found) }
    }

    untried = [with_holds_in_order(by_middles, rooms, holds)]
    index = plans.find_min_by(it => it.rank) else continue
    best = plans.remove(index)
    runs = try best.runs(words, rooms)
    (earlier, later) = misread(runs) else return Layout { plan: best, runs }
    untried.append(best.other_orders(rooms, runs[earlier].guide, runs[later].guide))
  }

  none
}

fn Plan.other_orders(self, rooms: [Room], earlier: Guide, later: Guide) -> List<List<Int>> {
  first = @order.find_where(i => rooms[i].guide == earlier) else panic("it has a line")
  second = @order.find_where(i => rooms[i].guide == later) else panic("it has a line")
  var swapped = copy @order
  swapped[first..=second].rotate_right(1)
  [swapped, @order.filter(i => i != @order[first]), @order.filter(i => i != @order[second])]
}

fn Plan.runs(self, words: [Word], rooms: [Room]) -> List<Run>? {
  var runs = List<Run>()
  for line in @lines {
    (on_line, room) = (words[line.from..line.to], rooms[line.room])
    runs.append((try fit(on_line, line.size_for(@common_size), room)).runs(on_line, room))
  }

  runs
}

// The best plan that fills the guides in this order, or none if the words don't fit that way.
fn plan(
  style: Style,
  words: [Word],
  rooms: [Room],
  all_candidates: [Candidate],
  order: [Int],
) -> Plan? {
  candidates = in_slots(all_candidates, order)

  // A hold often leaves no way at any size, which is slow to find out by trying each.
  if cheapest(candidates.map(it => it.offer()), words.size) is none { return none }
  sizes = sizes_to_try(candidates)
  common_size = match style {
    :even => some(try sizes.last_where(size => suits_all(size, candidates, words.size)))
    :discreet => some(try sizes.first_where(size => suits_all(size, candidates, words.size)))
    :bold => none
  }

  var offers = List<Offer>()
  for candidate in candidates {
    size = candidate.size_for(common_size)
    if not candidate.allows(size) { continue }
    offers.push(candidate.offer(try cost(style, candidate, size, words, rooms[candidate.room])))
  }

  chosen = try cheapest(offers, words.size)
  lines = chosen.filter_map(offer => candidates.first_where(it => it.offer(offer.cost) == offer))
  size = common_size else 0
  rank = (if style == :even { -size } else { size }, chosen.sum(offer => offer.cost))
  Plan { order, lines, common_size, rank }
}

pub fn in_slots(candidates: [Candidate], order: [Int]) -> List<Candidate> {
  candidates.filter_map(it => some(Candidate { ..it, slot: try order.find(it.room) }))
}

fn Candidate.allows(self, size: Int) -> Bool { @has_own_size or @least <= size <= @most }

fn Candidate.size_for(self, common_size: Int?) -> Int {
  if @has_own_size { @most } else { common_size else @most }
}

pub fn Candidate.offer(self, cost: F64 = 0.0) -> Offer {
  Offer { slot: @slot, from: @from, to: @to, cost }
}

// The largest and the smallest size that all lines can share are each some line's limit.
fn sizes_to_try(candidates: [Candidate]) -> List<Int> {
  var sizes = List<Int>()
  for size in Set.of(candidates.flat_map(it => [it.least, it.most])) { sizes.push(size) }
  sizes.sorted()
}

fn suits_all(size: Int, candidates: [Candidate], word_count: Size) -> Bool {
  cheapest(candidates.filter(it => it.allows(size)).map(it => it.offer()), word_count) is not none
}

// How bad a line looks, where breaking in the middle of a phrase counts as 1.
fn cost(style: Style, candidate: Candidate, size: Int, words: [Word], room: Room) -> F64? {
  on_line = words[candidate.from..candidate.to]
  trial = try try_out(on_line, size, room)
  broken_phrase = if words[candidate.to - 1].ends_phrase() { 0.0 } else { 1.0 }
  steps = 0.6 * F64(trial.piece_count - 1)

  // Squaring makes two half-full lines cheaper than a full one and a nearly empty one.
  crowding = trial.fullness * trial.fullness

  share = on_line.sum(word => word.width) / words.sum(word => word.width)

  // The adviser drew each guide to be used, but a discreet engraving has as few lines as it can.
  taste = match style {
    :even => -0.7
    :bold => -0.7 - 12.0 * share * F64(size).ln()
    :discreet => 2.0
  }

  broken_phrase + steps + crowding + taste
}
