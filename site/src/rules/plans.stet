// Chooses a style's line breaks and letter heights, for one order of filling the guides.
import ./candidates { Candidate, Candidates }
import ./holds { Hold }
import ./job { Style }
import ./line { fit, try_out }
import ./proof { Run }
import ./room { Room }
import ./sharing { Offer, cheapest }

// A way to share out the words among the rooms in `order`. A lower rank is better.
pub data Plan { order: List<Int>, lines: List<Candidate>, common_size: Int?, rank: (Int, F64) }

// The best plan that fills the guides in this order, or none if the words don't fit that way.
pub fn best_plan(style: Style, all: Candidates, order: [Int]) -> Plan? {
  (candidates, word_count) = (all.in_order(order), all.words.size)

  // A hold often leaves no way at any size, which is slow to find out by trying each.
  if not candidates.have_room_for(word_count) { return none }
  sizes = sizes_to_try(candidates)
  common_size = match style {
    :even => some(try sizes.last_where(size => suits_all(size, candidates)))
    :discreet => some(try sizes.first_where(size => suits_all(size, candidates)))
    :bold => none
  }

  var offers = List<Offer>()
  for line in candidates.lines {
    size = line.size_for(common_size)
    if line.allows(size) {
      offers.push(line.offer(try cost(style, line, size, candidates)))
    }
  }

  chosen = try cheapest(offers, word_count)
  lines =
    chosen.filter_map(offer => candidates.lines.first_where(it => it.offer(offer.cost) == offer))
  size = common_size else 0
  rank = (if style == :even { -size } else { size }, chosen.sum(offer => offer.cost))
  Plan { order, lines, common_size, rank }
}

pub fn Plan.keeps(self, holds: [Hold], rooms: [Room]) -> Bool {
  @lines.all(line => line.keeps(holds, rooms))
}

// Places each letter. These have to be the candidates that the plan was made from.
pub fn Plan.runs(self, candidates: Candidates) -> List<Run>? {
  var runs = List<Run>()
  for line in @lines {
    (on_line, room) = (candidates.words[line.from..line.to], candidates.rooms[line.room])
    runs.append((try fit(on_line, line.size_for(@common_size), room)).runs(on_line, room))
  }

  runs
}

// The largest and the smallest size that all lines can share are each some line's limit.
fn sizes_to_try(candidates: Candidates) -> List<Int> {
  var sizes = List<Int>()
  for size in Set.of(candidates.lines.flat_map(it => [it.least, it.most])) { sizes.push(size) }
  sizes.sorted()
}

fn suits_all(size: Int, candidates: Candidates) -> Bool {
  offers = candidates.lines.filter(it => it.allows(size)).map(it => it.offer())
  cheapest(offers, candidates.words.size) is not none
}

// How bad a line looks, where breaking in the middle of a phrase counts as 1.
fn cost(style: Style, line: Candidate, size: Int, candidates: Candidates) -> F64? {
  words = candidates.words
  on_line = words[line.from..line.to]
  trial = try try_out(on_line, size, candidates.rooms[line.room])
  broken_phrase = if words[line.to - 1].ends_phrase() { 0.0 } else { 1.0 }
  steps = 0.6 * F64(trial.piece_count - 1)

  // Squaring makes two half-full lines cheaper than a full one and a nearly empty one.
  crowding = trial.fullness * trial.fullness

  share = on_line.sum(word => word.width) / words.sum(word => word.width)

  // The adviser drew each guide to be used, but a discreet engraving has as few lines as it can.
  taste = match style {
    :even => -0.7
    :bold => -0.7 - 12.0 * share * F64(size).ln()
    :discreet => 2.0
  }

  broken_phrase + steps + crowding + taste
}
