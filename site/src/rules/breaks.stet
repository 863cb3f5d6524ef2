// Searches for line breaks and letter heights. Nothing here is trusted, since Proof.check has the
// last word on whatever it finds.
import ./alphabet { capital_height }
import ./job { Job, Style }
import ./line { fit, try_out }
import ./proof { Limits, Run }
import ./room { Room }
import ./sharing { Offer, cheapest }
import ./words { Word }

// Heights are multiples of this many micrometres, which an engraver can set.
pub const size_step = 50

// The words in `from..to` fit one guide at every size from `least` to `most`.
pub data Candidate { slot: Int, from: Int, to: Int, least: Int, most: Int }

// The least size at which the shortest of these letters can still be cut.
pub fn least_size(words: [Word], limits: Limits) -> Int {
  shortest = words.map(word => word.shortest_letter).min() else capital_height
  (limits.least_height * capital_height).ceil_div(shortest).round_up(size_step)
}

// Every line that could be set, on every guide. None goes past a line break of the customer's.
pub fn candidates(words: [Word], rooms: [Room], job: Job) -> List<Candidate> {
  var found = List<Candidate>()
  for slot, room in rooms {
    for from in 0..words.size {
      for to in from + 1..=words.size {
        least = least_size(words[from..to], job.limits)
        most = largest_size(words[from..to], room, least, job.tallest) else break
        found.push(Candidate { slot, from, to, least, most })
        if words[to - 1].ends_line() { break }
      }
    }
  }

  found
}

fn largest_size(words: [Word], room: Room, least: Int, tallest: Int) -> Int? {
  if least > tallest or try_out(words, least, room) is none { return none }
  var fitting = least / size_step, too_large = tallest / size_step + 1
  while too_large - fitting > 1 {
    middle = (fitting + too_large) / 2
    if try_out(words, middle * size_step, room) is none {
      too_large = middle
    } else {
      fitting = middle
    }
  }

  fitting * size_step
}

// The best layout in a style, or none if the words don't fit in that style.
pub fn lay_out(style: Style, words: [Word], rooms: [Room], candidates: [Candidate]) -> List<Run>? {
  sizes = sizes_to_try(candidates)
  common_size = match style {
    :even => some(try sizes.last_where(size => suits_all(size, candidates, words.size)))
    :discreet => some(try sizes.first_where(size => suits_all(size, candidates, words.size)))
    :bold => none
  }

  var offers = List<Offer>()
  for candidate in candidates {
    size = common_size else candidate.most
    if not candidate.allows(size) { continue }
    offers.push(candidate.offer(try cost(style, candidate, size, words, rooms[candidate.slot])))
  }

  var runs = List<Run>()
  for offer in try cheapest(offers, words.size) {
    chosen = try candidates.first_where(it => it.offer(offer.cost) == offer)
    (on_line, room) = (words[chosen.from..chosen.to], rooms[chosen.slot])
    runs.append((try fit(on_line, common_size else chosen.most, room)).runs(on_line, room))
  }

  runs
}

fn Candidate.allows(self, size: Int) -> Bool { @least <= size <= @most }

pub fn Candidate.offer(self, cost: F64 = 0.0) -> Offer {
  Offer { slot: @slot, from: @from, to: @to, cost }
}

// The largest and the smallest size that all lines can share are each some line's limit.
fn sizes_to_try(candidates: [Candidate]) -> List<Int> {
  var sizes = List<Int>()
  for size in Set.of(candidates.flat_map(it => [it.least, it.most])) { sizes.push(size) }
  sizes.sorted()
}

fn suits_all(size: Int, candidates: [Candidate], word_count: Size) -> Bool {
  cheapest(candidates.filter(it => it.allows(size)).map(it => it.offer()), word_count) is not none
}

// How bad a line looks, where breaking in the middle of a phrase counts as 1.
fn cost(style: Style, candidate: Candidate, size: Int, words: [Word], room: Room) -> F64? {
  on_line = words[candidate.from..candidate.to]
  trial = try try_out(on_line, size, room)
  broken_phrase = if words[candidate.to - 1].ends_phrase() { 0.0 } else { 1.0 }
  steps = 0.6 * F64(trial.piece_count - 1)

  // Squaring makes two half-full lines cheaper than a full one and a nearly empty one.
  crowding = trial.fullness * trial.fullness

  share = on_line.sum(word => word.width) / words.sum(word => word.width)

  // The adviser drew each guide to be used, but a discreet engraving has as few lines as it can.
  taste = match style {
    :even => -0.7
    :bold => -0.7 - 12.0 * share * F64(size).ln()
    :discreet => 2.0
  }

  broken_phrase + steps + crowding + taste
}
