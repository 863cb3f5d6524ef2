// The lines that could be set on each guide, from which the search picks.
import ./holds { Hold }
import ./job { Job }
import ./line { try_out }
import ./proof { Limits }
import ./room { Room, room_of }
import ./sharing { Offer, cheapest }
import ./sizes { largest_size, least_size, size_for_minimum }
import ./words { Word }

// The words in `from..to` fit one guide at every size from `least` to `most`. The guide is
// that of this `room`, and `slot` is its place in the order that the guides are being filled in.
pub data Candidate {
  room: Int,
  slot: Int,
  from: Int,
  to: Int,
  least: Int,
  most: Int,
  has_own_size: Bool = false,  // A held line that was given a height has it in every style.
}

// Some lines, with the words and the rooms that they refer to.
pub data Candidates { words: [Word], rooms: [Room], lines: List<Candidate> }

// Every line that could be set, on every guide, if nothing were held. None goes past a line break
// of the customer's.
pub fn Candidates.of(words: [Word], rooms: [Room], job: Job) -> Candidates {
  lines = lines_that_fit(words, rooms, job.tallest, line => least_size(line, job.limits))
  Candidates { words, rooms, lines }
}

// The same, if blots didn't matter.
pub fn Candidates.allowing_blots(words: [Word], rooms: [Room], job: Job) -> Candidates {
  lines = lines_that_fit(words, rooms, job.tallest, line => size_for_minimum(line, job.limits))
  Candidates { words, rooms, lines }
}

fn lines_that_fit(
  words: [Word],
  rooms: [Room],
  tallest: Int,
  least_for: fn([Word]) -> Int,
) -> List<Candidate> {
  var found = List<Candidate>()
  for slot, room in rooms {
    for from in 0..words.size {
      for to in from + 1..=words.size {
        least = least_for(words[from..to])
        most = largest_size(words[from..to], room, least, tallest) else break
        found.push(Candidate { room: slot, slot, from, to, least, most })
        if words[to - 1].ends_line() { break }
      }
    }
  }

  found
}

// The lines that could be set without bending any of these holds.
pub fn Candidates.keeping(self, holds: [Hold], limits: Limits) -> Candidates {
  var kept = @lines.filter(it => it.keeps(holds, @rooms))
  for hold in holds {
    size = hold.size else continue
    (from, to, slot) = (hold.from, hold.to, room_of(hold.guide, @rooms))
    if size < least_size(@words[from..to], limits) { continue }
    if try_out(@words[from..to], size, @rooms[slot]) is none { continue }
    kept.push(Candidate { room: slot, slot, from, to, least: size, most: size, has_own_size: true })
  }

  Candidates { words: @words, rooms: @rooms, lines: kept }
}

// The lines on the rooms in `order`, each with its slot in that order.
pub fn Candidates.in_order(self, order: [Int]) -> Candidates {
  lines = @lines.filter_map(it => some(Candidate { ..it, slot: try order.find(it.room) }))
  Candidates { words: @words, rooms: @rooms, lines }
}

// Whether this many of the first words can be shared among the slots, each line at any size.
pub fn Candidates.have_room_for(self, word_count: Size) -> Bool {
  offers = @lines.filter_map(line => if line.to <= word_count { some(line.offer()) } else { none })
  cheapest(offers, word_count) is not none
}

// Whether the holds allow this line, at a size that's left to the style.
pub fn Candidate.keeps(self, holds: [Hold], rooms: [Room]) -> Bool {
  holds.all(hold => {
    if rooms[@room].guide.id != hold.guide { return not hold.overlaps(@from, @to) }
    (@from, @to) == (hold.from, hold.to) and hold.size is none
  })
}

pub fn Candidate.allows(self, size: Int) -> Bool { @has_own_size or @least <= size <= @most }

pub fn Candidate.size_for(self, common_size: Int?) -> Int {
  if @has_own_size { @most } else { common_size else @most }
}

pub fn Candidate.offer(self, cost: F64 = 0.0) -> Offer {
  Offer { slot: @slot, from: @from, to: @to, cost }
}
