// The reasons why a job's holds can't all be kept. Each names the holds that are at fault.
import ./candidates { Candidates }
import ./holds { Hold }
import ./job { Job }
import ./line { fit }
import ./orders { is_read_first }
import ./proof { Run }
import ./reasons { Reason }
import ./room { Room, room_of }
import ./search { lay_out }
import ./sizes { largest_size, least_size, size_for_cut, size_for_minimum, tallest_line }
import ./unheld_reasons {
  past_tallest, ring_advice, too_low_a_limit, too_many_lines, too_wide_a_cut,
}
import ./units { mm }
import ./words { Word }

// `least` is the least size at which the words can be cut.
data HeldLine { hold: Hold, name: Text, words: List<Word>, room: Int, least: Int }

// The first reason that applies, for the earliest line that it applies to.
pub fn why_holds_fail(all_words: [Word], rooms: [Room], job: Job) -> Reason {
  lines = job.holds.map(hold => {
    // With no layout, the guides are numbered in their usual order.
    (room, on_line) = (room_of(hold.guide, rooms), all_words[hold.from..hold.to])
    name = "“{hold.text(all_words)}” on Guide {room + 1}"
    HeldLine { hold, name, words: on_line, room, least: least_size(on_line, job.limits) }
  })

  for line in lines {
    if line.too_small(job) is some(text) { return naming([line], text) }
  }

  for line in lines {
    if line.too_large(rooms) is some(text) { return naming([line], text) }
  }

  out_of_order(lines, rooms, job, at_every_size: true)
    else crowded_out(lines, all_words, rooms, job)
}

fn naming(lines: [HeldLine], text: Str) -> Reason {
  Reason { text, held_guides: lines.map(line => line.hold.guide) }
}

fn names_of(lines: [HeldLine]) -> Text { lines.map(line => line.name).join(" and ") }

fn HeldLine.too_small(self, job: Job) -> Text? {
  if (@hold.size else job.tallest) >= @least { return none }
  is_for_cut = @least > size_for_minimum(@words, job.limits)
  cause = if is_for_cut { "this width of cut" } else { "the engraver’s minimum" }
  advice = past_tallest(@words, job) else match @hold.size {
    some(size) => "It’s held at {mm(size)}."
    none => "Give it that height, or allow taller capitals."
  }

  "{@name} needs capitals of at least {mm(@least)}, for {cause}. {advice}"
}

fn HeldLine.too_large(self, rooms: [Room]) -> Text? {
  most = largest_size(@words, rooms[@room], @least, tallest_line)
    else return "{@name} fits that guide at no height that can be cut. Move or lengthen the guide."

  if (try @hold.size) <= most { return none }
  "{@name} doesn’t fit at {mm(try @hold.size)}. The most that fits is {mm(most)}."
}

// The line as it would be set at the smallest and the largest size that a style could give it.
fn HeldLine.settings(self, rooms: [Room], job: Job) -> List<List<Run>> {
  room = rooms[@room]
  (least, tallest) = (@hold.size else @least, @hold.size else job.tallest)
  most = largest_size(@words, room, least, tallest) else panic("it isn't too small or too large")
  [least, most].map(size => (fit(@words, size, room) else panic("it fits")).runs(@words, room))
}

fn out_of_order(lines: [HeldLine], rooms: [Room], job: Job, at_every_size: Bool) -> Reason? {
  settings = lines.map(line => line.settings(rooms, job))
  for i in 0..lines.size {
    for j in i + 1..lines.size {
      in_order = settings[i].flat_map(a => settings[j].map(b => is_read_first(a, b, rooms)))
      if not in_order.has(false) or (at_every_size and in_order.has(true)) { continue }
      pair = [lines[i], lines[j]]
      advice = ring_advice(pair.map(line => rooms[line.room]))
      return naming(
        pair,
        "{names_of(pair)} would be read out of order. Move the first clear above the second.{advice}",
      )
    }
  }

  none
}

// Each held line can be set, so it's the other words that have no place.
fn crowded_out(lines: [HeldLine], all_words: [Word], rooms: [Room], job: Job) -> Reason {
  unheld = Candidates.of(all_words, rooms, job)
  kept = unheld.keeping(job.holds, job.limits).in_order(orders.usual(rooms, job.holds))
  if kept.have_room_for(all_words.size) { return despite_room(lines, unheld, job) }

  // Each held line fits, so if the room runs out by the end of one, it has run out just before it.
  (side, beside) = match lines.find_where(line => not kept.have_room_for(line.hold.to)) {
    some(0) => ("before", lines[..1])
    some(i) => ("between", lines[i - 1..=i])
    none => ("after", lines[lines.size - 1..])
  }

  naming(
    beside,
    "The words {side} {names_of(beside)} have no room. {remedy(all_words, rooms, job)}",
  )
}

// There's room for every word, but no layout was found in order, or the check refused it.
fn despite_room(lines: [HeldLine], unheld: Candidates, job: Job) -> Reason {
  if out_of_order(lines, unheld.rooms, job, at_every_size: false) is some(reason) { return reason }
  cause = if lay_out(:bold, unheld, job) is none {
    "the other words have no room where they’d be read in order. {remedy(unheld.words, unheld.rooms, job)}"
  } else {
    "no layout passed the final check. Move a guide a little."
  }

  naming(lines, "With {names_of(lines)}, {cause}")
}

// What's keeping the words that aren't held from fitting.
fn remedy(all_words: [Word], rooms: [Room], job: Job) -> Text {
  var others = all_words.list()
  for hold in reverse job.holds { others.remove_range(hold.from, hold.to) }
  if too_many_lines(all_words, rooms) is some(text) { return text }
  if too_low_a_limit(others, job) is some(text) { return text }

  // Only another search can blame the cut, and there's no need if the minimum rules out blots.
  if size_for_cut(others, job.limits) > job.limits.least_height {
    loose = Candidates.allowing_blots(all_words, rooms, job)
    if too_wide_a_cut(loose, job) is some(text) { return text }
  }

  "Add, move or lengthen a guide for them."
}
