// The reasons why words that aren't held may not fit. held_reasons.stet gives some of them too, for
// the other words of a job with holds.
import ./candidates { Candidates }
import ./job { Job, Style }
import ./proof { Run }
import ./reasons { Reason }
import ./room { Room }
import ./search { lay_out }
import ./sizes { least_size, size_for_cut, size_for_minimum, tallest_line }
import ./units { mm }
import ./words { Word }

// The first reason that applies to a job with no holds, which has a guide for each of its lines.
pub fn why_words_fail(all_words: [Word], rooms: [Room], job: Job) -> Reason {
  if too_low_a_limit(all_words, job) is some(text) { return Reason { text } }
  loose = Candidates.allowing_blots(all_words, rooms, job)
  if too_long_a_word(loose) is some(text) { return Reason { text } }
  if too_wide_a_cut(loose, job) is some(text) { return Reason { text } }
  candidates = Candidates.of(all_words, rooms, job)
  Reason { text: too_many_words(candidates) else misread_or_refused(candidates, job) }
}

pub fn too_many_lines(all_words: [Word], rooms: [Room]) -> Text? {
  line_count = all_words.count(word => word.ends_line()) + 1
  if line_count > rooms.size {
    guides = rooms.size.with_noun("guide", "guides")
    return "The dedication has {line_count} lines, and the back has {guides}. Add a guide, or join two lines."
  }

  none
}

pub fn too_low_a_limit(styled: [Word], job: Job) -> Text? {
  (least, for_cut) = (size_for_minimum(styled, job.limits), size_for_cut(styled, job.limits))
  if max(least, for_cut) <= job.tallest { return none }
  if for_cut > least {
    advice = past_tallest(styled, job) else "Allow taller capitals, or ask for a finer cut."
    return "To keep every character from blotting, this cut needs capitals of {mm(for_cut)}. {advice}"
  }

  "To keep every letter to the engraver’s {mm(job.limits.least_height)}, capitals have to be {mm(least)}. {past_tallest(styled, job) else "Allow taller capitals."}"
}

// What to say in place of advising taller capitals, if none would be tall enough for these words,
// or for the dedication's others.
pub fn past_tallest(named: [Word], job: Job) -> Text? {
  if least_size(named, job.limits) > tallest_line {
    return "No line can be over {mm(tallest_line)}."
  }

  needed = least_size(job.all_words(), job.limits)
  if needed <= tallest_line { return none }
  "Other words need {mm(needed)}, and no line can be over {mm(tallest_line)}."
}

// The cut is to blame if there'd be a layout but for its blots. This names a run that has some.
pub fn too_wide_a_cut(loose: Candidates, job: Job) -> Text? {
  // Bold's lines are as tall as they can be, so it shows best which one falls short.
  for style in [Style.bold, Style.even, Style.discreet] {
    runs = lay_out(style, loose, job) else continue
    blotted = runs.filter(run => run.size < size_needed(run, job))
    worst = blotted.max_by(run => size_needed(run, job)) else continue
    return "To keep “{worst.text()}” from blotting, this cut needs capitals of {mm(size_needed(worst, job))}, and the words don’t fit at that height. Make more room, or ask for a finer cut."
  }

  none
}

fn size_needed(run: Run, job: Job) -> Int { size_for_cut(job.words_of(run.text()), job.limits) }

fn too_long_a_word(loose: Candidates) -> Text? {
  for i, word in loose.words {
    if not loose.lines.any(line => line.from == i) {
      return "“{word.text()}” doesn’t fit on any free stretch, even at the engraver’s minimum. Move or lengthen a guide."
    }
  }

  none
}

fn too_many_words(candidates: Candidates) -> Text? {
  all_words = candidates.words
  for count in 1..=all_words.size {
    if not candidates.have_room_for(count) {
      return "The room runs out at “{all_words[count - 1].text()}”, word {count} of {all_words.size}. Add or lengthen a guide, or shorten the dedication."
    }
  }

  none
}

// The words have room, so either no order was found or the check refused what was.
fn misread_or_refused(candidates: Candidates, job: Job) -> Text {
  if lay_out(:bold, candidates, job) is none {
    "There’s room for the words, but the lines would be read out of order. Move the guides so that each is clear above the next.{ring_advice(candidates.rooms)}"
  } else {
    "No layout passed the final check. Move a guide a little."
  }
}

// Being higher doesn't put an arc first, if it's to the side of another in its ring.
pub fn ring_advice(rooms: [Room]) -> Str {
  has_ring = rooms.any(room => rooms.count(other => other.guide.is_in_ring_with(room.guide)) > 1)
  if not has_ring { return "" }
  " Two arcs in one half read as a ring, so the first has to be over the second, or on its left and not wholly below it."
}
