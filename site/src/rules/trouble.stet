// Says why a job has no proposal, and what the adviser could do about it. For a job with holds,
// blame.stet speaks first.
import unicode
import ./breaks { Candidate, candidates, candidates_from, lay_out, size_for_cut, size_for_minimum }
import ./job { Job, Style }
import ./proof { Run }
import ./proposals { is_too_long, most_characters, propose }
import ./room { Room }
import ./sharing { cheapest }
import ./units { mm }
import ./words { Word }

pub fn explain(job: Job, rooms: [Room]) -> Text {
  if job.dedication.is_blank() {
    return "Type the customer’s dedication to see it on the watch."
  }

  if is_too_long(job.dedication) {
    return "This page lays out up to {most_characters} characters. Shorten the dedication."
  }

  if rooms.is_empty() {
    return "Add an arc or a straight guide for the words to follow."
  }

  all_words = job.all_words()
  if too_many_lines(all_words, rooms) is some(reason) { return reason }
  if too_low_a_limit(all_words, job) is some(reason) { return reason }
  reason = why_unfit(all_words, rooms, job)
  if all_words.any(word => word.has_raised()) and fits_unraised(job, rooms) {
    "{reason} It would also fit without Raise ordinals, since raised letters need taller capitals."
  } else if fits_in_capitals(job, rooms) {
    "{reason} It would also fit if it were typed in capitals."
  } else {
    reason
  }
}

pub fn too_many_lines(all_words: [Word], rooms: [Room]) -> Text? {
  line_count = all_words.count(word => word.ends_line()) + 1
  if line_count > rooms.size {
    guides = rooms.size.with_noun("guide", "guides")
    return "The dedication has {line_count} lines, and the back has {guides}. Add a guide, or join two lines."
  }

  none
}

pub fn too_low_a_limit(styled: [Word], job: Job) -> Text? {
  (least, for_cut) = (size_for_minimum(styled, job.limits), size_for_cut(styled, job.limits))
  if for_cut > max(least, job.tallest) {
    return "To keep every character from blotting, this cut needs capitals of {mm(for_cut)}. Allow taller capitals, or ask for a finer cut."
  }

  if least > job.tallest {
    return "To keep every letter to the engraver’s {mm(job.limits.least_height)}, capitals have to be {mm(least)}. Allow taller capitals."
  }

  none
}

// With no small letters to keep above the minimum, a line can be smaller. This is only advice,
// since the characters are the customer's to change.
fn fits_in_capitals(job: Job, rooms: [Room]) -> Bool {
  not propose(Job { ..job, dedication: unicode.upper(job.dedication) }, rooms).is_empty()
}

fn fits_unraised(job: Job, rooms: [Room]) -> Bool {
  not propose(Job { ..job, raises_ordinals: false }, rooms).is_empty()
}

// The lines that could be set if blots didn't matter.
pub fn loose_candidates(all_words: [Word], rooms: [Room], job: Job) -> List<Candidate> {
  candidates_from(all_words, rooms, job.tallest, line => size_for_minimum(line, job.limits))
}

fn why_unfit(all_words: [Word], rooms: [Room], job: Job) -> Text {
  loose = loose_candidates(all_words, rooms, job)
  if too_long_a_word(all_words, loose) is some(reason) { return reason }
  if too_wide_a_cut(all_words, rooms, loose, job) is some(reason) { return reason }
  lines = candidates(all_words, rooms, job)
  lack_of_room(all_words, lines) else other_reason(all_words, rooms, lines, job)
}

// The cut is to blame if there'd be a layout but for its blots. This names a run that has some.
pub fn too_wide_a_cut(all_words: [Word], rooms: [Room], loose: [Candidate], job: Job) -> Text? {
  // Bold's lines are as tall as they can be, so it shows best which one falls short.
  for style in [Style.bold, Style.even, Style.discreet] {
    runs = lay_out(style, all_words, rooms, loose, job) else continue
    blotted = runs.filter(run => run.size < size_needed(run, job))
    worst = blotted.max_by(run => size_needed(run, job)) else continue
    return "To keep “{worst.text()}” from blotting, this cut needs capitals of {mm(size_needed(worst, job))}, and the words don’t fit at that height. Make more room, or ask for a finer cut."
  }

  none
}

fn size_needed(run: Run, job: Job) -> Int { size_for_cut(job.words_of(run.text()), job.limits) }

fn too_long_a_word(all_words: [Word], lines: [Candidate]) -> Text? {
  for i, word in all_words {
    if not lines.any(line => line.from == i) {
      return "“{word.text()}” doesn’t fit on any free stretch, even at the engraver’s minimum. Move or lengthen a guide."
    }
  }

  none
}

fn lack_of_room(all_words: [Word], lines: [Candidate]) -> Text? {
  for count in 1..=all_words.size {
    if not has_room_for(count, lines) {
      return "The room runs out at “{all_words[count - 1].text()}”, word {count} of {all_words.size}. Add or lengthen a guide, or shorten the dedication."
    }
  }

  none
}

fn other_reason(all_words: [Word], rooms: [Room], lines: [Candidate], job: Job) -> Text {
  if lay_out(:bold, all_words, rooms, lines, job) is none {
    "There’s room for the words, but the lines would be read out of order. Move the guides so that each is clear above the next.{ring_advice(rooms)}"
  } else {
    "No layout passed the final check. Move a guide a little."
  }
}

// Being higher doesn't put an arc first, if it's to the side of another in its ring.
pub fn ring_advice(rooms: [Room]) -> Str {
  has_ring = rooms.any(room => rooms.count(other => other.guide.is_in_ring_with(room.guide)) > 1)
  if not has_ring { return "" }
  " Two arcs in one half read as a ring, so the first has to be over the second, or on its left and not wholly below it."
}

pub fn has_room_for(word_count: Size, lines: [Candidate]) -> Bool {
  cheapest(lines.filter(line => line.to <= word_count).map(line => line.offer()), word_count)
    is not none
}
