// Says why a job has no proposal, and what the adviser could do about it. For a job with holds,
// blame.stet speaks first.
import unicode
import ./candidates { Candidates }
import ./holds { tallest_held }
import ./job { Job, Style }
import ./proof { Run }
import ./proposals { Proposal, is_too_long, most_characters, propose }
import ./room { Room }
import ./search { lay_out }
import ./sizes { least_size, size_for_cut, size_for_minimum }
import ./units { mm }
import ./words { Word }

pub fn explain(job: Job, rooms: [Room]) -> Text {
  if job.dedication.is_blank() {
    return "Type the customer’s dedication to see it on the watch."
  }

  if is_too_long(job.dedication) {
    return "This page lays out up to {most_characters} characters. Shorten the dedication."
  }

  if rooms.is_empty() {
    return "Add an arc or a straight guide for the words to follow."
  }

  all_words = job.all_words()
  if too_many_lines(all_words, rooms) is some(reason) { return reason }
  too_low = too_low_a_limit(all_words, job)
  reason = too_low else why_unfit(all_words, rooms, job)
  if blame_raising(job, rooms, []) is some(note) {
    "{reason} {note}"
  } else if too_low is none and fits_in_capitals(job, rooms) {
    "{reason} It would also fit if it were typed in capitals."
  } else {
    reason
  }
}

// Names the styles that would fit without Raise ordinals, and that give none of these proposals.
pub fn blame_raising(job: Job, rooms: [Room], offered: [Proposal]) -> Text? {
  unfit = Style.all.filter(style => not offered.any(it => it.is_in(style)))
  if not job.raises_ordinals or unfit.is_empty() { return none }
  if not job.all_words().any(word => word.has_raised()) { return none }
  lowered = propose(Job { ..job, raises_ordinals: false }, rooms)
  lost = unfit.filter(style => lowered.any(it => it.is_in(style))).map(style => style.label)
  last = try lost.last()
  names = if lost.size == 1 { "{last}" } else { "{lost[..lost.size - 1].join(", ")} and {last}" }
  "{names} would fit without Raise ordinals."
}

pub fn too_many_lines(all_words: [Word], rooms: [Room]) -> Text? {
  line_count = all_words.count(word => word.ends_line()) + 1
  if line_count > rooms.size {
    guides = rooms.size.with_noun("guide", "guides")
    return "The dedication has {line_count} lines, and the back has {guides}. Add a guide, or join two lines."
  }

  none
}

pub fn too_low_a_limit(styled: [Word], job: Job) -> Text? {
  (least, for_cut) = (size_for_minimum(styled, job.limits), size_for_cut(styled, job.limits))
  if max(least, for_cut) <= job.tallest { return none }
  if for_cut > least {
    advice = past_tallest(styled, job) else "Allow taller capitals, or ask for a finer cut."
    return "To keep every character from blotting, this cut needs capitals of {mm(for_cut)}. {advice}"
  }

  "To keep every letter to the engraver’s {mm(job.limits.least_height)}, capitals have to be {mm(least)}. {past_tallest(styled, job) else "Allow taller capitals."}"
}

// What to say in place of advising taller capitals, if none would be tall enough for these words,
// or for the dedication's others.
pub fn past_tallest(named: [Word], job: Job) -> Text? {
  if least_size(named, job.limits) > tallest_held {
    return "No line can be over {mm(tallest_held)}."
  }

  needed = least_size(job.all_words(), job.limits)
  if needed <= tallest_held { return none }
  "Other words need {mm(needed)}, and no line can be over {mm(tallest_held)}."
}

// With no small letters to keep above the minimum, a line can be smaller. This is only advice,
// since the characters are the customer's to change.
fn fits_in_capitals(job: Job, rooms: [Room]) -> Bool {
  not propose(Job { ..job, dedication: unicode.upper(job.dedication) }, rooms).is_empty()
}

fn why_unfit(all_words: [Word], rooms: [Room], job: Job) -> Text {
  loose = Candidates.allowing_blots(all_words, rooms, job)
  if too_long_a_word(loose) is some(reason) { return reason }
  if too_wide_a_cut(loose, job) is some(reason) { return reason }
  candidates = Candidates.of(all_words, rooms, job)
  lack_of_room(candidates) else other_reason(candidates, job)
}

// The cut is to blame if there'd be a layout but for its blots. This names a run that has some.
pub fn too_wide_a_cut(loose: Candidates, job: Job) -> Text? {
  // Bold's lines are as tall as they can be, so it shows best which one falls short.
  for style in [Style.bold, Style.even, Style.discreet] {
    runs = lay_out(style, loose, job) else continue
    blotted = runs.filter(run => run.size < size_needed(run, job))
    worst = blotted.max_by(run => size_needed(run, job)) else continue
    return "To keep “{worst.text()}” from blotting, this cut needs capitals of {mm(size_needed(worst, job))}, and the words don’t fit at that height. Make more room, or ask for a finer cut."
  }

  none
}

fn size_needed(run: Run, job: Job) -> Int { size_for_cut(job.words_of(run.text()), job.limits) }

fn too_long_a_word(loose: Candidates) -> Text? {
  for i, word in loose.words {
    if not loose.lines.any(line => line.from == i) {
      return "“{word.text()}” doesn’t fit on any free stretch, even at the engraver’s minimum. Move or lengthen a guide."
    }
  }

  none
}

fn lack_of_room(candidates: Candidates) -> Text? {
  all_words = candidates.words
  for count in 1..=all_words.size {
    if not candidates.have_room_for(count) {
      return "The room runs out at “{all_words[count - 1].text()}”, word {count} of {all_words.size}. Add or lengthen a guide, or shorten the dedication."
    }
  }

  none
}

fn other_reason(candidates: Candidates, job: Job) -> Text {
  if lay_out(:bold, candidates, job) is none {
    "There’s room for the words, but the lines would be read out of order. Move the guides so that each is clear above the next.{ring_advice(candidates.rooms)}"
  } else {
    "No layout passed the final check. Move a guide a little."
  }
}

// Being higher doesn't put an arc first, if it's to the side of another in its ring.
pub fn ring_advice(rooms: [Room]) -> Str {
  has_ring = rooms.any(room => rooms.count(other => other.guide.is_in_ring_with(room.guide)) > 1)
  if not has_ring { return "" }
  " Two arcs in one half read as a ring, so the first has to be over the second, or on its left and not wholly below it."
}
