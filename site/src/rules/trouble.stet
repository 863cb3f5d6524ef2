// Says why a job has no proposal, and what the adviser could do about it.
import unicode
import ./breaks { Candidate, candidates, lay_out, least_size }
import ./job { Job }
import ./proposals { is_too_long, most_characters, propose }
import ./room { Room }
import ./sharing { cheapest }
import ./units { mm }
import ./words { Word }

pub fn explain(job: Job, rooms: [Room]) -> Text {
  if job.dedication.is_blank() {
    return "Type the customer’s dedication to see it on the watch."
  }

  if is_too_long(job.dedication) {
    return "This page lays out up to {most_characters} characters. Shorten the dedication."
  }

  if rooms.is_empty() {
    return "Add an arc or a straight guide for the words to follow."
  }

  all_words = words.split(job.dedication)
  line_count = all_words.count(word => word.ends_line()) + 1
  if line_count > rooms.size {
    guides = rooms.size.with_noun("guide", "guides")
    return "The dedication has {line_count} lines, and the back has {guides}. Add a guide, or join two lines."
  }

  least = least_size(all_words, job.limits)
  if least > job.tallest {
    return "To keep every letter to the engraver’s {mm(job.limits.least_height)}, capitals have to be {mm(least)}. Allow taller capitals."
  }

  lines = candidates(all_words, rooms, job)
  reason = lack_of_room(all_words, lines) else other_reason(all_words, rooms, lines)
  if fits_in_capitals(job, rooms) {
    "{reason} It would also fit if it were typed in capitals."
  } else {
    reason
  }
}

// With no small letters to keep above the minimum, a line can be smaller. This is only advice,
// since the characters are the customer's to change.
fn fits_in_capitals(job: Job, rooms: [Room]) -> Bool {
  not propose(Job { ..job, dedication: unicode.upper(job.dedication) }, rooms).is_empty()
}

fn lack_of_room(all_words: [Word], lines: [Candidate]) -> Text? {
  for i, word in all_words {
    if not lines.any(line => line.from == i) {
      return "“{word.text()}” doesn’t fit on any free stretch, even at the engraver’s minimum. Move or lengthen a guide."
    }
  }

  for count in 1..=all_words.size {
    if not has_room_for(count, lines) {
      return "The room runs out at “{all_words[count - 1].text()}”, word {count} of {all_words.size}. Add or lengthen a guide, or shorten the dedication."
    }
  }

  none
}

fn other_reason(all_words: [Word], rooms: [Room], lines: [Candidate]) -> Text {
  if lay_out(:bold, all_words, rooms, lines) is none {
    "There’s room for the words, but the lines would be read out of order. Move the guides so that each is clear above the next."
  } else {
    "No layout passed the final check. Move a guide a little."
  }
}

fn has_room_for(word_count: Size, lines: [Candidate]) -> Bool {
  cheapest(lines.filter(line => line.to <= word_count).map(line => line.offer()), word_count)
    is not none
}
