// Says why a job has no proposal, and what the adviser could do about it.
import unicode
import ./held_reasons { why_holds_fail }
import ./job { Job }
import ./lost_styles { lost_to_raising }
import ./proposals { is_too_long, most_characters, propose }
import ./room { Room }
import ./sizes { least_size }
import ./unheld_reasons { too_many_lines, why_words_fail }
import ./words { Word }

// `held_guides` has the ids of the guides whose holds the text names, which could be released.
pub data Reason { text: Text, held_guides: List<Int> = [] }

pub fn why_nothing_fits(job: Job, rooms: [Room]) -> Reason {
  if nothing_to_search(job, rooms) is some(text) { return Reason { text } }
  all_words = job.all_words()
  is_held = not job.holds.is_empty()

  // No note could help here. With holds, a hold is named first.
  if not is_held and too_many_lines(all_words, rooms) is some(text) { return Reason { text } }
  reason = if is_held {
    why_holds_fail(all_words, rooms, job)
  } else {
    why_words_fail(all_words, rooms, job)
  }

  note = lost_to_raising(job, rooms, []) else try_capitals(all_words, rooms, job) else return reason
  Reason { ..reason, text: "{reason.text} {note}" }
}

fn nothing_to_search(job: Job, rooms: [Room]) -> Text? {
  if job.dedication.is_blank() {
    "Type the customer’s dedication to see it on the watch."
  } else if is_too_long(job.dedication) {
    "This page lays out up to {most_characters} characters. Shorten the dedication."
  } else if rooms.is_empty() {
    "Add an arc or a straight guide for the words to follow."
  } else {
    none
  }
}

// With no small letters to keep above the minimum, a line can be smaller. This is only advice,
// since the characters are the customer's to change. It isn't given where a hold or Tallest
// capitals is the cause.
fn try_capitals(all_words: [Word], rooms: [Room], job: Job) -> Text? {
  if not job.holds.is_empty() or least_size(all_words, job.limits) > job.tallest { return none }
  in_capitals = Job { ..job, dedication: unicode.upper(job.dedication) }
  if propose(in_capitals, rooms).is_empty() { return none }
  "It would also fit if it were typed in capitals."
}
