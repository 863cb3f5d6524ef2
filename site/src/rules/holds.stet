// The words that the adviser has held on guides. Only this file changes a job's `holds` and its
// `hold_order`, so that the two stay in step.
import ./job { Job }
import ./proof { Run }
import ./sizes { tallest_line }
import ./words { Word }

// The height of a held line's capitals, in micrometres.
pub type HeldSize = Int where 300 <= it <= tallest_line and it % 50 == 0

// Reads a height in millimetres, and never rounds it. Some phones' keypads have only a comma.
pub fn read_size(entry: Str) -> HeldSize? {
  typed = try entry.trim().replace(",", ".").to_float()
  size = try HeldSize.of(try (typed * 1000.0).round().to_int())
  if F64(size) / 1000.0 == typed { size } else { none }
}

// The dedication's words in `from..to` are the whole line of the guide that has this id. If it has
// no size, the style gives it one.
pub data Hold { key guide: Int, from: Size, to: Size, size: HeldSize? = none }

pub fn Hold.overlaps(self, from: Int, to: Int) -> Bool { @from < to and from < @to }

pub fn Hold.text(self, all_words: [Word]) -> Text {
  all_words[@from..@to].map(word => word.text()).join(" ")
}

// Whether these are some words, with no line break of the customer's among them.
pub fn is_one_line(all_words: [Word], from: Size, to: Size) -> Bool {
  from < to <= all_words.size and not all_words[from..to - 1].any(word => word.ends_line())
}

// Whether a guide may take these words, in place of any that it holds already.
pub fn may_hold(holds: [Hold], all_words: [Word], guide: Int, from: Size, to: Size) -> Bool {
  is_one_line(all_words, from, to)
    and not holds.any(other => other.guide != guide and other.overlaps(from, to))
}

// The places of the words with which a guide's hold may begin.
pub fn first_words(holds: [Hold], all_words: [Word], guide: Int) -> List<Size> {
  List<Size>
    .filled_by(all_words.size, i => i)
    .filter(i => may_hold(holds, all_words, guide, i, i + 1))
}

// The places of those with which it may end, if it begins at `from`.
pub fn last_words(holds: [Hold], all_words: [Word], guide: Int, from: Size) -> List<Size> {
  var places = List<Size>()
  for last in from..all_words.size {
    if not may_hold(holds, all_words, guide, last, last + 1) { break }
    places.push(last)
    if all_words[last].ends_line() { break }
  }

  places
}

// Gives a job these holds, which are in the order of their words. A guide that had a hold keeps its
// place in `hold_order`, and one that's left with none loses it.
pub fn replace_holds(edit job: Job, take holds: List<Hold>) {
  claim job.holds == old holds

  job.hold_order.retain(guide => holds.any(it => it.guide == guide))
  job.holds = holds
}

// These holds and one more, in place of any on its guide. It's none if the job doesn't allow that.
fn with_hold(holds: [Hold], added: Hold, job: Job) -> List<Hold>? {
  if job.guide(added.guide) is none { return none }
  all_words = words.split(job.dedication)
  if not may_hold(holds, all_words, added.guide, added.from, added.to) { return none }
  (holds.filter(it => it.guide != added.guide) + [added]).sorted_by(it => it.from)
}

// Returns false if the guide may not take these words. It keeps any height that it was given.
pub fn hold(edit job: Job, guide: Int, from: Size, to: Size) -> Bool {
  claim result or identical(job, old job)

  added = Hold { guide, from, to, size: job.hold_on(guide)?.size }
  holds = with_hold(job.holds, added, job) else return false
  if holds == job.holds { return true }

  // Choosing other words makes a new hold, so it goes last.
  release(edit job, guide)
  replace_holds(edit job, holds)
  job.hold_order.push(guide)
  true
}

// Where the words that a layout has on a guide are in the dedication, if it has any.
pub fn line_on(guide: Int, runs: [Run]) -> (Size, Size)? {
  first = try runs.find_where(run => run.guide.id == guide)
  from = runs[..first].sum(word_count)
  (from, from + runs.filter(run => run.guide.id == guide).sum(word_count))
}

fn word_count(run: Run) -> Int {
  run.letters.chunks_by(letter => letter.character == " ").count(chunk => chunk[0].character != " ")
}

// Holds the words that a layout of this job has on a guide, if it has any. That can change which
// layout is chosen, which proposals.hold_in_place prevents.
pub fn hold_words_on(edit job: Job, guide: Int, runs: [Run]) {
  if line_on(guide, runs) is some((from, to)) { _ = hold(edit job, guide, from, to) }
}

pub fn set_size(edit job: Job, guide: Int, size: HeldSize?) {
  if edit job.hold_on(guide) is some(held) { held.size = size }
}

pub fn release(edit job: Job, guide: Int) {
  replace_holds(edit job, job.holds.filter(it => it.guide != guide))
}

pub fn release_all(edit job: Job) { replace_holds(edit job, []) }

// The holds, in the batches by which the search takes them up. Those that were given a height come
// first, with any that were saved before their order was. The rest follow one at a time.
pub fn in_batches(job: Job) -> List<List<Hold>> {
  later = job.hold_order.filter_map(guide => job.hold_on(guide)).filter(it => it.size is none)
  first = job.holds.filter(it => not later.has(it))
  (if first.is_empty() { [] } else { [first] }) + later.map(it => [it].list())
}

// A saved job may have been changed by hand. This leaves it just the holds that the page could
// make. They aren't being made afresh, so they keep their saved order, on which the layout depends.
pub fn with_possible_holds(take job: Job) -> Job {
  var possible = List<Hold>()
  for saved in job.holds {
    if with_hold(possible, saved, job) is some(holds) { possible = holds }
  }

  replace_holds(edit job, possible)
  job
}

// Some runs that follow each other are on the held guide, and no others are. They spell the held
// words, the runs before them spell the words before those, and each has any height that was given.
pub spec fn is_kept(hold: Hold, all_words: [Word], runs: [Run]) -> Bool {
  is_sized = every run in runs {
    if run.guide.id == hold.guide and hold.size is some(size) { run.size == size }
  }

  is_sized and hold.from < hold.to <= all_words.size and any end in 0..=runs.size {
    any first in 0..end {
      (every i in 0..runs.size { (runs[i].guide.id == hold.guide) == (first <= i < end) })
        and spell(runs[..first], all_words[..hold.from])
        and spell(runs[first..end], all_words[hold.from..hold.to])
    }
  }
}

spec fn spell(runs: [Run], typed: [Word]) -> Bool {
  runs.map(run => run.text() + run.ending).join("")
    == typed.map(word => word.text() + word.ending).join("")
}

// The search isn't trusted to keep a hold, so each layout that it finds is checked by this.
pub fn Hold.is_kept_by(self, runs: [Run], all_words: [Word]) -> Bool {
  claim if result { is_kept(self, all_words, runs) }

  first = runs.find_where(run => run.guide.id == @guide) else return false
  end = 1 + (runs.find_last_where(run => run.guide.id == @guide) else return false)
  @from < @to <= all_words.size
    and runs[first..end].all(run => run.guide.id == @guide and run.size == (@size else run.size))
    and have_same_text(runs[..first], all_words[..@from])
    and have_same_text(runs[first..end], all_words[@from..@to])
}

fn have_same_text(runs: [Run], typed: [Word]) -> Bool {
  cut = runs.map(run => run.text() + run.ending).join("")
  cut == typed.map(word => word.text() + word.ending).join("")
}
