// The rules of the page. The layout code may propose anything, but all that's shown, approved or
// sent to the engraver comes from a Proof, and only `Proof.check` can make one.
import json { Json }
import ./alphabet { is_letter_or_digit }
import ./back { Back }
import ./clearance {
  are_letters_apart, are_parts_apart, keep_letter_from, keep_letters_apart, keep_parts_apart,
}
import ./geometry { Segment, avoids, is_inside }
import ./guide { Guide }
import ./letter { Letter, stands }
import ./reading { is_in_order, is_misread_across, is_plainly_misread, misread }

pub type LetterHeight = Int where 300 <= it <= 6000
pub type Clearance = Int where 0 <= it <= 2000
pub type CutWidth = Int where 50 <= it <= 500

// What the engraver asks for, in micrometres. The clearance is from the edge of a cut.
pub data Limits is Json {
  least_height: LetterHeight = 1000,
  clearance: Clearance = 300,
  cut_width: CutWidth = 150,
}

// How far the middle of the cutter has to stay from anything that's protected.
pub fn Limits.margin(self) -> Int {
  claim 2 * (result - @clearance) >= @cut_width

  @clearance + @cut_width.ceil_div(2)
}

// At least this much metal is left between the cuts of two letters, or of two parts of one.
const least_ridge = 40

// How far apart the cutter's paths have to be, for two letters not to run together.
pub fn Limits.letter_gap(self) -> Int { @cut_width + least_ridge }

// The same for letters of different lines, which keep the clearance too.
fn Limits.line_gap(self) -> Int { @cut_width + max(@clearance, least_ridge) }

// The same for two words of a line, whose capitals are this tall. A space leaves more than this.
fn Limits.word_gap(self, size: Int) -> Int { @cut_width + max(size / 3, least_ridge) }

// Capitals have to be this tall, for the cut to leave their loops open.
pub fn Limits.open_size(self) -> Int { 5 * @cut_width }

// Words that follow each other on one free stretch of a guide.
pub data Run {
  guide: Guide,
  size: Int,  // This is the height of a capital.
  letters: List<Letter>,
  ending: Text,  // These are the spaces and line breaks that come before the next run.
}

pub fn Run.text(self) -> Text { @letters.map(letter => letter.character).join("") }

pub type Flaw =
  | wrong_text
  | wrong_break
  | too_small
  | too_close
  | upside_down
  | run_together
  | blotted
  | out_of_order

pub type Proof {
  pub readonly dedication: Text,
  pub readonly back: Back,
  pub readonly limits: Limits,
  pub readonly runs: List<Run>,
}
  // The letters are exactly the customer's, in order, and only blanks are left between runs.
  claim @runs.map(run => run.text() + run.ending).join("") == @dedication.trim()
  claim every run in @runs {
    every byte in run.ending.bytes { byte == ' ' or byte == '\n' }
  }
  // No word is split, and a line break of the customer's always starts a new line.
  claim every i in 1..@runs.size { is_sound_break(@runs, i) }
  claim every run in @runs {
    every letter in run.letters { letter.character != "\n" }
  }
  // No letter or digit is below the engraver's minimum.
  claim every run in @runs {
    every letter in run.letters {
      if is_letter_or_digit(letter.character) { stands(letter, @limits.least_height) }
    }
  }
  // No point of any cut comes within the margin of a protected area, or of the rim.
  claim every run in @runs {
    every letter in run.letters {
      every cut in letter.cuts() { stays_clear(cut, @back, @limits.margin()) }
    }
  }
  // Every letter has its head up, and each comes to the right of the one before it.
  claim every run in @runs {
    every letter in run.letters { letter.up.y > 0 }
  }
  claim every run in @runs {
    every i in 1..run.letters.size { run.letters[i - 1].foot.x < run.letters[i].foot.x }
  }
  // No letter is cut over another, or so near that the two run together.
  claim every run in @runs { are_all_apart(run.letters, @limits.cut_width + 40) }
  claim every j in 0..@runs.size {
    every i in 0..j { are_runs_apart(@runs[i], @runs[j], @limits) }
  }
  // Two words never run together. Between their cuts is a third of the capitals' height.
  claim every run in @runs {
    are_words_apart(run.letters, @limits.cut_width + max(run.size / 3, 40))
  }
  // No character is a blot. Its parts stand apart, and it's large enough for its loops to be open.
  claim every run in @runs {
    every letter in run.letters { are_parts_apart(letter, @limits.cut_width + 40) }
  }
  claim every run in @runs { run.size >= 5 * @limits.cut_width }
  // That goes for a raised letter too, which is smaller than its line.
  claim every run in @runs {
    every letter in run.letters { letter.size >= 5 * @limits.cut_width }
  }
  // The runs lie on the metal in the order that they're read.
  claim every j in 0..@runs.size {
    every i in 0..j { is_in_order(@runs, i, j) }
  }
  // Whatever that rule says, nothing is set where it would plainly be misread.
  claim every j in 0..@runs.size {
    every i in 0..j { not is_plainly_misread(@runs, @runs[i], @runs[j]) }
  }
  // Lines that lie side by side are read from the left, unless the right one is wholly higher. On
  // one ring it's never first.
  claim every j in 0..@runs.size {
    every i in 0..j { not is_misread_across(@runs, @runs[i], @runs[j]) }
  }

// A blank comes before run i, which either carries on the line or starts one on an unused guide.
spec fn is_sound_break(runs: [Run], i: Int) -> Bool {
  (before, id) = (runs[i - 1], runs[i].guide.id)
  carries_on = before.guide.id == id and not before.ending.has('\n')
  not before.ending.is_empty() and (carries_on or every run in runs[..i] { run.guide.id != id })
}

spec fn are_all_apart(letters: [Letter], gap: Int) -> Bool {
  every j in 0..letters.size {
    every i in 0..j { are_letters_apart(letters[i], letters[j], gap) }
  }
}

// A character with nothing to cut is a space, of one kind or another.
spec fn are_words_apart(letters: [Letter], gap: Int) -> Bool {
  every j in 0..letters.size {
    every space in 0..j {
      every i in 0..space {
        if letters[space].strokes.is_empty() { are_letters_apart(letters[i], letters[j], gap) }
      }
    }
  }
}

// Two runs of one line are two words, with a step between them.
spec fn are_runs_apart(first: Run, second: Run, limits: Limits) -> Bool {
  metal = max(if first.guide.id == second.guide.id { first.size / 3 } else { limits.clearance }, 40)
  every a in first.letters {
    every b in second.letters { are_letters_apart(a, b, limits.cut_width + metal) }
  }
}

spec fn stays_clear(cut: Segment, back: Back, margin: Int) -> Bool {
  is_inside(cut, back.face_radius() - margin)
    and every patch in back.patches() { avoids(cut, patch.core, patch.radius + margin) }
}

pub fn Proof.check(dedication: Str, back: Back, limits: Limits, take runs: List<Run>) -> Proof {
  claim if succeeds { result.dedication == dedication and result.runs == old runs }
  claim if succeeds { result.back == back and result.limits == limits }

  if runs.map(run => run.text() + run.ending).join("") != dedication.trim() { fail Flaw.wrong_text }
  if not runs.all(run => is_plain_blank(run.ending)) { fail Flaw.wrong_text }
  if not has_sound_breaks(runs) { fail Flaw.wrong_break }
  if not runs.all(run => is_tall_enough(run, limits.least_height)) { fail Flaw.too_small }
  if not runs.all(run => is_clear(run, back, limits.margin())) { fail Flaw.too_close }
  if not runs.all(reads_upright) { fail Flaw.upside_down }
  if not runs.all(run => has_letters_apart(run, limits.letter_gap())) { fail Flaw.run_together }
  if not runs.all(run => has_words_apart(run, limits)) { fail Flaw.run_together }
  if not has_runs_apart(runs, limits) { fail Flaw.run_together }
  if not runs.all(run => is_legible(run, limits)) { fail Flaw.blotted }
  if misread(runs) is not none { fail Flaw.out_of_order }
  Proof { dedication, back, limits, runs }
}

// Any other blank, such as a tab, is a character that the alphabet has to draw or report.
fn is_plain_blank(text: Str) -> Bool { text.bytes.all(byte => byte is ' ' | '\n') }

fn has_sound_breaks(runs: [Run]) -> Bool {
  claim if result {
    every i in 1..runs.size { is_sound_break(runs, i) }
  }

  claim if result {
    every run in runs {
      every letter in run.letters { letter.character != "\n" }
    }
  }

  for i in 1..runs.size {
    (before, id) = (runs[i - 1], runs[i].guide.id)
    if before.ending.is_empty() { return false }
    starts_line = before.ending.has('\n') or before.guide.id != id
    if starts_line and runs[..i].any(run => run.guide.id == id) { return false }
  }

  runs.all(run => run.letters.all(letter => letter.character != "\n"))
}

fn is_tall_enough(run: Run, height: Int) -> Bool {
  run.letters.all(letter => not is_letter_or_digit(letter.character) or letter.is_at_least(height))
}

fn is_legible(run: Run, limits: Limits) -> Bool {
  run.size >= limits.open_size()
    and run.letters.all(letter => letter.size >= limits.open_size())
    and run.letters.all(letter => keep_parts_apart(letter, limits.letter_gap()))
}

fn is_clear(run: Run, back: Back, margin: Int) -> Bool {
  claim if result {
    every letter in run.letters {
      every cut in letter.cuts() { stays_clear(cut, back, margin) }
    }
  }

  patches = back.patches()
  radius = back.face_radius() - margin
  run.letters.all(letter => {
    letter.cuts().all(cut => cut.is_within(radius))
      and patches.all(patch => keep_letter_from(letter, patch.core, patch.radius + margin))
  })
}

fn reads_upright(run: Run) -> Bool {
  for i in 1..run.letters.size {
    if run.letters[i - 1].foot.x >= run.letters[i].foot.x { return false }
  }

  run.letters.all(letter => letter.up.y > 0)
}

fn has_letters_apart(run: Run, gap: Size) -> Bool {
  claim if result { are_all_apart(run.letters, gap) }

  for j, letter in run.letters {
    if not run.letters[..j].all(other => keep_letters_apart(other, letter, gap)) { return false }
  }

  true
}

fn has_words_apart(run: Run, limits: Limits) -> Bool {
  claim if result { are_words_apart(run.letters, limits.word_gap(run.size)) }

  gap = limits.word_gap(run.size)
  for j, letter in run.letters {
    space = run.letters[..j].find_last_where(other => other.strokes.is_empty()) else continue
    if not run.letters[..space].all(other => keep_letters_apart(other, letter, gap)) {
      return false
    }
  }

  true
}

fn has_runs_apart(runs: [Run], limits: Limits) -> Bool {
  claim if result {
    every j in 0..runs.size {
      every i in 0..j { are_runs_apart(runs[i], runs[j], limits) }
    }
  }

  for j, run in runs {
    if not runs[..j].all(other => keep_runs_apart(other, run, limits)) { return false }
  }

  true
}

fn keep_runs_apart(first: Run, second: Run, limits: Limits) -> Bool {
  claim if result { are_runs_apart(first, second, limits) }

  gap = if first.guide.id == second.guide.id {
    limits.word_gap(first.size)
  } else {
    limits.line_gap()
  }

  first.letters.all(a => second.letters.all(b => keep_letters_apart(a, b, gap)))
}
