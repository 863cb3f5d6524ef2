import random { Rng }
import ./helpers { held, solid }

// Brackets go round each held line.
fn unmarked(marked: Str) -> Text { marked.replace("[", "").replace("]", "") }

fn job_of(marked: Str) -> Job {
  var job = solid(unmarked(marked)), from = 0
  for i, word in words.split(marked) {
    if word.text().has('[') { from = i }
    if word.text().has(']') { job = held(job, job.holds.size + 1, from, i + 1) }
  }

  job
}

fn expect_edit(before: Str, after: Str, released: List<Text> = []) {
  var job = job_of(before)
  expect reword(edit job, unmarked(after)).map(it => it.text) == released
  expect job.dedication == unmarked(after)
  expect job.holds.map(it => (it.from, it.to)) == job_of(after).holds.map(it => (it.from, it.to))
}

test "holds outside the change stay on their words" {
  expect_edit("[A] B [C]", "[A] X Y [C]")
  expect_edit("[A] B [C]", "[A] [C]")
  expect_edit("A B [C]", "A X B [C]")
  expect_edit("[A] [B C]", " [A]\n[B  C] ")
  expect_edit("EVER AND [EVER]", "EVER & [EVER]")
}

test "a line takes what replaces its own words" {
  expect_edit("A [B C] D", "A [X Y Z] D")
  expect_edit("[A] [B C]", "[A] [X Y C]")
  expect_edit("A [B C] D", "A [B] D")
}

test "added words join the line that they're in or beside, and the earlier of two" {
  expect_edit("[A B]", "[A X B]")
  expect_edit("A [B]", "A [X Y B]")
  expect_edit("[A] B", "[A X Y] B")
  expect_edit("[A] [B]", "[A X Y] [B]")
}

test "a line break parts added words from a line" {
  expect_edit("[A]", "[A]\nX")
  expect_edit("[A]", "X\n[A]")
  expect_edit("[A]\n[B]", "[A]\n[X B]")
  expect_edit("[A] [B]", "[A X]\nY\n[Z B]")
}

test "a hold is released if a change crosses its end, empties it or breaks its line" {
  expect_edit("[A B] [C] [D]", "A BC [D]", released: ["A B", "C"])
  expect_edit("A [B C]", "C", released: ["B C"])
  expect_edit("[A] [B] [C]", "[A] [C]", released: ["B"])
  expect_edit("[A]", "", released: ["A"])
  expect_edit("[A B]", each("A\nB", "A X\nB", "X\nY"), released: ["A B"])
}

test "an edit doesn't tell which of two like words went, or that a paste left the middle alone" {
  expect_edit("EVER AND [EVER]", "EVER", released: ["EVER"])
  expect_edit("A [B] C", "X B Y", released: ["B"])
}

test "a word that's rubbed out beside a held line, and then typed again, joins it" {
  expect_edit("EVER A [EVER]", "EVER  [EVER]")
  expect_edit("EVER  [EVER]", "EVER [& EVER]")
}

// The rule in plain steps. Each word has the guide that holds it, or 0.
fn plain_owners(before: [Word], owners: [Int], after: [Word]) -> List<Int> {
  (was, now) = (before.map(word => word.text()), after.map(word => word.text()))
  counts = List.filled_by(min(was.size, now.size) + 1, n => n)
  head = counts.last_where(n => was[..n] == now[..n]) else 0
  tail =
    counts[..counts.size - head].last_where(n => was[was.size - n..] == now[now.size - n..]) else 0
  (gone, end) = (owners[head..was.size - tail], now.size - tail)
  is_one_owner = gone.all(owner => owner == gone[0])
  var found = owners[..head].list()
  for i in head..end {
    left = if head > 0 and not has_break(after[head - 1..i]) { owners[head - 1] } else { 0 }
    right = if tail > 0 and not has_break(after[i..end]) { owners[head] } else { 0 }
    found.push(gone.first() else if left != 0 { left } else { right })
  }

  found.extend(owners[was.size - tail..])
  found.map(owner => {
    (first, last) = (found.find(owner) else 0, found.find_last_where(it => it == owner) else 0)
    if has_break(after[first..last]) or (gone.has(owner) and not is_one_owner) { 0 } else { owner }
  })
}

fn has_break(some_words: [Word]) -> Bool { some_words.any(word => word.ending.contains("\n")) }

fn owners_in(job: Job) -> List<Int> {
  List.filled_by(words.split(job.dedication).size, i => {
    holding = job.holds.filter(hold => hold.from <= i < hold.to)
    expect holding.size <= 1
    holding.first()?.guide else 0
  })
}

const keys: List<Text> = ["A", "B", "A ", "A ", "B ", " ", "\n"]

fn any_text(edit rng: Rng, most: Int) -> Text {
  var text = ""
  for _ in 0..rng.below(most + 1) { text.add(keys[rng.below(keys.size)]) }
  text
}

test "any edit follows the plain rule, keeps the heights and reports each hold that it releases" {
  var rng = random.new(1), kept = 0, lost = 0
  for _ in 0..10_000 {
    text = any_text(edit rng, 10)
    var job = solid(text)
    for guide in 1..=4 {
      from = rng.below(5)
      _ = holds.hold(edit job, guide, from, from + 1 + rng.below(3))
      holds.set_size(edit job, guide, 1000 * guide)
    }

    (before, start) = (copy job, rng.below(text.size + 1))
    end = start + rng.below(1 + rng.below(text.size - start + 1))
    edited = "{text[..start]}{any_text(edit rng, 3)}{text[end..]}"
    released = reword(edit job, edited).map(it => it.guide)
    owners = owners_in(job)
    expect owners == plain_owners(words.split(text), owners_in(before), words.split(edited))
    expect released == before.holds.map(it => it.guide).filter(guide => not owners.has(guide))
    expect job.hold_order == before.hold_order.filter(guide => owners.has(guide))
    expect job.holds.all(it => it.size == 1000 * it.guide and it.from < it.to <= owners.size)
    (kept, lost) = (kept + job.holds.size, lost + released.size)
  }

  expect kept > 5000 and lost > 500
}
