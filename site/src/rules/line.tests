import random
import ./back { Area, Back }
import ./geometry { Point }
import ./guide { Arc, Course, Guide }
import ./helpers { plain_glyphs, plain_scales, proof_for, proposals_for, straight, with_screw }
import ./job { Job }
import ./proof { Limits }
import ./random_jobs { any_job_of }
import ./room { survey }
import ./templates { Template }
import ./units { in_mm }
import ./vector { Vector }
import ./words { split }

const plain = Back { diameter: 32_000 }
const level = Course.straight(Point { x: 0, y: 0 })

fn room_on(back: Back, guide: Guide = straight(1, 0, 0, 28_000), cut_width: Int = 150) -> Room {
  survey(back, [guide], Limits { cut_width })[0]
}

fn set(text: Str, course: Course, back: Back = plain) -> List<Run> {
  on_guide = room_on(back, guide: Guide { id: 1, course, length: 28_000 })
  fit(split(text), 1997, on_guide)?.runs(split(text), on_guide) else []
}

fn texts(runs: [Run]) -> List<Text> { runs.map(run => run.text()) }

test "a line is centred on its guide, both ways" {
  // At this size, an H takes 1880 and an I takes 520.
  feet = set("HI", :straight(Point { x: 500, y: 3000 }))[0].letters.map(letter => letter.foot)
  expect feet == [Point { x: 240, y: 2000 }, Point { x: 1440, y: 2000 }]
}

test "a line moves aside for a screw rather than stepping over it" {
  runs = set("A B", level, back: with_screw(plain, 500, 0))
  expect texts(runs) == ["A B"] and runs[0].letters[2].foot.x < -1500
}

test "a long line steps over a screw between two words" {
  runs = set("WITH ALL LOVE", level, back: with_screw(plain, 2500, 0))
  expect texts(runs) == ["WITH ALL", "LOVE"] and runs[0].ending == " "
}

// The distance between the last foot of one word and the first of the next, on a guide that's
// interrupted for just 0.2 mm by a marking below it.
fn step_over_a_graze(length: Int) -> Int? {
  marking = Area { id: 1, kind: :marking, centre: Point { x: 0, y: -1690 }, width: 500 }
  back = Back { ..plain, areas: [marking] }
  on_guide = room_on(back, guide: straight(1, 0, 0, length))
  runs = (try fit(split("HH HH"), 1997, on_guide)).runs(split("HH HH"), on_guide)
  runs[1].letters[0].foot.x - runs[0].letters[1].foot.x
}

test "a step is never narrower than the space that it stands for" {
  // An H takes 1880, and a space 800.
  for length in 7000..=12_000 by 200 {
    if step_over_a_graze(length) is some(step) { expect step >= 1880 + 800 }
  }

  expect step_over_a_graze(9000) is not none
}

test "a step is spread for a wide cut, as a space is" {
  // A T takes 1680 and a space 800, and this cut adds 270 to each.
  marking = Area { id: 1, kind: :marking, centre: Point { x: 0, y: -1865 }, width: 500 }
  guide = straight(1, 0, 0, 9000)
  on_guide = room_on(Back { ..plain, areas: [marking] }, guide: guide, cut_width: 500)
  runs = fit(split("TT TT"), 1997, on_guide)?.runs(split("TT TT"), on_guide) else []
  expect runs[1].letters[0].foot.x - runs[0].letters[1].foot.x >= 1950 + 1070
}

test "a word may start right after a graze, if nothing comes before it" {
  // Five H's take 9.4 of the 9.9 mm on the right, and the left is too short for them.
  marking = Area { id: 1, kind: :marking, centre: Point { x: 4000, y: -1690 }, width: 500 }
  guide = straight(1, 8000, 0, 12_000)
  on_guide = room_on(Back { ..plain, areas: [marking] }, guide: guide)
  expect try_out(split("HHHHH"), 1997, on_guide) is not none
  expect fit(split("HHHHH"), 1997, on_guide) is not none
}

test "a raised letter takes two thirds of its usual room" {
  // At this size a 4 takes 1720, a t 1050 and an h 1600. The t and the h then take 700 and 1067.
  on_guide = room_on(plain, cut_width: 50)
  all_words = split("4th", raises_ordinals: true)
  letters = (fit(all_words, 1997, on_guide)?.runs(all_words, on_guide) else [])[0].letters
  expect letters.map(letter => letter.foot.x) == [-883, 327, 1210]
  expect letters.map(letter => letter.own_foot.y) == [-1000, -334, -334]
}

test "a word is never split" {
  expect texts(set("GRANDMOTHER", level)) == ["GRANDMOTHER"]
  expect set("GRANDMOTHER", level, back: with_screw(plain, 0, 0)) == []
}

test "on a lower arc, the first letter is on the left and leans toward the middle" {
  [first, last] = set("HH", :arc(Arc { radius: 10_000, bearing: 180 }))[0].letters else panic("two")
  expect first.foot.x < 0 and first.foot.y < -10_900 and first.turn().is_near(5.98, 0.01)
  expect last.foot.x == -first.foot.x and last.turn() == -first.turn()
}

test "letters are spread just as far as a wide cut needs" {
  // A T is 1.68 mm wide at this size, with 0.28 mm between two bars. A cut needs 0.05 mm to spare.
  (cut_width, step) = each((150, 1680), (230, 1680), (330, 1780), (500, 1950))
  on_guide = room_on(plain, cut_width: cut_width)
  runs = fit(split("TT"), 1997, on_guide)?.runs(split("TT"), on_guide) else []
  expect runs[0].letters.map(letter => letter.foot.x) == [-step / 2, step / 2]
}

test "the quick trial agrees with the full fit" (lengths: List<u8>, x: i16, extra: u8) {
  all_words = split(lengths.map(it => "m".repeat(it % 5 + 1)).join(" ") + " I")
  on_guide = room_on(with_screw(plain, x / 3, 0))
  size = 300 + 10 * Int(extra)
  expect (try_out(all_words, size, on_guide) is none) == (fit(all_words, size, on_guide) is none)
}

// The distances across from the strokes of each letter to those of the next, to 0.01 mm.
fn gaps_in(job: Job) -> List<Text> {
  frames = proof_for(job).runs.flat_map(run => run.letters).filter_map(letter => letter.frame)
  List.filled_by(frames.size - 1, i => in_mm(F64(frames[i + 1].left - frames[i].right)))
}

test "words are a space apart, and their letters are much nearer" {
  job = Job { ..Template.bare.job(), dedication: "ANN A LEE" }
  expect proof_for(job).runs.map(run => run.size) == [2400]
  expect gaps_in(job) == ["0.48", "0.63", "1.44", "1.44", "0.48", "0.55"]
}

test "words on two guides that meet end to end are at least a space apart" {
  guides = [-5000, 5000].map(x => straight(x, x, 0, 10_000))
  limits = Limits { clearance: 0, cut_width: 50 }
  job = Job { dedication: "HHH\nHHH", back: plain, guides, limits, tallest: 6000 }
  [left, right] = proof_for(job).runs else panic("there are two lines")
  expect right.letters[0].foot.x - left.letters[2].foot.x >= (94 + 40) * left.size / 100
}

// The width of a character in units of the alphabet. A space is four tenths of a capital's height.
fn plain_width(character: Str) -> F64 {
  if character is " " | "\u{a0}" { 40.0 } else { glyph_or_placeholder(character).width }
}

// Each character of a line follows straight on from the last, and a step is at least a space.
fn expect_evenly_spaced(line: [Run], job: Job) {
  (track, scale) = (Track.of(line[0].guide), F64(line[0].size + 3) / 100.0)
  glyphs = line.flat_map(run => plain_glyphs(run.letters.map(letter => letter.character), job))
  narrowest = 2.0 * scale * (glyphs.map(it => it.side_room).min() else 0.0)
  spread = max(F64(job.limits.cut_width + 50) - narrowest, 0.0)

  // On an arc, letters are spaced along the innermost circle that they reach.
  top = max(glyphs.map(it => it.top).max() else 0.0, 70.0)
  half = (top - min(glyphs.map(it => it.bottom).min() else 0.0, 0.0)) * scale / 2.0
  shrinking = track.radius().map(radius => (radius - half) / radius) else 1.0
  var last_end: F64? = none
  for run in line {
    scales = plain_scales(run.letters.map(letter => letter.character), job)
    for i, letter in run.letters {
      middle = track.position_of(Vector.of(letter.foot)) * shrinking
      width = plain_width(letter.character) * scales[i] * scale + spread
      if last_end is some(end) {
        gap = middle - width / 2.0 - end
        expect if i == 0 { gap > 40.0 * scale + spread - 3.0 } else { gap.abs() < 3.0 }
      }

      last_end = middle + width / 2.0
    }
  }
}

test "on any job, every character and every space has its own width, and no more" {
  set_time_limit(120s)
  is_raised = each(false, true)
  var rng = random.new(11), spaces = 0, steps = 0
  for _ in 0..600 {
    job = any_job_of(edit rng, is_raised)
    for proposal in proposals_for(job) {
      for line in proposal.proof.runs.chunks_by(run => run.guide.id) {
        expect_evenly_spaced(line, job)
        spaces += line.sum(run => run.text().bytes.count(byte => byte == ' '))
        steps += line.size - 1
      }
    }
  }

  expect spaces > 300 and steps > 10
}
