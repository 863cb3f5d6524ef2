import random { Rng }
import ./alphabet { glyph_or_placeholder }
import ./back { Area, Back, Ends, Shape }
import ./geometry { Point }
import ./guide { Arc, Course, Guide }
import ./helpers {
  all_characters, arc, display, gaps_between_parts, held, plain_endings, proof_for, proposals_for,
  raised, rooms_for, solid, straight, summaries, traced,
}
import ./letter { Letter }
import ./parts { add_area }
import ./proof { Limits, Run }
import ./random_jobs {
  any_held_job, any_job, any_job_of, any_job_with_ordinals, any_scattered_job, any_tall_job,
  with_any_holds,
}
import ./templates { Template, sample }
import ./vector { Span, Vector }

// The words and the height of each run that's proposed in a style.
fn runs_in(job: Job, style: Style) -> List<(Text, Int)> {
  proposal = proposals_for(job).first_where(it => it.style == style) else return []
  proposal.proof.runs.map(run => (run.text(), run.size))
}

// Straight guides on a bare back, which are far enough apart to leave each other alone.
fn ruled(dedication: Str, lengths: [Int]) -> Job {
  guides = List.filled_by(lengths.size, i => { straight(i, 0, 8000 - 8000 * i, lengths[i]) })

  Job { dedication, back: Back { diameter: 50_000 }, guides, tallest: 6000 }
}

test "each style has its own heights" {
  // An H is 0.94 of its height wide, so five fill 10 mm at 2.12, and two at 5.31.
  job = ruled("HHHHH\nHH", [10_000, 10_000])
  expect runs_in(job, :even) == [("HHHHH", 2100), ("HH", 2100)]
  expect runs_in(job, :bold) == [("HHHHH", 2100), ("HH", 5300)]
  expect runs_in(job, :discreet) == [("HHHHH", 1000), ("HH", 1000)]
}

test "lines break where that makes the letters tallest" {
  job = ruled("HH HH HH", [20_000, 10_000])
  expect runs_in(job, :even) == [("HH HH", 4800), ("HH", 4800)]
  expect runs_in(job, :discreet) == [("HH HH HH", 1000)]
}

test "at the same height, a line breaks after a comma" {
  job = Job { ..ruled("Ann, with all my love", [30_000, 30_000]), tallest: 1500 }
  expect runs_in(job, :even) == [("Ann,", 1500), ("with all my love", 1500)]
}

test "small letters need taller capitals" {
  // 1.45 is the first step at which seven tenths is 1 mm or more.
  expect runs_in(ruled("Ann", [20_000]), :discreet) == [("Ann", 1450)]
}

test "a style that looks like another isn't offered again" {
  proposals = proposals_for(ruled("HH", [10_000]))
  expect proposals.map(it => it.style) == [Style.even, Style.discreet]
  expect choose(proposals, :bold)?.style == Style.even
}

test "words that don't fit get no proposal, and are never squeezed or cut" {
  expect runs_in(ruled("HHHHHHHHHH", [10_000]), :even) == [("HHHHHHHHHH", 1050)]
  expect proposals_for(ruled("HHHHHHHHHHH", [10_000])).is_empty()
  expect proposals_for(ruled("A\nB", [10_000])).is_empty()
  expect proposals_for(ruled(" \n", [10_000])).is_empty()
}

test "the sample steps over two screws, and every template takes a short dedication" {
  runs = runs_in(sample(), :even).map(((text, _)) => text)
  expect runs == ["To Eleanor,", "with all", "my love", "every hour is yours", "14 June 2027 ♥"]
  for template in Template.all {
    expect not proposals_for(Job { ..template.job(), dedication: "For Ann, with love" }).is_empty()
  }
}

// Each style that's proposed has to use these guides, in this order.
fn expect_guides(job: Job, ids: [Int]) {
  expect not proposals_for(job).is_empty()
  for proposal in proposals_for(job) { expect proposal.proof.runs.map(run => run.guide.id) == ids }
}

test "an arc that's turned down the side is read after a straight line above its words" {
  guides = [arc(1, 13_000, 65, 12_000), straight(2, 0, 10_000, 14_000)]
  job = Job { dedication: "FIRST\nSECOND", back: Back { diameter: 34_000 }, guides }
  expect_guides(job, [2, 1])

  // This first line is too long for the arc, so it fits only in that order.
  expect_guides(Job { ..job, dedication: "FIRST AND BEST 12\nSECOND" }, [2, 1])
}

test "an arc whose words a marking pushes down the side is read after a straight line above them" {
  marking = Area { id: 1, kind: :marking, centre: Point { x: 0, y: 13_000 }, width: 2000 }
  back = Back { diameter: 34_000, areas: [Area { ..marking, shape: :curved, length: 26_000 }] }
  guides = [arc(1, 13_000, 0, 40_000), straight(2, 0, 9000, 8000)]
  expect_guides(Job { dedication: "ONE\nTWO", back, guides }, [2, 1])
}

test "an outer arc that's turned aside is still read first, while it passes over the inner one" {
  job = Job { ..sample(), back: Back { diameter: 38_000 } }
  turned = [arc(1, 15_300, 50, 45_000), job.guides[1], job.guides[2]]
  expect_guides(Job { ..job, guides: turned, dedication: "To Eleanor, my love\nalways\nBo" }, [
    1, 2, 3,
  ])
}

test "small lines that are under 1 mm apart are still read from the top down" {
  expect_guides(
    Job {
      dedication: "ONE\nTWO",
      back: Back { diameter: 30_000 },
      guides: [straight(1, -100, 0, 9000), straight(2, 0, 950, 9000)],
      limits: Limits { least_height: 300, clearance: 100, cut_width: 50 },
    },
    [2, 1],
  )
}

test "any text at all is either proposed whole, or not at all" (dedication: Text) {
  job = ruled(dedication, [40_000, 40_000, 40_000])
  if not dedication.is_blank() { _ = count_sound_layouts(job) }
  for proposal in proposals_for(job) {
    cut = proposal.proof.runs.flat_map(run => run.letters.map(letter => letter.character))
    typed = characters(dedication.trim())
    expect cut.filter(it => it != " ") == typed.filter(it => it is not (" " | "\n"))
  }
}

fn distance(a: Letter, b: Letter) -> F64 {
  var least = F64.infinity()
  others = b.cuts().map(Span.of)
  for cut in a.cuts() {
    for other in others { least = min(least, Span.of(cut).way_to_span(other).length()) }
  }

  least
}

// Letters of one line have metal left between their cuts, and those of different lines keep the
// engraver's clearance too.
fn expect_letters_apart(runs: [Run], limits: Limits) {
  placed = runs.flat_map(run => run.letters.map(letter => (run.guide.id, run.size, letter)))
  for i, (line, size, letter) in placed {
    for (other_line, other_size, other) in placed[..i] {
      feet = Vector.of(letter.foot).minus(Vector.of(other.foot)).length()
      if feet > 1.5 * F64(size + other_size) + 2500.0 { continue }
      apart = distance(letter, other)
      expect apart > F64(limits.cut_width + 40)
      expect apart
        > F64(if line == other_line { size / 10 } else { limits.clearance + limits.cut_width })
    }
  }
}

test "neighbouring letters don't run together, however wide the cut" {
  (dedication, cut_width) = each(("MATT & CHARLOTTE", 150), ("14.06.2027", 300), ("AVATAR", 500))
  job = Job { ..Template.solid.job(), dedication, limits: Limits { cut_width }, tallest: 3000 }
  expect proposals_for(job).any(proposal => proposal.style == :discreet)
  for proposal in proposals_for(job) { expect_letters_apart(proposal.proof.runs, job.limits) }
}

fn expect_no_blots(runs: [Run], limits: Limits) {
  for run in runs {
    expect run.size >= 5 * limits.cut_width
    for letter in run.letters {
      expect not letter.is_raised or 2 * run.size >= 15 * limits.cut_width
      cut = letter.strokes.map(stroke => stroke.map(Vector.of))
      for gap in gaps_between_parts(glyph_or_placeholder(letter.character).strokes, cut) {
        expect gap >= F64(limits.cut_width + 40)
      }
    }
  }
}

test "every character can be cut at its smallest without a blot, however wide the cut" {
  set_time_limit(120s)
  limits = Limits { least_height: 300, cut_width: each(50, 100, 150, 310, 500) }
  back = Back { diameter: 60_000 }
  job = Job { back, guides: [arc(1, 20_000, 37, 20_000)], limits, tallest: 6000 }
  rooms = rooms_for(job)
  for dedication in all_characters() {
    proposals = propose(Job { ..job, dedication }, rooms)
    expect proposals.any(proposal => proposal.style == :discreet)
    for proposal in proposals { expect_no_blots(proposal.proof.runs, limits) }
  }
}

// The claims would hold if the check refused everything, so this looks at what it's given.
fn count_sound_layouts(job: Job) -> Int {
  rooms = rooms_for(job)
  all_words = job.all_words()
  candidates = Candidates.of(all_words, rooms, job)
  var checked = 0
  for style in Style.all {
    runs = lay_out(style, candidates, job) else continue
    _ = Proof.check(job.dedication, job.back, job.limits, runs)
    expect job.holds.all(hold => hold.is_kept_by(runs, all_words))
    expect_letters_apart(runs, job.limits)
    expect_no_blots(runs, job.limits)
    checked += 1
  }

  checked
}

test "the search's layouts pass the check, with letters as tall as there's room for" {
  set_time_limit(120s)
  var rng = random.new(1), checked = 0
  for _ in 0..600 { checked += count_sound_layouts(any_tall_job(edit rng)) }
  expect checked > 900
}

test "the search's layouts pass the check, with any back and any limits" {
  set_time_limit(120s)
  var rng = random.new(3), checked = 0
  for _ in 0..600 { checked += count_sound_layouts(any_job(edit rng)) }
  expect checked > 700
}

test "the search's layouts pass the check, with any holds" {
  set_time_limit(120s)
  var rng = random.new(8), checked = 0
  for _ in 0..400 { checked += count_sound_layouts(any_held_job(edit rng)) }
  expect checked > 350
}

test "the search's layouts pass the check, with raised ordinals" {
  set_time_limit(120s)
  var rng = random.new(14), checked = 0
  for _ in 0..300 {
    checked += count_sound_layouts(any_job_of(edit rng, true))
    checked += count_sound_layouts(any_held_job(edit rng, is_raised: true))
  }

  expect checked > 350
}

// A bare back of 36 mm, with a new serial number that's 8 by 4 mm at its centre.
fn over_a_plate() -> Job {
  var job = Job {
    dedication: "LOVE ALWAYS",
    back: Back { diameter: 36_000 },
    guides: [straight(1, 0, 3000, 32_000)],
  }

  _ = add_area(edit job, :serial)
  edit plate = job.back.areas[0]
  plate = Area {
    ..plate,
    shape: :straight,
    centre: Point { x: 0, y: 0 },
    length: 8000,
    width: 4000,
  }

  job
}

fn traced_in(proposal: Proposal) -> List<Vector> {
  proposal.proof.runs.flat_map(run => run.letters).flat_map(traced)
}

test "no word is cut into the corner of a serial number" {
  proposals = proposals_for(over_a_plate())
  expect not proposals.is_empty()
  for point in proposals.flat_map(traced_in) {
    expect max(point.x.abs() - 4000.0, 0.0).hypot(max(point.y.abs() - 2000.0, 0.0)) - 75.0 >= 300.0
  }
}

test "words go on both sides of a curved serial number, clear of its corners" {
  var job = Job { ..over_a_plate(), guides: [arc(1, 12_000, 0, 34_000)] }
  edit bar = job.back.areas[0]
  bar = Area {
    ..bar,
    shape: :curved,
    centre: Point { x: 0, y: 12_000 },
    length: 12_000,
    width: 3000,
  }

  [love, always] = proof_for(job).runs else panic("it steps over the bar")
  expect love.text() == "LOVE" and love.letters.all(letter => letter.foot.x < 0)
  expect always.text() == "ALWAYS" and always.letters.all(letter => letter.foot.x > 0)

  // The bar reaches half a radian each way.
  for point in proposals_for(job).flat_map(traced_in) {
    past_end = max(point.x.atan2(point.y).abs() - 0.5, 0.0)
    (along, across) = (point.length() * past_end.cos(), point.length() * past_end.sin())
    expect (along - along.clamp(10_500.0, 13_500.0)).hypot(across) - 75.0 >= 300.0
  }
}

fn heights_in(job: Job, style: Style) -> List<Int> { runs_in(job, style).map(line => line.1) }

test "a line is tall enough for its accents to stand apart, and no taller" {
  (dedication, height) =
    each(("ÉLODIE & ZOË", 1400), ("ELODIE & ZOE", 1000), ("Pour Élodie, à jamais", 1450))
  expect heights_in(Job { ..Template.solid.job(), dedication }, :discreet) == [height]
}

test "a wider cut needs taller capitals" {
  job = Job { ..Template.bare.job(), dedication: "ÉTÉ", limits: Limits { cut_width: 300 } }
  expect proposals_for(job).is_empty()
  taller = Job { ..job, tallest: 3000 }
  expect heights_in(taller, :discreet) == [2450] and heights_in(taller, :even) == [3000]
}

test "capitals are five times the width of the cut" {
  job = Job { ..Template.bare.job(), dedication: "BEE", limits: Limits { cut_width: 400 } }
  expect heights_in(job, :discreet) == [2000]
}

test "held lines have their own heights, and the styles size only the other lines" {
  job = solid("J.R.W.\nHappy 50th, Dad\n14.06.2027")
  expect summaries(held(held(job, 2, 0, 1, size: 3500), 4, 4, 5, size: 1200)) == [
    "Even: 2 J.R.W. 3500 / 3 Happy 50th, Dad 2150 / 4 14.06.2027 1200",
    "Discreet: 2 J.R.W. 3500 / 3 Happy 50th, Dad 1450 / 4 14.06.2027 1200",
  ]
}

test "a held line that has no height is sized by each style" {
  job = Job { ..Template.display.job(), dedication: "MATT & CHARLOTTE\n14.06.2027" }
  expect summaries(job)[0].starts_with("Even: 1 MATT 2400 / 2 ")
  expect summaries(held(job, 2, 0, 3)) == [
    "Even: 2 MATT & CHARLOTTE 1950 / 3 14.06.2027 1950",
    "Bold: 2 MATT & CHARLOTTE 1950 / 3 14.06.2027 2400",
    "Discreet: 2 MATT & CHARLOTTE 1000 / 3 14.06.2027 1000",
  ]
}

test "there's one proposal if every line has its own height, whatever the tallest capitals" {
  job = held(held(solid("Ann Bo"), 2, 0, 1, size: 2000), 4, 1, 2, size: 1500)
  expect summaries(Job { ..job, tallest: 300 }) == ["Even: 2 Ann 2000 / 4 Bo 1500"]
}

test "a held line still steps over obstacles" {
  expect runs_in(held(sample(), 1, 0, 6, size: 1500), :even)[..3]
    == [("To Eleanor,", 1500), ("with all", 1500), ("my love", 1500)]
}

test "a hold that can't be kept gets no proposal" {
  expect summaries(held(solid("Ann"), 2, 0, 1, size: each(1400, 4050))) == []
  expect summaries(held(solid("A B"), 4, 0, 1)) == []
}

test "a line can be held on a guide that's read out of the usual order" {
  marking = Area { id: 1, kind: :marking, centre: Point { x: 0, y: 13_000 }, width: 2000 }
  back = Back { diameter: 34_000, areas: [Area { ..marking, shape: :curved, length: 26_000 }] }
  guides = [arc(1, 13_000, 0, 40_000), straight(2, 0, 9000, 8000)]
  job = held(Job { dedication: "ONE\nTWO", back, guides }, 2, 0, 1, size: 1100)
  expect_guides(job, [2, 1])
  expect_guides(held(job, 1, 1, 2, size: 1200), [2, 1])
}

test "holding lines where they are, one after another, never changes the layout" {
  set_time_limit(120s)
  var rng = random.new(9), checked = 0
  for _ in 0..300 {
    var job = any_job(edit rng)
    before = choose(proposals_for(job), Style.all[rng.below(3)]) else continue
    job.style = before.style
    var guides = before.proof.runs.map(run => run.guide.id)
    rng.shuffle(edit guides)
    for guide in guides {
      holds.hold_words_on(edit job, guide, before.proof.runs)
      expect job.hold_on(guide) is not none and proof_for(job) == before.proof
      checked += 1
    }
  }

  expect checked > 250
}

// Holds the chosen layout's lines one after another, in any order, and returns how many it has.
fn count_lines_held_in_place(edit rng: Rng, take job: Job) -> Int {
  rooms = rooms_for(job)
  before = choose(propose(job, rooms), job.style)?.proof else return 0
  var guides = before.runs.chunks_by(run => run.guide.id).map(line => line[0].guide.id)
  rng.shuffle(edit guides)
  for guide in guides {
    hold_in_place(edit job, guide, before.runs, rooms)
    expect job.hold_on(guide) is not none
    expect choose(propose(job, rooms), job.style)?.proof == before
  }

  guides.size
}

test "holding in place keeps the layout on scattered guides, whatever is held or chosen already" {
  set_time_limit(240s)
  var rng = random.new(18), checked = 0
  for i in 0..1500 {
    var job = any_scattered_job(edit rng)
    if i % 3 > 0 { job = with_any_holds(edit rng, job) }
    job.style = Style.all[rng.below(3)]
    checked += count_lines_held_in_place(edit rng, job)
  }

  expect checked > 1500
}

test "holding in place keeps the layout with the upper arcs turned any way, over a held date" {
  set_time_limit(240s)
  var rng = random.new(19), checked = 0
  for _ in 0..300 {
    outer = Arc { radius: 15_300, bearing: (280 + rng.below(161)) % 360 }
    inner = Arc { radius: 11_100 + rng.below(2000), bearing: (280 + rng.below(161)) % 360 }
    var job = held(display("For my Dad 2027", outer, inner), 3, 3, 4, size: 1900)
    job.style = Style.all[rng.below(3)]
    checked += count_lines_held_in_place(edit rng, job)
  }

  expect checked > 600
}

test "a style that a hold would bring back doesn't take the place of the one that's shown" {
  guides = [
    straight(0, -2913, 7822, 9320),
    straight(1, -1596, 4438, 11_047),
    arc(2, 13_898, 48, 12_364),
  ]

  back = Back { diameter: 38_000 }
  job = Job { dedication: "you\nMary love, Ann", back, guides, tallest: 2600, style: :discreet }
  expect proposals_for(job).map(it => it.style) == [Style.even]
  var rng = random.new(each(1..=6))
  expect count_lines_held_in_place(edit rng, job) == 3
}

test "the strokes of a held line are as tall as the height that it was given" {
  size = each(1000, 2450, 6000)
  proposals = proposals_for(held(ruled("HE\nHE", [30_000, 30_000]), 1, 1, 2, size: size))
  expect proposals.size == 2
  for proposal in proposals {
    for letter in proposal.proof.runs[1].letters {
      frame = letter.frame else panic("it has strokes")

      // Letters are drawn 3 micrometres over, so that rounding can't leave one short.
      expect size <= frame.top - frame.bottom <= size + 4
    }
  }
}

test "a hold can't turn round level lines on two arcs, which are read from the outside in" {
  guides = [arc(1, 15_300, each(315, 320), 12_000), arc(2, 11_100, 0, 12_000)]
  job = Job { dedication: "A B", back: Back { diameter: 38_000 }, guides }
  expect_guides(held(held(job, 1, 0, 1), 2, 1, 2), [1, 2])
  expect summaries(held(job, 2, 0, 1)) == [] and summaries(held(job, 1, 1, 2)) == []
  expect summaries(held(held(job, 2, 0, 1), 1, 1, 2)) == []
}

test "a line with raised letters is tall enough for them, and no other line has to be" {
  // Two thirds of seven tenths of 2.15 is just over 1 mm.
  job = Job { ..raised(ruled("1st\nAnn", [20_000, 4000])), tallest: 2400 }
  expect runs_in(job, :bold) == [("1st", 2400), ("Ann", 1550)]
  expect proposals_for(job).size == 1
  expect heights_in(raised(solid(each("1st", "2nd", "3rd", "4th"))), :discreet) == [2150]
}

test "raised capitals are five times the width of the cut" {
  job = Job { ..raised(solid("4th")), limits: Limits { least_height: 300, cut_width: 300 } }
  expect heights_in(job, :discreet) == [2250]
}

test "the room that raising saves lets a line be taller" {
  job = held(solid("Happy 50th, Dad"), 3, 0, 3)
  expect heights_in(job, :even) == [2150] and heights_in(raised(job), :even) == [2250]
}

test "letters can be raised at the steep end of an arc, where that moves them sideways" {
  guides = [arc(1, 12_000, each(65, 115, 245, 295), 12_000)]
  job = Job { dedication: "1st,", back: Back { diameter: 34_000 }, guides }
  [run] = proof_for(raised(job)).runs else panic("it's one word")
  expect run.letters.map(letter => letter.is_raised) == [false, true, true, false]
  across = run.letters.map(letter => letter.own_foot.x)
  expect across != across.sorted()
}

test "on any job, ticking the box raises just the endings, and the same characters are cut" {
  set_time_limit(120s)
  var rng = random.new(15), raised_count = 0
  for _ in 0..200 {
    job = any_job_with_ordinals(edit rng)
    typed = characters(job.dedication)
    endings = plain_endings(typed)
    for is_ticked in [false, true] {
      expected = List
        .filled_by(typed.size, i => (typed[i], is_ticked and endings[i]))
        .filter(it => it.0 is not (" " | "\n"))
      for proposal in proposals_for(Job { ..job, raises_ordinals: is_ticked }) {
        cut = proposal.proof.runs.flat_map(run => run.letters).filter(it => it.character != " ")
        expect cut.map(letter => (letter.character, letter.is_raised)) == expected
        raised_count += cut.count(letter => letter.is_raised)
      }
    }
  }

  expect raised_count > 300
}

test "ticking the box changes no proposal of a job that has no ending" {
  set_time_limit(120s)
  var rng = random.new(16), checked = 0
  for i in 0..200 {
    var job = if i % 2 == 0 { any_job(edit rng) } else { any_held_job(edit rng) }
    job.dedication = ["", "4ths", "5TH-", "1st2"][rng.below(4)] + job.dedication
    if plain_endings(characters(job.dedication)).has(true) { continue }
    proposals = proposals_for(job)
    expect proposals_for(raised(job)) == proposals
    checked += proposals.size
  }

  expect checked > 100
}
