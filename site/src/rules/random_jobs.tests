// Each kind of random job that the tests draw. approval.tests pins the codes of some, so a change
// to how those are drawn changes its digest.
import random { Rng }
import ./back { Area, Back, Ends, Shape }
import ./geometry { Point }
import ./guide { Arc, Course, Guide }
import ./helpers { proposals_for, raised, solid }
import ./job { Job, Style }
import ./outlines { outlines }
import ./proof { Limits }
import ./proposals { choose }
import ./vector { Vector }
import ./words
import ./holds

// A number from `least` to `most`. It's often one of those two, and otherwise tends to be small.
fn setting(edit rng: Rng, least: Int, most: Int) -> Int {
  match rng.below(12) {
    0 => least
    1 => most
    else => least + rng.below(1 + rng.below(most - least + 1))
  }
}

fn one_of(edit rng: Rng, choices: [Text]) -> Text { choices[rng.below(choices.size)] }

fn place_within(edit rng: Rng, radius: Int) -> Point {
  Vector.toward(F64(rng.below(360)), F64(rng.below(radius + 1))).rounded()
}

fn place_in_square(edit rng: Rng, side: Int) -> Point {
  Point { x: rng.below(side) - side / 2, y: rng.below(side) - side / 2 }
}

fn any_area(edit rng: Rng, id: Int, radius: Int) -> Area {
  Area {
    id,
    kind: :marking,
    centre: place_within(edit rng, radius),
    width: setting(edit rng, 500, radius / 2),
    shape: Shape.all[rng.below(3)],
    length: setting(edit rng, 500, 2 * radius),
    tilt: rng.below(181) - 90,
    ends: Ends.all[id % 2],
  }
}

fn any_guide(edit rng: Rng, id: Int, radius: Int) -> Guide {
  bearing = if rng.below(3) == 0 { 180 * rng.below(2) } else { rng.below(360) }
  course: Course = if rng.below(3) == 0 {
    :straight(place_within(edit rng, radius))
  } else {
    :arc(Arc { radius: 3000 + rng.below(radius - 3000), bearing })
  }

  Guide { id, course, length: 3000 + rng.below(3 * radius) }
}

// Most of these are arcs, and most of those are so long that they're cut off at one end or both.
pub fn any_guide_to_stretch(edit rng: Rng) -> Guide {
  course: Course = if rng.below(5) == 0 {
    :straight(place_in_square(edit rng, 20_000))
  } else {
    :arc(Arc { radius: 3000 + rng.below(27_001), bearing: rng.below(360) })
  }

  Guide { id: 1, course, length: 3000 + 10 * rng.below(9201) }
}

pub const odd_characters: List<Text> = ["É", "å", "ç", "Ą", "í", "ű", "T", "A", "f", "\u{a0}", "愛"]

fn any_word(edit rng: Rng) -> Text {
  var word = ""
  for _ in 0..=rng.below(5) {
    if rng.below(4) == 0 {
      word.add(one_of(edit rng, odd_characters))
    } else {
      word.add(outlines[rng.below(outlines.size)].0)
    }
  }

  word
}

const endings: List<Text> = [" ", " ", " ", " ", " ", "  ", "\n", " \n\n"]

// A job with any back, any limits and any of the alphabet's characters. About half of them fit.
pub fn any_job(edit rng: Rng, most_words: Int = 6, most_guides: Int = 8) -> Job {
  back = Back {
    diameter: 75_000 - setting(edit rng, 15_000, 60_000),
    rim: setting(edit rng, 0, 5000),
  }

  limits = Limits {
    least_height: if rng.below(8) == 0 {
      setting(edit rng, 300, 6000)
    } else {
      setting(edit rng, 300, 1500)
    },
    clearance: setting(edit rng, 0, 2000),
    cut_width: setting(edit rng, 50, 500),
  }

  var job = Job { back, limits, tallest: 6300 - setting(edit rng, 300, 6000) }
  for _ in 0..=rng.below(most_words) {
    job.dedication.add(any_word(edit rng) + one_of(edit rng, endings))
  }

  radius = back.diameter / 2
  for id in 0..rng.below(6) { job.back.areas.push(any_area(edit rng, id, radius)) }
  for id in 0..=rng.below(most_guides) { job.guides.push(any_guide(edit rng, id, radius)) }
  job
}

const awkward_words: List<Text> = [
  "I", "Åsa", "jpg,", "WWW", "&", "Ève\n", "1985", "…", "forever ", "ÇĄ", "愛", "(Q)", "—", "my",
]

// Long guides among small markings, on a large back. Letters may be very tall, so they grow until
// something stops them.
pub fn any_tall_job(edit rng: Rng) -> Job {
  limits = Limits {
    least_height: 300 + rng.below(900),
    clearance: rng.below(600),
    cut_width: 50 + rng.below(200),
  }

  var job = Job { back: Back { diameter: 40_000 }, limits, tallest: 6000 }
  for _ in 0..=rng.below(7) { job.dedication.add("{one_of(edit rng, awkward_words)} ") }
  for id in 0..rng.below(8) {
    (width, length) = (500 + rng.below(4000), 500 + rng.below(15_000))
    (shape, tilt) = (Shape.all[rng.below(3)], rng.below(181) - 90)
    (centre, ends) = (place_in_square(edit rng, 30_000), Ends.all[id % 2])
    job.back.areas.push(Area { id, kind: :marking, centre, width, shape, length, tilt, ends })
  }

  for id in 0..=rng.below(4) {
    var course = Course.arc(Arc { radius: 3000 + rng.below(15_000), bearing: rng.below(360) })
    if rng.below(3) == 0 { course = :straight(place_in_square(edit rng, 30_000)) }
    job.guides.push(Guide { id, course, length: 10_000 + rng.below(50_000) })
  }

  job
}

const short_words: List<Text> = [
  "Dear", "Mary", "my", "Dad", "50", "love,", "Ann", "&", "2027", "you", "J.", "-",
]

// A few short words, and short guides that are scattered over a bare back. Their lines often lie
// side by side.
pub fn any_scattered_job(edit rng: Rng) -> Job {
  var job = Job { back: Back { diameter: 38_000 }, tallest: 1500 + 100 * rng.below(30) }
  for _ in 0..2 + rng.below(4) {
    job.dedication.add(one_of(edit rng, short_words))
    job.dedication.add(if rng.below(5) == 0 { "\n" } else { " " })
  }

  for id in 0..2 + rng.below(3) {
    bearing = (180 * (rng.below(4) / 3) + rng.below(151) - 75).floor_mod(360)
    course: Course = if rng.below(3) == 0 {
      :straight(Point { x: rng.below(20_000) - 10_000, y: rng.below(8000) })
    } else {
      :arc(Arc { radius: 7000 + rng.below(9000), bearing })
    }

    job.guides.push(Guide { id, course, length: 6000 + rng.below(10_000) })
  }

  job
}

// These are ordinals, and things that only look like them.
const ordinals: List<Text> = [
  "1st",
  "2nd",
  "3rd",
  "4th",
  "50th,",
  "(21st)",
  "1st-2nd",
  "7th\u{a0}É",
  "3rd.",
  "4ths",
  "5TH",
  "th",
]

// Any job, with one of those in place of some of its words.
pub fn any_job_with_ordinals(edit rng: Rng) -> Job {
  var job = any_job(edit rng), dedication = ""
  for i, word in words.split(job.dedication) {
    is_kept = i > 0 and rng.below(2) == 0
    dedication.add(if is_kept { word.text() } else { one_of(edit rng, ordinals) })
    dedication.add(word.ending)
  }

  Job { ..job, dedication }
}

// Any job, or else one whose ordinals are raised.
pub fn any_job_of(edit rng: Rng, is_raised: Bool) -> Job {
  if is_raised { raised(any_job_with_ordinals(edit rng)) } else { any_job(edit rng) }
}

// Raise ordinals costs one of these a style far more often than it does a job with any back.
pub fn any_birthday(edit rng: Rng) -> Job {
  var job = raised(solid("Happy 21st Birthday\nwith all our love\nMum and Dad"))
  if rng.below(4) == 0 { return job }
  job.dedication = ["Dad 21st", "Happy 50th, Dad", "1st June"][rng.below(3)]
  job.limits.least_height = [1000, 1400, 2000, 3000][rng.below(4)]
  job.tallest = 2000 + 200 * rng.below(21)
  job
}

// Any job that has words, with some holds.
pub fn any_held_job(edit rng: Rng, is_raised: Bool = false) -> Job {
  var job = any_job_of(edit rng, is_raised)
  while job.dedication.is_blank() { job = any_job_of(edit rng, is_raised) }
  with_any_holds(edit rng, job)
}

// Most of these holds are lines that were proposed for the job, so that many can be kept.
pub fn with_any_holds(edit rng: Rng, take job: Job) -> Job {
  if job.dedication.is_blank() { return job }
  runs = choose(proposals_for(job), Style.all[rng.below(3)])?.proof.runs else []
  word_count = words.split(job.dedication).size
  while job.holds.is_empty() or rng.below(2) == 0 {
    (guide, from) = (job.guides[rng.below(job.guides.size)].id, rng.below(word_count))
    if rng.below(5) == 0 {
      _ = holds.hold(edit job, guide, from, from + 1 + rng.below(2))
    } else {
      holds.hold_words_on(edit job, guide, runs)
    }

    if rng.below(3) == 0 {
      holds.set_size(edit job, guide, 50 * setting(edit rng, 6, 120))
    }
  }

  job
}
