import ./helpers { held, proof_for, solid }
import ./parts
import ./templates { sample }
import ./units { in_mm }

test "words are held by their place, and the holds stay in the dedication's order" {
  job = held(held(solid("EVER AND EVER"), 4, 2, 3), 2, 0, 1)
  expect job.holds == [Hold { guide: 2, from: 0, to: 1 }, Hold { guide: 4, from: 2, to: 3 }]
}

test "a hold needs a guide and some words, which are on one line and not held elsewhere" {
  before = held(solid("A B\nC D E"), 4, 3, 4)
  var job = copy before
  (guide, from, to) = each((9, 0, 1), (1, 1, 1), (1, 4, 6), (1, 1, 3), (1, 3, 4), (1, 2, 5))
  expect not hold(edit job, guide, from, to) and job == before
  expect hold(edit job, 1, 0, 2) and hold(edit job, 2, 2, 3) and hold(edit job, 3, 4, 5)
}

test "a height stays when other words are chosen, and goes when they're released" {
  var job = held(held(solid("A B C"), 2, 0, 2, size: 3500), 2, 1, 3)
  expect job.holds == [Hold { guide: 2, from: 1, to: 3, size: 3500 }]
  release(edit job, 2)
  expect held(job, 2, 1, 3).holds == [Hold { guide: 2, from: 1, to: 3 }]
}

test "clearing a height keeps the hold" {
  var job = held(solid("A B C"), 2, 0, 2, size: 3500)
  set_size(edit job, 2, none)
  expect job.holds == [Hold { guide: 2, from: 0, to: 2 }]
}

test "removing a guide releases its words, and removing an area releases none" {
  var job = held(held(solid("A B"), 2, 0, 1), 4, 1, 2)
  parts.remove(edit job, :guide(4))
  parts.remove(edit job, :area(2))
  expect job.holds == [Hold { guide: 2, from: 0, to: 1 }]
}

test "the order of holding has just the held guides, with the latest last" {
  var job = held(held(held(solid("A B C D"), 3, 2, 3), 1, 0, 1), 2, 1, 2)
  expect job.hold_order == [3, 1, 2] and held(job, 3, 2, 3).hold_order == [3, 1, 2]
  expect held(job, 3, 2, 4).hold_order == [1, 2, 3]
  release(edit job, 1)
  expect job.hold_order == [3, 2]
  release_all(edit job)
  expect job == solid("A B C D")
}

test "a saved job keeps the order of its holds, less any guides that hold nothing" {
  job = held(held(solid("A B C"), 3, 2, 3), 1, 0, 1, size: 1500)
  expect with_possible_holds(Job { ..job, hold_order: each([3, 1], [2, 3, 9, 1]) }) == job
  unordered = Job { ..job, hold_order: [] }
  expect with_possible_holds(unordered) == unordered
}

test "a guide's present line is found, across its steps and whatever its blanks" {
  runs = proof_for(sample()).runs
  expect line_on(1, runs) == some((0, 6)) and line_on(2, runs) == some((6, 10))
  expect line_on(3, runs) == some((10, 14)) and line_on(4, runs) is none

  // A tab is a word, and a space that can't break is part of one.
  odd = proof_for(solid(" A  B\u{a0}C \n\n\t\nD\nE")).runs
  expect line_on(1, odd) == some((0, 2)) and line_on(3, odd) == some((3, 4))
}

test "the check passes only a layout that has the held words on their guide, at their height" {
  job = held(solid("EVER EVER EVER EVER"), 3, 1, 3, size: 1500)
  (runs, all_words) = (proof_for(job).runs, words.split(job.dedication))
  kept = job.holds[0]
  expect kept.is_kept_by(runs, all_words)
    and Hold { ..kept, size: none }.is_kept_by(runs, all_words)
  for bent in [
    Hold { ..kept, size: 1550 },
    Hold { ..kept, guide: 4 },
    Hold { ..kept, guide: 9 },
    Hold { ..kept, from: 2 },
    Hold { ..kept, to: 2 },
    Hold { ..kept, to: 4 },
    Hold { ..kept, from: 0, to: 2 },
  ] {
    expect not bent.is_kept_by(runs, all_words)
  }
}

test "a height is read just if it's from 0.30 to 6.00, in steps of 0.05" {
  for size in 0..=7000 {
    is_allowed = 300 <= size <= 6000 and size % 50 == 0
    expect read_size(in_mm(F64(size), places: 3)) == if is_allowed { some(size) } else { none }
  }

  expect read_size(" 3,5 ") == 3500 and read_size("2") == 2000 and read_size(".3") == 300
  for entry in ["3.5001", "-1", "3.5.0", "tall", "NaN", "inf", "1e300"] {
    expect read_size(entry) is none
  }
}
