import ./back { Area, Back }
import ./geometry { Point }
import ./guide { Arc, Course, Guide }
import ./proof { Limits }
import ./room { survey }
import ./words { split }

const plain = Back { diameter: 32_000 }
const level = Course.straight(Point { x: 0, y: 0 })

fn with_screw(x: Int) -> Back {
  Back { ..plain, areas: [Area { id: 1, kind: :screw, centre: Point { x, y: 0 }, width: 2000 }] }
}

fn set(text: Str, course: Course, back: Back = plain) -> List<Run> {
  on_guide = survey(back, [Guide { id: 1, course, length: 28_000 }], Limits {})[0]
  fit(split(text), 1997, on_guide)?.runs(split(text), on_guide) else []
}

fn texts(runs: [Run]) -> List<Text> { runs.map(run => run.text()) }

test "a line is centred on its guide, both ways" {
  // At this size, an H takes 1880 and an I takes 520.
  feet = set("HI", :straight(Point { x: 500, y: 3000 }))[0].letters.map(letter => letter.foot)
  expect feet == [Point { x: 240, y: 2000 }, Point { x: 1440, y: 2000 }]
}

test "a line moves aside for a screw rather than stepping over it" {
  runs = set("A B", level, back: with_screw(500))
  expect texts(runs) == ["A B"] and runs[0].letters[2].foot.x < -1500
}

test "a long line steps over a screw between two words" {
  runs = set("WITH ALL LOVE", level, back: with_screw(2500))
  expect texts(runs) == ["WITH ALL", "LOVE"] and runs[0].ending == " "
}

// The distance between the last foot of one word and the first of the next, on a guide that's
// interrupted for just 0.2 mm by a marking below it.
fn step_over_a_graze(length: Int) -> Int? {
  marking = Area { id: 1, kind: :marking, centre: Point { x: 0, y: -1690 }, width: 500 }
  back = Back { ..plain, areas: [marking] }
  on_guide = survey(back, [Guide { id: 1, course: level, length }], Limits {})[0]
  runs = (try fit(split("HH HH"), 1997, on_guide)).runs(split("HH HH"), on_guide)
  runs[1].letters[0].foot.x - runs[0].letters[1].foot.x
}

test "a step is never narrower than the space that it stands for" {
  // An H takes 1880, and a space 800.
  for length in 7000..=12_000 by 200 {
    if step_over_a_graze(length) is some(step) { expect step >= 1880 + 800 }
  }

  expect step_over_a_graze(9000) is not none
}

test "a word may start right after a graze, if nothing comes before it" {
  // Five H's take 9.4 of the 9.9 mm on the right, and the left is too short for them.
  marking = Area { id: 1, kind: :marking, centre: Point { x: 4000, y: -1690 }, width: 500 }
  guide = Guide { id: 1, course: :straight(Point { x: 8000, y: 0 }), length: 12_000 }
  on_guide = survey(Back { ..plain, areas: [marking] }, [guide], Limits {})[0]
  expect try_out(split("HHHHH"), 1997, on_guide) is not none
  expect fit(split("HHHHH"), 1997, on_guide) is not none
}

test "a word is never split" {
  expect texts(set("GRANDMOTHER", level)) == ["GRANDMOTHER"]
  expect set("GRANDMOTHER", level, back: with_screw(0)) == []
}

test "on a lower arc, the first letter is on the left and leans toward the middle" {
  [first, last] = set("HH", :arc(Arc { radius: 10_000, bearing: 180 }))[0].letters else panic("two")
  expect first.foot.x < 0 and first.foot.y < -10_900 and first.turn().is_near(5.98, 0.01)
  expect last.foot.x == -first.foot.x and last.turn() == -first.turn()
}

test "letters are spread just as far as a wide cut needs" {
  // A T is 1.68 mm wide at this size, with 0.28 mm between two bars. A cut needs 0.05 mm to spare.
  (cut_width, step) = each((150, 1680), (230, 1680), (330, 1780), (500, 1950))
  on_guide =
    survey(plain, [Guide { id: 1, course: level, length: 28_000 }], Limits { cut_width })[0]
  runs = fit(split("TT"), 1997, on_guide)?.runs(split("TT"), on_guide) else []
  expect runs[0].letters.map(letter => letter.foot.x) == [-step / 2, step / 2]
}

test "the quick trial agrees with the full fit" (lengths: List<u8>, x: i16, extra: u8) {
  all_words = split(lengths.map(it => "m".repeat(it % 5 + 1)).join(" ") + " I")
  on_guide =
    survey(with_screw(x / 3), [Guide { id: 1, course: level, length: 28_000 }], Limits {})[0]
  size = 300 + 10 * Int(extra)
  expect (try_out(all_words, size, on_guide) is none) == (fit(all_words, size, on_guide) is none)
}
