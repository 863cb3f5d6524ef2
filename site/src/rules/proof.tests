import ./alphabet { characters }
import ./back { Area }
import ./geometry { Point }
import ./guide { Arc }
import ./helpers { straight, with_screw }
import ./vector { Vector }

const level = straight(1, 0, 0, 9000)
const plain = Back { diameter: 30_000 }

// Sets text along y = 0, with the first letter's foot at x = 0.
fn run(text: Str, ending: Str = "", size: Int = 1500, step: F64 = 1500.0, turn: F64 = 0.0) -> Run {
  var letters = List<Letter>()
  for i, character in characters(text) {
    letters.push(Letter(character, size, Vector { x: F64(i) * step, y: 0.0 }, Vector.toward(turn)))
  }

  Run { guide: level, size, letters, ending }
}

// Sets text on a guide of its own, with the first letter's foot at this place.
fn line_at(x: Int, y: Int, text: Str, ending: Str = "") -> Run {
  var letters = List<Letter>()
  for i, character in characters(text) {
    foot = Vector { x: F64(x + 1500 * i), y: F64(y) }
    letters.push(Letter(character, 1497, foot, Vector.toward(0.0)))
  }

  guide = Guide { ..level, id: 100_000 * y + x, course: :straight(Point { x, y }) }
  Run { guide, size: 1497, letters, ending }
}

fn flaw(dedication: Str, runs: List<Run>, back: Back = plain) -> Flaw? {
  _ = Proof.check(dedication, back, Limits {}, runs) catch found { return found }
  none
}

test "a sound layout passes" {
  expect flaw(" Ann &\nBo. ", [line_at(0, 3000, "Ann &", ending: "\n"), run("Bo.")]) is none
}

test "a character that's dropped, changed, moved or hidden in a gap is caught" {
  expect flaw("Anne", [run("Ann")]) == Flaw.wrong_text
  expect flaw("Zoë", [run("Zoe")]) == Flaw.wrong_text
  expect flaw("A B", [run("B", ending: " "), run("A")]) == Flaw.wrong_text
  expect flaw("A & B", [run("A", ending: " & "), run("B")]) == Flaw.wrong_text
}

test "a blank that the alphabet lacks, or that mustn't break, can't be hidden in a gap" {
  blank = each("\t", "\u{a0}", "\u{2003}")
  expect flaw("A{blank}B", [line_at(0, 3000, "A", ending: blank), run("B")]) == Flaw.wrong_text
}

test "a split word is caught, and so is a line break that isn't kept" {
  expect flaw("Anne", [line_at(0, 3000, "An"), run("ne")]) == Flaw.wrong_break
  expect flaw("A\nB", [run("A\nB")]) == Flaw.wrong_break
  further_on = Run { ..line_at(5000, 0, "B"), guide: level }
  expect flaw("A\nB", [run("A", ending: "\n"), further_on]) == Flaw.wrong_break
  expect flaw("A B", [run("A", ending: " "), further_on]) is none
  elsewhere = line_at(0, -3000, "C", ending: " ")
  expect flaw("A C B", [run("A", ending: " "), elsewhere, further_on]) == Flaw.wrong_break
}

test "the minimum is for small letters too, but not for punctuation" {
  expect flaw("AB.", [run("AB.", size: 1000)]) is none
  expect flaw("A7", [run("A7", size: 990)]) == Flaw.too_small
  expect flaw("An", [run("An", size: 1400)]) == Flaw.too_small
}

test "the clearance is kept from the edge of the cut to the edge of the screw" {
  // That's 75 for half the cut, 300 of clearance and 1000 for half the screw.
  expect flaw("I", [run("I")], back: with_screw(plain, 1376, 700)) is none
  expect flaw("I", [run("I")], back: with_screw(plain, 1375, 700)) == Flaw.too_close
}

fn with_plate_at(x: Int, y: Int) -> Back {
  plate = Area { id: 1, kind: :serial, centre: Point { x, y }, width: 6000, length: 8000 }
  Back { ..plain, areas: [Area { ..plate, shape: :straight, ends: :square }] }
}

test "the clearance is kept from a square corner, and nothing passes by lying wholly inside" {
  // The corner is 0.3 mm left of the I's foot and 0.23 below it, which makes 0.378.
  expect flaw("I", [run("I")], back: with_plate_at(-4300, -3230)) is none
  expect flaw("I", [run("I")], back: with_plate_at(-4300, -3225)) == Flaw.too_close
  expect flaw("I", [run("I")], back: with_plate_at(0, 700)) == Flaw.too_close
}

test "the rim is protected" {
  expect flaw("II", [run("II", step: 13_500.0)]) is none
  expect flaw("II", [run("II", step: 13_600.0)]) == Flaw.too_close
}

test "text that's upside down or backward is caught" {
  expect flaw("AB", [run("AB", turn: 180.0)]) == Flaw.upside_down
  expect flaw("AB", [run("AB", step: -1500.0)]) == Flaw.upside_down
}

test "lines that are cut over each other are caught" {
  expect flaw("AB\nCD", [line_at(0, 200, "AB", ending: "\n"), run("CD")]) == Flaw.run_together
  expect flaw("A B", [run("A", ending: " "), run("B")]) == Flaw.run_together
}

test "two lines keep the clearance between the edges of their cuts" {
  // That's 1500 for the lower I, 150 for two halves of a cut and 300 of clearance.
  expect flaw("I I", [line_at(0, 1951, "I", ending: " "), line_at(0, 0, "I")]) is none
  expect flaw("I I", [line_at(0, 1950, "I", ending: " "), line_at(0, 0, "I")]) == Flaw.run_together
}

test "letters keep a ridge of metal between their cuts" {
  // That's 150 for two halves of a cut, and 40 for the ridge.
  expect flaw("II", [run("II", step: 191.0)]) is none
  expect flaw("II", [run("II", step: 190.0)]) == Flaw.run_together
  expect flaw("I I", [run("I I", step: 95.0)]) == Flaw.run_together
}

test "words that are too near to be told apart are caught, across a space or a step" {
  // That's 150 for two halves of a cut, and 500 for a third of the capitals.
  text = each("I I", "I\u{a0}I")
  expect flaw(text, [run(text, step: 325.5)]) is none
  expect flaw(text, [run(text, step: 325.0)]) == Flaw.run_together
  for (x, found) in [(651, none), (650, some(Flaw.run_together))] {
    expect flaw("I I", [run("I", ending: " "), Run { ..line_at(x, 0, "I"), guide: level }]) == found
  }
}

test "the parts of a character keep a ridge of metal too, unless they're meant to join" {
  // The accent is 0.14 of the height above its E, and that has to come to more than 190.
  expect flaw("É", [run("É", size: 1370)]) is none
  expect flaw("É", [run("É", size: 1350)]) == Flaw.blotted
  expect flaw("«", [run("«", size: 1000)]) == Flaw.blotted
  expect flaw("ÇĄ", [run("ÇĄ", size: 1000)]) is none
}

test "capitals that are under five times the width of the cut are caught" {
  expect flaw("-", [run("-", size: 750)]) is none
  expect flaw("-", [run("-", size: 749)]) == Flaw.blotted
}

// What the check says of a 4 and a raised h, which stand on a line with capitals of this height.
fn flaw_when_raised(size: Int, limits: Limits, ending: Str = "h") -> Flaw? {
  var line = run("4", size: size)
  foot = Vector { x: F64(size), y: 0.0 }
  line.letters.push(Letter(ending, size, foot, Vector.toward(0.0), is_raised: true))
  _ = Proof.check("4{ending}", plain, limits, [line]) catch found { return found }
  none
}

test "a raised letter has to meet the minimum and the width of the cut at its own size" {
  expect flaw_when_raised(2150, Limits {}, ending: "r") is none
  expect flaw_when_raised(2100, Limits {}, ending: "r") == Flaw.too_small
  expect flaw_when_raised(2250, Limits { cut_width: 300 }) is none
  expect flaw_when_raised(2249, Limits { cut_width: 300 }) == Flaw.blotted
}

test "letters may reach over each other, if their cuts don't meet" {
  expect flaw("AV", [run("AV", step: 900.0)]) is none
  expect flaw("AV", [run("AV", step: 700.0)]) == Flaw.run_together
}

// What the check says of two lines, in the order given and then the other way round.
fn flaws_both_ways(first: Run, second: Run) -> (Flaw?, Flaw?) {
  (
    flaw("{first.text()} {second.text()}", [Run { ..first, ending: " " }, second]),
    flaw("{second.text()} {first.text()}", [Run { ..second, ending: " " }, first]),
  )
}

const only_this_way: (Flaw?, Flaw?) = (none, Flaw.out_of_order)

fn on_arc(radius: Int, bearing: Int, run: Run) -> Run {
  Run { ..run, guide: Guide { ..run.guide, course: :arc(Arc { radius, bearing }) } }
}

test "the higher of two lines comes first, but if it's on the right it has to be wholly higher" {
  expect flaws_both_ways(line_at(0, 3000, "AB"), line_at(0, 0, "CD")) == only_this_way
  expect flaws_both_ways(line_at(5000, 3000, "AB"), line_at(-5000, 0, "CD")) == only_this_way

  // These letters are 1.5 mm tall.
  expect flaws_both_ways(line_at(5000, 1501, "LE"), line_at(-5000, 0, "FT")) == only_this_way
  expect flaws_both_ways(line_at(-5000, 0, "LE"), line_at(5000, 1500, "FT")) == only_this_way
}

test "of two lines that reach past each other's ends, one that's over 1 mm higher comes first" {
  (left, right) = (line_at(-6000, 1001, "L"), line_at(6000, 1001, "E"))
  both_sides = Run { ..left, letters: left.letters + right.letters }
  expect flaws_both_ways(both_sides, line_at(0, 0, "FT")) == only_this_way
}

test "a line that's wholly above another comes first, however little it has in it" {
  // The stop is 0.06 mm tall, and its top is only 0.56 mm above the other line's.
  stop = on_arc(9000, 80, line_at(8000, 2000, "."))
  expect flaws_both_ways(stop, line_at(-5000, 0, "CD")) == only_this_way
}

test "of two lines that are level, the left one comes first" {
  expect flaws_both_ways(line_at(-5000, 0, "AB"), line_at(5000, 1000, "CD")) == only_this_way
  arc = on_arc(11_000, 45, line_at(7000, 7500, "CD"))
  expect flaws_both_ways(line_at(-5000, 7000, "AB"), arc) == only_this_way
}

test "level words on two arcs can come in either order only if they share an angle" {
  outer = on_arc(14_000, 60, line_at(10_500, 6000, "A"))
  expect flaws_both_ways(on_arc(11_000, 55, line_at(8000, 5200, "B")), outer) == (none, none)
  expect flaws_both_ways(on_arc(11_000, 55, line_at(8000, 6000, "B")), outer) == only_this_way
  expect flaws_both_ways(on_arc(11_000, 305, line_at(-8000, 6000, "B")), outer) == only_this_way
}

test "two guides on one circle are read along it, though it climbs" {
  side = on_arc(11_000, 300, line_at(-10_000, 5000, "AB"))
  expect flaws_both_ways(side, on_arc(11_000, 0, line_at(0, 10_500, "CD"))) == only_this_way
}

test "where a ring climbs from one row to another, neither order passes" {
  neither: (Flaw?, Flaw?) = (Flaw.out_of_order, Flaw.out_of_order)
  side = on_arc(11_000, 300, line_at(-10_000, 5000, "AB"))
  expect flaws_both_ways(side, on_arc(12_001, 0, line_at(0, 10_500, "CD"))) == neither
  bottom = on_arc(11_000, 180, line_at(0, -11_500, "AB"))
  expect flaws_both_ways(bottom, on_arc(13_000, 120, line_at(9000, -7000, "CD"))) == neither

  // Arcs in different halves make no ring.
  expect flaws_both_ways(on_arc(13_000, 60, line_at(9000, 6000, "CD")), bottom) == only_this_way
}

test "a line that passes over another comes first, though its ends go lower" {
  (left, top) = (line_at(-9000, 0, "A"), line_at(0, 9000, "B"))
  arch = on_arc(9000, 0, Run { ..left, letters: left.letters + top.letters })
  expect flaws_both_ways(arch, line_at(0, 5000, "C")) == only_this_way
}

test "a line doesn't step back to the left" {
  right = Run { ..line_at(5000, 0, "CD"), guide: level }
  expect flaws_both_ways(run("AB"), right) == only_this_way
}
