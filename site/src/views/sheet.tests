import test_tabs { BrowserTab, css, open_tab }
import ../helpers { approve_as, enter, open_job }

with test_tabs

// The solid back, with "HI" in 2 mm capitals on each of its four guides. An H is then 1.88 mm wide
// with its stems 0.26 inside that, and an I is 0.52 wide.
fn open_hi() -> BrowserTab {
  tab = open_job("HI\nHI\nHI\nHI")
  enter(tab, "Tallest capitals", "2")
  tab
}

fn row(tab: BrowserTab, table: Str, number: Int) -> Text {
  columns = tab.count(css("#{table} th"))
  cells = tab.texts(css("#{table} td")).filter(cell => not cell.is_empty())
  cells[(number - 1) * columns..number * columns].join(" | ")
}

test "a straight run is measured" {
  tab = open_hi()
  tab.click("Engraver’s sheet")

  // Its baseline is 1 mm under its guide, and 3.7 mm above the serial number, less half a cut.
  expect row(tab, "runs", 3)
    == "C | HI | Straight | y -2.40 | x -0.94 | x 0.94 | 2.00 | – | Serial number, 3.62"
  expect row(tab, "letters", 5) == "C1 | H | -0.26 | -2.40 | 0.0 | 2.00"
  expect row(tab, "letters", 6) == "C2 | I | 0.94 | -2.40 | 0.0 | 2.00"
}

test "an upper arc's baseline is inside its guide, and a lower arc's is outside" {
  tab = open_hi()
  tab.click("Engraver’s sheet")

  // The guides' radius is 13 mm. At 12 mm, 0.94 mm is 4.5°, and the rim is at 16 mm.
  expect row(tab, "runs", 1)
    == "A | HI | Upper arc | R 12.00 | 355.5° | 4.5° | 2.00 | – | Rim, 1.91"
  expect row(tab, "runs", 4)
    == "D | HI | Lower arc | R 14.00 | 184.5° | 175.5° | 2.00 | – | Rim, 1.91"
  expect row(tab, "letters", 2) == "A2 | I | 0.94 | 11.96 | 4.5 | 2.00"
  expect row(tab, "letters", 8) == "D2 | I | 1.10 | -13.96 | -4.5 | 2.00"
}

test "the back, its areas and the limits are listed" {
  tab = open_hi()
  tab.type("Dedication", "Ann")
  tab.click("Engraver’s sheet")
  expect tab.texts(css(".sheet dd"))
    == ["34.00 mm", "1.00 mm", "Steel", "1.00 mm", "0.30 mm", "0.15 mm"]
  expect row(tab, "areas", 1)
    == "Serial number | Straight bar | Square | 0.00 | -7.00 | 10.00 × 1.80, turned 0°"
  expect row(tab, "areas", 3) == "Screw 2 | Round | – | 9.62 | -9.62 | Ø 2.00"
  expect row(tab, "runs", 1).contains("| 2.00 | 1.40 |")
}

test "the sheet says not to cut, and offers no files, until the proof is approved" {
  tab = open_hi()
  tab.click("Engraver’s sheet")
  expect tab.has_text(css(".standing"), "Do not cut")
  expect tab.is_disabled("Cutting path (SVG)") and tab.is_disabled("Letters (CSV)")
  approve_as(tab, "Tom")
  code = tab.texts(css(".facts"))[0].cut_text("Proof ").1 else ""
  tab.click("Engraver’s sheet")
  expect tab.has_text(css(".standing"), "Approved by Tom") and tab.is_visible("Proof {code}")
  tab.click("Layout")
  tab.type("Dedication", "HI")
  tab.click("Engraver’s sheet")
  expect tab.has_text(css(".standing"), "Do not cut") and tab.is_disabled("Cutting path (SVG)")
}

test "the files have the approved strokes at full size" {
  tab = open_hi()
  approve_as(tab, "Tom")
  tab.click("Engraver’s sheet")
  tab.click("Cutting path (SVG)")
  tab.click("Letters (CSV)")
  [picture, letters] = tab.downloads().map(file => file.text()) else panic("two files")
  expect picture.contains(`width="34.00mm" height="34.00mm" viewBox="-17000 -17000 34000 34000"`)

  // This is the third line's I, from its foot to its head, with y going down.
  expect picture.contains("M941 2402L941 399") and picture.bytes.count(c => c == 'M') == 16
  expect letters.lines().size == 9 and letters.lines()[6] == "C2,I,0.94,-2.40,0.0,2.00"
}

test "every picture and the cutting file draw the cut at its own width" {
  tab = open_hi()
  enter(tab, "Width of cut", "0.12")
  for picture in ["#stage .guide[data-number='1']", ".proposal[aria-label=Even]"] {
    expect stroke_width(tab, picture) == "120"
  }

  approve_as(tab, "Tom")
  for picture in ["figure", ".coin", ".enlargement"] { expect stroke_width(tab, picture) == "120" }
  tab.click("Engraver’s sheet")
  expect stroke_width(tab, ".drafting") == "120"
  tab.click("Cutting path (SVG)")
  expect tab.downloads()[0].text().contains(`stroke-width="120"`)
}

fn stroke_width(tab: BrowserTab, picture: Str) -> Text? {
  tab.attribute(css("{picture} :nth-child(1 of .engraving)"), "stroke-width")
}

test "each setting reaches the sheet" {
  tab = open_hi()
  settings = [
    ("Diameter", "36"), ("Rim", "0.8"), ("Minimum height", "0.9"), ("Clearance", "0.4"),
    ("Width of cut", "0.2"),
  ]
  for (field, entry) in settings { enter(tab, field, entry) }
  tab.type("Metal", "Yellow gold")
  tab.click("Engraver’s sheet")
  expect tab.texts(css(".sheet dd"))
    == ["36.00 mm", "0.80 mm", "Yellow gold", "0.90 mm", "0.40 mm", "0.20 mm"]
}

test "each measurement of an area or a guide reaches the sheet" {
  tab = open_hi()
  tab.click("Serial number")
  for (field, entry) in [
    ("Right of centre", "1"), ("Above centre", "-8"), ("Width", "1.5"), ("Length", "7"),
    ("Tilt", "-10"),
  ] {
    enter(tab, field, entry)
  }

  tab.click("Add marking")
  tab.type("Shape", "Curved bar")
  enter(tab, "Above centre", "8")
  tab.click("Guide 3")
  for (field, entry) in [("Right of centre", "2"), ("Above centre", "-2"), ("Length", "9")] {
    enter(tab, field, entry)
  }

  expect tab.texts(css(".guide-row .lengths"))[2] == "9.0 mm free"
  tab.click("Guide 1")
  enter(tab, "Radius", "12.5")
  tab.click("Engraver’s sheet")
  expect row(tab, "areas", 1)
    == "Serial number | Straight bar | Square | 1.00 | -8.00 | 7.00 × 1.50, turned -10°"
  expect row(tab, "areas", 6).starts_with("Marking | Curved bar | Square")
  expect row(tab, "runs", 1).contains("R 11.50")
  expect row(tab, "runs", 3).contains("y -3.00 | x 1.06 | x 2.94")
}

// A bare back of 36 mm, with a serial number that's 8 by 4 mm at its centre.
fn open_plate(ends: Str) -> BrowserTab {
  tab = open_job("", back: "Bare back")
  enter(tab, "Diameter", "36")
  tab.click("Guide 1")
  for (field, entry) in [("Above centre", "3"), ("Length", "32")] { enter(tab, field, entry) }
  tab.click("Add serial number")
  tab.type("Shape", "Straight bar")
  tab.type("Ends", ends)
  for (field, entry) in [("Above centre", "0"), ("Length", "8"), ("Width", "4")] {
    enter(tab, field, entry)
  }

  tab.type("Dedication", "LOVE ALWAYS")
  tab
}

test "the sheet names a bar's ends, and measures its gaps to that shape" {
  // Beside the square end, the A's foot is at x = 4.74, and half a cut comes off the 0.74.
  (ends, figures) =
    each(("Round", "2.20 | – | Serial number, 0.60"), ("Square", "2.05 | – | Serial number, 0.66"))
  tab = open_plate(ends)
  tab.click("Engraver’s sheet")
  expect row(tab, "areas", 1)
    == "Serial number | Straight bar | {ends} | 0.00 | 0.00 | 8.00 × 4.00, turned 0°"
  expect row(tab, "runs", 2).starts_with("B | ALWAYS") and row(tab, "runs", 2).ends_with(figures)
}

test "a square bar may be shorter than it's wide, and a round-ended one is then a disc" {
  (ends, size) = each(("Square", "3.00 × 4.00"), ("Round", "4.00 × 4.00"))
  tab = open_plate(ends)
  enter(tab, "Length", "3")
  tab.click("Engraver’s sheet")
  expect row(tab, "areas", 1).contains(size)
}

test "every picture draws a square bar as its rectangle" {
  rectangle: Text = "M-4000 -2000L4000 -2000L4000 2000L-4000 2000Z"
  tab = open_plate("Square")
  expect tab.attribute(css(".area-grip.square"), "d") == rectangle
  expect tab.attribute(css(".area-grip.square"), "stroke-width") == "600"
  for (screen, picture) in [
    ("Layout", "#stage"), ("Layout", ".proposal[aria-label=Even]"), ("Customer’s proof", "figure"),
    ("Customer’s proof", ".coin"), ("Customer’s proof", ".enlargement"),
    ("Engraver’s sheet", ".drafting"),
  ] {
    tab.click(screen)
    expect tab.attribute(css("{picture} .square .border"), "d") == rectangle
  }
}

test "the drawing has each baseline under its letters" {
  tab = open_hi()
  tab.type("Dedication", "HI")
  for _ in 0..2 {
    tab.click("Guide 1")
    tab.click("Remove Guide 1")
  }

  tab.click("Guide 2")
  tab.click("Remove Guide 2")
  tab.click("Engraver’s sheet")
  expect tab.attribute(css(".baseline"), "d") == "M-941 2402L941 2402"
}

test "no figure of a run is cut off on a tablet" {
  tab = open_hi()
  tab.resize(1024, 768)
  tab.click("Engraver’s sheet")
  expect tab.bounding_boxes(css("#runs th")).all(box => box.x + box.width <= 1024.0)
}

test "the sheet says which letters are raised, by their places in the list" {
  tab = open_hi()
  tab.type("Dedication", "50th\nthe 3rd")
  enter(tab, "Tallest capitals", "2.4")
  tab.click("Engraver’s sheet")
  expect tab.count(css(".raised")) == 0
  tab.click("Layout")
  tab.click("Raise ordinals")
  tab.click("Discreet")
  tab.click("Engraver’s sheet")
  expect tab.texts(css(".raised b")) == ["Raised letters: t (A3), h (A4), r (B5), d (B6)."]
  expect row(tab, "letters", 9).starts_with("B5 | r |") and row(tab, "letters", 9).ends_with("1.43")
}

test "Nearest counts the rim and the marked areas, though another line is closer" {
  tab = open_job("Congratulations\nSophie\nWith love", back: "Small back")
  tab.click("Engraver’s sheet")
  expect row(tab, "runs", 2).starts_with("B | Sophie |")
  expect row(tab, "runs", 2).ends_with("| Serial number, 6.78")
}
