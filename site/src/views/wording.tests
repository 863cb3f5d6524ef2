import json
import random { Rng }
import test_tabs { BrowserTab, css, open_tab }
import ../helpers {
  approve_as, code, engraved, enter, heights, hold, job_without_raising, open_earlier_job, open_job,
}
import ../rules/candidates { Candidates }
import ../rules/helpers as jobs
import ../rules/job { Job, Style }
import ../rules/random_jobs { any_birthday, any_held_job, any_job_of, with_any_holds }
import ../rules/search { lay_out }
import ../rules/sizes { least_size }

with test_tabs

const box = "Raise ordinals"

// A solid back, with the whole dedication held on one guide at this height.
fn open_held(dedication: Str, guide: Str, height: Str) -> BrowserTab {
  tab = open_job(dedication)
  words = dedication.words().list()
  hold(tab, guide, "{words[0]} (1)", "{words[words.size - 1]} ({words.size})")
  enter(tab, "Height of capitals", height)
  tab
}

// The text of some cells in each row of the list of letters.
fn letters(tab: BrowserTab, columns: [Int]) -> List<Text> {
  tab.click("Engraver’s sheet")
  cells = columns.map(column => tab.texts(css("#letters td:nth-child({column})")))
  tab.click("Layout")
  List.filled_by(cells[0].size, row => cells.map(column => column[row]).join(" "))
}

// The letters that aren't listed at the height of the first.
fn smaller_letters(tab: BrowserTab) -> Text {
  rows = letters(tab, [6, 2]).map(row => row.words().list().map(cell => "{cell}"))
  rows.filter(row => row[0] != rows[0][0]).map(row => row[1]).join("")
}

test "the th of 50th is raised in the list of letters, after a reload too" {
  set_time_limit(120s)
  tab = open_held("50th", "Guide 2", "3.00")
  expect not tab.is_checked(box)
  expect letters(tab, [4, 6]) == List<Text>.filled(4, "1.70 3.00")
  tab.click(box)
  for _ in 0..2 {
    expect tab.is_checked(box) and tab.value("Dedication") == "50th" and engraved(tab) == ["50th"]
    expect letters(tab, [2, 3, 4, 6])
      == ["5 -2.56 1.70 3.00", "0 -0.16 1.70 3.00", "t 1.60 2.70 2.00", "h 2.93 2.70 2.00"]
    tab.reload()
  }
}

test "every picture and both files have the raised letters, and the plain text is as typed" {
  set_time_limit(120s)
  tab = open_held("50th", "Guide 2", "3.00")
  tab.click(box)
  strokes = tab.attribute(css("#stage .cuts"), "d") else ""
  expect tab.attribute(css(".proposal .cuts"), "d") == strokes
  approve_as(tab, "Tom")
  expect tab.texts(css("blockquote p")) == ["50th"]
  for picture in ["figure", ".coin", ".enlargement"] {
    expect tab.attribute(css("{picture} .cuts"), "d") == strokes
  }

  tab.click("Engraver’s sheet")
  expect tab.attribute(css(".drafting .cuts"), "d") == strokes
  expect tab.texts(css("#runs td")).join(" | ").contains("| 50th | Straight | y 1.70 |")
  expect tab.texts(css("#runs td:nth-child(7)")) == ["3.00"]
  tab.click("Cutting path (SVG)")
  tab.click("Letters (CSV)")
  [picture, list] = tab.downloads().map(file => file.text()) else panic("two files")
  expect picture.contains(" d=\"{strokes}\"")
  expect list.lines()[3..] == ["A3,t,1.60,2.70,0.0,2.00", "A4,h,2.93,2.70,0.0,2.00"]

  // The 0 is the second stroke, and the stem of the h is the fifth. In a picture, y goes down.
  tops = strokes.split('M').list()[1..].map(stroke => {
    stroke.split('L').list().filter_map(point => (point.cut(' ').1 else "").to_int()).min() else 0
  })

  expect (tops[1], tops[4]) == (-4702, -4702)
}

test "just the endings are raised, and a dedication that has none keeps its code" {
  set_time_limit(120s)
  (dedication, endings) = each(
    ("(21st), 2th", "stth"),
    ("22nd-23rd", "ndrd"),
    ("14TH 14 th", ""),
    ("4ths 1st2", ""),
    ("Beth 1er", ""),
  )
  tab = open_held(dedication, "Guide 2", "2.40")
  before = code(tab)
  tab.click(box)
  expect smaller_letters(tab) == endings and (code(tab) == before) == endings.is_empty()
}

test "the room that's saved counts towards what fits" {
  tab = open_held("Happy 50th, Dad", "Guide 3", "2.25")
  expect tab.count(css(".proposal")) == 0
  expect tab.has_text(css(".trouble"), "The most that fits is 2.15 mm.")
  tab.click(box)
  expect heights(tab) == ["2.25 mm"]
  enter(tab, "Height of capitals", "2.40")
  expect tab.has_text(css(".trouble"), "The most that fits is 2.25 mm.")
}

test "ticking the box voids an approval until it's undone, and a new job has it off" {
  set_time_limit(120s)
  tab = open_held("50th", "Guide 2", "3.00")
  approve_as(tab, "Tom")
  approved = code(tab)
  tab.click(box)
  expect code(tab) != approved and not tab.is_visible("Approved")
  tab.click("Undo")
  expect not tab.is_checked(box) and tab.is_visible("Approved") and code(tab) == approved
  tab.click("Redo")
  expect tab.is_checked(box) and not tab.is_visible("Approved")
  tab.type("Dedication", "50ths")
  expect tab.texts(css(".guide-row .words"))[1] == "50ths"
  expect tab.texts(css(".guide-row .held")) == ["Held at 3.00 mm"]
  expect letters(tab, [4, 6]) == List<Text>.filled(5, "1.70 3.00")
  tab.click("New job")
  tab.click("Keep the dedication")
  tab.click("Solid back")
  expect tab.value("Dedication") == "50ths" and not tab.is_checked(box)
}

test "the box works by keyboard, and is a step of its own to undo" {
  tab = open_job("1st")
  tab.press_in(box, "space")
  tab.type("Dedication", "1st!")
  tab.press_in(box, "ctrl+z")
  expect tab.value("Dedication") == "1st" and tab.is_checked(box)
  tab.press_in(box, "ctrl+z")
  expect tab.value("Dedication") == "1st" and not tab.is_checked(box)
}

test "the sample has no ordinal, so its proposals, its code and its approval stand" {
  set_time_limit(120s)
  tab = open_tab("/")
  approve_as(tab, "Tom")
  approved = code(tab)
  proposals = tab.texts(css(".proposal"))
  tab.click(box)
  expect tab.is_checked(box) and tab.is_visible("Approved")
  expect tab.texts(css(".proposal")) == proposals and code(tab) == approved
}

test "a job that was saved earlier opens with the box off, and keeps its code and approval" {
  tab = open_earlier_job(saved: job_without_raising)
  expect tab.value("Dedication") == "J.R.W.\nHappy 50th, Dad\n14th June 2027"
  expect not tab.is_checked(box) and tab.is_visible("Approved") and code(tab) == "8F9E-3A01"
}

test "an unused guide's free length is measured at a height that raised letters can have" {
  tab = open_job("50th")
  tab.click(box)
  expect tab.texts(css(".guide-row")).count(row => row.contains("2.15 mm capitals")) == 3
}

fn lost_styles(tab: BrowserTab) -> List<Text> { tab.texts(css(".lost-styles")) }

test "the styles that the box takes away are named, but not one that's the same as another" {
  tab = open_job("Happy 21st Birthday\nwith all our love\nMum and Dad")
  expect lost_styles(tab) == []
  tab.click(box)
  expect tab.texts(css(".proposal b")) == ["Bold"]
  expect lost_styles(tab) == ["Even and Discreet would fit without Raise ordinals."]
  tab.type("Dedication", "50th")
  expect tab.texts(css(".proposal b")) == ["Even", "Discreet"] and lost_styles(tab) == []
}

const fits_without = "Even, Bold and Discreet would fit without Raise ordinals."

test "the box is named when it's why a hold can't be kept" {
  tab = open_job("Happy 50th, Dad")
  hold(tab, "Guide 1", "Happy (1)", "50th, (2)")
  tab.click(box)
  tab.click(each("Layout", "Engraver’s sheet"))
  expect tab.texts(css(".trouble")) == [
    "“Happy 50th,” on Guide 1 fits that guide at no height that can be cut. Move or lengthen the guide. {fits_without}",
  ]
}

test "the box is named, and taller capitals aren't advised, when they'd have to be over 6 mm" {
  tab = open_job("21st")
  enter(tab, "Minimum height", "3")
  enter(tab, "Tallest capitals", "6")
  tab.click(box)
  expect tab.texts(css(".trouble")) == [
    "To keep every letter to the engraver’s 3.00 mm, capitals have to be 6.45 mm. No line can be over 6.00 mm. {fits_without}",
  ]
}

// This asks the search, so a style counts even if it's the same as another.
fn fits(style: Style, job: Job) -> Bool {
  (all_words, rooms) = (job.all_words(), jobs.rooms_for(job))
  lay_out(style, Candidates.of(all_words, rooms, job), job) is not none
}

test "on any job, held or not, just the styles that the box costs are named, with sound advice" {
  set_time_limit(360s)
  tab = open_tab("/")
  var rng = random.new(20), some_lost = 0, all_lost = 0, too_tall = 0
  for i in 0..150 {
    job = match i % 5 {
      0 => any_job_of(edit rng, true)
      1 => any_held_job(edit rng, is_raised: true)
      2 => any_birthday(edit rng)
      else => with_any_holds(edit rng, any_birthday(edit rng))
    }

    tab.store(:local, "job", json.encode(job))
    tab.reload()
    said = tab.texts(css(".lost-styles, .trouble")).join(" ")
    lowered = Job { ..job, raises_ordinals: false }
    lost = Style.all.filter(style => fits(style, lowered) and not fits(style, job))
    expect Style.all.filter(style => said.contains(style.label)) == lost
    expect said.contains(box) == not lost.is_empty()
    if not lost.is_empty() {
      if tab.count(css(".proposal")) > 0 { some_lost += 1 } else { all_lost += 1 }
    }

    if least_size(job.all_words(), job.limits) > 6000 {
      expect not said.contains("taller")
      too_tall += 1
    }
  }

  expect some_lost >= 3 and all_lost >= 15 and too_tall >= 10
}
