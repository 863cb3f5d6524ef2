import test_tabs { css, open_tab, role }
import ./helpers {
  approve_as, code, engraved, enter, for_james, heights, open_earlier_job, open_job,
}

with test_tabs

test "the first screen shows a sample, which steps over two screws" {
  tab = open_tab("/")
  expect tab.count(css("#stage .area[data-kind=screw]")) == 6
  expect engraved(tab)
    == ["To Eleanor,", "with all", "my love", "every hour is yours", "14 June 2027 ♥"]
  expect tab.count(css("#stage .free")) == 5
}

test "README.md's example goes from a dedication to the engraver's files" {
  set_time_limit(120s)
  tab = open_job(for_james)
  expect tab.texts(css(".proposal b")) == ["Even", "Bold", "Discreet"]
  expect heights(tab) == ["2.10 mm", "2.00–2.40 mm", "1.45 mm"]
  tab.click("Even")
  approve_as(tab, "Ann Lee")
  expect code(tab) == "343F-C346"
  tab.click("Engraver’s sheet")
  expect tab.texts(css("#runs td"))[..9].join(" | ")
    == "A | For James | Upper arc | R 11.95 | 327.9° | 32.3° | 2.10 | 1.47 | Rim, 1.86"
  tab.click("Cutting path (SVG)")
  tab.click("Letters (CSV)")
  expect tab.downloads().map(file => file.name)
    == ["engraving-343F-C346.svg", "engraving-343F-C346.csv"]
  rows = tab.downloads()[1].text().lines()
  expect rows.size == 31 and rows[1] == "A1,F,-5.93,10.37,-29.8,2.10"
}

test "Bold may have no line that's taller than Even's" {
  tab = open_tab("/")
  tab.type("Dedication", "from us all LOVE YOU 14 June 2027 Tom & Ann")
  expect tab.texts(css(".proposal b"))[..2] == ["Even", "Bold"]
  expect heights(tab)[..2] == ["2.40 mm", "2.20–2.40 mm"]
}

test "a proposal shows its breaks and heights, and is drawn once it's chosen" {
  tab = open_tab("/")
  tab.type("Dedication", "Ann, Bo")
  expect tab.texts(css(".proposal .breaks")) == ["Ann, / Bo", "Ann, Bo"]
  expect heights(tab) == ["2.40 mm", "1.45 mm"]
  expect engraved(tab) == ["Ann,", "Bo"]
  thumbnail = tab.attribute(css(".proposal[aria-label=Discreet] .cuts"), "d")
  tab.click("Discreet")
  expect engraved(tab) == ["Ann, Bo"] and tab.attribute(css("#stage .cuts"), "d") == thumbnail
  expect tab.attribute("Discreet", "aria-pressed") == "true"
}

test "characters that the alphabet lacks are reported, and keep their places" {
  tab = open_tab("/")
  tab.type("Dedication", "A愛B@愛")
  expect tab.texts(css("[role=alert] li")) == ["愛 U+611B", "@ U+0040"]
  expect engraved(tab) == ["A愛B@愛"] and tab.count(css("#stage path.lacking")) == 1
  tab.type("Dedication", "AB")
  expect tab.count(css("[role=alert] li")) == 0 and tab.count(css("#stage path.lacking")) == 0
}

test "words that don't fit are explained, and nothing is drawn" {
  tab = open_tab("/")
  tab.type("Dedication", "a\nb\nc\nd")
  expect tab.has_text(css(".trouble"), "has 4 lines, and the back has 3 guides")
  expect engraved(tab) == [] and tab.count(css(".proposal")) == 0
  expect tab.count(css(".unfit")) == 1
  tab.type("Dedication", "")
  expect tab.count(css(".unfit")) == 0
  expect tab.has_text(css(".trouble"), "Type the customer’s dedication")
}

test "each guide lists its words and its free stretches" {
  tab = open_tab("/")
  expect tab.texts(css(".guide-row .words"))
    == ["To Eleanor, with all my love", "every hour is yours", "14 June 2027 ♥"]

  // Screws are 16.02 mm apart along the outer arc, and each takes 2.89 mm with its margins. The
  // ends of a stretch are found to a tenth of a millimetre, on the safe side.
  expect tab.texts(css(".guide-row .lengths"))
    == ["13.0 + 13.0 + 13.0 mm free", "30.0 mm free", "30.0 mm free"]
}

test "removing a screw joins two stretches" {
  tab = open_tab("/")
  tab.click("Screw 6")
  tab.click("Remove Screw 6")
  expect tab.count(css("#stage .area[data-kind=screw]")) == 5
  expect tab.texts(css(".guide-row .lengths"))[0] == "29.0 + 13.0 mm free"
}

test "a marking that's typed into place makes the words step over it" {
  tab = open_tab("/")
  tab.click("Add marking")
  enter(tab, "Right of centre", "0")
  enter(tab, "Above centre", "-11.1")
  expect engraved(tab)[3..] == ["every hour is yours", "14 June", "2027 ♥"]
}

test "a saved bar keeps its round ends, and a disc that becomes a bar gets square ones" {
  tab = open_earlier_job()
  tab.click("Serial number")
  tab.type("Shape", "Straight bar")
  expect tab.value("Ends") == "round" and tab.count(css("#stage .area.square")) == 0
  tab.type("Shape", "Curved bar")
  tab.click("Window")
  expect not tab.is_visible("Ends")
  tab.type("Shape", "Straight bar")
  expect tab.value("Ends") == "square" and tab.count(css("#stage .area.square")) == 1
  tab.type("Shape", "Round")
  expect tab.is_visible("Approved")
}

test "a ring of screws is made once, however often it's asked for" {
  tab = open_tab("/")
  tab.click("Screw 1")
  tab.click("Make a ring of 4")
  tab.click("Make a ring of 4")

  // The screw opposite the first was there already.
  expect tab.count(css("#stage .area[data-kind=screw]")) == 8
}

test "a guide that's turned below the middle becomes a lower arc, and is read where its words lie" {
  tab = open_tab("/")
  tab.type("Dedication", "A\nB\nC")
  tab.click("Guide 1")
  enter(tab, "Angle from 12", "240")

  // Its word is now to the left of the other lower arc's, and higher.
  expect tab.attribute("Guide 2", "aria-pressed") == "true" and engraved(tab) == ["A", "B", "C"]
  expect tab.texts(css(".guide-row[aria-pressed=true] .words")) == ["B"]

  // On the right, it's wholly higher at first, and then there's no order to read the ring in.
  enter(tab, "Angle from 12", "120")
  expect engraved(tab) == [] and tab.has_text(css(".trouble"), "would be read out of order")
  enter(tab, "Angle from 12", "145")
  expect tab.attribute("Guide 3", "aria-pressed") == "true"
  expect tab.has_text(css(".guide-row[aria-pressed=true]"), "Lower arc")
  expect tab.texts(css(".guide-row[aria-pressed=true] .words")) == ["C"]
}

test "a fourth line fits once there's a fourth guide" {
  tab = open_tab("/")
  tab.type("Dedication", "A\nB\nC\nD")
  tab.click("Add lower arc")
  expect engraved(tab) == ["A", "B", "C", "D"]

  // The serial number pushes the new arc's word to the left of the other lower arc's.
  tab.click("Remove Guide 3")
  expect engraved(tab) == []
}

test "raising the minimum raises the smallest proposal, until nothing fits" {
  tab = open_tab("/")
  tab.type("Dedication", "Ann")
  enter(tab, "Minimum height", "1.4")
  expect heights(tab) == ["2.40 mm", "2.00 mm"]
  enter(tab, "Tallest capitals", "1.9")
  expect engraved(tab) == [] and tab.has_text(css(".trouble"), "capitals have to be 2.00 mm")
}

test "a cut that's too wide for the tallest capitals is explained" {
  tab = open_tab("/")
  tab.click("New job")
  tab.click("Bare back")
  enter(tab, "Width of cut", "0.3")
  tab.type("Dedication", "ÉTÉ")
  expect engraved(tab) == []
  expect tab.has_text(css(".trouble"), "this cut needs capitals of 2.45 mm")
  enter(tab, "Tallest capitals", "3")
  expect heights(tab) == ["3.00 mm", "2.45 mm"]
}

test "a measurement that's out of range is turned down" {
  tab = open_tab("/")
  enter(tab, "Minimum height", "0.1")
  expect tab.texts(role(:alert)) == ["Enter 0.3 to 6. It’s still 1."]
  expect tab.value("Minimum height") == "1"
  enter(tab, "Minimum height", "0.8")
  expect tab.count(role(:alert)) == 0
}

test "a new job opens on the layout" {
  tab = open_tab("/")
  tab.click("Engraver’s sheet")
  tab.click("New job")
  tab.click("Bare back")
  expect tab.is_visible("Proposals") and tab.count(css("#stage .area")) == 0
}

test "every screen fits a phone" {
  tab = open_tab("/")
  tab.resize(360, 740)
  for name in ["Layout", "Customer’s proof", "Engraver’s sheet"] {
    tab.click(name)
    expect not tab.overflows_horizontally(css("html"))
  }
}

test "nothing that's clicked or typed at random breaks the page" {
  set_time_limit(120s)
  open_tab("/").run_random_steps(150)
}
