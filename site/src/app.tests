import test_tabs { css, open_tab, role }
import ./helpers { engraved }

with test_tabs

test "the first screen shows a sample, which steps over two screws" {
  tab = open_tab("/")
  expect tab.count(css("#stage .area[data-kind=screw]")) == 6
  expect engraved(tab)
    == ["To Eleanor,", "with all", "my love", "every hour is yours", "14 June 2027 ♥"]
  expect tab.count(css("#stage .free")) == 5
}

test "a proposal shows its breaks and heights, and is drawn once it's chosen" {
  tab = open_tab("/")
  tab.type("Dedication", "Ann, Bo")
  expect tab.texts(css(".proposal .breaks")) == ["Ann, / Bo", "Ann, Bo"]
  expect tab.texts(css(".proposal .heights")) == ["2.40 mm", "1.45 mm"]
  expect engraved(tab) == ["Ann,", "Bo"]
  tab.click("Discreet")
  expect engraved(tab) == ["Ann, Bo"]
  expect tab.attribute("Discreet", "aria-pressed") == "true"
}

test "characters that the alphabet lacks are reported, and keep their places" {
  tab = open_tab("/")
  tab.type("Dedication", "A愛B@愛")
  expect tab.texts(css("[role=alert] li")) == ["愛 U+611B", "@ U+0040"]
  expect engraved(tab) == ["A愛B@愛"] and tab.count(css("#stage path.lacking")) == 1
  tab.type("Dedication", "AB")
  expect tab.count(css("[role=alert] li")) == 0 and tab.count(css("#stage path.lacking")) == 0
}

test "words that don't fit are explained, and nothing is drawn" {
  tab = open_tab("/")
  tab.type("Dedication", "a\nb\nc\nd")
  expect tab.has_text(css(".trouble"), "has 4 lines, and the back has 3 guides")
  expect engraved(tab) == [] and tab.count(css(".proposal")) == 0
  tab.type("Dedication", "")
  expect tab.has_text(css(".trouble"), "Type the customer’s dedication")
}
