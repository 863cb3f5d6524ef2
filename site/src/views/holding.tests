import test_tabs { BrowserTab, css, open_tab }
import ../helpers { engraved }

with test_tabs

fn open_job(dedication: Str, back: Str = "Solid back") -> BrowserTab {
  tab = open_tab("/")
  tab.click("New job")
  tab.click(back)
  tab.type("Dedication", dedication)
  tab
}

fn select(tab: BrowserTab, guide: Str) {
  if tab.attribute(guide, "aria-pressed") != "true" { tab.click(guide) }
}

fn hold(tab: BrowserTab, guide: Str, first: Str, last: Str) {
  select(tab, guide)
  tab.type("First word", first)
  tab.type("Last word", last)
  tab.click("Hold these words")
}

// The words in the list of guides, with brackets round those that are marked as held. The picture
// has to mark the same ones.
fn listed(tab: BrowserTab) -> Text {
  var rows = List<Text>()
  for i, text in tab.texts(css(".guide-row .words")) {
    marks = tab.count(css("li:nth-child({i + 1}) .guide-row .held"))
    expect tab.count(css("#stage .guide.held[data-number='{i + 1}'] .lock")) == marks
    rows.push(if marks == 1 { "[{text}]" } else { text.replace("No words on this guide", "-") })
  }

  rows.join(" / ")
}

fn press(tab: BrowserTab, keys: Str) {
  for key in keys.words() { tab.press(key) }
}

fn heights(tab: BrowserTab) -> List<Text> { tab.texts(css(".proposal .heights")) }

fn choices(tab: BrowserTab, field: Int) -> List<Text> {
  tab.texts(css(".holding label:nth-of-type({field}) option"))
}

test "three words are held on a guide that had only some of them" {
  tab = open_job("MATT & CHARLOTTE\n14.06.2027", back: "Display back")
  expect listed(tab) == "MATT / & CHARLOTTE / 14.06.2027"
  hold(tab, "Guide 2", "MATT (1)", "CHARLOTTE (3)")
  expect listed(tab) == "- / [MATT & CHARLOTTE] / 14.06.2027"
  expect heights(tab) == ["1.95 mm", "1.95–2.40 mm", "1.00 mm"]
  tab.click("Undo")
  expect listed(tab) == "MATT / & CHARLOTTE / 14.06.2027"
  tab.click("Redo")
  tab.reload()
  expect listed(tab) == "- / [MATT & CHARLOTTE] / 14.06.2027"
}

test "a repeated word is held by its place, until its guide is removed" {
  tab = open_job("EVER AND EVER")
  hold(tab, "Guide 4", "EVER (3)", "EVER (3)")
  for style in ["Even", "Discreet"] {
    tab.click(style)
    expect listed(tab).ends_with(" / [EVER]") and engraved(tab).join(" ") == "EVER AND EVER"
  }

  tab.click("Guide 3")
  expect heights(tab).size == 2 and choices(tab, 1) == ["EVER (1)", "AND (2)"]
  tab.press_in("Dedication", "ctrl+end")
  press(tab, "left ".repeat(5) + "shift+left ".repeat(3) + "&")
  expect tab.value("Dedication") == "EVER & EVER" and listed(tab).ends_with(" / [EVER]")
  tab.click("Guide 4")
  tab.click("Remove Guide 4")
  expect engraved(tab).join(" ") == "EVER & EVER" and not listed(tab).has('[')
}

test "the last word can't be past a line break, or past another guide's words" {
  tab = open_job("A B\nC D E F")
  hold(tab, "Guide 3", "E (5)", "E (5)")
  tab.click("Guide 1")
  tab.type("First word", "A (1)")
  expect choices(tab, 2) == ["A (1)", "B (2)"]
  tab.type("First word", "C (3)")
  expect choices(tab, 2) == ["C (3)", "D (4)"]
}

test "words that were picked and not held are forgotten when the dedication changes" {
  tab = open_job("A B C")
  tab.click("Guide 4")
  tab.type("First word", "C (3)")
  tab.type("Dedication", "")
  expect tab.is_visible("There are no words for this guide to hold.")
  tab.type("Dedication", "X")
  tab.click("Hold these words")
  expect listed(tab) == "- / - / - / [X]"
}

test "a line is held with one press, and one hold or all can be released" {
  tab = open_job("A\nB\nC\nD")
  for guide in ["Guide 1", "Guide 2", "Guide 4"] {
    tab.click(guide)
    tab.click("Hold this line")
  }

  expect listed(tab) == "[A] / [B] / C / [D]"
  tab.click("Release this line")
  expect listed(tab) == "[A] / [B] / C / D"
  tab.click("Release all")
  expect listed(tab) == "A / B / C / D" and not tab.is_visible("Release all")
}
