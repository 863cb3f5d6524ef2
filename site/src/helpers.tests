import test_tabs { BrowserTab, css, open_blank_tab, open_tab }

// The page saved this before bars had a choice of ends. It's the sample, approved by Ann Lee.
const job_without_ends: Str = embed "job_without_ends.json"

// It saved this before ordinals could be raised. It has two of them, and Tom has approved it.
pub const job_without_raising: Str = embed "job_without_raising.json"

pub fn open_earlier_job(saved: Str = job_without_ends) -> BrowserTab {
  tab = open_blank_tab()
  tab.store(:local, "job", "{saved}")
  tab.visit("/")
  tab
}

pub fn open_job(dedication: Str, back: Str = "Solid back") -> BrowserTab {
  tab = open_tab("/")
  tab.click("New job")
  tab.click(back)
  tab.type("Dedication", dedication)
  tab
}

pub fn select(tab: BrowserTab, guide: Str) {
  if tab.attribute(guide, "aria-pressed") != "true" { tab.click(guide) }
}

pub fn hold(tab: BrowserTab, guide: Str, first: Str, last: Str) {
  select(tab, guide)
  tab.type("First word", first)
  tab.type("Last word", last)
  tab.click("Hold these words")
}

// The text of each run that's drawn on the stage, in reading order.
pub fn engraved(tab: BrowserTab) -> List<Text> {
  var found = List<Text>()
  for guide in 1..=tab.count(css("#stage .guide")) {
    runs = "#stage .guide[data-number='{guide}'] "
    for run in 1..=tab.count(css(runs + ".engraving")) {
      found.push(tab.attribute(css(runs + ":nth-child({run} of .engraving)"), "data-text") else "")
    }
  }

  found
}

pub fn enter(tab: BrowserTab, field: Str, text: Str) {
  tab.type(field, text)
  tab.press("enter")
}

// Points at a place on the stage, in millimetres right of and above the centre.
pub fn point(tab: BrowserTab, x: F64, y: F64) {
  tab.point_at(css("#stage"), x * 1000.0, y * -1000.0)
}

pub fn drag(tab: BrowserTab, from: (F64, F64), to: (F64, F64)) {
  point(tab, from.0, from.1)
  tab.pointer_down()
  point(tab, to.0, to.1)
  tab.pointer_up()
}

pub fn approve_as(tab: BrowserTab, name: Str) {
  tab.click("Customer’s proof")
  tab.click("I’ve checked every word, name and date")
  tab.type("Customer’s name", name)
  tab.click("Approve this proof")
}

// The chosen layout's proof code. This leaves the tab on the layout.
pub fn code(tab: BrowserTab) -> Text {
  tab.click("Customer’s proof")
  facts = tab.texts(css(".facts"))[0]
  tab.click("Layout")
  facts.cut_text("Proof ").1 else panic("it has a code")
}

pub fn heights(tab: BrowserTab) -> List<Text> { tab.texts(css(".proposal .heights")) }

// This is the example in README.md.
pub const for_james = "For James\nLove, Mum & Dad\n12 July 2027"
