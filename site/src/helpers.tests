import test_tabs { BrowserTab, css }

// The text of each run that's drawn on the stage, in reading order.
pub fn engraved(tab: BrowserTab) -> List<Text> {
  var found = List<Text>()
  for guide in 1..=tab.count(css("#stage .guide")) {
    runs = "#stage :nth-child({guide} of .guide) "
    for run in 1..=tab.count(css(runs + ".engraving")) {
      found.push(tab.attribute(css(runs + ":nth-child({run} of .engraving)"), "data-text") else "")
    }
  }

  found
}

pub fn enter(tab: BrowserTab, field: Str, text: Str) {
  tab.type(field, text)
  tab.press("enter")
}
