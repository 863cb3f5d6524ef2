import test_tabs { BrowserTab, css, open_tab }
import ../helpers { approve_as, enter, hold, open_job, select }

with test_tabs

fn refusals(tab: BrowserTab) -> List<Text> { tab.texts(css(".refused p")) }

test "a refused width of cut is mentioned on every screen, until it's given a good value" {
  set_time_limit(120s)
  tab = open_tab("/")
  approve_as(tab, "Tom")
  tab.click("Layout")
  tab.type("Width of cut", "0.6")
  for screen in ["Engraver’s sheet", "Customer’s proof", "Layout"] {
    tab.click(screen)
    expect refusals(tab) == ["Your entry for Width of cut was refused. It’s still 0.15 mm."]
    expect tab.is_visible("Approved")
  }

  enter(tab, "Width of cut", "0.2")
  expect refusals(tab) == []
}

test "a screw's refused width is mentioned after another is selected, until that's dismissed" {
  tab = open_tab("/")
  tab.click("Screw 1")
  tab.type("Width", "70")
  tab.click("Screw 2")
  enter(tab, "Width", "3")
  expect refusals(tab) == ["Your entry for Screw 1’s Width was refused. It’s still 2 mm."]
  tab.click("Dismiss")
  expect refusals(tab) == []
}

test "whichever field refuses an entry, the next screen names it, its part and the value it kept" {
  set_time_limit(240s)
  tab = open_job("Ann")
  tab.click("Serial number")
  tab.type("Shape", "Straight bar")
  hold(tab, "Guide 2", "Ann (1)", "Ann (1)")
  enter(tab, "Height of capitals", "2.5")
  var checked = 0
  for part in ["Serial number", "Guide 1", "Guide 2", ""] {
    if not part.is_empty() { select(tab, part) }
    fields = if part.is_empty() { ".fields:not(.inspector) label" } else { ".inspector label" }
    for text in tab.texts(css("{fields}:has(input)")) {
      label =
        (text.strip_suffix("mm") else text.strip_suffix("°") else panic("it has a unit")).trim()
      kept = tab.value(label) + if text.ends_with("°") { "°" } else { " mm" }
      tab.type(label, "999")
      tab.click("Customer’s proof")
      name = if part.is_empty() { "{label}" } else { "{part}’s {label}" }
      expect refusals(tab) == ["Your entry for {name} was refused. It’s still {kept}."]
      tab.click("Dismiss")
      tab.click("Layout")
      checked += 1
    }
  }

  expect checked == 18
}
