import test_tabs { BrowserTab, css, open_tab }
import ../helpers { approve_as, enter }

with test_tabs

fn refusals(tab: BrowserTab) -> List<Text> { tab.texts(css(".refused p")) }

test "a refused width of cut is mentioned on every screen, until it's given a good value" {
  set_time_limit(120s)
  tab = open_tab("/")
  approve_as(tab, "Tom")
  tab.click("Layout")
  tab.type("Width of cut", "0.6")
  for screen in ["Engraver’s sheet", "Customer’s proof", "Layout"] {
    tab.click(screen)
    expect refusals(tab) == ["Your entry for Width of cut was refused. It’s still 0.15 mm."]
    expect tab.is_visible("Approved")
  }

  enter(tab, "Width of cut", "0.2")
  expect refusals(tab) == []
}

test "a screw's refused width is mentioned after another is selected, until that's dismissed" {
  tab = open_tab("/")
  tab.click("Screw 1")
  tab.type("Width", "70")
  tab.click("Screw 2")
  enter(tab, "Width", "3")
  expect refusals(tab) == ["Your entry for Screw 1’s Width was refused. It’s still 2 mm."]
  tab.click("Dismiss")
  expect refusals(tab) == []
}
