import test_tabs { BrowserTab, css, open_tab }
import ../helpers { drag }

with test_tabs

fn screw_count(tab: BrowserTab) -> Int { tab.count(css("#stage .area[data-kind=screw]")) }

test "keys that are pressed beside the dedication leave the selected screw alone" {
  tab = open_tab("/")
  tab.click("Screw 2")
  tab.click("Raise ordinals")
  tab.press("backspace")
  expect screw_count(tab) == 6
  tab.click("Bold")
  tab.press("down")
  tab.press("delete")
  expect (tab.value("Right of centre"), tab.value("Above centre")) == ("15.3", "0")

  // Escape still lets go of it from there.
  tab.press("escape")
  expect tab.attribute("Screw 2", "aria-pressed") == "false"
}

test "they move and remove it once it's selected again, from its list or on the picture" {
  tab = open_tab("/")
  tab.click("Raise ordinals")
  if each(true, false) { tab.click("Screw 2") } else { drag(tab, (15.3, 0.0), (15.3, 0.0)) }
  tab.press("down")
  expect (tab.value("Right of centre"), tab.value("Above centre")) == ("15.3", "-0.1")
  tab.press("delete")
  expect screw_count(tab) == 5
}
