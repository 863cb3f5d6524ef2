import test_tabs { BrowserTab, css, open_tab }
import ../helpers { drag }

with test_tabs

fn screw_count(tab: BrowserTab) -> Int { tab.count(css("#stage .area[data-kind=screw]")) }

test "keys that are pressed beside the dedication leave the selected screw alone" {
  tab = open_tab("/")
  tab.click("Screw 2")
  tab.click("Raise ordinals")
  tab.press("backspace")
  expect screw_count(tab) == 6
  tab.click("Bold")
  tab.press("down")
  tab.press("delete")
  expect (tab.value("Right of centre"), tab.value("Above centre")) == ("15.3", "0")

  // Escape still clears the selection from there.
  tab.press("escape")
  expect tab.attribute("Screw 2", "aria-pressed") == "false"
}

test "the keys move and remove a screw once it's selected again, from its list or on the picture" {
  tab = open_tab("/")
  tab.click("Raise ordinals")
  if each(true, false) { tab.click("Screw 2") } else { drag(tab, (15.3, 0.0), (15.3, 0.0)) }
  tab.press("down")
  expect (tab.value("Right of centre"), tab.value("Above centre")) == ("15.3", "-0.1")
  tab.press("delete")
  expect screw_count(tab) == 5
}

// Whether the focus is on the picture, or in one of the two lists of parts outside its fields.
fn is_on_parts(tab: BrowserTab) -> Bool {
  headings = tab.texts(css("section:focus-within > h2"))
  tab.is_focused("The watch back")
    or (headings.any(it => it is "Protected areas" | "Guides") and not is_in_field(tab))
}

fn is_in_field(tab: BrowserTab) -> Bool {
  tab.count(css("input:focus:not([type=checkbox]), select:focus, textarea:focus")) > 0
}

test "wherever Tab takes the focus, the keys act on a part just if it's on the picture or a list" {
  set_time_limit(120s)
  tab = open_tab("/")
  tab.click(each("Screw 2", "Guide 3"))
  tab.focus("Dedication")
  handle = css("#stage :nth-child(1 of .handle)")
  var acted = 0, ignored = 0
  while not tab.is_focused("Width of cut") {
    before = tab.attribute(handle, "transform")
    tab.press("right")
    expect (tab.attribute(handle, "transform") != before) == is_on_parts(tab)
    if is_on_parts(tab) {
      tab.press("ctrl+z")
      acted += 1
    } else if not is_in_field(tab) {
      for key in ["left", "up", "down", "delete", "backspace"] {
        tab.press(key)
        expect tab.attribute(handle, "transform") == before
      }

      ignored += 1
    }

    tab.press("tab")
  }

  expect acted > 15 and ignored >= 4
}
