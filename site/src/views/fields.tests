import test_tabs { BrowserTab, css, open_tab }
import ../helpers { approve_as, drag, enter, hold, open_job, select }

with test_tabs

fn refusals(tab: BrowserTab) -> List<Text> { tab.texts(css(".refused p")) }

test "a refused width of cut is mentioned on every screen, until it's given a good value" {
  set_time_limit(120s)
  tab = open_tab("/")
  approve_as(tab, "Tom")
  tab.click("Layout")
  tab.type("Width of cut", "0.6")
  for screen in ["Engraver’s sheet", "Customer’s proof", "Layout"] {
    tab.click(screen)
    expect refusals(tab) == ["Your entry for Width of cut was refused. It’s still 0.15 mm."]
    expect tab.is_visible("Approved")
  }

  enter(tab, "Width of cut", "0.2")
  expect refusals(tab) == []
}

test "a screw's refused width is mentioned after another is selected, until that's dismissed" {
  tab = open_tab("/")
  tab.click("Screw 1")
  tab.type("Width", "70")
  tab.click("Screw 2")
  enter(tab, "Width", "3")
  expect refusals(tab) == ["Your entry for Screw 1’s Width was refused. It’s still 2 mm."]
  tab.click("Dismiss")
  expect refusals(tab) == []
}

test "whichever field refuses an entry, the next screen names it, its part and the value it kept" {
  set_time_limit(240s)
  tab = open_job("Ann")
  tab.click("Serial number")
  tab.type("Shape", "Straight bar")
  hold(tab, "Guide 2", "Ann (1)", "Ann (1)")
  enter(tab, "Height of capitals", "2.5")
  var checked = 0
  for part in ["Serial number", "Guide 1", "Guide 2", ""] {
    if not part.is_empty() { select(tab, part) }
    fields = if part.is_empty() { ".fields:not(.inspector) label" } else { ".inspector label" }
    for text in tab.texts(css("{fields}:has(input)")) {
      label =
        (text.strip_suffix("mm") else text.strip_suffix("°") else panic("it has a unit")).trim()
      kept = tab.value(label) + if text.ends_with("°") { "°" } else { " mm" }
      tab.type(label, "999")
      tab.click("Customer’s proof")
      name = if part.is_empty() { "{label}" } else { "{part}’s {label}" }
      expect refusals(tab) == ["Your entry for {name} was refused. It’s still {kept}."]
      tab.click("Dismiss")
      tab.click("Layout")
      checked += 1
    }
  }

  expect checked == 18
}

test "the message isn't printed or saved, and goes with the job" {
  tab = open_tab("/")
  enter(tab, "Rim", "9")
  tab.click("Engraver’s sheet")
  expect tab.screen().contains("was refused")
  match each(0..3) {
    0 => tab.set_printing(true)
    1 => tab.reload()
    else => {
      tab.click("New job")
      tab.click("Bare back")
    }
  }

  expect not tab.screen().contains("was refused")
}

test "mending one field doesn't hide another's refusal, and retyping the same value mends it" {
  set_time_limit(120s)
  tab = open_tab("/")

  // This moves the test to Chromium, which reports no change for the same value.
  _ = tab.bounding_box(css("#stage"))
  enter(tab, "Rim", "9")
  enter(tab, "Clearance", "9")
  enter(tab, "Clearance", "8")
  expect refusals(tab).size == 2
  enter(tab, "Clearance", "0.4")
  tab.focus("Rim")
  tab.press("tab")
  expect refusals(tab) == ["Your entry for Rim was refused. It’s still 1 mm."]
  tab.type("Rim", "1")
  tab.press(each("enter", "tab"))
  expect refusals(tab) == [] and tab.count(css("[role=alert]")) == 0
}

test "the message follows its part's name and value, and never passes to another part" {
  tab = open_tab("/")
  tab.click("Screw 6")
  enter(tab, "Above centre", "99")
  tab.press_in("Screw 6", "shift+down")
  tab.click("Screw 1")
  tab.press("delete")
  message = "Your entry for Screw 5’s Above centre was refused. It’s still 12.25 mm."
  expect refusals(tab) == [message]
  tab.click("Screw 5")
  tab.press("delete")
  expect refusals(tab) == []
  tab.click("Undo")
  expect refusals(tab) == [message]
  tab.click("Redo")
  tab.click("Add marking")
  expect refusals(tab) == []
}

test "a refused height is still mentioned once its line has been released" {
  tab = open_job("Ann")
  hold(tab, "Guide 2", "Ann (1)", "Ann (1)")
  tab.type("Height of capitals", "tall")
  tab.click("Release this line")
  expect refusals(tab)
    == ["Your entry for Guide 2’s Height of capitals was refused. It’s still blank."]
}

test "a press on the watch that brings the message doesn't move the watch" {
  set_time_limit(120s)
  tab = open_tab("/")

  // The narrow window is tall enough to show both the watch and the field.
  (width, height) = each((390, 2000), (1000, 800), (1400, 800))
  tab.resize(width, height)
  tab.click("Screw 1")
  before = tab.bounding_box(css("#stage"))
  tab.type("Width", "70")
  drag(tab, (15.2, 0.2), (15.2, 0.2))
  expect refusals(tab).size == 1 and tab.bounding_box(css("#stage")) == before
  expect tab.value("Right of centre") == "15.3" and not tab.overflows_horizontally(css("html"))
}
