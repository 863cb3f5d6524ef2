import test_tabs { BrowserTab, css, open_tab }
import ../helpers { approve_as, drag, enter, heights, hold, open_job, select }

with test_tabs

fn refusals(tab: BrowserTab) -> List<Text> { tab.texts(css(".refused p")) }

test "a refused width of cut is mentioned on every screen, until it's given a good value" {
  set_time_limit(120s)
  tab = open_tab("/")
  approve_as(tab, "Tom")
  tab.click("Layout")
  tab.type("Width of cut", "0.6")
  for screen in ["Engraver’s sheet", "Customer’s proof", "Layout"] {
    tab.click(screen)
    expect refusals(tab) == ["Your entry for Width of cut was refused. It’s still 0.15 mm."]
    expect tab.is_visible("Approved")
  }

  enter(tab, "Width of cut", "0.2")
  expect refusals(tab) == []
}

test "a screw's refused width is mentioned after another is selected, until that's dismissed" {
  tab = open_tab("/")
  tab.click("Screw 1")
  tab.type("Width", "70")
  tab.click("Screw 2")
  enter(tab, "Width", "3")
  expect refusals(tab) == ["Your entry for Screw 1’s Width was refused. It’s still 2 mm."]
  tab.click("Dismiss")
  expect refusals(tab) == []
}

test "whichever field refuses an entry, the next screen names it, its part and the value it kept" {
  set_time_limit(240s)
  tab = open_job("Ann")
  tab.click("Serial number")
  tab.type("Shape", "Straight bar")
  hold(tab, "Guide 2", "Ann (1)", "Ann (1)")
  enter(tab, "Height of capitals", "2.5")
  var checked = 0
  for part in ["Serial number", "Guide 1", "Guide 2", ""] {
    if not part.is_empty() { select(tab, part) }
    fields = if part.is_empty() { ".fields:not(.inspector) label" } else { ".inspector label" }
    for text in tab.texts(css("{fields}:has(input)")) {
      label =
        (text.strip_suffix("mm") else text.strip_suffix("°") else panic("it has a unit")).trim()
      kept = tab.value(label) + if text.ends_with("°") { "°" } else { " mm" }
      tab.type(label, "999")
      tab.click("Customer’s proof")
      name = if part.is_empty() { "{label}" } else { "{part}’s {label}" }
      expect refusals(tab) == ["Your entry for {name} was refused. It’s still {kept}."]
      tab.click("Dismiss")
      tab.click("Layout")
      checked += 1
    }
  }

  expect checked == 18
}

test "the notice of a refusal isn't printed or saved, and goes with the job" {
  tab = open_tab("/")
  enter(tab, "Rim", "9")
  tab.click("Engraver’s sheet")
  expect tab.screen().contains("was refused")
  match each(0..3) {
    0 => tab.set_printing(true)
    1 => tab.reload()
    else => {
      tab.click("New job")
      tab.click("Bare back")
    }
  }

  expect not tab.screen().contains("was refused")
}

test "mending one field doesn't hide another's refusal, and retyping the same value mends it" {
  set_time_limit(120s)
  tab = open_tab("/")

  // This moves the test to Chromium, which reports no change for the same value.
  _ = tab.bounding_box(css("#stage"))
  enter(tab, "Rim", "9")
  enter(tab, "Clearance", "9")
  enter(tab, "Clearance", "8")
  expect refusals(tab).size == 2
  enter(tab, "Clearance", "0.4")
  tab.focus("Rim")
  tab.press("tab")
  expect refusals(tab) == ["Your entry for Rim was refused. It’s still 1 mm."]
  tab.type("Rim", "1")
  tab.press(each("enter", "tab"))
  expect refusals(tab) == [] and tab.count(css("[role=alert]")) == 0
}

test "the notice of a refusal follows its part's name and value, and never passes to another part" {
  tab = open_tab("/")
  tab.click("Screw 6")
  enter(tab, "Above centre", "99")
  tab.press_in("Screw 6", "shift+down")
  tab.click("Screw 1")
  tab.press("delete")
  message = "Your entry for Screw 5’s Above centre was refused. It’s still 12.25 mm."
  expect refusals(tab) == [message]
  tab.click("Screw 5")
  tab.press("delete")
  expect refusals(tab) == []
  tab.click("Undo")
  expect refusals(tab) == [message]
  tab.click("Redo")
  tab.click("Add marking")
  expect refusals(tab) == []
}

test "a refused height is still mentioned once its line has been released" {
  tab = open_job("Ann")
  hold(tab, "Guide 2", "Ann (1)", "Ann (1)")
  tab.type("Height of capitals", "tall")
  tab.click("Release this line")
  expect refusals(tab)
    == ["Your entry for Guide 2’s Height of capitals was refused. It’s still blank."]
}

test "a press on the watch that brings the message doesn't move the watch" {
  set_time_limit(120s)
  tab = open_tab("/")

  // The narrow window is tall enough to show both the watch and the field.
  (width, height) = each((390, 2000), (1000, 800), (1400, 800))
  tab.resize(width, height)
  tab.click("Screw 1")
  before = tab.bounding_box(css("#stage"))
  tab.type("Width", "70")
  drag(tab, (15.2, 0.2), (15.2, 0.2))
  expect refusals(tab).size == 1 and tab.bounding_box(css("#stage")) == before
  expect tab.value("Right of centre") == "15.3" and not tab.overflows_horizontally(css("html"))
}

// The messages that are in the fields themselves.
fn alerts(tab: BrowserTab) -> List<Text> { tab.texts(css("label [role=alert]")) }

test "a length is rounded to 0.01 mm once it's known to be in range, and an angle goes round" {
  tab = open_tab("/")
  enter(tab, "Width of cut", "0.134")
  expect tab.value("Width of cut") == "0.13" and alerts(tab) == [] and refusals(tab) == []
  enter(tab, "Width of cut", "0.504")
  expect alerts(tab) == ["Enter 0.05 to 0.5. It’s still 0.13."]
  tab.click("Guide 1")
  for (entry, shown) in [("-10", "350"), ("360", "0")] {
    enter(tab, "Angle from 12", entry)
    expect tab.value("Angle from 12") == shown
  }
}

test "the notice lists every refused field, with the latest first" {
  tab = open_tab("/")
  enter(tab, "Width of cut", "0.6")
  tab.click("Screw 1")
  enter(tab, "Width", "70")
  tab.click("Guide 1")
  enter(tab, "Angle from 12", "361")
  expect refusals(tab) == [
    "Your entry for Guide 1’s Angle from 12 was refused. It’s still 0°.",
    "Your entry for Screw 1’s Width was refused. It’s still 2 mm.",
    "Your entry for Width of cut was refused. It’s still 0.15 mm.",
  ]
}

test "a held height may have a decimal comma, and is never rounded" {
  tab = open_job("Ann", back: "Bare back")
  hold(tab, "Guide 1", "Ann (1)", "Ann (1)")
  enter(tab, "Height of capitals", "2,5")
  expect tab.value("Height of capitals") == "2.50" and heights(tab) == ["2.50 mm"]
  enter(tab, "Height of capitals", "2.504")
  expect refusals(tab)
    == ["Your entry for Guide 1’s Height of capitals was refused. It’s still 2.50 mm."]
}

test "each field gives its range when it refuses an entry, and takes both ends of it" {
  set_time_limit(240s)
  tab = open_job("")
  for (part, field, least, most) in [
    ("Serial number", "Right of centre", "-30", "30"),
    ("Serial number", "Above centre", "-30", "30"),
    ("Serial number", "Width", "0.5", "60"),
    ("Serial number", "Length", "0.5", "60"),
    ("Serial number", "Tilt", "-90", "90"),
    ("Guide 1", "Radius", "3", "30"),
    ("Guide 1", "Angle from 12", "-180", "360"),
    ("Guide 2", "Right of centre", "-30", "30"),
    ("Guide 2", "Length", "3", "95"),
    ("Guide 2", "Above centre", "-30", "30"),
    ("", "Tallest capitals", "0.3", "6"),
    ("", "Diameter", "15", "60"),
    ("", "Rim", "0", "5"),
    ("", "Minimum height", "0.3", "6"),
    ("", "Clearance", "0", "2"),
    ("", "Width of cut", "0.05", "0.5"),
  ] {
    if not part.is_empty() { select(tab, part) }
    enter(tab, field, "999")
    expect alerts(tab) == ["Enter {least} to {most}. It’s still {tab.value(field)}."]
    for end in [least, most] {
      enter(tab, field, end)
      expect alerts(tab) == [] and refusals(tab) == []
    }
  }
}

test "a field's own message outlasts the notice, and shows only beside the value that it gives" {
  tab = open_tab("/")
  enter(tab, "Rim", "2")
  enter(tab, "Rim", "9")
  tab.click("Dismiss")
  expect refusals(tab) == [] and alerts(tab) == ["Enter 0 to 5. It’s still 2."]
  tab.click("Undo")
  expect alerts(tab) == []
  tab.click("Redo")
  expect refusals(tab) == [] and alerts(tab) == ["Enter 0 to 5. It’s still 2."]
  enter(tab, "Rim", "8")
  expect refusals(tab).size == 1
}

test "a field that has been off the screen comes back without its message" {
  tab = open_tab("/")
  tab.click("Screw 1")
  enter(tab, "Width", "70")
  (away, back) = each(("Screw 2", "Screw 1"), ("Customer’s proof", "Layout"))
  tab.click(away)
  tab.click(back)
  expect refusals(tab).size == 1 and alerts(tab) == []
  enter(tab, "Width", "80")
  expect alerts(tab) == ["Enter 0.5 to 60. It’s still 2."]
}
