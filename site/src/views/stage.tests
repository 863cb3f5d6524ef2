import test_tabs { BrowserTab, css, open_tab }
import ../helpers { drag, engraved, enter, point }
import ../rules/vector { Vector }

with test_tabs

fn place(tab: BrowserTab) -> (Text, Text) {
  (tab.value("Right of centre"), tab.value("Above centre"))
}

test "a line is dragged along its arc, and outward" {
  tab = open_tab("/")
  drag(tab, (0.0, -11.1), (6.0, -10.39))
  expect (tab.value("Radius"), tab.value("Angle from 12")) == ("12", "150")
  expect tab.attribute("Guide 3", "aria-pressed") == "true"
}

test "the words make way while a screw is dragged, and Escape puts all back" {
  tab = open_tab("/")
  point(tab, 15.3, 0.0)
  tab.pointer_down()
  point(tab, 0.0, -11.0)
  expect engraved(tab)[4..] == ["14 June", "2027 ♥"] and place(tab) == ("0", "-11")
  tab.press("escape")
  point(tab, 1.0, -11.0)
  tab.pointer_up()
  expect engraved(tab)[4..] == ["14 June 2027 ♥"] and place(tab) == ("15.3", "0")
}

test "a click selects without moving, and a click on bare metal clears the selection" {
  tab = open_tab("/")
  drag(tab, (7.65, 13.25), (7.72, 13.25))
  expect tab.attribute("Screw 1", "aria-pressed") == "true" and place(tab) == ("7.65", "13.25")
  drag(tab, (13.0, -8.0), (13.0, -8.0))
  expect tab.attribute("Screw 1", "aria-pressed") == "false"
}

test "handles resize a window and a guide" {
  tab = open_tab("/")
  tab.click("Window")
  drag(tab, (5.8, 5.8), (0.0, 5.0))
  expect tab.value("Width") == "10"
  tab.click("Guide 3")
  drag(tab, (10.83, -2.42), (7.85, -7.85))

  // An eighth of a turn each way at 11.1 mm is 17.44 mm.
  expect tab.value("Length") == "17.45"
}

test "the dot of an arc that's cut off at 85° is dragged, and the other end doesn't jump" {
  tab = open_tab("/")
  tab.click("New job")
  tab.click("Bare back")
  tab.click("Guide 1")
  tab.click("Remove Guide 1")
  tab.click("Add upper arc")
  for (field, entry) in [("Radius", "12"), ("Angle from 12", "60"), ("Length", "30")] {
    enter(tab, field, entry)
  }

  tab.type("Dedication", "For Margaret")
  before = dots(tab)

  // That's from 85° to 80°, which is 1.05 mm.
  drag(tab, (11.954, 1.046), (11.818, 2.084))
  after = dots(tab)
  for end in 0..2 { expect after[end].minus(before[end]).length() <= 1150.0 }
  expect after[1].bearing().is_near(80.0, 0.2) and engraved(tab) == ["For Margaret"]
}

// Where the two dots of the selected guide are drawn.
fn dots(tab: BrowserTab) -> List<Vector> {
  [1, 2].map(number => {
    transform = tab.attribute(css("#stage :nth-child({number} of .handle)"), "transform") else ""
    figures = (transform.cut('(').1 else "").cut(')').0.words().list()
    [x, y] = figures.filter_map(figure => figure.to_float()) else panic("it has a place")
    Vector { x, y: -y }
  })
}

test "the keys nudge and remove what's selected" {
  tab = open_tab("/")
  drag(tab, (15.3, 0.0), (15.3, 0.0))
  tab.press("left")
  tab.press("shift+down")
  expect place(tab) == ("15.2", "-1")
  tab.press("delete")
  tab.press("delete")
  expect tab.count(css("#stage .area")) == 7
}

test "a second finger doesn't take over, and an interrupted touch changes nothing" {
  tab = open_tab("/")
  tab.finger_down(css("#stage"), 15_300.0, 0.0)
  tab.finger_down(css("#stage"), 0.0, 0.0, finger: 2)
  tab.finger_move(css("#stage"), 3000.0, 0.0, finger: 2)
  tab.finger_up(finger: 2)
  tab.finger_move(css("#stage"), 14_000.0, 4000.0)
  expect place(tab) == ("14", "-4")
  tab.cancel_touch()
  expect place(tab) == ("15.3", "0")
}

test "the keys work on a part that was chosen from its list, but not while typing" {
  tab = open_tab("/")
  tab.click("Screw 2")
  tab.press("up")
  tab.press_in("Dedication", "backspace")
  tab.press_in("Dedication", "left")
  expect place(tab) == ("15.3", "0.1")
}

test "leaving the layout in the middle of a drag drops the drag" {
  tab = open_tab("/")
  point(tab, 15.3, 0.0)
  tab.pointer_down()
  point(tab, 0.0, -11.0)
  tab.press_in("Layout", "right")
  tab.pointer_up()
  tab.click("Layout")
  expect place(tab) == ("15.3", "0")
}

test "each area is drawn where it's measured, with its own size" {
  tab = open_tab("/")
  stage = tab.bounding_box(css("#stage"))
  pixels = stage.width / 38.0

  // Screw 1 is up and to the right, and its slot is centred on it.
  slot = tab.bounding_boxes(css("#stage .slot"))[0]
  expect ((slot.x + slot.width / 2.0 - stage.x) / pixels).is_near(19.0 + 7.65, 0.05)
  expect ((slot.y + slot.height / 2.0 - stage.y) / pixels).is_near(19.0 - 13.25, 0.05)
  expect tab.attribute(css("#stage [data-kind=window] .border"), "stroke-width") == "16400"
}

test "the rim, the cuts and the free and blocked stretches are drawn to scale" {
  tab = open_tab("/")
  tab.click("New job")
  tab.click("Bare back")
  tab.type("Dedication", "HI")
  tab.click("Add screw")
  enter(tab, "Above centre", "0")
  enter(tab, "Right of centre", "3")
  expect tab.attribute(css("#stage .edge + .edge"), "r") == "15000"
  expect tab.attribute(css("#stage .engraving"), "stroke-width") == "150"

  // The guide goes 12 mm each way, and the screw with its margins reaches 1.445 from its middle.
  expect tab.attribute(css("#stage .blocked"), "d") == "M1500 0L4500 0"
  expect tab.attribute(css("#stage .blocked + .free"), "d") == "M-12000 0L1500 0"
  expect tab.attribute(css("#stage .free + .free"), "d") == "M4500 0L12000 0"
  expect tab.attribute(css("#stage .free + .free"), "stroke-width") == "2403"
  expect tab.has_text(css(".guide-row"), "Straight · 2.40 mm capitals")
}

test "a measurement that's being typed is kept when a finger touches the watch" {
  tab = open_tab("/")
  tab.click("Window")
  tab.type("Width", "18")
  tab.finger_down(css("#stage"), 13_000.0, 8000.0)
  tab.finger_up()
  expect tab.attribute(css("#stage [data-kind=window] .border"), "stroke-width") == "18000"
}

type Leaving = enter | tab_key | click | touch | drag_by_finger | chip | screen

// The only part that any of these moves is Screw 2.
fn leave(tab: BrowserTab, how: Leaving) {
  match how {
    :enter => tab.press("enter")
    :tab_key => tab.press("tab")
    :click => drag(tab, (13.0, -8.0), (13.0, -8.0))
    :touch => slide(tab, (13.0, -8.0), (13.0, -8.0))
    :drag_by_finger => slide(tab, (15.3, 0.0), (13.0, -5.0))
    :chip => tab.tap("Screw 2")
    :screen => {
      tab.tap("Customer’s proof")
      tab.tap("Layout")
    }
  }
}

// Drags a finger between two places on the stage, in millimetres right of and above the centre.
fn slide(tab: BrowserTab, from: (F64, F64), to: (F64, F64)) {
  tab.finger_down(css("#stage"), from.0 * 1000.0, from.1 * -1000.0)
  if to != from {
    tab.finger_move(css("#stage"), to.0 * 1000.0, to.1 * -1000.0)
  }

  tab.finger_up()
}

test "a typed measurement is saved, however its field is left" {
  set_time_limit(120s)
  how = each(Leaving.all)
  tab = open_tab("/")
  entries = [("Window", "Width", "15"), ("Guide 2", "Length", "25"), ("Window", "Rim", "0.8")]
  for (part, field, entry) in entries {
    tab.click(part)
    tab.type(field, entry)
    leave(tab, how)
    if how == :drag_by_finger {
      expect place(tab) == ("13", "-5")
      tab.click("Undo")
    }
  }

  tab.reload()
  for (part, field, entry) in entries {
    tab.click(part)
    expect tab.value(field) == entry
  }
}

test "a fingertip that slips as it taps a screw doesn't move it" {
  tab = open_tab("/")
  tab.resize(390, 800)

  // That's about four pixels.
  slide(tab, (15.3, 0.0), (14.8, 0.0))
  expect place(tab) == ("15.3", "0")
}

test "a slip only selects and a drag moves, on any screen and any back" {
  set_time_limit(120s)
  (width, diameter) = each((390, 60.0), (390, 15.0), (1400, 60.0), (1400, 15.0))
  tab = open_tab("/")
  tab.resize(width, 800)
  tab.click("New job")
  tab.click("Bare back")
  enter(tab, "Diameter", "{diameter}")
  tab.click("Add window")
  pixel = diameter / tab.bounding_box(css("#stage")).width

  // The window is at the centre, and each press is a little above its middle.
  start = (0.0, 2.0)
  drag(tab, start, (2.5 * pixel, 2.0))
  slide(tab, start, (6.0 * pixel, 2.0 + 6.0 * pixel))
  expect place(tab) == ("0", "0")

  // These are far enough to leave the centre line, which a part is pulled onto.
  drag(tab, start, (max(5.0 * pixel, 0.3), 2.0))
  expect place(tab) != ("0", "0")
  tab.click("Undo")
  slide(tab, start, (max(12.0 * pixel, 0.3), 2.0))
  expect place(tab) != ("0", "0")
}
