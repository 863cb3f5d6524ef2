import random
import test_tabs { BrowserTab, css, open_tab, wait }
import ./helpers { drag, engraved, enter, open_earlier_job, point }

with test_tabs

test "a burst of typing is undone in one step, and redone" {
  tab = open_tab("/")
  expect tab.is_disabled("Undo")
  tab.type("Dedication", "A")
  tab.type("Dedication", "An")
  enter(tab, "Diameter", "40")
  tab.type("Dedication", "Ann")
  tab.click("Undo")
  expect (tab.value("Dedication"), tab.value("Diameter")) == ("An", "40")
  tab.click("Undo")
  tab.press("ctrl+z")
  expect tab.value("Dedication").starts_with("To Eleanor") and tab.is_disabled("Undo")
  tab.press("ctrl+shift+z")
  expect engraved(tab) == ["An"]
}

test "a drag is one step, and a click is none" {
  tab = open_tab("/")
  drag(tab, (15.3, 0.0), (15.3, 0.0))
  expect tab.is_disabled("Undo")
  tab.pointer_down()
  point(tab, 14.0, -3.0)
  point(tab, 13.0, -5.0)
  tab.pointer_up()
  tab.click("Undo")
  expect tab.value("Right of centre") == "15.3" and tab.is_disabled("Undo")
}

test "the job outlasts a reload" {
  tab = open_tab("/")
  tab.type("Dedication", "Ann, Bo")
  tab.click("Discreet")
  tab.click("Add screw")
  tab.reload()
  expect engraved(tab) == ["Ann, Bo"] and tab.is_visible("Screw 7")
}

test "two tabs share the job, and neither can undo the other's work" {
  (first, second) = (open_tab("/"), open_tab("/"))
  first.type("Dedication", "Ann")
  wait(1s)
  second.click("Add screw")
  wait(1s)
  expect first.is_visible("Screw 7") and second.value("Dedication") == "Ann"
  expect first.is_disabled("Undo")
}

test "the page still works when it can't save" {
  tab = open_tab("/")
  tab.set_storage_full(true)
  tab.type("Dedication", "Ann")
  tab.click("Add screw")
  expect engraved(tab) == ["Ann"] and tab.is_visible("Screw 7")
}

test "a new job keeps the engraver's limits, and can be undone" {
  tab = open_tab("/")
  enter(tab, "Minimum height", "0.8")
  tab.click("New job")
  tab.click("Solid back")
  expect (tab.value("Dedication"), tab.value("Diameter")) == ("", "34")
  expect tab.value("Minimum height") == "0.8" and tab.count(css("dialog")) == 0
  tab.click("Undo")
  tab.click("New job")
  tab.click("Keep the dedication")
  tab.click("Small back")
  expect tab.value("Dedication").starts_with("To Eleanor") and tab.value("Diameter") == "24"
}

// Opens New job, reads its warnings and cancels it.
fn new_job_warnings(tab: BrowserTab) -> List<Text> {
  tab.click("New job")
  warnings = tab.texts(css("dialog [role=alert]"))
  tab.click("Cancel")
  warnings
}

test "New job warns that it replaces an approved proof, but only while the approval stands" {
  expect new_job_warnings(open_tab("/", browser: "another")) == []
  tab = open_earlier_job()
  expect new_job_warnings(tab) == [
    "This replaces the proof that Ann Lee approved. A reload will lose it for good, so save the engraver’s files first.",
  ]
  tab.click("Discreet")
  expect new_job_warnings(tab) == []
}

test "a dedication that's overwritten later can be brought back" {
  tab = open_tab("/")
  tab.type("Dedication", "For Ann, with love")
  wait(1m)
  tab.type("Dedication", "x")
  tab.click("Undo")
  expect tab.value("Dedication") == "For Ann, with love"
}

type Doing = retype | add_to_words | clear_words | add_screw | set_rim

test "undoing goes back through every job that was left standing, wherever the focus is" {
  set_time_limit(120s)
  tab = open_tab("/")
  var rng = random.new(each(1..=4)), standing: List<Seen> = [seen(tab)]
  for i in 0..25 {
    match Doing.all[rng.below(Doing.all.size)] {
      :retype => tab.type("Dedication", "Bo{i}")
      :add_to_words => tab.press_in("Dedication", "a")
      :clear_words => tab.type("Dedication", "")
      :add_screw => tab.click("Add screw")
      :set_rim => enter(tab, "Rim", "0.{1 + rng.below(9)}")
    }

    wait(3s)
    if seen(tab) != standing.last() { standing.push(seen(tab)) }
  }

  places = ["Dedication", "Rim", "Add screw"]
  for earlier in reverse standing[..standing.size - 1] {
    if places.get(rng.below(4)) is some(place) {
      tab.press_in(place, "ctrl+z")
    } else {
      tab.click("Undo")
    }

    expect seen(tab) == earlier
  }

  expect tab.is_disabled("Undo")
  for later in standing[1..] {
    if places.get(rng.below(4)) is some(place) {
      tab.press_in(place, "ctrl+shift+z")
    } else {
      tab.click("Redo")
    }

    expect seen(tab) == later
  }
}

data Seen { dedication: Text, rim: Text, area_count: Int }

fn seen(tab: BrowserTab) -> Seen {
  area_count = tab.count(css("#stage .area"))
  Seen { dedication: tab.value("Dedication"), rim: tab.value("Rim"), area_count }
}

test "Ctrl+Z in the dedication goes on from where Undo left off" {
  tab = open_tab("/")
  tab.type("Dedication", "For Ann")
  wait(3s)
  tab.press("ctrl+a")
  tab.press("backspace")
  tab.click("Undo")
  tab.press_in("Dedication", "ctrl+z")
  expect tab.value("Dedication").starts_with("To Eleanor")
}

test "Ctrl+Z doesn't double a measurement that was rubbed out and came back" {
  tab = open_tab("/")
  tab.click("Screw 2")
  tab.press_in("Width", "ctrl+a")
  tab.press("backspace")
  tab.press("tab")
  tab.press_in("Width", "ctrl+z")
  tab.press("tab")
  expect tab.value("Width") == "2"
}

test "words that a stray key replaces come back, even in the middle of a burst" {
  tab = open_tab("/")
  tab.type("Dedication", "For Ann and ")
  tab.press("ctrl+a")
  tab.press("l")
  tab.press("ctrl+z")
  expect tab.value("Dedication") == "For Ann and "
}

test "Ctrl+Z takes back an entry that's being typed, and nothing before it" {
  entry = each("2", "", "99")
  tab = open_tab("/")
  tab.click("Add screw")
  tab.type("Rim", entry)
  tab.press("ctrl+z")
  expect tab.value("Rim") == "1" and tab.is_focused("Rim") and tab.is_visible("Screw 7")
  tab.press("ctrl+z")
  expect not tab.is_visible("Screw 7")
}

test "Ctrl+Y redoes in the dedication" {
  tab = open_tab("/")
  tab.type("Dedication", "For Ann")
  tab.press("ctrl+z")
  tab.press("ctrl+y")
  expect tab.value("Dedication") == "For Ann"
}

test "Ctrl+Shift+Z and Ctrl+Y redo one step on every screen, except in the customer's name" {
  set_time_limit(120s)
  key = each("ctrl+shift+z", "ctrl+y")
  tab = open_tab("/")
  tab.type("Dedication", "Ann")
  for _ in 0..7 { tab.click("Add screw") }
  for _ in 0..7 { tab.click("Undo") }
  var screws = 6
  for (screen, place, steps) in [
    ("Layout", "Dedication", 1),
    ("Layout", "Rim", 1),
    ("Layout", "Metal", 1),
    ("Layout", "Add screw", 1),
    ("Customer’s proof", "Print the proof", 1),
    ("Customer’s proof", "Customer’s name", 0),
    ("Engraver’s sheet", "Print the sheet", 1),
  ] {
    tab.click(screen)
    tab.press_in(place, key)
    tab.click("Layout")
    screws += steps
    expect (place, tab.count(css("#stage .area[data-kind=screw]"))) == (place, screws)
  }
}

// A test can't open a field's menu. But the page has no use for these keys, and the test's browser
// runs its own Undo command for them, as it does for the menu.
fn undo_as_the_menu_does(tab: BrowserTab) { tab.press("ctrl+alt+z") }

test "Undo from the dedication's menu brings back what was deleted, once" {
  tab = open_tab("/")
  tab.click("New job")
  tab.click("Bare back")
  tab.type("Dedication", "For Ann")
  wait(3s)
  tab.press("ctrl+a")
  tab.press("backspace")
  undo_as_the_menu_does(tab)
  expect tab.value("Dedication") == "For Ann" and engraved(tab) == ["For Ann"]
  tab.press("ctrl+y")
  expect tab.value("Dedication") == "" and tab.is_disabled("Redo")
}

test "Undo from a field's menu goes back through the job's history, whichever field it's in" {
  field = each("Dedication", "Rim")
  tab = open_tab("/")
  var standing: List<Seen> = [seen(tab)]
  tab.type("Dedication", "Bo")
  standing.push(seen(tab))
  enter(tab, "Rim", "0.5")
  standing.push(seen(tab))
  tab.click("Add screw")
  tab.focus(field)
  for earlier in reverse standing {
    undo_as_the_menu_does(tab)
    expect seen(tab) == earlier
  }
}

test "Undo from the menu of the customer's name leaves the job alone" {
  tab = open_tab("/")
  tab.type("Dedication", "Ann")
  tab.click("Customer’s proof")
  tab.type("Customer’s name", "Tom")
  undo_as_the_menu_does(tab)
  expect tab.value("Customer’s name") != "Tom" and tab.texts(css("blockquote p")) == ["Ann"]
}
