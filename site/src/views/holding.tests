import test_tabs { BrowserTab, css, open_tab, wait }
import ../helpers {
  approve_as, code, drag, engraved, enter, for_james, heights, hold, open_job, point, select,
}

with test_tabs

// The words in the list of guides, with brackets round those that are marked as held. The picture
// has to mark the same ones.
fn listed(tab: BrowserTab) -> Text {
  var rows = List<Text>()
  for i, text in tab.texts(css(".guide-row .words")) {
    marks = tab.count(css("li:nth-child({i + 1}) .guide-row .held"))
    expect tab.count(css("#stage .guide.held[data-number='{i + 1}'] .lock")) == marks
    rows.push(if marks == 1 { "[{text}]" } else { text.replace("No words on this guide", "-") })
  }

  rows.join(" / ")
}

fn press(tab: BrowserTab, keys: Str) {
  for key in keys.words() { tab.press(key) }
}

fn choices(tab: BrowserTab, field: Int) -> List<Text> {
  tab.texts(css(".holding label:nth-of-type({field}) option"))
}

test "three words are held on a guide that had only some of them" {
  tab = open_job("MATT & CHARLOTTE\n14.06.2027", back: "Display back")
  expect listed(tab) == "MATT / & CHARLOTTE / 14.06.2027"
  hold(tab, "Guide 2", "MATT (1)", "CHARLOTTE (3)")
  expect listed(tab) == "- / [MATT & CHARLOTTE] / 14.06.2027"
  expect heights(tab) == ["1.95 mm", "1.95–2.40 mm", "1.00 mm"]
  tab.click("Undo")
  expect listed(tab) == "MATT / & CHARLOTTE / 14.06.2027"
  tab.click("Redo")
  tab.reload()
  expect listed(tab) == "- / [MATT & CHARLOTTE] / 14.06.2027"
}

test "a repeated word is held by its place, until its guide is removed" {
  set_time_limit(120s)
  tab = open_job("EVER AND EVER")
  hold(tab, "Guide 4", "EVER (3)", "EVER (3)")
  for style in ["Even", "Discreet"] {
    tab.click(style)
    expect listed(tab).ends_with(" / [EVER]") and engraved(tab).join(" ") == "EVER AND EVER"
  }

  tab.click("Guide 3")
  expect heights(tab).size == 2 and choices(tab, 1) == ["EVER (1)", "AND (2)"]
  tab.press_in("Dedication", "ctrl+end")
  press(tab, "left ".repeat(5) + "shift+left ".repeat(3) + "&")
  expect tab.value("Dedication") == "EVER & EVER" and listed(tab).ends_with(" / [EVER]")
  tab.click("Guide 4")
  tab.click("Remove Guide 4")
  expect engraved(tab).join(" ") == "EVER & EVER" and not listed(tab).has('[')
}

test "the last word can't be past a line break, or past another guide's words" {
  tab = open_job("A B\nC D E F")
  hold(tab, "Guide 3", "E (5)", "E (5)")
  tab.click("Guide 1")
  tab.type("First word", "A (1)")
  expect choices(tab, 2) == ["A (1)", "B (2)"]
  tab.type("First word", "C (3)")
  expect choices(tab, 2) == ["C (3)", "D (4)"]
}

test "words that were picked and not held are forgotten when the dedication changes" {
  tab = open_job("A B C")
  tab.click("Guide 4")
  tab.type("First word", "C (3)")
  tab.type("Dedication", "")
  expect tab.is_visible("There are no words that this guide can hold.")
  tab.paste("Dedication", "A ".repeat(151))
  expect tab.is_visible("There are no words that this guide can hold.")
  tab.type("Dedication", "X")
  tab.click("Hold these words")
  expect listed(tab) == "- / - / - / [X]"
}

test "words that were picked and not held are forgotten when others are held" {
  tab = open_job("A\nB\nC\nD")
  tab.click("Guide 2")
  tab.type("First word", "C (3)")
  tab.click("Hold this line")
  tab.click("Hold these words")
  expect listed(tab) == "A / [B] / C / D"
}

test "a line is held with one press, and one hold or all can be released" {
  tab = open_job("A\nB\nC\nD")
  for guide in ["Guide 1", "Guide 2", "Guide 4"] {
    tab.click(guide)
    tab.click("Hold this line")
  }

  expect listed(tab) == "[A] / [B] / C / [D]"
  tab.click("Release this line")
  expect listed(tab) == "[A] / [B] / C / D"
  tab.click("Release all")
  expect listed(tab) == "A / B / C / D" and not tab.is_visible("Release all")
}

const height = "Height of capitals"

fn open_birthday() -> BrowserTab {
  tab = open_job("J.R.W.\nHappy 50th, Dad\n14.06.2027")
  hold(tab, "Guide 2", "J.R.W. (1)", "J.R.W. (1)")
  enter(tab, height, "3.5")
  hold(tab, "Guide 4", "14.06.2027 (5)", "14.06.2027 (5)")
  enter(tab, height, "1.20")
  tab
}

test "large initials and a small date keep their heights, after a reload too" {
  tab = open_birthday()
  for _ in 0..2 {
    expect listed(tab) == "- / [J.R.W.] / Happy 50th, Dad / [14.06.2027]"
    expect tab.texts(css(".guide-row .held")) == ["Held at 3.50 mm", "Held at 1.20 mm"]
    expect tab.texts(css(".proposal b")) == ["Even", "Discreet"]
    tab.reload()
  }
}

test "the sheet and the list of letters give each line's own height, and don't mark the holds" {
  set_time_limit(120s)
  (style, middle) = each(("Even", "2.15"), ("Discreet", "1.45"))
  tab = open_birthday()
  tab.click(style)
  approve_as(tab, "Tom")
  expect tab.count(css(".held, .lock")) == 0 and not tab.screen().contains("Held")
  tab.click("Engraver’s sheet")
  expect tab.count(css(".held, .lock")) == 0 and not tab.screen().contains("Held")
  expect tab.texts(css("#runs td:nth-child(7)")) == ["3.50", middle, "1.20"]
  by_letter = "3.50 ".repeat(6) + "{middle} ".repeat(13) + "1.20 ".repeat(10)
  expect tab.texts(css("#letters td:nth-child(6)")).join(" ") == by_letter.trim()
}

test "a height that a line can't have is turned down, and a blank one is left to the style" {
  tab = open_birthday()
  select(tab, "Guide 2")
  for entry in ["3.52", "0.25", "6.05", "3..5"] {
    enter(tab, height, entry)
    expect tab.texts(css("[role=alert]"))
      == ["Enter 0.30 to 6.00, in steps of 0.05. It’s still 3.50."]
    expect tab.value(height) == "3.50" and heights(tab)[0] == "1.20–3.50 mm"
  }

  enter(tab, height, "")
  expect tab.texts(css(".guide-row .held")) == ["Held", "Held at 1.20 mm"]
  expect tab.count(css("[role=alert]")) == 0 and heights(tab)[0] == "1.20–2.15 mm"
}

test "an approval stands until a hold changes the strokes, and a new job has no holds" {
  set_time_limit(120s)
  tab = open_job("J.R.W.\nHappy 50th, Dad\n14th June 2027")
  approve_as(tab, "Tom")
  expect tab.has_text(css(".facts"), "Proof 8F9E-3A01")
  tab.click("Layout")
  tab.click("Guide 2")
  tab.click("Hold this line")
  tab.click("Customer’s proof")
  expect tab.has_text(css(".facts"), "Proof 8F9E-3A01") and tab.is_visible("Approved")
  tab.click("Layout")
  enter(tab, height, "2")
  expect not tab.is_visible("Approved")
  tab.click("Engraver’s sheet")
  expect tab.texts(css("#runs td:nth-child(7)")) == ["2.40", "2.00", "2.40", "2.40"]
  tab.click("Undo")
  expect tab.is_visible("Approved")
  tab.click("New job")
  tab.click("Keep the dedication")
  tab.click("Solid back")
  expect listed(tab).starts_with("J.R.W. / Happy 50th, Dad") and not listed(tab).has('[')
}

fn trouble(tab: BrowserTab) -> Text { tab.texts(css(".trouble")).join("") }

test "a height that can't be kept is explained, and the one that's given then works" {
  tab = open_birthday()
  select(tab, "Guide 2")
  enter(tab, height, "5")
  expect trouble(tab).ends_with("The most that fits is 4.00 mm.") and engraved(tab) == []
  expect listed(tab) == "- / [J.R.W.] / - / [14.06.2027]"
  enter(tab, "Width of cut", "0.3")
  expect trouble(tab).starts_with("“14.06.2027” on Guide 4 needs capitals of at least 1.50 mm")
  expect tab.texts(css(".releases button")) == ["Release “14.06.2027” from Guide 4"]
  tab.click("Undo")
  enter(tab, height, "4")
  expect trouble(tab) == "" and heights(tab)[0] == "1.20–4.00 mm"
}

test "a hold that leaves no room for the other words is released from its message, on any screen" {
  tab = open_birthday()
  tab.click("Release all")
  hold(tab, "Guide 3", "J.R.W. (1)", "J.R.W. (1)")
  tab.click(each("Layout", "Customer’s proof"))
  expect trouble(tab).starts_with("The words after “J.R.W.” on Guide 3 have no room.")
  tab.click("Release “J.R.W.” from Guide 3")
  expect trouble(tab) == ""
}

test "words that fit their guide at no height stay in its row" {
  tab = open_job("Congratulations", back: "Display back")
  hold(tab, "Guide 1", "Congratulations (1)", "Congratulations (1)")
  expect trouble(tab).contains("fits that guide at no height") and heights(tab) == []
  expect listed(tab) == "[Congratulations] / - / -"
}

test "a dragged line stays on its guide all the way, and Undo or Escape takes back move and hold" {
  tab = open_job("J.R.W.")
  point(tab, 0.0, 3.2)
  tab.pointer_down()
  expect listed(tab) == "- / J.R.W. / - / -"
  for y in [4.0, 5.0, 6.0, 7.0, 7.5] {
    point(tab, 0.0, y)
    expect listed(tab) == "- / [J.R.W.] / - / -" and heights(tab) == ["2.40 mm", "1.00 mm"]
  }

  if each(true, false) {
    tab.pointer_up()
    expect listed(tab) == "- / [J.R.W.] / - / -" and tab.value("Above centre") == "7.5"
    tab.click("Undo")
  } else {
    tab.press("escape")
    tab.pointer_up()
  }

  expect listed(tab) == "- / J.R.W. / - / -" and tab.value("Above centre") == "3.2"
}

test "a nudge holds the line of the chosen style in the same step, and keeps its height" {
  tab = open_job("EVER AND EVER")
  tab.click("Discreet")
  tab.click("Guide 2")
  tab.press("up")
  expect listed(tab) == "- / [EVER AND EVER] / - / -" and tab.value("Above centre") == "3.3"
  tab.press("ctrl+z")
  expect listed(tab) == "- / EVER AND EVER / - / -" and tab.value("Above centre") == "3.2"
  tab.press("ctrl+y")
  enter(tab, height, "1.5")
  tab.press_in("Guide 2", "up")
  expect tab.value(height) == "1.50" and tab.value("Above centre") == "3.4"
}

test "a click, a dot, a typed measurement, an empty guide and an area hold nothing" {
  tab = open_job("J.R.W.")
  drag(tab, (0.0, 3.2), (0.05, 3.2))
  drag(tab, (12.0, 3.2), (13.0, 3.2))
  enter(tab, "Above centre", "3.5")
  expect tab.value("Length") == "26" and listed(tab) == "- / J.R.W. / - / -"
  drag(tab, (0.0, -13.0), (0.0, -12.0))
  tab.press("up")
  expect tab.value("Radius") == "11.9"

  // The serial number has the same id as Guide 2.
  drag(tab, (0.0, -7.0), (0.0, -8.0))
  tab.press("up")
  expect tab.value("Above centre") == "-7.9" and listed(tab) == "- / J.R.W. / - / -"
}

test "a held line that's dragged past another is explained, and can be dragged back or released" {
  tab = open_job("ANN\nBEN")
  hold(tab, "Guide 2", "ANN (1)", "ANN (1)")
  hold(tab, "Guide 3", "BEN (2)", "BEN (2)")
  drag(tab, (0.0, 3.2), (0.0, -4.0))

  // The two guides have changed numbers.
  expect listed(tab) == "- / [BEN] / [ANN] / -" and heights(tab) == []
  expect trouble(tab)
    .starts_with("“ANN” on Guide 3 and “BEN” on Guide 2 would be read out of order.")
  drag(tab, (0.0, -4.0), (0.0, 4.0))
  expect engraved(tab) == ["ANN", "BEN"]
  tab.click("Undo")
  tab.click("Release “BEN” from Guide 2")
  expect listed(tab) == "- / - / [ANN] / BEN" and heights(tab)[0] == "2.00 mm"
}

test "a held date follows its edits a key at a time, until a line break releases it" {
  set_time_limit(120s)
  tab = open_job("For Ann\n14 June 2027")
  hold(tab, "Guide 4", "14 (3)", "2027 (5)")
  enter(tab, height, "1.5")
  tab.press_in("Dedication", "ctrl+home")
  press(tab, "right ".repeat(4) + "d e a r space ctrl+end")
  press(tab, "left ".repeat(5) + "backspace ".repeat(4) + "J u l y ctrl+end space")
  tab.paste("Dedication", "♥")
  expect tab.value("Dedication") == "For dear Ann\n14 July 2027 ♥"
  expect listed(tab).ends_with(" / [14 July 2027 ♥]") and tab.value(height) == "1.50"
  expect tab.texts(css(".released")) == []
  wait(3s)
  press(tab, "left ".repeat(7) + "enter")
  expect tab.texts(css(".released")) == ["Your edit released “14 July 2027 ♥” from Guide 4."]
  expect not listed(tab).has('[')
  tab.press("ctrl+z")
  expect listed(tab).ends_with(" / [14 July 2027 ♥]") and tab.value(height) == "1.50"
  expect tab.texts(css(".released")) == []
}

test "each released hold is named while the typing goes on, until another kind of change" {
  tab = open_birthday()
  tab.type("Dedication", "For Ann")
  drag(tab, (0.0, 3.2), (0.0, 3.2))
  expect tab.texts(css(".released")) == [
    "Your edit released “J.R.W.” from Guide 2.",
    "Your edit released “14.06.2027” from Guide 4.",
  ]
  tab.click("Discreet")
  expect tab.texts(css(".released")) == []
}

test "two tabs share the holds, and an edit in one drops a drag's hold in the other" {
  first = open_job("J.R.W.")
  second = open_tab("/")
  point(first, 0.0, 3.2)
  first.pointer_down()
  point(first, 0.0, 5.0)
  second.type("Dedication", "A\nB\nC\nD")
  hold(second, "Guide 4", "D (4)", "D (4)")
  wait(1s)
  first.pointer_up()
  expect listed(first) == "A / B / C / [D]" and listed(second) == listed(first)
}

test "words are chosen, held, sized and released by keyboard, and the guide stays put" {
  set_time_limit(120s)
  tab = open_job("A B C")

  // This moves the test to Chromium, where a select has its own keys.
  _ = tab.bounding_box(css("#stage"))
  tab.press_in("Guide 4", "enter")
  press(tab, "tab down tab down tab enter tab 2 enter")
  expect listed(tab).ends_with(" / [B C]") and tab.value("Radius") == "13"
  expect tab.texts(css(".guide-row .held")) == ["Held at 2.00 mm"]
  press(tab, "shift+tab ".repeat(4) + "enter")
  expect not listed(tab).has('[')
  tab.press("tab")
  expect tab.is_focused("First word")
}

test "on a phone a finger holds a line, and long words don't widen the page" {
  set_time_limit(120s)
  tab = open_job("J.R.W.")
  tab.resize(360, 740)
  tab.finger_down(css("#stage"), 0.0, -3200.0)
  tab.finger_move(css("#stage"), 0.0, -7500.0)
  tab.finger_up()
  tab.type(height, "2")
  tab.finger_down(css("#stage"), 0.0, -7500.0)
  tab.finger_up()
  expect listed(tab) == "- / [J.R.W.] / - / -" and heights(tab) == ["2.00 mm"]
  tab.press_in("Dedication", "ctrl+a")
  tab.paste("Dedication", "W".repeat(60))
  expect not tab.overflows_horizontally(css("html"))
  tab.tap(css(".releases button"))
  expect listed(tab) == "- / - / - / -"
}

test "a height that's far too tall doesn't stop the next guide from being dragged" {
  tab = open_job("Ég")
  hold(tab, "Guide 3", "Ég (1)", "Ég (1)")
  enter(tab, height, "6")
  drag(tab, (0.0, 3.2), (0.0, 6.0))
  expect tab.attribute("Guide 2", "aria-pressed") == "true" and tab.value("Above centre") == "6"
}

test "a saved job still opens if a hold has lost its words or its guide" {
  tab = open_job("A\nB\nC\nD")
  hold(tab, "Guide 1", "A (1)", "A (1)")
  hold(tab, "Guide 4", "D (4)", "D (4)")
  (sound, damaged) = each((`"to":4`, `"to":9`), (`"guide":4`, `"guide":9`))
  tab.store(:local, "job", (tab.stored(:local, "job") else "").replace(sound, damaged))
  tab.reload()
  expect listed(tab) == "[A] / B / C / D"
}

// The display back with its upper arcs moved, and the last of some words held on the lower one.
fn open_ring(dedication: Str, outer: (Str, Str), inner: (Str, Str)) -> BrowserTab {
  tab = open_job("", back: "Display back")
  for (guide, (radius, angle)) in [("Guide 1", outer), ("Guide 2", inner)] {
    select(tab, guide)
    enter(tab, "Radius", radius)
    enter(tab, "Angle from 12", angle)
  }

  tab.type("Dedication", dedication)
  last = "2027 ({dedication.words().list().size})"
  hold(tab, "Guide 3", last, last)
  enter(tab, height, "1.90")
  tab
}

fn strokes(tab: BrowserTab) -> List<Text?> {
  [1, 2, 3].map(number => {
    cuts = css("#stage .guide[data-number='{number}'] :nth-child(1 of .engraving) .cuts")
    if tab.count(cuts) == 0 { none } else { tab.attribute(cuts, "d") }
  })
}

test "with one line held, holding the others where they lie changes nothing, after a reload too" {
  set_time_limit(240s)
  (dedication, outer, inner) = each(
    ("For my Dad 2027", ("15.7", "329"), ("12.8", "4")),
    ("Dear Mary 2027", ("15.3", "60"), ("11.1", "300")),
    ("For my Dad 2027", ("15.3", "350"), ("12.6", "305")),
  )
  tab = open_ring(dedication, outer, inner)
  for style in tab.texts(css(".proposal b")) {
    for guides in [["Guide 1", "Guide 2"], ["Guide 2", "Guide 1"]] {
      tab.click(style)
      (before, unheld) = (strokes(tab), listed(tab))
      for guide in guides {
        select(tab, guide)
        if tab.is_visible("Hold this line") { tab.click("Hold this line") }
        expect strokes(tab) == before
      }

      expect listed(tab) != unheld
      tab.reload()
      expect strokes(tab) == before
      for guide in guides {
        select(tab, guide)
        if tab.is_visible("Release this line") { tab.click("Release this line") }
      }
    }
  }
}

test "on opposite arcs, the first word is on the left and inner one" {
  tab = open_ring("Dear Mary 2027", ("15.3", "60"), ("11.1", "300"))
  select(tab, "Guide 1")
  expect listed(tab) == "Dear / Mary / [2027]" and tab.value("Radius") == "11.1"
  expect heights(tab)[0] == "1.90–2.40 mm"
}

test "a drag, a nudge or the pickers keep the layout too, when they hold a line where it lies" {
  set_time_limit(120s)
  tab = open_ring("For my Dad 2027", ("15.3", "350"), ("12.6", "305"))
  expect listed(tab) == "For / my Dad / [2027]"
  before = strokes(tab)
  select(tab, "Guide 1")
  match each(0..3) {
    0 => tab.click("Hold these words")
    1 => press(tab, "up down")
    else => {
      point(tab, -10.3, 7.2)
      tab.pointer_down()
      point(tab, -9.0, 7.2)
      point(tab, -10.3, 7.2)
      tab.pointer_up()
    }
  }

  expect listed(tab) == "[For] / my Dad / [2027]" and strokes(tab) == before
}

test "a nudge in the middle of a drag drops the drag, and holds the line as it was" {
  tab = open_job("J.R.W.")
  point(tab, 0.0, 3.2)
  tab.pointer_down()
  point(tab, 0.0, 7.0)
  tab.press("up")
  tab.pointer_up()
  expect listed(tab) == "- / [J.R.W.] / - / -" and tab.value("Above centre") == "3.3"
}

// README.md's example, approved, with Guide 3's line held and then Guide 1's.
fn open_held_example() -> BrowserTab {
  tab = open_job(for_james)
  approve_as(tab, "Ann Lee")
  tab.click("Layout")
  for guide in ["Guide 3", "Guide 1"] {
    select(tab, guide)
    tab.click("Hold this line")
  }

  tab
}

fn saved_job(tab: BrowserTab) -> Text { tab.stored(:local, "job") else panic("it's been saved") }

test "a saved job keeps its holds and approval, with no order for them or a stray guide in it" {
  set_time_limit(120s)
  tab = open_held_example()
  (before, order) = (listed(tab), `"hold_order":[3,1],`)
  expect saved_job(tab).contains(order) and before.bytes.count(it => it == '[') == 2
  tab.store(:local, "job", saved_job(tab).replace(order, each("", `"hold_order":[2,3,1],`)))
  tab.reload()
  expect listed(tab) == before and code(tab) == "343F-C346" and tab.is_visible("Approved")
}

test "a saved job that can't be read opens as the sample" {
  set_time_limit(120s)
  tab = open_held_example()
  tab.store(:local, "job", "{saved_job(tab).first_bytes(100)}")
  tab.reload()
  expect code(tab) == "1CC3-27E5" and not tab.is_visible("Approved")
}

test "one Undo of Release all brings back the holds, their layout and its approval" {
  set_time_limit(120s)
  tab = open_ring("For my Dad 2027", ("15.3", "350"), ("12.6", "305"))
  approve_as(tab, "Tom")
  expect code(tab) == "5BCD-546B"
  select(tab, "Guide 1")
  tab.click("Hold this line")
  tab.click("Release all")
  expect code(tab) == "4DE0-3066" and heights(tab)[0] == "2.40 mm"
  expect not tab.is_visible("Approved")
  tab.click("Undo")
  for _ in 0..2 {
    expect listed(tab) == "[For] / my Dad / [2027]"
    expect code(tab) == "5BCD-546B" and tab.is_visible("Approved")
    tab.reload()
  }
}

test "once words are held, the reason why nothing fits names them and offers to release them" {
  tab = open_job("With all our love and thanks", back: "Bare back")
  expect trouble(tab)
    == "The room runs out at “thanks”, word 6 of 6. Add or lengthen a guide, or shorten the dedication."
  expect tab.count(css(".releases")) == 0
  hold(tab, "Guide 1", "With (1)", "love (4)")
  expect trouble(tab)
    == "The words after “With all our love” on Guide 1 have no room. Add, move or lengthen a guide for them."
  expect tab.texts(css(".releases button")) == ["Release “With all our love” from Guide 1"]
}

test "New job ends the message about a released hold, even on the same back" {
  tab = open_job("Ann")
  hold(tab, "Guide 2", "Ann (1)", "Ann (1)")
  tab.type("Dedication", "")
  expect tab.count(css(".released")) == 1
  tab.click("New job")
  tab.click("Solid back")
  expect tab.count(css(".released")) == 0
}
