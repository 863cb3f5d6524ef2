import test_tabs { BrowserTab, css, open_tab, wait }
import ../helpers { approve_as, enter, open_earlier_job }

with test_tabs

fn is_approved(tab: BrowserTab) -> Bool { tab.is_visible("Approved") }

test "both proofs show the strokes that were laid out" {
  tab = open_tab("/")
  tab.type("Dedication", "Ann,  Bo")
  tab.click("Discreet")
  strokes = tab.attribute(css("#stage .cuts"), "d")
  tab.click("Customer’s proof")
  expect strokes is not none and tab.attribute(css("figure .cuts"), "d") == strokes
  expect tab.attribute(css(".coin .cuts"), "d") == strokes
  expect tab.texts(css(".facts"))[0].starts_with("Capitals 1.45 mm tall")
}

test "the words are spelled out line by line" {
  tab = open_tab("/")
  tab.click("Customer’s proof")
  expect tab.texts(css("blockquote p"))
    == ["To Eleanor, with all my love", "every hour is yours", "14 June 2027 ♥"]
}

test "approving takes a tick and a name, and outlasts a reload" {
  tab = open_tab("/")
  tab.click("Customer’s proof")
  tab.click("Approve this proof")
  expect tab.has_text(css(".problem"), "Tick the box")
  tab.click("I’ve checked every word, name and date")
  tab.click("Approve this proof")
  expect tab.has_text(css(".problem"), "Type the name") and not is_approved(tab)
  enter(tab, "Customer’s name", "Tom Reed")
  expect tab.has_text(css(".approved"), "Approved by Tom Reed on")
  tab.reload()
  expect is_approved(tab)
  tab.click("Customer’s proof")
  tab.click("Withdraw approval")
  expect not is_approved(tab)
}

test "a change voids the approval, and undoing the change restores it" {
  tab = open_tab("/")
  approve_as(tab, "Tom")
  tab.click("Layout")
  tab.click("Bold")
  tab.click("Customer’s proof")
  expect not is_approved(tab) and tab.has_text(css(".lapsed"), "changed since Tom approved it")
  tab.click("Undo")
  expect is_approved(tab)
}

test "an approval from before bars had a choice of ends still stands, with the same code" {
  tab = open_earlier_job()
  tab.click("Customer’s proof")
  expect tab.has_text(css(".approved"), "Approved by Ann Lee")
  expect tab.texts(css(".facts")) == ["Capitals 1.60 mm tall · Proof 84B8-3C9B"]
}

test "the tick is cleared if another tab changes the words" {
  (counter, office) = (open_tab("/"), open_tab("/"))
  counter.click("Customer’s proof")
  counter.click("I’ve checked every word, name and date")
  office.type("Dedication", "Something else")
  wait(1s)
  expect not counter.is_checked("I’ve checked every word, name and date")
}

test "a proof with a crossed box can't be approved" {
  tab = open_tab("/")
  tab.type("Dedication", "Ann @ Bo")
  tab.click("Customer’s proof")
  expect tab.is_disabled("Approve this proof") and tab.texts(css("[role=alert] li")) == ["@ U+0040"]
}

test "with no layout there's nothing to approve" {
  tab = open_tab("/")
  tab.type("Dedication", "")
  tab.click("Customer’s proof")
  expect tab.is_visible("There’s no proof yet")
  tab.click("Back to the layout")
  expect tab.is_visible("Proposals")
}

// The browser has 96 pixels to its inch.
fn width_in_mm(tab: BrowserTab, selector: Str) -> F64 {
  tab.bounding_box(css(selector)).width * 25.4 / 96.0
}

test "life size follows the matched screen, but not on paper" {
  tab = open_tab("/")
  tab.click("Customer’s proof")
  expect width_in_mm(tab, ".coin svg").is_near(38.0, 0.05)
  expect width_in_mm(tab, "figure .watch") > 76.0
  tab.click("Match this screen")
  tab.type("Width of the card", "1500")
  wait(1s)
  expect width_in_mm(tab, ".bank-card").is_near(80.97, 0.05)
  tab.click("They match")
  tab.reload()
  tab.click("Customer’s proof")
  expect width_in_mm(tab, ".coin svg").is_near(57.0, 0.05)
    and width_in_mm(tab, ".ruler").is_near(30.0, 0.05)
  tab.set_printing(true)
  expect width_in_mm(tab, ".coin svg").is_near(38.0, 0.05)
    and width_in_mm(tab, ".ruler").is_near(20.0, 0.05)
}

test "Ctrl+Z in the customer's name leaves the job alone" {
  tab = open_tab("/")
  tab.type("Dedication", "Ann")
  tab.click("Customer’s proof")
  tab.type("Customer’s name", "Tom")
  tab.press("ctrl+z")
  expect tab.value("Customer’s name") != "Tom" and tab.texts(css("blockquote p")) == ["Ann"]
}
