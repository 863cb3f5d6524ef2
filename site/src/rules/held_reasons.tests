import ./helpers { arc, held, proposals_for, raised, reason, reason_for, solid, straight }
import ./proof { Limits }
import ./templates { Template }

fn birthday(initials: Int, date: Int, cut_width: Int = 150) -> Job {
  job = Job { ..solid("J.R.W.\nHappy 50th, Dad\n14.06.2027"), limits: Limits { cut_width } }
  held(held(job, 2, 0, 1, size: initials), 4, 4, 5, size: date)
}

test "a line that's too tall is given the most that fits, which then works" {
  expect reason_for(birthday(5000, 1200)) == Reason {
    text: "“J.R.W.” on Guide 2 doesn’t fit at 5.00 mm. The most that fits is 4.00 mm.",
    held_guides: [2],
  }

  expect not proposals_for(birthday(4000, 1200)).is_empty()
}

test "a line that's too small is given the least that would do, before any that's too tall" {
  expect reason_for(birthday(each(3500, 5000), 1200, cut_width: 300)) == Reason {
    text: "“14.06.2027” on Guide 4 needs capitals of at least 1.50 mm, for this width of cut. It’s held at 1.20 mm.",
    held_guides: [4],
  }

  expect not proposals_for(birthday(3500, 1500, cut_width: 300)).is_empty()
}

test "of two lines with the same trouble, the earlier is named" {
  expect reason(birthday(950, 300)).starts_with(
    "“J.R.W.” on Guide 2 needs capitals of at least 1.00 mm, for the engraver’s minimum."
  )
  expect reason(birthday(5000, 6000)).starts_with("“J.R.W.”")
}

test "a line with no height of its own is too small if the tallest capitals are" {
  job = held(solid("Ann"), 2, 0, 1)
  expect reason(Job { ..job, tallest: 1400 }).ends_with(
    "1.45 mm, for the engraver’s minimum. Give it that height, or allow taller capitals."
  )
  expect reason(Job { ..job, limits: Limits { least_height: 4900 } })
    .ends_with("7.00 mm, for the engraver’s minimum. No line can be over 6.00 mm.")
}

test "words may fit their guide at no height" {
  job = Job { ..Template.display.job(), dedication: "Congratulations" }
  expect reason(held(job, 1, 0, 1))
    .starts_with("“Congratulations” on Guide 1 fits that guide at no height")
}

test "two held lines that are out of order are both named, before any lack of room" {
  job = held(held(held(solid("A B C D E"), 1, 0, 1), 3, 1, 2), 2, 3, 4)
  expect reason(job).starts_with("“B” on Guide 3 and “D” on Guide 2 would be read out of order.")
  expect reason_for(job).held_guides == [3, 2]
}

test "the other words may have no room before, between or after the held ones" {
  job = solid("A\nB\nC")
  expect reason(held(held(job, 1, 1, 2), 4, 2, 3))
    == "The words before “B” on Guide 1 have no room. Add, move or lengthen a guide for them."
  expect reason(held(held(job, 2, 0, 1), 3, 2, 3))
    .starts_with("The words between “A” on Guide 2 and “C” on Guide 3 have no room.")
  expect reason(held(held(job, 1, 0, 1), 4, 1, 2))
    .starts_with("The words after “B” on Guide 4 have no room.")
}

test "the page still says when the other words need more guides, taller capitals or a finer cut" {
  expect reason(held(solid("A\nB\nC\nD\nE"), 1, 0, 1)).contains("has 5 lines, and the back has 4")
  expect reason(Job { ..held(solid("Ann BO"), 1, 0, 1, size: 1500), tallest: 900 })
    .contains("capitals have to be 1.00 mm")
  expect reason(Job {
    ..held(solid("A {"H".repeat(14)}"), 3, 0, 1),
    limits: Limits { cut_width: 300 },
  }).contains("this cut needs capitals of 1.50 mm")
}

test "the only room may be where the other words would be misread" {
  // The arc comes first in the usual order, but its words lie below the straight guide's.
  guides = [arc(1, 13_000, 75, 6000), straight(2, 0, 10_000, 8000)]
  expect reason(held(Job { ..solid("A B"), guides }, 1, 0, 1))
    .starts_with("With “A” on Guide 1, the other words have no room where they’d be read in order.")
}

test "no hold is blamed if there's none, or if the dedication is too long to try" {
  expect reason_for(solid("A\nB\nC\nD\nE")) == Reason {
    text: "The dedication has 5 lines, and the back has 4 guides. Add a guide, or join two lines.",
  }

  expect reason_for(held(solid("A ".repeat(151)), 1, 0, 1))
    == Reason { text: "This page lays out up to 300 characters. Shorten the dedication." }
}

test "a held line is too small if its raised letters are, and they're never lowered instead" {
  job = held(solid("50th"), 2, 0, 1, size: 2100)
  expect not proposals_for(job).is_empty()
  expect reason(raised(job))
    == "“50th” on Guide 2 needs capitals of at least 2.15 mm, for the engraver’s minimum. It’s held at 2.10 mm. Even, Bold and Discreet would fit without Raise ordinals."
  expect reason(Job { ..raised(job), limits: Limits { cut_width: 300 } })
    .contains("at least 2.25 mm, for this width of cut.")
}

test "taller capitals aren't advised for a held line, if other words need more than there can be" {
  job = Job { ..raised(solid("Dad 21st")), limits: Limits { least_height: 3000 } }
  expect reason(held(job, 2, 0, 1)).ends_with(
    "at least 4.30 mm, for the engraver’s minimum. Other words need 6.45 mm, and no line can be over 6.00 mm."
  )
}
