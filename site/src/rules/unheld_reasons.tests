import ./back { Back }
import ./helpers { raised, reason, straight }
import ./proof { Limits }
import ./templates { Template }

// The bare back has one straight guide, 24 mm long.
fn bare(dedication: Str) -> Job { Job { ..Template.bare.job(), dedication } }

test "missing words or guides are asked for" {
  expect reason(bare(" \n")).starts_with("Type the customer’s dedication")
  expect reason(Job { ..bare("Ann"), guides: [] }).starts_with("Add an arc")
  expect reason(bare("Ann\n\nBo\n"))
    .starts_with("The dedication has 2 lines, and the back has 1 guide.")
}

test "the capitals that the minimum needs are given, if they're taller than is allowed" {
  expect reason(Job { ..bare("Ann"), tallest: 1400 })
    .contains("1.00 mm, capitals have to be 1.45 mm")
}

fn widely_cut(dedication: Str) -> Job {
  Job { ..bare(dedication), limits: Limits { cut_width: 300 } }
}

test "the capitals that the cut needs are given, if they're taller than is allowed" {
  expect reason(widely_cut("ÉTÉ")).contains("this cut needs capitals of 2.45 mm")

  // The minimum needs more than is allowed too, but 1.45 mm still wouldn't do.
  expect reason(Job { ..widely_cut("Ann"), tallest: 1400 }).contains("needs capitals of 1.50 mm")
}

test "the line that has no room at the cut's height is named, with the height that it needs" {
  // The É needs 2.45 mm and has room for it. At 1.5 mm, an H is 1.41 wide.
  lower = straight(2, 0, -6000, 7000)
  job = Job { ..widely_cut("É\nHHHHH"), guides: bare("").guides + [lower], tallest: 3000 }
  expect reason(job)
    .starts_with("To keep “HHHHH” from blotting, this cut needs capitals of 1.50 mm")
}

test "the cut isn't blamed for words that wouldn't fit anyway" {
  expect reason(widely_cut("H".repeat(26))).contains("even at the engraver’s minimum")
  expect reason(widely_cut("HHH ".repeat(9)))
    .starts_with("The room runs out at “HHH”, word 6 of 9.")
}

test "the word that doesn't fit is named" {
  expect reason(bare("A {"H".repeat(26)} B")).starts_with("“{"H".repeat(26)}” doesn’t fit")
  expect reason(bare("{"H".repeat(24)} ONE TWO"))
    .starts_with("The room runs out at “ONE”, word 2 of 3.")
}

test "a very long dedication is refused, and not cut short" {
  expect reason(bare("é ".repeat(151))).contains("up to 300 characters")
  expect reason(bare("é ".repeat(150))).starts_with("The room runs out")
}

test "capitals are suggested only if they'd fit" {
  // An n is 1.16 mm wide at its smallest, and an N is 0.98.
  expect reason(bare("n".repeat(24))).ends_with("It would also fit if it were typed in capitals.")
  expect not reason(bare("n".repeat(25))).contains("capitals")
}

test "lines that have no order to be read in aren't blamed on a lack of room" {
  // Each of these is level with the one to its right, but the last is wholly above the first.
  guides = List.filled_by(3, i => straight(i, 8000 * (i - 1), 700 * i, 4000))

  expect reason(Job {
    dedication: "A\nB\nC",
    back: Back { diameter: 32_000 },
    guides,
    tallest: 1300,
  }).starts_with("There’s room for the words, but the lines would be read out of order.")
}

test "the heights that are asked for allow for raised letters" {
  expect reason(Job { ..raised(bare("50th")), tallest: 2100 })
    .contains("1.00 mm, capitals have to be 2.15 mm")
  expect reason(Job { ..raised(widely_cut("50th")), tallest: 2200 })
    .contains("this cut needs capitals of 2.25 mm")

  // The minimum lets this be cut at 1.10 mm, and there's room for that.
  crowded = Job {
    ..raised(bare("HHHHHHHHHH 50th")),
    limits: Limits { least_height: 500, cut_width: 300 },
  }

  expect reason(crowded)
    .starts_with("To keep “HHHHHHHHHH 50th” from blotting, this cut needs capitals of 2.25 mm")
}

test "Raise ordinals is named only if the words would fit without it" {
  // These fit at 1.45 mm, but not at the 2.15 mm that raised letters need.
  expect reason(raised(bare("Happy 50th, Grandad")))
    .ends_with("Even, Bold and Discreet would fit without Raise ordinals.")
  expect not reason(raised(bare("{"H".repeat(24)} 50th"))).contains("Raise ordinals")
}
