// Reads the files back as an engraver's machine would, and checks them against the rules.
import random
import ./alphabet { characters, glyph_or_placeholder, is_letter_or_digit }
import ./back { Back }
import ./helpers { distance_from, plain_scales, proof_for, proposals_for, straight }
import ./job { Job }
import ./proof { Limits }
import ./random_jobs { any_job_of }
import ./track { Track }
import ./vector { Vector }

test "the cutting file has the strokes at the width of the cut, and nothing else" {
  // No two of these measurements are the same, so none can stand in for another.
  proof = proof_for(Job {
    dedication: "L",
    back: Back { diameter: 30_000, rim: 800 },
    guides: [straight(1, 2000, 5000, 9000)],
    limits: Limits { least_height: 900, clearance: 400, cut_width: 120 },
    tallest: 2000,
  })

  // The L's stem is 0.46 mm left of the guide's middle, and its bar ends 0.58 mm to the right.
  expect cutting_svg(proof).lines() == [
    `<svg xmlns="http://www.w3.org/2000/svg" width="30.00mm" height="30.00mm" viewBox="-15000 -15000 30000 30000">`,
    "<desc>Engraving proof {code_of(proof)}</desc>",
    `<path d="M1539 -6002L1539 -3999L2581 -3999" fill="none" stroke="black" stroke-width="120" stroke-linecap="round" stroke-linejoin="round"/>`,
    "</svg>",
  ]
  expect letters_csv(proof).lines()
    == ["place,character,x_mm,y_mm,turn_degrees,capital_height_mm", "A1,L,2.00,4.00,0.0,2.00"]
}

fn number(text: Str) -> F64 { text.to_float() else panic("{text} isn't a number") }

fn attribute(file: Str, name: Str) -> Str {
  (file.cut_text(" {name}=\"").1 else panic("it has no {name}")).cut('"').0
}

// The file's strokes, in micrometres with y going up.
fn strokes_in(file: Str) -> List<List<Vector>> {
  attribute(file, "d").split('M').list()[1..].map(stroke => {
    stroke.split('L').list().map(pair => {
      (x, y) = pair.cut(' ')
      Vector { x: number(x), y: -number(y else "") }
    })
  })
}

// A row of the list of letters, in micrometres and radians.
data Listed { character: Text, foot: Vector, turn: F64, capitals: F64 }

fn letters_in(file: Str) -> List<Listed> {
  file.lines()[1..].map(line => {
    cells = line.split(',').list()
    [x, y, turn, capitals] = cells.last_items(4).map(number) else panic("a row has four figures")
    cell = cells[1..cells.size - 4].map(part => "{part}").join(",")
    Listed {
      character: if cell.starts_with("\"") { "{cell[1..2]}" } else { cell },
      foot: Vector { x: x * 1000.0, y: y * 1000.0 },
      turn: turn.to_radians(),
      capitals: capitals * 1000.0,
    }
  })
}

// Where an engraver who worked from the list would cut a letter.
fn Listed.strokes(self) -> List<List<Vector>> {
  glyph = glyph_or_placeholder(@character)
  glyph.strokes.map(stroke => stroke.map(point => {
    (x, y) = ((point.x - glyph.width / 2.0) * @capitals / 100.0, point.y * @capitals / 100.0)
    @foot.plus(Vector {
      x: x * @turn.cos() + y * @turn.sin(),
      y: y * @turn.cos() - x * @turn.sin(),
    })
  }))
}

fn expect_right_letters(job: Job, letters: [Listed], strokes: [List<Vector>]) {
  expect letters.map(letter => letter.character)
    == characters(job.dedication).filter(it => it is not (" " | "\n" | "\u{a0}"))

  var done = 0
  for letter in letters {
    listed = letter.strokes()
    cut = strokes[done..done + listed.size]
    done += listed.size
    expect cut.map(stroke => stroke.size) == listed.map(stroke => stroke.size)

    // The list is rounded to a hundredth of a millimetre, and a tenth of a degree.
    (points, expected) = (cut.flatten(), listed.flatten())
    for i, point in points { expect point.minus(expected[i]).length() < 20.0 }
    expect letter.turn.cos() > 0.0
    if is_letter_or_digit(letter.character) {
      heights = points.map(point => point.dot(Vector.toward(letter.turn.to_degrees())))
      expect (heights.max() else 0.0) - (heights.min() else 0.0)
        > F64(job.limits.least_height) - 5.0
    }
  }

  expect done == strokes.size
}

// A raised letter is listed at two thirds of its line's capitals, and a third of them higher.
fn expect_right_heights(job: Job, letters: [Listed], proof: Proof) {
  var listed = 0
  for run in proof.runs {
    (track, size) = (Track.of(run.guide), F64(run.size))
    baseline = track.lift_of(Vector.of(run.letters[0].foot))
    for i, scale in plain_scales(characters(run.text()), job) {
      if run.letters[i].strokes.is_empty() { continue }
      expect letters[listed].capitals.is_near(size * scale, 5.0)
      expect track.lift_of(letters[listed].foot).is_near(baseline + size * (1.0 - scale), 10.0)
      listed += 1
    }
  }
}

fn expect_clear(job: Job, strokes: [List<Vector>], cut_width: F64) {
  least = F64(job.limits.clearance) + cut_width / 2.0
  for stroke in strokes {
    for i in 1..stroke.size {
      for step in 0..=4 {
        point = stroke[i - 1].plus(stroke[i].minus(stroke[i - 1]).times(F64(step) / 4.0))
        expect F64(job.back.diameter) / 2.0 - F64(job.back.rim) - point.length() >= least
        for area in job.back.areas { expect distance_from(area, point) >= least }
      }
    }
  }
}

test "on any job, both files have the customer's letters, clear of all that's marked" {
  set_time_limit(120s)
  is_raised = each(false, true)
  var rng = random.new(2), checked = 0
  for _ in 0..300 {
    job = any_job_of(edit rng, is_raised)
    for proposal in proposals_for(job) {
      file = cutting_svg(proposal.proof)
      expect attribute(file, "stroke-width") == "{job.limits.cut_width}"
      letters = letters_in(letters_csv(proposal.proof))
      expect_right_letters(job, letters, strokes_in(file))
      expect_right_heights(job, letters, proposal.proof)
      expect_clear(job, strokes_in(file), number(attribute(file, "stroke-width")))
      checked += 1
    }
  }

  expect checked > 250
}
