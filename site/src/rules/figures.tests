// Checks the engraver's figures against the strokes, and the areas as they're marked.
import random
import ./helpers { distance_from, held, proof_for, proposals_for, raised, solid, traced }
import ./random_jobs { any_job_of }

// The number at the end of a cell, such as "R 12.00" or "355.5°".
fn figure(cell: Str) -> F64 {
  words = cell.replace("°", "").words().list().map(word => "{word}")
  words[words.size - 1].to_float() else panic("{cell} has no figure")
}

// The gap in millimetres from the middle of the cutter to the rim and to each area, by name.
fn gaps_from(points: [Vector], back: Back) -> List<(Text, F64)> {
  furthest = points.map(point => point.length()).max() else 0.0
  var gaps: List<(Text, F64)> = [("Rim", (F64(back.diameter / 2 - back.rim) - furthest) / 1000.0)]
  for area in back.areas {
    gap = points.map(point => distance_from(area, point)).min() else 0.0
    gaps.push((back.name_of(area), gap / 1000.0))
  }

  gaps
}

// A curved bar is measured in straight steps, which can understate a gap by up to 0.06 mm. With
// square ends the steps are finer.
fn expect_nearest(row: RunRow, points: [Vector], proof: Proof) {
  gaps = gaps_from(points, proof.back)
  least = gaps.map(gap => gap.1).min() else panic("there's a rim")
  named = gaps.first_where(gap => row.nearest.starts_with("{gap.0},")) else panic("it has a name")
  shown = figure(row.nearest) + F64(proof.limits.cut_width) / 2000.0
  is_square = proof.back.areas.any(it => it.has_corners() and proof.back.name_of(it) == named.0)
  expect named.1 - (if is_square { 0.02 } else { 0.07 }) < shown < least + 0.006
}

fn expect_place(row: RunRow, run: Run, points: [Vector]) {
  is_arc = run.guide.is_arc()
  for letter in run.letters {
    foot = Vector.of(letter.foot)
    expect figure(row.baseline)
      .is_near((if is_arc { foot.length() } else { foot.y }) / 1000.0, 0.007)
  }

  // A space that can't break has no strokes, but may be at an end.
  spanned = points + run.letters.map(letter => Vector.of(letter.foot))
  for (cell, way) in [(row.from, -1.0), (row.to, 1.0)] {
    end = spanned.max_by(it => way * if is_arc { it.x / it.length() } else { it.x }) else return
    if is_arc {
      expect ((figure(cell) - end.bearing() + 180.0).floor_mod(360.0) - 180.0).abs() < 0.051
    } else {
      expect figure(cell).is_near(end.x / 1000.0, 0.0051)
    }
  }
}

test "on any job, each run's figures are those of its strokes" {
  set_time_limit(120s)
  is_raised = each(false, true)
  var rng = random.new(8), checked = 0
  for _ in 0..if is_raised { 200 } else { 150 } {
    for proposal in proposals_for(any_job_of(edit rng, is_raised)) {
      for i, row in run_rows(proposal.proof) {
        run = proposal.proof.runs[i]
        points = run.letters.flat_map(traced)
        expect row.words == run.text() and figure(row.capitals) == F64(run.size) / 1000.0
        expect_place(row, run, points)
        if not points.is_empty() { expect_nearest(row, points, proposal.proof) }
        checked += 1
      }
    }
  }

  expect checked > 300
}

test "on both arcs, a raised letter's own foot is above the baseline as the reader sees it" {
  proof =
    proof_for(raised(held(held(solid("3rd\n21st"), 1, 0, 1, size: 2400), 4, 1, 2, size: 2400)))
  rows = letter_rows(proof)
  expect rows.map(row => row.character).join("") == "3rd21st"
  for i, radius in [11.8, 12.6, 12.6, 14.2, 14.2, 13.4, 13.4] {
    expect figure(rows[i].x).hypot(figure(rows[i].y)).is_near(radius, 0.01)
  }

  expect rows.map(row => row.capitals) == ["2.40", "1.60", "1.60", "2.40", "2.40", "1.60", "1.60"]
  expect run_rows(proof).map(row => "{row.baseline}, {row.capitals}")
    == ["R 11.80, 2.40", "R 14.20, 2.40"]
}

test "a run's small letters are those that aren't raised" {
  job = raised(solid("50th\n4th June"))
  expect run_rows(proof_for(held(job, 3, 1, 3))).map(row => row.small_letters) == ["–", "1.68"]
}
