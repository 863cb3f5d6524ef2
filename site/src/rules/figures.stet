// The engraver's figures. They're measured from the proof's strokes, and not taken from the search.
import fields
import ./alphabet { is_small_letter, small_height }
import ./back { Area, Back }
import ./proof { Proof, Run }
import ./track { Stretch, Track }
import ./units { degrees, in_mm }
import ./vector { Polygon, Span, Vector }

// Each row has its figures as they're printed, in millimetres and degrees.
pub data RunRow {
  run: Text,
  words: Text,
  guide: Text,
  baseline: Text,
  from: Text,
  to: Text,
  capitals: Text,
  small_letters: Text,
  nearest: Text,
}

pub data LetterRow {
  place: Text,
  character: Text,
  x: Text,
  y: Text,
  turn: Text,
  capitals: Text,
  is_raised: Bool,
}

pub data AreaRow { name: Text, shape: Text, ends: Text, x: Text, y: Text, size: Text }

pub RunRow is fields.Fields
pub LetterRow is fields.Fields
pub AreaRow is fields.Fields

// Runs are lettered A to Z, and then AA, BB and so on.
pub fn run_name(index: Size) -> Text { "{Char(u8('A' + index % 26))}".repeat(index / 26 + 1) }

pub fn run_rows(proof: Proof) -> List<RunRow> {
  List.filled_by(proof.runs.size, i => run_row(run_name(i), proof.runs[i], proof))
}

fn run_row(name: Str, run: Run, proof: Proof) -> RunRow {
  (track, ink) = (Track.of(run.guide), extent_of(run))
  foot = Vector.of(run.letters[0].foot)
  is_arc = track.radius() is not none
  has_small_letters = run.letters.any(it => is_small_letter(it.character) and not it.is_raised)
  RunRow {
    run: name,
    words: run.text(),
    guide: run.guide.label(),
    baseline: if is_arc { "R {in_mm(foot.length())}" } else { "y {in_mm(foot.y)}" },
    from: place_on(track, ink.from),
    to: place_on(track, ink.to),
    capitals: in_mm(F64(run.size)),
    small_letters: if has_small_letters {
      in_mm(F64(run.size * small_height) / 100.0)
    } else {
      "–"
    },
    nearest: nearest_to(run, proof),
  }
}

// The part of its guide that a run's strokes take up.
pub fn extent_of(run: Run) -> Stretch {
  track = Track.of(run.guide)
  points = run.letters.flat_map(letter => letter.points() + [letter.foot])
  positions = points.map(point => track.position_of(Vector.of(point)))
  Stretch {
    from: positions.min() else panic("a run has a letter"),
    to: positions.max() else panic("a run has a letter"),
  }
}

fn place_on(track: Track, position: F64) -> Text {
  if track.radius() is none {
    "x {in_mm(position)}"
  } else {
    "{degrees(track.point(position).bearing())}°"
  }
}

// The least gap from the edge of a cut to something protected, and what that is.
fn nearest_to(run: Run, proof: Proof) -> Text {
  cuts = run.letters.flat_map(letter => letter.cuts()).map(Span.of)
  var gap = gap_to_rim(cuts, proof.back), name: Text = "Rim"
  for area in proof.back.areas {
    to_area = gap_to_area(cuts, area)
    if to_area < gap { (gap, name) = (to_area, proof.back.name_of(area)) }
  }

  "{name}, {in_mm(gap - F64(proof.limits.cut_width) / 2.0)}"
}

fn gap_to_rim(cuts: [Span], back: Back) -> F64 {
  F64(back.face_radius())
    - (cuts.map(cut => max(cut.from.length(), cut.to.length())).max() else 0.0)
}

fn gap_to_area(cuts: [Span], area: Area) -> F64 {
  var gap = F64.infinity()
  for patch in area.patches() {
    (core, radius) = (Polygon.of(patch.core), F64(patch.radius))
    for cut in cuts {
      if core.is_further_than(gap + radius + cut.to.minus(cut.from).length(), cut.from) { continue }
      gap = min(gap, core.way_to_span(cut).length() - radius)
    }
  }

  gap
}

// A row for each character that has something to cut.
pub fn letter_rows(proof: Proof) -> List<LetterRow> {
  var rows = List<LetterRow>()
  for index, run in proof.runs {
    for i, letter in run.letters.filter(letter => not letter.strokes.is_empty()) {
      rows.push(LetterRow {
        place: "{run_name(index)}{i + 1}",
        character: letter.character,
        x: in_mm(F64(letter.own_foot.x)),
        y: in_mm(F64(letter.own_foot.y)),
        turn: degrees(letter.turn()),
        capitals: in_mm(F64(letter.size)),
        is_raised: letter.is_raised,
      })
    }
  }

  rows
}

pub fn area_rows(back: Back) -> List<AreaRow> {
  back.areas.map(area => {
    (width, length) = (in_mm(F64(area.width)), in_mm(F64(max(area.length, area.overhang()))))
    size = match area.shape {
      :round => "Ø {width}"
      :straight => "{length} × {width}, turned {area.tilt}°"
      :curved => "{length} × {width}"
    }

    (x, y) = (in_mm(F64(area.centre.x)), in_mm(F64(area.centre.y)))
    ends = if area.shape == :round { "–" } else { area.ends.label }
    AreaRow { name: back.name_of(area), shape: area.shape.label, ends, x, y, size }
  })
}
