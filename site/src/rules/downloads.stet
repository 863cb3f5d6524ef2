// The files that go to the engraver's bench.
import csv
import markup
import ./approval { code_of }
import ./figures { letter_rows }
import ./paths
import ./proof { Proof }
import ./units { in_mm }

// The cutter's path at full size, on a square that's centred on the back. It has nothing else in
// it, since a machine may cut whatever it's given.
pub fn cutting_svg(proof: Proof) -> Text {
  across = proof.back.diameter
  (corner, size) = (F64(across) / -2.0, in_mm(F64(across)))
  strokes = paths.of_letters(proof.runs.flat_map(run => run.letters))
  picture: Html = """
    <svg xmlns="http://www.w3.org/2000/svg" width="{size}mm" height="{size}mm" viewBox="{corner} {corner} {across} {across}">
    <desc>Engraving proof {code_of(proof)}</desc>
    <path d="{strokes}" fill="none" stroke="black" stroke-width="{proof.limits.cut_width}" stroke-linecap="round" stroke-linejoin="round"/>
    </svg>
    """
  picture.text()
}

pub fn letters_csv(proof: Proof) -> Text {
  var writer = csv.Writer.for_programs(',')
  writer.write_row(["place", "character", "x_mm", "y_mm", "turn_degrees", "capital_height_mm"])
  for row in letter_rows(proof) {
    writer.write_row([row.place, row.character, row.x, row.y, row.turn, row.capitals])
  }

  writer.take_text()
}
