// The measurements that go to the engraver.
import browser
import icons { Icon }
import extra/data_table { Column, Width }
import ../desk
import ../rules/approval { code_of }
import ../rules/downloads { cutting_svg, letters_csv }
import ../rules/figures { area_rows, letter_rows, run_rows }
import ../rules/proof { Proof }
import ../rules/units { mm }
import ./customer { signature }
import ./drafting { Drafting }
import ./wording { LackingCharacters }

pub view EngraversSheet(proof: Proof) {
  live code = code_of(proof)

  <article class="sheet">
    <div class="summary">
      <Drafting proof={proof}/>
      <div class="facts">
        <h2>"Engraver’s sheet " <small class="muted">"Proof {@code}"</small></h2>
        if desk.approval is some(given) {
          <p class="alert success standing">{signature(given)}</p>
        } else {
          <p class="alert warning standing">
            "Do not cut. The customer hasn’t approved this proof."
          </p>
        }
        <LackingCharacters/>
        <Facts proof={proof}/>
        <p class="muted">
          "Lengths are in millimetres, as seen from behind with 12 at the top. From the centre, x goes right and y goes up. Angles go clockwise from 12."
        </p>
        <div class="row screen-only">
          <button class="primary" on.click={Window.print()}>
            <Icon name={icons.printer}/>"Print the sheet"
          </button>
          <Download
            label="Cutting path (SVG)"
            on.ask={Files.download(File([cutting_svg(proof)], "engraving-{@code}.svg"))}
          />
          <Download
            label="Letters (CSV)"
            on.ask={Files.download(File([letters_csv(proof)], "engraving-{@code}.csv"))}
          />
        </div>
      </div>
    </div>
    <Runs proof={proof}/>
    <Areas proof={proof}/>
    <Letters proof={proof}/>
  </article>
}

// A file can't carry a warning to a machine, so there's none until the proof is approved.
view Download(label: Str, on.ask) {
  <button disabled={desk.approval is none} on.click={on.ask()}>
    <Icon name={icons.download}/>{label}
  </button>
}

view Facts(proof: Proof) {
  (back, limits) = (proof.back, proof.limits)

  <dl>
    <div><dt>"Diameter"</dt><dd>{mm(back.diameter)}</dd></div>
    <div><dt>"Rim"</dt><dd>{mm(back.rim)}</dd></div>
    <div><dt>"Metal"</dt><dd>{back.metal.label}</dd></div>
    <div><dt>"Minimum height"</dt><dd>{mm(limits.least_height)}</dd></div>
    <div><dt>"Clearance"</dt><dd>{mm(limits.clearance)}</dd></div>
    <div><dt>"Width of cut"</dt><dd>{mm(limits.cut_width)}</dd></div>
  </dl>
}

// The rows are in the order of cutting, so no column sorts.
fn text_column(field: Str, label: Str, width: Width? = none) -> Column {
  data_table.column(field, label, sortable: false, width: width)
}

fn figure_column(field: Str, label: Str, width: Width? = none) -> Column {
  data_table.column(field, label, sortable: false, width: width, numeric: true)
}

view Runs(proof: Proof) {
  live columns = [
    text_column("run", "Run", width: 52),
    text_column("words", "Words", width: 190),
    text_column("guide", "Guide", width: 96),
    figure_column("baseline", "Baseline", width: 88),
    figure_column("from", "From", width: 84),
    figure_column("to", "To", width: 84),
    figure_column("capitals", "Capitals", width: 80),
    figure_column("small_letters", "Small letters", width: 108),
    figure_column("nearest", "Nearest", width: 160),
  ]
  live table = data_table.table(run_rows(proof), row => row.run, @columns, is_paged: false)

  <section id="runs">
    <h3>"Runs of text"</h3>
    <p class="muted">
      "R is the radius of a baseline. Nearest is the gap from the edge of a cut to whatever is closest."
    </p>
    <data_table.Table table={@table} label="Runs of text"/>
  </section>
}

view Areas(proof: Proof) {
  live columns = [
    text_column("name", "Area"),
    text_column("shape", "Shape"),
    text_column("ends", "Ends", width: 76),
    figure_column("x", "x", width: 76),
    figure_column("y", "y", width: 76),
    figure_column("size", "Size", width: 196),
  ]
  live table = data_table.table(area_rows(proof.back), row => row.name, @columns, is_paged: false)

  <section id="areas">
    <h3>"Protected areas"</h3>
    <data_table.Table
      table={@table}
      label="Protected areas"
      empty="Only the rim is protected."
      cards={false}
    />
  </section>
}

view Letters(proof: Proof) {
  live columns = [
    text_column("place", "Place"), text_column("character", "Character"), figure_column("x", "x"),
    figure_column("y", "y"), figure_column("turn", "Turn (°)"),
    figure_column("capitals", "Capitals"),
  ]
  live rows = letter_rows(proof)
  live table = data_table.table(@rows, row => row.place, @columns, is_paged: false)
  live raised = @rows.filter(row => row.is_raised).map(row => "{row.character} ({row.place})")

  <section id="letters">
    <h3>"Letter by letter"</h3>
    <p class="muted">
      "Each position is on the baseline, halfway across the character. It’s turned clockwise from upright."
    </p>
    if not @raised.is_empty() {
      <p class="raised">
        <b>"Raised letters: {@raised.join(", ")}."</b>
        " Each is two thirds of its run’s size, and a third of the capitals’ height above the run’s baseline. This list gives its own foot and capitals."
      </p>
    }
    <data_table.Table table={@table} label="Letter by letter" cards={false}/>
  </section>
}
