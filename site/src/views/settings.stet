// The size of the back, and what the engraver asks for.
import ../desk
import ../rules/back { Metal }
import ./fields { MeasureField }

pub view Settings() {
  <section>
    <h2>"Watch back"</h2>
    <div class="fields">
      <MeasureField measure={:diameter} on.set={desk.change(it => it.back.diameter = value)}/>
      <MeasureField measure={:rim} on.set={desk.change(it => it.back.rim = value)}/>
      <label>
        "Metal"
        <select value={desk.job.back.metal} on.change={desk.change(it => it.back.metal = value)}>
          for metal in Metal.all { <option value={metal.name}>{metal.label}</option> }
        </select>
      </label>
    </div>
  </section>
  <section>
    <h2>"Engraver’s limits"</h2>
    <div class="fields">
      <MeasureField
        measure={:least_height}
        on.set={desk.change(it => it.limits.least_height = value)}
      />
      <MeasureField measure={:clearance} on.set={desk.change(it => it.limits.clearance = value)}/>
      <MeasureField measure={:cut_width} on.set={desk.change(it => it.limits.cut_width = value)}/>
    </div>
    <small class="muted">
      "The minimum holds for small letters too, which are seven tenths as tall as capitals."
    </small>
  </section>
}
