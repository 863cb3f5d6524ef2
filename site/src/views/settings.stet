// The size of the back, and what the engraver asks for.
import ../desk
import ../rules/back { Metal }
import ./fields { LengthField }

pub view Settings() {
  <section>
    <h2>"Watch back"</h2>
    <div class="fields">
      <LengthField
        measure={:diameter}
        least={15_000}
        most={60_000}
        on.set={desk.change(it => it.back.diameter = value)}
      />
      <LengthField
        measure={:rim}
        least={0}
        most={5000}
        on.set={desk.change(it => it.back.rim = value)}
      />
      <label>
        "Metal"
        <select value={desk.job.back.metal} on.change={desk.change(it => it.back.metal = value)}>
          for metal in Metal.all { <option value={metal.name}>{metal.label}</option> }
        </select>
      </label>
    </div>
  </section>
  <section>
    <h2>"Engraver’s limits"</h2>
    <div class="fields">
      <LengthField
        measure={:least_height}
        least={300}
        most={6000}
        on.set={desk.change(it => it.limits.least_height = value)}
      />
      <LengthField
        measure={:clearance}
        least={0}
        most={2000}
        on.set={desk.change(it => it.limits.clearance = value)}
      />
      <LengthField
        measure={:cut_width}
        least={50}
        most={500}
        on.set={desk.change(it => it.limits.cut_width = value)}
      />
    </div>
    <small class="muted">
      "The minimum holds for small letters too, which are seven tenths as tall as capitals."
    </small>
  </section>
}
