// A line drawing of the proof, with the axes, angles and baselines that the measurements refer to.
import ../rules/figures { extent_of, run_name }
import ../rules/paths
import ../rules/proof { Proof, Run }
import ../rules/track { Track }
import ../rules/vector { Vector }
import ./watch { Engraving, Watch }

pub view Drafting(proof: Proof) {
  radius = F64(proof.back.diameter) / 2.0

  <div class="drafting">
    <Watch back={proof.back} is_outline={true} role="img" aria-label="A drawing of the layout">
      <path class="axes" d="M{-radius} 0H{radius}M0 {-radius}V{radius}"/>
      for bearing in 0..360 by 10 { <Tick bearing={bearing} radius={radius}/> }
      for i, run in proof.runs key i {
        <Baseline run={run} name={run_name(i)} scale={radius / 250.0}/>
        <Engraving run={run} cut_width={proof.limits.cut_width}/>
      }
    </Watch>
  </div>
}

view Tick(bearing: Int, radius: F64) {
  (way, is_major) = (Vector.toward(F64(bearing)), bearing % 30 == 0)
  tip = way.times(radius * if is_major { 1.04 } else { 1.02 })

  <path class="tick" d={paths.through([way.times(radius), tip])}/>
  if is_major {
    <text y="4" transform="{paths.move_to(way.times(radius * 1.12))} scale({radius / 250.0})">
      "{bearing}°"
    </text>
  }
}

// The run's name goes under its first letter.
view Baseline(run: Run, name: Str, scale: F64) {
  (track, ink) = (Track.of(run.guide), extent_of(run))
  lift = track.lift_of(Vector.of(run.letters[0].foot))
  label = track.point(ink.from + 6.0 * scale, lift: lift - 11.0 * scale)

  <path class="baseline" d={paths.along(track, ink, lift: lift)}/>
  <text class="name" y="4" transform="{paths.move_to(label)} scale({scale})">{name}</text>
}
