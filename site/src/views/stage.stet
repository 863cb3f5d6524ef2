// The magnified back on which the adviser works.
import ../desk
import ../rules/overview { GuideUse }
import ../rules/paths
import ./watch { Case, Engraving, Watch }

pub view Stage() {
  <div class="velvet stage">
    <div class="mount">
      <Case back={desk.job.back}>
        <Watch back={desk.job.back} id="stage" role="group" aria-label="The watch back">
          for use in desk.guide_uses { <GuideLine use={use}/> }
        </Watch>
      </Case>
    </div>
    <ul class="legend">
      <li class="is-free">"Free stretch"</li>
      <li class="is-blocked">"Blocked"</li>
    </ul>
  </div>
}

view GuideLine(use: GuideUse) {
  track = use.track

  <g class="guide">
    for i, gap in track.extent.without(use.stretches) key i {
      <path class="blocked" d={paths.along(track, gap)}/>
    }
    for i, stretch in use.stretches key i {
      <path class="free" d={paths.along(track, stretch)} stroke-width={2.0 * use.reach}/>
    }
    for i, run in use.runs key i {
      <Engraving run={run} cut_width={desk.job.limits.cut_width}/>
    }
  </g>
}
