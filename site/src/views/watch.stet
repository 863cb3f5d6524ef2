// A picture of a watch back. It fills its parent's width, and its units are micrometres.
import ../rules/alphabet { is_lacking }
import ../rules/back { Area, Back }
import ../rules/paths
import ../rules/proof { Proof, Run }
import ../rules/vector { Vector }

// The children are drawn over the back, and other attributes go to the <svg>.
pub view Watch(back: Back, children: view(), is_outline: Bool = false, ...svg) {
  radius = F64(back.diameter) / 2.0
  <div class="watch" class.outline={is_outline} data-metal={back.metal.name}>
    <svg viewBox="{-radius} {-radius} {back.diameter} {back.diameter}" ...>
      <circle class="rim" r={radius - F64(back.rim) / 2.0} stroke-width={back.rim}/>
      <circle class="edge" r={radius}/>
      <circle class="edge" r={back.face_radius()}/>
      for area in back.areas { <AreaPicture area={area}/> }
      children()
    </svg>
  </div>
}

// A finished picture of a proof, with nothing to drag.
pub view ProofPicture(proof: Proof, label: Str) {
  <Watch back={proof.back} role="img" aria-label={label}>
    for i, run in proof.runs key i {
      <Engraving run={run} cut_width={proof.limits.cut_width}/>
    }
  </Watch>
}

pub view Engraving(run: Run, cut_width: Int) {
  live cuts = paths.of_letters(run.letters.filter(letter => not is_lacking(letter.character)))
  live gaps = paths.of_letters(run.letters.filter(letter => is_lacking(letter.character)))

  <g class="engraving" stroke-width={cut_width} data-text={run.text()}>
    <path class="glint" d={@cuts} transform="translate({cut_width / 4} {cut_width / 3})"/>
    <path class="cuts" d={@cuts}/>
    if not @gaps.is_empty() { <path class="lacking" d={@gaps}/> }
  </g>
}

const border_width = 80

view AreaPicture(area: Area) {
  <g class="area" class.square={area.has_corners()} data-kind={area.kind.name}>
    if area.has_corners() {
      <path class="border" d={paths.round(area.outline())}/>
      <path class="surface" d={paths.round(area.outline(inset: F64(border_width)))}/>
    } else {
      spine = paths.through(area.spine())
      <path class="border" d={spine} stroke-width={area.width}/>
      <path class="surface" d={spine} stroke-width={area.width - 2 * border_width}/>
    }
    if area.shape == :round {
      <g transform="{paths.move_to(Vector.of(area.centre))} scale({F64(area.width) / 200.0})">
        match area.kind {
          :window => <Movement/>
          :screw => <rect
            class="slot"
            x="-88"
            y="-11"
            width="176"
            height="22"
            transform="rotate({area.id * 47})"
          />
          :serial | :marking => <path class="stamp" d="M0 -55L45 0L0 55L-45 0Z"/>
        }
      </g>
    } else if area.kind != :window {
      // Dashes stand for the stamped characters, which the page doesn't know. They stop short of
      // the ends, whichever kind those are.
      <path
        class="digits"
        d={paths.through(Area { ..area, ends: :round }.spine())}
        stroke-width={area.width * 2 / 5}
        stroke-dasharray="{area.width / 4} {area.width / 6}"
      />
    }
  </g>
}

// The works that show through a window, in a circle of radius 100.
view Movement() {
  <g class="movement">
    <Wheel x={-34} y={-30} radius={42}/>
    <Wheel x={36} y={-38} radius={27}/>
    <Wheel x={52} y={12} radius={22}/>
    <Wheel x={2} y={48} radius={36}/>
    <path class="bridge" d="M-78 30Q-40 52 2 48T76 36"/>
    <circle class="jewel" cx="2" cy="48" r="4.5"/>
    <circle class="glass" r="96"/>
    <path class="shine" d="M-88 -14A89 89 0 0 1 22 -86A130 130 0 0 0 -88 -14Z"/>
  </g>
}

view Wheel(x: Int, y: Int, radius: Int) {
  <g class="wheel" transform="translate({x} {y}) scale({F64(radius) / 40.0})">
    <circle r="40" pathLength="96" stroke-dasharray="1" stroke-width="4"/>
    <circle r="35.5" stroke-width="6"/>
    <path d="M0 0V-34M0 0L32 -10M0 0L20 27M0 0L-20 27M0 0L-32 -10" stroke-width="4"/>
    <circle class="jewel" r="5.5"/>
  </g>
}

// The strap, lugs and crown, which show which way up the back is. From behind, the crown is on the
// left.
pub view Case(back: Back, children: view()) {
  <div class="case" data-metal={back.metal.name}>
    <svg viewBox="-100 -100 200 200" aria-hidden="true">
      <rect class="strap" x="-48" y="-400" width="96" height="800"/>
      <path class="stitches" d="M-42 -400V400M42 -400V400"/>
      for flip in ["1 1", "-1 1", "1 -1", "-1 -1"] {
        <path
          class="lug"
          d="M48 -80V-124Q54 -128 58 -122Q63 -92 80 -66Z"
          transform="scale({flip})"
        />
      }
      <rect class="lug" x="-113" y="-12" width="14" height="24" rx="3"/>
      <path class="knurl" d="M-108 -11V11"/>
      <circle class="lug" r="103"/>
    </svg>
    children()
  </div>
}
