// The magnified back on which the adviser drags lines, guides and protected areas.
import icons { Icon }
import ../desk
import ../rules/back { Area }
import ../rules/gestures { Grip }
import ../rules/overview { GuideUse }
import ../rules/parts { Part }
import ../rules/paths
import ../rules/vector { Vector }
import ./fields { finish_entry }
import ./watch { Case, Engraving, Watch }

// A part that has just been pressed notes itself here. The press then bubbles to the <svg>, which
// can tell where it was.
var pressed: (Part, Grip)? = none

fn point_of(event: PointerEvent) -> Vector {
  across = F64(desk.job.back.diameter)
  Vector { x: (event.x / event.width - 0.5) * across, y: (0.5 - event.y / event.height) * across }
}

// How many micrometres a hand may shake by, and still only be selecting.
fn shake_of(event: PointerEvent) -> F64 {
  pixels = if event.touch or event.pen { 10.0 } else { 4.0 }
  pixels * F64(desk.job.back.diameter) / event.width
}

fn press(event: PointerEvent) {
  target = @pressed.take()
  if event.button != 0 { return }

  // The press may take away a field, and a finger doesn't end its entry first as a mouse does.
  await finish_entry()
  if target is some((part, grip)) {
    desk.grab(event.id, part, grip, point_of(event), shake_of(event))
  } else if not desk.is_dragging {
    desk.select(none)
  }
}

pub view Stage(...div) {
  back = desk.job.back

  // Large areas go underneath, so that a screw inside a window can still be picked up.
  areas = back.areas.sorted_by(area => -area.width)

  <div class="velvet stage" role="application" aria-label="The watch back" tabindex="0" ...>
    <div class="mount">
      <Case back={back}>
        <Watch
          back={back}
          id="stage"
          on.pointerdown={await press(event)}
          on.pointermove={desk.move(event.id, point_of(event))}
          on.pointerup={desk.finish_drag(event.id)}
          on.pointercancel={desk.cancel_drag()}
        >
          for guide in desk.job.guides {
            if desk.guide_uses.first_where(it => it.id == guide.id) is some(use) {
              <GuideLine use={use}/>
            }
          }
          for area in areas { <AreaGrip area={area}/> }
          <Handles/>
        </Watch>
      </Case>
    </div>
    if desk.chosen is none and not desk.job.dedication.is_blank() {
      <p class="alert warning unfit">"There’s no layout yet. Proposals says why."</p>
    }
    <Caption/>
  </div>
}

view Caption() {
  <div class="caption">
    <span class="key is-free">"Free"</span>
    <span class="key is-blocked">"Blocked"</span>
    if not desk.job.holds.is_empty() { <span class="key is-held">"Held"</span> }
    <span class="hint">
      if desk.selected is none {
        "Drag any line or marked area."
      } else {
        "Drag a dot to resize."
        <span class="wide-only">" Arrow keys nudge."</span>
      }
    </span>
  </div>
}

view GuideLine(use: GuideUse) {
  (track, part) = (use.track, Part.guide(use.id))

  // A held height that doesn't fit could cover the next guide, which then couldn't be dragged.
  reach = if use.hold is not none and use.runs.is_empty() { 0.0 } else { use.reach }

  <g
    class="guide"
    class.selected={desk.selected == part}
    class.held={use.hold is not none}
    data-number={use.number}
    on.pointerdown={@pressed = (part, Grip.body)}
  >
    <path
      class="grip"
      d={paths.along(track, track.extent)}
      stroke-width={max(2.0 * reach, 2000.0)}
    />
    for i, gap in track.extent.without(use.stretches) key i {
      <path class="blocked" d={paths.along(track, gap)}/>
    }
    for i, stretch in use.stretches key i {
      <path class="free" d={paths.along(track, stretch)} stroke-width={2.0 * use.reach}/>
    }
    for i, run in use.runs key i {
      <Engraving run={run} cut_width={desk.job.limits.cut_width}/>
    }
    <g class="tag" transform="{paths.move_to(tag_place(use))} scale({dot_size()})">
      <circle r="10"/>
      <text y="4.5">"{use.number}"</text>
      if use.hold is not none {
        <g class="lock" transform="translate(23 0)">
          <circle r="12"/>
          <Icon name={icons.lock} x="-8" y="-8.5" width="16" height="16"/>
        </g>
      }
    </g>
  </g>
}

// A guide's number goes above the start of its first free stretch, where it isn't on a screw.
fn tag_place(use: GuideUse) -> Vector {
  start = (use.stretches.first() else use.track.extent).from
  use.track.point(start + 10.0 * dot_size(), lift: use.reach + 12.0 * dot_size())
}

// This shows an area with its clearance when it's selected or under the pointer.
view AreaGrip(area: Area) {
  (part, is_square) = (Part.area(area.id), area.has_corners())

  <path
    class="area-grip"
    class.square={is_square}
    class.selected={desk.selected == part}
    d={if is_square { paths.round(area.outline()) } else { paths.through(area.spine()) }}
    stroke-width={area.overhang() + 2 * desk.job.limits.clearance}
    on.pointerdown={@pressed = (part, Grip.body)}
  />
}

view Handles() {
  part = desk.selected else return

  for i, point in handles_of(part) key i {
    <g
      class="handle"
      transform="{paths.move_to(point)} scale({dot_size()})"
      on.pointerdown={@pressed = (part, Grip.handle)}
    >
      <circle class="target" r="13"/>
      <circle r="7"/>
    </g>
  }
}

fn handles_of(part: Part) -> List<Vector> {
  match part {
    :area(id) => [gestures.handle_of(desk.job.area(id) else return [])]
    :guide(id) => {
      track = desk.guide_uses.first_where(use => use.id == id)?.track else return []
      [track.point(track.extent.from), track.point(track.extent.to)]
    }
  }
}

// Dots and numbers are the same size on the screen, whatever the size of the back.
fn dot_size() -> F64 { F64(desk.job.back.diameter) / 800.0 }
