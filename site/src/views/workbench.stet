// The adviser's screen. Its keys act on whatever is selected, on the stage or in a list.
import ../desk
import ../rules/parts { Part }
import ../rules/vector { Vector }
import ./areas { Areas }
import ./guides { Guides }
import ./settings { Settings }
import ./stage { Stage }
import ./wording { Wording }

pub view Workbench() {
  <div class="workbench" on.keydown={press_key(event)}>
    <Wording/>
    <Stage/>
    <div class="panel"><Areas/><Guides/><Settings/></div>
  </div>
}

fn press_key(event: KeyEvent) {
  part = desk.selected else return
  if event.in_text_field or event.ctrl or event.meta or event.alt { return }
  step = if event.shift { 1000.0 } else { 100.0 }
  match event.key {
    "ArrowLeft" => nudge(part, -step, 0.0)
    "ArrowRight" => nudge(part, step, 0.0)
    "ArrowUp" => nudge(part, 0.0, step)
    "ArrowDown" => nudge(part, 0.0, -step)
    "Delete" | "Backspace" => desk.remove(part)
    "Escape" => if desk.is_dragging { desk.cancel_drag() } else { desk.select(none) }
    else => return
  }

  event.prevent_default()
}

fn nudge(part: Part, x: F64, y: F64) { desk.nudge(part, Vector { x, y }) }
