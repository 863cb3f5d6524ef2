// The adviser's screen. Keys move or remove the selected part only from the stage or a list of
// parts, since elsewhere they may be meant for something else.
import ../desk
import ../rules/parts { Part }
import ../rules/vector { Vector }
import ./areas { Areas }
import ./guides { Guides }
import ./settings { Settings }
import ./stage { Stage }
import ./wording { Wording }

pub view Workbench() {
  <div class="workbench" on.keydown={if event.key == "Escape" { press_escape(event) }}>
    <Wording/>
    <Stage on.keydown={press_key(event)}/>
    <div class="panel">
      <Areas on.keydown={press_key(event)}/>
      <Guides on.keydown={press_key(event)}/>
      <Settings/>
    </div>
  </div>
}

// The selected part, unless the key is a field's or a shortcut.
fn part_for(event: KeyEvent) -> Part? {
  if event.in_text_field or event.ctrl or event.meta or event.alt { none } else { desk.selected }
}

// Abandons a drag, or else clears the selection.
fn press_escape(event: KeyEvent) {
  if part_for(event) is none { return }
  if desk.is_dragging { desk.cancel_drag() } else { desk.select(none) }
  event.prevent_default()
}

fn press_key(event: KeyEvent) {
  part = part_for(event) else return
  step = if event.shift { 1000.0 } else { 100.0 }
  match event.key {
    "ArrowLeft" => nudge(part, -step, 0.0)
    "ArrowRight" => nudge(part, step, 0.0)
    "ArrowUp" => nudge(part, 0.0, step)
    "ArrowDown" => nudge(part, 0.0, -step)
    "Delete" | "Backspace" => desk.remove(part)
    else => return
  }

  event.prevent_default()
}

fn nudge(part: Part, x: F64, y: F64) { desk.nudge(part, Vector { x, y }) }
