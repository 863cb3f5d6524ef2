import icons { Icon }
import widgets/shortcuts
import widgets/tooltips
import ./desk
import ./views/areas { Areas }
import ./views/guides { Guides }
import ./views/new_job { NewJob }
import ./views/settings { Settings }
import ./views/stage { Stage }
import ./views/wording { Wording }

type Step = back | forward

const commands = [
  shortcuts.Command { id: Step.back, label: "Undo", keys: "mod+z" },
  shortcuts.Command { id: Step.forward, label: "Redo", keys: "mod+shift+z" },
]

view Page() {
  var listener = shortcuts.Listener()

  fn press_key(event: KeyEvent) {
    step = @listener.press(event, commands) else return
    match step {
      :back => desk.step_back()
      :forward => desk.step_forward()
    }
  }

  <div class="app" on.keydown={press_key(event)}>
    <header>
      <h1><Icon name={icons.watch}/>"Watch Back Engraving Proof"</h1>
      <Toolbar/>
    </header>
    <main class="workbench">
      <Wording/>
      <Stage/>
      <div class="panel"><Areas/><Guides/><Settings/></div>
    </main>
    <tooltips.Tooltips/>
  </div>
}

view Toolbar() {
  var is_starting = false

  <div class="toolbar">
    <button
      class="ghost icon"
      aria-label="Undo"
      data-tip="Undo"
      disabled={not desk.can_undo}
      on.click={desk.step_back()}
    >
      <Icon name={icons.undo_2}/>
    </button>
    <button
      class="ghost icon"
      aria-label="Redo"
      data-tip="Redo"
      disabled={not desk.can_redo}
      on.click={desk.step_forward()}
    >
      <Icon name={icons.redo_2}/>
    </button>
    <button on.click={@is_starting = true}>"New job"</button>
    if @is_starting { <NewJob on.close={@is_starting = false}/> }
  </div>
}
