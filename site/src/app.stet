import icons { Icon }
import widgets/shortcuts
import widgets/tabs
import widgets/tooltips
import ./desk
import ./views/customer { CustomerProof }
import ./views/fields
import ./views/new_job { NewJob }
import ./views/sheet { EngraversSheet }
import ./views/wording { Trouble }
import ./views/workbench { Workbench }

table Screen | label: Str {
  layout     | "Layout"
  proof      | "Customer’s proof"
  sheet      | "Engraver’s sheet"
}

var screen = Screen.layout

// The stage can't hear the end of a drag once it has gone.
fn show(next: Screen) {
  desk.cancel_drag()
  @screen = next
}

type Step = back | forward

const commands = [
  shortcuts.Command { id: Step.back, label: "Undo", keys: "mod+z" },
  shortcuts.Command { id: Step.forward, label: "Redo", keys: "mod+shift+z" },
  shortcuts.Command { id: Step.forward, label: "Redo", keys: "mod+y" },
]

fn take_step(step: Step) {
  // An unfinished entry is the latest change. If it's turned down, that has undone it.
  if fields.is_unfinished {
    before = copy desk.job
    await fields.finish_entry()
    if desk.job == before { return }
  }

  match step {
    :back => desk.step_back()
    :forward => desk.step_forward()
  }
}

// The layout's fields use the job's history. The browser's own knows nothing of what the page has
// written in them, and would garble it.
view Page() {
  var listener = shortcuts.Listener()

  fn press_key(event: KeyEvent) {
    key = KeyEvent { ..event, in_text_field: event.in_text_field and @screen != :layout }
    await take_step(@listener.press(key, commands) else return)
  }

  // This hears Undo from a field's menu. The browser never has anything of its own to redo.
  fn start_edit(event: TextEvent) {
    if @screen != :layout or event.input_type != "historyUndo" { return }
    event.prevent_default()
    await take_step(:back)
  }

  <div class="app" on.keydown={await press_key(event)} on.beforeinput={await start_edit(event)}>
    <header class="screen-only">
      <h1><Icon name={icons.watch}/>"Watch Back Engraving Proof"</h1>
      <tabs.Tabs
        id="screens"
        aria-label="Steps"
        items={Screen.all}
        selected={@screen}
        on.select={show(value)}
      >
        view label(screen) { {screen.label} }
      </tabs.Tabs>
      <Toolbar/>
    </header>
    <main>
      <tabs.Panel id="screens" class="screen">
        match (@screen, desk.chosen) {
          (:layout, _) => <Workbench/>
          (_, none) => <NothingFits/>
          (:proof, some(chosen)) => <CustomerProof proof={chosen.proof}/>
          (:sheet, some(chosen)) => <EngraversSheet proof={chosen.proof}/>
        }
      </tabs.Panel>
    </main>
    <fields.Refusals is_over_stage={@screen == :layout}/>
    <tooltips.Tooltips/>
  </div>
}

view NothingFits() {
  <div class="nothing">
    <h2>"There’s no proof yet"</h2>
    <Trouble/>
    <button on.click={show(:layout)}>"Back to the layout"</button>
  </div>
}

view Toolbar() {
  var is_starting = false

  <div class="toolbar">
    if desk.approval is not none { <span class="badge success">"Approved"</span> }
    <button
      class="ghost icon"
      aria-label="Undo"
      data-tip="Undo"
      disabled={not desk.can_undo}
      on.click={desk.step_back()}
    >
      <Icon name={icons.undo_2}/>
    </button>
    <button
      class="ghost icon"
      aria-label="Redo"
      data-tip="Redo"
      disabled={not desk.can_redo}
      on.click={desk.step_forward()}
    >
      <Icon name={icons.redo_2}/>
    </button>
    <button on.click={@is_starting = true}>"New job"</button>
    if @is_starting {
      <NewJob on.start={show(:layout)} on.close={@is_starting = false}/>
    }
  </div>
}
