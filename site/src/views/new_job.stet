import widgets/dialog
import ../desk
import ../rules/templates { Template }
import ./watch { Watch }

pub view NewJob(on.start, on.close) {
  var keeps_dedication = false

  fn start(template: Template) {
    desk.start_job(template, @keeps_dedication)
    on.start()
    on.close()
  }

  <dialog.Dialog class="new-job" aria-label="New job" on.close={on.close()}>
    <h2>"Which back is nearest?"</h2>
    <p class="muted">
      "You can move, add or remove anything on it. Undo brings back the job that it replaces."
    </p>
    if desk.approval is some(given) {
      <p class="alert warning" role="alert">
        "This replaces the proof that {given.name} approved. A reload will lose it for good, so save the engraver’s files first."
      </p>
    }
    <div class="templates">
      for template in Template.all {
        back = template.job().back
        <button class="plain" aria-label={template.label} on.click={start(template)}>
          <span class="picture">
            <span style.width="{back.diameter / 380}%">
              <Watch back={back} aria-hidden="true"></Watch>
            </span>
          </span>
          <b>{template.label}</b>
          <small class="muted">{template.summary}</small>
        </button>
      }
    </div>
    <footer>
      <label><input type="checkbox" checked={edit @keeps_dedication}/>"Keep the dedication"</label>
      <button on.click={on.close()}>"Cancel"</button>
    </footer>
  </dialog.Dialog>
}
