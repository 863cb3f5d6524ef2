// Fields for measurements. A number that's out of range is turned down, and never moved into range.
import browser
import ../desk
import ../rules/holds { read_size }
import ../rules/measures { Field, Measure }
import ../rules/parts { Part }

// Whether the field that has the focus has something in it that hasn't been entered yet.
pub var is_unfinished = false

// Enters that, or turns it down. A browser reports an entry only as its field loses the focus.
pub fn finish_entry() {
  if not @is_unfinished { return }
  @is_unfinished = false
  field = document.active_element else return
  field.blur()
  await next_draw()
  field.focus(prevent_scroll: true)
}

// What's set is in micrometres or degrees. Only a held height can be cleared.
pub view MeasureField(measure: Measure, part: Part? = none, on.set: Int, on.clear) {
  // A refusal from before this field appeared is left to the notice.
  var earlier_refusals = desk.refusal_count
  live field = Field { measure, part }
  live number = @field.number_in(desk.job)
  live written = @number.map(it => measure.write(it))
  live is_refused = desk.refusals.any(it => {
    it.field == @field and it.count > @earlier_refusals and it.kept == @number
  })

  fn accept() {
    @is_unfinished = false
    desk.forget_refusal(@field)
  }

  // The value is none if the entry isn't allowed.
  fn enter(value: Int?) {
    if value is some(allowed) {
      accept()
      on.set(allowed)
    } else {
      @is_unfinished = false
      desk.refuse(@field)
    }
  }

  fn enter_height(entry: Str) {
    if not entry.is_blank() { return enter(read_size(entry)) }
    accept()
    on.clear()
  }

  // A browser reports no change if a field is retyped with the value that it had, so this does.
  fn finish() {
    if @is_unfinished { accept() }
  }

  <label on.input={@is_unfinished = true} on.focusout={finish()} on.keydown.enter={finish()}>
    {measure.label}
    <span class="input">
      if measure == :held_size {
        // A number field would report a mistyped entry as a blank one, and so clear the height.
        <input
          inputmode="decimal"
          autocomplete="off"
          aria-label={measure.label}
          placeholder="By style"
          value={@written else ""}
          on.change={enter_height(value)}
        />
      } else {
        <input
          type="number"
          aria-label={measure.label}
          step={if measure.is_angle() { 1.0 } else { 0.05 }}
          value={@number}
          on.change={enter(if value is some(typed) { measure.read(typed) } else { none })}
        />
      }
      <span class="muted">
        {if measure.is_angle() { "°" } else { "mm" }}
      </span>
    </span>
    if @is_refused {
      <small class="danger" role="alert">
        "Enter {measure.range()}. It’s still {@written else "blank"}."
      </small>
    }
  </label>
}

// This is on every screen, since a field's own message may be scrolled away or taken away with it.
pub view Refusals(is_over_stage: Bool) {
  live messages =
    desk.refusals.filter(it => not it.is_dismissed).filter_map(it => message_for(it.field))

  if not @messages.is_empty() {
    <div class="alert warning refused screen-only" class.over-stage={is_over_stage} role="status">
      <div>
        for i, message in @messages key i { <p>{message}</p> }
      </div>
      <button class="small" on.click={desk.dismiss_refusals()}>"Dismiss"</button>
    </div>
  }
}

// This is none while the field's part has been removed.
fn message_for(field: Field) -> Text? {
  owner = match field.part {
    some(:area(id)) => "{desk.job.back.name_of(try desk.job.area(id))}’s "
    some(:guide(id)) => "{(try desk.guide_uses.first_where(use => use.id == id)).name()}’s "
    none => ""
  }

  unit = if field.measure.is_angle() { "°" } else { " mm" }
  standing = field.number_in(desk.job).map(it => field.measure.write(it) + unit) else "blank"
  "Your entry for {owner}{field.measure.label} was refused. It’s still {standing}."
}
