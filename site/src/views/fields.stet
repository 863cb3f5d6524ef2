// Fields for measurements. A number that's out of range is turned down, and never quietly changed.
import browser
import ../desk
import ../rules/holds { HeldSize, read_size }
import ../rules/measures { Field, Measure }
import ../rules/parts { Part }
import ../rules/units { in_mm }
import ../rules/vector { whole }

// Whether the field that has the focus holds something that hasn't been entered yet.
pub var is_unfinished = false

// Enters that, or turns it down. A browser reports an entry only as its field loses the focus.
pub fn finish_entry() {
  if not @is_unfinished { return }
  @is_unfinished = false
  field = document.active_element else return
  field.blur()
  await next_draw()
  field.focus(prevent_scroll: true)
}

// A field's value, in the unit that it's typed in.
fn number_in(field: Field) -> F64? {
  value = F64(try field.value_in(desk.job))
  if field.measure.is_angle() { value } else { (value / 1000.0).round_to(2) }
}

// The limits and what's set are in micrometres, and are shown in millimetres.
pub view LengthField(measure: Measure, part: Part? = none, least: Int, most: Int, on.set: Int) {
  <NumberField
    field={Field { measure, part }}
    unit="mm"
    least={F64(least) / 1000.0}
    most={F64(most) / 1000.0}
    step={0.05}
    on.set={on.set(whole(value * 100.0) * 10)}
  />
}

pub view AngleField(measure: Measure, part: Part, least: Int, most: Int, on.set: Int) {
  <NumberField
    field={Field { measure, part }}
    unit="°"
    least={F64(least)}
    most={F64(most)}
    step={1.0}
    on.set={on.set(whole(value))}
  />
}

view NumberField(field: Field, unit: Str, least: F64, most: F64, step: F64, on.set: F64) {
  // This is the number that was kept when an entry was turned down.
  var kept: F64? = none
  live number = number_in(field)

  fn enter(entry: F64?) {
    @is_unfinished = false
    if entry is some(typed) and least <= typed <= most {
      accept()
      on.set(typed)
    } else {
      @kept = @number
      desk.refuse(field)
    }
  }

  fn accept() {
    @kept = none
    desk.forget_refusal(field)
  }

  <EntryLabel on.retype={accept()}>
    {field.measure.label}
    <span class="input">
      <input
        type="number"
        aria-label={field.measure.label}
        step={step}
        value={@number}
        on.change={enter(value)}
      />
      <span class="muted">{unit}</span>
    </span>
    if @kept is some(kept) and kept == @number {
      <small class="danger" role="alert">"Enter {least} to {most}. It’s still {kept}."</small>
    }
  </EntryLabel>
}

// A held line's height, which may be left blank. It's a text field, since a number field would
// report a mistyped entry as a blank one, and so clear the height.
pub view HeightField(part: Part, on.set: HeldSize?) {
  // This is what was kept when an entry was turned down.
  var kept: Text? = none
  live field = Field { measure: :held_size, part }
  live shown = @field.value_in(desk.job).map(it => in_mm(F64(it))) else ""

  fn enter(entry: Str) {
    @is_unfinished = false
    typed = read_size(entry)
    if typed is none and not entry.is_blank() {
      @kept = @shown
      desk.refuse(@field)
    } else {
      accept()
      on.set(typed)
    }
  }

  fn accept() {
    @kept = none
    desk.forget_refusal(@field)
  }

  <EntryLabel on.retype={accept()}>
    {@field.measure.label}
    <span class="input">
      <input
        inputmode="decimal"
        autocomplete="off"
        aria-label={@field.measure.label}
        placeholder="By style"
        value={@shown}
        on.change={enter(value)}
      />
      <span class="muted">"mm"</span>
    </span>
    if @kept == @shown {
      <small class="danger" role="alert">
        "Enter 0.30 to 6.00, in steps of 0.05. It’s still {if @shown.is_empty() { "blank" } else { @shown }}."
      </small>
    }
  </EntryLabel>
}

// A browser reports no change if a field is retyped with the value that it had, so this does.
view EntryLabel(children: view(), on.retype) {
  fn finish() {
    if @is_unfinished { on.retype() }
    @is_unfinished = false
  }

  <label on.input={@is_unfinished = true} on.focusout={finish()} on.keydown.enter={finish()}>
    children()
  </label>
}

// This is on every screen, since a field's own message may be scrolled away or taken away with it.
pub view Refusals(is_over_stage: Bool) {
  live messages = desk.refused.filter_map(field => message_for(field))

  if not @messages.is_empty() {
    <div class="alert warning refused screen-only" class.over-stage={is_over_stage} role="status">
      <div>
        for i, message in @messages key i { <p>{message}</p> }
      </div>
      <button class="small" on.click={desk.dismiss_refusals()}>"Dismiss"</button>
    </div>
  }
}

// This is none while the field's part has been removed.
fn message_for(field: Field) -> Text? {
  owner = match field.part {
    some(:area(id)) => "{desk.job.back.name_of(try desk.job.area(id))}’s "
    some(:guide(id)) => "{(try desk.guide_uses.first_where(use => use.id == id)).name()}’s "
    none => ""
  }

  standing = match (number_in(field), field.measure) {
    (none, _) => "blank"
    (some(number), :held_size) => "{number.to_fixed(2)} mm"
    (some(number), measure) => if measure.is_angle() { "{number}°" } else { "{number} mm" }
  }

  "Your entry for {owner}{field.measure.label} was refused. It’s still {standing}."
}
