// Fields for measurements. A number that's out of range is turned down, and never quietly changed.
import browser
import ../rules/holds { HeldSize, read_size }
import ../rules/units { in_mm }
import ../rules/vector { whole }

// Whether the field that has the focus holds something that hasn't been entered yet.
pub var is_unfinished = false

// Enters that, or turns it down. A browser reports an entry only as its field loses the focus.
pub fn finish_entry() {
  if not @is_unfinished { return }
  @is_unfinished = false
  field = document.active_element else return
  field.blur()
  await next_draw()
  field.focus(prevent_scroll: true)
}

// The value and its limits are in micrometres, and are shown in millimetres.
pub view LengthField(label: Str, length: Int, least: Int, most: Int, on.set: Int) {
  <NumberField
    label={label}
    unit="mm"
    number={(F64(length) / 1000.0).round_to(2)}
    least={F64(least) / 1000.0}
    most={F64(most) / 1000.0}
    step={0.05}
    on.set={on.set(whole(value * 100.0) * 10)}
  />
}

pub view AngleField(label: Str, degrees: Int, least: Int, most: Int, on.set: Int) {
  <NumberField
    label={label}
    unit="°"
    number={F64(degrees)}
    least={F64(least)}
    most={F64(most)}
    step={1.0}
    on.set={on.set(whole(value))}
  />
}

view NumberField(
  label: Str,
  unit: Str,
  number: F64,
  least: F64,
  most: F64,
  step: F64,
  on.set: F64,
) {
  // This is the number that was kept when an entry was turned down.
  var kept: F64? = none

  fn enter(entry: F64?) {
    @is_unfinished = false
    if entry is some(typed) and least <= typed <= most {
      @kept = none
      on.set(typed)
    } else {
      @kept = number
    }
  }

  <label on.input={@is_unfinished = true} on.focusout={@is_unfinished = false}>
    {label}
    <span class="input">
      <input
        type="number"
        aria-label={label}
        step={step}
        value={some(number)}
        on.change={enter(value)}
      />
      <span class="muted">{unit}</span>
    </span>
    if @kept == number {
      <small class="danger" role="alert">"Enter {least} to {most}. It’s still {number}."</small>
    }
  </label>
}

// A held line's height, which may be left blank. It's a text field, since a number field would
// report a mistyped entry as a blank one, and so clear the height.
pub view HeightField(size: HeldSize?, on.set: HeldSize?) {
  // This is what was kept when an entry was turned down.
  var kept: Text? = none
  live shown = size.map(it => in_mm(F64(it))) else ""

  fn enter(entry: Str) {
    @is_unfinished = false
    typed = read_size(entry)
    if typed is none and not entry.is_blank() {
      @kept = @shown
    } else {
      @kept = none
      on.set(typed)
    }
  }

  <label on.input={@is_unfinished = true} on.focusout={@is_unfinished = false}>
    "Height of capitals"
    <span class="input">
      <input
        inputmode="decimal"
        autocomplete="off"
        aria-label="Height of capitals"
        placeholder="By style"
        value={@shown}
        on.change={enter(value)}
      />
      <span class="muted">"mm"</span>
    </span>
    if @kept == @shown {
      <small class="danger" role="alert">
        "Enter 0.30 to 6.00, in steps of 0.05. It’s still {if size is none { "blank" } else { @shown }}."
      </small>
    }
  </label>
}
