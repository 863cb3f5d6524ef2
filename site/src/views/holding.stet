// The controls that hold words on the selected guide.
import icons { Icon }
import ../desk
import ../rules/holds { line_on, may_hold }
import ../rules/overview { GuideUse }
import ../rules/parts { Part }
import ../rules/proposals { is_too_long }
import ../rules/words
import ./fields { MeasureField }

pub view Holding(use: GuideUse) {
  fn toggle() {
    if use.hold is none { desk.hold_in_place(use.id) } else { desk.release(use.id) }
  }

  <div
    class="fields inspector holding"
    role="group"
    aria-label="Words of {use.name()}"
    tabindex="-1"
  >
    if use.hold is not none or not use.runs.is_empty() {
      <button class="small" on.click={toggle()}>
        if use.hold is none {
          <Icon name={icons.lock}/>"Hold this line"
        } else {
          <Icon name={icons.lock_open}/>"Release this line"
        }
      </button>
    }
    <WordPicker use={use}/>
    if use.hold is not none {
      <MeasureField
        measure={:held_size}
        part={Part.guide(use.id)}
        on.set={desk.set_size(use.id, value)}
        on.clear={desk.set_size(use.id, none)}
      />
    }
  </div>
}

view WordPicker(use: GuideUse) {
  // These words have been picked, and not yet held.
  var draft: (Size, Size)? = none
  live dedication = desk.job.dedication

  // A paste that's too long to lay out may have thousands of words, which would be slow to list.
  live all_words = words.split(if is_too_long(@dedication) { "" } else { @dedication })
  live labels = List.filled_by(@all_words.size, i => "{@all_words[i].text()} ({i + 1})")
  live all_holds = desk.job.holds
  live guide = use.id
  live first_choices = holds.first_words(@all_holds, @all_words, @guide)
  live held = use.hold.map(it => (it.from, it.to))
  live has_draft = @draft is some((from, to)) and may_hold(@all_holds, @all_words, @guide, from, to)
  live picked = (if @has_draft { @draft } else { @held })
    else line_on(@guide, desk.runs)
    else @first_choices.first().map(first => (first, first + 1))

  fn pick(first: Size, last: Size) {
    to = if may_hold(@all_holds, @all_words, @guide, first, last + 1) {
      last + 1
    } else {
      first + 1
    }

    @draft = (first, to)
  }

  task forget_draft {
    restart on @dedication, @held

    @draft = none
  }

  if not @all_words.is_empty() and @picked is some((from, to)) {
    <label>
      "First word"
      <select value={from} on.change={pick(value, to - 1)}>
        for i in @first_choices { <option value={i}>{@labels[i]}</option> }
      </select>
    </label>
    <label>
      "Last word"
      <select value={to - 1} on.change={pick(from, value)}>
        for i in holds.last_words(@all_holds, @all_words, @guide, from) {
          <option value={i}>{@labels[i]}</option>
        }
      </select>
    </label>
    <button class="small" on.click={desk.hold(@guide, from, to)}>"Hold these words"</button>
  } else {
    <small class="muted">"There are no words that this guide can hold."</small>
  }
}
