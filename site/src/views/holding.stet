// The controls that hold words on the selected guide.
import icons { Icon }
import ../desk
import ../rules/holds { line_on, may_hold }
import ../rules/overview { GuideUse }
import ../rules/words
import ./fields { HeightField }

pub view Holding(use: GuideUse) {
  fn toggle() {
    if use.hold is none { desk.hold_line(use.id) } else { desk.release(use.id) }
  }

  <div
    class="fields inspector holding"
    role="group"
    aria-label="Words of {use.name()}"
    tabindex="-1"
  >
    if use.hold is not none or not use.runs.is_empty() {
      <button class="small" on.click={toggle()}>
        if use.hold is none {
          <Icon name={icons.lock}/>"Hold this line"
        } else {
          <Icon name={icons.lock_open}/>"Release this line"
        }
      </button>
    }
    <WordPicker use={use}/>
    if use.hold is some(held) {
      <HeightField size={held.size} on.set={desk.set_size(use.id, value)}/>
    }
  </div>
}

// Some words that have been picked from a dedication, and not yet held.
data Draft { dedication: Text, from: Size, to: Size }

view WordPicker(use: GuideUse) {
  var draft: Draft? = none
  live dedication = desk.job.dedication
  live all_words = words.split(@dedication)
  live labels = List.filled_by(@all_words.size, i => "{@all_words[i].text()} ({i + 1})")
  live all_holds = desk.job.holds
  live guide = use.id
  live first_choices = holds.first_words(@all_holds, @all_words, @guide)
  live picked = drafted(@draft, @dedication, @all_holds, @guide)
    else use.hold.map(it => (it.from, it.to))
    else line_on(@guide, desk.runs)
    else @first_choices.first().map(first => (first, first + 1))

  fn pick(first: Size, last: Size) {
    to = if may_hold(@all_holds, @all_words, @guide, first, last + 1) {
      last + 1
    } else {
      first + 1
    }

    @draft = Draft { dedication: @dedication, from: first, to }
  }

  fn hold(from: Size, to: Size) {
    desk.hold(@guide, from, to)
    @draft = none
  }

  if @picked is some((from, to)) {
    <label>
      "First word"
      <select value={from} on.change={pick(value, to - 1)}>
        for i in @first_choices { <option value={i}>{@labels[i]}</option> }
      </select>
    </label>
    <label>
      "Last word"
      <select value={to - 1} on.change={pick(from, value)}>
        for i in holds.last_words(@all_holds, @all_words, @guide, from) {
          <option value={i}>{@labels[i]}</option>
        }
      </select>
    </label>
    <button class="small" on.click={hold(from, to)}>"Hold these words"</button>
  } else {
    <small class="muted">"There are no words for this guide to hold."</small>
  }
}

// A draft lapses if the dedication changes, or if Undo gives its words to another guide.
fn drafted(draft: Draft?, dedication: Str, all_holds: [holds.Hold], guide: Int) -> (Size, Size)? {
  Draft { dedication: source, from, to } = try draft
  is_taken = all_holds.any(it => it.guide != guide and it.overlaps(from, to))
  if source != dedication or is_taken { none } else { (from, to) }
}
