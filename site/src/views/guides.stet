// The list of guides, with the measurements of the one that's selected.
import icons { Icon }
import ../desk
import ../rules/geometry { Point }
import ../rules/guide { Arc, Course, Guide }
import ../rules/overview { GuideUse }
import ../rules/parts { GuideKind, Part, most_guides }
import ../rules/units { mm }
import ./fields { MeasureField }
import ./holding { Holding }

pub view Guides(...section) {
  <section tabindex="-1" ...>
    <h2>"Guides"</h2>
    <div class="adders">
      for kind in GuideKind.all {
        <button
          class="small"
          aria-label="Add {kind.label.lower_ascii()}"
          disabled={desk.job.guides.size >= most_guides}
          on.click={desk.add_guide(kind)}
        >
          <Icon name={icons.plus}/>{kind.label}
        </button>
      }
    </div>
    <ol tabindex="-1">
      for use in desk.guide_uses { <GuideRow use={use}/> }
    </ol>
    if not desk.job.holds.is_empty() {
      <button class="small release-all" on.click={desk.release_all()}>
        <Icon name={icons.lock_open}/>"Release all"
      </button>
    }
  </section>
}

view GuideRow(use: GuideUse) {
  is_selected = desk.selected == Part.guide(use.id)

  <li>
    <button
      class="plain guide-row"
      aria-label={use.name()}
      aria-describedby="about-guide-{use.id}"
      aria-pressed={is_selected}
      on.click={desk.toggle(:guide(use.id))}
    >
      <span class="badge">"{use.number}"</span>
      <span id="about-guide-{use.id}">
        <span class="words" class.muted={use.text.is_empty()}>
          if use.text.is_empty() { "No words on this guide" } else { {use.text} }
        </span>
        if use.hold is some(held) {
          <small class="badge primary held">
            <Icon name={icons.lock}/>
            if held.size is some(size) { "Held at {mm(size)}" } else { "Held" }
          </small>
        }
        <small class="muted">"{use.guide.label()} · {mm(use.size)} capitals"</small>
        <small class="muted lengths">{use.free_lengths()}</small>
      </span>
    </button>
    if is_selected {
      <Holding use={use}/>
      <GuideFields guide={use.guide} name={use.name()}/>
    }
  </li>
}

view GuideFields(guide: Guide, name: Str) {
  fn change(make_change: fn(edit Guide)) {
    desk.change(job => if edit job.guide(guide.id) is some(found) { make_change(edit found) })
  }

  fn steer(course: Course) { change(it => it.course = course) }

  part = Part.guide(guide.id)

  <div class="fields inspector" role="group" aria-label="Measurements of {name}">
    match guide.course {
      :arc(arc) => {
        <MeasureField
          measure={:radius}
          part={part}
          on.set={steer(:arc(Arc { ..arc, radius: value }))}
        />
        <MeasureField
          measure={:bearing}
          part={part}
          on.set={steer(:arc(Arc { ..arc, bearing: value.floor_mod(360) }))}
        />
      }
      :straight(middle) => {
        <MeasureField
          measure={:right}
          part={part}
          on.set={steer(:straight(Point { ..middle, x: value }))}
        />
        <MeasureField
          measure={:above}
          part={part}
          on.set={steer(:straight(Point { ..middle, y: value }))}
        />
      }
    }
    <MeasureField measure={:guide_length} part={part} on.set={change(it => it.length = value)}/>
    <button class="small remove" on.click={desk.remove(part)}>
      <Icon name={icons.trash}/>"Remove {name}"
    </button>
  </div>
}
