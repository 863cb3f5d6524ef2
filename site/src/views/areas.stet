// The list of protected areas, with the measurements of the one that's selected.
import icons { Icon }
import ../desk
import ../rules/back { Area, AreaKind, Ends, Shape }
import ../rules/parts { Part }
import ./fields { MeasureField }

pub view Areas(...section) {
  back = desk.job.back

  <section tabindex="-1" ...>
    <h2>"Protected areas"</h2>
    <div class="adders">
      for kind in AreaKind.all {
        <button
          class="small"
          aria-label="Add {kind.label.lower_ascii()}"
          on.click={desk.add_area(kind)}
        >
          <Icon name={icons.plus}/>{kind.label}
        </button>
      }
    </div>
    if back.areas.is_empty() {
      <p class="muted">"Nothing is marked yet. Add whatever the engraver has to keep away from."</p>
    }
    <div class="chips">
      for area in back.areas {
        <button
          class="plain"
          aria-pressed={desk.selected == Part.area(area.id)}
          on.click={desk.toggle(:area(area.id))}
        >
          {back.name_of(area)}
        </button>
      }
    </div>
    if desk.selected is some(:area(id)) and desk.job.area(id) is some(area) {
      <AreaFields area={area} key={id}/>
    }
  </section>
}

view AreaFields(area: Area) {
  fn change(make_change: fn(edit Area)) {
    desk.change(job => if edit job.area(area.id) is some(found) { make_change(edit found) })
  }

  (name, part) = (desk.job.back.name_of(area), Part.area(area.id))

  <div class="fields inspector" role="group" aria-label="Measurements of {name}">
    <MeasureField measure={:right} part={part} on.set={change(it => it.centre.x = value)}/>
    <MeasureField measure={:above} part={part} on.set={change(it => it.centre.y = value)}/>
    if area.kind != :screw {
      <label>
        "Shape"
        <select value={area.shape} on.change={change(it => it.reshape(value))}>
          for shape in Shape.all { <option value={shape.name}>{shape.label}</option> }
        </select>
      </label>
    }
    if area.shape != :round {
      <label>
        "Ends"
        <select value={area.ends} on.change={change(it => it.ends = value)}>
          for ends in Ends.all { <option value={ends.name}>{ends.label}</option> }
        </select>
      </label>
    }
    <MeasureField measure={:width} part={part} on.set={change(it => it.width = value)}/>
    if area.shape != :round {
      <MeasureField measure={:bar_length} part={part} on.set={change(it => it.length = value)}/>
    }
    if area.shape == :straight {
      <MeasureField measure={:tilt} part={part} on.set={change(it => it.tilt = value)}/>
    }
    if area.kind == :screw {
      <div class="ring">
        <span>"Make a ring of"</span>
        <span class="row">
          for count in [4, 5, 6, 8] {
            <button
              class="small"
              aria-label="Make a ring of {count}"
              on.click={desk.change(job => parts.repeat_round(edit job, area.id, count))}
            >
              "{count}"
            </button>
          }
        </span>
      </div>
    }
    <button class="small remove" on.click={desk.remove(part)}>
      <Icon name={icons.trash}/>"Remove {name}"
    </button>
  </div>
}
