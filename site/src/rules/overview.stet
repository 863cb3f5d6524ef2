// What each guide is used for in a layout, and where it's free.
import ./guide { Guide }
import ./holds { Hold }
import ./job { Job }
import ./line { band_for }
import ./proof { Run }
import ./room { Room }
import ./sizes { least_size }
import ./track { Stretch, Track }
import ./units { in_mm }

pub data GuideUse {
  key id: Int,
  number: Int,  // Guides are numbered from 1, as their lines are read, or else in the usual order.
  guide: Guide,
  track: Track,
  runs: List<Run>,
  hold: Hold?,
  text: Text,  // Held words are here even when there's no layout.
  // The stretches are free for this guide's words, or for the dedication if it has none, at this
  // size. That's the smallest that can be cut, unless the layout or a hold gives one.
  size: Int,
  reach: F64,
  stretches: List<Stretch>,
}

pub fn of_guides(job: Job, rooms: [Room], all_runs: [Run]) -> List<GuideUse> {
  var uses = List<GuideUse>()
  for i, room in as_read(rooms, all_runs) {
    runs = all_runs.filter(run => run.guide.id == room.guide.id)
    hold = job.hold_on(room.guide.id)
    text = if runs.is_empty() and hold is some(held) {
      held.text(job.all_words())
    } else {
      text_of(runs)
    }

    sample = if text.is_empty() { job.dedication } else { text }
    on_line = job.words_of(if sample.is_blank() { "H" } else { sample })
    size = runs.first()?.size else hold?.size else least_size(on_line, job.limits)
    reach = band_for(on_line, size, room).reach
    (guide, track, stretches) = (room.guide, room.track, room.stretches(reach))
    uses.push(GuideUse {
      id: guide.id,
      number: i + 1,
      guide,
      track,
      runs,
      hold,
      text,
      size,
      reach,
      stretches,
    })
  }

  uses
}

// The search may have filled the guides in another order, and then they change places here too.
fn as_read(rooms: [Room], runs: [Run]) -> List<Room> {
  var ordered = rooms.list()
  places = List.filled_by(rooms.size, i => i).filter(i => first_run_on(rooms[i], runs) is not none)
  for i, from in places.sorted_by(place => first_run_on(rooms[place], runs) else 0) {
    ordered[places[i]] = rooms[from]
  }

  ordered
}

fn first_run_on(room: Room, runs: [Run]) -> Int? {
  runs.find_where(run => run.guide.id == room.guide.id)
}

fn text_of(runs: [Run]) -> Text { runs.map(run => run.text()).join(" ") }

pub fn GuideUse.name(self) -> Text { "Guide {@number}" }

pub fn GuideUse.free_lengths(self) -> Text {
  if @stretches.is_empty() { return "No room" }
  @stretches.map(stretch => in_mm(stretch.length(), places: 1)).join(" + ") + " mm free"
}

// The text of each line, in the order that they're read.
pub fn lines_of(runs: [Run]) -> List<Text> {
  ids = Set.of(runs.map(run => run.guide.id))
  var lines = List<Text>()
  for id in ids { lines.push(text_of(runs.filter(run => run.guide.id == id))) }
  lines
}

// The height of the capitals, or their range.
pub fn heights_of(runs: [Run]) -> Text {
  sizes = runs.map(run => run.size)
  (least, most) = (F64(sizes.min() else 0), F64(sizes.max() else 0))
  if least == most { "{in_mm(least)} mm" } else { "{in_mm(least)}–{in_mm(most)} mm" }
}
