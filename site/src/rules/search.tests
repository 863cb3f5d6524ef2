// Compares the search with a slow, plain one, which tries every height and every way of breaking.
// It measures the words for itself, and shares only the alphabet and the free stretches.
import random
import ./alphabet { characters, glyph_or_placeholder, is_small_letter }
import ./helpers { gaps_between_parts, plain_glyphs, plain_orders, plain_scales, rooms_for }
import ./line { fit }
import ./outlines { outlines }
import ./proposals { propose }
import ./random_jobs { any_held_job, any_job_of, odd_characters }
import ./reasons { why_nothing_fits }
import ./room { Room, room_of }
import ./units { mm }
import ./words { Word }

// The characters of some words, with the blanks between them.
fn spelling(words: [Word]) -> List<Text> {
  characters(words.map(word => word.text() + word.ending).join("").trim())
}

// This has each character that a random job can have.
const narrowest_gaps = Map.of(outlines.map(it => it.0) + odd_characters, character => {
  strokes = glyph_or_placeholder(character).strokes
  (character, gaps_between_parts(strokes, strokes).min() else 1000.0)
})

// How many thirds of their usual size the smallest of these characters are cut at.
fn thirds_in(spelled: [Text], job: Job) -> Int {
  if plain_scales(spelled, job).any(scale => scale < 1.0) { 2 } else { 3 }
}

// Whether a line of this height leaves some of these characters under the engraver's minimum.
fn is_under_minimum(spelled: [Text], size: Int, job: Job) -> Bool {
  tenths = if spelled.any(is_small_letter) { 7 } else { 10 }
  size * tenths * thirds_in(spelled, job) < job.limits.least_height * 30
}

// Capitals are five cuts tall, and parts have 0.04 mm between their cuts even after rounding.
fn is_blotted(spelled: [Text], size: Int, job: Job) -> Bool {
  cut_width = job.limits.cut_width
  narrowest = spelled.filter_map(character => narrowest_gaps.get(character)).min() else 1000.0
  size * thirds_in(spelled, job) < 15 * cut_width
    or narrowest * F64(size + 3) / 100.0 - 1.5 - F64(cut_width) < 40.0
}

// Whether these words can be one line on this guide, with capitals of this height.
fn plainly_fits(words: [Word], size: Int, room: Room, job: Job) -> Bool {
  not is_blotted(spelling(words), size, job) and has_room(words, size, room, job)
}

// The same, if blots didn't matter.
fn has_room(words: [Word], size: Int, room: Room, job: Job) -> Bool {
  spelled = spelling(words)
  if spelled.has("\n") or is_under_minimum(spelled, size, job) { return false }
  glyphs = words.flat_map(word => plain_glyphs(word.characters, job))
  scale = F64(size + 3) / 100.0
  top = max(glyphs.map(it => it.top).max() else 0.0, 70.0)
  half = (top - min(glyphs.map(it => it.bottom).min() else 0.0, 0.0)) * scale / 2.0
  narrowest = 2.0 * scale * (glyphs.map(it => it.side_room).min() else 0.0)
  spread = max(F64(job.limits.cut_width + 50) - narrowest, 0.0)
  (reach, stretching) = if room.track.radius() is some(radius) {
    corner = (glyphs.map(it => it.width).max() else 0.0) * scale / 2.0
    ((radius + half).hypot(corner) - radius, radius / (radius - half))
  } else {
    (half, 1.0)
  }

  // Each stretch takes as many of the words as it can, starting at least a space after the last.
  var placed = 0, earliest = -F64.infinity()
  for stretch in room.stretches(reach) {
    free = (stretch.to - max(stretch.from, earliest)) / stretching
    var count = words.size - placed
    while count > 0
        and length_of(spelling(words[placed..placed + count]), scale, spread, job) > free {
      count -= 1
    }

    if count == 0 { continue }
    used = length_of(spelling(words[placed..placed + count]) + [" "], scale, spread, job)
    (placed, earliest) = (placed + count, max(stretch.from, earliest) + used * stretching)
  }

  placed == words.size
}

fn length_of(spelled: [Text], scale: F64, spread: F64, job: Job) -> F64 {
  plain_glyphs(spelled, job).sum(glyph => glyph.width * scale + spread)
}

// The words in `from..to`, on the guide of one room.
data Share { room: Int, from: Int, to: Int }

// Every way of sharing the words from `from` on among the rooms from `room` on.
fn sharings(fitting: [Share], word_count: Int, room: Int, from: Int) -> List<List<Share>> {
  if from == word_count { return [[]] }
  fitting.filter(it => it.room >= room and it.from == from).flat_map(share => {
    sharings(fitting, word_count, share.room + 1, share.to).map(rest => [share] + rest)
  })
}

fn own_size(room: Room, job: Job) -> Int? { job.hold_on(room.guide.id)?.size }

// Each word is on a held guide just if it's held there.
fn bends_no_hold(share: Share, rooms: [Room], job: Job) -> Bool {
  for hold in job.holds {
    for word in share.from..share.to {
      if (hold.from <= word < hold.to) != (hold.guide == rooms[share.room].guide.id) {
        return false
      }
    }
  }

  true
}

fn shares_that_fit(words: [Word], size: Int, rooms: [Room], job: Job) -> List<Share> {
  shares_with_room(words, size, rooms, job).filter(share => {
    height = own_size(rooms[share.room], job) else size
    not is_blotted(spelling(words[share.from..share.to]), height, job)
  })
}

fn shares_with_room(words: [Word], size: Int, rooms: [Room], job: Job) -> List<Share> {
  var found = List<Share>()
  for i, room in rooms {
    for from in 0..words.size {
      for to in from + 1..=words.size {
        (share, height) = (Share { room: i, from, to }, own_size(room, job) else size)
        if bends_no_hold(share, rooms, job) and has_room(words[from..to], height, room, job) {
          found.push(share)
        }
      }
    }
  }

  found
}

fn all_sizes(job: Job) -> List<Int> { List.filled_by(job.tallest / 50 - 5, i => 300 + 50 * i) }

// Each way of setting the whole dedication at this size, as a list of lines.
fn settings(size: Int, job: Job, rooms: [Room]) -> List<List<List<Run>>> {
  words = job.all_words()
  sharings(shares_that_fit(words, size, rooms, job), words.size, 0, 0).map(sharing => {
    sharing.map(share => {
      (on_line, room) = (words[share.from..share.to], rooms[share.room])
      (fit(on_line, own_size(room, job) else size, room) else panic("it plainly fits")).runs(
        on_line, room,
      )
    })
  })
}

// For each of those, whether its lines lie in order.
fn orderliness(size: Int, job: Job, rooms: [Room]) -> List<Bool> {
  settings(size, job, rooms).map(lines => misread(lines.flat_map(line => line)) is none)
}

// Whether the rule for lines that lie side by side covers any two of these.
fn has_side_by_side(lines: [List<Run>]) -> Bool {
  lines.any(left => lines.any(right => plain_orders(left, right) is not none))
}

// Each line that's proposed in a style, with its size and its room.
fn lines_in(style: Style, job: Job, rooms: [Room]) -> List<(List<Word>, Int, Room)> {
  words = job.all_words()
  runs = lay_out(style, Candidates.of(words, rooms, job), job) else []
  runs.chunks_by(run => run.guide.id).map(line => {
    room = rooms.first_where(it => it.guide == line[0].guide) else panic("it's on a guide")
    (job.words_of(line.map(run => run.text() + run.ending).join("")), line[0].size, room)
  })
}

test "Even is as tall as fits, and Discreet as small" {
  set_time_limit(480s)

  // Raised letters need taller lines, so fewer of those jobs fit at all.
  (is_raised, least_exact) = each((false, 1000), (true, 850))
  var rng = random.new(4), exact = 0, tangled = 0, shortfalls = 0, shortfalls_beside = 0
  for _ in 0..1100 {
    job = any_job_of(edit rng, is_raised)
    rooms = rooms_for(job)
    for (style, sizes) in [
      (Style.even, all_sizes(job).reversed()),
      (Style.discreet, all_sizes(job)),
    ] {
      lines = lines_in(style, job, rooms)
      for (words, size, room) in lines {
        expect sizes.has(size) and size == lines[0].1 and plainly_fits(words, size, room, job)
      }

      best = sizes.first_where(size => not orderliness(size, job, rooms).is_empty()) else continue
      found = lines.first().map(line => line.1)
      if not orderliness(best, job, rooms).has(false) {
        expect found == best
        exact += 1
        continue
      }

      // Some lines would be misread, and the search doesn't try every way round that.
      tangled += 1
      better = sizes[..(sizes.find(found else 0) else sizes.size)]
      if not better.any(size => orderliness(size, job, rooms).has(true)) { continue }

      // Lines that lie side by side may be in order at only some heights, and it tries just one.
      if settings(best, job, rooms).any(has_side_by_side) {
        shortfalls_beside += 1
      } else {
        shortfalls += 1
      }
    }
  }

  expect exact > least_exact and tangled > 100 and shortfalls <= tangled / 50
  expect shortfalls + shortfalls_beside <= tangled / 20
}

test "each line of Bold is as tall as it can be" {
  is_raised = each(false, true)
  var rng = random.new(5), checked = 0
  for _ in 0..300 {
    job = any_job_of(edit rng, is_raised)
    for (words, size, room) in lines_in(:bold, job, rooms_for(job)) {
      expect all_sizes(job).last_where(it => plainly_fits(words, it, room, job)) == size
      checked += 1
    }
  }

  expect checked > 200
}

test "with holds, each style sizes just the lines that have no height, as it would any others" {
  set_time_limit(480s)
  is_raised = each(false, true)
  var rng = random.new(7), exact = 0, reordered = 0
  for _ in 0..600 {
    job = any_held_job(edit rng, is_raised: is_raised)
    rooms = rooms_for(job)
    for style in Style.all {
      lines = lines_in(style, job, rooms)
      for (words, size, room) in lines {
        expect plainly_fits(words, size, room, job) and size == (own_size(room, job) else size)
      }

      styled = lines.filter(line => own_size(line.2, job) is none)
      sizes = if style == :discreet { all_sizes(job) } else { all_sizes(job).reversed() }
      if style == :bold {
        for (words, size, room) in styled {
          expect sizes.first_where(it => plainly_fits(words, it, room, job)) == size
        }

        continue
      }

      // Even and Discreet each have one height, in whatever order the guides are filled.
      expect styled.all(line => line.1 == styled[0].1)
      places = lines.map(line => room_of(line.2.guide.id, rooms))
      if not places.is_sorted() and styled.size > 1 { reordered += 1 }

      best = sizes.first_where(size => not orderliness(size, job, rooms).is_empty()) else continue
      if orderliness(best, job, rooms).has(false) { continue }
      expect not lines.is_empty()

      // The order that's used with nothing held is tried too, and may do better than the usual one.
      if not places.is_sorted() {
        expect styled.all(line => sizes[..=(sizes.find(best) else 0)].has(line.1))
        continue
      }

      expect styled.all(line => line.1 == best)
      exact += 1
    }
  }

  expect exact > 300 and reordered > 2
}

// The least height at which the cut blots none of this text.
fn height_for_cut(text: Str, job: Job) -> Int {
  var size = 50
  while is_blotted(characters(text), size, job) { size += 50 }
  size
}

// The shares that fit at some height, and those that would if blots didn't matter.
fn shares_at_any_size(words: [Word], rooms: [Room], job: Job) -> (List<Share>, List<Share>) {
  var fitting = List<Share>(), loose = List<Share>()
  for size in all_sizes(job) {
    for share in shares_with_room(words, size, rooms, job) {
      if not loose.has(share) { loose.push(share) }
      if is_blotted(spelling(words[share.from..share.to]), size, job) { continue }
      if not fitting.has(share) { fitting.push(share) }
    }
  }

  (fitting, loose)
}

// Whether the words could be set in reading order if blots didn't matter. Only the search can say,
// since it may fill the guides in another order.
fn fits_with_blots(words: [Word], rooms: [Room], job: Job) -> Bool {
  loose = Candidates.allowing_blots(words, rooms, job)
  Style.all.any(style => lay_out(style, loose, job) is not none)
}

// How the page's reason has to begin, for a job that has no proposal.
fn plain_reason(job: Job, rooms: [Room]) -> Text {
  if job.dedication.is_blank() { return "Type the customer’s dedication" }
  words = job.all_words()
  line_count = job.dedication.lines().count(line => not line.trim().is_empty())
  if line_count > rooms.size { return "The dedication has {line_count} lines" }
  for_cut = height_for_cut(job.dedication, job)
  if for_cut > job.tallest and not is_under_minimum(spelling(words), for_cut - 50, job) {
    return "To keep every character from blotting, this cut needs capitals of {mm(for_cut)}."
  }

  if all_sizes(job).all(size => is_under_minimum(spelling(words), size, job)) {
    return "To keep every letter"
  }

  (fitting, loose) = shares_at_any_size(words, rooms, job)
  for i, word in words {
    if not loose.any(share => share.from <= i < share.to) { return "“{word.text()}” doesn’t fit" }
  }

  if fits_with_blots(words, rooms, job) { return "To keep “" }
  if not sharings(fitting, words.size, 0, 0).is_empty() { return "There’s room for the words" }
  var count = 1
  while not sharings(fitting, count, 0, 0).is_empty() { count += 1 }
  "The room runs out at “{words[count - 1].text()}”, word {count} of {words.size}."
}

test "the page says that the words don't fit only when that's so, and gives the right reason" {
  set_time_limit(120s)
  is_raised = each(false, true)
  var rng = random.new(6), unfit = 0, blotted = 0
  for _ in 0..1000 {
    job = any_job_of(edit rng, is_raised)
    rooms = rooms_for(job)
    if not propose(job, rooms).is_empty() { continue }
    reason = why_nothing_fits(job, rooms).text
    expect reason.starts_with(plain_reason(job, rooms))
    unfit += 1

    // Words that are named come with the height that they need.
    (named, some(height)) =
      (reason.strip_prefix("To keep “") else "").cut_text("” from blotting") else continue
    expect job.dedication.contains(named)
    expect height.starts_with(", this cut needs capitals of {mm(height_for_cut(named, job))},")
    blotted += 1
  }

  expect unfit > 300 and blotted > 20
}

// Whether these words can be cut at this height, given the room.
fn is_tall_enough(words: [Word], size: Int, job: Job) -> Bool {
  spelled = spelling(words)
  not is_under_minimum(spelled, size, job) and not is_blotted(spelled, size, job)
}

// How the page's reason has to begin, if one of the held lines can't be set even by itself.
fn plain_blame(job: Job, rooms: [Room]) -> Text? {
  var too_small = List<Text>(), too_large = List<Text>()
  words = job.all_words()
  for hold in job.holds {
    on_line = words[hold.from..hold.to]
    place = rooms.find_where(room => room.guide.id == hold.guide) else panic("it has a guide")
    name = "“{on_line.map(word => word.text()).join(" ")}” on Guide {place + 1}"
    var least = 50
    while not is_tall_enough(on_line, least, job) { least += 50 }
    if (hold.size else job.tallest) < least {
      too_small.push("{name} needs capitals of at least {mm(least)},")
    }

    sizes = all_sizes(Job { ..job, tallest: 6000 })
    fitting = sizes.filter(size => plainly_fits(on_line, size, rooms[place], job))
    match (fitting.last(), hold.size) {
      (none, _) => too_large.push("{name} fits that guide at no height")
      (some(most), some(size)) if not fitting.has(size) =>
        too_large.push("{name} doesn’t fit at {mm(size)}. The most that fits is {mm(most)}.")
      else => {}
    }
  }

  (too_small + too_large).first()
}

test "a hold is blamed for the first reason that applies, with the height that would do" {
  set_time_limit(240s)
  is_raised = each(false, true)
  var rng = random.new(10), alone = 0, crowded = 0
  for _ in 0..800 {
    job = any_held_job(edit rng, is_raised: is_raised)
    rooms = rooms_for(job)
    if not propose(job, rooms).is_empty() { continue }
    reason = why_nothing_fits(job, rooms).text
    if plain_blame(job, rooms) is some(expected) {
      expect reason.starts_with(expected)
      alone += 1
    } else if not reason.contains("would be read out of order") {
      words = job.all_words()
      (fitting, _) = shares_at_any_size(words, rooms, job)
      has_room = not sharings(fitting, words.size, 0, 0).is_empty()
      expect reason.contains(
        if has_room { "no room where they’d be read in order" } else { "no room" }
      )
      crowded += 1
    }
  }

  expect alone > 200 and crowded > 40
}
