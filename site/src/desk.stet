// The job that's on the desk, and all that follows from it.
import storage
import extra/undo
import ./rules/approval as approvals
import ./rules/back { AreaKind }
import ./rules/gestures { Grip }
import ./rules/holds { HeldSize }
import ./rules/job { Job }
import ./rules/measures { Field }
import ./rules/overview
import ./rules/parts { GuideKind, Part }
import ./rules/proposals
import ./rules/rewording { Released, reword }
import ./rules/room { survey }
import ./rules/templates { Template }
import ./rules/vector { Vector }

// A drag doesn't change the job until it's finished, so an interrupted one leaves nothing behind.
data Drag {
  pointer: Int,
  part: Part,
  grip: Grip,
  from: Vector,
  shake: F64,
  job: Job,  // This is the job that's being moved. It gains a hold once a dragged line moves.
  to: Vector? = none,
}

// An entry that was turned down, and the number that its field kept. `count` is how many there had
// been, with this one. Dismissing it takes it out of the notice, and leaves the field's message.
pub data Refusal { field: Field, kept: F64?, count: Int, is_dismissed: Bool = false }

live saved = storage.slot("job", templates.sample(), on.outside_change: forget_history())
live stored = holds.with_possible_holds(@saved.value)
var history = undo.History<Job>.new(max_steps: 200)
var typed_at: MonotonicTime? = none  // This is none unless the latest change was typing.
var drag: Drag? = none
pub var selected: Part? = none

// The holds that typing has released, since the last change of any other kind.
pub var released: List<Released> = []

// There's one of these for each field whose last entry was turned down, with the latest first.
pub var refusals: List<Refusal> = []
pub var refusal_count = 0

pub live job = with_drag(@stored, @drag)
pub live can_undo = @history.can_undo()
pub live can_redo = @history.can_redo()

// These are separate values so that typing doesn't measure the guides again.
live back = @job.back
live guides = @job.guides
live limits = @job.limits
pub live rooms = survey(@back, @guides, @limits)

pub live offered = proposals.propose(@job, @rooms)
pub live chosen = proposals.choose(@offered, @job.style)
pub live runs = @chosen?.proof.runs else []
pub live guide_uses = overview.of_guides(@job, @rooms, @runs)

// The customer's approval, if it's for the proof as that stands now.
pub live approval = approvals.standing(@job.approval, @chosen?.proof)

pub fn change(make_change: fn(edit Job)) {
  // Undo can bring a removed part back, until this change, which may give its id to a new one.
  @refusals.retain(it => it.field.is_in(@stored))
  var next = copy @stored
  @history.change(edit next, make_change)
  settle(next)
}

// A burst of typing is one step to undo, and a pause this long ends it.
const pause = 2s

pub fn type_dedication(text: Str) {
  now = Clock.monotonic()
  is_in_burst = @typed_at is some(last) and now - last < pause

  // A stray key can replace all that's selected, so that starts a step of its own.
  wipes_out = text.char_count() + 1 < @stored.dedication.char_count()
  if wipes_out or not is_in_burst { @history.record(@stored) }
  var next = copy @stored
  all_released = @released + reword(edit next, text)
  settle(next)
  (@typed_at, @released) = (now, all_released)
}

pub fn step_back() {
  var next = copy @stored
  if @history.undo(edit next) { settle(next) }
}

pub fn step_forward() {
  var next = copy @stored
  if @history.redo(edit next) { settle(next) }
}

fn settle(next: Job) {
  (@drag, @typed_at) = (none, none)
  if next == @stored { return }
  @released.clear()
  @saved.set(next)
}

// Another tab has changed the job, and Undo here would wipe out that work.
fn forget_history() {
  @history.clear()
  @released.clear()
  (@drag, @typed_at) = (none, none)
}

// The engraver's limits stay, since the next job usually goes to the same bench.
pub fn start_job(template: Template, keeps_dedication: Bool) {
  change(job => {
    dedication = if keeps_dedication { job.dedication } else { "" }
    job = Job { ..template.job(), dedication, limits: job.limits }
  })

  // These go even if the new job is just like the last.
  @selected = none
  @released.clear()
  dismiss_refusals()
}

pub fn refuse(field: Field) {
  forget_refusal(field)
  @refusal_count += 1
  @refusals.insert(0, Refusal { field, kept: field.number_in(@job), count: @refusal_count })
}

pub fn forget_refusal(field: Field) { @refusals.retain(it => it.field != field) }

pub fn dismiss_refusals() {
  for edit refusal in @refusals { refusal.is_dismissed = true }
}

pub fn approve(name: Str) {
  given = approvals.approve(@chosen?.proof else return, name, Clock.now())
  change(job => job.approval = given)
}

pub fn select(part: Part?) { @selected = part }

pub fn toggle(part: Part) {
  @selected = if @selected == part { none } else { part }
}

pub fn add_area(kind: AreaKind) { change(job => @selected = parts.add_area(edit job, kind)) }
pub fn add_guide(kind: GuideKind) { change(job => @selected = parts.add_guide(edit job, kind)) }

pub fn remove(part: Part) {
  change(job => parts.remove(edit job, part))
  @selected = none
}

pub fn hold(guide: Int, from: Size, to: Size) {
  if holds.line_on(guide, @runs) == some((from, to)) {
    hold_in_place(guide)
  } else {
    change(job => _ = holds.hold(edit job, guide, from, to))
  }
}

// Holds the line that a guide has now, and keeps the chosen layout as it is.
pub fn hold_in_place(guide: Int) {
  held = with_line_held(guide)
  change(job => job = held)
}

// This drops any drag first, so that the layout that's shown is the stored job's.
fn with_line_held(guide: Int) -> Job {
  cancel_drag()
  var next = copy @stored
  proposals.hold_in_place(edit next, guide, @runs, @rooms)
  next
}

pub fn set_size(guide: Int, size: HeldSize?) {
  change(job => holds.set_size(edit job, guide, size))
}

pub fn release(guide: Int) { change(job => holds.release(edit job, guide)) }
pub fn release_all() { change(job => holds.release_all(edit job)) }

// Moving a line holds it, here and in a drag, so that its words don't jump to another guide.
pub fn nudge(part: Part, step: Vector) {
  var next = if part is :guide(id) { with_line_held(id) } else { copy @stored }
  gestures.nudge(edit next, part, step)
  change(job => job = copy next)
}

// The part stays where it is until the pointer has gone more than `shake` micrometres. A second
// finger is ignored while the first is dragging.
pub fn grab(pointer: Int, part: Part, grip: Grip, at: Vector, shake: F64) {
  if @drag is some(first) and first.pointer != pointer { return }
  @drag = Drag { pointer, part, grip, from: at, shake, job: @stored }
  @selected = part
}

pub fn move(pointer: Int, to: Vector) {
  var moving = copy @drag else return
  if moving.pointer != pointer { return }
  if moving.to is none {
    if to.minus(moving.from).length() <= moving.shake { return }
    if moving.part is :guide(id) and moving.grip == :body { moving.job = with_line_held(id) }
  }

  moving.to = to
  @drag = moving
}

pub fn finish_drag(pointer: Int) {
  if @drag?.pointer != pointer { return }
  dropped = copy @job
  change(job => job = dropped)
}

pub fn cancel_drag() { @drag = none }

pub live is_dragging = @drag is not none

fn with_drag(take job: Job, drag: Drag?) -> Job {
  if drag is some(moving) and moving.to is some(to) {
    job = moving.job
    gestures.drag(edit job, moving.part, moving.grip, moving.from, to)
  }

  job
}
