// The job that's on the desk, and all that follows from it.
import ./rules/back { AreaKind }
import ./rules/job { Job }
import ./rules/overview
import ./rules/parts { GuideKind, Part }
import ./rules/proposals
import ./rules/room { survey }
import ./rules/templates

pub var job: Job = templates.sample()

// These are separate values so that typing doesn't measure the guides again.
live back = @job.back
live guides = @job.guides
live limits = @job.limits
pub live rooms = survey(@back, @guides, @limits)

pub live offered = proposals.propose(@job, @rooms)
pub live chosen = proposals.choose(@offered, @job.style)
pub live guide_uses = overview.of_guides(@job, @rooms, @chosen?.proof.runs else [])

pub fn change(make_change: fn(edit Job)) { make_change(edit @job) }

pub var selected: Part? = none

pub fn select(part: Part?) { @selected = part }

pub fn toggle(part: Part) {
  @selected = if @selected == part { none } else { part }
}

pub fn add_area(kind: AreaKind) { change(job => @selected = parts.add_area(edit job, kind)) }
pub fn add_guide(kind: GuideKind) { change(job => @selected = parts.add_guide(edit job, kind)) }

pub fn remove(part: Part) {
  change(job => parts.remove(edit job, part))
  @selected = none
}
