// The job that's on the desk, and all that follows from it.
import ./rules/job as _ { Job }
import ./rules/overview
import ./rules/proposals
import ./rules/room { survey }
import ./rules/templates

pub var job: Job = templates.sample()

// These are separate values so that typing doesn't measure the guides again.
live back = @job.back
live guides = @job.guides
live limits = @job.limits
pub live rooms = survey(@back, @guides, @limits)

pub live offered = proposals.propose(@job, @rooms)
pub live chosen = proposals.choose(@offered, @job.style)
pub live guide_uses = overview.of_guides(@job, @rooms, @chosen?.proof.runs else [])

pub fn change(make_change: fn(edit Job)) { make_change(edit @job) }
