// The layouts that the page offers for a job.
import ./alphabet { characters }
import ./candidates { Candidates }
import ./holds { hold_words_on, is_kept }
import ./job { Job, Style }
import ./proof { Proof, Run }
import ./room { Room }
import ./search { lay_out }

// Searching a longer dedication would make dragging slow.
pub const most_characters = 300

// `twins` are the later styles that give this same layout.
pub data Proposal { key style: Style, proof: Proof, twins: List<Style> = [] }

pub fn Proposal.is_in(self, style: Style) -> Bool { @style == style or @twins.has(style) }

// One proposal for each style that fits and differs from those before it.
pub fn propose(job: Job, rooms: [Room]) -> List<Proposal> {
  claim every proposal in result {
    proposal.proof.dedication == job.dedication
      and proposal.proof.back == job.back
      and proposal.proof.limits == job.limits
  }

  // A held guide has exactly its held words, at exactly any height that they were given.
  claim every proposal in result {
    every hold in job.holds { is_kept(hold, job.all_words(), proposal.proof.runs) }
  }

  var found = List<Proposal>()
  if job.dedication.is_blank() or is_too_long(job.dedication) { return found }
  all_words = job.all_words()
  candidates = Candidates.of(all_words, rooms, job)
  for style in Style.all {
    runs = lay_out(style, candidates, job) else continue
    if found.find_where(other => other.proof.runs == runs) is some(i) {
      found[i].twins.push(style)
      continue
    }

    // A layout that a check refuses is never shown. If none is left, reasons.stet says so.
    if not job.holds.all(hold => hold.is_kept_by(runs, all_words)) { continue }
    checked = Proof.check(job.dedication, job.back, job.limits, runs) catch _ { continue }
    found.push(Proposal { style, proof: checked })
  }

  found
}

pub fn is_too_long(dedication: Str) -> Bool { characters(dedication).size > most_characters }

// The proposal in the wanted style, or else the first.
pub fn choose(proposals: [Proposal], style: Style) -> Proposal? {
  proposals.first_where(proposal => proposal.style == style) else try proposals.first()
}

// Holds the line that the chosen layout, `shown`, has on a guide, and keeps that layout chosen.
pub fn hold_in_place(edit job: Job, guide: Int, shown: [Run], rooms: [Room]) {
  if job.hold_on(guide) is not none or not shown.any(run => run.guide.id == guide) { return }
  hold_words_on(edit job, guide, shown)

  // The other styles may change. The wanted one may come back, or become the same as another.
  offered = propose(job, rooms)
  if choose(offered, job.style)?.proof.runs == shown.list() { return }
  job.style = offered.first_where(it => it.proof.runs == shown)?.style
    else panic("a layout stays until a hold is made that it doesn't keep")
}
