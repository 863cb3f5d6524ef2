// Says which styles Raise ordinals takes away, whether or not any others fit.
import ./job { Job, Style }
import ./proposals { Proposal, propose }
import ./room { Room }

// Names the styles that would fit without Raise ordinals, and that give none of these proposals.
pub fn lost_to_raising(job: Job, rooms: [Room], offered: [Proposal]) -> Text? {
  unfit = Style.all.filter(style => not offered.any(it => it.is_in(style)))
  if not job.raises_ordinals or unfit.is_empty() { return none }
  if not job.all_words().any(word => word.has_raised()) { return none }
  lowered = propose(Job { ..job, raises_ordinals: false }, rooms)
  lost = unfit.filter(style => lowered.any(it => it.is_in(style))).map(style => style.label)
  last = try lost.last()
  names = if lost.size == 1 { "{last}" } else { "{lost[..lost.size - 1].join(", ")} and {last}" }
  "{names} would fit without Raise ordinals."
}
