import random
import ./gestures { nudge }
import ./helpers { proof_for, proposals_for }
import ./job { Job }
import ./random_jobs { any_job_with_ordinals, with_any_holds }
import ./templates { sample }
import ./vector { Vector }

test "an approval needs a name, and characters that can all be cut" {
  expect approve(proof_for(sample()), " Ann ", Clock.now()).name == "Ann"
  expect approve(proof_for(sample()), " \u{a0}", Clock.now()) fails Refusal.no_name
  lacking = proof_for(Job { ..sample(), dedication: "Ann @ Bo" })
  expect approve(lacking, "Ann", Clock.now()) fails Refusal.lacking_characters
}

test "an approval lapses when the words, the layout, the back or the limits change" {
  var job = sample()
  approval = approve(proof_for(job), "Ann", Clock.now())
  expect approval.covers(proof_for(job))
  match each(0..11) {
    0 => job.dedication = job.dedication.replace("2027", "2028")
    1 => job.style = :discreet
    2 => nudge(edit job, :guide(3), Vector { x: 100.0, y: 0.0 })
    3 => job.back.areas[0].width = 16_000
    4 => job.back.rim = 900
    5 => job.back.diameter = 39_000
    6 => job.back.metal = :steel
    7 => job.limits.least_height = 900
    8 => job.limits.clearance = 290
    9 => job.back.areas[1].ends = if job.back.areas[1].ends == :round { :square } else { :round }
    else => job.limits.cut_width = 140
  }

  expect not approval.covers(proof_for(job))
}

test "a change that leaves the proof as it was keeps the approval" {
  approval = approve(proof_for(sample()), "Ann", Clock.now())
  expect approval.covers(proof_for(Job { ..sample(), tallest: 2000 }))
}

// The style and the code of each proposal for one random job, which has holds if its seed is even.
fn codes_for(seed: Int) -> List<Text> {
  var rng = random.new(u64(seed))
  var job = any_job_with_ordinals(edit rng)
  if seed % 2 == 0 { job = with_any_holds(edit rng, job) }
  proposals_for(job).map(proposal => "{proposal.style.name} {code_of(proposal.proof)}")
}

// These jobs have lines side by side, and their codes date from the rule for reading those.
const side_by_side_codes: List<(Int, Text)> = [
  (53, "even 8864-5CB6, bold C14A-B1FE, discreet 3AC8-15CB"),
  (81, "even F465-6D96, bold 2F53-ADE7, discreet 9D8C-1978"),
  (126, "even EEF4-EE70, bold 6407-6661, discreet F5AF-688B"),
  (128, "even 52B6-13BB, bold FE50-BB77, discreet 80BC-2E69"),
  (155, "even 270D-A700, bold ED86-E085, discreet 8E11-9CC6"),
  (170, "even FF88-CD0A, bold 116D-B555, discreet 66CC-4DB0"),
]

test "random jobs with lines that lie side by side keep their proof codes" {
  for (seed, codes) in side_by_side_codes { expect codes_for(seed).join(", ") == codes }
}

// The page gave this digest before it could raise ordinals. If it changes, saved approvals lapse.
test "random jobs with ordinals that aren't raised keep the proof codes that they've always had" {
  set_time_limit(120s)
  var codes = List<Text>()
  for seed in 0..206 {
    if side_by_side_codes.any(pinned => pinned.0 == seed) { continue }
    for code in codes_for(seed) { codes.push("{seed} {code}") }
  }

  expect codes.size == 222
  expect codec.hex(sha256.sha256(codes.join("\n"))).first_bytes(16) == "c2c6073455fdf6af"
}
