import random
import ./gestures { nudge }
import ./helpers { any_job_with_ordinals, proof_for, proposals_for, with_any_holds }
import ./job { Job }
import ./templates { sample }
import ./vector { Vector }

test "an approval needs a name, and characters that can all be cut" {
  expect approve(proof_for(sample()), " Ann ", Clock.now()).name == "Ann"
  expect approve(proof_for(sample()), " \u{a0}", Clock.now()) fails Refusal.no_name
  lacking = proof_for(Job { ..sample(), dedication: "Ann @ Bo" })
  expect approve(lacking, "Ann", Clock.now()) fails Refusal.lacking_characters
}

test "an approval lapses when the words, the layout, the back or the limits change" {
  var job = sample()
  approval = approve(proof_for(job), "Ann", Clock.now())
  expect approval.covers(proof_for(job))
  match each(0..11) {
    0 => job.dedication = job.dedication.replace("2027", "2028")
    1 => job.style = :discreet
    2 => nudge(edit job, :guide(3), Vector { x: 100.0, y: 0.0 })
    3 => job.back.areas[0].width = 16_000
    4 => job.back.rim = 900
    5 => job.back.diameter = 39_000
    6 => job.back.metal = :steel
    7 => job.limits.least_height = 900
    8 => job.limits.clearance = 290
    9 => job.back.areas[1].ends = if job.back.areas[1].ends == :round { :square } else { :round }
    else => job.limits.cut_width = 140
  }

  expect not approval.covers(proof_for(job))
}

test "a change that leaves the proof as it was keeps the approval" {
  approval = approve(proof_for(sample()), "Ann", Clock.now())
  expect approval.covers(proof_for(Job { ..sample(), tallest: 2000 }))
}

// The page gave this digest before it could raise ordinals. If it changes, saved approvals lapse.
test "random jobs with ordinals that aren't raised keep the proof codes that they've always had" {
  set_time_limit(120s)
  var codes = List<Text>()
  for i in 0..206 {
    // These have lines side by side, and the rule for reading those has changed since.
    if i is 53 | 81 | 126 | 128 | 155 | 170 { continue }
    var rng = random.new(u64(i))
    var job = any_job_with_ordinals(edit rng)
    if i % 2 == 0 { job = with_any_holds(edit rng, job) }
    for proposal in proposals_for(job) {
      codes.push("{i} {proposal.style.name} {code_of(proposal.proof)}")
    }
  }

  expect codes.size == 222
  expect codec.hex(sha256.sha256(codes.join("\n"))).first_bytes(16) == "c2c6073455fdf6af"
}
