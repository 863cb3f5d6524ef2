import random
import ./approval { code_of }
import ./guide { Arc }
import ./helpers {
  arc, display, held, plain_orders, proof_for, proposals_for, reason, rooms_for, side_by_side,
  solid, straight, summaries,
}
import ./job { Job }
import ./line { fit }
import ./random_jobs { any_scattered_job }
import ./templates { Template, sample }

test "of two nearly level straight guides, the left is read first" {
  expect summaries(side_by_side("Dear Mary"))[0] == "Even: 1 Dear 2250 / 2 Mary 2250"
  expect summaries(Job { ..side_by_side("25 years"), tallest: 4200 })
    .has("Bold: 1 25 3650 / 2 years 2900")
}

test "of two straight guides side by side, the right is read first if its words are wholly higher" {
  expect summaries(side_by_side("Dear\nMary", rise: 4000))[0] == "Even: 2 Dear 2350 / 1 Mary 2350"
}

test "words that fit only with the lower, left guide first are still proposed" {
  guides = [straight(1, -6000, 0, 12_000), straight(2, 6000, 1100, 4000)]
  expect summaries(Job { ..side_by_side("Margaret\n50"), guides }).last()
    == "Discreet: 1 Margaret 1450 / 2 50 1450"
}

test "a first word can be held on the left arc, though the right one is further out" {
  job = display(
    "Dear Mary 2027",
    Arc { radius: 15_300, bearing: 60 },
    Arc { radius: 11_100, bearing: 300 },
  )
  expect summaries(held(held(job, 2, 0, 1), 3, 2, 3, size: 1900)) == [
    "Even: 2 Dear 2400 / 1 Mary 2400 / 3 2027 1900",
    "Discreet: 2 Dear 1450 / 1 Mary 1450 / 3 2027 1900",
  ]
}

test "two held words on one baseline are read from the left, whatever their heights" {
  job = held(held(side_by_side("Dad 50"), 1, 0, 1, size: 2000), 2, 1, 2, size: 4200)
  expect summaries(job) == ["Even: 1 Dad 2000 / 2 50 4200"]

  // Letters are drawn 3 micrometres over.
  for run in proof_for(job).runs { expect (run.letters[0].foot.y + 1000).abs() <= 2 }

  turned = held(held(side_by_side("50 Dad"), 1, 1, 2, size: 2000), 2, 0, 1, size: 4200)
  expect summaries(turned) == []
  expect reason(turned)
    == "“50” on Guide 1 and “Dad” on Guide 2 would be read out of order. Move the first clear above the second."
}

test "two upper arcs are read as one ring" {
  job = each(
    display(
      "For my Dad\n2027",
      Arc { radius: 15_700, bearing: 329 },
      Arc { radius: 12_800, bearing: 4 },
    ),
    display(
      "Tom loves Ann\n2027",
      Arc { radius: 15_300, bearing: 330 },
      Arc { radius: 13_000, bearing: 0 },
    ),
  )

  expect not proposals_for(job).is_empty()
  for proposal in proposals_for(job) {
    runs = proposal.proof.runs.filter(run => run.text() != "2027")
    across = runs.map(run => run.letters[0].foot.x)
    expect across == across.sorted()
  }
}

test "where a ring has no order, the page doesn't only say to move the first line higher" {
  job = display(
    "Tom\nAnn\n2027",
    Arc { radius: 15_300, bearing: 0 },
    Arc { radius: 11_100, bearing: 300 },
  )
  expect reason(job).contains("read as a ring")
  expect reason(held(held(job, 1, 0, 1), 2, 1, 2)).contains("read as a ring")
}

test "a straight guide is read before a level arc on its right" {
  var job = solid("Love,\nMum\nMy darling\n2027")
  (job.guides[0], job.guides[1]) = (arc(1, 13_000, 60, 21_000), straight(2, -4000, 4500, 9000))
  expect proof_for(job).runs.map(run => run.guide.id) == [2, 1, 3, 4]
}

test "words at the same angle are read from the outer arc in, though it's wholly on the right" {
  guides = [arc(1, 13_000, 70, 7000), arc(2, 8000, 70, 7000)]
  job = Job { ..Template.bare.job(), dedication: "Tom\nAnn", guides, tallest: 1500 }
  expect summaries(job)[0] == "Even: 1 Tom 1500 / 2 Ann 1500"
  expect summaries(held(job, 2, 0, 1)) == []
}

test "jobs that were in order keep their codes" {
  expect code_of(proof_for(sample())) == "1CC3-27E5"
  expect code_of(proof_for(solid("J.R.W.\nHappy 50th, Dad\n14th June 2027"))) == "8F9E-3A01"
}

test "any two lines that lie side by side pass the check in just the order that the rule gives" {
  set_time_limit(120s)
  var rng = random.new(17), seen = Map<(Bool, Bool), Int>()
  for _ in 0..1500 {
    job = any_scattered_job(edit rng)
    lines = rooms_for(job).filter_map(room => {
      word = job.all_words()[rng.below(2)..][..1].list()
      some((try fit(word, 1500 + 50 * rng.below(50), room)).runs(word, room))
    })

    for left in lines {
      for right in lines {
        orders = plain_orders(left, right) else continue
        expect (misread(left + right) is none, misread(right + left) is none) == orders
        seen.get_or_insert(orders, 0) += 1
      }
    }
  }

  expect seen.size == 3 and seen.all((_, count) => count > 40)
}
