// Searches for a layout, by trying the guides in several orders. Nothing here is trusted, since
// Proof.check has the last word on whatever it finds.
import ./candidates { Candidates }
import ./holds { Hold, in_batches }
import ./job { Job, Style }
import ./orders { are_read_as_filled }
import ./plans { Plan, best_plan }
import ./proof { Run }
import ./reading { misread }

data Layout { plan: Plan, runs: List<Run> }

// The best layout in a style, or none if no way was found to fit the words in reading order and
// keep the job's holds. The candidates are all the lines that could be set if nothing were held.
pub fn lay_out(style: Style, candidates: Candidates, job: Job) -> List<Run>? {
  var layout = search(style, candidates, [], none), so_far = List<Hold>()
  unheld_order = copy layout?.plan.order

  // A layout stays until a hold is made that it doesn't keep. A fresh search might not find it
  // again, since a hold can rule out the misread plans that led to it.
  for batch in in_batches(job) {
    so_far = job.holds.filter(hold => so_far.has(hold) or batch.has(hold))
    if layout is some(found) and found.plan.keeps(batch, candidates.rooms) { continue }
    layout = search(style, candidates.keeping(so_far, job.limits), so_far, unheld_order)
  }

  layout?.runs
}

// Setting out more plans than this would make dragging slow.
const most_rounds = 12

// These are all the orders that are tried. Each round makes a plan for every order that's new, and
// sets out the best plan so far. The rounds end at the first plan that isn't misread.
//
// 1. The first round has the usual order, and the one that this style uses with nothing held.
// 2. The second adds the order of the guides' middles.
// 3. Each plan that's misread adds three ways of mending its order to the next round.
// 4. If the rounds give no layout, or one that only a hold has put in that order, the guides are
//    filled from the left, once.
fn search(
  style: Style,
  candidates: Candidates,
  holds: [Hold],
  unheld_order: List<Int>?,
) -> Layout? {
  rooms = candidates.rooms
  var untried: List<List<Int>> = [orders.usual(rooms, holds)]
  if unheld_order is some(order) { untried.push(order) }
  var tried = Set<List<Int>>(), waiting = List<Plan>()
  for round in 1..=most_rounds {
    if round == 2 { untried.insert(0, orders.by_middles(rooms, holds)) }
    for order in replace(edit untried, []) {
      if tried.has(order) { continue }
      tried.add(order)
      if best_plan(style, candidates, order) is some(plan) { waiting.push(plan) }
    }

    plan = waiting.remove(waiting.find_min_by(it => it.rank) else continue)
    runs = plan.runs(candidates) else break
    if misread(runs) is some((earlier, later)) {
      untried = orders.mending(plan.order, runs[earlier], runs[later], rooms)
      continue
    }

    // A hold mustn't change how lines are read, even where the check would allow it.
    keeps_reading_order = unheld_order == plan.order
      or are_read_as_filled(runs, rooms, id => holds.any(hold => hold.guide == id))
    if not keeps_reading_order { break }
    return Layout { plan, runs }
  }

  plan = try best_plan(style, candidates, try orders.from_the_left(rooms))
  runs = try plan.runs(candidates)
  if are_read_as_filled(runs, rooms, _ => true) { Layout { plan, runs } } else { none }
}
