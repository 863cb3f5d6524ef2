// Keeps holds on their words while the dedication is edited.
import ./holds { Hold, is_one_line, replace_holds }
import ./job { Job }
import ./words { Word }

// The old words in `from..old_end` have become the new ones in `from..new_end`.
data Change { from: Size, old_end: Size, new_end: Size }

// The words that a guide held, until an edit released them.
pub data Released { key guide: Int, text: Text }

// Changes the dedication, and returns the holds that couldn't follow it.
pub fn reword(edit job: Job, dedication: Str) -> List<Released> {
  // No hold is lost without being reported.
  claim job.holds.size + result.size == old job.holds.size

  earlier = replace(edit job.dedication, dedication)
  var released = List<Released>()
  if job.holds.is_empty() { return released }
  (before, after) = (words.split(earlier), words.split(dedication))
  change = change_between(before, after)
  var kept = List<Hold>()
  for hold in job.holds {
    if change.follow(hold, after, taken: kept.last()?.to else 0) is some((from, to))
        and is_one_line(after, from, to) {
      kept.push(Hold { ..hold, from, to })
    } else {
      released.push(Released { guide: hold.guide, text: hold.text(before) })
    }
  }

  replace_holds(edit job, kept)
  released
}

fn change_between(before: [Word], after: [Word]) -> Change {
  var from = 0, old_end = before.size, new_end = after.size
  while from < min(old_end, new_end) and before[from].text() == after[from].text() { from += 1 }
  while from < min(old_end, new_end) and before[old_end - 1].text() == after[new_end - 1].text() {
    (old_end, new_end) = (old_end - 1, new_end - 1)
  }

  Change { from, old_end, new_end }
}

// Where a hold's words are now, or none if the change runs across one of its ends. Earlier holds
// have the words before `taken`.
fn Change.follow(self, hold: Hold, after: [Word], taken: Int = 0) -> (Size, Size)? {
  growth = @new_end - @old_end
  is_addition = @from == @old_end
  if hold.to <= @from {
    var to = hold.to
    while is_addition and @from <= to < @new_end and not after[to - 1].ends_line() { to += 1 }
    return (hold.from, to)
  }

  if hold.from >= @old_end {
    var from = hold.from + growth
    while is_addition and max(@from, taken) < from <= @new_end and not after[from - 1].ends_line() {
      from -= 1
    }

    return (from, hold.to + growth)
  }

  if hold.from <= @from and @old_end <= hold.to { (hold.from, hold.to + growth) } else { none }
}
