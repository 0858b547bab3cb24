// Limits the leads of backlogged siblings of one priority, at a tick's end.
//
// Only a gap between leads that no last packet explains is closed. Siblings that take turns are
// never further apart than that, so they lose alike and keep their shares. Limiting the leads twice
// changes nothing more, so a tick in which nothing is sent can be skipped.
import ./plan { ClassId }

// `reach` is the lead that the class would have if its last packet had cost nothing.
pub data Sibling { class: ClassId, lead: Int, reach: Int }

// Returns how much of its lead each class loses. They come lowest lead first.
pub fn losses(backlogged: [Sibling], first_mark: Int) -> List<Int> {
  proved require backlogged.sorted((a, b) => a.lead < b.lead)
  claim result.size == backlogged.size and every loss in result { loss >= 0 }

  // A class loses what the one before it did, and more only to bring it down to the mark.
  claim every i, class in backlogged {
    earlier = if i == 0 { 0 } else { result[i - 1] }
    class.lead - result[i]
      == min(class.lead - earlier, mark_after(backlogged[..i], result[..i], first_mark))
  }

  // A class loses nothing if its lead is no higher than where the mark starts.
  claim every i, class in backlogged {
    if class.lead <= first_mark { result[i] == 0 }
  }

  // Two classes lose alike if one was only passed by paying for its last packet.
  claim every high in 0..backlogged.size {
    every low in 0..high {
      if backlogged[high].lead <= backlogged[low].reach { result[high] == result[low] }
    }
  }

  // However large a lead was, what's left is at most the first mark plus the others' last packets.
  claim every i, class in backlogged {
    class.lead - result[i]
      <= first_mark + backlogged[..i].sum(other => max(other.reach - other.lead, 0))
  }

  var done = List<Int>(), mark = first_mark, lost = 0
  for at, class in backlogged {
    invariant done.size == at and lost == (done.last() else 0) and lost >= 0
    invariant mark == mark_after(backlogged[..at], done, first_mark)
    invariant mark <= first_mark + backlogged[..at].sum(other => max(other.reach - other.lead, 0))
    invariant mark >= first_mark and (lost == 0 or backlogged[at - 1].lead > first_mark)
    invariant every low in 0..at { backlogged[low].reach - done[low] <= mark }

    lost = max(lost, class.lead - mark)
    done.push(lost)
    mark = max(mark, class.reach - lost)
  }

  done
}

spec fn mark_after(taken: [Sibling], lost: [Int], first_mark: Int) -> Int {
  require taken.size == lost.size

  last = taken.size - 1
  if last < 0 { return first_mark }
  max(mark_after(taken[..last], lost[..last], first_mark), taken[last].reach - lost[last])
}
