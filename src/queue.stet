// Candidates for leader, with the most profitable first, and the lowest sensor in a tie.

// The profit is above zero.
pub data Candidate { sensor: Size, profit: F32 }

// Most candidates are only taken out once, so those are sorted, and only the rest need a heap.
pub type Queue { worst_first: List<Candidate>, returned: Heap<Candidate> }

pub fn Queue.new(take candidates: List<Candidate>) -> Queue {
  // Floats that are above zero are in the same order as their bits.
  candidates.sort_by_int(candidate => -candidate.sensor)
  candidates.sort_by_int(candidate => Int(candidate.profit.bits()))
  Queue { worst_first: candidates, returned: Heap() }
}

pub fn Queue.push(edit self, candidate: Candidate) { @returned.push(candidate, is_better) }

pub fn Queue.peek(self) -> Size? {
  if @is_returned_next() { @returned.peek()?.sensor } else { @worst_first.last()?.sensor }
}

pub fn Queue.pop(edit self) -> Size? {
  if @is_returned_next() { @returned.pop(is_better)?.sensor } else { @worst_first.pop()?.sensor }
}

fn Queue.is_returned_next(self) -> Bool {
  returned = @returned.peek() else return false
  is_better(returned, @worst_first.last() else return true)
}

fn is_better(a: Candidate, b: Candidate) -> Bool {
  a.profit > b.profit or (a.profit == b.profit and a.sensor < b.sensor)
}
