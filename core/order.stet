// Puts the names from several items' lists into one order.

// A name leads a sequence once all of the names before it there have been placed.
type Node {
  // How many sequences have this name, and aren't led by it yet.
  waiting_count: Int = 0,
  // What follows it in each sequence that it leads.
  tails: List<[Size]> = [],
  is_placed: Bool = false,
}

// The lowest goes next. That's never a name that every sequence with it still holds back.
fn Node.rank(self) -> Int {
  if @waiting_count > 0 and @tails.is_empty() { Int.max_value() } else { @waiting_count }
}

// Each sequence, like the result, holds positions in `names`. The result has every position once,
// and agrees with all of the sequences if any order does. Where they conflict, the next name is one
// that leads a sequence, and that the fewest others hold back. Ties go by name, so the order of
// `names` and of `sequences` makes no difference.
pub fn merged_order(names: [Text], sequences: [List<Size>]) -> List<Size> {
  claim result.all_distinct(at => at)
  claim every at in result { at < names.size }
  claim every at in 0..names.size { result.has(at) }

  var nodes = List.filled(names.size, Node {})
  for sequence in sequences {
    leader = sequence.first() else continue
    nodes[leader].tails.push(sequence[1..])
    for at in sequence[1..] { nodes[at].waiting_count += 1 }
  }

  var queue = Heap<(Int, Str, Size)>(), order = List<Size>()
  for at, node in nodes {
    invariant every done in 0..at { is_queued(queue, done) }

    queue.push((node.rank(), names[at], at), (a, b) => a < b)
  }

  // A name is queued again each time that its rank drops, so its older entries are passed over.
  while queue.pop((a, b) => a < b) is some((_, _, at)) {
    invariant every each, node in nodes { node.is_placed == order.has(each) }
    invariant every each, node in nodes { node.is_placed or is_queued(queue, each) }

    if nodes[at].is_placed { continue }
    nodes[at].is_placed = true
    order.push(at)
    for tail in replace(edit nodes[at].tails, []) {
      next = tail.find_where(other => not nodes[other].is_placed) else continue
      leader = tail[next]
      nodes[leader].waiting_count -= 1
      nodes[leader].tails.push(tail[next + 1..])
      queue.push((nodes[leader].rank(), names[leader], leader), (a, b) => a < b)
    }
  }

  order
}

spec fn is_queued(queue: Heap<(Int, Str, Size)>, at: Int) -> Bool {
  any entry in queue.items() { entry.2 == at }
}
