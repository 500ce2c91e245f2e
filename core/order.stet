// Puts the names from several items' lists into one order.

type Node { earlier_count: Int = 0, followers: List<Size> = [], is_placed: Bool = false }

// Each sequence, like the result, holds positions in `names`. The result has every position once,
// and agrees with all of the sequences if any order does. Where they conflict, the name with the
// fewest unplaced names right before it goes next. Ties go by name, so the order of `names` and of
// `sequences` makes no difference.
pub fn merged_order(names: [Text], sequences: [List<Size>]) -> List<Size> {
  claim result.all_distinct(at => at)
  claim every at in result { at < names.size }
  claim every at in 0..names.size { result.has(at) }

  var nodes = List.filled(names.size, Node {})
  for sequence in sequences {
    for at in 1..sequence.size {
      nodes[sequence[at - 1]].followers.push(sequence[at])
      nodes[sequence[at]].earlier_count += 1
    }
  }

  var queue = Heap<(Int, Str, Size)>(), order = List<Size>()
  for at, node in nodes {
    invariant every done in 0..at { is_queued(queue, done) }

    queue.push((node.earlier_count, names[at], at), (a, b) => a < b)
  }

  // A name is queued again each time that its count drops, so its older entries are passed over.
  while queue.pop((a, b) => a < b) is some((_, _, at)) {
    invariant every each, node in nodes { node.is_placed == order.has(each) }
    invariant every each, node in nodes { node.is_placed or is_queued(queue, each) }

    if nodes[at].is_placed { continue }
    nodes[at].is_placed = true
    order.push(at)
    for follower in replace(edit nodes[at].followers, []) {
      nodes[follower].earlier_count -= 1
      queue.push((nodes[follower].earlier_count, names[follower], follower), (a, b) => a < b)
    }
  }

  order
}

spec fn is_queued(queue: Heap<(Int, Str, Size)>, at: Int) -> Bool {
  any entry in queue.items() { entry.2 == at }
}
