// Sorts numbered things so that each comes after those that it needs.
//
// The graph package has the same search, but doesn't claim that a loop which it reports is real,
// so nothing built on it could be proved to accept a good import.

// Each member needs the next, and the last needs the first.
internal data Loop { members: List<Int> }

// How far the search has got with a node, and its position in `path` or in `order`.
type Mark = unseen | on_path(Int) | in_order(Int)

// Returns the nodes of `starts` and all that they need, in depth-first postorder. So an order that
// already works stays as it is.
internal fn sorted(needs: [List<Int>], starts: [Int]) -> List<Int> fails Loop {
  proved require are_in_range(needs) and every node in starts { 0 <= node < needs.size }
  claim if succeeds {
    is_sorted(result, needs) and every node in starts { result.has(node) }
  }

  claim if fails found { is_loop(found.members, needs) }
  claim terminates

  var order = List<Int>(), path = List<Int>()
  var marks = List.filled(needs.size, Mark.unseen), needs_met = List.filled(needs.size, 0)
  for step, start in starts {
    invariant path.is_empty() and marks.size == needs.size and needs_met.size == needs.size
    invariant marks_agree(marks, path, order)

    if marks[start] is not :unseen { continue }
    marks[start] = :on_path(0)
    path.push(start)
    while path.last() is some(node) {
      decreases (
        marks.count(mark => mark is :unseen),
        path.size,
        unmet_count(path, needs, needs_met),
      )
      invariant marks_agree(marks, path, order)

      // A node only joins the order once all of its needs have.
      invariant are_met(needs_met, needs, marks) and is_sorted(order, needs)
      invariant every i in 0..step { marks[starts[i]] is :in_order(_) }
      invariant marks[start] is not :unseen
      invariant every i in 1..path.size { needs[path[i - 1]].has(path[i]) }

      target = needs[node].get(needs_met[node]) else {
        marks[node] = :in_order(order.size)
        order.push(node)
        _ = path.pop()
        continue
      }

      match marks[target] {
        :in_order(_) => needs_met[node] += 1
        :on_path(depth) => fail Loop { members: copy path[depth..] }
        :unseen => {
          marks[target] = :on_path(path.size)
          path.push(target)
        }
      }
    }
  }

  order
}

internal spec fn are_in_range(needs: [List<Int>]) -> Bool {
  every targets in needs {
    every target in targets { 0 <= target < needs.size }
  }
}

// No node is listed twice, and each comes after all that it needs.
internal spec fn is_sorted(order: [Int], needs: [List<Int>]) -> Bool {
  every i, node in order {
    0 <= node < needs.size
      and (every j in 0..i { order[j] != node })
      and every target in needs[node] {
        any j in 0..i { order[j] == target }
      }
  }
}

// Each member needs a member, so none of them can come first.
internal spec fn is_loop(members: [Int], needs: [List<Int>]) -> Bool {
  members.size > 0 and every node in members {
    0 <= node < needs.size and any target in needs[node] { members.has(target) }
  }
}

spec fn marks_agree(marks: [Mark], path: [Int], order: [Int]) -> Bool {
  (every i, node in path {
    0 <= node < marks.size and marks[node] is :on_path(at) and at == i
  })
    and (every i, node in order {
      0 <= node < marks.size and marks[node] is :in_order(at) and at == i
    })
    and every node, mark in marks {
      match mark {
        :unseen => true
        :on_path(at) => 0 <= at < path.size and path[at] == node
        :in_order(at) => 0 <= at < order.size and order[at] == node
      }
    }
}

// The first `needs_met[node]` of each node's needs are in the order already.
spec fn are_met(needs_met: [Int], needs: [List<Int>], marks: [Mark]) -> Bool {
  every node, count in needs_met {
    node < needs.size and 0 <= count <= needs[node].size and every i in 0..count {
      0 <= needs[node][i] < marks.size and marks[needs[node][i]] is :in_order(_)
    }
  }
}

// How many needs the node at the end of the path has left.
spec fn unmet_count(path: [Int], needs: [List<Int>], needs_met: [Int]) -> Int {
  node = path.last() else return 0
  (needs.get(node)?.size else 0) - (needs_met.get(node) else 0)
}

// Nodes that can all be sorted have no loop.
internal proof fn has_no_loop(order: [Int], needs: [List<Int>], members: [Int]) {
  require is_sorted(order, needs), every node in 0..needs.size { order.has(node) }
  claim not is_loop(members, needs)

  if is_loop(members, needs) {
    is_off_loop(order, needs, members)
    prove order.has(members[0])
  }
}

proof fn is_off_loop(order: [Int], needs: [List<Int>], members: [Int]) {
  require is_sorted(order, needs), is_loop(members, needs)
  claim every node in order { not members.has(node) }

  if order.size > 0 { is_off_loop(order[..order.size - 1], needs, members) }
}
