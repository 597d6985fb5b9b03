// Checks the caller's items, and puts them in the order that they're read in.

part rules/tree
part proofs/tree

// One comment of a discussion. `parent` is the position of the item that it answers, in the same
// list, or none at the top level. `min_width` is the least room that it needs, with its marker.
// Clearing sets `is_placeholder` on a deleted comment that stays, so that it's still known to be
// deleted when the thread is cleared again.
pub data Item { parent: Size?, min_width: Size, is_placeholder: Bool = false }

// Why some items don't make a tree. Each case holds the position of an item that's at fault, or for
// `circular`, of one that's in the circle or below it.
pub type NotATree = missing_parent(Size) | circular(Size) | duplicate_id(Size)

NotATree is Shown {
  fn text(self) -> Text {
    match self {
      :missing_parent(item) => "the parent of item {item} isn't in the list"
      :circular(item) => "the ancestors of item {item} go round in a circle"
      :duplicate_id(item) => "item {item} has the same id as an earlier one"
    }
  }
}

// An item in reading order. `parent`, `previous_sibling` and `end` are positions in that order. The
// node's branch runs from itself up to `end`, which is where its next sibling is if it has one.
pub data Node {
  item: Size,
  min_width: Size,
  parent: Size?,
  previous_sibling: Size?,
  end: Size,
  is_fork: Bool,
}

// `positions` says where each item is in `nodes`.
pub data Tree { nodes: List<Node>, positions: List<Size> }

// Each item's replies, as a linked list in the caller's order. The number of items stands both for
// the end of a list and for the top level, whose list starts at the last entry of `first`.
data Replies { first: List<Size>, next: List<Size> }

fn list_replies(items: [Item]) -> Replies fails NotATree {
  claim if succeeds { has_all_parents(items) and are_listed(items, result, 0) }
  claim if fails problem {
    problem is :missing_parent(_) and is_at_fault(items, problem)
  }

  if items.find_where(item => item.parent is some(parent) and parent >= items.size) is some(item) {
    fail :missing_parent(item)
  }

  var first = List<Size>.filled(items.size + 1, items.size)
  var next = List<Size>.filled(items.size, items.size)
  for item in reverse 0..items.size {
    list = items[item].parent else items.size
    next[item] = first[list]
    first[list] = item
  }

  Replies { first, next }
}

// Orders the items so that each is followed by its whole branch. It doesn't recurse, so a thread
// can be any depth.
pub fn Tree.new(items: [Item]) -> Tree fails NotATree {
  claim if succeeds {
    is_tree_of(items, result) and is_in_reading_order(result.nodes)
  }

  claim if succeeds {
    has_exact_branches(result.nodes) and keeps_sibling_order(result.nodes)
  }

  claim if fails problem { is_at_fault(items, problem) }

  replies = list_replies(items)

  // For each list of `replies`, the first item that has no node yet. Once they all have one, it's
  // the number of items, which ends a list.
  var waiting = copy replies.first
  var nodes = List<Node>(), positions = List<Size>.filled(items.size, 0)
  var open: Size? = none              // The node whose replies are being listed.
  var previous_sibling: Size? = none  // The latest of those replies.
  loop {
    decreases (waiting.sum(item => items.size - item), if open is some(at) { at + 1 } else { 0 })
    invariant every list, item in waiting {
      item == items.size or (item < items.size and list_of(items, item) == list)
    }

    // An item has a node exactly when its parent's list has moved past it.
    invariant every at, node in nodes {
      stands_for_item(items, nodes, at)
        and positions[node.item] == at
        and node.item < waiting[list_of(items, node.item)]
    }

    invariant every item in 0..items.size {
      if item < waiting[list_of(items, item)] {
        positions[item] < nodes.size and nodes[positions[item]].item == item
      }
    }

    invariant every node in nodes { node.is_fork == has_two_replies(items, node.item) }

    // Only the open node and its ancestors have replies waiting.
    invariant every at, node in nodes {
      if waiting[node.item] < items.size {
        open is some(deepest) and at <= deepest and are_below(nodes, at, nodes.size)
      }
    }

    // This is what makes the order a reading order.
    invariant every at, node in nodes {
      if node.parent is some(parent) { are_below(nodes, parent, at) }
    }

    invariant if previous_sibling is some(at) { at < nodes.size and nodes[at].parent == open }

    // A node's `end` is right, unless it's the open node or an ancestor of that.
    invariant if open is some(deepest) { are_below(nodes, deepest, nodes.size) }
    invariant every at in 0..nodes.size {
      (open is some(deepest) and at <= deepest and are_below(nodes, at, nodes.size))
        or has_right_end(nodes, at)
    }

    invariant comes_next(nodes, open, previous_sibling, nodes.size)
    invariant every at, node in nodes { comes_next(nodes, node.parent, node.previous_sibling, at) }
    invariant keeps_sibling_order(nodes)

    list = if open is some(at) { nodes[at].item } else { items.size }
    item = waiting[list]
    if item < items.size {
      waiting[list] = replies.next[item]
      first_reply = replies.first[item]
      is_fork = first_reply < items.size and replies.next[first_reply] < items.size
      at = nodes.size
      positions[item] = at
      nodes.push(Node {
        item,
        min_width: items[item].min_width,
        parent: open,
        previous_sibling,
        end: at + 1,
        is_fork,
      })

      open = at
      previous_sibling = none
    } else {
      at = open else break
      nodes[at].end = nodes.size
      open = nodes[at].parent
      previous_sibling = at
    }
  }

  // No path from the top level leads to an item that's still waiting.
  if waiting.min() is some(item) and item < items.size {
    prove every steps: Size { not ancestors_end(items, item, steps) } by {
      ancestors_never_end(items, waiting, item, steps)
    }

    fail :circular(item)
  }

  Tree { nodes, positions }
}

pub fn next_sibling(nodes: [Node], node: Node) -> Size? {
  if node.end < nodes.size and nodes[node.end].parent == node.parent { node.end } else { none }
}

// The claims above use these definitions, and those in rules/tree.stet.

// Items and nodes pair off, and each node says what its item does.
pub spec fn is_tree_of(items: [Item], tree: Tree) -> Bool {
  tree.positions.size == items.size
    and (every item, at in tree.positions { at < tree.nodes.size and tree.nodes[at].item == item })
    and every at, node in tree.nodes {
      stands_for_item(items, tree.nodes, at)
        and tree.positions[node.item] == at
        and node.is_fork == has_two_replies(items, node.item)
    }
}

spec fn stands_for_item(items: [Item], nodes: [Node], at: Int) -> Bool {
  if not 0 <= at < nodes.size { return false }
  node = nodes[at]
  node.item < items.size and node.min_width == items[node.item].min_width and match node.parent {
    some(parent) => parent < at and items[node.item].parent == nodes[parent].item
    none => items[node.item].parent is none
  }
}

// Only its own branch comes between a node and each of its replies.
pub spec fn is_in_reading_order(nodes: [Node]) -> Bool {
  (every at, node in nodes { node.end > at })
    and (every at, node in nodes {
      if node.parent is some(parent) { parent < at and are_below(nodes, parent, at) }
    })
    and every at, node in nodes {
      if node.previous_sibling is some(sibling) {
        sibling < at and nodes[sibling].parent == node.parent
      }
    }
}

// Whether the nodes between `top` and `end` are all in top's branch.
pub spec fn are_below(nodes: [Node], top: Int, end: Int) -> Bool {
  every at, node in nodes {
    if top < at < end { node.parent is some(parent) and parent >= top }
  }
}

// Each node says where its branch ends, and which sibling's branch ends just before it.
pub spec fn has_exact_branches(nodes: [Node]) -> Bool {
  every at, node in nodes {
    has_right_end(nodes, at) and comes_next(nodes, node.parent, node.previous_sibling, at)
  }
}

spec fn has_right_end(nodes: [Node], top: Int) -> Bool {
  if not 0 <= top < nodes.size { return false }
  end = nodes[top].end
  top < end <= nodes.size and are_below(nodes, top, end) and parent_of(nodes, end) < top
}

// Whether `at` is just after the previous sibling's branch, or if there's none, after the parent.
spec fn comes_next(nodes: [Node], parent: Size?, previous_sibling: Size?, at: Int) -> Bool {
  match previous_sibling {
    some(sibling) => sibling < nodes.size and nodes[sibling].end == at
    none => if parent is some(above) { at == above + 1 } else { at == 0 }
  }
}

pub spec fn keeps_sibling_order(nodes: [Node]) -> Bool {
  every a, one in nodes {
    every b, other in nodes {
      if a < b and one.parent == other.parent { one.item < other.item }
    }
  }
}

// This is -1 at the top level and past the last node, where every branch has ended.
pub spec fn parent_of(nodes: [Node], at: Int) -> Int {
  if 0 <= at < nodes.size and nodes[at].parent is some(parent) { parent } else { -1 }
}
