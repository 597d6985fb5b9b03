// Why `Tree.new` refuses just the items that have a fault.

part of tree

spec fn has_all_parents(items: [Item]) -> Bool {
  every item in items {
    if item.parent is some(parent) { parent < items.size }
  }
}

// Which list of `Replies` an item belongs in: its parent's, or the top level's.
spec fn list_of(items: [Item], item: Int) -> Int {
  if 0 <= item < items.size and items[item].parent is some(parent) { parent } else { items.size }
}

// Whether the lists hold just the items from `start` on, each in its parent's list, in order.
spec fn are_listed(items: [Item], replies: Replies, start: Int) -> Bool {
  replies.first.size == items.size + 1
    and replies.next.size == items.size
    and (every list, first in replies.first { is_next_reply(items, list, start, first) })
    and every item, next in replies.next {
      if item >= start { is_next_reply(items, list_of(items, item), item + 1, next) }
    }
}

spec fn is_next_reply(items: [Item], list: Int, start: Int, next: Int) -> Bool {
  start <= next <= items.size
    and (next == items.size or list_of(items, next) == list)
    and every item in start..next { list_of(items, item) != list }
}

spec fn is_waiting(items: [Item], waiting: [Size], item: Int) -> Bool {
  0 <= item < items.size
    and list_of(items, item) < waiting.size
    and item >= waiting[list_of(items, item)]
}

// If the parent of each waiting item is waiting too, then their ancestors go on for ever.
proof fn ancestors_never_end(items: [Item], waiting: [Size], start: Int, steps: Int) {
  require is_waiting(items, waiting, start)
  require every item in 0..items.size {
    if is_waiting(items, waiting, item) { is_waiting(items, waiting, list_of(items, item)) }
  }

  claim not ancestors_end(items, start, steps)

  if steps >= 0 {
    ancestors_never_end(items, waiting, list_of(items, start), steps - 1)
  }
}

// Whether each item's parent is in the list, and has a lower rank than it.
pub spec fn are_ranked(items: [Item], ranks: [Size]) -> Bool {
  ranks.size == items.size and every at, item in items {
    if item.parent is some(parent) { parent < items.size and ranks[parent] < ranks[at] }
  }
}

proof fn ranked_ancestors_end(items: [Item], ranks: [Size], item: Int, steps: Int) {
  require are_ranked(items, ranks) and 0 <= item < items.size and ranks[item] <= steps
  claim ancestors_end(items, item, steps)

  decreases ranks[item]

  if items[item].parent is some(parent) { ranked_ancestors_end(items, ranks, parent, steps - 1) }
}

pub proof fn ranked_items_have_no_fault(items: [Item], ranks: [Size]) {
  require are_ranked(items, ranks)
  claim has_no_fault(items)

  prove every problem: NotATree { not is_at_fault(items, problem) } by {
    if problem is :circular(item) and item < items.size {
      ranked_ancestors_end(items, ranks, item, ranks[item])
    }
  }
}

pub proof fn tree_has_no_fault(items: [Item], thread: Tree) {
  require is_tree_of(items, thread)
  claim are_ranked(items, thread.positions) and has_no_fault(items)

  ranked_items_have_no_fault(items, thread.positions)
}
