// What it means for items to make a tree, and for one of them to be a fork.

part of tree

pub spec fn has_no_fault(items: [Item]) -> Bool {
  every problem: NotATree { not is_at_fault(items, problem) }
}

pub spec fn is_at_fault(items: [Item], problem: NotATree) -> Bool {
  match problem {
    :missing_parent(item) =>
      item < items.size and items[item].parent is some(parent) and parent >= items.size
    :circular(item) => item < items.size
      and every steps: Size { not ancestors_end(items, item, steps) }
    :duplicate_id(_) => false
  }
}

// Whether going from an item to its parent, at most `steps` times, comes to an end: at a top-level
// item or at a missing one.
pub spec fn ancestors_end(items: [Item], item: Int, steps: Int) -> Bool {
  if steps < 0 { return false }
  if not 0 <= item < items.size { return true }
  parent = items[item].parent else return true
  ancestors_end(items, parent, steps - 1)
}

pub spec fn has_two_replies(items: [Item], parent: Int) -> Bool {
  any a, one in items {
    any b, other in items { a < b and one.parent == parent and other.parent == parent }
  }
}
