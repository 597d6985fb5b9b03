// Why a pass over the nodes, which only looks at each one's parent, finds what a fold cuts off.

part of folding

proof fn nodes_are_no_more_than_items(items: [Item], thread: Tree) {
  require tree.is_tree_of(items, thread)
  claim thread.nodes.size <= items.size

  pigeonhole_in_range(thread.nodes, node => node.item, 0, items.size)
}

// A node has no more ancestors than there are nodes before it, so further steps find nothing new.
proof fn steps_are_enough(
  items: [Item],
  thread: Tree,
  folded: Int,
  keep: Int,
  at: Int,
  steps: Int,
) {
  require tree.is_tree_of(items, thread) and 0 <= at < thread.nodes.size and at <= steps

  spec item = thread.nodes[at].item
  claim cuts_within(items, folded, keep, item, steps)
    == cuts_within(items, folded, keep, item, steps + 1)

  decreases at

  if thread.nodes[at].parent is some(parent) {
    steps_are_enough(items, thread, folded, keep, parent, steps - 1)
  }
}

// A fold cuts off a reply directly, or by cutting off its parent.
spec fn cut_is_inherited(items: [Item], folded: Int, keep: Int, item: Int) -> Bool {
  0 <= item < items.size
    and cuts_off(items, folded, keep, item)
      == (items[item].parent is some(parent)
        and ((parent == folded and rank_of(items, item) >= keep)
          or cuts_off(items, folded, keep, parent)))
}

proof fn cuts_are_inherited(items: [Item], thread: Tree, folded: Int, keep: Int, at: Int) {
  require tree.is_tree_of(items, thread) and 0 <= at < thread.nodes.size
  claim cut_is_inherited(items, folded, keep, thread.nodes[at].item)

  nodes_are_no_more_than_items(items, thread)
  if thread.nodes[at].parent is some(parent) {
    steps_are_enough(items, thread, folded, keep, parent, items.size - 1)
  }
}

proof fn hiding_is_inherited(items: [Item], thread: Tree, folds: [Fold], at: Int) {
  require tree.is_tree_of(items, thread) and 0 <= at < thread.nodes.size

  spec item = thread.nodes[at].item
  claim hides(items, folds, item)
    == (items[item].parent is some(parent)
      and (hides(items, folds, parent)
        or any fold in folds { fold.item == parent and fold.keep <= rank_of(items, item) }))

  prove every fold in folds { cut_is_inherited(items, fold.item, fold.keep, item) } by {
    cuts_are_inherited(items, thread, fold.item, fold.keep, at)
  }
}

proof fn later_siblings_rank_higher(items: [Item], one: Int, other: Int) {
  require 0 <= one < other < items.size and items[one].parent == items[other].parent
  claim rank_of(items, one) <= rank_of(items, other)
}

proof fn folds_hide_to_end_of_branch(
  items: [Item],
  thread: Tree,
  folds: [Fold],
  is_hidden: [Bool],
) {
  spec nodes = thread.nodes

  require tree.is_tree_of(items, thread) and tree.keeps_sibling_order(nodes)
  require is_hidden.size == nodes.size
  require every at, node in nodes { is_hidden[at] == hides(items, folds, node.item) }

  claim hides_to_end_of_branch(nodes, is_hidden)

  prove every at, node in nodes {
    if node.parent is some(parent) {
      is_hidden[at] or not is_hidden[parent]
    } else {
      not is_hidden[at]
    }
  } by {
    hiding_is_inherited(items, thread, folds, at)
  }

  prove every a, one in nodes {
    every b, other in nodes {
      if a < b and one.parent == other.parent and is_hidden[a] { is_hidden[b] }
    }
  } by {
    later_siblings_rank_higher(items, one.item, other.item)
  }
}

proof fn keeping_fewer_cuts_more(
  items: [Item],
  folded: Int,
  fewer: Int,
  keep: Int,
  item: Int,
  steps: Int,
) {
  require fewer <= keep
  claim if cuts_within(items, folded, keep, item, steps) {
    cuts_within(items, folded, fewer, item, steps)
  }

  decreases max(steps, 0)

  if steps > 0 and 0 <= item < items.size and items[item].parent is some(parent) {
    keeping_fewer_cuts_more(items, folded, fewer, keep, parent, steps - 1)
  }
}

proof fn raising_hides_nothing(items: [Item], folds: [Fold], item: Int, raised: [Fold]) {
  require are_raised_just_enough(items, folds, item, raised)
  claim shows_item_and_hides_no_more(items, folds, item, raised)

  prove every other in 0..items.size {
    every at, fold in raised {
      if cuts_off(items, fold.item, fold.keep, other) {
        cuts_off(items, folds[at].item, folds[at].keep, other)
      }
    }
  } by {
    keeping_fewer_cuts_more(items, fold.item, folds[at].keep, fold.keep, other, items.size)
  }
}
