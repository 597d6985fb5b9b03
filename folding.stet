// Decides which items a reader's folds hide, and how far they have to open to show one.

part proofs/folding

import ./deepthreads {
  are_raised_just_enough, cuts_off, cuts_within, folds_name_items, hides, is_missing, names_no_item,
  rank_of, replies_before, shows_item_and_hides_no_more,
}
import ./tree { Item, Node, Tree }

// Keeps the first `keep` replies to the item at a position in the caller's list. Its other replies
// are hidden, with all that's below them.
pub data Fold { item: Size, keep: Size }

// An `item` that isn't in the list. `fold` is the position of the fold that names it, or none if
// it's the item to reveal.
pub data NoSuchItem { item: Size, fold: Size? }

NoSuchItem is Shown {
  fn text(self) -> Text {
    match @fold {
      some(fold) => "fold {fold} names item {@item}, which isn't in the list"
      none => "item {@item} isn't in the list"
    }
  }
}

pub fn check_folds(items: [Item], folds: [Fold]) fails NoSuchItem {
  claim if succeeds { folds_name_items(items, folds) }
  claim if fails problem { names_no_item(items, folds, problem) }

  if folds.find_where(fold => fold.item >= items.size) is some(at) {
    fail NoSuchItem { item: folds[at].item, fold: at }
  }
}

// For each reply, how many of its siblings are listed before it.
fn ranks_of(items: [Item]) -> List<Size> {
  proved require every item in items {
    if item.parent is some(parent) { parent < items.size }
  }

  claim result.size == items.size
  claim every at, item in items {
    if item.parent is not none { result[at] == rank_of(items, at) and result[at] < items.size }
  }

  var replies = List<Size>.filled(items.size, 0)
  var ranks = List<Size>.filled(items.size, 0)
  for at, item in items {
    invariant every parent, count in replies {
      count == replies_before(items, parent, at) and count <= at
    }

    if item.parent is some(parent) {
      ranks[at] = replies[parent]
      replies[parent] += 1
    }
  }

  ranks
}

// For each node of the items' tree, whether the folds hide it.
pub fn hidden_nodes(items: [Item], thread: Tree, folds: [Fold]) -> List<Bool> {
  proved require tree.is_tree_of(items, thread) and tree.keeps_sibling_order(thread.nodes)
  proved require folds_name_items(items, folds)
  claim hides_to_end_of_branch(thread.nodes, result)
  claim every at, node in thread.nodes { result[at] == hides(items, folds, node.item) }

  var is_hidden = List.filled(thread.nodes.size, false)
  if folds.is_empty() { return is_hidden }

  // No item has as many replies as there are items, so one that keeps that many isn't folded.
  keep_all = items.size
  var kept = List<Size>.filled(items.size, keep_all)
  for at, fold in folds {
    invariant every done in 0..at { kept[folds[done].item] <= folds[done].keep }
    invariant every item, keep in kept {
      keep == keep_all or any each in folds { each.item == item and each.keep == keep }
    }

    kept[fold.item] = min(kept[fold.item], fold.keep)
  }

  ranks = ranks_of(items)
  for at, node in thread.nodes {
    invariant every other, each in is_hidden {
      each == (other < at and hides(items, folds, thread.nodes[other].item))
    }

    proof hiding_is_inherited(items, thread, folds, at)
    if node.parent is some(parent) {
      is_hidden[at] = is_hidden[parent] or ranks[node.item] >= kept[thread.nodes[parent].item]
    }
  }

  proof folds_hide_to_end_of_branch(items, thread, folds, is_hidden)
  is_hidden
}

// Raises each fold on an ancestor of `item` as far as it takes to keep the reply that leads there.
pub fn raised_to_show(items: [Item], thread: Tree, folds: [Fold], item: Size) -> List<Fold>
    fails NoSuchItem {
  proved require tree.is_tree_of(items, thread)
  claim if fails problem {
    names_no_item(items, folds, problem) or is_missing(items, item, problem)
  }

  claim if succeeds { folds_name_items(items, folds) and item < items.size }
  claim if succeeds { are_raised_just_enough(items, folds, item, result) }
  claim if succeeds { shows_item_and_hides_no_more(items, folds, item, result) }

  check_folds(items, folds)
  if item >= items.size { fail NoSuchItem { item, fold: none } }

  ranks = ranks_of(items)
  var needed = List<Size>.filled(items.size, 0)
  var at = thread.positions[item]
  while thread.nodes[at].parent is some(parent) {
    decreases at
    invariant every folded, count in needed { count == 0 or thread.positions[folded] >= at }
    invariant every folded, count in needed {
      every keep: Size {
        cuts_off(items, folded, keep, item)
          == (keep < count or cuts_off(items, folded, keep, thread.nodes[at].item))
      }
    }

    prove every folded in 0..items.size {
      every keep: Size { cut_is_inherited(items, folded, keep, thread.nodes[at].item) }
    } by {
      cuts_are_inherited(items, thread, folded, keep, at)
    }

    needed[thread.nodes[parent].item] = ranks[thread.nodes[at].item] + 1
    at = parent
  }

  raised = folds.map(fold => Fold { ..fold, keep: max(fold.keep, needed[fold.item]) })
  proof raising_hides_nothing(items, folds, item, raised)
  raised
}

// The claims above use this definition, and those in rules/folding.stet.

// Only replies are hidden, and each hides its own replies and its later siblings.
pub spec fn hides_to_end_of_branch(nodes: [Node], is_hidden: [Bool]) -> Bool {
  is_hidden.size == nodes.size
    and (every at, node in nodes {
      if node.parent is some(parent) {
        parent < at and (is_hidden[at] or not is_hidden[parent])
      } else {
        not is_hidden[at]
      }
    })
    and every a, one in nodes {
      every b, other in nodes {
        if a < b and one.parent == other.parent and is_hidden[a] { is_hidden[b] }
      }
    }
}
