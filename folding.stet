// Decides which items a reader's folds hide, and how far they have to open to show one.

import ./tree { Item, Tree }

// Keeps the first `keep` replies to the item at a position in the caller's list. Its other replies
// are hidden, with all that's below them.
pub data Fold { item: Size, keep: Size }

// An `item` that isn't in the list. `fold` is the position of the fold that names it, or none if
// it's the item to reveal.
pub data NoSuchItem { item: Size, fold: Size? }

NoSuchItem is Shown {
  fn text(self) -> Text {
    match @fold {
      some(fold) => "fold {fold} names item {@item}, which isn't in the list"
      none => "item {@item} isn't in the list"
    }
  }
}

fn check_folds(items: [Item], folds: [Fold]) fails NoSuchItem {
  if folds.find_where(fold => fold.item >= items.size) is some(at) {
    fail NoSuchItem { item: folds[at].item, fold: at }
  }
}

// For each reply, how many of its siblings are listed before it.
fn ranks_of(items: [Item]) -> List<Size> {
  var replies = List<Size>.filled(items.size, 0)
  var ranks = List<Size>.filled(items.size, 0)
  for at, item in items {
    if item.parent is some(parent) {
      ranks[at] = replies[parent]
      replies[parent] += 1
    }
  }

  ranks
}

// For each node of the items' tree, whether the folds hide it.
pub fn hidden_nodes(items: [Item], thread: Tree, folds: [Fold]) -> List<Bool> fails NoSuchItem {
  check_folds(items, folds)
  var is_hidden = List.filled(items.size, false)
  if folds.is_empty() { return is_hidden }

  var kept = List<Size>.filled(items.size, items.size)
  for fold in folds { kept[fold.item] = min(kept[fold.item], fold.keep) }

  ranks = ranks_of(items)
  for at, node in thread.nodes {
    if node.parent is some(parent) {
      is_hidden[at] = is_hidden[parent] or ranks[node.item] >= kept[thread.nodes[parent].item]
    }
  }

  is_hidden
}

// Raises each fold on an ancestor of `item` as far as it takes to keep the reply that leads there.
pub fn raised_to_show(items: [Item], thread: Tree, folds: [Fold], item: Size) -> List<Fold>
    fails NoSuchItem {
  check_folds(items, folds)
  if item >= items.size { fail NoSuchItem { item, fold: none } }

  ranks = ranks_of(items)
  var needed = List<Size>.filled(items.size, 0)
  var at = thread.positions[item]
  while thread.nodes[at].parent is some(parent) {
    needed[thread.nodes[parent].item] = ranks[thread.nodes[at].item] + 1
    at = parent
  }

  folds.map(fold => Fold { ..fold, keep: max(fold.keep, needed[fold.item]) })
}
