// 1, 2 and 3 answer 0. 4 answers 1, and 5 and 6 answer 2.
const parents: List<Size?> = [none, 0, 0, 0, 1, 2, 2]

// The items that are hidden, in reading order. Each fold is an item and how many replies it keeps.
fn hidden(item_parents: [Size?], pairs: [(Size, Size)]) -> List<Size> {
  items = item_parents.map(parent => Item { parent, min_width: 1 })
  thread = Tree.new(items)
  folds = pairs.map(((item, keep)) => Fold { item, keep })
  check_folds(items, folds)
  is_hidden = hidden_nodes(items, thread, folds)
  thread.nodes.map(node => node.item).filter(item => is_hidden[thread.positions[item]])
}

test "a fold hides the replies after those that it keeps, with their branches" {
  expect hidden(parents, [(0, 0)]) == [1, 4, 2, 5, 6, 3]
  expect hidden(parents, [(0, 1)]) == [2, 5, 6, 3]
  expect hidden(parents, [(2, 1), (1, 0)]) == [4, 6]
}

test "nothing is hidden without folds, or by one that keeps every reply" {
  expect hidden(parents, []).is_empty()
  expect hidden(parents, [(0, each(3, 4, 1 << 56)), (3, 0)]).is_empty()
}

test "a fold on a hidden item doesn't bring back its replies" {
  expect hidden(parents, [(0, 1), (2, 2)]) == [2, 5, 6, 3]
}

test "the smallest of an item's folds counts, wherever it's listed" {
  expect hidden(parents, [(2, 2), (2, 0), (2, 1)]) == [5, 6]
}

test "the first replies are those listed first, even before their parent" {
  expect hidden([2, 2, none, 2, none], [(2, 1)]) == [1, 3]
}

test "the first fold that names no item is refused" {
  expect hidden(parents, [(0, 0), (7, 0), (9, 0)]) fails NoSuchItem { item: 7, fold: 1 }
  expect hidden([], [(0, 0)]) fails NoSuchItem { item: 0, fold: 0 }
  expect "{NoSuchItem { item: 7, fold: 1 }}" == "fold 1 names item 7, which isn't in the list"
}
