fn tree_of(parents: [Size?]) -> Tree {
  Tree.new(parents.map(parent => Item { parent, min_width: 1 }))
}

test "each item is followed by its branch, and siblings keep their order" {
  tree = tree_of([none, 0, 0, 1, none, 1])
  expect tree.nodes.map(node => node.item) == [0, 1, 3, 5, 2, 4]
  expect tree.nodes.map(node => node.parent) == [none, 0, 1, 1, 0, none]
  expect tree.nodes.map(node => node.end) == [5, 4, 3, 4, 5, 6]
  expect tree.nodes.map(node => node.previous_sibling) == [none, none, none, 2, 1, 0]
  expect tree.nodes.map(node => next_sibling(tree.nodes, node)) == [5, 4, 3, none, none, none]
  expect tree.positions == [0, 1, 4, 2, 5, 3]
}

test "a reply may be listed before its parent" {
  expect tree_of([2, none, 1]).nodes.map(node => node.item) == [1, 2, 0]
}

test "only an item with several replies is a fork" {
  expect tree_of([none, 0, 1, 1]).nodes.map(node => node.is_fork) == [false, true, false, false]
}

test "no items make an empty tree" { expect tree_of([]).nodes.is_empty() }

test "a parent that isn't in the list is refused" {
  expect tree_of([none, 2]) fails :missing_parent(1)
  expect "{NotATree.missing_parent(1)}" == "the parent of item 1 isn't in the list"
}

test "a reply below a missing parent isn't taken for a circle" {
  expect tree_of([1, 2, 9]) fails :missing_parent(2)
}

test "the item that's named for a circle may be a reply below it" {
  expect tree_of([1, 2, 1]) fails :circular(0)
}

test "items that answer themselves or each other are refused" {
  expect tree_of([0]) fails :circular(0)
  expect tree_of([none, 2, 1, 0]) fails :circular(1)
  expect "{NotATree.circular(1)}" == "the ancestors of item 1 go round in a circle"
}
