import ./tree { Item, Tree }

// The insets in reading order, where a moved node's is none. Each item is a parent and a min_width.
fn insets(items: [(Size?, Size)], screen: Size, steps: Steps = Steps {}) -> List<Size?> {
  nodes = Tree.new(items.map(((parent, min_width)) => Item { parent, min_width })).nodes
  indent(nodes, screen, steps).map(each => if each.restarts { none } else { some(each.inset) })
}

// Three forks, each of which is the first reply to the one before.
const comb: List<(Size?, Size)> = [(none, 10), (0, 10), (1, 10), (2, 10), (2, 10), (1, 10), (0, 10)]

test "single replies run straight down, before a fork and after it" {
  expect insets([(none, 5), (0, 5), (1, 5), (2, 5), (1, 5)], 40) == [0, 0, 3, 3, 3]
}

test "forks get the wide step while there's room" {
  expect insets(comb, 19) == [0, 3, 6, 9, 9, 6, 3]
}

test "the deepest steps narrow first" {
  expect insets(comb, 18) == [0, 3, 6, 8, 8, 6, 3]
  expect insets(comb, 16) == [0, 3, 5, 6, 6, 5, 3]
  expect insets(comb, 13) == [0, 1, 2, 3, 3, 2, 1]
}

test "replies move once even the narrow step doesn't fit" {
  expect insets(comb, 12) == [0, 1, 2, none, none, 2, 1]
  expect insets(comb, 15, Steps { wide: 4, narrow: 2 }) == [0, 3, 5, none, none, 5, 3]
}

test "a shallow branch keeps its wide steps beside a deep one" {
  expect insets(comb + [(6, 5), (6, 5)], 13) == [0, 1, 2, 3, 3, 2, 1, 4, 4]
}

test "a wide reply that stays narrows the step for its siblings too" {
  expect insets([(none, 5), (0, 18), (0, 5)], 20) == [0, 2, 2]
}

test "a wide item moves by itself, and doesn't narrow its siblings' step" {
  expect insets([(none, 5), (0, 5), (0, 20), (0, 5)], 20) == [0, 3, none, 3]
}

test "a moved branch has the whole screen to indent in" {
  expect insets([(none, 5), (0, 20), (1, 5), (1, 5), (0, 5)], 20) == [0, none, 3, 3, 3]
}

test "an item that's wider than the screen only moves if that gives it more room" {
  expect insets([(none, 99), (0, 99), (1, 5), (2, 99), (1, 5)], 20) == [0, 0, 3, none, 3]
}

test "an item that asks for no room still starts on the screen" {
  expect insets([(none, 0), (0, 0), (0, 0)], 3) == [0, 2, 2]
  expect insets([(none, 0), (0, 0), (0, 0)], 1) == [0, none, none]
}
