// Worked examples of clearing a thread that has been cleared before.
import deepthreads { BadDeletion, Cleared, Item }
import ./worked { a, b, c, cleared_views, d, discussion }

// B and D answer A, and C answers B, which is deleted.
fn without_b() -> Cleared { deepthreads.clear_deleted(discussion([none, a, b, a]), [b]) }

fn again(cleared: Cleared, deleted: [Size]) -> Cleared {
  deepthreads.clear_deleted(cleared.items, deleted)
}

test "a placeholder outlasts a second deletion, whether or not it's named again" {
  cleared = again(without_b(), [d])
  expect cleared.origins == [:comment(0), :placeholder(1), :comment(2)]
  expect cleared.positions == [0, 1, 2, none]
  expect cleared_views(cleared) == ["A 0, (B) 0, C 0"]
  expect again(without_b(), [b, d]) == cleared
}

test "a placeholder goes with the last comment below it" {
  cleared = again(without_b(), [c])
  expect cleared.origins == [:comment(0), :comment(3)]
  expect cleared.positions == [0, none, none, 1]
  expect cleared_views(cleared) == ["A 0, D 0"]
}

test "with nothing more deleted, a cleared thread comes back as it was" {
  first = without_b()
  expect first.origins == [:comment(0), :placeholder(1), :comment(2), :comment(3)]
  expect first.positions == [0, 1, 2, 3]
  expect again(first, []) == first
  expect again(again(first, []), []) == first
  expect again(first, [4]) fails BadDeletion { item: 4, deletion: 0 }
}

test "the second deletions and answer go by positions in the cleared thread" {
  // X, B and D answer A, and C answers B. They're listed A, X, B, C, D.
  items = discussion([none, 0, 0, 2, 0])
  first = deepthreads.clear_deleted(items, [1, 2])
  expect first.origins == [:comment(0), :placeholder(2), :comment(3), :comment(4)]

  second = again(first, [3])
  expect second.origins == [:comment(0), :placeholder(1), :comment(2)]

  at_once = deepthreads.clear_deleted(items, [1, 2, 4])
  expect at_once.origins == first.origins[..3]
  expect at_once.items == second.items
}

test "a placeholder whose width is changed is still one when it's cleared again" {
  var first = deepthreads.clear_deleted(discussion([none, a, b, a], wide: [b]), [b])
  expect cleared_views(first) == ["A 0, [link 1: 1/2] 0, D 3", "(B) 0, C 0"]

  first.items[b] = Item { ..first.items[b], min_width: 10 }
  second = again(first, [])
  expect second.origins[1] == :placeholder(1)
  expect cleared_views(second) == ["A 0, (B) 3, C 3, D 3"]
}
