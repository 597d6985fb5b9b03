// Worked examples of clearing deleted comments out of a thread.
import deepthreads { BadDeletion, Cleared, Item, Layout, View }
import ./worked { a, b, c, cleared_views, d, discussion, e, f, g, keeps, listed, views }

fn without(deleted: [Size], wide: [Size] = []) -> Cleared {
  deepthreads.clear_deleted(discussion(wide: wide), deleted)
}

fn position(cleared: Cleared, item: Size) -> Size {
  cleared.positions[item] else panic("item {item} was cleared out")
}

test "a deleted comment costs no row, and the positions go both ways" {
  cleared = without([e])
  expect listed(cleared) == "A, B, C, D, F, G"
  expect cleared.origins[4] == :comment(f)
  expect cleared.positions == [0, 1, 2, 3, none, 4, 5]
  expect cleared_views(cleared) == ["A 0, B 3, C 3, F 6, G 6, D 3"]
  expect not deepthreads.lay_out(cleared.items, 30).views[0].rows[1].rails.has_outgoing
}

test "a deleted reply doesn't make a fork, however often it's named" {
  expect cleared_views(without([g])) == ["A 0, B 3, E 3, C 3, F 3, D 3"]
  expect without([g, g]) == without([g])
}

test "a whole branch is cleared out, in whatever order it's named" {
  cleared = without([g, c, f])
  expect listed(cleared) == "A, B, D, E"
  expect cleared_views(cleared) == ["A 0, B 3, E 3, D 3"]
}

test "a link doesn't count what's cleared out, and goes if nothing is left behind it" {
  expect cleared_views(without([g], wide: [f, g]))
    == ["A 0, B 3, E 3, C 3, [link 1: 1/1] 3, D 3", "F 0"]
  expect cleared_views(without([f, g], wide: [f, g])) == ["A 0, B 3, E 3, C 3, D 3"]
}

test "a fold keeps the first replies that remain" {
  cleared = without([b, e])
  folds = [keeps(position(cleared, a), 1)]
  expect cleared_views(cleared, folds) == ["A 0, C 3, F 6, G 6, [fold A: 1/1] 0"]
  expect deepthreads.reveal_item(cleared.items, folds, position(cleared, d)) == [keeps(0, 2)]
}

test "with nothing deleted, the thread comes back as it was" {
  cleared = without([])
  expect cleared.items == discussion()
  expect listed(cleared) == "A, B, C, D, E, F, G"
  expect cleared.positions == [a, b, c, d, e, f, g]
  expect cleared_views(cleared) == ["A 0, B 3, E 3, C 3, F 6, G 6, D 3"]
}

test "with everything deleted, the layout is one empty view" {
  cleared = without([a, b, c, d, e, f, g])
  expect cleared == Cleared { items: [], origins: [], positions: List.filled(7, none) }
  expect deepthreads.lay_out(cleared.items, 30)
    == Layout { views: [View { rows: [], opened_from: none }], places: [] }
}

test "the first deletion that names no comment is refused" {
  expect without([7]) fails BadDeletion { item: 7, deletion: 0 }
  expect without([g, 9, 7]) fails BadDeletion { item: 9, deletion: 1 }
  expect deepthreads.clear_deleted([], [0]) fails BadDeletion { item: 0, deletion: 0 }
  expect "{BadDeletion { item: 9, deletion: 1 }}"
    == "deletion 1 names item 9, which isn't in the list"
}

test "a broken tree is refused, even where it's deleted, and before a bad deletion" {
  broken = discussion([none, a, a, a, b, c, 9])
  expect deepthreads.clear_deleted(broken, []) fails :missing_parent(6)
  expect deepthreads.clear_deleted(broken, [g]) fails :missing_parent(6)
  expect deepthreads.clear_deleted(broken, [7, g]) fails :missing_parent(6)
  expect deepthreads.clear_deleted(discussion([none, 2, 1]), [b, c]) fails :circular(1)
}

test "a deleted comment stays as a placeholder while a reply does" {
  expect cleared_views(without([c])) == ["A 0, B 3, E 3, (C) 3, F 6, G 6, D 3"]
  expect cleared_views(without([c, g])) == ["A 0, B 3, E 3, (C) 3, F 3, D 3"]
  expect cleared_views(without([a, b, c, d, e, g])) == ["(A) 0, (C) 0, F 0"]
}

test "a placeholder is folded, revealed and counted like any other item" {
  cleared = without([b, c, e])
  top = position(cleared, a)
  placeholder = position(cleared, c)
  closed = [keeps(top, 0), keeps(placeholder, 0)]
  expect cleared_views(cleared, closed) == ["A 0, [fold A: 2/4] 0"]
  expect cleared_views(cleared, deepthreads.reveal_item(cleared.items, closed, placeholder))
    == ["A 0, (C) 3, [fold (C): 2/2] 3, [fold A: 1/1] 0"]
}

test "a late reply to a cleared-out comment can fold a shown one away, until that's revealed" {
  folds = [keeps(a, 1)]
  expect cleared_views(deepthreads.clear_deleted(discussion([none, a, a]), [b]), folds)
    == ["A 0, C 0"]

  cleared = deepthreads.clear_deleted(discussion([none, a, a, b]), [b])
  expect cleared_views(cleared, folds) == ["A 0, (B) 3, D 3, [fold A: 1/1] 0"]
  expect cleared_views(cleared, deepthreads.reveal_item(cleared.items, folds, position(cleared, c)))
    == ["A 0, (B) 3, D 3, C 3"]
}

test "a placeholder has the minimum width that it was given" {
  expect cleared_views(without([c], wide: [c]))
    == ["A 0, B 3, E 3, [link 1: 1/3] 0, D 3", "(C) 0, F 3, G 3"]
}

test "a reply that's listed before its parent keeps it" {
  cleared = deepthreads.clear_deleted(discussion([d, d, none, c]), [a, d])
  expect listed(cleared) == "B, C, (D)"
  expect cleared.items == [
    Item { parent: 2, min_width: 10 },
    Item { parent: none, min_width: 10 },
    Item { parent: 1, min_width: 10, is_placeholder: true },
  ]
}

test "an item that the host marks as a placeholder is laid out, until it's cleared" {
  var items = discussion([none, a, a])
  items[b].is_placeholder = true
  expect views(deepthreads.lay_out(items, 30)) == ["A 0, B 3, C 3"]

  cleared = deepthreads.clear_deleted(items, [])
  expect listed(cleared) == "A, C"
  expect cleared.positions[b] is none
  expect cleared_views(cleared) == ["A 0, C 0"]
}
