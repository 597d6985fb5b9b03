// Worked examples of clearing deleted comments out of a thread.
import deepthreads {
  BadDeletion, Cleared, Continuation, Fold, Folded, Item, Layout, Origin, Row, View,
}

const a = 0
const b = 1
const c = 2
const d = 3
const e = 4
const f = 5
const g = 6

// B, C and D answer A. E answers B, and F and G answer C.
const parents: List<Size?> = [none, a, a, a, b, c, c]

// Each item needs 10, apart from the wide ones, which need 30.
fn thread(thread_parents: [Size?] = parents, wide: [Size] = []) -> List<Item> {
  List.filled_by(thread_parents.size, at => Item {
    parent: thread_parents[at],
    min_width: if wide.has(at) { 30 } else { 10 },
  })
}

fn without(deleted: [Size], wide: [Size] = []) -> Cleared {
  deepthreads.clear_deleted(thread(wide: wide), deleted)
}

// A comment's letter, in brackets if it's a placeholder.
fn letter(origin: Origin) -> Text {
  match origin {
    :comment(at) => "ABCDEFG"[at..at + 1]
    :placeholder(at) => "({"ABCDEFG"[at..at + 1]})"
  }
}

fn listed(cleared: Cleared) -> Text { cleared.origins.map(letter).join(", ") }

fn describe(cleared: Cleared, row: Row) -> Text {
  match row.content {
    :item(at) => "{letter(cleared.origins[at])} {row.inset}"
    :continuation(link) => "link {link.replies}/{link.items}"
    :fold(folded) => "fold {letter(cleared.origins[folded.item])} {folded.replies}/{folded.items}"
  }
}

// Each view's rows, with an item's inset, and the replies and items behind a link or a fold row.
fn views(cleared: Cleared, folds: [Fold] = []) -> List<Text> {
  layout = deepthreads.lay_out_folded(cleared.items, folds, 30)
  layout.views.map(view => view.rows.map(row => describe(cleared, row)).join(", "))
}

fn position(cleared: Cleared, item: Size) -> Size {
  cleared.positions[item] else panic("item {item} was cleared out")
}

test "a deleted comment costs no row, and the positions go both ways" {
  cleared = without([e])
  expect listed(cleared) == "A, B, C, D, F, G"
  expect cleared.origins[4] == :comment(f)
  expect cleared.positions == [0, 1, 2, 3, none, 4, 5]
  expect views(cleared) == ["A 0, B 3, C 3, F 6, G 6, D 3"]
  expect not deepthreads.lay_out(cleared.items, 30).views[0].rows[1].rails.has_outgoing
}

test "a deleted reply doesn't make a fork, however often it's named" {
  expect views(without([g])) == ["A 0, B 3, E 3, C 3, F 3, D 3"]
  expect without([g, g]) == without([g])
}

test "a whole branch is cleared out, in whatever order it's named" {
  cleared = without([g, c, f])
  expect listed(cleared) == "A, B, D, E"
  expect views(cleared) == ["A 0, B 3, E 3, D 3"]
}

test "a link doesn't count what's cleared out, and goes if nothing is left behind it" {
  expect views(without([g], wide: [f, g])) == ["A 0, B 3, E 3, C 3, link 1/1, D 3", "F 0"]
  expect views(without([f, g], wide: [f, g])) == ["A 0, B 3, E 3, C 3, D 3"]
}

test "a fold keeps the first replies that remain" {
  cleared = without([b, e])
  folds = [Fold { item: position(cleared, a), keep: 1 }]
  expect views(cleared, folds) == ["A 0, C 3, F 6, G 6, fold A 1/1"]
  expect deepthreads.reveal_item(cleared.items, folds, position(cleared, d))
    == [Fold { item: 0, keep: 2 }]
}

test "with nothing deleted, the thread comes back as it was" {
  cleared = without([])
  expect cleared.items == thread()
  expect listed(cleared) == "A, B, C, D, E, F, G"
  expect cleared.positions == [a, b, c, d, e, f, g]
  expect views(cleared) == ["A 0, B 3, E 3, C 3, F 6, G 6, D 3"]
}

test "with everything deleted, the layout is one empty view" {
  cleared = without([a, b, c, d, e, f, g])
  expect cleared == Cleared { items: [], origins: [], positions: List.filled(7, none) }
  expect deepthreads.lay_out(cleared.items, 30)
    == Layout { views: [View { rows: [], opened_from: none }], places: [] }
}

test "the first deletion that names no comment is refused" {
  expect without([7]) fails BadDeletion { item: 7, deletion: 0 }
  expect without([g, 9, 7]) fails BadDeletion { item: 9, deletion: 1 }
  expect deepthreads.clear_deleted([], [0]) fails BadDeletion { item: 0, deletion: 0 }
  expect "{BadDeletion { item: 9, deletion: 1 }}"
    == "deletion 1 names item 9, which isn't in the list"
}

test "a broken tree is refused, even where it's deleted, and before a bad deletion" {
  broken = thread([none, a, a, a, b, c, 9])
  expect deepthreads.clear_deleted(broken, []) fails :missing_parent(6)
  expect deepthreads.clear_deleted(broken, [g]) fails :missing_parent(6)
  expect deepthreads.clear_deleted(broken, [7, g]) fails :missing_parent(6)
  expect deepthreads.clear_deleted(thread([none, 2, 1]), [b, c]) fails :circular(1)
}

test "a deleted comment stays as a placeholder while a reply does" {
  expect views(without([c])) == ["A 0, B 3, E 3, (C) 3, F 6, G 6, D 3"]
  expect views(without([c, g])) == ["A 0, B 3, E 3, (C) 3, F 3, D 3"]
  expect views(without([a, b, c, d, e, g])) == ["(A) 0, (C) 0, F 0"]
}

test "a placeholder is folded, revealed and counted like any other item" {
  cleared = without([b, c, e])
  top = position(cleared, a)
  placeholder = position(cleared, c)
  closed = [Fold { item: top, keep: 0 }, Fold { item: placeholder, keep: 0 }]
  expect views(cleared, closed) == ["A 0, fold A 2/4"]
  expect views(cleared, deepthreads.reveal_item(cleared.items, closed, placeholder))
    == ["A 0, (C) 3, fold (C) 2/2, fold A 1/1"]
}

test "a late reply to a cleared-out comment can fold a shown one away, until that's revealed" {
  folds = [Fold { item: a, keep: 1 }]
  expect views(deepthreads.clear_deleted(thread([none, a, a]), [b]), folds) == ["A 0, C 0"]

  cleared = deepthreads.clear_deleted(thread([none, a, a, b]), [b])
  expect views(cleared, folds) == ["A 0, (B) 3, D 3, fold A 1/1"]
  expect views(cleared, deepthreads.reveal_item(cleared.items, folds, position(cleared, c)))
    == ["A 0, (B) 3, D 3, C 3"]
}

test "a placeholder has the minimum width that it was given" {
  expect views(without([c], wide: [c])) == ["A 0, B 3, E 3, link 1/3, D 3", "(C) 0, F 3, G 3"]
}

test "a reply that's listed before its parent keeps it" {
  cleared = deepthreads.clear_deleted(thread([d, d, none, c]), [a, d])
  expect listed(cleared) == "B, C, (D)"
  expect cleared.items == [
    Item { parent: 2, min_width: 10 },
    Item { parent: none, min_width: 10 },
    Item { parent: 1, min_width: 10, is_placeholder: true },
  ]
}
