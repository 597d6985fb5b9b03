import ./tests/worked { a, b, back_links, discussion, keeps, views }

// Each item is a parent and a min_width.
fn items(pairs: [(Size?, Size)]) -> List<Item> {
  pairs.map(((parent, min_width)) => Item { parent, min_width })
}

test "an empty discussion has an empty main view" {
  expect lay_out([], 40) == Layout { views: [View { rows: [], opened_from: none }], places: [] }
}

test "a thread that fits is one view, in reading order" {
  layout = lay_out(items([(none, 10), (0, 10), (0, 10), (1, 10)]), 40)
  expect views(layout) == ["A 0, B 3, D 3, C 3"]
  expect layout.views[0].rows.map(row => row.width) == [40, 37, 37, 37]
  expect layout.places.map(place => place.row) == [0, 1, 3, 2]
}

test "siblings that move together share a view, and its link keeps their place" {
  layout = lay_out(items([(none, 5), (0, 5), (0, 20), (0, 20), (0, 5), (0, 20), (3, 5)]), 20)
  expect views(layout)
    == ["A 0, B 3, [link 1: 2/3] 0, E 3, [link 2: 1/1] 0", "C 0, D 0, G 0", "F 0"]
  expect layout.views.map(view => view.opened_from)
    == [none, Place { view: 0, row: 2 }, Place { view: 0, row: 4 }]

  expect layout.places[6] == Place { view: 1, row: 2 }
}

test "a link has its parent's inset and width" {
  layout = lay_out(items([(none, 5), (0, 5), (1, 20), (0, 5)]), 20)
  expect views(layout)[0] == "A 0, B 3, [link 1: 1/1] 3, D 3"

  link = layout.views[0].rows[2]
  expect (link.width, link.back_link) == (17, none)
}

test "a continuation can be continued, and its link counts all that's beyond it" {
  layout = lay_out(items([(none, 9), (0, 9), (0, 9), (1, 9), (1, 9)]), 9)
  expect views(layout) == ["A 0, [link 1: 2/4] 0", "B 0, [link 2: 2/2] 0, C 0", "D 0, E 0"]
}

test "items that aren't a tree are refused" {
  expect lay_out(items([(7, 1)]), 40) fails :missing_parent(0)
  expect lay_out(items([(1, 1), (0, 1)]), 40) fails :circular(0)
}

test "every function refuses the first missing parent, even after a circle" {
  broken = discussion([0, 9, 8])
  expect lay_out(broken, 30) fails :missing_parent(1)
  expect lay_out_folded(broken, [keeps(a, 0)], 30) fails :missing_parent(1)
  expect reveal_item(broken, [], a) fails :missing_parent(1)
  expect clear_deleted(broken, []) fails :missing_parent(1)
}

fn rails(view: View) -> List<(List<Size>, Size?, Bool)> {
  view.rows.map(row => (row.rails.passing, row.rails.incoming, row.rails.has_outgoing))
}

test "an only reply hangs from its parent, and a sibling from the grandparent" {
  expect rails(lay_out(items([(none, 5), (0, 5), (1, 5), (0, 5)]), 40).views[0])
    == [([], none, true), ([0], 0, true), ([0], 3, false), ([], 0, false)]
}

test "only a rail tells a reply to a top-level item from the next top-level item" {
  expect rails(lay_out(items([(none, 5), (0, 5), (none, 5)]), 40).views[0])
    == [([], none, true), ([], 0, false), ([], none, false)]
}

test "a rail carries on below a link only if more replies follow" {
  layout = lay_out(items([(none, 5), (0, 20), (0, 5), (0, 20)]), 20)
  expect rails(layout.views[0])
    == [([], none, true), ([], 0, true), ([0], 0, false), ([], 0, false)]

  expect rails(layout.views[1]) == [([], none, false)]
}

test "a reply links back to a parent that's more than near_rows above it" {
  replies = items([(none, 5), (0, 5), (0, 5), (0, 5), (3, 5), (none, 5)])
  expect back_links(lay_out(replies, 40, near_rows: 2).views[0])
    == [none, none, none, Place { view: 0, row: 0 }, none, none]
}

test "unless the caller says otherwise, a parent is near for 8 rows" {
  replies = items(List.filled_by(10, at => (if at > 0 { some(Size(0)) } else { none }, Size(5))))
  expect back_links(lay_out(replies, 40).views[0])[8..] == [none, Place { view: 0, row: 0 }]
}

test "each reply at the head of a continuation links back, however near its parent was" {
  layout = lay_out(items([(none, 5), (0, 5), (1, 20), (1, 20), (2, 5)]), 20)
  parent = Place { view: 0, row: 1 }
  expect back_links(layout.views[0]) == [none, none, none]
  expect back_links(layout.views[1]) == [parent, none, parent]
}

test "on a screen of no width, a fork's replies move and an only reply stays" {
  layout = lay_out(discussion([none, a, b, b]), 0)
  expect views(layout) == ["A 0, B 0, [link 1: 2/2] 0", "C 0, D 0"]
  expect back_links(layout.views[1]) == [Place { view: 0, row: 1 }, Place { view: 0, row: 1 }]
  expect layout.views.all(view => view.rows.all(row => row.width == 0))
}

fn items_of_posts(posts: [(Text, Text?)]) -> List<Item> {
  items_of(posts, post => post.0, post => post.1, post => post.0.size)
}

test "parents are found by id, wherever they're listed" {
  expect items_of_posts([("bb", "a"), ("a", none), ("ccc", "bb")])
    == items([(1, 2), (none, 1), (0, 3)])
}

test "an id that's unknown or repeated is refused" {
  expect items_of_posts([("a", none), ("b", "gone")]) fails :missing_parent(1)
  expect items_of_posts([("a", none), ("b", "a"), ("a", none)]) fails :duplicate_id(2)
  expect "{NotATree.duplicate_id(2)}" == "item 2 has the same id as an earlier one"
}
