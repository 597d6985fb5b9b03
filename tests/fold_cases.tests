// Worked examples of folding and revealing.
import deepthreads { Fold, Folded, Layout, NoSuchItem, Place, Rails, Row }
import ./worked { a, b, back_links, c, d, discussion, e, f, g, keeps, views }

fn folded(folds: [Fold]) -> Layout { deepthreads.lay_out_folded(discussion(), folds, 30) }

test "with no folds, every item is shown" {
  expect views(folded([])) == ["A 0, B 3, E 3, C 3, F 6, G 6, D 3"]
}

test "a fold row ends its item's rail, and is the place of what it hides" {
  layout = folded([keeps(c, 0)])
  expect views(layout) == ["A 0, B 3, E 3, C 3, [fold C: 2/2] 3, D 3"]
  expect layout.views[0].rows[4] == Row {
    content: :fold(Folded { item: c, replies: 2, items: 2 }),
    inset: 3,
    width: 27,
    rails: Rails { passing: [0], incoming: 3, has_outgoing: false },
    back_link: none,
  }

  expect layout.views[0].rows[3].rails.has_outgoing
  expect [f, g].all(item => layout.places[item] == Place { view: 0, row: 4 })
  expect folded([keeps(c, 0), keeps(c, 1), keeps(a, 3), keeps(d, 0)]) == layout
}

test "a fold on a hidden item has no effect" {
  layout = folded([keeps(a, 1), keeps(c, 0)])
  expect views(layout) == ["A 0, B 3, E 3, [fold A: 2/4] 0"]
  expect layout.views[0].rows[1..3].all(row => row.rails.passing == [0])
  expect [c, d, f, g].all(item => layout.places[item] == Place { view: 0, row: 3 })
  expect folded([keeps(a, 1)]) == layout
}

test "hidden items still narrow the steps above them" {
  expect views(deepthreads.lay_out(discussion(), 12)) == ["A 0, B 1, E 1, C 1, F 2, G 2, D 1"]
  expect views(deepthreads.lay_out_folded(discussion(), [keeps(c, 0)], 12))
    == ["A 0, B 1, E 1, C 1, [fold C: 2/2] 1, D 1"]
}

test "a link covers only kept replies, and counts what's hidden below them" {
  items = discussion(wide: [c, d])
  expect views(deepthreads.lay_out(items, 30))[0] == "A 0, B 3, E 3, [link 1: 2/4] 0"

  layout = deepthreads.lay_out_folded(items, [keeps(a, 2), keeps(c, 1)], 30)
  expect views(layout)
    == ["A 0, B 3, E 3, [link 1: 1/3] 0, [fold A: 1/1] 0", "C 0, F 3, [fold C: 1/1] 0"]
  expect layout.views[0].rows[3].rails.has_outgoing
  expect layout.views[1].rows[0].back_link == layout.places[a]
  expect layout.places[d] == Place { view: 0, row: 4 }
  expect layout.places[g] == Place { view: 1, row: 2 }
}

test "a view with nothing to show goes, and the next takes its number" {
  items = discussion([none, a, a, b, b], wide: [c, e])
  whole = deepthreads.lay_out(items, 30)
  expect (whole.places[e].view, whole.places[c].view) == (1, 2)

  layout = deepthreads.lay_out_folded(items, [keeps(b, 0)], 30)
  expect views(layout) == ["A 0, B 3, [fold B: 2/2] 3, [link 1: 1/1] 0", "C 0"]
  expect layout.views[1].opened_from == Place { view: 0, row: 3 }
  expect layout.places[e] == Place { view: 0, row: 2 }
}

fn row_and_back_link_of_d(folds: [Fold]) -> (Size, Place?) {
  layout = deepthreads.lay_out_folded(discussion(), folds, 30, near_rows: 5)
  row = layout.places[d].row
  (row, layout.views[0].rows[row].back_link)
}

test "back links go by the rows that are shown, and a fold row is one" {
  top = Place { view: 0, row: 0 }
  expect row_and_back_link_of_d([]) == (6, top)
  expect row_and_back_link_of_d([keeps(c, 0)]) == (5, none)
  expect row_and_back_link_of_d([keeps(c, 1)]) == (6, top)
}

test "a link and a fold row have no back link, however distant their item is" {
  items = discussion([none, a, b, a, a], wide: [d])
  layout = deepthreads.lay_out_folded(items, [keeps(a, 2)], 30, near_rows: 0)
  expect views(layout) == ["A 0, B 3, C 3, [link 1: 1/1] 0, [fold A: 1/1] 0", "D 0"]

  top = Place { view: 0, row: 0 }
  expect layout.views.map(back_links) == [[none, top, Place { view: 0, row: 1 }, none, none], [top]]
}

test "a fold on an item that isn't in the list is refused" {
  expect folded([keeps(a, 0), keeps(7, 0)]) fails NoSuchItem { item: 7, fold: 1 }
}

test "a broken tree is refused, even where it's hidden, and before a bad fold" {
  items = discussion([none, a, a, a, b, c, 9])
  expect deepthreads.lay_out_folded(items, [keeps(each(a, 7), 0)], 30) fails :missing_parent(6)
}

fn revealed(folds: [Fold], item: Size) -> List<Fold> {
  deepthreads.reveal_item(discussion(), folds, item)
}

test "revealing an item raises just the folds that cut it off" {
  closed = [keeps(a, 0), keeps(b, 0), keeps(c, 0)]
  opened = revealed(closed, f)
  expect opened == [keeps(a, 2), keeps(b, 0), keeps(c, 1)]

  expect views(folded(opened))
    == ["A 0, B 3, [fold B: 1/1] 3, C 3, F 6, [fold C: 1/1] 3, [fold A: 1/1] 0"]
  expect revealed(opened, f) == opened
  expect revealed(closed, c) == [keeps(a, 2), keeps(b, 0), keeps(c, 0)]
  expect revealed(closed, a) == closed
}

test "an item is revealed behind a link, and its later sibling stays folded there" {
  items = discussion([none, a, a, c, c], wide: [c])
  opened = deepthreads.reveal_item(items, [keeps(a, 1), keeps(c, 0)], d)
  expect opened == [keeps(a, 2), keeps(c, 1)]

  layout = deepthreads.lay_out_folded(items, opened, 30)
  expect views(layout) == ["A 0, B 3, [link 1: 1/3] 0", "C 0, D 3, [fold C: 1/1] 0"]
  expect layout.places[e] == Place { view: 1, row: 2 }
}

test "each of an item's folds is raised if it has to be, and none is lowered" {
  expect revealed([keeps(a, 1), keeps(c, 1 << 56), keeps(a, 3), keeps(a, 0)], g)
    == [keeps(a, 2), keeps(c, 1 << 56), keeps(a, 3), keeps(a, 2)]
}

test "revealing refuses a broken tree, then a bad fold, then an item that isn't in the list" {
  broken = discussion([none, a, a, a, b, c, 9])
  folds = [keeps(each(a, 7), 0)]
  expect deepthreads.reveal_item(broken, folds, each(b, 7)) fails :missing_parent(6)
  expect deepthreads.reveal_item(discussion([none, 2, 1]), [], each(a, b)) fails :circular(1)
  expect revealed([keeps(8, 0)], each(f, 7)) fails NoSuchItem { item: 8, fold: 0 }
  expect revealed([keeps(a, 0)], 7) fails NoSuchItem { item: 7, fold: none }
  expect "{NoSuchItem { item: 7, fold: none }}" == "item 7 isn't in the list"
}
