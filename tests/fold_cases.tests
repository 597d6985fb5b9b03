// Worked examples of folding and revealing.
import deepthreads {
  Content, Continuation, Fold, Folded, Item, Layout, NoSuchItem, Place, Rails, Row,
}

const a = 0
const b = 1
const c = 2
const d = 3
const e = 4
const f = 5
const g = 6

// B, C and D answer A. E answers B, and F and G answer C.
const parents: List<Size?> = [none, a, a, a, b, c, c]

// Each item needs 10, apart from the wide ones, which need 30.
fn thread(thread_parents: [Size?] = parents, wide: [Size] = []) -> List<Item> {
  List.filled_by(thread_parents.size, at => Item {
    parent: thread_parents[at],
    min_width: if wide.has(at) { 30 } else { 10 },
  })
}

fn keeps(item: Size, keep: Size) -> Fold { Fold { item, keep } }

fn folded(folds: [Fold]) -> Layout { deepthreads.lay_out_folded(thread(), folds, 30) }

fn fold_row(item: Size, replies: Size, items: Size) -> Content {
  :fold(Folded { item, replies, items })
}

fn link(view: Size, replies: Size, items: Size) -> Content {
  :continuation(Continuation { view, replies, items })
}

fn contents(layout: Layout) -> List<List<Content>> {
  layout.views.map(view => view.rows.map(row => row.content))
}

fn insets(layout: Layout) -> List<List<Size>> {
  layout.views.map(view => view.rows.map(row => row.inset))
}

test "with no folds, every item is shown" {
  layout = folded([])
  expect contents(layout)
    == [[:item(a), :item(b), :item(e), :item(c), :item(f), :item(g), :item(d)]]
  expect insets(layout) == [[0, 3, 3, 3, 6, 6, 3]]
}

test "a fold row ends its item's rail, and is the place of what it hides" {
  layout = folded([keeps(c, 0)])
  expect contents(layout) == [[:item(a), :item(b), :item(e), :item(c), fold_row(c, 2, 2), :item(d)]]
  expect insets(layout) == [[0, 3, 3, 3, 3, 3]]
  expect layout.views[0].rows[4] == Row {
    content: fold_row(c, 2, 2),
    inset: 3,
    width: 27,
    rails: Rails { passing: [0], incoming: 3, has_outgoing: false },
    back_link: none,
  }

  expect layout.views[0].rows[3].rails.has_outgoing
  expect [f, g].all(item => layout.places[item] == Place { view: 0, row: 4 })
  expect folded([keeps(c, 0), keeps(c, 1), keeps(a, 3), keeps(d, 0)]) == layout
}

test "a fold on a hidden item has no effect" {
  layout = folded([keeps(a, 1), keeps(c, 0)])
  expect contents(layout) == [[:item(a), :item(b), :item(e), fold_row(a, 2, 4)]]
  expect insets(layout) == [[0, 3, 3, 0]]
  expect layout.views[0].rows[1..3].all(row => row.rails.passing == [0])
  expect [c, d, f, g].all(item => layout.places[item] == Place { view: 0, row: 3 })
  expect folded([keeps(a, 1)]) == layout
}

test "hidden items still narrow the steps above them" {
  expect insets(deepthreads.lay_out(thread(), 12)) == [[0, 1, 1, 1, 2, 2, 1]]
  layout = deepthreads.lay_out_folded(thread(), [keeps(c, 0)], 12)
  expect contents(layout) == [[:item(a), :item(b), :item(e), :item(c), fold_row(c, 2, 2), :item(d)]]
  expect insets(layout) == [[0, 1, 1, 1, 1, 1]]
}

test "a link covers only kept replies, and counts what's hidden below them" {
  items = thread(wide: [c, d])
  expect contents(deepthreads.lay_out(items, 30))[0][3] == link(1, 2, 4)

  layout = deepthreads.lay_out_folded(items, [keeps(a, 2), keeps(c, 1)], 30)
  expect contents(layout) == [
    [:item(a), :item(b), :item(e), link(1, 1, 3), fold_row(a, 1, 1)],
    [:item(c), :item(f), fold_row(c, 1, 1)],
  ]

  expect insets(layout) == [[0, 3, 3, 0, 0], [0, 3, 0]]
  expect layout.views[0].rows[3].rails.has_outgoing
  expect layout.views[1].rows[0].back_link == layout.places[a]
  expect layout.places[d] == Place { view: 0, row: 4 }
  expect layout.places[g] == Place { view: 1, row: 2 }
}

test "a view with nothing to show goes, and the next takes its number" {
  items = thread([none, a, a, b, b], wide: [c, e])
  whole = deepthreads.lay_out(items, 30)
  expect (whole.places[e].view, whole.places[c].view) == (1, 2)

  layout = deepthreads.lay_out_folded(items, [keeps(b, 0)], 30)
  expect contents(layout) == [[:item(a), :item(b), fold_row(b, 2, 2), link(1, 1, 1)], [:item(c)]]
  expect insets(layout) == [[0, 3, 3, 0], [0]]
  expect layout.views[1].opened_from == Place { view: 0, row: 3 }
  expect layout.places[e] == Place { view: 0, row: 2 }
}

fn row_and_back_link_of_d(folds: [Fold]) -> (Size, Place?) {
  layout = deepthreads.lay_out_folded(thread(), folds, 30, near_rows: 5)
  row = layout.places[d].row
  (row, layout.views[0].rows[row].back_link)
}

test "back links go by the rows that are shown, and a fold row is one" {
  top = Place { view: 0, row: 0 }
  expect row_and_back_link_of_d([]) == (6, top)
  expect row_and_back_link_of_d([keeps(c, 0)]) == (5, none)
  expect row_and_back_link_of_d([keeps(c, 1)]) == (6, top)
}

test "a fold on an item that isn't in the list is refused" {
  expect folded([keeps(a, 0), keeps(7, 0)]) fails NoSuchItem { item: 7, fold: 1 }
}

test "a broken tree is refused, even where it's hidden, and before a bad fold" {
  items = thread([none, a, a, a, b, c, 9])
  expect deepthreads.lay_out_folded(items, [keeps(each(a, 7), 0)], 30) fails :missing_parent(6)
}

fn revealed(folds: [Fold], item: Size) -> List<Fold> {
  deepthreads.reveal_item(thread(), folds, item)
}

test "revealing an item raises just the folds that cut it off" {
  closed = [keeps(a, 0), keeps(b, 0), keeps(c, 0)]
  opened = revealed(closed, f)
  expect opened == [keeps(a, 2), keeps(b, 0), keeps(c, 1)]

  layout = folded(opened)
  expect contents(layout) == [
    [
      :item(a),
      :item(b),
      fold_row(b, 1, 1),
      :item(c),
      :item(f),
      fold_row(c, 1, 1),
      fold_row(a, 1, 1),
    ],
  ]

  expect insets(layout) == [[0, 3, 3, 3, 6, 3, 0]]
  expect revealed(opened, f) == opened
  expect revealed(closed, c) == [keeps(a, 2), keeps(b, 0), keeps(c, 0)]
  expect revealed(closed, a) == closed
}

test "each of an item's folds is raised if it has to be, and none is lowered" {
  expect revealed([keeps(a, 1), keeps(c, 1 << 56), keeps(a, 3), keeps(a, 0)], g)
    == [keeps(a, 2), keeps(c, 1 << 56), keeps(a, 3), keeps(a, 2)]
}

test "revealing refuses a broken tree, then a bad fold, then an item that isn't in the list" {
  broken = thread([none, a, a, a, b, c, 9])
  expect deepthreads.reveal_item(broken, [keeps(each(a, 7), 0)], each(b, 7)) fails :missing_parent(
    6
  )
  expect deepthreads.reveal_item(thread([none, 2, 1]), [], each(a, b)) fails :circular(1)
  expect revealed([keeps(8, 0)], each(f, 7)) fails NoSuchItem { item: 8, fold: 0 }
  expect revealed([keeps(a, 0)], 7) fails NoSuchItem { item: 7, fold: none }
  expect "{NoSuchItem { item: 7, fold: none }}" == "item 7 isn't in the list"
}
