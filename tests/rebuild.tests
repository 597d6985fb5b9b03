// Reads the tree back as a person would, by following rails and links.
import deepthreads { Fold, Layout, Place, Row, View }
import ./threads { Case }

// An item and the one that it seems to answer. What's behind a fold row is read as that many items
// with no name, and only the replies among them have a parent.
data Reading { item: Size?, parent: Size? }

fn hidden_readings(parent: Size?, replies: Size, total: Int) -> List<Reading> {
  List.filled_by(total, at => Reading {
    item: none,
    parent: if at < replies { parent } else { none },
  })
}

// The rails that leave the bottom of a row.
fn rails_below(row: Row) -> List<Size> {
  row.rails.passing + if row.rails.has_outgoing { [row.inset] } else { List<Size>() }
}

// The rails that enter the top of a row.
fn rails_above(row: Row) -> List<Size> {
  var rails = copy row.rails.passing
  if row.rails.incoming is some(rail) { rails.push_unique(rail) }
  rails
}

// Follows a row's incoming rail upward, to the marker where it starts.
fn item_at_top_of_rail(view: View, from: Size, rail: Size) -> Size {
  for row in reverse view.rows[..from] {
    if row.inset == rail and row.content is :item(item) { return item }
  }

  panic("a rail starts nowhere")
}

// Reads a view from the top, and each continuation where its link is.
fn read_view(layout: Layout, index: Size, opener: Size?, edit readings: List<Reading>) {
  view = layout.views[index]
  var open_rails = List<Size>()
  for at, row in view.rows {
    // No rail may appear from nowhere, stop short, or cross a row's words.
    expect rails_above(row) == open_rails
    expect row.rails.passing.all(rail => rail < row.inset)
    expect open_rails.all(rail => rail <= row.inset)
    open_rails = rails_below(row)

    parent = if row.rails.incoming is some(rail) {
      item_at_top_of_rail(view, at, rail)
    } else {
      opener
    }

    match row.content {
      :item(item) => {
        expect layout.places[item] == Place { view: index, row: at }
        readings.push(Reading { item, parent })
      }
      :continuation(link) => {
        expect layout.views[link.view].opened_from == Place { view: index, row: at }
        start = readings.size
        read_view(layout, link.view, parent, edit readings)
        expect link.items == readings.size - start
        expect link.replies == readings[start..].count(reading => reading.parent == parent)
      }
      :fold(folded) => {
        expect parent == folded.item and folded.replies > 0
        readings.append(hidden_readings(parent, folded.replies, folded.items))
      }
    }
  }

  expect open_rails.is_empty()
}

// What's left to read of the replies to `parent`, once the folds have hidden some.
fn add_branches(case: Case, folds: [Fold], parent: Size?, edit readings: List<Reading>) {
  var replies = 0, hidden_replies = 0, hidden = List<Reading>()
  for item, each in case.items {
    if each.parent != parent { continue }
    replies += 1
    if folds.any(fold => fold.item == parent and fold.keep < replies) {
      hidden_replies += 1
      add_branches(case, [], item, edit hidden)
    } else {
      readings.push(Reading { item, parent })
      add_branches(case, folds, item, edit readings)
    }
  }

  readings.append(hidden_readings(parent, hidden_replies, hidden_replies + hidden.size))
}

fn check_rebuilds(case: Case, layout: Layout, folds: [Fold] = []) {
  var seen = List<Reading>(), original = List<Reading>()
  read_view(layout, 0, none, edit seen)
  add_branches(case, folds, none, edit original)
  expect seen == original
  expect seen.size == case.items.size

  // Apart from fold rows, there's just a row for each item that was read, and each view's link.
  expect layout.views.sum(view => view.rows.count(row => row.content is not :fold(_)))
    == seen.count(reading => reading.item is not none) + layout.views.size - 1
}

test "every small tree can be rebuilt from its layout" {
  threads.each_small_case(case => check_rebuilds(case, case.lay_out()))
}

test "a random tree can be rebuilt from its layout" (seed: Int) {
  case = threads.random_case(seed)
  check_rebuilds(case, case.lay_out())
}

test "a deep tree can be rebuilt from its layout in pixels" {
  case = threads.deep_case()
  check_rebuilds(case, case.lay_out())
}

test "what's shown of a small folded tree can be rebuilt, and the rest is counted" {
  threads.each_small_folding((case, folds) => {
    check_rebuilds(case, case.lay_out_folded(folds), folds)
  })
}

test "what's shown of a random folded tree can be rebuilt, and the rest is counted" (seed: Int) {
  case = threads.random_case(seed)
  folds = threads.random_folds(case, seed)
  check_rebuilds(case, case.lay_out_folded(folds), folds)
}
