// Checks how the replies that move are shared out among views.
import deepthreads { Layout }
import ./threads { Case }

// The views, in the order that a reader who follows every link comes to them.
fn views_from(layout: Layout, view: Size) -> List<Size> {
  var views: List<Size> = [view]
  for row in layout.views[view].rows {
    if row.content is :continuation(link) { views.append(views_from(layout, link.view)) }
  }

  views
}

fn check_views(case: Case) {
  layout = case.lay_out()
  expect views_from(layout, 0) == List<Size>.filled_by(layout.views.size, view => view)

  // Two consecutive siblings that have both moved are in one view.
  for at, item in case.items {
    parent = item.parent else continue
    previous = case.items[..at].find_last_where(other => other.parent == parent) else continue
    views = [layout.places[previous].view, layout.places[at].view]
    expect views.has(layout.places[parent].view) or views[0] == views[1]
  }
}

test "a small tree's views are in reading order, and shared by consecutive replies" {
  threads.each_small_case(check_views)
}

test "a random tree's views are in reading order, and shared by consecutive replies" (seed: Int) {
  check_views(threads.random_case(seed))
}
