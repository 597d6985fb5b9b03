// Checks the rules about room and steps, as the spec and the README word them.
import deepthreads { Layout, Row }
import ./threads { Case }

fn row_of(layout: Layout, item: Size) -> Row {
  place = layout.places[item]
  layout.views[place.view].rows[place.row]
}

fn replies_to(case: Case, parent: Size) -> List<Size> {
  List<Size>
    .filled_by(case.items.size, item => item)
    .filter(item => case.items[item].parent == parent)
}

fn has_room_at(case: Case, item: Size, inset: Int) -> Bool {
  inset == 0 or (inset < case.screen and case.items[item].min_width <= case.screen - inset)
}

fn narrowest_step(case: Case, parent: Size) -> Size {
  if replies_to(case, parent).size > 1 { case.steps.narrow } else { 0 }
}

fn is_with_parent(case: Case, layout: Layout, item: Size) -> Bool {
  case.items[item].parent is some(parent) and layout.places[parent].view == layout.places[item].view
}

// Where an item would start in its parent's view, if every step on the way to it were narrow.
fn least_inset(case: Case, layout: Layout, item: Size) -> Int {
  parent = case.items[item].parent else return 0
  above = if is_with_parent(case, layout, parent) { least_inset(case, layout, parent) } else { 0 }
  above + narrowest_step(case, parent)
}

// Whether the replies that are in this view could start at `inset`, with narrow steps below them.
fn replies_fit_at(case: Case, layout: Layout, parent: Size, inset: Int) -> Bool {
  replies_to(case, parent).filter(reply => is_with_parent(case, layout, reply)).all(reply => {
    has_room_at(case, reply, inset)
      and replies_fit_at(case, layout, reply, inset + narrowest_step(case, reply))
  })
}

fn check_item(case: Case, layout: Layout, item: Size) {
  row = row_of(layout, item)
  expect has_room_at(case, item, row.inset) and row.inset + row.width == case.screen

  parent = case.items[item].parent else {
    expect layout.places[item].view == 0 and row.inset == 0 and row.back_link is none
    return
  }

  place = layout.places[item]
  parent_place = layout.places[parent]
  expect (parent_place.view, parent_place.row) < (place.view, place.row)
  stays = is_with_parent(case, layout, item)
  expect stays == has_room_at(case, item, least_inset(case, layout, item))
  is_near = stays and place.row - parent_place.row <= case.near_rows
  expect row.back_link == if is_near { none } else { some(parent_place) }

  step = row.inset - row_of(layout, parent).inset
  if not stays {
    expect row.inset == 0
  } else if replies_to(case, parent).size == 1 {
    expect step == 0
  } else {
    // The step is the widest that leaves room for all that's below.
    expect case.steps.narrow <= step <= case.steps.wide
    expect replies_fit_at(case, layout, parent, row.inset)
    expect step == case.steps.wide or not replies_fit_at(case, layout, parent, row.inset + 1)
  }
}

fn check_indentation(case: Case) {
  layout = case.lay_out()
  for item in 0..case.items.size { check_item(case, layout, item) }
  expect layout.views.all(view => view.rows.all(row => row.inset + row.width == case.screen))
}

test "every small tree is indented by the rules" { threads.each_small_case(check_indentation) }

test "a random tree is indented by the rules" (seed: Int) {
  check_indentation(threads.random_case(seed))
}

test "a deep tree is indented by the rules in pixels" { check_indentation(threads.deep_case()) }

test "the largest screen, steps and widths don't overflow" {
  huge = 1 << 56
  items = [none, some(0), some(0), some(1), some(1)].map(parent => deepthreads.Item {
    parent,
    min_width: each(1, huge - 1, huge),
  })

  check_indentation(Case {
    items,
    screen: huge,
    steps: deepthreads.Steps { wide: huge, narrow: each(1, huge) },
  })
}
