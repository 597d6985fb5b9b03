// Checks `clear_deleted` against a slow model, and by what a reader finds in the layout.
import deepthreads { Cleared, Item, Layout, Origin, Place, Row }
import random
import ./threads { Case }

fn clear(items: [Item], deleted: [Size]) -> Cleared {
  deepthreads.clear_deleted(items, deleted) catch e { panic("{e}") }
}

// Takes out deleted comments that nothing answers, one at a time, until there are none.
fn model(items: [Item], deleted: [Size]) -> Cleared {
  var left = List<Size>.filled_by(items.size, item => item)
  while left.find_where(
    item => deleted.has(item) and left.all(other => items[other].parent != item)
  ) is some(at) {
    _ = left.remove(at)
  }

  var cleared = Cleared { items: [], origins: [], positions: [] }
  for item in 0..items.size { cleared.positions.push(left.find(item)) }
  for item in left {
    parent = left.find_where(other => items[item].parent == other)
    is_placeholder = deleted.has(item)
    cleared.items.push(Item { parent, min_width: items[item].min_width, is_placeholder })
    cleared.origins.push(if is_placeholder { :placeholder(item) } else { :comment(item) })
  }

  cleared
}

// Whether the row at `place` shows a comment that isn't deleted, or leads to one.
fn has_something_to_read(cleared: Cleared, layout: Layout, place: Place) -> Bool {
  match layout.views[place.view].rows[place.row].content {
    :item(item) => cleared.origins[item] is :comment(_)
    :continuation(link) => List
      .filled_by(layout.views[link.view].rows.size, row => row)
      .any(row => has_something_to_read(cleared, layout, Place { view: link.view, row }))
    :fold(_) => List
      .filled_by(cleared.items.size, item => item)
      .any(item => layout.places[item] == place and cleared.origins[item] is :comment(_))
  }
}

fn check_clearing(case: Case, deleted: [Size], seed: Int) {
  cleared = clear(case.items, deleted)
  expect cleared == model(case.items, deleted)

  // A host that only draws the words of a `:comment` shows just those that aren't deleted.
  remaining = Case { ..case, items: cleared.items }
  var shown = List.filled(case.items.size, 0)
  for row in remaining.lay_out().views.flat_map(view => view.rows) {
    if row.content is :item(item) and cleared.origins[item] is :comment(at) { shown[at] += 1 }
  }

  expect shown == List.filled_by(case.items.size, item => if deleted.has(item) { 0 } else { 1 })

  // No link or fold row leads to placeholders alone.
  layout = remaining.lay_out_folded(threads.random_folds(remaining, seed))
  for view, each in layout.views {
    for row, Row { content, .. } in each.rows {
      expect content is :item(_) or has_something_to_read(cleared, layout, Place { view, row })
    }
  }
}

test "any deletions from a small tree match the model, and leave something behind each link" {
  threads.each_small_deletion((case, deleted) => check_clearing(case, deleted, 0))
}

test "random deletions from a random tree do too, with folds" (seed: Int) {
  case = threads.random_case(seed)
  check_clearing(case, threads.random_deletions(case, seed), seed)
}

// An origin in the answer to a later clearing, taken back through the `earlier` answer.
fn back_through(earlier: Cleared, origin: Origin) -> Origin {
  match origin {
    :comment(at) => :comment(position_of(earlier.origins[at]))
    :placeholder(at) => :placeholder(position_of(earlier.origins[at]))
  }
}

fn position_of(origin: Origin) -> Size {
  match origin {
    :comment(at) | :placeholder(at) => at
  }
}

// Clears each answer again, with the next of `goes`, which name the host's own comments. Taken back
// to those, every answer has to be what one clearing gives for all of the deletions so far.
fn check_goes(items: [Item], goes: [List<Size>]) {
  var so_far = clear(items, []), deleted = List<Size>()
  for go in goes {
    next = clear(so_far.items, go.filter_map(item => so_far.positions[item]))
    so_far = Cleared {
      items: next.items,
      origins: next.origins.map(origin => back_through(so_far, origin)),
      positions: so_far.positions.map(position => next.positions[try position]),
    }

    deleted.extend(go)
    expect so_far == model(items, deleted)
  }
}

test "clearing a small tree in two goes is like clearing it once" {
  threads.each_small_deletion((case, deleted) => {
    for split in 0..=deleted.size {
      check_goes(case.items, [copy deleted[..split], copy deleted[split..]])
      check_goes(case.items, [copy deleted[split..], copy deleted[..split]])
    }
  })
}

test "so is clearing a random tree in any number of goes" (seed: Int) {
  var rng = random.new(seed)
  case = threads.random_case(seed)
  var goes = List.filled(2 + rng.below(6), List<Size>())
  for item in threads.random_deletions(case, seed) {
    go = rng.below(goes.size)
    goes[go].push(item)
  }

  check_goes(case.items, goes)
}
