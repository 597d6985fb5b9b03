// Lays out a million items in each of several shapes, checks that all have room, and prints
// what each shape took. Then it folds every item, and reveals the last one. Last, it clears out
// deleted items, at once and in two goes.
import deepthreads { Fold, Item, Layout }
import random

const count = 1_000_000
const screen = 60
const min_width = 24

type Shape = chain | star | comb | binary | scattered

fn parent_in(shape: Shape, item: Size, edit rng: random.Rng) -> Size {
  match shape {
    :chain => item - 1
    :star => 0
    :comb => (item - 1) / 2 * 2 - if item > 2 { 1 } else { 0 }  // Each first reply is a fork.
    :binary => (item - 1) / 2
    :scattered => rng.below(item)
  }
}

// How many items are shown, or counted by a fold row.
fn accounted_for(layout: Layout) -> Int {
  layout.views.sum(view => view.rows.sum(row => match row.content {
    :item(_) => 1
    :continuation(_) => 0
    :fold(folded) => folded.items
  }))
}

// Returns whether folding lost nothing, and the last item was shown once it had been revealed.
fn fold_and_reveal(items: [Item], keep: Size) -> Bool {
  folds = List.filled_by(count, item => Fold { item, keep })
  start = Clock.monotonic()
  raised = deepthreads.reveal_item(items, folds, count - 1)
  middle = Clock.monotonic()
  layout = deepthreads.lay_out_folded(items, raised, screen)
  end = Clock.monotonic()
  Console.print("  keep={keep} reveal_ms={(middle - start).ms()} fold_ms={(end - middle).ms()}")

  place = layout.places[count - 1]
  layout.views[place.view].rows[place.row].content == :item(count - 1)
    and accounted_for(layout) == count
    and accounted_for(deepthreads.lay_out_folded(items, folds, screen)) == count
}

// Deletes every item before `first_kept`. Returns whether the others are all there and can be laid
// out, and each placeholder has a reply.
fn clear(items: [Item], first_kept: Size) -> Bool {
  deleted = List<Size>.filled_by(first_kept, item => item)
  start = Clock.monotonic()
  cleared = deepthreads.clear_deleted(items, deleted)
  elapsed = Clock.monotonic() - start
  Console.print("  deleted={deleted.size} left={cleared.items.size} clear_ms={elapsed.ms()}")

  var is_answered = List.filled(cleared.items.size, false)
  for item in cleared.items {
    if item.parent is some(parent) { is_answered[parent] = true }
  }

  for at, origin in cleared.origins {
    if origin is :placeholder(_) and not is_answered[at] { return false }
  }

  cleared.origins.count(origin => origin is :comment(_)) == count - first_kept
    and accounted_for(deepthreads.lay_out(cleared.items, screen)) == cleared.items.size
}

// Deletes the first half of the items, and then the next quarter from what's left. Returns whether
// that leaves the same thread as deleting them all at once.
fn clear_twice(items: [Item]) -> Bool {
  deleted = List<Size>.filled_by(count / 4 * 3, item => item)
  first = deepthreads.clear_deleted(items, deleted[..count / 2])
  later = deleted[count / 2..].filter_map(item => first.positions[item])
  start = Clock.monotonic()
  second = deepthreads.clear_deleted(first.items, later)
  elapsed = Clock.monotonic() - start
  Console.print("  again={later.size} left={second.items.size} clear_ms={elapsed.ms()}")

  second.items == deepthreads.clear_deleted(items, deleted).items
}

fn main() -> u8 {
  var rng = random.new(1)
  for shape in Shape.all {
    var items: List<Item> = [Item { parent: none, min_width }]
    for item in 1..count {
      items.push(Item { parent: parent_in(shape, item, edit rng), min_width })
    }

    start = Clock.monotonic()
    layout = deepthreads.lay_out(items, screen)
    elapsed = Clock.monotonic() - start

    shown = layout.views.sum(
      view => view.rows.count(row => row.content is :item(_) and row.width >= min_width)
    )
    Console.print("{shape.name} items={shown} views={layout.views.size} ms={elapsed.ms()}")
    if shown != count { return 1 }

    for keep in [0, 1, count] {
      if not fold_and_reveal(items, keep) { return 1 }
    }

    for first_kept in [0, count / 2, count - 1, count] {
      if not clear(items, first_kept) { return 1 }
    }

    if not clear_twice(items) { return 1 }
  }

  0
}
