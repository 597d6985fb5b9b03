// Lays out a million items in each of several shapes, checks that all have room, and prints
// what each shape took.
import deepthreads { Item }
import random

const count = 1_000_000
const screen = 60
const min_width = 24

type Shape = chain | star | comb | binary | scattered

fn parent_in(shape: Shape, item: Size, edit rng: random.Rng) -> Size {
  match shape {
    :chain => item - 1
    :star => 0
    :comb => (item - 1) / 2 * 2 - if item > 2 { 1 } else { 0 }  // Each first reply is a fork.
    :binary => (item - 1) / 2
    :scattered => rng.below(item)
  }
}

fn main() -> u8 {
  var rng = random.new(1)
  for shape in Shape.all {
    var items: List<Item> = [Item { parent: none, min_width }]
    for item in 1..count {
      items.push(Item { parent: parent_in(shape, item, edit rng), min_width })
    }

    start = Clock.monotonic()
    layout = deepthreads.lay_out(items, screen)
    elapsed = Clock.monotonic() - start

    shown = layout.views.sum(
      view => view.rows.count(row => row.content is :item(_) and row.width >= min_width)
    )
    Console.print("{shape.name} items={shown} views={layout.views.size} ms={elapsed.ms()}")
    if shown != count { return 1 }
  }

  0
}
