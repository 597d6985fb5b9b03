// README.md shows this example from its import on, and a test fails if the two differ. Edit both.
import deepthreads { Cleared, Item }

// The host's own comment that an item of the second answer shows, or none for a placeholder.
fn comment_at(first: Cleared, second: Cleared, item: Size) -> Size? {
  :comment(in_first) = second.origins[item] else return none
  :comment(at) = first.origins[in_first] else return none
  at
}

fn main() {
  // X, B and D answer A, and C answers B.
  texts = ["A", "X", "B", "C", "D"]
  items = [none, some(0), some(0), some(2), some(0)].map(parent => Item { parent, min_width: 24 })
  first = deepthreads.clear_deleted(items, [1, 2])

  // D is deleted later. It's the host's comment 4, which is at 3 in the cleared thread.
  later = [4].filter_map(at => first.positions[at])
  second = deepthreads.clear_deleted(first.items, later)
  for item in 0..second.items.size {
    Console.print(if comment_at(first, second, item) is some(at) { texts[at] } else { "[deleted]" })
  }
}
