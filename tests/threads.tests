// Discussions to try the package on.
import deepthreads { Fold, Item, Layout, Steps }
import random

pub data Case { items: List<Item>, screen: Size, steps: Steps, near_rows: Size = 2 }

pub fn Case.lay_out(self) -> Layout {
  deepthreads.lay_out(@items, @screen, @steps, @near_rows) catch e { panic("{e}") }
}

pub fn Case.lay_out_folded(self, folds: [Fold]) -> Layout {
  deepthreads.lay_out_folded(@items, folds, @screen, @steps, @near_rows) catch e { panic("{e}") }
}

// Tries every forest of up to five items whose parents come first, with every mix of narrow and
// wide items, on screens that range from no room at all to room for most of the steps.
pub fn each_small_case(check: fn(Case)) {
  var forests: List<List<Item>> = [[]]
  for _ in 0..5 {
    forests = forests.flat_map(items => with_one_more(items))
    for items in forests {
      for screen in [0, 2, 3, 4, 6] {
        check(Case { items, screen, steps: Steps { wide: 2, narrow: 1 } })
      }
    }
  }
}

// Tries the small cases on two of the screens, with every way to hide some of each item's replies.
pub fn each_small_folding(check: fn(Case, [Fold])) {
  each_small_case(case => {
    if case.screen is 3 | 4 {
      for folds in foldings_of(case.items) { check(case, folds) }
    }
  })
}

fn foldings_of(items: [Item]) -> List<List<Fold>> {
  var foldings: List<List<Fold>> = [[]]
  for item in 0..items.size {
    replies = items.count(other => other.parent == item)
    foldings += foldings.flat_map(
      folds => List.filled_by(replies, keep => folds + [Fold { item, keep }])
    )
  }

  foldings
}

// From no folds to about one for every three items. Some are repeated, or keep every reply.
pub fn random_folds(case: Case, seed: Int) -> List<Fold> {
  var rng = random.new(~seed)
  count = rng.below(1 + case.items.size / (3 + rng.below(12)))
  List.filled_by(count, _ => Fold { item: rng.below(case.items.size), keep: rng.below(4) })
}

// Tries the small cases on one of the screens, with every choice of items to delete.
pub fn each_small_deletion(check: fn(Case, [Size])) {
  each_small_case(case => {
    if case.screen == 3 {
      var choices: List<List<Size>> = [[]]
      for item in 0..case.items.size { choices += choices.map(deleted => deleted + [item]) }
      for deleted in choices { check(case, deleted) }
    }
  })
}

// From none of the items to nearly all, in any order. Some are named twice.
pub fn random_deletions(case: Case, seed: Int) -> List<Size> {
  var rng = random.new(seed ^ 1)
  List.filled_by(rng.below(1 + 3 * case.items.size), _ => rng.below(case.items.size))
}

fn with_one_more(items: [Item]) -> List<List<Item>> {
  var forests = List<List<Item>>()
  for parent in 0..=items.size {
    for min_width in [1, 3] {
      forests.push(
        items + [Item { parent: if parent < items.size { parent } else { none }, min_width }]
      )
    }
  }

  forests
}

// A forest of up to 120 items in a shuffled list. It may be bushy or deep, and a few of its items
// want nothing, or more than the screen.
pub fn random_case(seed: Int) -> Case {
  var rng = random.new(seed)
  count = rng.below(121)
  screen = rng.below(41)
  reach = 1 + rng.below(8)  // How far back a reply's parent can be.
  var positions = List<Size>.filled_by(count, at => at)
  rng.shuffle(edit positions)

  var items = List.filled(count, Item { parent: none, min_width: 0 })
  for at, position in positions {
    edit item = items[position]
    item.min_width = if rng.chance(0.1) { rng.below(screen + 5) } else { screen / 2 }
    if at > 0 and rng.chance(0.97) { item.parent = positions[at - 1 - rng.below(min(at, reach))] }
  }

  narrow = 1 + rng.below(3)
  Case {
    items,
    screen,
    steps: Steps { wide: narrow + rng.below(4), narrow },
    near_rows: rng.below(12),
  }
}

// 100 forks, each of which is the first reply to the one before, on a screen that's measured in
// pixels. It has far more rails side by side, and far wider steps, than the cases above.
pub fn deep_case() -> Case {
  var items: List<Item> = [Item { parent: none, min_width: 220 }]
  var fork: Size = 0
  for _ in 0..100 {
    reply = Item { parent: fork, min_width: 220 }
    fork = items.size
    items.extend([reply, reply])
  }

  Case { items, screen: 500, steps: Steps { wide: 24, narrow: 3 } }
}
