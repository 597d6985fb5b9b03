// What `clear_deleted` is proved to do.

part of clearing

// All that clearing promises of its answer.
pub spec fn is_clearing(items: [Item], deleted: [Size], cleared: Cleared) -> Bool {
  name_items(items, deleted)
    and positions_go_both_ways(items, cleared)
    and keeps_what_is_not_deleted(items, deleted, cleared)
    and marks_what_is_deleted(items, deleted, cleared)
    and items_remember_placeholders(cleared)
    and keeps_order(cleared)
    and keeps_parents_and_widths(items, cleared)
    and placeholders_lead_to_comments(cleared)
    and tree.has_no_fault(cleared.items)
    and if deletes_nothing(items, deleted) { changes_nothing(items, cleared) }
}

spec fn name_items(items: [Item], deleted: [Size]) -> Bool {
  every item in deleted { item < items.size }
}

pub spec fn is_first_bad_deletion(items: [Item], deleted: [Size], problem: BadDeletion) -> Bool {
  problem.deletion < deleted.size
    and deleted[problem.deletion] == problem.item
    and problem.item >= items.size
    and every earlier in 0..problem.deletion { deleted[earlier] < items.size }
}

// An item is deleted if it's named, or if an earlier clearing left it as a placeholder.
spec fn counts_as_deleted(items: [Item], deleted: [Size], item: Int) -> Bool {
  0 <= item < items.size and (items[item].is_placeholder or any named in deleted { named == item })
}

spec fn deletes_nothing(items: [Item], deleted: [Size]) -> Bool {
  deleted.is_empty() and every item in items { not item.is_placeholder }
}

spec fn stands_for(origin: Origin) -> Size {
  match origin {
    :comment(at) | :placeholder(at) => at
  }
}

// `origins` and `positions` undo each other, so no item is there twice.
spec fn positions_go_both_ways(items: [Item], cleared: Cleared) -> Bool {
  cleared.origins.size == cleared.items.size
    and cleared.positions.size == items.size
    and (every at, origin in cleared.origins {
      stands_for(origin) < items.size and cleared.positions[stands_for(origin)] == at
    })
    and every item, position in cleared.positions {
      if position is some(at) {
        at < cleared.origins.size and stands_for(cleared.origins[at]) == item
      }
    }
}

spec fn keeps_what_is_not_deleted(items: [Item], deleted: [Size], cleared: Cleared) -> Bool {
  cleared.positions.size == items.size and every item, position in cleared.positions {
    counts_as_deleted(items, deleted, item)
      or (position is some(at)
        and cleared.origins.get(at) is some(:comment(own))
        and own == item
        and at < cleared.items.size
        and cleared.items[at].min_width == items[item].min_width)
  }
}

// A deleted item is never given as a `:comment`, and no other is given as a `:placeholder`.
spec fn marks_what_is_deleted(items: [Item], deleted: [Size], cleared: Cleared) -> Bool {
  every origin in cleared.origins {
    match origin {
      :comment(item) => not counts_as_deleted(items, deleted, item)
      :placeholder(item) => counts_as_deleted(items, deleted, item)
    }
  }
}

// The items say which of them are placeholders, as `origins` does.
spec fn items_remember_placeholders(cleared: Cleared) -> Bool {
  cleared.origins.size == cleared.items.size and every at, item in cleared.items {
    item.is_placeholder == (cleared.origins[at] is :placeholder(_))
  }
}

spec fn keeps_order(cleared: Cleared) -> Bool {
  every a, one in cleared.origins {
    every b, other in cleared.origins {
      if a < b { stands_for(one) < stands_for(other) }
    }
  }
}

// Each item that remains has its minimum width, and answers the same item as before.
spec fn keeps_parents_and_widths(items: [Item], cleared: Cleared) -> Bool {
  cleared.origins.size == cleared.items.size and every at, item in cleared.items {
    own = stands_for(cleared.origins[at])
    own < items.size and item.min_width == items[own].min_width and match item.parent {
      none => items[own].parent is none
      some(parent) =>
        parent < cleared.origins.size and items[own].parent == stands_for(cleared.origins[parent])
    }
  }
}

// Somewhere below each placeholder is a comment that isn't deleted.
spec fn placeholders_lead_to_comments(cleared: Cleared) -> Bool {
  every at in 0..cleared.origins.size { leads_to_comment(cleared, at, cleared.positions.size) }
}

// Whether the item is a comment, or there's one within `steps` replies below it.
spec fn leads_to_comment(cleared: Cleared, at: Int, steps: Int) -> Bool {
  decreases max(steps, 0)

  0 <= at < cleared.origins.size
    and (cleared.origins[at] is :comment(_)
      or (steps > 0 and any reply, item in cleared.items {
        item.parent == at and leads_to_comment(cleared, reply, steps - 1)
      }))
}

spec fn changes_nothing(items: [Item], cleared: Cleared) -> Bool {
  cleared.items == items
    and (every item, position in cleared.positions { position == item })
    and every at, origin in cleared.origins { origin is :comment(item) and item == at }
}

// Where each item that remains was, in the list that was cleared.
pub spec fn sources(cleared: Cleared) -> [Int] { cleared.origins.map(origin => stands_for(origin)) }

// Where each item that remains after two clearings was, before the first.
pub spec fn back_through(first: Cleared, second: Cleared) -> [Int] {
  second.origins.map(origin => source_of(first, stands_for(origin)))
}

// This is -1 for an item that isn't in the cleared thread.
spec fn source_of(cleared: Cleared, at: Int) -> Int {
  if 0 <= at < cleared.origins.size { stands_for(cleared.origins[at]) } else { -1 }
}

// `all` names just what the two goes do. The `later` deletions are positions in the `first` answer.
pub spec fn names_both(earlier: [Size], first: Cleared, later: [Size], all: [Size]) -> Bool {
  every item, position in first.positions {
    all.has(item) == (earlier.has(item) or (position is some(at) and later.has(at)))
  }
}
