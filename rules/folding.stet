// What `lay_out_folded` and `reveal_item` are proved to do about folds.
//
// This is part of the main module, since hosts' proofs name its `pub` rules there.

part of deepthreads

internal spec fn folds_name_items(items: [Item], folds: [Fold]) -> Bool {
  every fold in folds { fold.item < items.size }
}

internal spec fn names_no_item(items: [Item], folds: [Fold], problem: NoSuchItem) -> Bool {
  problem.item >= items.size
    and problem.fold is some(at)
    and at < folds.size
    and folds[at].item == problem.item
}

internal spec fn is_missing(items: [Item], item: Int, problem: NoSuchItem) -> Bool {
  item >= items.size and problem.item == item and problem.fold is none
}

internal spec fn hides(items: [Item], folds: [Fold], item: Int) -> Bool {
  any fold in folds { cuts_off(items, fold.item, fold.keep, item) }
}

// Whether the item, or one of its ancestors, answers `folded` and isn't among its first `keep`
// replies. In a tree, no item has as many ancestors as there are items.
internal spec fn cuts_off(items: [Item], folded: Int, keep: Int, item: Int) -> Bool {
  cuts_within(items, folded, keep, item, items.size)
}

internal spec fn cuts_within(items: [Item], folded: Int, keep: Int, item: Int, steps: Int) -> Bool {
  decreases max(steps, 0)

  if steps <= 0 or not 0 <= item < items.size { return false }
  parent = items[item].parent else return false
  (parent == folded and rank_of(items, item) >= keep)
    or cuts_within(items, folded, keep, parent, steps - 1)
}

internal spec fn rank_of(items: [Item], item: Int) -> Int {
  if 0 <= item < items.size and items[item].parent is some(parent) {
    replies_before(items, parent, item)
  } else {
    0
  }
}

internal spec fn replies_before(items: [Item], parent: Int, end: Int) -> Int {
  if 0 <= end <= items.size { items[..end].count(item => item.parent == parent) } else { 0 }
}

// Whether an item's place is a fold row, and not a row of its own.
pub spec fn is_folded_away(layout: Layout, item: Int) -> Bool {
  row_of(layout, item) is some(row) and row.content is :fold(_)
}

pub spec fn hides_what_is_cut_off(items: [Item], folds: [Fold], layout: Layout) -> Bool {
  every item in 0..items.size { is_folded_away(layout, item) == hides(items, folds, item) }
}

// An item's place is either the only row that shows it, or a fold row. A fold row counts just the
// items whose place it is.
pub spec fn shows_or_counts_each_item_once(items: [Item], layout: Layout) -> Bool {
  layout.places.size == items.size
    and (every item, place in layout.places {
      row_at(layout.views, place) is some(row)
        and (row.content is :fold(_) or (row.content is :item(shown) and shown == item))
    })
    and every view_index, view in layout.views {
      every row_index, row in view.rows {
        match row.content {
          :item(item) => has_place(layout, item, view_index, row_index)
          :continuation(_) => true
          :fold(folded) => folded.items == items_placed_at(layout, view_index, row_index)
        }
      }
    }
}

spec fn items_placed_at(layout: Layout, view: Int, row: Int) -> Int {
  range_list(0, layout.places.size).count(item => has_place(layout, item, view, row))
}

spec fn has_place(layout: Layout, item: Int, view: Int, row: Int) -> Bool {
  0 <= item < layout.places.size and is_at(layout.places[item], view, row)
}

// A hidden item is behind the same row as its parent, or if that's shown, behind its parent's own.
pub spec fn hidden_items_are_behind_fold_rows(items: [Item], layout: Layout) -> Bool {
  every at, item in items {
    if row_of(layout, at) is some(row) and row.content is :fold(folded) {
      item.parent is some(parent)
        and parent < layout.places.size
        and if is_folded_away(layout, parent) {
          layout.places[at] == layout.places[parent]
        } else {
          folded.item == parent
        }
    }
  }
}

// A fold row is for an item that's shown. It stands for all of that item's hidden replies, and
// there are some.
pub spec fn fold_rows_count_hidden_replies(items: [Item], layout: Layout) -> Bool {
  every view_index, view in layout.views {
    every row_index, row in view.rows {
      if row.content is :fold(folded) {
        counts_hidden_replies(items, layout, folded, view_index, row_index)
      }
    }
  }
}

spec fn counts_hidden_replies(
  items: [Item],
  layout: Layout,
  folded: Folded,
  view: Int,
  row: Int,
) -> Bool {
  not is_folded_away(layout, folded.item)
    and folded.replies > 0
    and folded.replies
      == range_list(0, items.size).count(item => is_hidden_reply(items, layout, item, folded.item))
    and every item in 0..items.size {
      if is_hidden_reply(items, layout, item, folded.item) { has_place(layout, item, view, row) }
    }
}

spec fn is_hidden_reply(items: [Item], layout: Layout, item: Int, parent: Int) -> Bool {
  0 <= item < items.size and items[item].parent == parent and is_folded_away(layout, item)
}

// A fold row sits on the rail that it hangs from, which ends there. It has no back link.
pub spec fn fold_rows_end_their_rails(views: [View]) -> Bool {
  every view in views {
    every row in view.rows {
      if row.content is :fold(_) {
        row.rails.incoming == row.inset and not row.rails.has_outgoing and row.back_link is none
      }
    }
  }
}

// No fold cuts off the item any more, and one that has changed would if it kept a reply fewer.
internal spec fn are_raised_just_enough(
  items: [Item],
  folds: [Fold],
  item: Int,
  raised: [Fold],
) -> Bool {
  raised.size == folds.size and every at, fold in raised {
    fold.item == folds[at].item
      and fold.keep >= folds[at].keep
      and not cuts_off(items, fold.item, fold.keep, item)
      and (fold.keep == folds[at].keep or cuts_off(items, fold.item, fold.keep - 1, item))
  }
}

internal spec fn shows_item_and_hides_no_more(
  items: [Item],
  folds: [Fold],
  item: Int,
  raised: [Fold],
) -> Bool {
  not hides(items, raised, item) and every other in 0..items.size {
    hides(items, folds, other) or not hides(items, raised, other)
  }
}
