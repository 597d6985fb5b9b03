// What's proved of several calls together.

part of deepthreads

// An item that's still shown has the same inset, width and rails as with no folds. And folds can't
// get a tree accepted that would be refused without them.
pub proof fn nothing_jumps(
  items: [Item],
  folds: [Fold],
  width: Size,
  steps: Steps,
  near_rows: Size,
) {
  claim if lay_out_folded(items, folds, width, steps, near_rows) returns folded {
    lay_out(items, width, steps, near_rows) returns whole and every item in 0..items.size {
      is_folded_away(folded, item) or looks_the_same(folded, whole, item)
    }
  }
}

spec fn looks_the_same(one: Layout, other: Layout, item: Int) -> Bool {
  row_of(one, item) is some(row)
    and row_of(other, item) is some(other_row)
    and row.inset == other_row.inset
    and row.width == other_row.width
    and row.rails == other_row.rails
}

// After an item has been revealed, it's shown, and so is everything that was shown before.
pub proof fn revealing_hides_nothing(
  items: [Item],
  folds: [Fold],
  item: Size,
  width: Size,
  steps: Steps,
  near_rows: Size,
) {
  claim if reveal_item(items, folds, item) returns raised {
    lay_out_folded(items, folds, width, steps, near_rows) returns earlier
      and lay_out_folded(items, raised, width, steps, near_rows) returns later
      and not is_folded_away(later, item)
      and every other in 0..items.size {
        is_folded_away(earlier, other) or not is_folded_away(later, other)
      }
  }
}

// A cleared thread is never refused as a broken tree, when it's laid out, folded or revealed.
pub proof fn cleared_thread_is_accepted(
  items: [Item],
  deleted: [Size],
  folds: [Fold],
  item: Size,
  width: Size,
  steps: Steps,
  near_rows: Size,
) {
  claim if clear_deleted(items, deleted) returns cleared {
    not (lay_out(cleared.items, width, steps, near_rows) fails _)
      and not (lay_out_folded(cleared.items, folds, width, steps, near_rows) fails NotATree(_))
      and not (reveal_item(cleared.items, folds, item) fails NotATree(_))
  }
}

// A cleared thread is never refused as a broken tree when it's cleared again. This isn't part of
// `cleared_thread_is_accepted`, since that would need another parameter, and hosts' proofs cite it.
pub proof fn cleared_thread_can_be_cleared(items: [Item], earlier: [Size], later: [Size]) {
  claim if clear_deleted(items, earlier) returns cleared {
    not (clear_deleted(cleared.items, later) fails NotATree(_))
  }
}

// A placeholder is never given as a comment when its thread is cleared again. `items` may be a
// cleared thread itself, so this holds however often that's done.
pub proof fn deleted_comments_never_come_back(items: [Item], earlier: [Size], later: [Size]) {
  claim if clear_deleted(items, earlier) returns first
      and clear_deleted(first.items, later) returns second {
    every origin in second.origins {
      if origin is :comment(at) { first.origins.get(at) is some(:comment(_)) }
    }
  }
}

// Clearing in two goes leaves the same items as clearing once with all of the deletions. Going back
// through both answers, each stands for the same comment.
pub proof fn two_goes_are_like_one(items: [Item], earlier: [Size], later: [Size], all: [Size]) {
  claim if clear_deleted(items, earlier) returns first
      and clear_deleted(first.items, later) returns second
      and clearing.names_both(earlier, first, later, all)
      and clear_deleted(items, all) returns at_once {
    second.items == at_once.items
      and clearing.back_through(first, second) == clearing.sources(at_once)
  }

  if clear_deleted(items, earlier) returns first
      and clear_deleted(first.items, later) returns second
      and clearing.names_both(earlier, first, later, all)
      and clear_deleted(items, all) returns at_once {
    clearing.two_goes_match(items, earlier, later, all, first, second, at_once)
  }
}

// With nothing more deleted, a cleared thread comes back as it was, placeholders included.
pub proof fn clearing_again_changes_nothing(items: [Item], deleted: [Size]) {
  claim if clear_deleted(items, deleted) returns first {
    clear_deleted(first.items, []) returns second
      and second.items == first.items
      and every item, position in second.positions { position == item }
  }

  if clear_deleted(items, deleted) returns first and clear_deleted(first.items, []) returns second {
    clearing.two_goes_match(items, deleted, [], deleted, first, second, first)
  }
}
