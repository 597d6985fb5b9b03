// Takes deleted comments out of a thread, and says where the others went.

part rules/clearing
part proofs/clearing
part proofs/clearing_again

import ./tree { Item, Tree }

// What an item of a cleared thread stands for, by position in the caller's list. A `placeholder` is
// a deleted comment that's only there for its replies to hang from. It's a case and not a flag, so
// that a caller can't draw it as a comment by overlooking it.
pub type Origin = comment(Size) | placeholder(Size)

// `origins` has an entry for each of `items`. `positions` has one for each of the caller's own
// items, which says where it is now, or is none if it was cleared out.
pub data Cleared { items: List<Item>, origins: List<Origin>, positions: List<Size?> }

// A deleted `item` that isn't in the list. `deletion` is its position among the deletions.
pub data BadDeletion { item: Size, deletion: Size }

BadDeletion is Shown {
  fn text(self) -> Text {
    "deletion {@deletion} names item {@item}, which isn't in the list"
  }
}

pub fn clear(items: [Item], thread: Tree, deleted: [Size]) -> Cleared fails BadDeletion {
  proved require tree.is_tree_of(items, thread)
  claim if fails problem { is_first_bad_deletion(items, deleted, problem) }
  claim if succeeds { is_clearing(items, deleted, result) }

  is_deleted = mark_deleted(items, deleted)
  stays = mark_staying(items, thread, is_deleted)
  cleared = renumber(items, is_deleted, stays)
  proof {
    cleared_has_no_fault(items, thread, cleared)
    placeholders_are_needed(items, thread, cleared)
  }

  cleared
}

fn mark_deleted(items: [Item], deleted: [Size]) -> List<Bool> fails BadDeletion {
  claim if fails problem { is_first_bad_deletion(items, deleted, problem) }
  claim if succeeds { name_items(items, deleted) and result.size == items.size }
  claim if succeeds {
    every item, each in result { each == counts_as_deleted(items, deleted, item) }
  }

  var is_deleted = items.map(item => item.is_placeholder)
  for deletion, item in deleted {
    if item >= items.size { fail BadDeletion { item, deletion } }
    is_deleted[item] = true
  }

  is_deleted
}

// An item stays if it isn't deleted, or if one of its replies stays. Going backward through the
// reading order settles all of an item's replies before the item itself.
fn mark_staying(items: [Item], thread: Tree, is_deleted: [Bool]) -> List<Bool> {
  proved require tree.is_tree_of(items, thread) and is_deleted.size == items.size
  claim result.size == items.size and parents_stay(items, result)
  claim every item, each in result {
    each == (not is_deleted[item] or has_reply_in(items, result, item))
  }

  var stays = is_deleted.map(each => not each)
  for at, node in reverse thread.nodes {
    invariant every item, each in stays { each or is_deleted[item] }
    invariant every item, each in stays {
      if each and is_deleted[item] { has_reply_in(items, stays, item) }
    }

    invariant every reply, item in items {
      if thread.positions[reply] >= at and stays[reply] and item.parent is some(parent) {
        stays[parent]
      }
    }

    if stays[node.item] and items[node.item].parent is some(parent) { stays[parent] = true }
  }

  stays
}

fn renumber(items: [Item], is_deleted: [Bool], stays: [Bool]) -> Cleared {
  proved require is_deleted.size == items.size and stays.size == items.size
  proved require parents_stay(items, stays)
  claim positions_go_both_ways(items, result) and keeps_order(result)
  claim keeps_parents_and_widths(items, result) and items_remember_placeholders(result)
  claim every at, position in result.positions { (position is not none) == stays[at] }
  claim every origin in result.origins {
    (origin is :placeholder(_)) == is_deleted[stands_for(origin)]
  }

  claim if stays.all(each => each) {
    every at, position in result.positions { position == at }
  }

  var origins = List<Origin>(), positions = List<Size?>.filled(items.size, none)
  for at in 0..items.size {
    if stays[at] {
      positions[at] = origins.size
      origins.push(if is_deleted[at] { :placeholder(at) } else { :comment(at) })
    }
  }

  // A reply may be listed before its parent, so this has to wait for all of the positions.
  remaining = origins.map(origin => {
    item = items[position_of(origin)]
    Item {
      ..item,
      parent: if item.parent is some(parent) { positions[parent] } else { none },
      is_placeholder: origin is :placeholder(_),
    }
  })

  Cleared { items: remaining, origins, positions }
}

fn position_of(origin: Origin) -> Size {
  match origin {
    :comment(at) | :placeholder(at) => at
  }
}
