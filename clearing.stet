// Takes deleted comments out of a thread, and says where the others went.

import ./tree { Item, Tree }

// What an item of a cleared thread stands for, by position in the caller's list. A `placeholder` is
// a deleted comment that's only there for its replies to hang from. It's a case and not a flag, so
// that a caller can't draw it as a comment by overlooking it.
pub type Origin = comment(Size) | placeholder(Size)

// `origins` has an entry for each of `items`. `positions` has one for each of the caller's own
// items, which says where it is now, or is none if it was cleared out.
pub data Cleared { items: List<Item>, origins: List<Origin>, positions: List<Size?> }

// A deleted `item` that isn't in the list. `deletion` is its position among the deletions.
pub data BadDeletion { item: Size, deletion: Size }

BadDeletion is Shown {
  fn text(self) -> Text {
    "deletion {@deletion} names item {@item}, which isn't in the list"
  }
}

pub fn clear(items: [Item], thread: Tree, deleted: [Size]) -> Cleared fails BadDeletion {
  is_deleted = mark_deleted(items, deleted)
  renumber(items, is_deleted, mark_staying(thread, is_deleted))
}

fn mark_deleted(items: [Item], deleted: [Size]) -> List<Bool> fails BadDeletion {
  var is_deleted = List.filled(items.size, false)
  for deletion, item in deleted {
    if item >= items.size { fail BadDeletion { item, deletion } }
    is_deleted[item] = true
  }

  is_deleted
}

// An item stays if it isn't deleted, or if one of its replies stays. Going backward through the
// reading order settles all of an item's replies before the item itself.
fn mark_staying(thread: Tree, is_deleted: [Bool]) -> List<Bool> {
  var stays = is_deleted.map(each => not each)
  for node in reverse thread.nodes {
    if stays[node.item] and node.parent is some(parent) { stays[thread.nodes[parent].item] = true }
  }

  stays
}

fn renumber(items: [Item], is_deleted: [Bool], stays: [Bool]) -> Cleared {
  var origins = List<Origin>(), positions = List<Size?>.filled(items.size, none)
  for at in 0..items.size {
    if stays[at] {
      positions[at] = origins.size
      origins.push(if is_deleted[at] { :placeholder(at) } else { :comment(at) })
    }
  }

  // A reply may be listed before its parent, so this has to wait for all of the positions.
  remaining = origins.map(origin => {
    item = items[position_of(origin)]
    Item { ..item, parent: if item.parent is some(parent) { positions[parent] } else { none } }
  })

  Cleared { items: remaining, origins, positions }
}

fn position_of(origin: Origin) -> Size {
  match origin {
    :comment(at) | :placeholder(at) => at
  }
}
