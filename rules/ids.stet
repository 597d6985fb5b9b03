// What `items_of` is proved to do.

part of deepthreads

// Each item has the minimum width of the comment at its position, and points to the comment that
// this one answers. None is a placeholder.
pub spec fn are_items_for<Id: Exact>(
  ids: [Id],
  parent_ids: [Id?],
  min_widths: [Size],
  items: [Item],
) -> Bool {
  items.size <= parent_ids.size and items.size <= min_widths.size and every at, item in items {
    not item.is_placeholder and item.min_width == min_widths[at] and match item.parent {
      none => parent_ids[at] is none
      some(parent) => parent < ids.size and parent_ids[at] is some(id) and ids[parent] == id
    }
  }
}

pub spec fn are_distinct<Id: Exact>(ids: [Id]) -> Bool {
  every a, one in ids {
    every b, other in ids { a == b or one != other }
  }
}

// The comment that's named repeats an earlier one's id, or answers an id that no comment has.
pub spec fn has_bad_id<Id: Exact>(ids: [Id], parent_ids: [Id?], problem: NotATree) -> Bool {
  match problem {
    :duplicate_id(at) => at < ids.size and any earlier in 0..at { ids[earlier] == ids[at] }
    :missing_parent(at) => at < parent_ids.size and parent_ids[at] is some(id) and not ids.has(id)
    :circular(_) => false
  }
}
