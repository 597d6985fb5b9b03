// A generic function's claims are proved for the types that it's called with. This call is only
// here to have those of `items_of` proved for ids that are text.
import deepthreads { Item }

pub fn items_by_text(
  comments: [Int],
  id_of: fn(Int) -> Text,
  parent_id_of: fn(Int) -> Text?,
  min_width_of: fn(Int) -> Size,
) -> List<Item> {
  deepthreads.items_of(comments, id_of, parent_id_of, min_width_of)
}
