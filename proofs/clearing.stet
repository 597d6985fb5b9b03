// Why a cleared thread is still a tree, and each placeholder leads to a comment. Each argument
// follows the reading order of the whole thread, in which a reply comes after its parent.

part of clearing

spec fn parents_stay(items: [Item], stays: [Bool]) -> Bool {
  stays.size == items.size and every at, item in items {
    if stays[at] and item.parent is some(parent) { parent < stays.size and stays[parent] }
  }
}

spec fn has_reply_in(items: [Item], stays: [Bool], parent: Int) -> Bool {
  stays.size == items.size and any at, item in items { stays[at] and item.parent == parent }
}

proof fn cleared_has_no_fault(items: [Item], thread: Tree, cleared: Cleared) {
  require tree.are_ranked(items, thread.positions) and keeps_parents_and_widths(items, cleared)
  claim tree.has_no_fault(cleared.items)

  ranks = cleared.origins.map(origin => thread.positions.get(stands_for(origin)) else 0)
  tree.ranked_items_have_no_fault(cleared.items, ranks)
}

spec fn placeholders_have_replies(cleared: Cleared) -> Bool {
  every at, origin in cleared.origins {
    if origin is :placeholder(_) {
      any item in cleared.items { item.parent == at }
    }
  }
}

proof fn replies_lead_to_comment(
  items: [Item],
  thread: Tree,
  cleared: Cleared,
  at: Int,
  steps: Int,
) {
  require tree.are_ranked(items, thread.positions)
    and every position in thread.positions { position < items.size }
  require keeps_parents_and_widths(items, cleared) and placeholders_have_replies(cleared)
  require 0 <= at < cleared.origins.size
  require thread.positions[stands_for(cleared.origins[at])] + steps >= items.size
  claim leads_to_comment(cleared, at, steps)

  decreases max(steps, 0)

  if cleared.items.find_where(item => item.parent == at) is some(reply) {
    replies_lead_to_comment(items, thread, cleared, reply, steps - 1)
  }
}

proof fn placeholders_are_needed(items: [Item], thread: Tree, cleared: Cleared) {
  require tree.is_tree_of(items, thread) and tree.are_ranked(items, thread.positions)
  require cleared.positions.size == items.size
  require keeps_parents_and_widths(items, cleared) and placeholders_have_replies(cleared)
  claim placeholders_lead_to_comments(cleared)

  pigeonhole_in_range(thread.nodes, node => node.item, 0, items.size)
  prove every at in 0..cleared.origins.size { leads_to_comment(cleared, at, items.size) } by {
    replies_lead_to_comment(items, thread, cleared, at, items.size)
  }
}
