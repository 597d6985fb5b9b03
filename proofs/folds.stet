// Why a fold row is the place of just the nodes that it counts.

part of deepthreads

// The node that starts a fold is followed by nothing but hidden ones, to the end of its parent's
// branch, and they're all behind its row.
proof fn fold_hides_rest(draft: Draft, first: Int, at: Int) {
  spec (nodes, folded) = (draft.nodes, tree.parent_of(draft.nodes, first))

  require draft.is_of_tree() and draft.starts_fold(first)
  require 0 <= folded < first <= at < nodes[folded].end

  claim draft.hides(at) and draft.places[at] == draft.places[first]
  claim at == first or not draft.starts_fold(at)

  decreases at

  if tree.parent_of(nodes, at) >= first {
    fold_hides_rest(draft, first, tree.parent_of(nodes, at))
  } else if at > first and nodes[at].previous_sibling is some(previous) {
    fold_hides_rest(draft, first, previous)
  }
}

proof fn hidden_node_is_behind_row(draft: Draft, at: Int) {
  spec nodes = draft.nodes

  require draft.is_of_tree() and draft.hides(at)

  spec first = draft.node_at(draft.places[at].view, draft.places[at].row)
  spec folded = tree.parent_of(nodes, first)
  claim draft.starts_fold(first) and 0 <= folded < first <= at < nodes[folded].end

  decreases at

  if draft.hides(tree.parent_of(nodes, at)) {
    hidden_node_is_behind_row(draft, tree.parent_of(nodes, at))
  } else if nodes[at].previous_sibling is some(previous) and draft.hides(previous) {
    hidden_node_is_behind_row(draft, previous)
  }
}

spec fn is_between(thread: Tree, item: Int, first: Int, end: Int) -> Bool {
  0 <= item < thread.positions.size and first <= thread.positions[item] < end
}

spec fn is_sibling_between(thread: Tree, item: Int, first: Int, end: Int) -> Bool {
  is_between(thread, item, first, end)
    and tree.parent_of(thread.nodes, thread.positions[item]) == tree.parent_of(thread.nodes, first)
}

// Counting a range of nodes comes to the same as counting their items.
proof fn items_count_as_nodes(items: [Item], thread: Tree, first: Int, end: Int) {
  require tree.is_tree_of(items, thread) and 0 <= first <= end <= thread.nodes.size

  spec all = range_list(0, items.size)
  claim all.count(item => is_between(thread, item, first, end)) == end - first
  claim all.count(item => is_sibling_between(thread, item, first, end))
    == siblings_before(thread.nodes, first, end)

  decreases end - first

  if end > first {
    items_count_as_nodes(items, thread, first, end - 1)
    count_differs_at(
      all,
      thread.nodes[end - 1].item,
      item => is_between(thread, item, first, end),
      item => is_between(thread, item, first, end - 1),
    )
    count_differs_at(
      all,
      thread.nodes[end - 1].item,
      item => is_sibling_between(thread, item, first, end),
      item => is_sibling_between(thread, item, first, end - 1),
    )
  }
}

proof fn fold_row_counts_its_items(
  items: [Item],
  thread: Tree,
  draft: Draft,
  layout: Layout,
  view: Int,
  row: Int,
  folded: Folded,
) {
  require draft.is_layout_of(items, thread, layout) and draft.is_of_tree()
  require 0 <= view < draft.views.size and 0 <= row < draft.views[view].rows.size
  require draft.views[view].rows[row].content is :fold(content) and content == folded
  claim folded.items == items_placed_at(layout, view, row)
  claim counts_hidden_replies(items, layout, folded, view, row)

  spec (first, end) = (draft.node_at(view, row), draft.node_after(view, row))
  spec all = range_list(0, items.size)
  prove every item in 0..items.size {
    has_place(layout, item, view, row) == is_between(thread, item, first, end)
  } by {
    spec at = thread.positions[item]
    if first <= at < end { fold_hides_rest(draft, first, at) }
    if draft.hides(at) { hidden_node_is_behind_row(draft, at) }
  }

  prove every item in 0..items.size {
    is_hidden_reply(items, layout, item, folded.item)
      == is_sibling_between(thread, item, first, end)
  } by {
    spec at = thread.positions[item]
    if first <= at < end { fold_hides_rest(draft, first, at) }
  }

  items_count_as_nodes(items, thread, first, end)
  count_same(
    all,
    item => has_place(layout, item, view, row),
    item => is_between(thread, item, first, end),
  )
  count_same(
    all,
    item => is_hidden_reply(items, layout, item, folded.item),
    item => is_sibling_between(thread, item, first, end),
  )
  prove is_sibling_between(thread, all[thread.nodes[first].item], first, end)
  count_range(all, item => is_sibling_between(thread, item, first, end))
  prove folded.replies > 0
}

proof fn fold_rows_count_their_items(items: [Item], thread: Tree, draft: Draft, layout: Layout) {
  require draft.is_layout_of(items, thread, layout) and draft.is_of_tree()
  claim shows_or_counts_each_item_once(items, layout)
  claim fold_rows_count_hidden_replies(items, layout)

  prove every view, each in layout.views {
    every index, row in each.rows {
      if row.content is :fold(folded) {
        folded.items == items_placed_at(layout, view, index)
          and counts_hidden_replies(items, layout, folded, view, index)
      }
    }
  } by {
    if row.content is :fold(folded) {
      fold_row_counts_its_items(items, thread, draft, layout, view, index, folded)
    }
  }
}

// The inset and rails of each row that shows an item, in terms that leave out the folds.
spec fn rows_follow_indents(thread: Tree, indents: [Indent], layout: Layout) -> Bool {
  nodes = thread.nodes
  indents.size == nodes.size and every item, at in thread.positions {
    at < nodes.size
      and if row_of(layout, item) is some(row) and row.content is :item(_) {
        parent = tree.parent_of(nodes, at)
        row.inset == indents[at].inset
          and row.rails.passing == rails_passing(nodes, indents, at)
          and row.rails.has_outgoing == (nodes[at].end > at + 1)
          and if 0 <= parent < at and not indents[at].restarts {
            row.rails.incoming == indents[parent].inset
          } else {
            row.rails.incoming is none
          }
      }
  }
}
