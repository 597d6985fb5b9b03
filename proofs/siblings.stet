// Why siblings are read in the order that they were listed in, and why consecutive ones that
// move share a view.

part of deepthreads

// The moved nodes of a view are its first node and the siblings that follow that one.
proof fn run_shares_view(draft: Draft, at: Int, sibling: Int) {
  spec (nodes, places) = (draft.nodes, draft.places)

  require draft.is_of_tree() and is_moved(draft.indents, draft.is_hidden, at)

  spec first = draft.node_at(places[at].view, 0)
  claim 0 <= first <= at and nodes[first].parent == nodes[at].parent
  claim if first <= sibling <= at and nodes[sibling].parent == nodes[at].parent {
    is_moved(draft.indents, draft.is_hidden, sibling) and places[sibling].view == places[at].view
  }

  decreases at

  if not starts_run(nodes, draft.indents, draft.is_hidden, at)
      and nodes[at].previous_sibling is some(previous) {
    run_shares_view(draft, previous, sibling)
  }
}

proof fn siblings_stay_in_order(items: [Item], thread: Tree, draft: Draft, layout: Layout) {
  require draft.is_layout_of(items, thread, layout) and draft.is_of_tree()
  require tree.keeps_sibling_order(draft.nodes)
  claim keeps_order_of_siblings(items, layout)

  prove every a, one in items {
    every b, other in items {
      if a < b and one.parent == other.parent and not is_folded_away(layout, a) {
        is_read_before(layout, a, b)
      }
    }
  } by {
    spec (earlier, later) = (thread.positions[a], thread.positions[b])
    prove draft.nodes[earlier].parent == draft.nodes[later].parent and earlier < later
    if is_moved(draft.indents, draft.is_hidden, earlier) {
      run_shares_view(draft, earlier, earlier)
    }

    if is_moved(draft.indents, draft.is_hidden, later) { run_shares_view(draft, later, earlier) }
    prove is_read_before(layout, a, b) by {
      cases is_moved(draft.indents, draft.is_hidden, earlier)
      cases is_moved(draft.indents, draft.is_hidden, later)
    }
  }
}

proof fn next_sibling_is_next_node(items: [Item], thread: Tree, one: Int, next: Int) {
  spec nodes = thread.nodes

  require tree.is_tree_of(items, thread) and is_next_sibling(items, one, next)
  require tree.is_in_reading_order(nodes) and tree.has_exact_branches(nodes)
  require tree.keeps_sibling_order(nodes)

  spec (earlier, later) = (thread.positions[one], thread.positions[next])
  claim nodes[later].previous_sibling == earlier

  prove nodes[earlier].parent == nodes[later].parent and earlier < later
}

proof fn runs_move_together(items: [Item], thread: Tree, draft: Draft, layout: Layout) {
  require draft.is_layout_of(items, thread, layout) and draft.is_of_tree()
  require tree.keeps_sibling_order(draft.nodes)
  claim consecutive_replies_move_together(items, layout)

  prove every a in 0..items.size {
    every b in 0..items.size {
      if is_next_sibling(items, a, b) {
        draft.nodes[thread.positions[b]].previous_sibling == thread.positions[a]
      }
    }
  } by {
    // Consecutive siblings in the list are consecutive in the reading order too.
    next_sibling_is_next_node(items, thread, a, b)
  }
}
