// Why the first item up a reply's rail is its parent.

part of deepthreads

// An only reply comes straight after its parent, and the others are indented unless they move.
spec fn Draft.forks_are_indented(self) -> Bool {
  @indents.size == @nodes.size and every at, node in @nodes {
    if node.parent is some(parent) {
      parent < at
        and (at == parent + 1 or @nodes[parent].is_fork)
        and (@indents[at].restarts
          or @indents[at].inset
            >= @indents[parent].inset + if @nodes[parent].is_fork { 1 } else { 0 })
    }
  }
}

proof fn later_replies_are_at_forks(items: [Item], thread: Tree, at: Int, parent: Int) {
  require tree.is_tree_of(items, thread) and tree.is_in_reading_order(thread.nodes)
  require 0 <= at < thread.nodes.size and thread.nodes[at].parent is some(own) and own == parent
  require at > parent + 1
  claim thread.nodes[parent].is_fork

  prove thread.nodes[parent + 1].parent is some(first) and first == parent
}

proof fn steps_indent_forks(items: [Item], thread: Tree, draft: Draft, screen: Int, steps: Steps) {
  require tree.is_tree_of(items, thread) and tree.is_in_reading_order(thread.nodes)
  require draft.nodes == thread.nodes and draft.indents.size == draft.nodes.size
  require indent.follow_the_rules(draft.nodes, draft.indents, screen, steps)
  claim draft.forks_are_indented()

  prove every reply, node in thread.nodes {
    if node.parent is some(parent) and reply > parent + 1 { thread.nodes[parent].is_fork }
  } by {
    if node.parent is some(parent) { later_replies_are_at_forks(items, thread, reply, parent) }
  }
}

// Whatever is in a fork's branch is to the right of the fork's rail, or in a later view.
proof fn branch_clears_rail(draft: Draft, fork: Int, end: Int, at: Int) {
  spec (nodes, indents, places) = (draft.nodes, draft.indents, draft.places)

  require places.size == nodes.size and draft.forks_are_indented() and draft.nodes_are_joined()
  require 0 <= fork < at < end <= nodes.size
    and nodes[fork].is_fork
    and tree.are_below(nodes, fork, end)
  require folding.hides_to_end_of_branch(nodes, draft.is_hidden) and not draft.hides(at)

  claim places[at].view > places[fork].view
    or (places[at].view == places[fork].view and indents[at].inset > indents[fork].inset)

  decreases at

  if nodes[at].parent is some(parent) and parent > fork {
    branch_clears_rail(draft, fork, end, parent)
  }
}

spec fn Draft.hangs_from_parent(self, at: Int) -> Bool {
  0 <= at < @nodes.size
    and @places.size == @nodes.size
    and if @nodes[at].parent is some(parent) and not @hides(parent) {
      parent < at
        and if is_moved(@indents, @is_hidden, at) {
          opener_of(@views, @places[at].view) is some(link)
            and hangs_from(@views, link, @places[parent])
        } else {
          hangs_from(@views, @places[at], @places[parent])
        }
    }
}

// Only the parent's branch comes between it and the row that stands for a reply, so no item there
// can be mistaken for the top of the rail.
proof fn nothing_interrupts_rail(draft: Draft, at: Int) {
  spec (nodes, indents, places) = (draft.nodes, draft.indents, draft.places)

  require draft.is_complete() and draft.forks_are_indented() and tree.is_in_reading_order(nodes)
  require 0 <= at < nodes.size

  claim draft.hangs_from_parent(at)

  if nodes[at].parent is some(parent) and not draft.hides(parent) {
    spec last = if draft.hides(at) { draft.node_at(places[at].view, places[at].row) } else { at }
    prove every other, place in places {
      if parent < other < last and not draft.hides(other) and place.view == places[parent].view {
        indents[other].inset > indents[parent].inset
      }
    } by {
      branch_clears_rail(draft, parent, last, other)
    }
  }
}

proof fn rails_find_parents(items: [Item], thread: Tree, draft: Draft, layout: Layout) {
  require draft.is_layout_of(items, thread, layout)
  require draft.forks_are_indented() and tree.is_in_reading_order(draft.nodes)
  claim rails_lead_to_parents(items, layout)

  prove every at in 0..draft.nodes.size { draft.hangs_from_parent(at) } by {
    nothing_interrupts_rail(draft, at)
  }
}
