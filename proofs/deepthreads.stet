// The rules, restated for the nodes that have been placed so far.

part of deepthreads

spec fn can_place(nodes: [Node], indents: [Indent], screen: Int) -> Bool {
  indents.size == nodes.size
    and tree.is_in_reading_order(nodes)
    and every each in indents { each.inset <= screen }
}

spec fn are_placed(
  nodes: [Node],
  indents: [Indent],
  screen: Int,
  near_rows: Int,
  views: [View],
  places: [Place],
) -> Bool {
  nodes_have_rows(nodes, indents, screen, views, places)
    and rows_have_nodes(views, places)
    and rows_are_in_order(places)
    and nodes_are_joined(nodes, indents, views, places)
    and links_are_in_order(views, places)
    and nodes_link_back(nodes, near_rows, views, places)
}

spec fn nodes_have_rows(
  nodes: [Node],
  indents: [Indent],
  screen: Int,
  views: [View],
  places: [Place],
) -> Bool {
  places.size <= nodes.size and places.size <= indents.size and every at, place in places {
    row_at(views, place) is some(row)
      and row.content is :item(item)
      and item == nodes[at].item
      and row.inset == indents[at].inset
      and row.inset + row.width == screen
  }
}

spec fn rows_have_nodes(views: [View], places: [Place]) -> Bool {
  every view_index, view in views {
    every row_index, row in view.rows {
      if row.content is :item(_) {
        any place in places { place.view == view_index and place.row == row_index }
      }
    }
  }
}

spec fn rows_are_in_order(places: [Place]) -> Bool {
  every a, first in places {
    every b, second in places {
      if a < b and first.view == second.view { first.row < second.row }
    }
  }
}

// A link comes before every row that was added after the view that it opens got one.
spec fn links_are_in_order(views: [View], places: [Place]) -> Bool {
  every a, first in places {
    every b, second in places {
      if a < b
          and first.view < views.size
          and views[first.view].opened_from is some(link)
          and link.view == second.view {
        link.row < second.row
      }
    }
  }
}

spec fn nodes_are_joined(nodes: [Node], indents: [Indent], views: [View], places: [Place]) -> Bool {
  places.size <= nodes.size and places.size <= indents.size and every at, place in places {
    row_at(views, place) is some(row) and match nodes[at].parent {
      none => place.view == 0 and row.rails.incoming is none
      some(parent) => parent < at
        and if indents[at].is_moved {
          place.view > places[parent].view
            and row.rails.incoming is none
            and opener_of(views, place.view) is some(link)
            and link.view == places[parent].view
            and link.row > places[parent].row
            and row_at(views, link) is some(stub)
            and stub.rails.incoming == indents[parent].inset
        } else {
          place.view == places[parent].view and row.rails.incoming == indents[parent].inset
        }
    }
  }
}

spec fn nodes_link_back(nodes: [Node], near_rows: Int, views: [View], places: [Place]) -> Bool {
  places.size <= nodes.size and every at, place in places {
    row_at(views, place) is some(row) and match nodes[at].parent {
      none => row.back_link is none
      some(parent) => parent < at and has_right_back_link(row, place, places[parent], near_rows)
    }
  }
}

// An only reply comes straight after its parent, and the others are indented unless they move.
spec fn forks_are_indented(nodes: [Node], indents: [Indent]) -> Bool {
  indents.size == nodes.size and every at, node in nodes {
    if node.parent is some(parent) {
      parent < at
        and (at == parent + 1 or nodes[parent].is_fork)
        and (indents[at].is_moved
          or indents[at].inset >= indents[parent].inset + if nodes[parent].is_fork { 1 } else { 0 })
    }
  }
}

proof fn later_replies_are_at_forks(items: [Item], thread: Tree, at: Int, parent: Int) {
  require tree.is_tree_of(items, thread) and tree.is_in_reading_order(thread.nodes)
  require 0 <= at < thread.nodes.size and thread.nodes[at].parent is some(own) and own == parent
  require at > parent + 1
  claim thread.nodes[parent].is_fork

  prove thread.nodes[parent + 1].parent is some(first) and first == parent
}

// Whatever is in a fork's branch is to the right of the fork's rail, or in a later view.
proof fn branch_clears_rail(
  nodes: [Node],
  indents: [Indent],
  views: [View],
  places: [Place],
  fork: Int,
  end: Int,
  at: Int,
) {
  require places.size == nodes.size and forks_are_indented(nodes, indents)
  require nodes_are_joined(nodes, indents, views, places)
  require 0 <= fork < at < end <= nodes.size
    and nodes[fork].is_fork
    and tree.are_below(nodes, fork, end)
  claim places[at].view > places[fork].view
    or (places[at].view == places[fork].view and indents[at].inset > indents[fork].inset)
  decreases at

  if nodes[at].parent is some(parent) and parent > fork {
    branch_clears_rail(nodes, indents, views, places, fork, end, parent)
  }
}

spec fn hangs_from_parent(
  nodes: [Node],
  indents: [Indent],
  views: [View],
  places: [Place],
  at: Int,
) -> Bool {
  0 <= at < nodes.size
    and indents.size == nodes.size
    and places.size == nodes.size
    and if nodes[at].parent is some(parent) {
      parent < at
        and if indents[at].is_moved {
          opener_of(views, places[at].view) is some(link)
            and hangs_from(views, link, places[parent])
        } else {
          hangs_from(views, places[at], places[parent])
        }
    }
}

// Only the parent's branch comes between it and the row that stands for a reply, so no item there
// can be mistaken for the top of the rail.
proof fn nothing_interrupts_rail(
  nodes: [Node],
  indents: [Indent],
  screen: Int,
  near_rows: Int,
  views: [View],
  places: [Place],
  at: Int,
) {
  require places.size == nodes.size and 0 <= at < nodes.size
  require tree.is_in_reading_order(nodes) and forks_are_indented(nodes, indents)
  require are_placed(nodes, indents, screen, near_rows, views, places)
  claim hangs_from_parent(nodes, indents, views, places, at)

  if nodes[at].parent is some(parent) {
    top = places[parent]

    prove every other, place in places {
      if parent < other < at and place.view == top.view {
        indents[other].inset > indents[parent].inset
      }
    } by {
      branch_clears_rail(nodes, indents, views, places, parent, at, other)
    }
  }
}

proof fn rails_are_unbroken(
  items: [Item],
  thread: Tree,
  indents: [Indent],
  screen: Int,
  steps: Steps,
  near_rows: Int,
  by_node: Layout,
) {
  require tree.is_tree_of(items, thread) and tree.is_in_reading_order(thread.nodes)
  require indents.size == thread.nodes.size and by_node.places.size == thread.nodes.size
  require indent.follow_the_rules(thread.nodes, indents, screen, steps)
  require are_placed(thread.nodes, indents, screen, near_rows, by_node.views, by_node.places)
  claim every at in 0..thread.nodes.size {
    hangs_from_parent(thread.nodes, indents, by_node.views, by_node.places, at)
  } by {
    prove every reply, node in thread.nodes {
      if node.parent is some(parent) and reply > parent + 1 { thread.nodes[parent].is_fork }
    } by {
      if node.parent is some(parent) { later_replies_are_at_forks(items, thread, reply, parent) }
    }

    nothing_interrupts_rail(
      thread.nodes, indents, screen, near_rows, by_node.views, by_node.places, at,
    )
  }
}

spec fn are_by_item(thread: Tree, by_node: [Place], by_item: [Place]) -> Bool {
  by_item.size == thread.positions.size
    and every item, at in thread.positions { at < by_node.size and by_item[item] == by_node[at] }
}

proof fn narrowest_is_least(
  items: [Item],
  thread: Tree,
  indents: [Indent],
  screen: Int,
  narrow: Int,
  by_node: Layout,
  places: [Place],
  at: Int,
) {
  require tree.is_tree_of(items, thread) and are_by_item(thread, by_node.places, places)
  require indents.size == thread.nodes.size and by_node.places.size == thread.nodes.size
  require indent.move_only_for_room(thread.nodes, indents, screen, narrow)
  require nodes_are_joined(thread.nodes, indents, by_node.views, by_node.places)
    and rows_are_in_order(by_node.places)
  require 0 <= at < thread.nodes.size
  claim narrowest_inset(items, places, thread.nodes[at].item, narrow)
    == indent.least_inset(thread.nodes, at, screen, narrow)
  decreases at

  if thread.nodes[at].parent is some(parent) {
    narrowest_is_least(items, thread, indents, screen, narrow, by_node, places, parent)
  }
}

proof fn moves_are_needed(
  items: [Item],
  thread: Tree,
  indents: [Indent],
  screen: Int,
  narrow: Int,
  by_node: Layout,
  places: [Place],
) {
  require tree.is_tree_of(items, thread) and are_by_item(thread, by_node.places, places)
  require indents.size == thread.nodes.size and by_node.places.size == thread.nodes.size
  require indent.move_only_for_room(thread.nodes, indents, screen, narrow)
  require nodes_are_joined(thread.nodes, indents, by_node.views, by_node.places)
    and rows_are_in_order(by_node.places)
  claim moves_only_what_cannot_fit(items, Layout { views: by_node.views, places }, screen, narrow)

  prove every at, node in thread.nodes {
    narrowest_inset(items, places, node.item, narrow)
      == indent.least_inset(thread.nodes, at, screen, narrow)
  } by {
    narrowest_is_least(items, thread, indents, screen, narrow, by_node, places, at)
  }
}
