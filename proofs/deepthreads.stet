// The rules, restated for the nodes that have been placed so far.

part of deepthreads

spec fn can_place(nodes: [Node], indents: [Indent], screen: Int) -> Bool {
  indents.size == nodes.size and tree.is_in_reading_order(nodes) and every at, each in indents {
    each.inset <= screen and (nodes[at].parent is not none or not each.is_moved)
  }
}

spec fn are_placed(
  nodes: [Node],
  indents: [Indent],
  screen: Int,
  near_rows: Int,
  views: [View],
  places: [Place],
) -> Bool {
  nodes_have_rows(nodes, indents, views, places)
    and rows_end_at_edge(views, screen)
    and nodes_are_joined(nodes, indents, views, places)
    and nodes_link_back(nodes, near_rows, views, places)
}

spec fn nodes_have_rows(nodes: [Node], indents: [Indent], views: [View], places: [Place]) -> Bool {
  places.size <= nodes.size and places.size <= indents.size and every at, place in places {
    row_at(views, place) is some(row)
      and row.content is :item(item)
      and item == nodes[at].item
      and row.inset == indents[at].inset
  }
}

spec fn nodes_are_joined(nodes: [Node], indents: [Indent], views: [View], places: [Place]) -> Bool {
  places.size <= nodes.size and places.size <= indents.size and every at, place in places {
    row_at(views, place) is some(row) and match nodes[at].parent {
      none => place.view == 0 and row.rails.incoming is none
      some(parent) => parent < at
        and if indents[at].is_moved {
          place.view > places[parent].view
            and row.rails.incoming is none
            and opener_of(views, place.view) is some(link)
            and link.view == places[parent].view
            and link.row > places[parent].row
            and row_at(views, link) is some(stub)
            and stub.rails.incoming == indents[parent].inset
            and stub.inset == indents[parent].inset
        } else {
          place.view == places[parent].view and row.rails.incoming == indents[parent].inset
        }
    }
  }
}

spec fn nodes_link_back(nodes: [Node], near_rows: Int, views: [View], places: [Place]) -> Bool {
  places.size <= nodes.size and every at, place in places {
    row_at(views, place) is some(row) and match nodes[at].parent {
      none => row.back_link is none
      some(parent) => parent < at and has_right_back_link(row, place, places[parent], near_rows)
    }
  }
}

spec fn rows_match_nodes(
  nodes: [Node],
  indents: [Indent],
  views: [View],
  places: [Place],
  owners: [[Size]],
) -> Bool {
  owners_are_in_order(views, places, owners)
    and rows_have_owners(nodes, indents, views, places, owners)
    and nodes_own_rows(nodes, indents, views, places, owners)
    and views_start_with_runs(nodes, indents, views, places, owners)
}

spec fn owners_are_in_order(views: [View], places: [Place], owners: [[Size]]) -> Bool {
  owners.size == views.size and every view, column in owners {
    column.size == views[view].rows.size and every a, first in column {
      first < places.size and every b, second in column {
        if a < b { first < second }
      }
    }
  }
}

spec fn rows_have_owners(
  nodes: [Node],
  indents: [Indent],
  views: [View],
  places: [Place],
  owners: [[Size]],
) -> Bool {
  every view_index, view in views {
    every row_index, row in view.rows {
      at = owner_at(owners, view_index, row_index)
      0 <= at < places.size and match row.content {
        :item(_) => is_at(places[at], view_index, row_index)
        :continuation(link) => starts_run(nodes, indents, at)
          and row.back_link is none
          and link.view == places[at].view
          and link.view < views.size
          and views[link.view].opened_from is some(opener)
          and is_at(opener, view_index, row_index)
      }
    }
  }
}

spec fn nodes_own_rows(
  nodes: [Node],
  indents: [Indent],
  views: [View],
  places: [Place],
  owners: [[Size]],
) -> Bool {
  places.size <= nodes.size and places.size <= indents.size and every at, place in places {
    owner_at(owners, place.view, place.row) == at
      and if starts_run(nodes, indents, at) {
        place.row == 0
          and place.view < views.size
          and views[place.view].opened_from is some(link)
          and owner_at(owners, link.view, link.row) == at
      } else if indents[at].is_moved {
        nodes[at].previous_sibling is some(sibling)
          and sibling < at
          and places[sibling].view == place.view
      } else {
        true
      }
  }
}

spec fn views_start_with_runs(
  nodes: [Node],
  indents: [Indent],
  views: [View],
  places: [Place],
  owners: [[Size]],
) -> Bool {
  views.size > 0 and views[0].opened_from is none and every view in 1..views.size {
    first = owner_at(owners, view, 0)
    0 <= first < places.size and places[first].view == view and starts_run(nodes, indents, first)
  }
}

spec fn owner_at(owners: [[Size]], view: Int, row: Int) -> Int {
  if 0 <= view < owners.size and 0 <= row < owners[view].size { owners[view][row] } else { -1 }
}

// A run is some consecutive siblings that have all moved. They share a view, and a link to it.
spec fn starts_run(nodes: [Node], indents: [Indent], at: Int) -> Bool {
  0 <= at < nodes.size
    and is_moved(indents, at)
    and not (nodes[at].previous_sibling is some(sibling) and is_moved(indents, sibling))
}

spec fn is_moved(indents: [Indent], at: Int) -> Bool {
  0 <= at < indents.size and indents[at].is_moved
}

// An only reply comes straight after its parent, and the others are indented unless they move.
spec fn forks_are_indented(nodes: [Node], indents: [Indent]) -> Bool {
  indents.size == nodes.size and every at, node in nodes {
    if node.parent is some(parent) {
      parent < at
        and (at == parent + 1 or nodes[parent].is_fork)
        and (indents[at].is_moved
          or indents[at].inset >= indents[parent].inset + if nodes[parent].is_fork { 1 } else { 0 })
    }
  }
}

proof fn later_replies_are_at_forks(items: [Item], thread: Tree, at: Int, parent: Int) {
  require tree.is_tree_of(items, thread) and tree.is_in_reading_order(thread.nodes)
  require 0 <= at < thread.nodes.size and thread.nodes[at].parent is some(own) and own == parent
  require at > parent + 1
  claim thread.nodes[parent].is_fork

  prove thread.nodes[parent + 1].parent is some(first) and first == parent
}

// Whatever is in a fork's branch is to the right of the fork's rail, or in a later view.
proof fn branch_clears_rail(
  nodes: [Node],
  indents: [Indent],
  views: [View],
  places: [Place],
  fork: Int,
  end: Int,
  at: Int,
) {
  require places.size == nodes.size and forks_are_indented(nodes, indents)
  require nodes_are_joined(nodes, indents, views, places)
  require 0 <= fork < at < end <= nodes.size
    and nodes[fork].is_fork
    and tree.are_below(nodes, fork, end)
  claim places[at].view > places[fork].view
    or (places[at].view == places[fork].view and indents[at].inset > indents[fork].inset)
  decreases at

  if nodes[at].parent is some(parent) and parent > fork {
    branch_clears_rail(nodes, indents, views, places, fork, end, parent)
  }
}

spec fn hangs_from_parent(
  nodes: [Node],
  indents: [Indent],
  views: [View],
  places: [Place],
  at: Int,
) -> Bool {
  0 <= at < nodes.size
    and indents.size == nodes.size
    and places.size == nodes.size
    and if nodes[at].parent is some(parent) {
      parent < at
        and if indents[at].is_moved {
          opener_of(views, places[at].view) is some(link)
            and hangs_from(views, link, places[parent])
        } else {
          hangs_from(views, places[at], places[parent])
        }
    }
}

// Only the parent's branch comes between it and the row that stands for a reply, so no item there
// can be mistaken for the top of the rail.
proof fn nothing_interrupts_rail(
  nodes: [Node],
  indents: [Indent],
  screen: Int,
  near_rows: Int,
  views: [View],
  places: [Place],
  owners: [[Size]],
  at: Int,
) {
  require places.size == nodes.size and 0 <= at < nodes.size
  require rows_match_nodes(nodes, indents, views, places, owners)
  require tree.is_in_reading_order(nodes) and forks_are_indented(nodes, indents)
  require are_placed(nodes, indents, screen, near_rows, views, places)
  claim hangs_from_parent(nodes, indents, views, places, at)

  if nodes[at].parent is some(parent) {
    top = places[parent]

    prove every other, place in places {
      if parent < other < at and place.view == top.view {
        indents[other].inset > indents[parent].inset
      }
    } by {
      branch_clears_rail(nodes, indents, views, places, parent, at, other)
    }
  }
}

proof fn rails_are_unbroken(
  items: [Item],
  thread: Tree,
  indents: [Indent],
  screen: Int,
  steps: Steps,
  near_rows: Int,
  by_node: Placed,
) {
  require tree.is_tree_of(items, thread) and tree.is_in_reading_order(thread.nodes)
  require indents.size == thread.nodes.size and by_node.places.size == thread.nodes.size
  require indent.follow_the_rules(thread.nodes, indents, screen, steps)
  require are_placed(thread.nodes, indents, screen, near_rows, by_node.views, by_node.places)
  require rows_match_nodes(thread.nodes, indents, by_node.views, by_node.places, by_node.owners)
  claim every at in 0..thread.nodes.size {
    hangs_from_parent(thread.nodes, indents, by_node.views, by_node.places, at)
  } by {
    prove every reply, node in thread.nodes {
      if node.parent is some(parent) and reply > parent + 1 { thread.nodes[parent].is_fork }
    } by {
      if node.parent is some(parent) { later_replies_are_at_forks(items, thread, reply, parent) }
    }

    nothing_interrupts_rail(
      thread.nodes, indents, screen, near_rows, by_node.views, by_node.places, by_node.owners, at,
    )
  }
}

spec fn are_by_item(thread: Tree, by_node: [Place], by_item: [Place]) -> Bool {
  by_item.size == thread.positions.size
    and every item, at in thread.positions { at < by_node.size and by_item[item] == by_node[at] }
}

proof fn narrowest_is_least(
  items: [Item],
  thread: Tree,
  indents: [Indent],
  screen: Int,
  narrow: Int,
  by_node: Placed,
  places: [Place],
  at: Int,
) {
  require tree.is_tree_of(items, thread) and are_by_item(thread, by_node.places, places)
  require indents.size == thread.nodes.size and by_node.places.size == thread.nodes.size
  require indent.move_only_for_room(thread.nodes, indents, screen, narrow)
  require nodes_are_joined(thread.nodes, indents, by_node.views, by_node.places)
    and rows_match_nodes(thread.nodes, indents, by_node.views, by_node.places, by_node.owners)
  require 0 <= at < thread.nodes.size
  claim narrowest_inset(items, places, thread.nodes[at].item, narrow)
    == indent.least_inset(thread.nodes, at, screen, narrow)
  decreases at

  if thread.nodes[at].parent is some(parent) {
    narrowest_is_least(items, thread, indents, screen, narrow, by_node, places, parent)
  }
}

proof fn moves_are_needed(
  items: [Item],
  thread: Tree,
  indents: [Indent],
  screen: Int,
  narrow: Int,
  by_node: Placed,
  places: [Place],
) {
  require tree.is_tree_of(items, thread) and are_by_item(thread, by_node.places, places)
  require indents.size == thread.nodes.size and by_node.places.size == thread.nodes.size
  require indent.move_only_for_room(thread.nodes, indents, screen, narrow)
  require nodes_are_joined(thread.nodes, indents, by_node.views, by_node.places)
    and rows_match_nodes(thread.nodes, indents, by_node.views, by_node.places, by_node.owners)
  claim moves_only_what_cannot_fit(items, Layout { views: by_node.views, places }, screen, narrow)

  prove every at, node in thread.nodes {
    narrowest_inset(items, places, node.item, narrow)
      == indent.least_inset(thread.nodes, at, screen, narrow)
  } by {
    narrowest_is_least(items, thread, indents, screen, narrow, by_node, places, at)
  }
}
