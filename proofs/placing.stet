// The rules, restated for the nodes that have been placed so far.

part of deepthreads

// What `place_nodes` was given, and what it has made of that.
spec data Draft {
  nodes: List<Node>,
  indents: List<Indent>,
  is_hidden: List<Bool>,
  views: List<View>,
  places: List<Place>,
  row_nodes: List<List<Size>>,
}

spec fn draft_of(plan: Plan, placed: Placed) -> Draft {
  Draft {
    nodes: plan.nodes,
    indents: plan.indents,
    is_hidden: plan.is_hidden,
    views: placed.views,
    places: placed.places,
    row_nodes: placed.row_nodes,
  }
}

spec fn can_place(plan: Plan) -> Bool {
  plan.indents.size == plan.nodes.size
    and tree.is_in_reading_order(plan.nodes)
    and tree.has_exact_branches(plan.nodes)
    and folding.hides_to_end_of_branch(plan.nodes, plan.is_hidden)
    and every at, each in plan.indents {
      each.inset <= plan.screen and (plan.nodes[at].parent is not none or not each.restarts)
    }
}

// Whether the first `count` nodes have been placed by the rules.
spec fn has_placed(plan: Plan, placed: Placed, count: Int) -> Bool {
  draft = draft_of(plan, placed)
  placed.places.size == count
    and rows_end_at_edge(placed.views, plan.screen)
    and draft.is_sound()
    and draft.nodes_link_back(plan.near_rows)
    and draft.rows_have_rails()
    and draft.views_start_in_order()
}

// Whether `at` is the next node to place.
spec fn is_up_to(plan: Plan, placed: Placed, at: Int) -> Bool {
  can_place(plan) and has_placed(plan, placed, at) and at < plan.nodes.size
}

// One more node has been placed by the rules. The rows that were there still follow them, so only
// the new ones have to be looked at. Each `require` is proved by itself where this is called, which
// is far quicker than proving all of `has_placed` in one search.
proof fn check_each_rule(plan: Plan, earlier: Placed, placed: Placed) {
  spec draft = draft_of(plan, placed)

  require draft_of(plan, earlier).rows_are_right(plan.screen) and keeps_rows(earlier, placed)
  require earlier.places.is_prefix_of(placed.places)
  require every view, each in placed.views {
    every index, row in each.rows {
      (view < earlier.views.size and index < earlier.views[view].rows.size)
        or draft.row_is_right(row, view, index, plan.screen)
    }
  }

  require draft.rows_are_in_order()
  require draft.nodes_have_rows()
  require draft.nodes_are_joined()
  require draft.nodes_start_rows()
  require draft.nodes_link_back(plan.near_rows)
  require draft.views_start_with_runs()
  require draft.views_start_in_order()

  claim has_placed(plan, placed, placed.places.size)

  prove draft.rows_are_right(plan.screen)
}

spec fn Draft.rows_are_right(self, screen: Int) -> Bool {
  every view, each in @views {
    every index, row in each.rows { @row_is_right(row, view, index, screen) }
  }
}

// All that `has_placed` says of one row.
spec fn Draft.row_is_right(self, row: Row, view: Int, index: Int, screen: Int) -> Bool {
  at = @node_at(view, index)
  row.inset + row.width == screen
    and @row_has_node(row, view, index)
    and @row_has_rails(row, at)
    and (if row.content is :continuation(_) {
      describes_run(@nodes, @indents, @is_hidden, at, row)
    })
    and if row.content is :fold(_) { describes_rest(@nodes, at, row) }
}

proof fn parent_row_has_rails(plan: Plan, placed: Placed, parent: Int) {
  require has_placed(plan, placed, placed.places.size) and can_place(plan)
  require 0 <= parent < placed.places.size and not plan.is_hidden[parent]
  claim row_at(placed.views, placed.places[parent]) is some(row)
    and row.rails.passing == rails_passing(plan.nodes, plan.indents, parent)
}

// Each row that was there is as it was, and so are its node and its view's link.
spec fn keeps_rows(earlier: Placed, later: Placed) -> Bool {
  earlier.views.size <= later.views.size
    and earlier.row_nodes.size <= later.row_nodes.size
    and (every view, each in earlier.views {
      each.rows.is_prefix_of(later.views[view].rows)
        and each.opened_from == later.views[view].opened_from
    })
    and every view, listed in earlier.row_nodes { listed.is_prefix_of(later.row_nodes[view]) }
}

spec fn Draft.is_complete(self) -> Bool {
  @places.size == @nodes.size
    and @indents.size == @nodes.size
    and folding.hides_to_end_of_branch(@nodes, @is_hidden)
    and @is_sound()
}

spec fn Draft.is_sound(self) -> Bool {
  @nodes_have_rows()
    and @nodes_are_joined()
    and @rows_are_in_order()
    and @rows_have_nodes()
    and @nodes_start_rows()
    and @views_start_with_runs()
    and @links_describe_runs()
    and @fold_rows_describe_rest()
}

// Whether the draft is finished, and its nodes are as `Tree.new` leaves them.
spec fn Draft.is_of_tree(self) -> Bool {
  @is_complete() and tree.is_in_reading_order(@nodes) and tree.has_exact_branches(@nodes)
}

spec fn Draft.nodes_have_rows(self) -> Bool {
  @places.size <= @nodes.size and @places.size <= @indents.size and every at, place in @places {
    row_at(@views, place) is some(row)
      and if @hides(at) {
        row.content is :fold(_)
      } else {
        row.content is :item(item) and item == @nodes[at].item and row.inset == @indents[at].inset
      }
  }
}

spec fn Draft.nodes_are_joined(self) -> Bool {
  @places.size <= @nodes.size and @places.size <= @indents.size and every at, place in @places {
    row_at(@views, place) is some(row) and match @nodes[at].parent {
      none => place.view == 0 and row.rails.incoming is none and not @indents[at].restarts
      some(parent) => parent < at
        and if @hides(parent) {
          place == @places[parent]
        } else if @hides(at) {
          place.view == @places[parent].view
            and place.row > @places[parent].row
            and row.rails.incoming == @indents[parent].inset
            and row.inset == @indents[parent].inset
            and tree.parent_of(@nodes, @node_at(place.view, place.row)) == parent
        } else if @indents[at].restarts {
          place.view > @places[parent].view
            and row.rails.incoming is none
            and opener_of(@views, place.view) is some(link)
            and link.view == @places[parent].view
            and link.row > @places[parent].row
            and row_at(@views, link) is some(stub)
            and stub.rails.incoming == @indents[parent].inset
            and stub.inset == @indents[parent].inset
        } else {
          place.view == @places[parent].view and row.rails.incoming == @indents[parent].inset
        }
    }
  }
}

spec fn Draft.nodes_link_back(self, near_rows: Int) -> Bool {
  @places.size <= @nodes.size and every at, place in @places {
    row_at(@views, place) is some(row) and match @nodes[at].parent {
      none => row.back_link is none
      some(parent) =>
        parent < at and (@hides(at) or has_right_back_link(row, place, @places[parent], near_rows))
    }
  }
}

spec fn Draft.rows_are_in_order(self) -> Bool {
  @row_nodes.size == @views.size and every view, listed in @row_nodes {
    listed.size == @views[view].rows.size and every a, first in listed {
      first < @places.size and every b, second in listed {
        if a < b { first < second }
      }
    }
  }
}

spec fn Draft.rows_have_nodes(self) -> Bool {
  every view, each in @views {
    every index, row in each.rows { @row_has_node(row, view, index) }
  }
}

spec fn Draft.row_has_node(self, row: Row, view_index: Int, row_index: Int) -> Bool {
  at = @node_at(view_index, row_index)
  0 <= at < @places.size and match row.content {
    :item(_) => is_at(@places[at], view_index, row_index)
    :continuation(link) => starts_run(@nodes, @indents, @is_hidden, at)
      and row.back_link is none
      and link.view == @places[at].view
      and link.view < @views.size
      and @views[link.view].opened_from is some(opener)
      and is_at(opener, view_index, row_index)
    :fold(_) =>
      @starts_fold(at) and row.back_link is none and is_at(@places[at], view_index, row_index)
  }
}

spec fn Draft.nodes_start_rows(self) -> Bool {
  @places.size <= @nodes.size and every at, place in @places {
    (@node_at(place.view, place.row) == at) == (not @hides(at) or @starts_fold(at))
      and if starts_run(@nodes, @indents, @is_hidden, at) {
        place.row == 0
          and place.view < @views.size
          and @views[place.view].opened_from is some(link)
          and @node_at(link.view, link.row) == at
      } else if is_moved(@indents, @is_hidden, at) {
        @nodes[at].previous_sibling is some(sibling)
          and sibling < at
          and @places[sibling].view == place.view
      } else if @nodes[at].previous_sibling is some(sibling) and @hides(sibling) {
        sibling < at and @places[sibling] == place
      } else {
        true
      }
  }
}

spec fn Draft.views_start_with_runs(self) -> Bool {
  @views.size > 0 and @views[0].opened_from is none and every view in 1..@views.size {
    first = @node_at(view, 0)
    0 <= first < @places.size
      and @places[first].view == view
      and starts_run(@nodes, @indents, @is_hidden, first)
  }
}

spec fn Draft.views_start_in_order(self) -> Bool {
  every view in 2..@views.size { @node_at(view - 1, 0) < @node_at(view, 0) }
}

spec fn Draft.links_describe_runs(self) -> Bool {
  every view_index, view in @views {
    every row_index, row in view.rows {
      if row.content is :continuation(_) {
        describes_run(@nodes, @indents, @is_hidden, @node_at(view_index, row_index), row)
      }
    }
  }
}

spec fn Draft.fold_rows_describe_rest(self) -> Bool {
  every view_index, view in @views {
    every row_index, row in view.rows {
      if row.content is :fold(_) { describes_rest(@nodes, @node_at(view_index, row_index), row) }
    }
  }
}

spec fn Draft.rows_have_rails(self) -> Bool {
  every view, each in @views {
    every index, row in each.rows { @row_has_rails(row, @node_at(view, index)) }
  }
}

spec fn Draft.row_has_rails(self, row: Row, at: Int) -> Bool {
  parent = tree.parent_of(@nodes, at)
  0 <= at < @nodes.size and match row.content {
    :item(_) => row.rails.passing == rails_passing(@nodes, @indents, at)
      and row.rails.has_outgoing == (@nodes[at].end > at + 1)
    :continuation(link) => row.rails.passing == rails_passing(@nodes, @indents, parent)
      and row.rails.has_outgoing == (tree.parent_of(@nodes, at + link.items) == parent)
    :fold(_) =>
      row.rails.passing == rails_passing(@nodes, @indents, parent) and not row.rails.has_outgoing
  }
}

// The rails that pass a node's parent pass it too, and so does the parent's if a sibling follows.
spec fn rails_passing(nodes: [Node], indents: [Indent], at: Int) -> [Size] {
  decreases max(at, 0)

  parent = tree.parent_of(nodes, at)
  if not 0 <= parent < at or at >= indents.size or indents[at].restarts { return [] }
  inherited = rails_passing(nodes, indents, parent)
  if tree.parent_of(nodes, nodes[at].end) == parent {
    inherited + [indents[parent].inset]
  } else {
    inherited
  }
}

spec fn Draft.node_at(self, view: Int, row: Int) -> Int {
  if 0 <= view < @row_nodes.size and 0 <= row < @row_nodes[view].size {
    @row_nodes[view][row]
  } else {
    -1
  }
}

spec fn Draft.hides(self, at: Int) -> Bool { 0 <= at < @is_hidden.size and @is_hidden[at] }

// Whether a node is the first that's hidden behind a fold row.
spec fn Draft.starts_fold(self, at: Int) -> Bool {
  0 <= at < @nodes.size
    and @hides(at)
    and not @hides(tree.parent_of(@nodes, at))
    and not (@nodes[at].previous_sibling is some(sibling) and @hides(sibling))
}

// Whether a fold row counts the nodes from `first` to the end of its parent's branch.
spec fn describes_rest(nodes: [Node], first: Int, row: Row) -> Bool {
  parent = tree.parent_of(nodes, first)
  0 <= parent < first < nodes.size
    and row.content is :fold(folded)
    and folded.item == nodes[parent].item
    and first < nodes[parent].end
    and folded.items == nodes[parent].end - first
    and folded.replies == siblings_before(nodes, first, nodes[parent].end)
}

// A run is some consecutive siblings that have all moved. They share a view, and a link to it.
spec fn starts_run(nodes: [Node], indents: [Indent], is_hidden: [Bool], at: Int) -> Bool {
  0 <= at < nodes.size
    and is_moved(indents, is_hidden, at)
    and not (nodes[at].previous_sibling is some(sibling) and is_moved(indents, is_hidden, sibling))
}

// Whether the nodes from `first` to `end` are the rest of a run, with their branches.
spec fn is_run(nodes: [Node], indents: [Indent], is_hidden: [Bool], first: Int, end: Int) -> Bool {
  0 <= first < end <= nodes.size
    and tree.parent_of(nodes, first) >= 0
    and are_in_run(nodes, indents, is_hidden, first, end)
    and (tree.parent_of(nodes, end) < tree.parent_of(nodes, first)
      or (tree.parent_of(nodes, end) == tree.parent_of(nodes, first)
        and not is_moved(indents, is_hidden, end)))
}

spec fn are_in_run(
  nodes: [Node],
  indents: [Indent],
  is_hidden: [Bool],
  first: Int,
  end: Int,
) -> Bool {
  every at, node in nodes {
    if first < at < end {
      node.parent is some(parent)
        and (parent >= first
          or (parent == tree.parent_of(nodes, first)
            and is_moved(indents, is_hidden, at)
            and not starts_run(nodes, indents, is_hidden, at)))
    }
  }
}

spec fn describes_run(
  nodes: [Node],
  indents: [Indent],
  is_hidden: [Bool],
  first: Int,
  row: Row,
) -> Bool {
  row.content is :continuation(link)
    and is_run(nodes, indents, is_hidden, first, first + link.items)
    and link.replies == siblings_before(nodes, first, first + link.items)
}

// How many nodes from `first` to `end` have the same parent as `first`.
spec fn siblings_before(nodes: [Node], first: Int, end: Int) -> Int {
  decreases max(end - first, 0)

  if end <= first { return 0 }
  siblings_before(nodes, first, end - 1)
    + if tree.parent_of(nodes, end - 1) == tree.parent_of(nodes, first) { 1 } else { 0 }
}

proof fn no_siblings_between(nodes: [Node], first: Int, start: Int, end: Int) {
  require first <= start <= end
  require every at in start..end { tree.parent_of(nodes, at) != tree.parent_of(nodes, first) }
  claim siblings_before(nodes, first, end) == siblings_before(nodes, first, start)
  decreases end - start

  if end > start { no_siblings_between(nodes, first, start, end - 1) }
}

// A node that restarts moves to another view, unless it's hidden. Its place is then a fold row,
// which is in the folded item's view.
spec fn is_moved(indents: [Indent], is_hidden: [Bool], at: Int) -> Bool {
  0 <= at < indents.size and indents[at].restarts and at < is_hidden.size and not is_hidden[at]
}

// Whether `layout` is the finished draft of `items`, with its places put in their order.
spec fn Draft.is_layout_of(self, items: [Item], thread: Tree, layout: Layout) -> Bool {
  @is_complete()
    and @nodes == thread.nodes
    and tree.is_tree_of(items, thread)
    and layout.views == @views
    and layout.places.size == items.size
    and every item, at in thread.positions { layout.places[item] == @places[at] }
}

spec fn Draft.hides_nothing(self) -> Bool {
  every each in @is_hidden { not each }
}
