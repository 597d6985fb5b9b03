// What `lay_out` and `lay_out_folded` are proved to do. folding.stet, beside this file, has the
// rules that are only about folds.

part of deepthreads

// All that `lay_out_folded` promises of its answer. The last four rules are about the whole tree,
// and `nothing_jumps` carries its insets over to a folded one.
spec fn is_folded_layout(
  items: [Item],
  folds: [Fold],
  layout: Layout,
  width: Int,
  steps: Steps,
  near_rows: Int,
) -> Bool {
  folds_name_items(items, folds)
    and hides_what_is_cut_off(items, folds, layout)
    and shows_or_counts_each_item_once(items, layout)
    and hidden_items_are_behind_fold_rows(items, layout)
    and fold_rows_count_hidden_replies(items, layout)
    and fold_rows_end_their_rails(layout.views)
    and replies_follow_parents(items, layout)
    and gives_each_item_room(items, layout, width)
    and rows_end_at_edge(layout.views, width)
    and links_each_view_once(layout.views)
    and links_have_right_counts(layout.views)
    and consecutive_replies_move_together(items, layout)
    and are_numbered_in_reading_order(layout.views)
    and rails_lead_to_parents(items, layout)
    and rails_are_drawn(items, layout)
    and rails_join_up(layout.views)
    and no_reply_looks_like_parents_sibling(items, layout)
    and keeps_order_of_siblings(items, layout)
    and links_to_distant_parents(items, layout, near_rows)
    and if folds.is_empty() {
      indents_only_at_forks(items, layout, steps)
        and siblings_line_up(items, layout)
        and takes_widest_steps(items, layout, width, steps)
        and moves_only_what_cannot_fit(items, layout, width, steps.narrow)
    }
}

// Each item has a row, which is where `places` says, and no other row shows it.
pub spec fn shows_each_item_once(items: [Item], layout: Layout) -> Bool {
  layout.places.size == items.size
    and (every item, place in layout.places {
      row_at(layout.views, place) is some(row) and row.content is :item(shown) and shown == item
    })
    and every view_index, view in layout.views {
      every row_index, row in view.rows {
        if row.content is :item(item) {
          layout.places.get(item) is some(place)
            and place.view == view_index
            and place.row == row_index
        }
      }
    }
}

pub spec fn has_no_fold_rows(views: [View]) -> Bool {
  every view in views {
    every row in view.rows { row.content is not :fold(_) }
  }
}

// In the rules below, a hidden reply to an item that's shown goes by its fold row, which is its
// place. So they also say where that row is, and which rail leads to it.

// A reply is lower in its parent's view, or else in a later view.
pub spec fn replies_follow_parents(items: [Item], layout: Layout) -> Bool {
  every at, item in items {
    if item.parent is some(parent) and not is_folded_away(layout, parent) {
      layout.places.get(parent) is some(above)
        and layout.places.get(at) is some(below)
        and (above.view < below.view or (above.view == below.view and above.row < below.row))
    }
  }
}

// An item has its minimum width, and room for its marker, or else the whole screen.
pub spec fn gives_each_item_room(items: [Item], layout: Layout, screen: Int) -> Bool {
  every at, item in items {
    row_of(layout, at) is some(row)
      and (row.content is :fold(_) or row.width >= min(max(item.min_width, 1), screen))
  }
}

// This covers the rows of links and folds, as well as of items.
pub spec fn rows_end_at_edge(views: [View], screen: Int) -> Bool {
  every view in views {
    every row in view.rows { row.inset + row.width == screen }
  }
}

// Each link opens a later view, and each view but the main one has some rows and just one link. A
// link sits on the rail that it hangs from, and has no back link.
pub spec fn links_each_view_once(views: [View]) -> Bool {
  views.size > 0
    and views[0].opened_from is none
    and (every index in 1..views.size {
      views[index].rows.size > 0 and opener_of(views, index) is not none
    })
    and every view_index, view in views {
      every row_index, row in view.rows {
        if row.content is :continuation(link) {
          link.view > view_index
            and opener_of(views, link.view) is some(opener)
            and is_at(opener, view_index, row_index)
            and row.rails.incoming == row.inset
            and row.back_link is none
        }
      }
    }
}

// A link counts the replies that head its view, and all the items there and in further views,
// whether they're shown or counted by a fold row.
pub spec fn links_have_right_counts(views: [View]) -> Bool {
  every view in views {
    every row in view.rows {
      if row.content is :continuation(link) {
        link.view < views.size and counts_view(link, views[link.view])
      }
    }
  }
}

spec fn counts_view(link: Continuation, view: View) -> Bool {
  link.replies == view.rows.count(row => row.rails.incoming is none)
    and link.items == view.rows.sum(row => items_in(row))
}

spec fn items_in(row: Row) -> Int {
  match row.content {
    :item(_) => 1
    :continuation(link) => link.items
    :fold(folded) => folded.items
  }
}

// If a reply and its next sibling have both left their parent's view, they're in the same one.
pub spec fn consecutive_replies_move_together(items: [Item], layout: Layout) -> Bool {
  places = layout.places
  places.size == items.size and every a, one in items {
    every b in 0..items.size {
      if one.parent is some(parent) and is_next_sibling(items, a, b) {
        parent < places.size
          and (places[a].view == places[b].view
            or places[a].view == places[parent].view
            or places[b].view == places[parent].view)
      }
    }
  }
}

spec fn is_next_sibling(items: [Item], one: Int, next: Int) -> Bool {
  0 <= one < next < items.size
    and items[next].parent == items[one].parent
    and every between in one + 1..next { items[between].parent != items[one].parent }
}

// A reader who follows each link as they meet it comes to the views in the order of their numbers.
pub spec fn are_numbered_in_reading_order(views: [View]) -> Bool {
  every view in 2..views.size { items_before(views, view - 1) < items_before(views, view) }
}

// How many items that reader has read on coming to a view.
spec fn items_before(views: [View], view: Int) -> Int {
  decreases max(view, 0)

  if opener_of(views, view) is some(link) and link.view < view {
    items_before(views, link.view) + views[link.view].rows[..link.row].sum(row => items_in(row))
  } else {
    0
  }
}

// A top-level item is in the main view and has no rail leading to it. From a reply, the rail leads
// to its parent. If it has no rail, then the rail of the row that links to its view does.
pub spec fn rails_lead_to_parents(items: [Item], layout: Layout) -> Bool {
  every at, item in items {
    layout.places.get(at) is some(place)
      and row_at(layout.views, place) is some(row)
      and match item.parent {
        none => place.view == 0 and row.rails.incoming is none
        some(parent) if is_folded_away(layout, parent) => row.content is :fold(_)
        some(parent) => layout.places.get(parent) is some(above)
          and if row.rails.incoming is none {
            place.view > 0
              and opener_of(layout.views, place.view) is some(link)
              and hangs_from(layout.views, link, above)
          } else {
            hangs_from(layout.views, place, above)
          }
      }
  }
}

// A rail is drawn all the way from a parent's marker to each of its replies, or to their links.
pub spec fn rails_are_drawn(items: [Item], layout: Layout) -> Bool {
  every at, item in items {
    if item.parent is some(parent) and not is_folded_away(layout, parent) {
      layout.places.get(parent) is some(top)
        and layout.places.get(at) is some(place)
        and stand_in_for(layout.views, place) is some(foot)
        and is_drawn_between(layout.views, top, foot)
    }
  }
}

spec fn is_drawn_between(views: [View], top: Place, foot: Place) -> Bool {
  is_above(top, foot)
    and row_at(views, top) is some(top_row)
    and top_row.rails.has_outgoing
    and every at, row in views[top.view].rows {
      if top.row < at < foot.row { carries(row, top_row.inset) }
    }
}

// Whether a rail runs a row's full height: beside it, or through the marker of a link.
spec fn carries(row: Row, rail: Size) -> Bool {
  row.rails.passing.has(rail)
    or (row.content is :continuation(_)
      and row.inset == rail
      and row.rails.incoming == rail
      and row.rails.has_outgoing)
}

// No rail appears from nowhere, stops short, or crosses a row's box or another rail.
pub spec fn rails_join_up(views: [View]) -> Bool {
  every view in views { are_joined_up(view.rows) }
}

spec fn are_joined_up(rows: [Row]) -> Bool {
  (rows.size == 0 or rails_above(rows[0]).size == 0) and every at, row in rows {
    has_clear_rails(row)
      and if at + 1 < rows.size {
        rails_below(row) == rails_above(rows[at + 1])
      } else {
        rails_below(row).size == 0
      }
  }
}

// The rails that enter the top of a row, from the left.
spec fn rails_above(row: Row) -> [Size] {
  passing = row.rails.passing
  if row.rails.incoming is some(rail) and not passing.has(rail) {
    passing + [rail]
  } else {
    passing
  }
}

// The rails that leave the bottom of a row, from the left.
spec fn rails_below(row: Row) -> [Size] {
  if row.rails.has_outgoing { row.rails.passing + [row.inset] } else { row.rails.passing }
}

spec fn has_clear_rails(row: Row) -> Bool {
  are_left_of(row.rails.passing, row.inset)
    and if row.rails.incoming is some(incoming) {
      incoming <= row.inset and every rail in row.rails.passing { rail <= incoming }
    }
}

// Whether the rails are listed from the left, each once, and are all left of `inset`.
spec fn are_left_of(rails: [Size], inset: Int) -> Bool {
  every a, rail in rails {
    rail < inset and every b, other in rails {
      if a < b { rail < other }
    }
  }
}

// Rows look like siblings if they're in one view, and either neither has a rail leading to it or
// both branch off at the same inset. A reply and its parent never do.
pub spec fn no_reply_looks_like_parents_sibling(items: [Item], layout: Layout) -> Bool {
  every at, item in items {
    if item.parent is some(parent) and not is_folded_away(layout, parent) {
      layout.places.get(parent) is some(top)
        and layout.places.get(at) is some(place)
        and row_at(layout.views, top) is some(above)
        and row_at(layout.views, place) is some(row)
        and not (top.view == place.view and look_like_siblings(above, row))
    }
  }
}

spec fn look_like_siblings(upper: Row, lower: Row) -> Bool {
  upper.rails.incoming == lower.rails.incoming
    and if upper.rails.incoming is some(rail) { rail < upper.inset }
}

// Siblings are met in the order that they're listed in, and so are top-level items.
pub spec fn keeps_order_of_siblings(items: [Item], layout: Layout) -> Bool {
  every a, one in items {
    every b, other in items {
      if a < b and one.parent == other.parent and not is_folded_away(layout, a) {
        is_read_before(layout, a, b)
      }
    }
  }
}

// Either the rows that stand for the two siblings are in order, or that's the same link for both,
// and they're in order behind it.
spec fn is_read_before(layout: Layout, one: Int, other: Int) -> Bool {
  layout.places.get(one) is some(first)
    and layout.places.get(other) is some(second)
    and stand_in_for(layout.views, first) is some(upper)
    and stand_in_for(layout.views, second) is some(lower)
    and (is_above(upper, lower) or (upper == lower and is_above(first, second)))
}

// Where an item is met among its siblings: at its own row, or if it has moved, at its view's link.
spec fn stand_in_for(views: [View], place: Place) -> Place? {
  row = try row_at(views, place)
  if place.view > 0 and row.rails.incoming is none { opener_of(views, place.view) } else { place }
}

spec fn is_above(upper: Place, lower: Place) -> Bool {
  upper.view == lower.view and upper.row < lower.row
}

// Within a view, an only reply keeps its parent's inset, and one with siblings is a step further
// in.
pub spec fn indents_only_at_forks(items: [Item], layout: Layout, steps: Steps) -> Bool {
  every at, item in items {
    row_of(layout, at) is some(row)
      and if row.rails.incoming is none {
        row.inset == 0
      } else {
        item.parent is some(parent)
          and row_of(layout, parent) is some(above)
          and if tree.has_two_replies(items, parent) {
            steps.narrow <= row.inset - above.inset <= steps.wide
          } else {
            row.inset == above.inset
          }
      }
  }
}

// Siblings that are in one view start at the same inset, so none looks like another's reply.
pub spec fn siblings_line_up(items: [Item], layout: Layout) -> Bool {
  every a, one in items {
    every b, other in items {
      if one.parent == other.parent {
        row_of(layout, a) is some(row)
          and row_of(layout, b) is some(other_row)
          and (layout.places[a].view != layout.places[b].view or row.inset == other_row.inset)
      }
    }
  }
}

// A reply stays in its parent's view exactly when it would fit there, if every step were narrow.
pub spec fn moves_only_what_cannot_fit(
  items: [Item],
  layout: Layout,
  screen: Int,
  narrow: Int,
) -> Bool {
  every at, item in items {
    if item.parent is some(parent) {
      layout.places.get(parent) is some(above)
        and layout.places.get(at) is some(below)
        and (above.view == below.view) == fits_at(
          item,
          narrowest_inset(items, layout.places, parent, narrow)
            + narrowest_step(items, parent, narrow),
          screen,
        )
    }
  }
}

// A fork's replies get the wide step, unless something in the view wouldn't fit if they were any
// further right.
pub spec fn takes_widest_steps(items: [Item], layout: Layout, screen: Int, steps: Steps) -> Bool {
  every at, item in items {
    if item.parent is some(parent)
        and tree.has_two_replies(items, parent)
        and is_with_parent(items, layout, at) {
      row_of(layout, at) is some(row)
        and row_of(layout, parent) is some(above)
        and (row.inset == above.inset + steps.wide
          or not replies_fit_at(items, layout, parent, row.inset + 1, screen, steps.narrow))
    }
  }
}

// Whether the replies that are in this view could start at `inset`, with narrow steps below them.
spec fn replies_fit_at(
  items: [Item],
  layout: Layout,
  parent: Int,
  inset: Int,
  screen: Int,
  narrow: Int,
) -> Bool {
  decreases rows_left(layout, parent)

  every at, item in items {
    if item.parent == parent and is_with_parent(items, layout, at) {
      fits_at(item, inset, screen)
        and replies_fit_at(
          items,
          layout,
          at,
          inset + narrowest_step(items, at, narrow),
          screen,
          narrow,
        )
    }
  }
}

spec fn is_with_parent(items: [Item], layout: Layout, item: Int) -> Bool {
  0 <= item < items.size
    and items[item].parent is some(parent)
    and layout.places.get(parent) is some(above)
    and item < layout.places.size
    and row_of(layout, item) is not none
    and is_above(above, layout.places[item])
}

// How many rows its view has from an item's down.
spec fn rows_left(layout: Layout, item: Int) -> Int {
  if 0 <= item < layout.places.size and row_of(layout, item) is not none {
    layout.views[layout.places[item].view].rows.size - layout.places[item].row
  } else {
    0
  }
}

// Where an item would start in its view, if each fork above it there took the narrow step.
spec fn narrowest_inset(items: [Item], places: [Place], item: Int, narrow: Int) -> Int {
  decreases if 0 <= item < places.size { places[item].row } else { 0 }

  if 0 <= item < items.size
      and item < places.size
      and items[item].parent is some(parent)
      and parent < places.size
      and places[parent].view == places[item].view
      and places[parent].row < places[item].row {
    narrowest_inset(items, places, parent, narrow) + narrowest_step(items, parent, narrow)
  } else {
    0
  }
}

spec fn narrowest_step(items: [Item], parent: Int, narrow: Int) -> Int {
  if tree.has_two_replies(items, parent) { narrow } else { 0 }
}

// Anything fits at the left edge, since no other place would give it more room.
spec fn fits_at(item: Item, inset: Int, screen: Int) -> Bool {
  inset == 0 or inset + max(item.min_width, 1) <= screen
}

// An item links back exactly when its parent is in another view or more than `near_rows` above it.
pub spec fn links_to_distant_parents(items: [Item], layout: Layout, near_rows: Int) -> Bool {
  every at, item in items {
    layout.places.get(at) is some(place)
      and row_at(layout.views, place) is some(row)
      and match item.parent {
        none => row.back_link is none
        some(_) if row.content is :fold(_) => row.back_link is none
        some(parent) => layout.places.get(parent) is some(above)
          and has_right_back_link(row, place, above, near_rows)
      }
  }
}

spec fn has_right_back_link(row: Row, place: Place, parent: Place, near_rows: Int) -> Bool {
  if parent.view == place.view and place.row <= parent.row + near_rows {
    row.back_link is none
  } else {
    row.back_link == parent
  }
}

// Whether the first item that you meet, going up the incoming rail of `place`, is the one at `top`.
spec fn hangs_from(views: [View], place: Place, top: Place) -> Bool {
  top.view == place.view
    and top.row < place.row
    and row_at(views, place) is some(row)
    and row_at(views, top) is some(top_row)
    and row.rails.incoming == top_row.inset
    and every at, between in views[place.view].rows {
      if top.row < at < place.row and between.content is :item(_) { between.inset > top_row.inset }
    }
}

// The row that a view says it's opened from, if that row does link to it.
spec fn opener_of(views: [View], view: Int) -> Place? {
  if 0 <= view < views.size
      and views[view].opened_from is some(place)
      and row_at(views, place) is some(row)
      and row.content is :continuation(link)
      and link.view == view {
    place
  } else {
    none
  }
}

spec fn row_of(layout: Layout, item: Int) -> Row? {
  if 0 <= item < layout.places.size { row_at(layout.views, layout.places[item]) } else { none }
}

spec fn row_at(views: [View], place: Place) -> Row? {
  if place.view < views.size and place.row < views[place.view].rows.size {
    views[place.view].rows[place.row]
  } else {
    none
  }
}

spec fn is_at(place: Place, view: Int, row: Int) -> Bool { place.view == view and place.row == row }
