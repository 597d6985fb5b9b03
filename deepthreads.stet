// Lays out a deeply nested discussion within a narrow width.
//
// Widths and insets are whole numbers in any one unit, such as pixels or columns of text. The
// claims here are written in terms of the definitions in rules/, which are never compiled.

pub module

part placing
part rules/ids
part rules/layout
part rules/folding
part rules/laws
part proofs/placing
part proofs/parents
part proofs/room
part proofs/siblings
part proofs/views
part proofs/rails
part proofs/folds

import ./clearing
import ./folding
import ./indent { Indent }
import ./tree { Node, Tree }

// One comment: `Item { parent, min_width }`. `parent` is the position of the item that it answers,
// in the same list, or none at the top level. Leave out `is_placeholder`, which clearing sets.
pub type Item = tree.Item

// How far a fork indents its replies: `Steps { wide, narrow }`, where 1 <= narrow <= wide.
pub type Steps = indent.Steps

// `:missing_parent(item)`, `:circular(item)` or `:duplicate_id(item)`.
pub type NotATree = tree.NotATree

// `Fold { item, keep }` keeps an item's first `keep` replies, and hides its others.
pub type Fold = folding.Fold

// `NoSuchItem { item, fold }` says which item isn't in the list, and the position of the fold that
// names it. That's none if it's the item to reveal.
pub type NoSuchItem = folding.NoSuchItem

// `Cleared { items, origins, positions }` is a thread without its deleted comments. `origins` says
// what each of its items stands for. `positions` says where each of the caller's own items is now,
// or is none for one that was cleared out.
pub type Cleared = clearing.Cleared

// `:comment(at)` or `:placeholder(at)`, where `at` is a position in the caller's own list. A
// placeholder's comment is deleted, so don't show what it said.
pub type Origin = clearing.Origin

// `BadDeletion { item, deletion }` says which deleted item isn't in the list, and its position
// among the deletions.
pub type BadDeletion = clearing.BadDeletion

// `views[0]` is the main view, and the rest are continuations. `places` says where each item is,
// which for a hidden item is the fold row that it's behind.
pub data Layout { views: List<View>, places: List<Place> }

pub data Place { view: Size, row: Size }

// The rows of one screen, from the top. `opened_from` is the row that links to a continuation view.
pub data View { rows: List<Row>, opened_from: Place? }

// A row starts with its marker, such as a bullet or an avatar, at `inset`, and has `width` from
// there to the screen's right edge. An item has a `back_link` to its parent's row if that's in
// another view, or far above.
pub data Row { content: Content, inset: Size, width: Size, rails: Rails, back_link: Place? }

// The guide rails beside a row. Each is a vertical line, and is given by its inset. A rail starts
// at an item's marker, and runs down to the last of that item's replies.
pub data Rails {
  // These run the row's full height, on their way to later replies. They're listed from the left.
  passing: List<Size>,
  // The parent's rail, which comes down from the row's top and across to its marker. It comes
  // straight down if it's at the row's own inset. It's none if the parent isn't in this view.
  incoming: Size?,
  // Whether a rail runs from the marker to the row's bottom.
  has_outgoing: Bool,
}

// A row shows the item at a position in the caller's list, or stands in for replies that have moved
// or are hidden. In a cleared thread, look the position up in its `origins`.
pub type Content = item(Size) | continuation(Continuation) | fold(Folded)

// Some consecutive `replies` to one item have moved to `view`. With all that's below them, shown
// or hidden, they come to `items`. The row's marker is a junction on the parent's rail.
pub data Continuation { view: Size, replies: Size, items: Size }

// The last `replies` to `item` are hidden. With all that's below them, they come to `items`. The
// row's marker is the end of that item's rail.
pub data Folded { item: Size, replies: Size, items: Size }

// Makes an item for each of the caller's own comments, which name their parents by id. The items
// are in the same order, so a row's item is also a position in `comments`, unless they're cleared.
pub fn items_of<Comment, Id: Key>(
  comments: [Comment],
  id_of: fn(Comment) -> Id,
  parent_id_of: fn(Comment) -> Id?,
  min_width_of: fn(Comment) -> Size,
) -> List<Item> fails NotATree {
  spec ids = comments.map(comment => id_of(comment))
  spec parent_ids = comments.map(comment => parent_id_of(comment))
  spec min_widths = comments.map(comment => min_width_of(comment))

  claim terminates
  claim never panics
  claim if fails problem { has_bad_id(ids, parent_ids, problem) }
  claim if succeeds { are_distinct(ids) and result.size == comments.size }
  claim if succeeds { are_items_for(ids, parent_ids, min_widths, result) }

  var positions = Map<Id, Size>()
  for at, comment in comments {
    invariant every done in 0..at { positions.get(ids[done]) == done }
    invariant every id, position in positions { position < at and ids[position] == id }

    id = id_of(comment)
    if positions.has(id) { fail :duplicate_id(at) }
    positions.put(id, at)
  }

  var items = List<Item>()
  for at, comment in comments {
    var parent: Size? = none
    if parent_id_of(comment) is some(id) {
      parent = positions.get(id) else fail :missing_parent(at)
    }

    items.push(Item { parent, min_width: min_width_of(comment) })
  }

  items
}

// Takes out the items at the `deleted` positions, which can be in any order, and keeps the rest in
// theirs. A deleted item stays as a placeholder if something below it isn't deleted, so that every
// reply keeps its parent. A placeholder keeps the item's minimum width, so give a deleted item that
// of an ordinary text comment.
//
// The answer's `items` can be cleared again, and their placeholders then count as deleted. The
// deletions and the answer always go by positions in the list that's given.
pub fn clear_deleted(items: [Item], deleted: [Size]) -> Cleared fails NotATree | BadDeletion {
  claim terminates
  claim never panics
  claim if fails NotATree(problem) { tree.is_at_fault(items, problem) }
  claim if fails BadDeletion(problem) {
    tree.has_no_fault(items) and clearing.is_first_bad_deletion(items, deleted, problem)
  }

  claim if succeeds {
    tree.has_no_fault(items) and clearing.is_clearing(items, deleted, result)
  }

  thread = Tree.new(items)
  proof tree.tree_has_no_fault(items, thread)
  clearing.clear(items, thread, deleted)
}

// Lays the items out on a screen that's `width` wide. They can be in any order, and siblings are
// shown in the order that they're listed in. A reply links back to a parent that's more than
// `near_rows` rows above it.
pub fn lay_out(items: [Item], width: Size, steps: Steps = Steps {}, near_rows: Size = 8) -> Layout
    fails NotATree {
  claim terminates
  claim never panics
  claim if fails problem { tree.is_at_fault(items, problem) }
  claim if succeeds { shows_each_item_once(items, result) }
  claim if succeeds { has_no_fold_rows(result.views) }
  claim if succeeds { replies_follow_parents(items, result) }
  claim if succeeds { gives_each_item_room(items, result, width) }
  claim if succeeds { rows_end_at_edge(result.views, width) }
  claim if succeeds { links_each_view_once(result.views) }
  claim if succeeds { links_have_right_counts(result.views) }
  claim if succeeds { consecutive_replies_move_together(items, result) }
  claim if succeeds { are_numbered_in_reading_order(result.views) }
  claim if succeeds { rails_lead_to_parents(items, result) }
  claim if succeeds { rails_are_drawn(items, result) }
  claim if succeeds { rails_join_up(result.views) }
  claim if succeeds { no_reply_looks_like_parents_sibling(items, result) }
  claim if succeeds { keeps_order_of_siblings(items, result) }
  claim if succeeds { indents_only_at_forks(items, result, steps) }
  claim if succeeds { siblings_line_up(items, result) }
  claim if succeeds {
    moves_only_what_cannot_fit(items, result, width, steps.narrow)
  }

  claim if succeeds { takes_widest_steps(items, result, width, steps) }
  claim if succeeds { links_to_distant_parents(items, result, near_rows) }

  arrange(items, Tree.new(items), [], width, steps, near_rows)
}

// Like `lay_out`, but with one row in place of the replies that each fold hides. The folds can be
// in any order, and the smallest of an item's folds counts. Steps and moves are decided on the
// whole tree, so an item that's still shown has the inset, width and rails that `lay_out` gives it.
pub fn lay_out_folded(
  items: [Item],
  folds: [Fold],
  width: Size,
  steps: Steps = Steps {},
  near_rows: Size = 8,
) -> Layout fails NotATree | NoSuchItem {
  claim terminates
  claim never panics
  claim if fails NotATree(problem) { tree.is_at_fault(items, problem) }
  claim if fails NoSuchItem(problem) { names_no_item(items, folds, problem) }
  claim if succeeds {
    is_folded_layout(items, folds, result, width, steps, near_rows)
  }

  // `nothing_jumps` is proved from this.
  claim if succeeds {
    Tree.new(items) returns thread
      and rows_follow_indents(thread, indent.indent(thread.nodes, width, steps), result)
  }

  thread = Tree.new(items)
  folding.check_folds(items, folds)
  arrange(items, thread, folds, width, steps, near_rows)
}

// Returns the same folds in the same order, with each that cuts off `item` raised just far enough
// to keep the reply that leads to it. The item's own folds stay as they are.
pub fn reveal_item(items: [Item], folds: [Fold], item: Size) -> List<Fold>
    fails NotATree | NoSuchItem {
  claim terminates
  claim never panics
  claim if fails NotATree(problem) { tree.is_at_fault(items, problem) }
  claim if fails NoSuchItem(problem) {
    names_no_item(items, folds, problem) or is_missing(items, item, problem)
  }

  claim if succeeds { folds_name_items(items, folds) and item < items.size }
  claim if succeeds { are_raised_just_enough(items, folds, item, result) }
  claim if succeeds { shows_item_and_hides_no_more(items, folds, item, result) }

  folding.raised_to_show(items, Tree.new(items), folds, item)
}
