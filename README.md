# deepthreads

A Stet package that lays out deeply nested discussions on narrow screens. Give it a tree, a width and the least room that each item needs. It returns each row's inset, the guide rails beside it, and links back to distant parents. You do the drawing, in pixels, columns of text or any other whole unit.

- Only forks are indented. An only reply runs straight down from its parent.
- Steps are wide where there's room, and the deepest ones narrow first.
- Replies that wouldn't fit even with the narrowest steps move to a continuation view, and a link takes their place.
- A reader can fold replies away, and nothing else jumps sideways.
- Deleted comments can be cleared out, and every reply keeps its parent.

This is what `stet run demo/main.stet -- 28` prints, before it shows the same thread folded, and with comments deleted:

```text
● ada: My sourdough comes
│ out flat. What am I doing
│ wrong?
├● bo: How old is the
││ starter?
││
│● ada: Nine days.
││
│● bo: Give it another week.
├● cy: It's overproofed.
│├● dee: Underproofed,
│││ surely.
││├● cy: Look at the crumb.
│││├● dee: I did. It has
│││││ tunnels.
││││└ » 4 more, see view 1
│││└● gus: What crumb? It's
│││   a brick.
││└● eli: Could it be both?
│└● ada: It had six hours.
└● hal (to ada): Try a
 │ stronger flour.
 ├──● ada: Which?
 └──● ivy: Rye.

View 1, from view 0
● cy (to dee): Those come
│ from the shaping.
├──● dee: Not with a crust
│    as pale as that.
└──● eli: Cy is right about
     this one.
● fay (to dee): Tunnels mean
  it needed longer.
```

## Using it
Add it to your program with `stet add PATH_TO_THIS_FOLDER local/deepthreads`. This first example shows every comment that it's given, so if some may be deleted, start from [the one that clears them](#clearing-deleted-comments).

```stet
import local/deepthreads { Steps }

data Comment { id: Int, answers: Int?, min_width: Size, text: Text }

fn main() {
  comments = [
    Comment { id: 10, answers: none, min_width: 220, text: "Which route?" },
    Comment { id: 11, answers: 10, min_width: 220, text: "The coast." },
    Comment { id: 12, answers: 11, min_width: 220, text: "Why?" },
    Comment { id: 13, answers: 10, min_width: 360, text: "A wide map" },
  ]

  items = deepthreads.items_of(comments, c => c.id, c => c.answers, c => c.min_width)
  layout = deepthreads.lay_out(items, 360, Steps { wide: 20, narrow: 8 })
  for index, view in layout.views {
    for row in view.rows {
      label = match row.content {
        :item(at) => comments[at].text
        :continuation(link) => "{link.items} more, see view {link.view}"
        :fold(folded) => "{folded.items} hidden"
      }

      Console.print("view {index}, inset {row.inset}, width {row.width}: {label}")
    }
  }
}
```
```text
view 0, inset 0, width 360: Which route?
view 0, inset 20, width 340: The coast.
view 0, inset 20, width 340: Why?
view 0, inset 0, width 360: 1 more, see view 1
view 1, inset 0, width 360: A wide map
```

`lay_out(items, width, steps, near_rows)` takes items in any order, with any number at the top level. An `Item { parent, min_width }` names its parent by position, and `items_of` makes those from your ids. The steps default to 3 and 1, which suit columns of text, so pass your own for pixels. A missing parent, a circle of parents or a repeated id fails with `NotATree`.

`layout.views[0]` is the main view. `layout.places[item]` is the view and row of an item, for scrolling to it, and a continuation view's `opened_from` is the row that links to it.

## Folding
`lay_out_folded(items, folds, width, steps, near_rows)` also takes a list of folds, in any order. A `Fold { item, keep }` names an item by position, and keeps its first `keep` replies. The other replies are hidden, with all that's below them, and one fold row stands in for them. If an item has several folds, the smallest counts. Steps and moves are decided on the whole tree, so always pass all of the items.

`reveal_item(items, folds, item)` is for a reader who follows a notification. It returns the same folds in the same order, with each that cuts off the item raised just far enough to show it.

```stet
import local/deepthreads { Fold, Item }

fn show(items: [Item], folds: [Fold]) {
  rows = deepthreads.lay_out_folded(items, folds, 30).views[0].rows
  Console.print(rows.map(row => match row.content {
    :item(at) => "item {at}"
    :continuation(link) => "see view {link.view}"
    :fold(folded) => "{folded.items} more below item {folded.item}"
  }).join(", "))
}

fn main() {
  // Items 1, 2 and 3 answer item 0, and item 4 answers item 2.
  items = [none, some(0), some(0), some(0), some(2)].map(parent => Item { parent, min_width: 10 })
  folds = [Fold { item: 0, keep: 1 }]
  show(items, folds)
  show(items, deepthreads.reveal_item(items, folds, 4))
}
```
```text
item 0, item 1, 3 more below item 0
item 0, item 1, item 2, item 4, 1 more below item 0
```

A hidden item's place is the fold row that it's behind. Folding can renumber rows and views, so remember where a reader is by an item, and look it up in the new `places`.

Both functions fail with `NotATree` as `lay_out` does, even if the broken part would be hidden. They fail with `NoSuchItem { item, fold }` for an item that isn't in the list. `fold` is the position of the fold that names it, or none if it's the item to reveal.

## Clearing deleted comments
`clear_deleted(items, deleted)` takes all of your items, and the positions of the deleted ones, in any order. Naming one twice changes nothing. What remains keeps its order, in a `Cleared`:

| Field | What it's for |
|-|-|
| `items` | The thread to lay out, fold and reveal. Its rows, folds and `places` all go by positions in this list, and not in yours. |
| `origins[item]` | What to draw for one of those items: `:comment(at)` or `:placeholder(at)`, where `at` is a position in your list. |
| `positions[at]` | Where your comment is now, to fold, reveal or scroll to it. It's none if the comment was cleared out. |

A deleted comment is cleared out if everything below it is deleted too. It then costs no row, isn't counted, and doesn't make a fork. Otherwise it stays as a **placeholder**, so that its replies don't seem to answer someone else. A placeholder is laid out, counted and folded like any other item, with the minimum width that you gave it.

**Give a deleted comment the width of an ordinary text comment, even if it was a wide picture.** With the picture's width, its placeholder would still take the replies to another view. With only your label's width, placeholders would fit where comments don't, and go on indenting until each reply needed a view of its own. One thread of 20 levels takes 3 views with an ordinary width, and 15 with the label's.

**Only show a comment's words if its origin is `:comment`.** Draw a placeholder with its marker and rails as usual, and a label such as "[deleted]". The same goes wherever else you quote or name a comment, such as the parent in a back link, or on a link or a fold row. A placeholder's `at` is only for remembering a fold or a reader's place.

```stet
import local/deepthreads { Fold }

// The least room for an ordinary text comment. A picture may need more.
const text_width = 24

data Comment { id: Int, answers: Int?, is_deleted: Bool, text: Text, min_width: Size = text_width }

// Each fold names one of `comments`, so that it stays put when more of them are deleted.
fn show(comments: [Comment], folds: [Fold]) {
  // A deleted comment gets an ordinary one's width, whatever it was. With less, or with a
  // picture's, its replies can be sent to other views for no reason.
  items = deepthreads.items_of(
    comments,
    c => c.id,
    c => c.answers,
    c => if c.is_deleted { text_width } else { c.min_width },
  )
  deleted = List<Size>.filled_by(comments.size, at => at).filter(at => comments[at].is_deleted)
  cleared = deepthreads.clear_deleted(items, deleted)

  // A fold on a comment that was cleared out is dropped.
  cleared_folds = folds.filter_map(fold => Fold { ..fold, item: try cleared.positions[fold.item] })
  for view in deepthreads.lay_out_folded(cleared.items, cleared_folds, 30).views {
    labels = view.rows.map(row => match row.content {
      :item(item) => match cleared.origins[item] {
        :comment(at) => comments[at].text
        :placeholder(_) => "[deleted]"
      }
      :continuation(link) => "see view {link.view}"
      :fold(folded) => "{folded.items} hidden"
    })

    Console.print(labels.join(" / "))
  }
}

fn main() {
  comments = [
    Comment { id: 10, answers: none, is_deleted: false, text: "Which route?" },
    Comment { id: 11, answers: 10, is_deleted: true, text: "Buy my pills." },
    Comment { id: 12, answers: 10, is_deleted: true, text: "The coast, you fool." },
    Comment { id: 13, answers: 12, is_deleted: false, text: "Why?" },
  ]

  show(comments, [])
  show(comments, [Fold { item: 2, keep: 0 }])
}
```
```text
Which route? / [deleted] / Why?
Which route? / [deleted] / 1 hidden
```

Folds apply to the cleared thread, so one that keeps two replies keeps the first two that remain. Another deletion can change every position, so remember folds by your own comments, as above, and take those that `reveal_item` returns back through `origins`.

A placeholder uses up one of the replies that a fold keeps. So a late reply to a comment that was cleared out brings that comment back as a placeholder, which can push a shown comment behind a fold row. Revealing the hidden comment with `reveal_item` brings it back.

It fails with `NotATree` as `lay_out` does, even if the broken part is deleted. Otherwise it fails with `BadDeletion { item, deletion }` for the first deleted item that isn't in the list, where `deletion` is its position in `deleted`.

### Deleting more
Either clear your whole list again, with all of its deletions, or clear the `items` that you got back, with just the new ones. Both leave the same thread. But a late reply to a comment that was cleared out needs your whole list, since a missing parent is refused.

A placeholder's item has `is_placeholder` set, so it counts as deleted whether or not you name it again, and it's cleared out once nothing is left below it. If the newly deleted comment was a wide picture, first give its item an ordinary width. Write `Item { ..item, min_width }` for such a change, since an item that's built from scratch loses the mark.

**The deletions and the answer always refer to the list that you gave.** So after two clearings, go back through both answers to reach your own comment, and forward through both `positions` to find where it is now.

```stet
import local/deepthreads { Cleared, Item }

// The host's own comment that an item of the second answer shows, or none for a placeholder.
fn comment_at(first: Cleared, second: Cleared, item: Size) -> Size? {
  :comment(in_first) = second.origins[item] else return none
  :comment(at) = first.origins[in_first] else return none
  at
}

fn main() {
  // X, B and D answer A, and C answers B.
  texts = ["A", "X", "B", "C", "D"]
  items = [none, some(0), some(0), some(2), some(0)].map(parent => Item { parent, min_width: 24 })
  first = deepthreads.clear_deleted(items, [1, 2])

  // D is deleted later. It's the host's comment 4, which is at 3 in the cleared thread.
  later = [4].filter_map(at => first.positions[at])
  second = deepthreads.clear_deleted(first.items, later)
  for item in 0..second.items.size {
    Console.print(if comment_at(first, second, item) is some(at) { texts[at] } else { "[deleted]" })
  }
}
```
```text
A
[deleted]
C
```

## Drawing a row
Draw the rails: without them, an only reply looks like its parent's sibling. demo/drawing.stet does it for a terminal.

A terminal obeys the control characters in a comment, which could then erase other rows or draw over the rails. So in the demo's drawing, a line feed starts a new line, and a tab, a form feed or a carriage return counts as a space. Every other control character, from U+0000 to U+001F and from U+007F to U+009F, is drawn as "�" (U+FFFD), which takes one column. If you draw for a terminal yourself, do the same before you wrap the text.

| Field | What to draw |
|-|-|
| `inset`, `width` | The row's box. It starts with a marker, such as a bullet or an avatar, so count that in `min_width`. |
| `rails.passing` | A line down the whole row, at each of these insets. |
| `rails.incoming` | A line from the row's top at this inset, down and across to the marker. At the row's own inset, it comes straight down. |
| `rails.has_outgoing` | A line from the marker to the row's bottom. |
| `back_link` | A link to the parent's view and row. It's there if the parent is in another view, or more than `near_rows` rows above, which is 8 by default. |

A link to a continuation view sits on its parent's rail, which may carry on below it to later replies. So draw its marker as a junction, such as `├` or `└`. With a comment's marker, it would look like an only reply, and the next reply would seem to answer it. A link has only its parent's width, so keep its label short, or let it wrap.

A fold row, `:fold(folded)`, says that the last `folded.replies` replies to `folded.item` are hidden, and that they come to `folded.items` with all that's below them. Like a link, it has that item's inset and width, and sits on its rail. The rail ends there, so draw its passing rails as usual, and its marker as a corner, such as `└`, and not as a comment's. It never has a back link. These are two of the demo's:

```text
├● bo: How old is the
││ starter?
│└ + 2 hidden
├● cy: It's overproofed.
│├● dee: Underproofed,
   …
│└ + 1 hidden
└● hal (to ada): Try a
```

## What's proved
These hold for every call of `lay_out`, and rules.stet states them exactly.
- It finishes without a panic, given the memory. It refuses items only if the one that it names has a missing parent, or has ancestors that go round in a circle, and it says which.
- Every item has exactly one row, and `places` says where. There are no fold rows.
- A reply is lower in its parent's view, or else in a later view.
- Every row ends at the screen's edge, whether it's an item's or a link's. An item has its minimum width, and at least 1, or the whole screen if that's less.
- Each continuation view has some rows and just one link, in an earlier view. A link has its parent's inset and width. It counts the replies that head its view, and all the items there and in further views.
- Consecutive replies that move share a view, and so a link.
- Views are numbered in the order that you come to them, if you follow each link as you meet it.
- Going up a reply's incoming rail, the first item that you meet is its parent. For a reply that has moved, that's true of the row that links to its view. A top-level item is in the main view, with no incoming rail. So every parent can be recovered.
- That rail is drawn all the way: it leaves the parent's marker, and runs through every row between.
- A reply never looks like its parent's sibling. If the two are in one view, the reply has an incoming rail, and they don't both branch off at the same inset.
- The rails that leave each row are exactly those that enter the next, and none enters a view's top or leaves its bottom. They never cross each other or a row's box, apart from running through a link's marker.
- Siblings keep their order, and so do top-level items, if you read each continuation view where its link is. With the parents, that gives back the whole tree.
- In its parent's view, an only reply keeps the parent's inset, and a reply with siblings is indented by between the narrow and the wide step.
- Siblings that are in one view start at the same inset.
- A fork takes the wide step, or else the widest at which all that's below it in that view would still fit with narrow steps.
- A reply moves to another view exactly when it wouldn't fit in its parent's, even if every step on the way to it were narrow.
- An item has a back link exactly when its parent is distant, and it points to the parent's row.

These hold for every call of `lay_out_folded`. rules.stet, folding.stet and laws.stet state them exactly.
- It finishes without a panic, given the memory. It refuses any broken tree, and any fold that names no item, and nothing else. What it names is at fault.
- An item is hidden exactly when it, or one of its ancestors, answers a folded item and isn't among the replies that the fold keeps.
- Folding loses nothing. Every item either has exactly one row of its own, or is counted in exactly one fold row. `places` says which row that is.
- A shown item with hidden replies has one fold row, which stands for those replies and all that's below them, and counts both. There are no other fold rows.
- A fold row is in its item's view, after the kept replies. It has that item's inset and width, ends its rail, and has no back link.
- Nothing jumps. An item that's still shown has the same inset, width and rails as `lay_out` gives it.
- The rules above about room, order, rails, links, views and back links hold among the rows that are shown, so each shown item's parent can still be recovered. A link's total includes what's hidden below its replies.

These hold for every call of `reveal_item`.
- It finishes without a panic, given the memory. It refuses a broken tree, a fold that names no item and an item that isn't in the list, and nothing else.
- It returns folds on the same items, in the same order. None is lowered, and none is raised further than it takes to show the item.
- With those folds the item is shown, and so is everything that was shown before.

These hold for every call of `clear_deleted`. clearing.stet and laws.stet state them exactly. An item is deleted if you name it, or if it's already a placeholder.
- It finishes without a panic, given the memory. It refuses any broken tree, and otherwise the first deletion that names no item, and nothing else. What it names is at fault.
- Every item that isn't deleted is there exactly once, as a `:comment`, with its minimum width. A deleted item is never a `:comment`.
- What remains is in its old order. Each item there, placeholders included, has the same parent and minimum width as before.
- A deleted item stays exactly when something below it isn't deleted.
- `origins` and `positions` agree: going through one and then the other brings you back to the same item.
- The cleared thread is never refused as a broken tree, when it's laid out, folded, revealed or cleared again. So the rules above hold for it, with placeholders counted as items.
- With nothing deleted, the items come back as they were, each at its old position. So do those of a cleared thread with nothing more deleted, and its placeholders are still placeholders.
- A placeholder never comes back as a `:comment`, however often its thread is cleared again.
- Clearing in two goes leaves the same comments and placeholders as clearing once with all of the deletions, in the same order and with the same parents and minimum widths.

These hold for `items_of`, if the functions that you give it change nothing, and always give the same answer for a comment.
- Each comment gets an item at its own position, with its minimum width, and with the position of the comment that it answers. None is a placeholder.
- It refuses comments exactly when an id is repeated or a parent's id is unknown, and names a comment that's at fault. It leaves circles for `lay_out` to refuse.

Those two rules are proved with plain Ints standing in for comments, and ids that are Ints or text. Your own comment type runs the same code, but isn't covered by that proof. To cover it, claim the rule on your own function that calls `items_of`. Only what you claim is proved, and `deepthreads.are_items_for` states the first rule for you.

The proofs stop at the `Layout`. Drawing it, rails included, is up to you, and so is leaving out a placeholder's words.

## What's only tested
- `items_of` is compared with a plain search, on comments that are records.
- The demo's drawing is tested on random trees, folded and not, with blank, long and wide texts. Each drawn rail leads to the right parent, and no line runs off the screen or loses a character, if the row has room for the widest one.
- Whatever a comment says, the demo's lines for it hold no control character. That's tested with each one in turn, and with random texts in random trees.
- The demo's drawing of a cleared thread doesn't depend on who wrote a deleted comment, or what it said. That's tested with random deletions.
- Behind each link and fold row of a cleared thread is a comment that isn't deleted.
- The example that gives deleted comments their width is run from examples/deleting.stet. On random threads, it lays each placeholder out as it would an ordinary comment.
- Which fault is reported, if there are several, is tested by examples, apart from what's proved of clearing.
- The default steps and `near_rows` are tested by examples.

The proved rules of layout are tested too, by code that's independent of the claims: on every tree of up to five items, at several widths, and on random trees of up to 120. Folding and revealing are tested on those trees too, with every way to fold the small ones, and folded layouts are compared with a slow model. So is clearing, with every choice of deletions from the small trees, and random ones from the others, at once and in several goes.

No limit on time or memory is proved. test/large.stet lays out a million items in each of five shapes, including a chain a million deep. Each took between 0.1 and 0.5 seconds, with no folds or with one on every item, and revealing an item took under 0.3. So did clearing, with none, half, all but one or all of the items deleted, and clearing a cleared thread. The run holds up to three layouts at once, and peaked at 820 MB. Time and memory grow with the number of rows and the rails beside them, and each row lists its own rails, up to `width / narrow` of them. So mind a wide screen with a tiny step: 100,000 items in nested forks, at a width of 1,920, took 170 MB with a narrow step of 8, and 1 GB with one of 1. Don't pass a huge width to mean "no limit", as memory then grows with the square of the depth.

## What's checked at run time
`Steps` panics as you make it, unless 1 <= `narrow` <= `wide`.
