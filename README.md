# deepthreads

This Stet package lays out deeply nested discussions on narrow screens. You give it a tree of comments, a width and the least room that each comment needs. It returns each row's inset, the guide rails beside it and links back to distant parents. You do the drawing, in pixels, columns of text or any other whole unit.

Only forks are indented, so an only reply runs straight down from its parent. The deepest steps narrow first when room runs out. Replies that still wouldn't fit move to a continuation view, and a link takes their place. The demo, `stet run demo/main.stet -- 28`, begins like this:

```text
● ada: My sourdough comes
│ out flat. What am I doing
│ wrong?
├● bo: How old is the
││ starter?
││
│● ada: Nine days.
││
│● bo: Give it another week.
├● cy: It's overproofed.
│├● dee: Underproofed,
│││ surely.
││├● cy: Look at the crumb.
│││├● dee: I did. It has
│││││ tunnels.
││││└ » 4 more, see view 1
│││└● gus: What crumb? It's
│││   a brick.
││└● eli: Could it be both?
│└● ada: It had six hours.
└● hal (to ada): Try a
 │ stronger flour.
 ├──● ada: Which?
 └──● ivy: Rye.

View 1, from view 0
● cy (to dee): Those come
│ from the shaping.
├──● dee: Not with a crust
│    as pale as that.
└──● eli: Cy is right about
     this one.
● fay (to dee): Tunnels mean
  it needed longer.
```

## Laying out a thread
Add the package to your program with `stet add PATH_TO_THIS_FOLDER local/deepthreads`.

```stet
import local/deepthreads { Steps }

data Comment { id: Int, answers: Int?, min_width: Size, text: Text }

fn main() {
  comments = [
    Comment { id: 10, answers: none, min_width: 220, text: "Which route?" },
    Comment { id: 11, answers: 10, min_width: 220, text: "The coast." },
    Comment { id: 12, answers: 11, min_width: 220, text: "Why?" },
    Comment { id: 13, answers: 10, min_width: 360, text: "A wide map" },
  ]

  items = deepthreads.items_of(comments, c => c.id, c => c.answers, c => c.min_width)
  layout = deepthreads.lay_out(items, 360, Steps { wide: 20, narrow: 8 })
  for index, view in layout.views {
    for row in view.rows {
      label = match row.content {
        :item(at) => comments[at].text
        :continuation(link) => "{link.items} more, see view {link.view}"
        :fold(folded) => "{folded.items} hidden"
      }

      Console.print("view {index}, inset {row.inset}, width {row.width}: {label}")
    }
  }
}
```
```text
view 0, inset 0, width 360: Which route?
view 0, inset 20, width 340: The coast.
view 0, inset 20, width 340: Why?
view 0, inset 0, width 360: 1 more, see view 1
view 1, inset 0, width 360: A wide map
```

`items_of` turns your comments into items, which name their parents by position. They can be in any order, and siblings are shown in the order that they're listed in. A missing parent, a circle of parents or a repeated id has the whole thread refused with `NotATree`, even if the broken part is hidden or deleted.

The steps default to 3 and 1, which suit columns of text, so pass your own for pixels. The first view is the main one, and `layout.places[item]` is the view and row to scroll to. This example shows every comment that it's given, so clear out any deleted ones first, as described below.

## Drawing a row
A row starts with a marker, such as a bullet or an avatar, so count that in `min_width`. Always draw the rails, since without them an only reply looks like its parent's sibling. demo/drawing.stet does it for a terminal.

| Field | What to draw |
|-|-|
| `inset`, `width` | The row's box. |
| `rails.passing` | A line down the whole row, at each of these insets. |
| `rails.incoming` | A line from the row's top at this inset, down and across to the marker. |
| `rails.has_outgoing` | A line from the marker to the row's bottom. |
| `back_link` | A link to a parent that's in another view, or more than `near_rows` rows above, which is 8 by default. |

A link or a fold row sits on its parent's rail, and has only its parent's width. Draw its marker as a junction, such as `├` or `└`, or it will look like an only reply.

**A terminal obeys the control characters in a comment,** which could erase other rows or draw over the rails. So the demo starts a new line at a line feed, and treats a tab, a form feed or a carriage return as a space. It draws every other character from U+0000 to U+001F and from U+007F to U+009F as U+FFFD. If you draw for a terminal, do the same before you wrap the text.

## Folding
`lay_out_folded(items, folds, width)` also takes a list of folds. A `Fold { item, keep }` keeps an item's first `keep` replies, and one fold row stands in for the others and all that's below them. If an item has several folds, the smallest counts. Always pass all of the items, since steps and moves are decided on the whole tree.

Folding can renumber rows and views, so remember where a reader is by an item. A hidden item's place is the fold row that it's behind. To show it, `reveal_item(items, folds, item)` returns your folds, raised just far enough. Both functions fail with `NoSuchItem` for an item that isn't in the list.

## Clearing deleted comments
`clear_deleted(items, deleted)` takes all of your items and the positions of the deleted ones, and fails with `BadDeletion` for a position that isn't in the list. A deleted comment is cleared out if everything below it is deleted too. Otherwise it stays as a placeholder, so that its replies don't seem to answer someone else. A placeholder is laid out, counted and folded like any other item.

Lay out, fold and reveal the answer's `items`, by positions in that list. Its `origins` lead back to your own comments, and its `positions` say where each of yours is now. Another deletion can change every position, so remember folds by your own comments, and take those that `reveal_item` returns back through `origins`.

**Only show a comment's words if its origin is `:comment`.** Draw a placeholder with a label such as "[deleted]". The same goes wherever else you quote or name a comment, such as in a back link, on a link or on a fold row.

**Give a deleted comment the width of an ordinary text comment.** With a wide picture's width, its placeholder would still take the replies to another view. With only your label's width, placeholders would go on indenting where comments don't fit, until each reply needed a view of its own.

```stet
import local/deepthreads { Fold }

// The least room for an ordinary text comment. A picture may need more.
const text_width = 24

data Comment { id: Int, answers: Int?, is_deleted: Bool, text: Text, min_width: Size = text_width }

// Each fold names one of `comments`, so that it stays put when more of them are deleted.
fn show(comments: [Comment], folds: [Fold]) {
  // A deleted comment gets an ordinary one's width, whatever it was. With less, or with a
  // picture's, its replies can be sent to other views for no reason.
  items = deepthreads.items_of(
    comments,
    c => c.id,
    c => c.answers,
    c => if c.is_deleted { text_width } else { c.min_width },
  )
  deleted = List<Size>.filled_by(comments.size, at => at).filter(at => comments[at].is_deleted)
  cleared = deepthreads.clear_deleted(items, deleted)

  // A fold on a comment that was cleared out is dropped.
  cleared_folds = folds.filter_map(fold => Fold { ..fold, item: try cleared.positions[fold.item] })
  for view in deepthreads.lay_out_folded(cleared.items, cleared_folds, 30).views {
    labels = view.rows.map(row => match row.content {
      :item(item) => match cleared.origins[item] {
        :comment(at) => comments[at].text
        :placeholder(_) => "[deleted]"
      }
      :continuation(link) => "see view {link.view}"
      :fold(folded) => "{folded.items} hidden"
    })

    Console.print(labels.join(" / "))
  }
}

fn main() {
  comments = [
    Comment { id: 10, answers: none, is_deleted: false, text: "Which route?" },
    Comment { id: 11, answers: 10, is_deleted: true, text: "Buy my pills." },
    Comment { id: 12, answers: 10, is_deleted: true, text: "The coast, you fool." },
    Comment { id: 13, answers: 12, is_deleted: false, text: "Why?" },
  ]

  show(comments, [])
  show(comments, [Fold { item: 2, keep: 0 }])
}
```
```text
Which route? / [deleted] / Why?
Which route? / [deleted] / 1 hidden
```

### Deleting more
You can clear your whole list again with all of its deletions, or clear the `items` that you got back with just the new ones. A placeholder's item has `is_placeholder` set, so it stays deleted. To change its width, write `Item { ..item, min_width }`, since an item that's built from scratch loses that mark.

**The deletions and the answer always refer to the list that you gave.** So after two clearings, go back through both answers to reach your own comment, and forward through both `positions` to find where it is now.

```stet
import local/deepthreads { Cleared, Item }

// The host's own comment that an item of the second answer shows, or none for a placeholder.
fn comment_at(first: Cleared, second: Cleared, item: Size) -> Size? {
  :comment(in_first) = second.origins[item] else return none
  :comment(at) = first.origins[in_first] else return none
  at
}

fn main() {
  // X, B and D answer A, and C answers B.
  texts = ["A", "X", "B", "C", "D"]
  items = [none, some(0), some(0), some(2), some(0)].map(parent => Item { parent, min_width: 24 })
  first = deepthreads.clear_deleted(items, [1, 2])

  // D is deleted later. It's the host's comment 4, which is at 3 in the cleared thread.
  later = [4].filter_map(at => first.positions[at])
  second = deepthreads.clear_deleted(first.items, later)
  for item in 0..second.items.size {
    Console.print(if comment_at(first, second, item) is some(at) { texts[at] } else { "[deleted]" })
  }
}
```
```text
A
[deleted]
C
```

**A late reply to a comment that was cleared out needs your whole list,** since its parent is missing from the cleared one. It brings that comment back as a placeholder, which uses up one of the replies that a fold keeps. That can push a shown comment behind a fold row, until you reveal it.

## What's proved
The claims in deepthreads.stet and rules/ give the exact wording, and tests check the same rules on small and random trees.
- Each of the five functions finishes without a panic, given the memory. It refuses only input that's at fault, and names the fault.
- Every item is shown exactly once or counted in exactly one fold row, and each link and fold row counts truly what's behind it.
- A reply comes after its parent, and never looks like its parent's sibling. The rails and links give back the tree that's shown, with siblings in their order, and a reply links back exactly when its parent is distant.
- An item that's shown has its minimum width, or else the whole screen, and no row runs off the edge.
- With no folds, only forks are indented, each by as much of the wide step as leaves room below it. A reply moves only if it wouldn't fit even with narrow steps.
- Folds hide just what they cut off, and an item that's still shown keeps its inset, width and rails. Revealing an item shows it, and hides nothing that was shown.
- Clearing keeps each comment that isn't deleted, with its parent, width and order, and only the placeholders that those need. A deleted item never comes back as a `:comment`, and two goes leave the same thread as one.
- `items_of` keeps each comment's parent and minimum width.

`items_of` is proved with Ints standing in for comments, ids that are Ints or text, and functions that change nothing and always give the same answer. To cover your own types, claim `deepthreads.are_items_for` on your function that calls it. The proofs stop at the package's answers, so drawing them, and leaving out a placeholder's words, are up to you. `Steps` is checked at run time, and panics unless 1 <= `narrow` <= `wide`.

## What's only tested
- On random threads, the demo's rails lead to the right parents, and its lines hold no control character. They fit the screen if the row has room for its widest character.
- What the demo draws doesn't depend on a deleted comment's author or words.
- `items_of` agrees with a plain search on comments that are records.
- Behind each link and fold row of a cleared thread is a comment that isn't deleted.
- Examples check the defaults, and which fault is reported if there are several. The three programs above are run from examples/.

No limit on time or memory is proved. test/large.stet lays out, folds and clears a million items in five shapes, and each call takes under half a second. With three layouts held at once, it peaks at 820 MB. Each row lists its own rails, up to `width / narrow` of them, so mind a wide screen with a tiny step. At a width of 1,920, 100,000 items in nested forks took 170 MB with a narrow step of 8, and 1 GB with a step of 1. Don't pass a huge width to mean "no limit", as memory then grows with the square of the depth.
