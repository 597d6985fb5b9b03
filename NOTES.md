# Notes

## Open questions about the spec
None.

## Rules that must always hold
1. Every comment is either shown exactly once or counted in exactly one fold row.
2. A reply comes after the comment that it answers, and never looks like that comment's sibling.
3. The insets, rails and continuation links give back exactly the part of the tree that's shown, with siblings in their order. A rail is drawn all the way from a comment to each of its replies, or to their link or fold row.
4. A comment is never squeezed below its minimum width, unless it has the whole screen. No row runs off the screen.
5. Only a real fork costs indentation. A fork that's folded to one reply is still a fork, but a reply that's cleared out doesn't make one.
6. A reply only moves to another view if it wouldn't fit even with the narrowest steps. Each such view has just one link, which says truly how much is behind it, even what folds in there hide.
7. Nothing jumps. A comment that's still shown has the same inset, width and rails as with no folds.
8. After revealing a comment, it's shown, and so is everything that was shown before.
9. Naming parents by id, or clearing, keeps every comment that isn't deleted exactly once, with its parent, its minimum width and its order in the list.
10. A host that follows the documentation never shows what a deleted comment said, however often it clears a thread. Clearing in several goes leaves the same comments and placeholders as clearing once with all of the deletions.
11. Whatever a comment says, the demo's lines for it hold no control character.

## Other rules that a user would notice
- One deep or wide branch narrows the step for its siblings too, since those that stay in a view share an inset. Their own replies can still get wide steps.
- Only the replies that don't fit move, and consecutive ones share a view. Their siblings stay where they were, and are indented even if all the others have moved.
- A continuation view doesn't repeat the parent, and its replies start at the left edge. Views are numbered in the reading order of their first replies.
- A link or a fold row has no back link and no minimum width of its own, and counts as a row for `near_rows`.
- A fold has no effect if it keeps every reply, or if its comment is hidden.
- A fold row comes after the kept replies and their branches, and ends its comment's rail. It's in that comment's view even if the hidden replies would have moved. A link covers only kept replies, and a view with nothing left to show goes, leaving no gap in the numbers.
- Revealing a comment keeps the folds in their order, and changes only those that cut it off, so its own stay as they are.
- A minimum width of 0 counts as 1, so that the row's marker is on the screen.
- No items give one empty view, and a screen of width 0 gives rows of width 0.
- Of several faults, a missing parent is reported first, then a circle, then the first fold or deletion that names no comment, and last a comment to reveal that isn't in the list. The item that's named for a circle may be a reply below it.
- Deletions can be in any order, and naming one twice changes nothing.
- A placeholder can make a fork, and a run of deleted comments above a reply keeps a placeholder for each.
- An item that a host marks as a placeholder itself counts as deleted when it's cleared. Until then it's laid out like any other.
- The demo draws at a width of 40 unless it's given one. It refuses anything but a single width of at least 3, and exits with 2.
